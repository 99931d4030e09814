// All that nodes can say to each other. A chunk is the only message with rows in it, and it can
// only be put in an envelope that's addressed to a country where those rows are permitted.
import ./chunks { Chunk }
import ./plans { Shipment }
import ./sites { Site }
import ./views { Status }

pub type Tick = Int

// A node's status, as it was at `tick`.
pub data Heartbeat { tick: Tick, status: Frozen<Status> }

pub type Message =
  | gossip(Frozen<List<Heartbeat?>>)  // The latest that the sender has heard from each node.
  | request(shipment: Shipment, offsets: List<Size>)
  | chunk(shipment: Shipment, chunk: Chunk)

pub type Envelope { pub readonly from: Site, pub readonly to: Site, pub readonly message: Message }
  // No field travels to a country that its label rules out, whatever it's being sent for.
  claim if @message is :chunk(_, chunk) { chunk.contents.shape.permits(@to.country) }

// Returns none if the message may not go there.
pub fn Envelope.seal(from: Site, to: Site, take message: Message) -> Envelope? {
  claim (result is none)
    == (old message is :chunk(_, chunk) and not chunk.contents.shape.permits(to.country))
  claim if result is some(sealed) { sealed.from == from and sealed.to == to }

  if message is :chunk(_, chunk) and not chunk.contents.shape.permits(to.country) { return none }
  Envelope { from, to, message }
}
