// The receiving end of a transfer. The receiver asks for the chunks that it lacks until it has them
// all, so a sender keeps no state, and another can take over at any point.
import ./chunks { Assembly, Chunk, ChunkRows }
import ./datasets { Dataset }
import ./faults { Delay }
import ./messages { Tick }
import ./plans { NodeId }

const chunks_per_request = 8

// What all nodes agree on about the network.
pub data Pace { max_delay: Delay, chunk_rows: ChunkRows }

data Request { supplier: NodeId, offsets: List<Size>, deadline: Tick }

pub type Download { assembly: Assembly? = none, request: Request? = none }

pub fn Download.new() -> Download { Download {} }

// Returns the offsets to ask for, or none while the last request may still be answered.
pub fn Download.next_request(edit self, supplier: NodeId, now: Tick, pace: Pace) -> List<Size>? {
  offsets = @missing(pace)
  if @request is some(last) and last.supplier == supplier and now < last.deadline {
    if last.offsets.any(offset => offsets.has(offset)) { return none }
  }

  @request = Request { supplier, offsets, deadline: now + 2 * pace.max_delay }
  offsets
}

fn Download.missing(self, pace: Pace) -> List<Size> {
  if @assembly is some(assembly) { return assembly.missing(pace.chunk_rows, chunks_per_request) }
  List.filled_by(chunks_per_request, number => number * pace.chunk_rows)
}

pub type Receipt = repeat | progress | complete(Dataset)

pub fn Download.receive(edit self, take chunk: Chunk) -> Receipt {
  var assembly = @assembly.take() else Assembly.awaiting(chunk)
  is_new = assembly.add(chunk)
  if assembly.is_complete() { return :complete(assembly.finish()) }

  @assembly = assembly
  if is_new { :progress } else { :repeat }
}
