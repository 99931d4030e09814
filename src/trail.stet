// The record of which fields were sent where. The network keeps it, from what's really in each
// envelope, so it doesn't depend on what the nodes meant to send.
import ./messages { Envelope, Tick }
import ./plans { Shipment }
import ./shapes { Shape }
import ./sites { Site }

// All the chunks of one shipment that one node sent to another. A chunk that was lost counts, since
// nobody knows how far it got.
pub data Transfer {
  from: Site,
  to: Site,
  shipment: Shipment,
  shape: Shape,
  started: Tick,
  offsets: Set<Size> = Set(),
  retries: Int = 0,  // How many times a chunk was sent again.
  cells: Int = 0,
}

pub fn Transfer.crosses_border(self) -> Bool { @from.country != @to.country }

pub type Trail { pub readonly transfers: List<Transfer> = [] }

pub spec fn Trail.shows(self, from: Site, to: Site, shape: Shape) -> Bool {
  any transfer in @transfers {
    transfer.from == from and transfer.to == to and transfer.shape == shape
  }
}

pub spec fn Trail.covers(self, envelope: Envelope) -> Bool {
  envelope.message is not :chunk(_, chunk)
    or @shows(envelope.from, envelope.to, chunk.contents.shape)
}

pub fn Trail.new() -> Trail { Trail {} }

pub fn Trail.record(edit self, envelope: Envelope, now: Tick) {
  claim if envelope.message is :chunk(_, chunk) {
    @shows(envelope.from, envelope.to, chunk.contents.shape)
  }

  // Nothing is ever taken off the trail.
  claim every earlier in old @transfers { @shows(earlier.from, earlier.to, earlier.shape) }

  :chunk(shipment, chunk) = envelope.message else return
  shape = chunk.contents.shape
  at = @transfers.find_where(each => {
    each.shipment == shipment
      and each.from == envelope.from
      and each.to == envelope.to
      and each.shape == shape
  }) else {
    @transfers.push(Transfer {
      from: envelope.from,
      to: envelope.to,
      shipment,
      shape,
      started: now,
    })

    @transfers.size - 1
  }

  edit transfer = @transfers[at]
  if not transfer.offsets.add(chunk.offset) { transfer.retries += 1 }
  transfer.cells += chunk.contents.rows.size * shape.columns.size
}
