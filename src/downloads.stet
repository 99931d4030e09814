// The receiving end of a transfer. The receiver asks for the chunks that it lacks until it has them
// all, so a sender keeps no state, and another can take over at any point.
import ./chunks { Assembly, Chunk, ChunkRows }
import ./datasets { Dataset }
import ./faults { Delay }
import ./messages { Tick }
import ./policy { Country }
import ./sites { NodeId }

const chunks_per_request = 8

// What all nodes agree on about the network.
pub data Pace { max_delay: Delay, chunk_rows: ChunkRows }

data Request { supplier: NodeId, offsets: List<Size>, deadline: Tick }

pub type Download { assembly: Assembly? = none, request: Request? = none }

pub spec fn Download.is_of(self, whole: Dataset) -> Bool {
  @assembly is not some(assembly) or assembly.is_of(whole)
}

pub spec fn Download.permits(self, country: Country) -> Bool {
  @assembly is not some(assembly) or assembly.permits(country)
}

pub spec fn Download.is_asking(self, supplier: NodeId, offsets: [Size]) -> Bool {
  @request is some(last) and last.supplier == supplier and last.offsets == offsets
}

pub fn Download.new() -> Download { Download {} }

// Returns the offsets to ask for, or none while the last request may still be answered.
pub fn Download.next_request(edit self, supplier: NodeId, now: Tick, pace: Pace) -> List<Size>? {
  claim if result is some(asked) {
    asked == (old self).missing(pace) and @is_asking(supplier, asked)
  }

  offsets = @missing(pace)
  if @request is some(last) and last.supplier == supplier and now < last.deadline {
    if last.offsets.any(offset => offsets.has(offset)) { return none }
  }

  @request = Request { supplier, offsets, deadline: now + 2 * pace.max_delay }
  offsets
}

fn Download.missing(self, pace: Pace) -> List<Size> {
  if @assembly is some(assembly) { return assembly.missing(pace.chunk_rows, chunks_per_request) }
  List.filled_by(chunks_per_request, number => number * pace.chunk_rows)
}

pub type Receipt = repeat | progress | complete(Dataset)

pub fn Download.receive(edit self, take chunk: Chunk) -> Receipt {
  // Given only chunks of one result, it completes with just that result's rows.
  claim every whole: Dataset {
    if (old self).is_of(whole) and (old chunk).is_of(whole) {
      @is_of(whole) and (result is not :complete(dataset) or dataset.rows == whole.rows)
    }
  }

  claim every country: Country {
    if (old self).permits(country) and (old chunk).contents.shape.permits(country) {
      @permits(country) and (result is not :complete(dataset) or dataset.shape.permits(country))
    }
  }

  var assembly = @assembly.take() else Assembly.awaiting(chunk)
  is_new = assembly.add(chunk)
  if assembly.is_complete() { return :complete(assembly.finish()) }

  @assembly = assembly
  if is_new { :progress } else { :repeat }
}
