// A dataset travels in chunks, which may be lost, repeated or reordered, and may come from several
// senders. An Assembly puts them together with each row exactly once.
import ./datasets { Dataset }
import ./policy { Country }

pub type ChunkRows = Int where 1 <= it <= 1 << 32

// The rows of a dataset from `offset` on. `total_rows` is the size of the whole.
pub data Chunk { offset: Size, total_rows: Size, contents: Dataset }

pub spec fn is_part_at(part: Dataset, offset: Int, whole: Dataset) -> Bool {
  0 <= offset
    and offset + part.rows.size <= whole.rows.size
    and part.rows == whole.rows[offset..offset + part.rows.size]
}

pub spec fn Chunk.is_of(self, whole: Dataset) -> Bool {
  @total_rows == whole.rows.size and is_part_at(@contents, @offset, whole)
}

// Returns none past the end. An empty dataset has one chunk, which says that it's empty.
pub fn cut(whole: Dataset, offset: Size, chunk_rows: ChunkRows) -> Chunk? {
  claim (result is not none) == (offset == 0 or offset < whole.rows.size)
  claim if result is some(chunk) { chunk.is_of(whole) and chunk.contents.shape == whole.shape }

  if offset > 0 and offset >= whole.rows.size { return none }
  contents = whole.slice(offset, min(offset + chunk_rows, whole.rows.size))
  Chunk { offset, total_rows: whole.rows.size, contents }
}

pub type Assembly {
  total_rows: Size,
  prefix: Dataset,            // The rows so far that have no gap before them.
  early: Map<Size, Dataset>,  // The chunks that came after a gap, by offset.
}

// Whether all that has been collected is in its right place in `whole`.
pub spec fn Assembly.is_of(self, whole: Dataset) -> Bool {
  @total_rows == whole.rows.size
    and is_part_at(@prefix, 0, whole)
    and every offset, part in @early { is_part_at(part, offset, whole) }
}

pub spec fn Assembly.permits(self, country: Country) -> Bool {
  @prefix.shape.permits(country) and every _, part in @early { part.shape.permits(country) }
}

// Returns an empty assembly for the dataset that this chunk is from.
pub fn Assembly.awaiting(chunk: Chunk) -> Assembly {
  claim every whole: Dataset {
    if chunk.is_of(whole) { result.is_of(whole) }
  }

  claim every country: Country {
    result.permits(country) == chunk.contents.shape.permits(country)
  }

  Assembly { total_rows: chunk.total_rows, prefix: chunk.contents.slice(0, 0), early: Map() }
}

// Returns false if it had the chunk already.
pub fn Assembly.add(edit self, take chunk: Chunk) -> Bool {
  claim every whole: Dataset {
    if (old self).is_of(whole) and (old chunk).is_of(whole) { @is_of(whole) }
  }

  claim every country: Country {
    if (old self).permits(country) and (old chunk).contents.shape.permits(country) {
      @permits(country)
    }
  }

  if chunk.offset < @prefix.rows.size or @early.has(chunk.offset) { return false }
  @early[chunk.offset] = take chunk.contents
  loop {
    next = @early.swap_remove(@prefix.rows.size) else return true
    @prefix.append(next)
  }
}

pub fn Assembly.is_complete(self) -> Bool { @prefix.rows.size == @total_rows }

pub fn Assembly.finish(take self) -> Dataset {
  require @is_complete()

  // The rows are just those that were sent: none is missing, repeated or out of order.
  claim every whole: Dataset {
    if (old self).is_of(whole) { result.rows == whole.rows }
  }

  claim every country: Country {
    if (old self).permits(country) { result.shape.permits(country) }
  }

  take @prefix
}

// Returns the offsets of the first chunks that are still missing.
pub fn Assembly.missing(self, chunk_rows: ChunkRows, most: Size) -> List<Size> {
  var offsets = List<Size>(), offset = @prefix.rows.size
  while offset < @total_rows and offsets.size < most {
    if not @early.has(offset) { offsets.push(offset) }
    offset += chunk_rows
  }

  offsets
}
