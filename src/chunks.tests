import ./samples { table_of }

// Some rows are alike on purpose, since equal rows aren't repeats.
fn seven_rows() -> Dataset { table_of("t", "n#", ["1", "1", "1", "1", "2", "3", "4"]) }

fn chunk_at(whole: Dataset, offset: Size) -> Chunk {
  cut(whole, offset, 2) else panic("past the end")
}

test "an assembly asks for just the chunks that it lacks" {
  whole = seven_rows()
  var assembly = Assembly.awaiting(chunk_at(whole, 2))
  expect assembly.add(chunk_at(whole, 2))
  expect not assembly.add(chunk_at(whole, 2))
  expect assembly.missing(2, 8) == [0, 4, 6] and assembly.missing(2, 2) == [0, 4]
  expect not assembly.is_complete()
}

test "an empty dataset has one chunk" {
  empty = table_of("t", "n#", [])
  expect cut(empty, 2, 2) is none
  expect Assembly.awaiting(chunk_at(empty, 0)).finish() == empty
}

type ChunkNumber = Int where 0 <= it < 4

test "chunks in any order, with repeats, give the rows that were sent" (
  arrivals: List<ChunkNumber>,
) {
  whole = seven_rows()
  var assembly = Assembly.awaiting(chunk_at(whole, 0))
  for at, number in arrivals {
    expect assembly.add(chunk_at(whole, number * 2)) == not arrivals[..at].has(number)
  }

  expect assembly.is_complete() == (Set.of(arrivals).size == 4)
  for offset in assembly.missing(2, 8) { expect assembly.add(chunk_at(whole, offset)) }
  expect assembly.finish() == whole
}
