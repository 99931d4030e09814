import ./samples { table_of }

fn both_ends(position: Size) -> List<PickAt> { End.all.map(end => PickAt { position, end }) }

test "each row gains the ends of its own group, with numbers by size and text by its bytes" {
  details = table_of("sales", "code shop units#", [
    "9 b 9", "é a -2", "10 b 10", "Z a -10", "9 b -3.5", "z a -2", "x c 0",
  ])
  sums = table_of("sums", "shop units#", ["a -14", "b 15.5", "c 0"])
  expected = table_of("ranges", "shop units# least# most# bottom top", [
    "a -14 -10 -2 Z é",
    "b 15.5 -3.5 10 10 9",
    "c 0 0 0 x x",
  ])
  expect extend(sums.rows, details.rows, [1], both_ends(2) + both_ends(0)) == expected.rows
}

test "blank text is a value" {
  details: List<Row> = [[:text("x")], [:text("")]]
  expected: Row = [:text(""), :text("x")]
  expect extend([[]], details, [], both_ends(0)) == [expected]
}

test "only a row with no details has nothing to pick from" {
  expect extend([[]], [], [], both_ends(0)) fails EmptyGroup {}
  expect extend([[]], [], [], []) == [Row()]
  expect extend([], [], [0], both_ends(0)) == []
}
