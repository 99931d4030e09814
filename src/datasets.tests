import ./samples { lines_of, sales }

test "a table may travel once its restricted field is dropped" {
  expect not sales().shape.permits("JP") and sales().shape.permits("DE")
  open = sales().select(["amount", "product"])
  expect open.shape.permits("JP")
  expect lines_of(open) == ["10 tea", "2.5 rice", "-4 rice"]
}

test "a filter on an open field adds no restriction" {
  large = sales().filter(Filter { field: "amount", comparison: :above, value: "2.5" })
  expect lines_of(large) == ["ann tea 10"]
  expect large.select(["amount"]).shape.permits("JP")
}

test "a filter on a restricted field restricts the other fields, and even the count of rows" {
  anns = sales().filter(Filter { field: "customer", comparison: :equal, value: "ann" })
  expect lines_of(anns) == ["ann tea 10", "ann rice -4"]
  expect not anns.select(["amount"]).shape.permits("JP")
  expect not anns.select([]).shape.permits("JP")
}

test "a filter has to fit its input" {
  expect sales()
    .filter(Filter { field: "price", comparison: :equal, value: "1" }) fails :no_such_field("price")
  expect sales()
    .filter(Filter { field: "amount", comparison: :equal, value: "many" }) fails :not_a_number(
      "amount",
      "many",
    )
}
