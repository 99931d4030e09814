import ./formulas
import ./fractions { Rounding }
import ./picks { Pick }
import ./policy { Approval }
import ./samples { lines_of, sales, table_of }

test "a table may travel once its restricted field is dropped" {
  expect not sales().shape.permits("JP") and sales().shape.permits("DE")
  open = sales().select(["amount", "product"])
  expect open.shape.permits("JP")
  expect lines_of(open) == ["10 tea", "2.5 rice", "-4 rice"]
}

test "a filter on an open field adds no restriction" {
  large = sales().filter(Filter { field: "amount", comparison: :above, value: "2.5" })
  expect lines_of(large) == ["ann tea 10"]
  expect large.select(["amount"]).shape.permits("JP")
}

test "a filter on a restricted field restricts the other fields, and even the count of rows" {
  anns = sales().filter(Filter { field: "customer", comparison: :equal, value: "ann" })
  expect lines_of(anns) == ["ann tea 10", "ann rice -4"]
  expect not anns.select(["amount"]).shape.permits("JP")
  expect not anns.select([]).shape.permits("JP")
}

test "a filter has to fit its input" {
  expect sales()
    .filter(Filter { field: "price", comparison: :equal, value: "1" }) fails :no_such_field("price")
  expect sales()
    .filter(Filter { field: "amount", comparison: :equal, value: "many" }) fails :not_a_number(
      "amount",
      "many",
    )
}

fn join_on(field: Str, bring: [Text]) -> Join {
  Join { on: [field], keys: ["id"], bring, drops_unmatched: false }
}

test "a join brings fields from the one matching row" {
  products = table_of("products", "id unit cost#", ["rice food 3", "tea drink 1", "oil fuel 9"])
  joined = sales().join(products, join_on("product", ["unit", "cost"]))
  expect lines_of(joined) == ["ann tea 10 drink 1", "bo rice 2.5 food 3", "ann rice -4 food 3"]
  expect joined.select(["unit", "amount"]).shape.permits("JP")
}

test "a join on a restricted field of either side restricts all that it gives" {
  customers = table_of("customers", "id segment", ["ann retail", "bo trade"])
  by_customer = sales().join(customers, join_on("customer", ["segment"]))
  expect not by_customer.select(["segment"]).shape.permits("JP")

  products = table_of("products", "id!", ["rice", "tea"])
  expect not sales().join(products, join_on("product", [])).select([]).shape.permits("JP")
}

test "a join stops before it would repeat or lose a row" {
  join = join_on("product", [])
  expect sales().join(table_of("products", "id", ["rice", "tea", "rice"]), join) fails :repeated_key

  only_tea = table_of("products", "id", ["tea"])
  expect sales().join(only_tea, join) fails :unmatched
  expect lines_of(sales().join(only_tea, Join { ..join, drops_unmatched: true })) == ["ann tea 10"]
}

test "a join has to fit its inputs" {
  products = table_of("products", "id amount#", [])
  expect sales().join(products, join_on("amount", [])) fails :different_kinds("amount", "id")
  expect sales().join(products, join_on("product", ["amount"])) fails :repeated_field("amount")
}

fn amount_by(by: [Text], approvals: [Approval] = []) -> Total {
  Total { by, sum: ["amount"], count: "orders", approvals }
}

fn to_japan() -> Approval { Approval.new("eu", ["JP"]) }

test "a total has a sorted row for each group" {
  expect lines_of(sales().total(amount_by(["product"]))) == ["rice -1.5 2", "tea 10 1"]
  expect lines_of(sales().total(amount_by([]))) == ["8.5 3"]
}

test "with no rows there are no groups, but the grand total is 0" {
  empty = table_of("sales", "product amount#", [])
  expect lines_of(empty.total(amount_by(["product"]))) == []
  expect lines_of(empty.total(amount_by([]))) == ["0 0"]
}

test "a total of a restricted field stays home unless it's approved" {
  pay = table_of("pay", "unit amount#!", ["food 5", "food 6"])
  expect not pay.total(amount_by(["unit"])).shape.permits("JP")

  approved = pay.total(amount_by(["unit"], [to_japan()]))
  expect approved.shape.permits("JP") and not approved.shape.permits("US")
}

test "a total that's grouped by a restricted field stays home, and can't be approved" {
  expect not sales().total(amount_by(["customer"])).select(["orders"]).shape.permits("JP")
  expect sales().total(amount_by(["customer"], [to_japan()])) fails :restricted_key(
    "customer",
    "eu",
  )
}

test "nor can a total be approved that's grouped by a join's copy of a restricted field" {
  customers = table_of("customers", "id segment", ["ann retail", "bo trade"])
  joined = sales().join(customers, join_on("customer", ["id", "segment"]))
  expect joined.total(amount_by(["id"], [to_japan()])) fails :restricted_key("id", "eu")
  expect joined.total(amount_by(["segment"], [to_japan()])).shape.permits("JP")
}

test "stacked rows have the restrictions of both parts" {
  open = table_of("open", "amount#", ["1"])
  closed = table_of("closed", "amount#!", ["2"])
  expect lines_of(open.stack(closed)) == ["1", "2"]
  expect not open.stack(closed).shape.permits("JP") and not closed.stack(open).shape.permits("JP")
}

test "a total that could count a row twice is refused" {
  expect sales().stack(sales()) fails :counted_twice("sales")

  products = table_of("products", "id cost#", ["rice 3", "tea 1"])
  joined = sales().join(products, join_on("product", ["cost"]))
  expect joined.total(Total { by: [], sum: ["cost"], count: none }) fails :not_summable(
    "cost",
    :text_or_reference,
  )
}

fn with_highest(field: Text, total: Total) -> Total {
  Total { ..total, picks: [Pick { field, end: :highest, name: "top" }] }
}

test "a total can pick from a key, from a field that it sums, or from any other" {
  (field, expected) = each(
    ("product", "rice -1.5 2 rice, tea 10 1 tea"),
    ("amount", "rice -1.5 2 2.5, tea 10 1 10"),
    ("customer", "rice -1.5 2 bo, tea 10 1 ann"),
  )
  total = total_of([sales()], with_highest(field, amount_by(["product"])))
  expect total.shape.fields() == ["product", "amount", "orders", "top"]
  expect lines_of(total).join(", ") == expected
}

test "with no rows, only a grand total has nothing to pick" {
  empty = table_of("sales", "product amount#", [])
  expect lines_of(empty.total(with_highest("amount", amount_by(["product"])))) == []
  expect empty.total(with_highest("amount", amount_by([]))) fails :no_rows("top")
}

test "an approval frees a total's figures, and never a restricted value that it picks" {
  pay = table_of("pay", "unit person! amount#!", ["food ann 5", "food bo 6"])
  total = pay.total(with_highest(each("person", "amount"), amount_by(["unit"], [to_japan()])))
  expect total.select(["unit", "amount", "orders"]).shape.permits("JP")
  expect not total.select(["top"]).shape.permits("JP") and total.shape.permits("DE")

  // Nor does a later total's approval, whether it picks the value again or is grouped by it.
  expect not total.total(with_highest("top", amount_by([], [to_japan()]))).shape.permits("JP")
  expect total.total(amount_by(["top"], [to_japan()])) fails :restricted_key("top", "eu")
}

test "a value that's picked from a matched field or a calculated copy stays home too" {
  products = table_of("products", "id!", ["rice", "tea"])
  matched = sales().join(products, join_on("product", []))
  expect not matched.total(with_highest("product", amount_by([], [to_japan()]))).shape.permits("JP")

  copied = table_of("pay", "amount#!", ["5"]).calculate(adding([("same", "amount * 1")]))
  expect not copied.total(with_highest("same", amount_by([], [to_japan()]))).shape.permits("JP")
}

test "an open value that's picked from restricted rows needs an approval" {
  anns = sales().filter(Filter { field: "customer", comparison: :equal, value: "ann" })
  expect not anns.total(with_highest("product", amount_by([]))).select(["top"]).shape.permits("JP")
  expect anns.total(with_highest("product", amount_by([], [to_japan()]))).shape.permits("JP")
}

test "the highest of some approved sums may go where they may" {
  pay = table_of("pay", "unit amount#!", ["food 5", "fuel 7", "food 6"])
  best = pay.total(amount_by(["unit"], [to_japan()])).total(with_highest("amount", amount_by([])))
  expect lines_of(best) == ["18 2 11"]
  expect best.shape.permits("JP") and not best.shape.permits("US")
}

test "a picked number can't be summed, and in a formula it counts as looked up" {
  worked = sales()
    .total(with_highest("amount", amount_by(["product"])))
    .calculate(adding([("same", "top * 1"), ("at_most", "top * orders")]))
  sum_of_top = Total { by: [], sum: ["top"], count: none }
  expect worked.total(sum_of_top) fails :not_summable("top", :pick)
  expect worked.total(Total { ..sum_of_top, sum: ["same"] }) fails :not_summable("same", :factor)
  expect lines_of(worked.total(Total { ..sum_of_top, sum: ["at_most"] })) == ["15"]
}

fn renaming(renames: [(Text, Text)]) -> Calculation {
  Calculation { renames: Map.of_pairs(renames), additions: [] }
}

test "names may swap, and each field keeps its place, its restrictions and its kind" {
  swapped = sales().calculate(renaming([("customer", "amount"), ("amount", "customer")]))
  expect swapped.shape.fields() == ["amount", "product", "customer"]
  expect lines_of(swapped) == lines_of(sales())
  expect not swapped.select(["amount"]).shape.permits("JP")

  total = swapped.total(Total { by: [], sum: ["customer"], count: none })
  expect lines_of(total) == ["8.5"] and total.shape.permits("JP")
}

test "a renamed field is still a restricted key, or still looked up" {
  renamed = sales().calculate(renaming([("customer", "buyer")]))
  expect renamed.total(amount_by(["buyer"], [to_japan()])) fails :restricted_key("buyer", "eu")

  products = table_of("products", "id cost#", ["rice 3", "tea 1"])
  disguised = sales()
    .join(products, join_on("product", ["cost"]))
    .calculate(renaming([("amount", "sold"), ("cost", "amount")]))
  expect disguised.total(amount_by([])) fails :not_summable("amount", :text_or_reference)
  expect disguised.select(["sold"]).stack(sales().select(["amount"])) fails :counted_twice("sales")
}

fn adding(fields: [(Text, Text)]) -> Calculation {
  additions = fields.map(((name, text)) => {
    Addition { name, content: :number(formulas.parse(text), Rounding {}) }
  })

  Calculation { renames: Map(), additions }
}

test "a calculated field has the restrictions of its formula's fields, and nothing else gains any" {
  books = table_of("books", "units# price#!", ["2 5"])
  worked =
    books.calculate(adding([("zero", "price * 0"), ("later", "zero + 1"), ("open", "-units")]))
  expect lines_of(worked) == ["2 5 0 1 -2"]
  expect not worked.select([each("zero", "later")]).shape.permits("JP")
  expect worked.select(["units", "open"]).shape.permits("JP")
}

test "a figure from approved totals may go just where all of them may" {
  sold =
    table_of("sold", "amount#!", ["8"]).total(amount_by([], [Approval.new("eu", ["JP", "SG"])]))
  spent = table_of("spent", "cost#!", ["2"]).total(Total {
    by: [],
    sum: ["cost"],
    count: none,
    approvals: [Approval.new("eu", ["JP", "US"])],
  })

  ratio = sold.join(spent, Join { on: [], keys: [], bring: ["cost"], drops_unmatched: false })
    .calculate(adding([("ratio", "amount / cost")]))
    .select(["ratio"])
  expect ratio.shape.permits("JP") and not ratio.shape.permits(each("SG", "US"))
}

test "the first bad field of the first bad row is named" {
  calculation = adding([("share", "1 / a"), ("square", "b * b"), ("other", "1 / (a - 1)")])
  expect table_of("t", "a# b#", ["2 2", "1 99999999", "0 1"])
    .calculate(calculation) fails :no_value("square", :too_large)
  expect table_of("t", "a# b#", ["0 99999999"]).calculate(calculation) fails :no_value(
    "share",
    :divides_by_zero,
  )
}

test "a field can't be summed if its formula can't be in any one input" {
  fees = table_of("fees", "fee#", ["1"]).calculate(adding([("amount", "fee + 1")]))
  expect total_of(
    if each(true, false) { [fees, sales()] } else { [sales(), fees] },
    amount_by([]),
  ) fails :not_summable("amount", :factor)
}
