import ./plan_file { BadInput }
import ./small

fn inputs_of(plan: Plan, step: Step) -> List<Text> {
  step.inputs.map(input => "{plan.name_of(input)}: {plan.parcels[input].shape.fields().join(" ")}")
}

test "each step is given only the fields that it or a later one needs" {
  plan = small.plan()
  expect plan.steps.map(step => inputs_of(plan, step).join(", ")) == [
    "",
    "",
    "sales: amount product",
    "paid: amount product, products: id unit",
    "sorted: unit amount",
    "by_unit: unit amount orders",
  ]
}

test "each result may be only where the fields behind it may" {
  plan = small.plan()
  permitted = plan.steps.map(step => {
    plan.sites.count(site => plan.parcels[step.output].shape.permits(site.country))
  })

  expect permitted == [3, 4, 3, 3, 4, 4]
}

// Why the plan is refused, or "none".
fn problem_in(plan_json: Str) -> Text {
  _ = small.plan(plan_json) catch BadInput { message } { return message }
  "none"
}

test "a plan that names something missing is refused" {
  expect problem_in(small.edited(`["berlin"]`, `["bonn"]`)) == "table sales: there's no node bonn"
  expect problem_in(small.edited(`"from": "paid"`, `"from": "by_unit"`))
    == "step sorted: there's no table or earlier step by_unit"
  expect problem_in(small.edited(`"by": ["unit"]`, `"by": ["note"]`))
    == "step by_unit: its input has no field note"
  expect problem_in(small.edited(`"restriction": "prices"`, `"restriction": "price"`))
    == "approvals: there's no restriction price"
}

test "a plan that breaks a rule is refused" {
  expect problem_in(small.edited(`["berlin"]`, `["berlin", "paris"]`))
    == "table sales: it can't be at paris, since names keeps sales.customer out of FR"
  expect problem_in(small.edited(`"total": "by_unit"`, `"total": "paid"`))
    == "approvals: there's no total paid, and only totals can be approved"
  expect problem_in(small.edited(`["sorted"]`, `["sorted", "sorted"]`))
    == "step by_unit: two of its inputs have rows of sales, which could be counted twice"
  expect problem_in(small.edited(`"from": "paid"`, `"from": "sales"`))
    == "the report doesn't use paid"
  expect problem_in(small.edited(`"name": "paid"`, `"name": "sales"`))
    .starts_with("the name sales is used twice")
}

// Puts a calculation with these members between the sales and their filter.
fn with_calculation(members: Str) -> Text {
  step = `{"name": "worked", "do": "calculate", "from": "sales", ` + members + "},"
  small.edited(
    `"steps": [`,
    `"steps": [` + step,
    small.edited(`"from": "sales"`, `"from": "worked"`),
  )
}

test "a calculation is given the fields that it names, and those that it passes on" {
  plan = small.plan(
    with_calculation(
      `"rename": {"customer": "buyer", "product": "code"}, "add": [{"name": "product", "text": "tea"}]`
    )
  )
  expect inputs_of(plan, plan.steps[2]) == ["sales: amount customer product"]
  expect inputs_of(plan, plan.steps[3]) == ["worked: amount product"]

  // It's guessed to keep all 20 rows.
  expect plan.parcels[plan.steps[2].output].estimated_cells == 2 * 20
}

test "a calculation with a wrong name is refused" {
  expect problem_in(with_calculation(`"rename": {}`))
    == "step worked: it has to rename or add a field"
  expect problem_in(with_calculation(`"rename": {"price": "yen"}`))
    == "step worked: its input has no field price"
  expect problem_in(with_calculation(`"rename": {"customer": "` + each("", " ", "\u{3000}") + `"}`))
    == "step worked: the new name of customer is blank"
  expect problem_in(
    with_calculation(`"add": [{"name": "a", "text": ""}, {"name": "", "text": "b"}]`)
  ) == "step worked: the name of added field 2 is blank"
}

test "a calculation can't give two fields one name, even if no later step uses them" {
  members = each(
    `"rename": {"product": "customer"}`,
    `"rename": {"product": "customer", "customer": "customer"}`,
    `"add": [{"name": "customer", "text": "a"}]`,
    `"rename": {"customer": "buyer"}, "add": [{"name": "customer", "text": "a"}, {"name": "customer", "text": "a"}]`,
  )
  expect problem_in(with_calculation(members))
    == "step worked: it would have two fields named customer"
}

// Has that calculation add `yen` with these members, after renaming `amount` and before adding
// `tax`.
fn with_yen(members: Str) -> Text {
  with_calculation(
    `"rename": {"amount": "euros"}, "add": [{"name": "yen", `
      + members
      + `}, {"name": "tax", "formula": "1"}]`
  )
}

test "a formula can use only the numbers before it, by their new names" {
  field = each("price", "amount", "yen", "tax")
  expect problem_in(with_yen("\"formula\": \"euros * {field}\""))
    == "step worked: the formula of yen uses {field}, but no field before it has that name"
  expect problem_in(with_yen(`"formula": "0 * product"`))
    == "step worked: the formula of yen uses product, which holds text"
}

test "an added field has either a formula with good rounding, or just a text" {
  expect problem_in(with_yen(each(`"places": 2`, `"formula": "1", "text": ""`)))
    == "step worked: yen: it needs either a formula or a text"
  expect problem_in(with_yen(`"text": "a", ` + each(`"places": 4`, `"round": "nearest"`)))
    == "step worked: yen: text can't have places or round"
  expect problem_in(with_yen(`"formula": "1", "places": ` + each("-1", "5")))
    == "step worked: yen: places must be 0 to 4"
  expect problem_in(with_yen(`"formula": "1", "round": "up"`))
    == "step worked: yen: round must be nearest or down"
  expect problem_in(with_yen(`"formula": "1", "places": ` + each("1.5", `"2"`)))
    .contains("steps[0].add[0].places")
}

// Gives the total these members too.
fn with_picks(members: Str) -> Text {
  small.edited(`"count": "orders"`, `"count": "orders", ` + members)
}

test "a total is given each field that it picks from once, and the lowest come first" {
  plan = small.plan(
    with_picks(
      `"highest": {"product": "d", "amount": "c"}, "lowest": {"unit": "b", "product": "a"}`
    )
  )
  expect inputs_of(plan, plan.steps[4]) == ["sorted: unit amount product"]
  expect inputs_of(plan, plan.steps[5]) == ["by_unit: unit amount orders b a d c"]
}

test "a lowest or highest value with a wrong name is refused" {
  end = each("lowest", "highest")
  expect problem_in(with_picks("\"{end}\": " + `{"date": "first"}`))
    == "step by_unit: its input has no field date"
  expect problem_in(with_picks("\"{end}\": " + `{"amount": "` + each("", " ", "\u{3000}") + `"}`))
    == "step by_unit: the name of the {end} amount is blank"

  taken = each("unit", "amount", "orders", "first")
  expect problem_in(with_picks("\"{end}\": \{\"product\": \"first\", \"unit\": \"{taken}\"}"))
    == "step by_unit: it would have two fields named {taken}"
}

test "a total can't pick from the fields that it adds, or name a field twice at one end" {
  expect problem_in(with_picks(`"highest": {"orders": "most"}`))
    == "step by_unit: its input has no field orders"
  expect problem_in(with_picks(`"highest": {"unit": "a", "unit": "b"}`))
    .contains("steps[2].highest")
}
