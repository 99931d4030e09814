import ./plan_file { BadInput }
import ./small

fn inputs_of(plan: Plan, step: Step) -> List<Text> {
  step.inputs.map(input => "{plan.name_of(input)}: {plan.parcels[input].shape.fields().join(" ")}")
}

test "each step is given only the fields that it or a later one needs" {
  plan = small.plan()
  expect plan.steps.map(step => inputs_of(plan, step).join(", ")) == [
    "",
    "",
    "sales: amount product",
    "paid: amount product, products: id unit",
    "sorted: unit amount",
    "by_unit: unit amount orders",
  ]
}

test "each result may be only where the fields behind it may" {
  plan = small.plan()
  permitted = plan.steps.map(step => {
    plan.sites.count(site => plan.parcels[step.output].shape.permits(site.country))
  })

  expect permitted == [3, 4, 3, 3, 4, 4]
}

fn problem_after(before: Str, after: Str) -> Text {
  _ = small.plan(small.edited(before, after)) catch BadInput { message } { return message }
  "none"
}

test "a plan that names something missing is refused" {
  expect problem_after(`["berlin"]`, `["bonn"]`) == "table sales: there's no node bonn"
  expect problem_after(`"from": "paid"`, `"from": "by_unit"`)
    == "step sorted: there's no table or earlier step by_unit"
  expect problem_after(`"by": ["unit"]`, `"by": ["note"]`)
    == "step by_unit: its input has no field note"
  expect problem_after(`"restriction": "prices"`, `"restriction": "price"`)
    == "approvals: there's no restriction price"
}

test "a plan that breaks a rule is refused" {
  expect problem_after(`["berlin"]`, `["berlin", "paris"]`)
    == "table sales: it can't be at paris, since names keeps sales.customer out of FR"
  expect problem_after(`"total": "by_unit"`, `"total": "paid"`)
    == "approvals: there's no total paid, and only totals can be approved"
  expect problem_after(`["sorted"]`, `["sorted", "sorted"]`)
    == "step by_unit: two of its inputs have rows of sales, which could be counted twice"
  expect problem_after(`"from": "paid"`, `"from": "sales"`) == "the report doesn't use paid"
  expect problem_after(`"name": "paid"`, `"name": "sales"`)
    .starts_with("the name sales is used twice")
}
