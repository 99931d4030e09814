// How the command reads a plan and its tables.
import json
import random
import server/scenarios { CommandResult }
import ../main { Csv, refusal, run_plan }
import ../small
import ../trials
import ../worlds

const german_prices: Csv = ("de", "customer,product,price\nC1,lng,10\nC2,lng,20\nC3,coffee,33\n")

test "a restriction with no fields is refused" with scenarios {
  plan = `
    {
      "nodes": {"tokyo": "JP", "frankfurt": "DE"},
      "tables": [{"name": "de", "at": ["frankfurt"], "numbers": ["price"]}],
      "restrictions": [{"name": "de-privacy", "fields": {}, "countries": ["DE"]}],
      "steps": [
        {"name": "by_customer", "do": "total", "from": ["de"], "by": ["customer"], "sum": ["price"]}
      ],
      "report": {"from": "by_customer", "at": "tokyo"}
    }
    `
  expect run_plan(plan, [german_prices])
    == refusal("restriction de-privacy: it has to cover a field")
}

test "a total with no fields is refused" with scenarios {
  plan = `
    {
      "nodes": {"tokyo": "JP", "frankfurt": "DE"},
      "tables": [{"name": "de", "at": ["frankfurt"], "numbers": ["price"]}], "restrictions": [],
      "steps": [{"name": "month_end", "do": "total", "from": ["de"], "by": [], "lowest": {}}],
      "report": {"from": "month_end", "at": "tokyo"}
    }
    `
  expect run_plan(plan, [german_prices]) == refusal("step month_end: it would have no fields")
}

test "columns with no name keep their own values, and don't stop a join" with scenarios {
  plan = `
    {
      "nodes": {"tokyo": "JP"}, "tables": [{"name": "notes", "at": ["tokyo"]}],
      "restrictions": [], "steps": [], "report": {"from": "notes", "at": "tokyo"}
    }
    `
  notes = run_plan(plan, [("notes", "id,,\n1,left,right\n")])
  expect notes.stdout.lines()[2].words().list() == ["1", "left", "right"]

  sales = "customer,product,amount,,\nann,tea,5,,\n"
  joined = run_plan(small.plan_json, [("sales", sales), ("products", small.products_csv)])
  expect joined.stdout.contains("food       5       1\n")
}

test "an empty file isn't taken for a table with no rows" with scenarios {
  plan = `
    {
      "nodes": {"tokyo": "JP"}, "tables": [{"name": "staff", "at": ["tokyo"]}],
      "restrictions": [], "report": {"from": "all", "at": "tokyo"},
      "steps": [{"name": "all", "do": "total", "from": ["staff"], "count": "people"}]
    }
    `
  expect run_plan(plan, [("staff", "name\n")]).stdout.contains("people\n     0\n")
  expect run_plan(plan, [("staff", each("", "\r\n"))]) == refusal("staff.csv: it has no header row")
}

// Totals Frankfurt's orders by their products' divisions.
const orders_plan = `
  {
    "nodes": {"tokyo": "JP", "frankfurt": "DE"},
    "tables": [
      {"name": "orders", "at": ["frankfurt"], "numbers": ["yen"]},
      {"name": "products", "at": ["frankfurt"]}
    ],
    "restrictions": [{"name": "de-pricing", "fields": {"orders": ["yen"]}, "countries": ["DE"]}],
    "steps": [
      {"name": "sorted", "do": "join", "from": "orders", "lookup": "products",
        "on": {"product": "id"}, "bring": ["division"]},
      {"name": "by_division", "do": "total", "from": ["sorted"], "by": ["division"],
        "sum": ["yen"], "count": "orders"}
    ],
    "approvals": [{"total": "by_division", "restriction": "de-pricing", "to": ["JP"]}],
    "report": {"from": "by_division", "at": "tokyo"}
  }
  `

const divisions = "id,division\ncoffee,Food\nlng,Energy\n"

test "empty rows are skipped, in a lookup and among numbers" with scenarios {
  stdout = """
    Report, delivered to tokyo (JP) at tick 6:
    division  yen  orders
    Energy    200       1
    Food       15       2

    Steps that were run:
    tick  step         node
       1  sorted       frankfurt (DE)
       2  by_division  frankfurt (DE)
       6  report       tokyo (JP)

    Fields that crossed a border:
    tick  from            to          data         fields                 retries  basis
       5  frankfurt (DE)  tokyo (JP)  by_division  division, yen, orders  0        approved under de-pricing (orders.yen)

    Cells sent: 6, of which 6 crossed a border.

    """
  orders = "product,yen\n,\ncoffee,10\n\"\",\"\"\nlng,200\ncoffee,5\n,\n"
  expect run_plan(orders_plan, [("orders", orders), ("products", divisions + ",\n,\n")])
    == CommandResult { stdout }
}

test "an order with no product doesn't match an empty row" with scenarios {
  stdout = """
    No report: step sorted failed on frankfurt: a row has no match in the lookup, so it would be left out.

    Steps that were run: none

    Fields that crossed a border: none

    Cells sent: 0, of which 0 crossed a border.

    """
  csvs: List<Csv> = [
    ("orders", "product,yen\ncoffee,10\n,50\n"),
    ("products", "id,division\ncoffee,Food\n,\n"),
  ]
  expect run_plan(orders_plan, csvs) == CommandResult { exit_code: 2, stdout }
}

test "a row with just a space is counted, and so is an empty cell on its own" with scenarios {
  plan = `
    {
      "nodes": {"tokyo": "JP", "frankfurt": "DE"},
      "tables": [{"name": "visits", "at": ["tokyo"]}, {"name": "calls", "at": ["tokyo"]}],
      "restrictions": [],
      "steps": [{"name": "contacts", "do": "total", "from": ["visits", "calls"], "count": "rows"}],
      "report": {"from": "contacts", "at": "tokyo"}
    }
    `
  stdout = """
    Report, delivered to tokyo (JP) at tick 2:
    rows
       5

    Steps that were run:
    tick  step      node
       1  contacts  tokyo (JP)
       2  report    tokyo (JP)

    Fields that crossed a border: none

    Cells sent: 0, of which 0 crossed a border.

    """
  csvs: List<Csv> = [
    ("visits", "product,note\nlng,\n,late\n,\n ,\n"),
    ("calls", "product\nlng\n\"\"\n"),
  ]
  expect run_plan(plan, csvs) == CommandResult { stdout }
}

test "a message's line number counts the empty rows" with scenarios {
  orders = "product,yen\ncoffee,10\n,\n,\nlng,\n"
  expect run_plan(orders_plan, [("orders", orders), ("products", divisions)])
    == refusal("orders.csv: line 5: yen isn't a number of up to 14 digits and 4 places")
}

test "adding empty rows changes nothing that's printed" (seed: u32) with scenarios {
  set_time_limit(120s)
  model = worlds.made_up_model(seed)
  var rng = random.stream(seed, 8), padded = List<Csv>()
  for name, contents in model.tables {
    var lines = trials.csv_of(contents).lines().map(line => Text(line))
    for _ in 0..rng.below(30) {
      cells = contents.header.map(_ => if rng.chance(0.3) { `""` } else { "" })
      lines.insert(1 + rng.below(lines.size), cells.join(","))
    }

    padded.push((name, lines.join("\n")))
  }

  plan = json.encode(model.file)
  options = "--log --chunk-rows 2 --patience 10"
  expect run_plan(plan, padded, options: options)
    == run_plan(plan, trials.csvs_of(model), options: options)
}
