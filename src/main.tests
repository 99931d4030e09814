// These tests run the real main on a simulated machine.
import json
import random
import server/scenarios { CommandResult, run_command, start_command, write_file }
import ./small
import ./trials
import ./worlds

// A table's name, and the text of its CSV file.
pub type Csv = (Text, Text)

// Plays the scene on a new machine, which has the plan and its tables in the folder p.
fn with_plan(plan: Str, csvs: [Csv], scene: fn()) {
  scenarios.run(main, autostart: false, () => {
    write_file("p/plan.json", plan)
    for (name, text) in csvs { write_file("p/{name}.csv", text) }
    scene()
  })
}

// Runs the command once. `plan` and `faults` are the whole texts of those files.
pub fn run_plan(plan: Str, csvs: [Csv], faults: Str? = none, options: Str = "") -> CommandResult {
  var result = CommandResult {}
  with_plan(plan, csvs, () => {
    var arguments = "p {options}"
    if faults is some(text) {
      write_file("faults.json", text)
      arguments += " --faults faults.json"
    }

    result = run_command(arguments)
  })

  result
}

// What the command gives for a mistake in its input.
pub fn refusal(message: Str) -> CommandResult {
  CommandResult { exit_code: 2, stderr: "borders: {message}\n" }
}

// Runs a test's commands on a machine that has the small plan in the folder p.
fn with_tool(scene: fn()) {
  files = [
    ("p/plan.json", small.plan_json),
    ("p/sales.csv", small.sales_csv),
    ("p/products.csv", small.products_csv),
  ]
  scenarios.run(main, autostart: false, files: files.map(x => (x.0, x.1.bytes)), scene)
}

const small_output = """
  Report, delivered to tokyo (JP) at tick 8:
  unit  amount  orders
  food     140      14
  fuel      40       4

  Steps that were run:
  tick  step     node
     1  paid     berlin (DE)
     3  sorted   berlin (DE)
     4  by_unit  berlin (DE)
     8  report   tokyo (JP)

  Fields that crossed a border:
  tick  from         to           data      fields                retries  basis
     2  tokyo (JP)   berlin (DE)  products  id, unit              0        unrestricted
     7  berlin (DE)  tokyo (JP)   by_unit   unit, amount, orders  0        approved under prices (sales.amount)

  Cells sent: 12, of which 12 crossed a border.

  """

test "prints the report, where each step ran, and what crossed a border" with scenarios {
  with_tool(() => {
    expect run_command("p") == CommandResult { stdout: small_output }
    expect run_command("p --log").stdout.contains("1  berlin  takes on by_unit\n")
  })
}

test "a column's numbers are printed exactly, with the places that they need" with scenarios {
  with_tool(() => {
    write_file("p/sales.csv", "customer,product,amount\nann,tea,1234567\nbo,oil,0.025\n")
    expect run_command("p").stdout
      .contains("food  1,234,567.000       1\nfuel          0.025       1\n")
  })
}

test "columns with no name keep their own values, and don't stop a join" with scenarios {
  with_tool(() => {
    write_file("p/sales.csv", "customer,product,amount,,\nann,tea,5,,\n")
    expect run_command("p").stdout.contains("food       5       1\n")

    write_file("p/notes.csv", "id,,\n1,left,right\n")
    write_file(
      "p/plan.json",
      """
        \{
          "nodes": \{"tokyo": "JP"}, "tables": [\{"name": "notes", "at": ["tokyo"]}],
          "restrictions": [], "steps": [], "report": \{"from": "notes", "at": "tokyo"}
        }
        """,
    )
    expect run_command("p").stdout.lines()[2].words().list() == ["1", "left", "right"]
  })
}

test "an empty file isn't taken for a table with no rows" with scenarios {
  with_tool(() => {
    write_file(
      "p/plan.json",
      """
        \{
          "nodes": \{"tokyo": "JP"}, "tables": [\{"name": "staff", "at": ["tokyo"]}],
          "restrictions": [], "report": \{"from": "all", "at": "tokyo"},
          "steps": [\{"name": "all", "do": "total", "from": ["staff"], "count": "people"}]
        }
        """,
    )
    write_file("p/staff.csv", "name\n")
    expect run_command("p").stdout.contains("people\n     0\n")

    write_file("p/staff.csv", each("", "\r\n"))
    expect run_command("p")
      == CommandResult { exit_code: 2, stderr: "borders: staff.csv: it has no header row\n" }
  })
}

test "a checkpoint that crosses a border is on the trail" with scenarios {
  with_tool(() => {
    write_file("f.json", `{"outages": [{"node": "munich"}]}`)
    write_file("p/plan.json", small.edited(`"value": "0"`, `"value": "0", "checkpoint": true`))
    trail =
      run_command("p --faults f.json").stdout.lines().map(line => line.words().list().join(" "))
    expect trail.any(
      line => line.ends_with(
        "berlin (DE) paris (FR) paid (checkpoint) amount, product 0 permitted by prices (sales.amount)"
      )
    )
  })
}

test "a step that waits names the restriction, and the exit code is 1" with scenarios {
  with_tool(() => {
    write_file("f.json", `{"outages": [{"node": "berlin"}, {"node": "munich"}, {"node": "paris"}]}`)
    result = run_command("p --faults f.json")
    expect result.exit_code == 1
    expect result.stdout.contains(
      "- paid waits: restriction prices permits only DE, FR (sales.amount); no answer from berlin, munich, paris\n"
    )
  })
}

test "a transfer that never gets through is named" with scenarios {
  with_tool(() => {
    write_file(
      "f.json",
      `{"cuts": [{"between": ["tokyo", "berlin"]}, {"between": ["tokyo", "munich"]}]}`,
    )
    write_file("p/plan.json", small.edited(`["DE", "FR"]`, `["DE"]`))
    result = run_command("p --faults f.json")
    expect result.exit_code == 1
    expect result.stdout.contains("- by_unit isn't getting through from berlin to tokyo\n")
  })
}

test "rows that a join would miscount end the run with 2, and aren't shown" with scenarios {
  with_tool(() => {
    write_file("p/products.csv", "id,unit\ntea,food\n")
    result = run_command("p")
    expect result.exit_code == 2 and not result.stdout.contains("rice")
    expect result.stdout.starts_with(
      "No report: step sorted failed on berlin: a row has no match in the lookup, so it would be left out.\n"
    )
  })
}

test "a missing or wrong file is refused with 2" with scenarios {
  with_tool(() => {
    expect run_command("x") == CommandResult {
      exit_code: 2,
      stderr: "borders: \"x/plan.json\": no such file or folder\n",
    }

    write_file("f.json", `{"outages": [{"node": "bonn"}]}`)
    expect run_command("p --faults f.json")
      == CommandResult { exit_code: 2, stderr: "borders: outages: there's no node bonn\n" }

    write_file("p/plan.json", small.plan_json.replace(`"products"`, `"../products"`))
    expect run_command("p") == CommandResult {
      exit_code: 2,
      stderr: "borders: table ../products: that can't be a file's name\n",
    }
  })
}

test "a reader that goes away ends the tool with 141" with scenarios {
  with_tool(() => {
    process = start_command("p")
    process.close_output()
    expect process.wait_for_exit(1m) == 141
  })
}

// The other tests check a trial against the model, so this carries their checks over to the files.
test "a made-up plan in files gives what its trial does" (seed: u32) with scenarios {
  set_time_limit(120s)
  model = worlds.made_up_model(seed)
  trial = trials.run(model, worlds.made_up_faults(seed, model))
  with_tool(() => {
    write_file("p/plan.json", json.encode(model.file))
    write_file("f.json", json.encode(trial.faults))
    for name, contents in model.tables { write_file("p/{name}.csv", trials.csv_of(contents)) }

    expect run_command("p --faults f.json --log --chunk-rows 2 --patience 100") == CommandResult {
      exit_code: if trial.outcome.ending is :delivered(_) { 0 } else { 1 },
      stdout: printout.describe(trial.plan, trial.outcome, shows_log: true),
    }
  })
}

test "adding empty rows changes nothing that's printed" (seed: u32) with scenarios {
  set_time_limit(120s)
  model = worlds.made_up_model(seed)
  var rng = random.stream(seed, 8)
  with_tool(() => {
    write_file("p/plan.json", json.encode(model.file))
    for name, contents in model.tables { write_file("p/{name}.csv", trials.csv_of(contents)) }
    plain = run_command("p --log --chunk-rows 2 --patience 10")

    for name, contents in model.tables {
      var lines = trials.csv_of(contents).lines().map(line => Text(line))
      for _ in 0..rng.below(30) {
        cells = contents.header.map(_ => if rng.chance(0.3) { `""` } else { "" })
        lines.insert(1 + rng.below(lines.size), cells.join(","))
      }

      write_file("p/{name}.csv", lines.join("\n"))
    }

    expect run_command("p --log --chunk-rows 2 --patience 10") == plain
  })
}

// Runs a plan on some small tables. `members` has all of the plan file but its nodes.
fn run_members(members: Str) -> CommandResult {
  write_file("r/plan.json", `{"nodes": {"tokyo": "JP", "frankfurt": "DE"}, ` + members + "}")
  run_command("r")
}

const priced_sales = "product,Preis\nlng,500\nlng,70\ncoffee,20\ncoffee,9\nlng,310\nlng,45\ncoffee,120\nlng,88\nlng,260\n"

const month_end = embed "../examples/month-end/"

test "a group total takes the lowest and highest of its subsidiaries' own" with scenarios {
  stdout = """
    Report, delivered to tokyo (JP) at tick 6:
    product        yen  orders  first       last        most
    coffee     219,500       4  2026-12-01  2026-12-30   100
    lng      2,210,000       3  2026-12-02  2026-12-19    10
    nickel   2,580,000       2  2026-12-05  2026-12-18     7

    Steps that were run:
    tick  step      node
       1  de_total  frankfurt (DE)
       1  id_total  jakarta (ID)
       5  group     tokyo (JP)
       6  report    tokyo (JP)

    Fields that crossed a border:
    tick  from            to          data      fields                                   retries  basis
       4  frankfurt (DE)  tokyo (JP)  de_total  product, yen, orders, first, last, most  0        approved under de-pricing (de.yen)
       4  jakarta (ID)    tokyo (JP)  id_total  product, yen, orders, first, last, most  0        approved under id-onshore (id.yen)

    Cells sent: 24, of which 24 crossed a border.

    """
  with_tool(() => {
    for (name, contents) in month_end { write_file("r/{name}", contents) }
    expect run_command("r") == CommandResult { stdout }
  })
}

const tokyo_sales = `{"name": "sales", "at": ["tokyo"], "numbers": ["units"]}`

// Runs open tables at one node. The report comes from the step named `last`.
fn run_in_tokyo(tables: Str, steps: Str, last: Str) -> CommandResult {
  write_file(
    "r/plan.json",
    """
      \{
        "nodes": \{"tokyo": "JP"}, "tables": [{tables}], "restrictions": [],
        "steps": [{steps}], "report": \{"from": "{last}", "at": "tokyo"}
      }
      """,
  )
  run_command("r")
}

test "any field has a lowest and a highest value, which compare as in a filter" with scenarios {
  steps = """
    \{"name": "ranges", "do": "total", "from": ["sales"], "by": ["shop"], "sum": ["units"],
      "highest": \{"units": "most", "shop": "same", "code": "top"},
      "lowest": \{"units": "least", "code": "bottom"}}
    """
  stdout = """
    Report, delivered to tokyo (JP) at tick 1:
    shop   units   least  bottom  most  same  top
    a     -14.00  -10.00  Z       -2.0  a     é
    b      15.50   -3.50  10      10.0  b     9
    c       0.75    0.25           0.5  c     x

    Steps that were run:
    tick  step    node
       0  ranges  tokyo (JP)
       1  report  tokyo (JP)

    Fields that crossed a border: none

    Cells sent: 0, of which 0 crossed a border.

    """
  with_tool(() => {
    write_file(
      "r/sales.csv",
      "shop,code,units\nb,9,9\nb,10,10\nb,9,-3.5\na,é,-2\na,Z,-10\na,z,-2\nc,x,0.25\nc,,0.5\n",
    )
    expect run_in_tokyo(tokyo_sales, steps, "ranges") == CommandResult { stdout }
  })
}

test "later steps use restricted and looked-up extremes at home" with scenarios {
  plan = """
    \{
      "nodes": \{"frankfurt": "DE"},
      "tables": [
        \{"name": "de", "at": ["frankfurt"], "numbers": ["price"]},
        \{"name": "rates", "at": ["frankfurt"], "numbers": ["eur"]}
      ],
      "restrictions": [\{"name": "de-pricing", "fields": \{"de": ["price"]}, "countries": ["DE"]}],
      "steps": [
        \{"name": "rated", "do": "join", "from": "de", "lookup": "rates",
          "on": \{"month": "month"}, "bring": ["eur"]},
        \{"name": "ranges", "do": "total", "from": ["rated"], "by": ["product"], "count": "orders",
          "lowest": \{"price": "cheapest"}, "highest": \{"price": "dearest", "eur": "best_rate"}},
        \{"name": "spreads", "do": "calculate", "from": "ranges",
          "add": [\{"name": "spread", "formula": "(dearest - cheapest) * best_rate", "places": 0}]},
        \{"name": "varied", "do": "filter", "from": "spreads", "field": "spread", "is": ">",
          "value": "0"}
      ],
      "report": \{"from": "varied", "at": "frankfurt"}
    }
    """
  stdout = """
    Report, delivered to frankfurt (DE) at tick 4:
    product  orders  cheapest  dearest  best_rate  spread
    coffee        2      7.25      8.0     162.35     122
    lng           2    999.00  1,250.4     164.50  41,355

    Steps that were run:
    tick  step     node
       0  rated    frankfurt (DE)
       1  ranges   frankfurt (DE)
       2  spreads  frankfurt (DE)
       3  varied   frankfurt (DE)
       4  report   frankfurt (DE)

    Fields that crossed a border: none

    Cells sent: 0, of which 0 crossed a border.

    """
  with_tool(() => {
    write_file("r/plan.json", plan)
    write_file(
      "r/de.csv",
      "month,product,price\n2026-10,lng,1250.40\n2026-11,lng,999\n2026-10,coffee,7.25\n2026-10,coffee,8\n2026-11,steel,410\n2026-10,steel,410\n",
    )
    write_file("r/rates.csv", "month,eur\n2026-10,162.35\n2026-11,164.5\n")
    expect run_command("r") == CommandResult { stdout }
  })
}

test "a total can have just highest values, and an input with no rows" with scenarios {
  tables = """
    \{"name": "east", "at": ["tokyo"], "numbers": ["units"]},
    \{"name": "west", "at": ["tokyo"], "numbers": ["units"]}
    """
  steps = """
    \{"name": "all", "do": "total", "from": ["east", "west"],
      "highest": \{"units": "most", "date": "last"}}
    """
  stdout = """
    Report, delivered to tokyo (JP) at tick 1:
    most  last
      -4  2026-12-09

    Steps that were run:
    tick  step    node
       0  all     tokyo (JP)
       1  report  tokyo (JP)

    Fields that crossed a border: none

    Cells sent: 0, of which 0 crossed a border.

    """
  with_tool(() => {
    write_file("r/east.csv", "date,units\n")
    write_file("r/west.csv", "units,date\n-7,2026-12-09\n-4,2026-11-30\n")
    expect run_in_tokyo(tables, steps, "all") == CommandResult { stdout }
  })
}

test "a grand total with nothing to pick ends the run with 2" with scenarios {
  steps = """
    \{"name": "late", "do": "filter", "from": "sales", "field": "date", "is": ">",
      "value": "2026-12-31"},
    \{"name": "all", "do": "total", "from": ["late"], "sum": ["units"],
      "highest": \{"date": "last"}, "lowest": \{"date": "first"}}
    """
  stdout = """
    No report: step all failed on tokyo: first has no rows to choose from.

    Steps that were run:
    tick  step  node
       0  late  tokyo (JP)

    Fields that crossed a border: none

    Cells sent: 0, of which 0 crossed a border.

    """
  with_tool(() => {
    write_file("r/sales.csv", "date,units\n2026-12-09,3\n2026-12-31,4\n")
    expect run_in_tokyo(tokyo_sales, steps, "all") == CommandResult { exit_code: 2, stdout }
  })
}

test "summing a highest value, or giving two values one name, is refused" with scenarios {
  summed = """
    \{"name": "shops", "do": "total", "from": ["sales"], "by": ["shop"],
      "highest": \{"units": "biggest"}},
    \{"name": "all", "do": "total", "from": ["shops"], "sum": ["biggest"]}
    """
  named_alike = """
    \{"name": "shops", "do": "total", "from": ["sales"], "by": ["shop"],
      "lowest": \{"date": "booked_on"}, "highest": \{"date": "booked_on"}}
    """
  with_tool(() => {
    write_file("r/sales.csv", "shop,date,units\na,2026-12-09,3\nb,2026-12-31,4\n")
    expect run_in_tokyo(tokyo_sales, summed, "all")
      == refusal("step all: biggest can't be summed, since it's a lowest or highest value")
    expect run_in_tokyo(tokyo_sales, named_alike, "shops")
      == refusal("step shops: it would have two fields named booked_on")
  })
}

test "picking from a field that's text in just one input is refused" with scenarios {
  tables = """
    \{"name": "east", "at": ["tokyo"], "numbers": ["invoice"]}, \{"name": "west", "at": ["tokyo"]}
    """
  steps = """
    \{"name": "all", "do": "total", "from": ["east", "west"], "count": "orders",
      "highest": \{"invoice": "newest"}}
    """
  with_tool(() => {
    write_file("r/east.csv", "invoice\n9\n10\n")
    write_file("r/west.csv", "invoice\nA7\n")
    expect run_in_tokyo(tables, steps, "all")
      == refusal("step all: it matches invoice with invoice, but only one of them holds text")
  })
}

// The total `ranges` has each product's highest price, and is approved for Japan.
fn run_on_dearest(later_steps: Str, report: Str) -> CommandResult {
  write_file("r/sales.csv", priced_sales)
  run_members("""
    "tables": [\{"name": "sales", "at": ["frankfurt"], "numbers": ["Preis"]}],
    "restrictions": [\{"name": "pricing", "fields": \{"sales": ["Preis"]}, "countries": ["DE"]}],
    "steps": [
      \{"name": "ranges", "do": "total", "from": ["sales"], "by": ["product"], "sum": ["Preis"],
        "highest": \{"Preis": "dearest"}, "checkpoint": true}{later_steps}
    ],
    "approvals": [\{"total": "ranges", "restriction": "pricing", "to": ["JP"]}],
    "report": {report}
    """)
}

test "an approved total's highest price stays home, and the wait names its restriction"
    with scenarios {
  stdout = """
    No report by tick 501:
    - report waits: restriction pricing permits only DE (sales.Preis)

    Steps that were run:
    tick  step    node
       1  ranges  frankfurt (DE)

    Fields that crossed a border: none

    Cells sent: 0, of which 0 crossed a border.

    """
  with_tool(() => {
    expect run_on_dearest("", `{"from": "ranges", "at": "tokyo"}`)
      == CommandResult { exit_code: 1, stdout }
  })
}

test "that price can be read at home, and the sums can go abroad without it" with scenarios {
  with_tool(() => {
    at_home = run_on_dearest("", `{"from": "ranges", "at": "frankfurt"}`)
    expect at_home.exit_code == 0 and at_home.stdout.contains("lng      1,273      500\n")
    expect at_home.stdout.contains("Fields that crossed a border: none\n")

    abroad = run_on_dearest(
      `, {"name": "all", "do": "total", "from": ["ranges"], "sum": ["Preis"]}`,
      `{"from": "all", "at": "tokyo"}`,
    )
    expect abroad.exit_code == 0 and abroad.stdout.contains("Preis\n1,422\n")
    expect not abroad.stdout.contains("dearest")
  })
}

const german_prices = "customer,product,price\nC1,lng,10\nC2,lng,20\nC3,coffee,33\n"

test "a restriction with no fields is refused" with scenarios {
  plan = """
    "tables": [\{"name": "de", "at": ["frankfurt"], "numbers": ["price"]}],
    "restrictions": [\{"name": "de-privacy", "fields": \{}, "countries": ["DE"]}],
    "steps": [
      \{"name": "by_customer", "do": "total", "from": ["de"], "by": ["customer"], "sum": ["price"]}
    ],
    "report": \{"from": "by_customer", "at": "tokyo"}
    """
  with_tool(() => {
    write_file("r/de.csv", german_prices)
    expect run_members(plan) == refusal("restriction de-privacy: it has to cover a field")
  })
}

test "a total with no fields is refused" with scenarios {
  plan = """
    "tables": [\{"name": "de", "at": ["frankfurt"], "numbers": ["price"]}], "restrictions": [],
    "steps": [\{"name": "month_end", "do": "total", "from": ["de"], "by": [], "lowest": \{}}],
    "report": \{"from": "month_end", "at": "tokyo"}
    """
  with_tool(() => {
    write_file("r/de.csv", german_prices)
    expect run_members(plan) == refusal("step month_end: it would have no fields")
  })
}

// Totals Frankfurt's orders by their products' divisions.
fn run_on_orders(orders: Str, products: Str) -> CommandResult {
  write_file("r/orders.csv", orders)
  write_file("r/products.csv", products)
  write_file(
    "r/plan.json",
    """
      \{
        "nodes": \{"tokyo": "JP", "frankfurt": "DE"},
        "tables": [
          \{"name": "orders", "at": ["frankfurt"], "numbers": ["yen"]},
          \{"name": "products", "at": ["frankfurt"]}
        ],
        "restrictions": [\{"name": "de-pricing", "fields": \{"orders": ["yen"]}, "countries": ["DE"]}],
        "steps": [
          \{"name": "sorted", "do": "join", "from": "orders", "lookup": "products",
            "on": \{"product": "id"}, "bring": ["division"]},
          \{"name": "by_division", "do": "total", "from": ["sorted"], "by": ["division"],
            "sum": ["yen"], "count": "orders"}
        ],
        "approvals": [\{"total": "by_division", "restriction": "de-pricing", "to": ["JP"]}],
        "report": \{"from": "by_division", "at": "tokyo"}
      }
      """,
  )
  run_command("r")
}

const divisions = "id,division\ncoffee,Food\nlng,Energy\n"

test "empty rows are skipped, in a lookup and among numbers" with scenarios {
  orders = "product,yen\n,\ncoffee,10\n\"\",\"\"\nlng,200\ncoffee,5\n,\n"
  stdout = """
    Report, delivered to tokyo (JP) at tick 6:
    division  yen  orders
    Energy    200       1
    Food       15       2

    Steps that were run:
    tick  step         node
       1  sorted       frankfurt (DE)
       2  by_division  frankfurt (DE)
       6  report       tokyo (JP)

    Fields that crossed a border:
    tick  from            to          data         fields                 retries  basis
       5  frankfurt (DE)  tokyo (JP)  by_division  division, yen, orders  0        approved under de-pricing (orders.yen)

    Cells sent: 6, of which 6 crossed a border.

    """
  with_tool(() => {
    expect run_on_orders(orders, divisions + ",\n,\n") == CommandResult { stdout }
  })
}

test "an order with no product doesn't match an empty row" with scenarios {
  stdout = """
    No report: step sorted failed on frankfurt: a row has no match in the lookup, so it would be left out.

    Steps that were run: none

    Fields that crossed a border: none

    Cells sent: 0, of which 0 crossed a border.

    """
  with_tool(() => {
    expect run_on_orders("product,yen\ncoffee,10\n,50\n", "id,division\ncoffee,Food\n,\n")
      == CommandResult { exit_code: 2, stdout }
  })
}

test "a row with just a space is counted, and so is an empty cell on its own" with scenarios {
  plan = """
    "tables": [\{"name": "visits", "at": ["tokyo"]}, \{"name": "calls", "at": ["tokyo"]}],
    "restrictions": [],
    "steps": [\{"name": "contacts", "do": "total", "from": ["visits", "calls"], "count": "rows"}],
    "report": \{"from": "contacts", "at": "tokyo"}
    """
  stdout = """
    Report, delivered to tokyo (JP) at tick 2:
    rows
       5

    Steps that were run:
    tick  step      node
       1  contacts  tokyo (JP)
       2  report    tokyo (JP)

    Fields that crossed a border: none

    Cells sent: 0, of which 0 crossed a border.

    """
  with_tool(() => {
    write_file("r/visits.csv", "product,note\nlng,\n,late\n,\n ,\n")
    write_file("r/calls.csv", "product\nlng\n\"\"\n")
    expect run_members(plan) == CommandResult { stdout }
  })
}

test "a message's line number counts the empty rows" with scenarios {
  with_tool(() => {
    expect run_on_orders("product,yen\ncoffee,10\n,\n,\nlng,\n", divisions)
      == refusal("orders.csv: line 5: yen isn't a number of up to 14 digits and 4 places")
  })
}

test "a wait lists a field once, though it's both in an approved sum and a highest value"
    with scenarios {
  plan = """
    \{
      "nodes": \{"tokyo": "JP", "frankfurt": "DE", "jakarta": "ID"},
      "tables": [
        \{"name": "de", "at": ["frankfurt"], "numbers": ["price"]},
        \{"name": "id", "at": ["jakarta"], "numbers": ["price"]}
      ],
      "restrictions": [
        \{"name": "de-pricing", "fields": \{"de": ["price"]}, "countries": ["DE"]},
        \{"name": "id-onshore", "fields": \{"id": ["price"]}, "countries": ["ID"]}
      ],
      "steps": [
        \{"name": "de_total", "do": "total", "from": ["de"], "by": ["product"], "sum": ["price"],
          "highest": \{"price": "dearest"}},
        \{"name": "id_total", "do": "total", "from": ["id"], "by": ["product"], "sum": ["price"],
          "highest": \{"price": "dearest"}},
        \{"name": "group", "do": "total", "from": ["de_total", "id_total"], "by": ["product"],
          "sum": ["price"], "highest": \{"dearest": "dearest"}}
      ],
      "approvals": [
        \{"total": "de_total", "restriction": "de-pricing", "to": ["JP"]},
        \{"total": "id_total", "restriction": "id-onshore", "to": ["JP"]}
      ],
      "report": \{"from": "group", "at": "tokyo"}
    }
    """
  stdout = """
    No report by tick 501:
    - group waits: restriction de-pricing permits only DE (de.price); restriction id-onshore permits only ID (id.price)
    - report waits: restriction de-pricing permits only DE (de.price); restriction id-onshore permits only ID (id.price)

    Steps that were run:
    tick  step      node
       1  de_total  frankfurt (DE)
       1  id_total  jakarta (ID)

    Fields that crossed a border: none

    Cells sent: 0, of which 0 crossed a border.

    """
  with_tool(() => {
    write_file("r/plan.json", plan)
    write_file("r/de.csv", german_prices)
    write_file("r/id.csv", "customer,product,price\nK1,coffee,7\nK2,nickel,90\n")
    expect run_command("r") == CommandResult { exit_code: 1, stdout }

    wait = stdout.lines()[1].trim_prefix("- ")
    expect run_command("r --log").stdout.contains("  {wait}\n")
  })
}
