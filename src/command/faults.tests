// Outages, cuts and lost messages, as the command shows them.
import server/scenarios { CommandResult }
import ../main { Csv, refusal, run_plan }
import ../small

test "a checkpoint that crosses a border is on the trail" with scenarios {
  plan = small.edited(`"value": "0"`, `"value": "0", "checkpoint": true`)
  result = run_plan(plan, small.csvs, faults: `{"outages": [{"node": "munich"}]}`)
  trail = result.stdout.lines().map(line => line.words().list().join(" "))
  expect trail.any(
    line => line.ends_with(
      "berlin (DE) paris (FR) paid (checkpoint) amount, product 0 permitted by prices (sales.amount)"
    )
  )
}

test "a step that waits names the restriction, and the exit code is 1" with scenarios {
  faults = `{"outages": [{"node": "berlin"}, {"node": "munich"}, {"node": "paris"}]}`
  result = run_plan(small.plan_json, small.csvs, faults)
  expect result.exit_code == 1
  expect result.stdout.contains(
    "- paid waits: restriction prices permits only DE, FR (sales.amount); no answer from berlin, munich, paris\n"
  )
}

test "a transfer that never gets through is named" with scenarios {
  faults = `{"cuts": [{"between": ["tokyo", "berlin"]}, {"between": ["tokyo", "munich"]}]}`
  result = run_plan(small.edited(`["DE", "FR"]`, `["DE"]`), small.csvs, faults)
  expect result.exit_code == 1
  expect result.stdout.contains("- by_unit isn't getting through from berlin to tokyo\n")
}

const orders_plan = `
  {
    "nodes": {"tokyo": "JP", "singapore": "SG", "frankfurt": "DE", "hamburg": "DE",
      "amsterdam": "NL"},
    "tables": [
      {"name": "orders", "at": ["frankfurt"], "numbers": ["yen"]},
      {"name": "products", "at": ["tokyo"]}
    ],
    "restrictions": [
      {"name": "privacy", "fields": {"orders": ["customer"]}, "countries": ["DE"]},
      {"name": "pricing", "fields": {"orders": ["yen"]}, "countries": ["DE", "NL"]}
    ],
    "steps": [
      {"name": "paid", "do": "filter", "from": "orders", "field": "yen", "is": ">", "value": "0"},
      {"name": "sorted", "do": "join", "from": "paid", "lookup": "products",
        "on": {"product": "id"}, "bring": ["division"]},
      {"name": "summary", "do": "total", "from": ["sorted"], "by": ["division"], "sum": ["yen"],
        "count": "orders"}
    ],
    "approvals": [{"total": "summary", "restriction": "pricing", "to": ["JP"]}],
    "report": {"from": "summary", "at": "tokyo"}
  }
  `

const orders_csv = """
  customer,product,yen
  C1,lng,500
  C2,coffee,20
  C2,coffee,20
  C3,nickel,300
  C1,lng,-70
  C4,lng,45
  C3,coffee,9
  C4,nickel,0
  C2,lng,260
  C1,nickel,110
  C5,coffee,1
  C5,coffee,1
  C5,coffee,1
  C5,coffee,1
  C5,coffee,1
  C5,coffee,1
  C5,coffee,1
  C5,coffee,1
  C5,coffee,1
  C5,coffee,1

  """

const csvs: List<Csv> = [
  ("orders", orders_csv),
  ("products", "id,division\nlng,Energy\ncoffee,Food\nnickel,Metals\n"),
]

test "steps move to the table's other copy, and the log shows it" with scenarios {
  plan = small.edited(`["frankfurt"]`, `["frankfurt", "hamburg"]`, orders_plan)
  faults = `{"outages": [{"node": "frankfurt", "from": 3}]}`
  stdout = """
    Report, delivered to tokyo (JP) at tick 17:
    division  yen  orders
    Energy    805       3
    Food       59      13
    Metals    410       2

    Steps that were run:
    tick  step     node
       1  paid     frankfurt (DE)
      10  paid     hamburg (DE)
      12  sorted   hamburg (DE)
      13  summary  hamburg (DE)
      17  report   tokyo (JP)

    Fields that crossed a border:
    tick  from          to              data      fields                 retries  basis
       2  tokyo (JP)    frankfurt (DE)  products  id, division           0        unrestricted
      11  tokyo (JP)    hamburg (DE)    products  id, division           0        unrestricted
      16  hamburg (DE)  tokyo (JP)      summary   division, yen, orders  0        approved under pricing (orders.yen)

    Cells sent: 21, of which 21 crossed a border.

    Log:
    tick  node       event
       1  tokyo      takes on report
       1  frankfurt  takes on paid
       1  frankfurt  takes on sorted
       1  frankfurt  takes on summary
       1  frankfurt  runs paid
       3  frankfurt  goes down
      10  hamburg    takes on paid
      10  hamburg    takes on sorted
      10  hamburg    takes on summary
      10  hamburg    runs paid
      12  hamburg    runs sorted
      13  hamburg    runs summary
      17  tokyo      runs report

    """
  expect run_plan(plan, csvs, faults, options: "--log") == CommandResult { stdout }
}

test "the work goes on abroad from a checkpoint that's permitted there" with scenarios {
  without_hamburg = small.edited(` "hamburg": "DE",`, "", orders_plan)
  plan = small.edited(`"value": "0"`, `"value": "0", "checkpoint": true`, without_hamburg)
  faults = `{"outages": [{"node": "tokyo", "until": 30}, {"node": "frankfurt", "from": 25}]}`
  stdout = """
    Report, delivered to tokyo (JP) at tick 39:
    division  yen  orders
    Energy    805       3
    Food       59      13
    Metals    410       2

    Steps that were run:
    tick  step     node
       6  paid     frankfurt (DE)
      34  sorted   amsterdam (NL)
      35  summary  amsterdam (NL)
      39  report   tokyo (JP)

    Fields that crossed a border:
    tick  from            to              data               fields                 retries  basis
       9  frankfurt (DE)  amsterdam (NL)  paid (checkpoint)  yen, product           0        permitted by pricing (orders.yen)
      33  tokyo (JP)      amsterdam (NL)  products           id, division           0        unrestricted
      38  amsterdam (NL)  tokyo (JP)      summary            division, yen, orders  0        approved under pricing (orders.yen)

    Cells sent: 51, of which 51 crossed a border.

    """
  expect run_plan(plan, csvs, faults) == CommandResult { stdout }
}

test "each step that an outage holds up says why it waits" with scenarios {
  faults = `{"outages": [{"node": "frankfurt"}, {"node": "hamburg"}, {"node": "amsterdam"}]}`
  stdout = """
    No report by tick 10:
    - orders waits: no answer from frankfurt
    - paid waits: restriction pricing permits only DE, NL (orders.yen); no answer from frankfurt, hamburg, amsterdam
    - sorted waits: restriction pricing permits only DE, NL (orders.yen); no answer from frankfurt, hamburg, amsterdam
    - summary waits: restriction pricing permits only DE, NL (orders.yen); no answer from frankfurt, hamburg, amsterdam

    Steps that were run: none

    Fields that crossed a border: none

    Cells sent: 0, of which 0 crossed a border.

    """
  expect run_plan(orders_plan, csvs, faults, options: "--patience 10")
    == CommandResult { exit_code: 1, stdout }
}

test "lost and repeated chunks show only as retries" with scenarios {
  faults = `{"seed": 3, "loss_percent": 30, "repeat_percent": 50, "max_delay": 3}`
  stdout = """
    Report, delivered to tokyo (JP) at tick 41:
    division  yen  orders
    Energy    805       3
    Food       59      13
    Metals    410       2

    Steps that were run:
    tick  step     node
       4  paid     frankfurt (DE)
      13  sorted   frankfurt (DE)
      14  summary  frankfurt (DE)
      41  report   tokyo (JP)

    Fields that crossed a border:
    tick  from            to              data      fields                 retries  basis
      11  tokyo (JP)      frankfurt (DE)  products  id, division           0        unrestricted
      20  frankfurt (DE)  tokyo (JP)      summary   division, yen, orders  4        approved under pricing (orders.yen)

    Cells sent: 27, of which 27 crossed a border.

    """
  expect run_plan(orders_plan, csvs, faults, options: "--chunk-rows 1") == CommandResult { stdout }
}

test "a total is relayed around cuts through a permitted country" with scenarios {
  faults = `{"cuts": [{"between": ["tokyo", "frankfurt"]}, {"between": ["tokyo", "hamburg"]}]}`
  stdout = """
    Report, delivered to tokyo (JP) at tick 23:
    division  yen  orders
    Energy    805       3
    Food       59      13
    Metals    410       2

    Steps that were run:
    tick  step     node
       2  paid     frankfurt (DE)
      15  sorted   frankfurt (DE)
      16  summary  frankfurt (DE)
      23  report   tokyo (JP)

    Fields that crossed a border:
    tick  from            to              data              fields                 retries  basis
      11  tokyo (JP)      singapore (SG)  products (relay)  id, division           0        unrestricted
      14  singapore (SG)  frankfurt (DE)  products          id, division           0        unrestricted
      19  frankfurt (DE)  amsterdam (NL)  summary (relay)   division, yen, orders  0        permitted by pricing (orders.yen)
      22  amsterdam (NL)  tokyo (JP)      summary           division, yen, orders  0        approved under pricing (orders.yen)

    Cells sent: 30, of which 30 crossed a border.

    """
  expect run_plan(orders_plan, csvs, faults) == CommandResult { stdout }
}

test "a total isn't relayed through a country that's barred" with scenarios {
  plan = small.edited(`["DE", "NL"]`, `["DE"]`, orders_plan)
  faults = `{"cuts": [{"between": ["tokyo", "frankfurt"]}, {"between": ["tokyo", "hamburg"]}]}`
  stdout = """
    No report by tick 36:
    - summary isn't getting through from frankfurt to tokyo

    Steps that were run:
    tick  step     node
       2  paid     frankfurt (DE)
      15  sorted   frankfurt (DE)
      16  summary  frankfurt (DE)

    Fields that crossed a border:
    tick  from            to              data              fields        retries  basis
      11  tokyo (JP)      singapore (SG)  products (relay)  id, division  0        unrestricted
      14  singapore (SG)  frankfurt (DE)  products          id, division  0        unrestricted

    Cells sent: 12, of which 12 crossed a border.

    """
  expect run_plan(plan, csvs, faults, options: "--patience 20")
    == CommandResult { exit_code: 1, stdout }
}

test "a run waits for the end of an outage that outlasts its patience" with scenarios {
  faults = `{"outages": [{"node": "frankfurt", "until": 60}]}`
  stdout = """
    Report, delivered to tokyo (JP) at tick 67:
    division  yen  orders
    Energy    805       3
    Food       59      13
    Metals    410       2

    Steps that were run:
    tick  step     node
      60  paid     frankfurt (DE)
      62  sorted   frankfurt (DE)
      63  summary  frankfurt (DE)
      67  report   tokyo (JP)

    Fields that crossed a border:
    tick  from            to              data      fields                 retries  basis
      61  tokyo (JP)      frankfurt (DE)  products  id, division           0        unrestricted
      66  frankfurt (DE)  tokyo (JP)      summary   division, yen, orders  0        approved under pricing (orders.yen)

    Cells sent: 15, of which 15 crossed a border.

    """
  expect run_plan(orders_plan, csvs, faults, options: "--patience 10") == CommandResult { stdout }
}

test "a cut that names an unknown node is refused" with scenarios {
  faults = `{"cuts": [{"between": ["tokyo", "bonn"]}]}`
  expect run_plan(orders_plan, csvs, faults) == refusal("cuts: there's no node bonn")
}
