// A total's lowest and highest values, as the command shows them.
import server/scenarios { CommandResult }
import ../main { Csv, refusal, run_plan }
import ../small { edited }
import ./calculations { priced_sales }

const month_end: Str = embed "../../examples/month-end/plan.json"
const month_end_de: Str = embed "../../examples/month-end/de.csv"
const month_end_id: Str = embed "../../examples/month-end/id.csv"

test "a group total takes the lowest and highest of its subsidiaries' own" with scenarios {
  stdout = """
    Report, delivered to tokyo (JP) at tick 6:
    product        yen  orders  first       last        most
    coffee     219,500       4  2026-12-01  2026-12-30   100
    lng      2,210,000       3  2026-12-02  2026-12-19    10
    nickel   2,580,000       2  2026-12-05  2026-12-18     7

    Steps that were run:
    tick  step      node
       1  de_total  frankfurt (DE)
       1  id_total  jakarta (ID)
       5  group     tokyo (JP)
       6  report    tokyo (JP)

    Fields that crossed a border:
    tick  from            to          data      fields                                   retries  basis
       4  frankfurt (DE)  tokyo (JP)  de_total  product, yen, orders, first, last, most  0        approved under de-pricing (de.yen)
       4  jakarta (ID)    tokyo (JP)  id_total  product, yen, orders, first, last, most  0        approved under id-onshore (id.yen)

    Cells sent: 24, of which 24 crossed a border.

    """
  expect run_plan(month_end, [("de", month_end_de), ("id", month_end_id)])
    == CommandResult { stdout }
}

test "any field has a lowest and a highest value, which compare as in a filter" with scenarios {
  plan = `
    {
      "nodes": {"tokyo": "JP"},
      "tables": [{"name": "sales", "at": ["tokyo"], "numbers": ["units"]}],
      "restrictions": [],
      "steps": [
        {"name": "ranges", "do": "total", "from": ["sales"], "by": ["shop"], "sum": ["units"],
          "highest": {"units": "most", "shop": "same", "code": "top"},
          "lowest": {"units": "least", "code": "bottom"}}
      ],
      "report": {"from": "ranges", "at": "tokyo"}
    }
    `
  stdout = """
    Report, delivered to tokyo (JP) at tick 1:
    shop   units   least  bottom  most  same  top
    a     -14.00  -10.00  Z       -2.0  a     é
    b      15.50   -3.50  10      10.0  b     9
    c       0.75    0.25           0.5  c     x

    Steps that were run:
    tick  step    node
       0  ranges  tokyo (JP)
       1  report  tokyo (JP)

    Fields that crossed a border: none

    Cells sent: 0, of which 0 crossed a border.

    """
  sales = "shop,code,units\nb,9,9\nb,10,10\nb,9,-3.5\na,é,-2\na,Z,-10\na,z,-2\nc,x,0.25\nc,,0.5\n"
  expect run_plan(plan, [("sales", sales)]) == CommandResult { stdout }
}

test "later steps use restricted and looked-up extremes at home" with scenarios {
  plan = `
    {
      "nodes": {"frankfurt": "DE"},
      "tables": [
        {"name": "de", "at": ["frankfurt"], "numbers": ["price"]},
        {"name": "rates", "at": ["frankfurt"], "numbers": ["eur"]}
      ],
      "restrictions": [{"name": "de-pricing", "fields": {"de": ["price"]}, "countries": ["DE"]}],
      "steps": [
        {"name": "rated", "do": "join", "from": "de", "lookup": "rates",
          "on": {"month": "month"}, "bring": ["eur"]},
        {"name": "ranges", "do": "total", "from": ["rated"], "by": ["product"], "count": "orders",
          "lowest": {"price": "cheapest"}, "highest": {"price": "dearest", "eur": "best_rate"}},
        {"name": "spreads", "do": "calculate", "from": "ranges",
          "add": [{"name": "spread", "formula": "(dearest - cheapest) * best_rate", "places": 0}]},
        {"name": "varied", "do": "filter", "from": "spreads", "field": "spread", "is": ">",
          "value": "0"}
      ],
      "report": {"from": "varied", "at": "frankfurt"}
    }
    `
  stdout = """
    Report, delivered to frankfurt (DE) at tick 4:
    product  orders  cheapest  dearest  best_rate  spread
    coffee        2      7.25      8.0     162.35     122
    lng           2    999.00  1,250.4     164.50  41,355

    Steps that were run:
    tick  step     node
       0  rated    frankfurt (DE)
       1  ranges   frankfurt (DE)
       2  spreads  frankfurt (DE)
       3  varied   frankfurt (DE)
       4  report   frankfurt (DE)

    Fields that crossed a border: none

    Cells sent: 0, of which 0 crossed a border.

    """
  de = "month,product,price\n2026-10,lng,1250.40\n2026-11,lng,999\n2026-10,coffee,7.25\n2026-10,coffee,8\n2026-11,steel,410\n2026-10,steel,410\n"
  rates = "month,eur\n2026-10,162.35\n2026-11,164.5\n"
  expect run_plan(plan, [("de", de), ("rates", rates)]) == CommandResult { stdout }
}

test "a total can have just highest values, and an input with no rows" with scenarios {
  plan = `
    {
      "nodes": {"tokyo": "JP"},
      "tables": [
        {"name": "east", "at": ["tokyo"], "numbers": ["units"]},
        {"name": "west", "at": ["tokyo"], "numbers": ["units"]}
      ],
      "restrictions": [],
      "steps": [
        {"name": "all", "do": "total", "from": ["east", "west"],
          "highest": {"units": "most", "date": "last"}}
      ],
      "report": {"from": "all", "at": "tokyo"}
    }
    `
  stdout = """
    Report, delivered to tokyo (JP) at tick 1:
    most  last
      -4  2026-12-09

    Steps that were run:
    tick  step    node
       0  all     tokyo (JP)
       1  report  tokyo (JP)

    Fields that crossed a border: none

    Cells sent: 0, of which 0 crossed a border.

    """
  csvs: List<Csv> = [
    ("east", "date,units\n"),
    ("west", "units,date\n-7,2026-12-09\n-4,2026-11-30\n"),
  ]
  expect run_plan(plan, csvs) == CommandResult { stdout }
}

test "a grand total with nothing to pick ends the run with 2" with scenarios {
  plan = `
    {
      "nodes": {"tokyo": "JP"},
      "tables": [{"name": "sales", "at": ["tokyo"], "numbers": ["units"]}],
      "restrictions": [],
      "steps": [
        {"name": "late", "do": "filter", "from": "sales", "field": "date", "is": ">",
          "value": "2026-12-31"},
        {"name": "all", "do": "total", "from": ["late"], "sum": ["units"],
          "highest": {"date": "last"}, "lowest": {"date": "first"}}
      ],
      "report": {"from": "all", "at": "tokyo"}
    }
    `
  stdout = """
    No report: step all failed on tokyo: first has no rows to choose from.

    Steps that were run:
    tick  step  node
       0  late  tokyo (JP)

    Fields that crossed a border: none

    Cells sent: 0, of which 0 crossed a border.

    """
  sales = "date,units\n2026-12-09,3\n2026-12-31,4\n"
  expect run_plan(plan, [("sales", sales)]) == CommandResult { exit_code: 2, stdout }
}

test "summing a highest value, or giving two values one name, is refused" with scenarios {
  summed = `
    {
      "nodes": {"tokyo": "JP"},
      "tables": [{"name": "sales", "at": ["tokyo"], "numbers": ["units"]}],
      "restrictions": [],
      "steps": [
        {"name": "shops", "do": "total", "from": ["sales"], "by": ["shop"],
          "highest": {"units": "biggest"}},
        {"name": "all", "do": "total", "from": ["shops"], "sum": ["biggest"]}
      ],
      "report": {"from": "all", "at": "tokyo"}
    }
    `
  named_alike = `
    {
      "nodes": {"tokyo": "JP"},
      "tables": [{"name": "sales", "at": ["tokyo"], "numbers": ["units"]}],
      "restrictions": [],
      "steps": [
        {"name": "shops", "do": "total", "from": ["sales"], "by": ["shop"],
          "lowest": {"date": "booked_on"}, "highest": {"date": "booked_on"}}
      ],
      "report": {"from": "shops", "at": "tokyo"}
    }
    `
  sales: Csv = ("sales", "shop,date,units\na,2026-12-09,3\nb,2026-12-31,4\n")
  expect run_plan(summed, [sales])
    == refusal("step all: biggest can't be summed, since it's a lowest or highest value")
  expect run_plan(named_alike, [sales])
    == refusal("step shops: it would have two fields named booked_on")
}

test "picking from a field that's text in just one input is refused" with scenarios {
  plan = `
    {
      "nodes": {"tokyo": "JP"},
      "tables": [
        {"name": "east", "at": ["tokyo"], "numbers": ["invoice"]},
        {"name": "west", "at": ["tokyo"]}
      ],
      "restrictions": [],
      "steps": [
        {"name": "all", "do": "total", "from": ["east", "west"], "count": "orders",
          "highest": {"invoice": "newest"}}
      ],
      "report": {"from": "all", "at": "tokyo"}
    }
    `
  expect run_plan(plan, [("east", "invoice\n9\n10\n"), ("west", "invoice\nA7\n")])
    == refusal("step all: it matches invoice with invoice, but only one of them holds text")
}

// The total `ranges` has each product's highest price, and is approved for Japan.
const dearest_plan = `
  {
    "nodes": {"tokyo": "JP", "frankfurt": "DE"},
    "tables": [{"name": "sales", "at": ["frankfurt"], "numbers": ["Preis"]}],
    "restrictions": [{"name": "pricing", "fields": {"sales": ["Preis"]}, "countries": ["DE"]}],
    "steps": [
      {"name": "ranges", "do": "total", "from": ["sales"], "by": ["product"], "sum": ["Preis"],
        "highest": {"Preis": "dearest"}, "checkpoint": true}
    ],
    "approvals": [{"total": "ranges", "restriction": "pricing", "to": ["JP"]}],
    "report": {"from": "ranges", "at": "tokyo"}
  }
  `

test "an approved total's highest price stays home, and the wait names its restriction"
    with scenarios {
  stdout = """
    No report by tick 501:
    - report waits: restriction pricing permits only DE (sales.Preis)

    Steps that were run:
    tick  step    node
       1  ranges  frankfurt (DE)

    Fields that crossed a border: none

    Cells sent: 0, of which 0 crossed a border.

    """
  expect run_plan(dearest_plan, [priced_sales]) == CommandResult { exit_code: 1, stdout }
}

test "that price can be read at home, and the sums can go abroad without it" with scenarios {
  at_home = run_plan(edited(`"at": "tokyo"`, `"at": "frankfurt"`, dearest_plan), [priced_sales])
  expect at_home.exit_code == 0 and at_home.stdout.contains("lng      1,273      500\n")
  expect at_home.stdout.contains("Fields that crossed a border: none\n")

  with_sum = edited(
    `"checkpoint": true}`,
    `"checkpoint": true}, {"name": "all", "do": "total", "from": ["ranges"], "sum": ["Preis"]}`,
    dearest_plan,
  )
  abroad = run_plan(edited(`"from": "ranges"`, `"from": "all"`, with_sum), [priced_sales])
  expect abroad.exit_code == 0 and abroad.stdout.contains("Preis\n1,422\n")
  expect not abroad.stdout.contains("dearest")
}

test "a wait lists a field once, though it's both in an approved sum and a highest value"
    with scenarios {
  plan = `
    {
      "nodes": {"tokyo": "JP", "frankfurt": "DE", "jakarta": "ID"},
      "tables": [
        {"name": "de", "at": ["frankfurt"], "numbers": ["price"]},
        {"name": "id", "at": ["jakarta"], "numbers": ["price"]}
      ],
      "restrictions": [
        {"name": "de-pricing", "fields": {"de": ["price"]}, "countries": ["DE"]},
        {"name": "id-onshore", "fields": {"id": ["price"]}, "countries": ["ID"]}
      ],
      "steps": [
        {"name": "de_total", "do": "total", "from": ["de"], "by": ["product"], "sum": ["price"],
          "highest": {"price": "dearest"}},
        {"name": "id_total", "do": "total", "from": ["id"], "by": ["product"], "sum": ["price"],
          "highest": {"price": "dearest"}},
        {"name": "group", "do": "total", "from": ["de_total", "id_total"], "by": ["product"],
          "sum": ["price"], "highest": {"dearest": "dearest"}}
      ],
      "approvals": [
        {"total": "de_total", "restriction": "de-pricing", "to": ["JP"]},
        {"total": "id_total", "restriction": "id-onshore", "to": ["JP"]}
      ],
      "report": {"from": "group", "at": "tokyo"}
    }
    `
  stdout = """
    No report by tick 501:
    - group waits: restriction de-pricing permits only DE (de.price); restriction id-onshore permits only ID (id.price)
    - report waits: restriction de-pricing permits only DE (de.price); restriction id-onshore permits only ID (id.price)

    Steps that were run:
    tick  step      node
       1  de_total  frankfurt (DE)
       1  id_total  jakarta (ID)

    Fields that crossed a border: none

    Cells sent: 0, of which 0 crossed a border.

    """
  csvs: List<Csv> = [
    ("de", "customer,product,price\nC1,lng,10\nC2,lng,20\nC3,coffee,33\n"),
    ("id", "customer,product,price\nK1,coffee,7\nK2,nickel,90\n"),
  ]
  expect run_plan(plan, csvs) == CommandResult { exit_code: 1, stdout }

  wait = stdout.lines()[1].trim_prefix("- ")
  expect run_plan(plan, csvs, options: "--log").stdout.contains("  {wait}\n")
}
