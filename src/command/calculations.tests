// Renamed and calculated fields, as the command shows them.
import server/scenarios { CommandResult }
import ../main { Csv, refusal, run_plan }

const own_books: Str = embed "../../examples/own-books/plan.json"
const own_books_de: Str = embed "../../examples/own-books/de.csv"
const own_books_id: Str = embed "../../examples/own-books/id.csv"
const own_books_rates: Str = embed "../../examples/own-books/rates.csv"

test "subsidiaries' own books are renamed, turned into yen and totaled" with scenarios {
  stdout = """
    Report, delivered to tokyo (JP) at tick 11:
    company    product         yen  orders       average
    Germany    coffee       14,312       1      14,312.0
    Germany    lng         567,652       3     189,217.3
    Indonesia  coffee      225,139       2     112,569.5
    Indonesia  nickel   22,504,800       1  22,504,800.0

    Steps that were run:
    tick  step      node
       3  de_rated  frankfurt (DE)
       3  id_rated  jakarta (ID)
       4  de_yen    frankfurt (DE)
       4  id_yen    jakarta (ID)
       5  de_total  frankfurt (DE)
       5  id_total  jakarta (ID)
       9  group     tokyo (JP)
      10  averaged  tokyo (JP)
      11  report    tokyo (JP)

    Fields that crossed a border:
    tick  from            to              data      fields                         retries  basis
       2  tokyo (JP)      frankfurt (DE)  rates     month, eur                     0        unrestricted
       2  tokyo (JP)      jakarta (ID)    rates     month, idr100                  0        unrestricted
       8  frankfurt (DE)  tokyo (JP)      de_total  company, product, yen, orders  0        approved under de-pricing (de.Preis netto)
       8  jakarta (ID)    tokyo (JP)      id_total  company, product, yen, orders  0        approved under id-onshore (id.rupiah)

    Cells sent: 24, of which 24 crossed a border.

    """
  csvs: List<Csv> = [("de", own_books_de), ("id", own_books_id), ("rates", own_books_rates)]
  expect run_plan(own_books, csvs) == CommandResult { stdout }
}

test "names swap, and each formula is exact until it's rounded" with scenarios {
  plan = `
    {
      "nodes": {"tokyo": "JP"}, "tables": [{"name": "t", "at": ["tokyo"], "numbers": ["a", "b"]}],
      "restrictions": [], "report": {"from": "worked", "at": "tokyo"},
      "steps": [{"name": "worked", "do": "calculate", "from": "t", "rename": {"a": "b", "b": "a"},
        "add": [
          {"name": "near", "formula": "a / b", "places": 0},
          {"name": "down", "formula": "a / b", "places": 0, "round": "down"},
          {"name": "third", "formula": "a / 3"},
          {"name": "once", "formula": "a / 3 * 3"},
          {"name": "twice", "formula": "third * 3"},
          {"name": "mixed", "formula": "10 - a - b * -(a + 0.5)"},
          {"name": "wide",
            "formula": "a * 90000000000000 * 90000000000000 / 90000000000000 / 90000000000000"}
        ]}]
    }
    `
  stdout = """
    Report, delivered to tokyo (JP) at tick 1:
    row  b   a  near  down    third  once    twice  mixed  wide
    z    2   5     3     2   1.6667     5   5.0001   16.0     5
    y    2  -5    -3    -2  -1.6667    -5  -5.0001    6.0    -5
    x    3  -1     0     0  -0.3333    -1  -0.9999    9.5    -1
    x    3  -1     0     0  -0.3333    -1  -0.9999    9.5    -1

    Steps that were run:
    tick  step    node
       0  worked  tokyo (JP)
       1  report  tokyo (JP)

    Fields that crossed a border: none

    Cells sent: 0, of which 0 crossed a border.

    """
  expect run_plan(plan, [("t", "row,a,b\nz,2,5\ny,2,-5\nx,3,-1\nx,3,-1\n")])
    == CommandResult { stdout }
}

pub const priced_sales: Csv = (
  "sales",
  "product,Preis\nlng,500\nlng,70\ncoffee,20\ncoffee,9\nlng,310\nlng,45\ncoffee,120\nlng,88\nlng,260\n",
)

test "a key that's calculated from a restricted field can't be approved" with scenarios {
  plan = `
    {
      "nodes": {"tokyo": "JP", "frankfurt": "DE"},
      "tables": [{"name": "sales", "at": ["frankfurt"], "numbers": ["Preis"]}],
      "restrictions": [{"name": "pricing", "fields": {"sales": ["Preis"]}, "countries": ["DE"]}],
      "steps": [
        {"name": "worked", "do": "calculate", "from": "sales", "rename": {"Preis": "price"},
          "add": [{"name": "band", "formula": "price / 100", "places": 0}]},
        {"name": "summary", "do": "total", "from": ["worked"], "by": ["band"], "count": "n"}
      ],
      "approvals": [{"total": "summary", "restriction": "pricing", "to": ["JP"]}],
      "report": {"from": "summary", "at": "tokyo"}
    }
    `
  expect run_plan(plan, [priced_sales]) == refusal(
    "step summary: it's grouped by band, so approving it would export a field that pricing restricts"
  )
}

test "a price times zero is still restricted, and its wait names the source field" with scenarios {
  plan = `
    {
      "nodes": {"tokyo": "JP", "frankfurt": "DE"},
      "tables": [{"name": "sales", "at": ["frankfurt"], "numbers": ["Preis"]}],
      "restrictions": [{"name": "pricing", "fields": {"sales": ["Preis"]}, "countries": ["DE"]}],
      "steps": [
        {"name": "worked", "do": "calculate", "from": "sales", "rename": {"Preis": "price"},
          "add": [{"name": "zero", "formula": "price * 0"}]},
        {"name": "summary", "do": "total", "from": ["worked"], "by": ["product"], "sum": ["zero"]}
      ],
      "report": {"from": "summary", "at": "tokyo"}
    }
    `
  stdout = """
    No report by tick 502:
    - report waits: restriction pricing permits only DE (sales.Preis)

    Steps that were run:
    tick  step     node
       1  worked   frankfurt (DE)
       2  summary  frankfurt (DE)

    Fields that crossed a border: none

    Cells sent: 0, of which 0 crossed a border.

    """
  expect run_plan(plan, [priced_sales]) == CommandResult { exit_code: 1, stdout }
}

test "a calculation doesn't restrict the other fields or the rows" with scenarios {
  plan = `
    {
      "nodes": {"tokyo": "JP", "frankfurt": "DE"},
      "tables": [{"name": "sales", "at": ["frankfurt"], "numbers": ["Preis"]}],
      "restrictions": [{"name": "pricing", "fields": {"sales": ["Preis"]}, "countries": ["DE"]}],
      "steps": [
        {"name": "worked", "do": "calculate", "from": "sales", "rename": {"Preis": "price"},
          "add": [{"name": "yen", "formula": "price * 160"}]},
        {"name": "summary", "do": "total", "from": ["worked"], "by": ["product"], "count": "n"}
      ],
      "report": {"from": "summary", "at": "tokyo"}
    }
    `
  stdout = """
    Report, delivered to tokyo (JP) at tick 6:
    product  n
    coffee   3
    lng      6

    Steps that were run:
    tick  step     node
       1  worked   frankfurt (DE)
       2  summary  frankfurt (DE)
       6  report   tokyo (JP)

    Fields that crossed a border:
    tick  from            to          data     fields      retries  basis
       5  frankfurt (DE)  tokyo (JP)  summary  product, n  0        unrestricted

    Cells sent: 4, of which 4 crossed a border.

    """
  expect run_plan(plan, [priced_sales]) == CommandResult { stdout }
}

test "a formula that nothing uses is worked out, and can end the run" with scenarios {
  plan = `
    {
      "nodes": {"tokyo": "JP", "frankfurt": "DE"},
      "tables": [{"name": "sales", "at": ["frankfurt"], "numbers": ["Preis"]}],
      "restrictions": [{"name": "pricing", "fields": {"sales": ["Preis"]}, "countries": ["DE"]}],
      "steps": [
        {"name": "worked", "do": "calculate", "from": "sales", "rename": {"Preis": "price"},
          "add": [{"name": "yen", "formula": "price * 90000000000000"}]},
        {"name": "summary", "do": "total", "from": ["worked"], "count": "n"}
      ],
      "report": {"from": "summary", "at": "tokyo"}
    }
    `
  result = run_plan(plan, [priced_sales])
  expect result.exit_code == 2
  expect result.stdout.starts_with(
    "No report: step worked failed on frankfurt: yen is too large to hold.\n"
  )
}

test "a malformed formula is refused, even with no rows" with scenarios {
  plan = `
    {
      "nodes": {"tokyo": "JP", "frankfurt": "DE"},
      "tables": [{"name": "sales", "at": ["frankfurt"], "numbers": ["Preis"]}],
      "restrictions": [{"name": "pricing", "fields": {"sales": ["Preis"]}, "countries": ["DE"]}],
      "steps": [
        {"name": "worked", "do": "calculate", "from": "sales", "rename": {"Preis": "price"},
          "add": [{"name": "yen", "formula": "price * (160 + 2"}]}
      ],
      "report": {"from": "worked", "at": "frankfurt"}
    }
    `
  expect run_plan(plan, [("sales", "product,Preis\n")]) == refusal(
    "step worked: yen: its formula is malformed: expected an operator or ), on line 1, column 17"
  )
}

test "a looked-up fee can't be summed by adding it to an amount" with scenarios {
  plan = `
    {
      "nodes": {"tokyo": "JP", "frankfurt": "DE"},
      "tables": [
        {"name": "sales", "at": ["frankfurt"], "numbers": ["yen"]},
        {"name": "fees", "at": ["frankfurt"], "numbers": ["fee"]}
      ],
      "restrictions": [],
      "steps": [
        {"name": "known", "do": "join", "from": "sales", "lookup": "fees",
          "on": {"customer": "id"}, "bring": ["fee"]},
        {"name": "worked", "do": "calculate", "from": "known",
          "add": [{"name": "billed", "formula": "yen + fee * 1"}]},
        {"name": "summary", "do": "total", "from": ["worked"], "sum": ["billed"]}
      ],
      "report": {"from": "summary", "at": "tokyo"}
    }
    `
  csvs: List<Csv> = [("sales", "customer,yen\nC1,500\nC1,70\n"), ("fees", "id,fee\nC1,1000\n")]
  expect run_plan(plan, csvs) == refusal(
    "step summary: billed can't be summed, since its formula would add up a key, or a looked-up or written number"
  )
}

test "dividing by zero ends the run with 2, and shows no values" with scenarios {
  plan = `
    {
      "nodes": {"tokyo": "JP", "frankfurt": "DE"},
      "tables": [{"name": "books", "at": ["frankfurt"], "numbers": ["sales", "cost"]}],
      "restrictions": [
        {"name": "pricing", "fields": {"books": ["sales", "cost"]}, "countries": ["DE"]}
      ],
      "steps": [
        {"name": "summary", "do": "total", "from": ["books"], "by": ["product"],
          "sum": ["sales", "cost"]},
        {"name": "ratios", "do": "calculate", "from": "summary", "add": [
          {"name": "profit", "formula": "sales - cost"},
          {"name": "margin", "formula": "100 * profit / sales", "places": 1}
        ]}
      ],
      "report": {"from": "ratios", "at": "frankfurt"}
    }
    `
  stdout = """
    No report: step ratios failed on frankfurt: margin divides by zero.

    Steps that were run:
    tick  step     node
       1  summary  frankfurt (DE)

    Fields that crossed a border: none

    Cells sent: 0, of which 0 crossed a border.

    """
  books = "product,sales,cost\ncoffee,200,150\nlng,500,400\nlng,-500,-380\n"
  expect run_plan(plan, [("books", books)]) == CommandResult { exit_code: 2, stdout }
}
