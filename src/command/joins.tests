// What a join does to restrictions, as the command shows it.
import server/scenarios { CommandResult }
import ../main { Csv, refusal, run_plan }

const codes: Csv = ("codes", "code\nC1\nC2\nC3\n")
const customers: Csv = ("customers", "id,kind\nC1,trade\nC3,trade\n")
const contracts: Csv = ("contracts", "id,goods\nC1,lng\nC1,coffee\nC3,coffee\n")
const products: Csv = ("products", "id,division\nlng,Energy\ncoffee,Food\n")
const payments: Csv = ("payments", "customer,payer,yen\nC1,C1,500\nC3,C3,20\n")

const invoices: Csv =
  ("invoices", "customer,product,yen\nC1,lng,500\nC2,lng,70\nC3,coffee,20\nC1,coffee,9\n")

fn refusal_of_key(step: Str, field: Str) -> CommandResult {
  refusal(
    "step {step}: it's grouped by {field}, so approving it would export a field that privacy restricts"
  )
}

test "an open field that matched a restricted key can't be approved as a key" with scenarios {
  plan = `
    {
      "nodes": {"tokyo": "JP", "frankfurt": "DE"},
      "tables": [{"name": "codes", "at": ["tokyo"]}, {"name": "customers", "at": ["frankfurt"]}],
      "restrictions": [{"name": "privacy", "fields": {"customers": ["id"]}, "countries": ["DE"]}],
      "steps": [
        {"name": "known", "do": "join", "from": "codes", "lookup": "customers",
          "on": {"code": "id"}, "drop_unmatched": true},
        {"name": "listed", "do": "total", "from": ["known"], "by": ["code"], "count": "n"}
      ],
      "approvals": [{"total": "listed", "restriction": "privacy", "to": ["JP"]}],
      "report": {"from": "listed", "at": "tokyo"}
    }
    `
  expect run_plan(plan, [codes, customers]) == refusal_of_key("listed", "code")
}

test "a matched field travels before its join, and its total is delivered at home" with scenarios {
  plan = `
    {
      "nodes": {"tokyo": "JP", "frankfurt": "DE"},
      "tables": [{"name": "codes", "at": ["tokyo"]}, {"name": "customers", "at": ["frankfurt"]}],
      "restrictions": [{"name": "privacy", "fields": {"customers": ["id"]}, "countries": ["DE"]}],
      "steps": [
        {"name": "known", "do": "join", "from": "codes", "lookup": "customers",
          "on": {"code": "id"}, "drop_unmatched": true},
        {"name": "listed", "do": "total", "from": ["known"], "by": ["code"], "count": "n"}
      ],
      "report": {"from": "listed", "at": "frankfurt"}
    }
    `
  stdout = """
    Report, delivered to frankfurt (DE) at tick 5:
    code  n
    C1    1
    C3    1

    Steps that were run:
    tick  step    node
       3  known   frankfurt (DE)
       4  listed  frankfurt (DE)
       5  report  frankfurt (DE)

    Fields that crossed a border:
    tick  from        to              data   fields  retries  basis
       2  tokyo (JP)  frankfurt (DE)  codes  code    0        unrestricted

    Cells sent: 3, of which 3 crossed a border.

    """
  expect run_plan(plan, [codes, customers]) == CommandResult { stdout }
}

test "a matched field stays restricted through later steps" with scenarios {
  plan = `
    {
      "nodes": {"tokyo": "JP", "frankfurt": "DE"},
      "tables": [
        {"name": "invoices", "at": ["frankfurt"], "numbers": ["yen"]},
        {"name": "customers", "at": ["frankfurt"]}
      ],
      "restrictions": [{"name": "privacy", "fields": {"customers": ["id"]}, "countries": ["DE"]}],
      "steps": [
        {"name": "known", "do": "join", "from": "invoices", "lookup": "customers",
          "on": {"customer": "id"}, "drop_unmatched": true},
        {"name": "large", "do": "filter", "from": "known", "field": "yen", "is": ">", "value": "10"},
        {"name": "detail", "do": "total", "from": ["large"], "by": ["customer", "product"],
          "sum": ["yen"]},
        {"name": "summary", "do": "total", "from": ["detail"], "by": ["customer"], "sum": ["yen"]}
      ],
      "approvals": [{"total": "summary", "restriction": "privacy", "to": ["JP"]}],
      "report": {"from": "summary", "at": "tokyo"}
    }
    `
  expect run_plan(plan, [invoices, customers]) == refusal_of_key("summary", "customer")
}

test "fields that matched one key have each other's restrictions" with scenarios {
  plan = `
    {
      "nodes": {"tokyo": "JP", "frankfurt": "DE"},
      "tables": [
        {"name": "payments", "at": ["frankfurt"], "numbers": ["yen"]},
        {"name": "codes", "at": ["tokyo"]}
      ],
      "restrictions": [
        {"name": "privacy", "fields": {"payments": ["customer"]}, "countries": ["DE"]}
      ],
      "steps": [
        {"name": "known", "do": "join", "from": "payments", "lookup": "codes",
          "on": {"customer": "code", "payer": "code"}},
        {"name": "summary", "do": "total", "from": ["known"], "by": ["payer"], "sum": ["yen"]}
      ],
      "approvals": [{"total": "summary", "restriction": "privacy", "to": ["JP"]}],
      "report": {"from": "summary", "at": "tokyo"}
    }
    `
  expect run_plan(plan, [payments, codes]) == refusal_of_key("summary", "payer")
}

test "one pair of a join's fields gains nothing from another" with scenarios {
  plan = `
    {
      "nodes": {"tokyo": "JP", "frankfurt": "DE"},
      "tables": [
        {"name": "invoices", "at": ["frankfurt"], "numbers": ["yen"]},
        {"name": "contracts", "at": ["frankfurt"]}
      ],
      "restrictions": [{"name": "privacy", "fields": {"contracts": ["id"]}, "countries": ["DE"]}],
      "steps": [
        {"name": "known", "do": "join", "from": "invoices", "lookup": "contracts",
          "on": {"customer": "id", "product": "goods"}, "drop_unmatched": true},
        {"name": "summary", "do": "total", "from": ["known"], "by": ["product"], "sum": ["yen"],
          "count": "n"}
      ],
      "approvals": [{"total": "summary", "restriction": "privacy", "to": ["JP"]}],
      "report": {"from": "summary", "at": "tokyo"}
    }
    `
  stdout = """
    Report, delivered to tokyo (JP) at tick 6:
    product  yen  n
    coffee    29  2
    lng      500  1

    Steps that were run:
    tick  step     node
       1  known    frankfurt (DE)
       2  summary  frankfurt (DE)
       6  report   tokyo (JP)

    Fields that crossed a border:
    tick  from            to          data     fields           retries  basis
       5  frankfurt (DE)  tokyo (JP)  summary  product, yen, n  0        approved under privacy (contracts.id)

    Cells sent: 6, of which 6 crossed a border.

    """
  expect run_plan(plan, [invoices, contracts]) == CommandResult { stdout }
}

test "an open field that's looked up by a restricted key can be approved as a key" with scenarios {
  plan = `
    {
      "nodes": {"tokyo": "JP", "frankfurt": "DE"},
      "tables": [
        {"name": "invoices", "at": ["frankfurt"], "numbers": ["yen"]},
        {"name": "customers", "at": ["frankfurt"]}
      ],
      "restrictions": [{"name": "privacy", "fields": {"customers": ["id"]}, "countries": ["DE"]}],
      "steps": [
        {"name": "known", "do": "join", "from": "invoices", "lookup": "customers",
          "on": {"customer": "id"}, "bring": ["kind"], "drop_unmatched": true},
        {"name": "summary", "do": "total", "from": ["known"], "by": ["kind"], "sum": ["yen"]}
      ],
      "approvals": [{"total": "summary", "restriction": "privacy", "to": ["JP"]}],
      "report": {"from": "summary", "at": "tokyo"}
    }
    `
  stdout = """
    Report, delivered to tokyo (JP) at tick 6:
    kind   yen
    trade  529

    Steps that were run:
    tick  step     node
       1  known    frankfurt (DE)
       2  summary  frankfurt (DE)
       6  report   tokyo (JP)

    Fields that crossed a border:
    tick  from            to          data     fields     retries  basis
       5  frankfurt (DE)  tokyo (JP)  summary  kind, yen  0        approved under privacy (customers.id)

    Cells sent: 2, of which 2 crossed a border.

    """
  expect run_plan(plan, [invoices, customers]) == CommandResult { stdout }
}

test "rows that passed a filter on a restricted field are joined at home" with scenarios {
  plan = `
    {
      "nodes": {"tokyo": "JP", "frankfurt": "DE"},
      "tables": [
        {"name": "invoices", "at": ["frankfurt"], "numbers": ["yen"]},
        {"name": "products", "at": ["tokyo"]}
      ],
      "restrictions": [{"name": "privacy", "fields": {"invoices": ["yen"]}, "countries": ["DE"]}],
      "steps": [
        {"name": "large", "do": "filter", "from": "invoices", "field": "yen", "is": ">",
          "value": "10"},
        {"name": "classified", "do": "join", "from": "large", "lookup": "products",
          "on": {"product": "id"}, "bring": ["division"]},
        {"name": "summary", "do": "total", "from": ["classified"], "by": ["division"], "sum": ["yen"]}
      ],
      "report": {"from": "summary", "at": "frankfurt"}
    }
    `
  stdout = """
    Report, delivered to frankfurt (DE) at tick 5:
    division  yen
    Energy    570
    Food       20

    Steps that were run:
    tick  step        node
       1  large       frankfurt (DE)
       3  classified  frankfurt (DE)
       4  summary     frankfurt (DE)
       5  report      frankfurt (DE)

    Fields that crossed a border:
    tick  from        to              data      fields        retries  basis
       2  tokyo (JP)  frankfurt (DE)  products  id, division  0        unrestricted

    Cells sent: 4, of which 4 crossed a border.

    """
  expect run_plan(plan, [invoices, products]) == CommandResult { stdout }
}
