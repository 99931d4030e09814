import ./plan_file { BadInput }
import ./samples { lines_of }

const plan_text = """
  \{
    "nodes": \{"berlin": "DE"},
    "tables": [\{"name": "pay", "at": ["berlin"], "numbers": ["salary"]}],
    "restrictions": [
      \{"name": "eu", "fields": \{"pay": ["name", "salary"]}, "countries": ["DE", "NL"]},
      \{"name": "council", "fields": \{"pay": ["salary"]}, "countries": ["DE"]}
    ],
    "steps": [],
    "report": \{"from": "pay", "at": "berlin"}
  }
  """

fn load_pay(text: Str, plan: Str = plan_text) -> Dataset {
  file = plan_file.parse(plan)
  load(file.tables[0], file.restrictions, text)
}

fn problem_with(text: Str, plan: Str = plan_text) -> Text {
  _ = load_pay(text, plan) catch BadInput { message } { return message }
  "none"
}

const pay = "name,unit,salary\n\"Ann, Jr\",007,10.50\nBo,food,-3\n"

test "a table's fields get every restriction that names them" {
  loaded = load_pay(pay)
  expect lines_of(loaded) == ["Ann, Jr 007 10.5", "Bo food -3"]
  expect loaded.select(["unit"]).shape.permits("JP")
  expect loaded.select(["name"]).shape.permits("NL")
  expect not loaded.select(["salary"]).shape.permits("NL")
}

test "a slip can't leave a field unrestricted" {
  expect problem_with(pay.replace("name", "Name")) == "restriction eu: pay has no field name"
  expect problem_with(pay, plan_text.replace(`{"pay": ["name"`, `{"Pay": ["name"`))
    == "restriction eu: there's no table Pay"
  expect problem_with(pay, plan_text.replace("council", "eu")) == "two restrictions are named eu"
  expect problem_with(pay, plan_text.replace(`"steps"`, `"restrictions": [], "steps"`))
    .starts_with("plan.json: ")
  expect problem_with(pay, plan_text.replace("restrictions", "restriction"))
    .starts_with("plan.json: ")
}

test "a number is read exactly or refused" {
  cell = each("", "ten", "0.00001", "1000000000000000")
  expect problem_with("name,salary\nAnn,1\nBo,{cell}\n")
    == "pay.csv: line 3: salary isn't a number of up to 14 digits and 4 places"
}

test "a damaged table is refused" {
  expect problem_with(each("name,salary\nAnn\n", "name,salary\nAnn,1,2\n"))
    == "pay.csv: a row has a different number of cells than the header, on line 2"
  expect problem_with("name,name,salary\n").ends_with("on line 1")
  expect problem_with("name,salary,,column 3\n")
    == "table pay: it would have two fields named column 3"
  expect problem_with("name\n") == "table pay: it has no field salary"
  expect problem_with("") == "pay.csv: it has no header row"
}

// How a cell may be written, and its value.
table Cell     | written: Str | value: Str {
  empty        | ""           | ""
  quoted_empty | `""`         | ""
  space        | " "          | " "
  zero         | "0"          | "0"
  comma        | `","`        | ","
  quote        | `""""`       | `"`
  line_break   | "\"\n\""     | "\n"
}

test "a row is skipped just if it has several cells, and they're all empty" {
  cells = List.filled_by(each(1, 2, 3), _ => each(Cell.all))
  line = cells.map(cell => cell.written).join(",")
  header = ["a", "b", "c"][..cells.size].join(",")
  text = [header, line, header, line].join(each("\n", "\r\n"))
  rows = load(TableEntry { name: "notes", at: ["berlin"] }, [], text)

  ordinary = header.replace(",", " ")
  values = cells.map(cell => cell.value).join(" ")
  is_kept = cells == [:quoted_empty] or cells.any(cell => cell is not (:empty | :quoted_empty))
  expected: List<Text> = if is_kept { [values, ordinary, values] } else { [ordinary] }
  expect lines_of(rows) == expected
}

test "an empty row with the wrong number of cells is refused, on its own line" {
  expect problem_with("name,salary\n,\n\n,\n" + each(",,", `""`))
    == "pay.csv: a row has a different number of cells than the header, on line 5"
}
