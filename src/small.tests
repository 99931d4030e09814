// The plan in test/small, for the other tests. Berlin's sales are filtered, joined with Tokyo's
// products and totaled, and the total is approved for Japan.
import ./datasets { Dataset }
import ./plan_file
import ./planning
import ./plans { Plan }
import ./sites { NodeId }
import ./tables

pub const plan_json: Str = embed "../test/small/plan.json"
pub const sales_csv: Str = embed "../test/small/sales.csv"
pub const products_csv: Str = embed "../test/small/products.csv"
pub const csvs: List<(Text, Text)> = [("sales", sales_csv), ("products", products_csv)]

pub const tokyo: NodeId = 0
pub const berlin: NodeId = 1
pub const munich: NodeId = 2
pub const paris: NodeId = 3

// Returns the plan's text with one piece replaced.
pub fn edited(before: Str, after: Str, text: Str = plan_json) -> Text {
  expect text.count(before) == 1
  text.replace(before, after)
}

pub fn load_tables(text: Str = plan_json) -> List<Dataset> {
  file = plan_file.parse(text)
  file.tables.map(entry => {
    tables.load(
      entry,
      file.restrictions,
      if entry.name == "sales" { sales_csv } else { products_csv },
    )
  })
}

pub fn plan(text: Str = plan_json) -> Plan {
  planning.check(plan_file.parse(text), load_tables(text))
}
