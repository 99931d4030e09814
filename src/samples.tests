// Small datasets for the other tests.
import ./datasets { Dataset }
import ./policy { Label, Limit }
import ./shapes { Column, Kind, Shape }
import ./values { Value }

// Builds a table from a header and rows of words. In the header, # marks a field of numbers, and !
// one that the restriction "eu" keeps in DE.
pub fn table_of(name: Str, header: Str, lines: [Str]) -> Dataset {
  columns = header.words().map(word => column_of(name, word))
  rows = lines.map(line => {
    cells = line.words().list()
    List.filled_by(cells.size, at => columns[at].read(cells[at]) else panic("not a number"))
  })

  Dataset.of_table(Shape { columns, tables: [name] }, rows)
}

fn column_of(table_name: Str, word: Str) -> Column {
  name = word.replace("#", "").replace("!", "")
  kind: Kind = if word.contains("#") { :amount } else { :text }
  limit = Limit { restriction: "eu", origin: "{table_name}.{name}", countries: ["DE"] }
  Column {
    name,
    kind,
    label: if word.contains("!") { Label { limits: [limit] } } else { Label {} },
  }
}

pub fn lines_of(dataset: Dataset) -> List<Text> {
  dataset.rows.map(row => row.map(value => word_of(value)).join(" "))
}

fn word_of(value: Value) -> Text {
  match value {
    :text(text) => text
    :number(amount) => amount.text().without_trailing_zeros()
  }
}

pub fn sales() -> Dataset {
  table_of("sales", "customer! product amount#", ["ann tea 10", "bo rice 2.5", "ann rice -4"])
}
