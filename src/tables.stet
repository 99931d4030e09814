// Reads a subsidiary's table from CSV, and labels its fields with their restrictions.
import csv
import ./datasets { Dataset }
import ./plan_file { RestrictionEntry, TableEntry, bad_input }
import ./policy { Country, Label, Limit }
import ./shapes { Column, Shape }
import ./values { Row }

// Whether the rows stand for this table, and each field may be in just those countries that every
// restriction on it lists.
pub spec fn is_shape_of(shape: Shape, entry: TableEntry, restrictions: [RestrictionEntry]) -> Bool {
  shape.tables == [entry.name] and every column in shape.columns {
    every country: Country {
      column.label.permits(country) == every restriction in restrictions {
        if restriction.fields.get(entry.name) is some(fields) and fields.has(column.name) {
          restriction.countries.has(country)
        }
      }
    }
  }
}

// Whether the table has every field that a restriction names in it.
pub spec fn has_restricted_fields(
  shape: Shape,
  entry: TableEntry,
  restrictions: [RestrictionEntry],
) -> Bool {
  every restriction in restrictions {
    if restriction.fields.get(entry.name) is some(fields) {
      every field in fields { shape.columns.any(column => column.name == field) }
    }
  }
}

pub fn load(entry: TableEntry, restrictions: [RestrictionEntry], text: Str) -> Dataset {
  claim if succeeds { is_shape_of(result.shape, entry, restrictions) }
  claim if succeeds { has_restricted_fields(result.shape, entry, restrictions) }

  // A file with no header is a failed export, and not a table with no rows.
  claim if succeeds { result.shape.columns.size > 0 }

  // Fields are found by name, so one of two namesakes would stand in for the other.
  claim if succeeds { shapes.are_distinct(result.shape.fields()) }

  {
    var reader = csv.named_reader(text, ',')
    if reader.names.is_empty() { fail bad_input("{entry.name}.csv: it has no header row") }
    shape = shape_of(entry, restrictions, field_names(reader.names))
    var rows = List<Row>()
    while reader.next() {
      if is_empty_row(reader.row) { continue }
      rows.push(read_row(shape, reader.row, "{entry.name}.csv", reader.line))
    }

    Dataset.of_table(shape, rows)
  } catch csv.ParseError(problem) {
    fail bad_input("{entry.name}.csv: {problem}")
  }
}

// A spreadsheet writes an empty row as just its commas. In a table of one column that's a blank
// line, which the reader skips, so a lone `""` is a value.
fn is_empty_row(cells: [Text]) -> Bool { cells.size > 1 and cells.all(cell => cell.is_empty()) }

// A spreadsheet may leave several cells of the header blank.
fn field_names(header: [Text]) -> List<Text> {
  List.filled_by(header.size, at => if header[at].is_empty() {
    "column {at + 1}"
  } else {
    header[at]
  })
}

fn shape_of(entry: TableEntry, restrictions: [RestrictionEntry], header: [Text]) -> Shape {
  claim if succeeds { is_shape_of(result, entry, restrictions) }
  claim if succeeds { has_restricted_fields(result, entry, restrictions) }
  claim if succeeds { shapes.are_distinct(result.fields()) }

  if entry.numbers.first_where(field => not header.has(field)) is some(field) {
    fail bad_input("table {entry.name}: it has no field {field}")
  }

  // A restriction that matched nothing would leave the field that it meant unprotected.
  for restriction in restrictions {
    fields = restriction.fields.get(entry.name) else continue
    if fields.first_where(field => not header.has(field)) is some(field) {
      fail bad_input("restriction {restriction.name}: {entry.name} has no field {field}")
    }
  }

  columns = header.map(name => Column {
    name,
    kind: if entry.numbers.has(name) { :amount } else { :text },
    label: label_of(entry.name, name, restrictions),
  })

  shapes.check_distinct(columns) catch mistake {
    fail bad_input("table {entry.name}: {mistake.message()}")
  }

  Shape { columns, tables: [entry.name] }
}

fn label_of(table_name: Str, field: Text, restrictions: [RestrictionEntry]) -> Label {
  // A field may be in just those countries that every restriction on it lists.
  claim every country: Country {
    result.permits(country) == every restriction in restrictions {
      if restriction.fields.get(table_name) is some(fields) and fields.has(field) {
        restriction.countries.has(country)
      }
    }
  }

  // Each limit has its restriction's name, which is what an approval lifts and a wait names.
  claim every limit in result.limits {
    limit.approved_for.is_empty() and restrictions.any(restriction => {
      restriction.name == limit.restriction and restriction.countries == limit.countries
    })
  }

  covering = restrictions.filter(restriction => {
    restriction.fields.get(table_name) is some(fields) and fields.has(field)
  })

  origin = "{table_name}.{field}"
  Label {
    limits: covering.map(each => Limit {
      restriction: each.name,
      origin,
      countries: each.countries,
    }),
  }
}

fn read_row(shape: Shape, cells: [Text], file_name: Str, line: Int) -> Row {
  List.filled_by(cells.size, at => {
    column = shape.columns[at]
    column.read(cells[at]) else fail bad_input(
      "{file_name}: line {line}: {column.name} isn't a number of up to 14 digits and 4 places"
    )
  })
}
