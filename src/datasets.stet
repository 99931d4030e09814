// Rows together with their shape. Only this module can put the two together, so rows can't be
// parted from their labels by mistake.
import ./shapes { Filter, Join, Shape }
import ./values { Row }

pub type Dataset { pub readonly shape: Shape, pub readonly rows: List<Row> }

// Something wrong with a step's rows. It holds no value, since that might be a restricted one.
pub table BadRows | message: Str {
  repeated_key    | "the lookup has two rows with one key, so a row would be counted twice"
  unmatched       | "a row has no match in the lookup, so it would be left out"
}

// This is the only way in for rows that don't come from another Dataset.
pub fn Dataset.of_table(take shape: Shape, take rows: List<Row>) -> Dataset {
  require rows.all(row => row.size == shape.columns.size)

  Dataset { shape, rows }
}

fn cells_at(row: Row, positions: [Size]) -> Row { positions.map(position => row[position]) }

pub fn Dataset.select(self, fields: [Text]) -> Dataset {
  claim if succeeds {
    result.shape == @shape.selected(fields) and result.rows.size == @rows.size
  }

  positions = @shape.positions(fields)
  Dataset { shape: @shape.selected(fields), rows: @rows.map(row => cells_at(row, positions)) }
}

pub fn Dataset.filter(self, filter: Filter) -> Dataset {
  claim if succeeds { result.shape == @shape.filtered(filter) }

  position = @shape.position(filter.field)
  operand = @shape.operand(filter)
  Dataset {
    shape: @shape.filtered(filter),
    rows: @rows.filter(row => filter.comparison.holds(row[position], operand)),
  }
}

pub fn Dataset.join(self, lookup: Dataset, join: Join) -> Dataset {
  claim if succeeds { result.shape == @shape.joined(lookup.shape, join) }

  // A join never adds a row, and loses none unless the plan says that it may.
  claim if succeeds { result.rows.size <= @rows.size }
  claim if succeeds and not join.drops_unmatched { result.rows.size == @rows.size }

  shape = @shape.joined(lookup.shape, join)
  matched = @shape.positions(join.on)
  brought_by_key = lookup.index(join.keys, join.bring)
  var rows = List<Row>()
  for row in @rows {
    if brought_by_key.get(cells_at(row, matched)) is some(brought) {
      rows.push(row + brought)
    } else if not join.drops_unmatched {
      fail BadRows.unmatched
    }
  }

  Dataset { shape, rows }
}

fn Dataset.index(self, keys: [Text], fields: [Text]) -> Map<Row, Row> {
  key_positions = @shape.positions(keys)
  field_positions = @shape.positions(fields)
  var cells_by_key = Map<Row, Row>()
  for row in @rows {
    key = cells_at(row, key_positions)
    if cells_by_key.has(key) { fail BadRows.repeated_key }
    cells_by_key[key] = cells_at(row, field_positions)
  }

  cells_by_key
}
