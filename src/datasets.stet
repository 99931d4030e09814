// Rows together with their shape. Only this module can put the two together, so rows can't be
// parted from their labels by mistake.
import ./shapes { Filter, Shape }
import ./values { Row }

pub type Dataset { pub readonly shape: Shape, pub readonly rows: List<Row> }

// This is the only way in for rows that don't come from another Dataset.
pub fn Dataset.of_table(take shape: Shape, take rows: List<Row>) -> Dataset {
  require rows.all(row => row.size == shape.columns.size)

  Dataset { shape, rows }
}

fn cells_at(row: Row, positions: [Size]) -> Row { positions.map(position => row[position]) }

pub fn Dataset.select(self, fields: [Text]) -> Dataset {
  claim if succeeds {
    result.shape == @shape.selected(fields) and result.rows.size == @rows.size
  }

  positions = @shape.positions(fields)
  Dataset { shape: @shape.selected(fields), rows: @rows.map(row => cells_at(row, positions)) }
}

pub fn Dataset.filter(self, filter: Filter) -> Dataset {
  claim if succeeds { result.shape == @shape.filtered(filter) }

  position = @shape.position(filter.field)
  operand = @shape.operand(filter)
  Dataset {
    shape: @shape.filtered(filter),
    rows: @rows.filter(row => filter.comparison.holds(row[position], operand)),
  }
}
