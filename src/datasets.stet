// Rows together with their shape. Only this module can put the two together, so rows can't be
// parted from their labels by mistake.
import ./policy { Country }
import ./shapes { Filter, Join, Shape, Total }
import ./sums { Entry }
import ./values { Amount, Row, Value }

pub type Dataset { pub readonly shape: Shape, pub readonly rows: List<Row> }

// Something wrong with a step's rows. It holds no value, since that might be a restricted one.
pub table BadRows | message: Str {
  repeated_key    | "the lookup has two rows with one key, so a row would be counted twice"
  unmatched       | "a row has no match in the lookup, so it would be left out"
  overflow        | "a sum is too large to hold"
}

// This is the only way in for rows that don't come from another Dataset.
pub fn Dataset.of_table(take shape: Shape, take rows: List<Row>) -> Dataset {
  require rows.all(row => row.size == shape.columns.size)

  Dataset { shape, rows }
}

fn cells_at(row: Row, positions: [Size]) -> Row { positions.map(position => row[position]) }

pub fn Dataset.select(self, fields: [Text]) -> Dataset {
  claim if succeeds {
    result.shape == @shape.selected(fields) and result.rows.size == @rows.size
  }

  // Each value stays under its own field, and so under its own label.
  claim if succeeds {
    every number, row in result.rows {
      row.size == fields.size
        and every at, field in fields { row[at] == @rows[number][@shape.position(field)] }
    }
  }

  positions = @shape.positions(fields)
  Dataset { shape: @shape.selected(fields), rows: @rows.map(row => cells_at(row, positions)) }
}

pub fn Dataset.filter(self, filter: Filter) -> Dataset {
  claim if succeeds { result.shape == @shape.filtered(filter) }

  position = @shape.position(filter.field)
  operand = @shape.operand(filter)
  Dataset {
    shape: @shape.filtered(filter),
    rows: @rows.filter(row => filter.comparison.holds(row[position], operand)),
  }
}

pub fn Dataset.join(self, lookup: Dataset, join: Join) -> Dataset {
  claim if succeeds { result.shape == @shape.joined(lookup.shape, join) }

  // A join never adds a row, and loses none unless the plan says that it may.
  claim if succeeds { result.rows.size <= @rows.size }
  claim if succeeds and not join.drops_unmatched { result.rows.size == @rows.size }

  shape = @shape.joined(lookup.shape, join)
  matched = @shape.positions(join.on)
  brought_by_key = lookup.index(join.keys, join.bring)
  var rows = List<Row>()
  for row in @rows {
    if brought_by_key.get(cells_at(row, matched)) is some(brought) {
      rows.push(row + brought)
    } else if not join.drops_unmatched {
      fail BadRows.unmatched
    }
  }

  Dataset { shape, rows }
}

fn Dataset.index(self, keys: [Text], fields: [Text]) -> Map<Row, Row> {
  key_positions = @shape.positions(keys)
  field_positions = @shape.positions(fields)
  var cells_by_key = Map<Row, Row>()
  for row in @rows {
    key = cells_at(row, key_positions)
    if cells_by_key.has(key) { fail BadRows.repeated_key }
    cells_by_key[key] = cells_at(row, field_positions)
  }

  cells_by_key
}

// Adds the other's rows after these. The two have to have the same fields, in the same order.
pub fn Dataset.stack(take self, take other: Dataset) -> Dataset {
  require @shape.columns.size == other.shape.columns.size
  claim if succeeds { result.shape == (old self).shape.stacked((old other).shape) }
  claim if succeeds { result.rows == (old self).rows + (old other).rows }

  Dataset { shape: @shape.stacked(other.shape), rows: @rows + other.rows }
}

pub fn Dataset.total(self, total: Total) -> Dataset {
  claim if succeeds { result.shape == @shape.approved_total(total) }

  // In a country that no approval names, a total is as restricted as what it was made from.
  claim if succeeds {
    every country: Country {
      if not total.approvals.any(approval => approval.to.has(country)) {
        result.shape.permits(country)
          == (@shape.selected(total.by).permits(country)
            and @shape.selected(total.sum).permits(country))
      }
    }
  }

  shape = @shape.approved_total(total)
  width = shape.columns.size - total.by.size
  var groups = sums.add_up(@entries(total), width) catch _ { fail BadRows.overflow }

  // A grand total has its one row even if there was nothing to add up.
  if total.by.is_empty() and groups.is_empty() {
    groups.push(Entry { key: [], amounts: List.filled(width, 0) })
  }

  // Otherwise the order of the groups would tell which came first among the details.
  groups.sort_by(group => group.key.map(value => value.sort_key()))
  Dataset {
    shape,
    rows: groups.map(group => group.key + group.amounts.map(sum => Value.number(sum))),
  }
}

fn Dataset.entries(self, total: Total) -> List<Entry> {
  keys = @shape.positions(total.by)
  summed = @shape.positions(total.sum)
  @rows.map(row => {
    var amounts = summed.map(position => amount_in(row[position]))
    if total.count is not none { amounts.push(1) }
    Entry { key: cells_at(row, keys), amounts }
  })
}

fn amount_in(value: Value) -> Amount {
  :number(amount) = value else panic("a field that can be summed holds only numbers")
  amount
}

pub fn Dataset.slice(self, from: Size, to: Size) -> Dataset {
  require from <= to <= @rows.size
  claim result.shape == @shape and result.rows == @rows[from..to]

  Dataset { shape: @shape, rows: @rows[from..to] }
}

// Adds more rows of the same result.
pub fn Dataset.append(edit self, take more: Dataset) {
  require more.shape == @shape
  claim @shape == old @shape and @rows == old @rows + (old more).rows

  @rows.append(take more.rows)
}
