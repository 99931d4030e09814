// Rows together with their shape. Only this module can put the two together, so rows can't be
// parted from their labels by mistake.
import ./formulas { NoValue }
import ./picks { PickAt, is_pick_of }
import ./policy { Country }
import ./shapes { Addition, Calculation, Filter, Join, Shape, Total }
import ./totals
import ./values { Row, Value, cells_at, cells_of, with_key }

pub type Dataset { pub readonly shape: Shape, pub readonly rows: List<Row> }
  claim every row in @rows { row.size == @shape.columns.size }

// Something wrong with a step's rows. It holds no value, since that might be a restricted one.
pub type BadRows =
  | repeated_key
  | unmatched
  | overflow
  | no_rows(field: Text)
  | no_value(field: Text, reason: NoValue)

pub fn BadRows.message(self) -> Text {
  match self {
    :repeated_key => "the lookup has two rows with one key, so a row would be counted twice"
    :unmatched => "a row has no match in the lookup, so it would be left out"
    :overflow => "a sum is too large to hold"
    :no_rows(field) => "{field} has no rows to choose from"
    :no_value(field, reason) => "{field} {reason.message}"
  }
}

// This is the only way in for rows that don't come from another Dataset.
pub fn Dataset.of_table(take shape: Shape, take rows: List<Row>) -> Dataset {
  require rows.all(row => row.size == shape.columns.size)

  Dataset { shape, rows }
}

pub fn Dataset.select(self, fields: [Text]) -> Dataset {
  claim if succeeds {
    result.shape == @shape.selected(fields) and result.rows.size == @rows.size
  }

  // Each value stays under its own field, and so under its own label.
  claim if succeeds {
    every number, row in result.rows {
      row.size == fields.size
        and every at, field in fields { row[at] == @rows[number][@shape.position(field)] }
    }
  }

  positions = @shape.positions(fields)
  Dataset { shape: @shape.selected(fields), rows: @rows.map(row => cells_at(row, positions)) }
}

pub fn Dataset.filter(self, filter: Filter) -> Dataset {
  claim if succeeds { result.shape == @shape.filtered(filter) }

  // Each row that passes is kept, once and unchanged, and there are no others.
  claim if succeeds {
    tested = @shape.position(filter.field)
    value = @shape.operand(filter)
    result.rows == @rows.filter(row => filter.comparison.holds(row[tested], value))
  }

  position = @shape.position(filter.field)
  operand = @shape.operand(filter)
  Dataset {
    shape: @shape.filtered(filter),
    rows: @rows.filter(row => filter.comparison.holds(row[position], operand)),
  }
}

// The positions of a join's fields.
pub data Pairing { on: List<Size>, keys: List<Size>, bring: List<Size> }

pub fn pairing_of(shape: Shape, lookup: Shape, join: Join) -> Pairing {
  claim if succeeds {
    result.on == shape.positions(join.on)
      and result.keys == lookup.positions(join.keys)
      and result.bring == lookup.positions(join.bring)
  }

  Pairing {
    on: shape.positions(join.on),
    keys: lookup.positions(join.keys),
    bring: lookup.positions(join.bring),
  }
}

// The row, extended by each row of the lookup that it matches.
pub spec fn Pairing.extensions(self, row: Row, lookup: [Row]) -> [[Value]] {
  with_key(lookup, @keys, cells_of(row, @on)).map(other => row + cells_of(other, @bring))
}

pub fn Dataset.join(self, lookup: Dataset, join: Join) -> Dataset {
  claim if succeeds { result.shape == @shape.joined(lookup.shape, join) }

  // Each row is there once, unchanged but for the fields that it gains from its one match. A row
  // with no match is dropped, and only if the plan says that it may be.
  claim if succeeds {
    pairing = pairing_of(@shape, lookup.shape, join)
    result.rows == @rows.flat_map(row => pairing.extensions(row, lookup.rows))
      and every row in @rows {
        matches = pairing.extensions(row, lookup.rows).size
        matches == 1 or (matches == 0 and join.drops_unmatched)
      }
  }

  shape = @shape.joined(lookup.shape, join)
  pairing = pairing_of(@shape, lookup.shape, join)
  brought_by_key = lookup.index(pairing)
  var rows = List<Row>()
  for at, row in @rows {
    invariant rows == @rows[..at].flat_map(done => pairing.extensions(done, lookup.rows))
    invariant every done in rows { done.size == shape.columns.size }
    invariant every done in @rows[..at] {
      matches = pairing.extensions(done, lookup.rows).size
      matches == 1 or (matches == 0 and join.drops_unmatched)
    }

    if brought_by_key.get(cells_at(row, pairing.on)) is some(brought) {
      prove pairing.extensions(row, lookup.rows) == [row + brought]
      rows.push(row + brought)
    } else if not join.drops_unmatched {
      fail BadRows.unmatched
    }
  }

  Dataset { shape, rows }
}

spec fn is_index_of(index: Map<Row, Row>, rows: [Row], pairing: Pairing) -> Bool {
  every key: Row {
    matches = with_key(rows, pairing.keys, key)
    if index.get(key) is some(cells) {
      matches.size == 1 and cells == cells_of(matches[0], pairing.bring)
    } else {
      matches.size == 0
    }
  }
}

fn Dataset.index(self, pairing: Pairing) -> Map<Row, Row> {
  claim if succeeds { is_index_of(result, @rows, pairing) }

  var cells_by_key = Map<Row, Row>()
  for row in @rows {
    key = cells_at(row, pairing.keys)
    if cells_by_key.has(key) { fail BadRows.repeated_key }
    cells_by_key[key] = cells_at(row, pairing.bring)
  }

  cells_by_key
}

// Adds the other's rows after these. The two have to have the same fields, in the same order.
pub fn Dataset.stack(take self, take other: Dataset) -> Dataset {
  require @shape.columns.size == other.shape.columns.size
  claim if succeeds { result.shape == (old self).shape.stacked((old other).shape) }
  claim if succeeds { result.rows == (old self).rows + (old other).rows }

  Dataset { shape: @shape.stacked(other.shape), rows: @rows + other.rows }
}

// Puts the parts of a total's input together. They have to have the same fields, in the same order.
fn stack_all(take parts: List<Dataset>) -> Dataset {
  require parts.size > 0
  claim if succeeds { result.rows == (old parts).flat_map(part => part.rows) }
  claim if succeeds {
    result.shape.is_stack_of((old parts).map(part => part.shape))
  }

  spec all = parts
  spec part_shapes = parts.map(part => part.shape)
  var stacked = parts.remove(0)
  for at, part in take parts {
    invariant stacked.rows == all[..at + 1].flat_map(done => done.rows)
    invariant stacked.shape.is_stack_of(part_shapes[..at + 1])

    stacked = stacked.stack(part)
  }

  stacked
}

// A total's rows, without the values that it picks.
pub spec fn figures_of(rows: [Row], total: Total) -> [Row] {
  rows.map(row => row[..max(row.size - total.picks.size, 0)])
}

// Whether the row ends with its group's value for each pick. `fields` names the details' cells.
pub spec fn has_picks(
  row: Row,
  total: Total,
  details: [Row],
  fields: [Text],
  keys: [Size],
) -> Bool {
  opaque

  row.size >= keys.size + total.picks.size and every at, pick in total.picks {
    value = row[row.size - total.picks.size + at]
    fields.find(pick.field) is some(position)
      and is_pick_of(value, with_key(details, keys, row[..keys.size]), position, pick.end)
  }
}

fn Dataset.total(self, total: Total) -> Dataset {
  claim if succeeds {
    result.shape == @shape.totaled(total) and result.shape.tables == @shape.tables
  }

  // In a country that no approval names, a total is as restricted as what it was made from.
  claim if succeeds {
    every country: Country {
      if not total.approvals.any(approval => approval.to.has(country)) {
        result.shape.permits(country)
          == (@shape.selected(total.by).permits(country)
            and @shape.selected(total.sum).permits(country)
            and every pick in total.picks {
              @shape.columns[@shape.position(pick.field)].label.permits(country)
            })
      }
    }
  }

  // Every row is counted once.
  claim if succeeds {
    totals.is_total_of(
      figures_of(result.rows, total),
      @rows,
      @shape.positions(total.by),
      @shape.positions(total.sum),
    )
  }

  // Each picked value is its group's lowest or highest.
  claim if succeeds {
    every row in result.rows {
      has_picks(
        row,
        total,
        @rows,
        @shape.columns.map(column => column.name),
        @shape.positions(total.by),
      )
    }
  }

  shape = @shape.totaled(total)
  keys = @shape.positions(total.by)
  summed = @shape.positions(total.sum)
  located = total.picks.map(pick => PickAt { position: @shape.position(pick.field), end: pick.end })
  figures = totals.of(@rows, keys, summed, has_count: total.count is not none) catch _ {
    fail BadRows.overflow
  }

  rows = picks.extend(figures, @rows, keys, located) catch _ {
    fail BadRows.no_rows(total.picks[0].name)
  }

  Dataset { shape, rows }
}

// Totals the rows of all the inputs together.
pub fn total_of(inputs: [Dataset], total: Total) -> Dataset {
  // Every row of every input is counted once.
  claim if succeeds and inputs.map(input => input.select(total.fields())) returns parts {
    keys = range_list(0, total.by.size)
    summed = range_list(total.by.size, total.by.size + total.sum.size)
    totals.is_total_of(
      figures_of(result.rows, total),
      parts.flat_map(part => part.rows),
      keys,
      summed,
    )
  }

  // Each picked value is its group's lowest or highest, among the rows of every input.
  claim if succeeds and inputs.map(input => input.select(total.fields())) returns parts {
    details = parts.flat_map(part => part.rows)
    every row in result.rows {
      has_picks(row, total, details, total.fields(), range_list(0, total.by.size))
    }
  }

  // Whatever is approved, it may be only where its field may in every input. It can't be summed.
  claim if succeeds and inputs.map(input => input.select(total.fields())) returns parts {
    every at, pick in total.picks {
      picked = result.shape.columns[result.shape.columns.size - total.picks.size + at]
      picked.name == pick.name
        and picked.kind is not :amount
        and total.fields().find(pick.field) is some(position)
        and picked.label.is_union_of(
          parts.map(part => part.shape).map(shape => shape.columns[position].label)
        )
    }
  }

  // No table's rows come in by two of the inputs, now or in a later total.
  claim if succeeds {
    every i in 0..inputs.size {
      every j in 0..i {
        every name in inputs[j].shape.tables { not inputs[i].shape.tables.has(name) }
      }
    }
  }

  claim if succeeds {
    result.shape.tables == inputs.flat_map(input => input.shape.tables)
  }

  // What it sums can be summed in every input.
  claim if succeeds and inputs.map(input => input.select(total.fields())) returns parts {
    every part in parts {
      every at in total.by.size..total.by.size + total.sum.size {
        part.shape.columns[at].kind is :amount
      }
    }
  }

  // It's permitted only where each restriction on what it reads of any input is met or lifted.
  claim if succeeds and inputs.map(input => input.select(total.fields())) returns parts {
    every country: Country {
      result.shape.permits(country)
        == every part in parts { part.shape.permits_total(total, country) }
    }
  }

  fields = total.fields()
  selections = inputs.map(input => input.select(fields))
  spec part_shapes = selections.map(part => part.shape)
  spec all_rows = selections.flat_map(part => part.rows)
  details = stack_all(selections)
  prove details.shape.columns.map(column => column.name) == fields
  proof shapes.stack_permits_total(details.shape, part_shapes, total)
  proof shapes.same_tables(part_shapes, inputs, input => input.shape.tables)
  totaled = details.total(total)

  // The details have just the total's fields, in order, which is how the claims above find them.
  proof shapes.fields_in_order(details.shape, total)
  proof shapes.totaled_in_order(details.shape, total)
  prove every row in totaled.rows {
    has_picks(row, total, all_rows, fields, range_list(0, total.by.size))
  }

  prove every at, pick in total.picks {
    picked = totaled.shape.columns[totaled.shape.columns.size - total.picks.size + at]
    fields.find(pick.field) is some(position)
      and picked.is_picked_from(details.shape.columns[position], pick)
  }

  prove every position, column in details.shape.columns {
    column.label.is_union_of(part_shapes.map(part => part.columns[position].label))
  }

  totaled
}

// Checks a total and works out its shape, without totaling anything.
pub fn empty_total_of(inputs: [Dataset], total: Total) -> Dataset {
  claim if succeeds { result.rows.is_empty() }
  claim if succeeds and total_of(inputs, total) returns full { result.shape == full.shape }

  details = stack_all(inputs.map(input => input.select(total.fields())))
  Dataset { shape: details.shape.totaled(total), rows: [] }
}

// Whether the cell is the addition's text, or else its formula's exact value, rounded once.
pub spec fn is_cell_of(cell: Value, addition: Addition, operands: [Value]) -> Bool {
  match addition.content {
    :text(text) => cell == :text(text)
    :number(formula, rounding) => cell is :number(amount)
      and (every operand in operands { operand is :number(_) })
      and formula.exact(operands.map(operand => if operand is :number(held) { held } else { 0 }))
        is some(exact)
      and amount.units == exact.rounded_units(rounding)
  }
}

pub fn Dataset.calculate(self, calculation: Calculation) -> Dataset {
  claim if succeeds { result.shape == @shape.calculated(calculation) }

  // Each row is there once, in its place, and unchanged but for the fields that it gains.
  claim if succeeds { result.rows.size == @rows.size }
  claim if succeeds {
    every number, row in result.rows { row[..@shape.columns.size] == @rows[number] }
  }

  // Each of those comes from the fields that it names, in that same row.
  claim if succeeds {
    every row in result.rows {
      every at, addition in calculation.additions {
        operands = cells_of(row, result.shape.positions(addition.operands()))
        is_cell_of(row[@shape.columns.size + at], addition, operands)
      }
    }
  }

  shape = @shape.calculated(calculation)
  additions = calculation.additions
  operands = additions.map(addition => shape.positions(addition.operands()))
  Dataset { shape, rows: @rows.map(row => extended(row, additions, operands)) }
}

// `operands` has the positions of each addition's operands.
fn extended(row: Row, additions: [Addition], operands: [List<Size>]) -> Row {
  claim if succeeds {
    result.size == row.size + additions.size and result[..row.size] == row
  }

  claim if succeeds {
    every at, addition in additions {
      is_cell_of(result[row.size + at], addition, cells_of(result, operands[at]))
    }
  }

  var cells = row
  for at, addition in additions {
    invariant cells.size == row.size + at and cells[..row.size] == row
    invariant every done in 0..at {
      every position in operands[done] { position < cells.size }
    }

    invariant every done in 0..at {
      is_cell_of(cells[row.size + done], additions[done], cells_of(cells, operands[done]))
    }

    cells.push(added_cell(addition, cells_at(cells, operands[at])))
  }

  cells
}

fn added_cell(addition: Addition, operands: [Value]) -> Value {
  claim if succeeds { is_cell_of(result, addition, operands) }

  match addition.content {
    :text(text) => :text(text)
    :number(formula, rounding) => {
      amount = formula.value(operands.map(operand => operand.amount()), rounding) catch reason {
        fail BadRows.no_value(addition.name, reason)
      }

      :number(amount)
    }
  }
}

pub fn Dataset.slice(self, from: Size, to: Size) -> Dataset {
  require from <= to <= @rows.size
  claim result.shape == @shape and result.rows == @rows[from..to]

  Dataset { shape: @shape, rows: @rows[from..to] }
}

// Adds more rows of the same result.
pub fn Dataset.append(edit self, take more: Dataset) {
  require more.shape == @shape
  claim @shape == old @shape and @rows == old @rows + (old more).rows

  @rows.append(take more.rows)
}
