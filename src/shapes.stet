// A Shape describes a set of rows without holding them: their fields, and where they may be. Each
// kind of step has a function here that checks it and works out the shape of its result.
part shapes/filter, shapes/join, proofs/shapes

import ./extremes { End }
import ./formulas { Formula }
import ./fractions { Rounding }
import ./policy { Approval, Country, Label, Limit }
import ./values { Amount, Comparison, Value }
import ./mistakes

// An `amount` is a number that can be added up. A `reference` is a number that doesn't stand for
// its own row, such as one that a join looked up, so adding it up would miscount. So would adding
// up a `factor`, which is any calculated number that isn't an amount, or an `extreme`, which is a
// group's lowest or highest number.
pub type Kind = text | amount | reference | factor | extreme

pub data Column { name: Text, kind: Kind, label: Label }

pub fn Column.read(self, cell: Str) -> Value? {
  if @kind is :text { :text(cell) } else { :number(try Amount.read(cell)) }
}

pub data Shape {
  columns: List<Column>,
  // What can be learned from which rows are there. It applies whichever columns are kept.
  row_label: Label = Label {},
  tables: List<Text>,  // The source tables whose rows these rows stand for.
}

pub fn Shape.permits(self, country: Country) -> Bool {
  @row_label.permits(country) and @columns.all(column => column.label.permits(country))
}

pub fn Shape.fields(self) -> List<Text> { @columns.map(column => column.name) }

pub fn Shape.position(self, field: Str) -> Size {
  claim if succeeds { result < @columns.size and @columns[result].name == field }
  claim if succeeds { @columns.map(column => column.name).find(field) == result }

  @columns.find_where(column => column.name == field)
    else fail mistakes.Mistake.no_such_field(field)
}

pub fn Shape.positions(self, fields: [Text]) -> List<Size> {
  claim if succeeds {
    result.size == fields.size and every at, position in result {
      position < @columns.size and @columns[position].name == fields[at]
    }
  }

  fields.map(field => @position(field))
}

fn Shape.column(self, field: Str) -> Column {
  claim if succeeds { result.name == field and @columns.has(result) }

  @columns[@position(field)]
}

pub fn Shape.selected(self, fields: [Text]) -> Shape {
  // Dropping fields doesn't loosen the label of any that's left, or of the rows.
  claim if succeeds {
    result.row_label == @row_label and result.columns.size == fields.size
  }

  claim if succeeds {
    every at, column in result.columns { column.name == fields[at] and @columns.has(column) }
  }

  claim if succeeds { result.tables == @tables }

  Shape { ..self, columns: fields.map(field => @column(field)) }
}

// Returns the label of something that's derived from all of these fields and rows.
pub fn Shape.whole_label(self) -> Label {
  claim every country: Country { result.permits(country) == @permits(country) }

  claim every limit: Limit {
    result.limits.has(limit)
      == (@row_label.limits.has(limit) or @columns.any(column => column.label.limits.has(limit)))
  }

  var label = @row_label
  for column in @columns { label = label.combined(column.label) }

  label
}

fn check_alike(one: Column, other: Column) {
  if (one.kind is :text) != (other.kind is :text) {
    fail mistakes.Mistake.different_kinds(one.name, other.name)
  }
}

pub spec fn are_distinct(names: [Text]) -> Bool {
  every i in 0..names.size {
    every j in 0..i { names[j] != names[i] }
  }
}

pub fn check_distinct(columns: [Column]) {
  claim succeeds == are_distinct(columns.map(column => column.name))

  for at, column in columns {
    if columns[..at].any(earlier => earlier.name == column.name) {
      fail mistakes.Mistake.repeated_field(column.name)
    }
  }
}

// Returns the shape of these rows followed by the other's, which have the same fields.
pub fn Shape.stacked(self, other: Shape) -> Shape {
  require @columns.size == other.columns.size

  // The rows, and each field, may go only where both parts may.
  claim if succeeds {
    every country: Country {
      result.row_label.permits(country)
        == (@row_label.permits(country) and other.row_label.permits(country))
    }
  }

  claim if succeeds { result.row_label.is_union_of([@row_label, other.row_label]) }
  claim if succeeds { result.columns.size == @columns.size }
  claim if succeeds {
    every at, column in result.columns { column == @columns[at].stacked(other.columns[at]) }
  }

  // No table's rows come in twice.
  claim if succeeds {
    every name in @tables { not other.tables.has(name) }
  }

  claim if succeeds { result.tables == @tables + other.tables }

  // A field can be summed only if it could be in both parts.
  claim if succeeds {
    every at, column in result.columns {
      (column.kind is :amount)
        == (@columns[at].kind is :amount and other.columns[at].kind is :amount)
    }
  }

  if @tables.first_where(name => other.tables.has(name)) is some(shared) {
    fail mistakes.Mistake.counted_twice(shared)
  }

  for at, column in @columns { check_alike(column, other.columns[at]) }

  Shape {
    columns: List.filled_by(@columns.size, at => @columns[at].stacked(other.columns[at])),
    row_label: @row_label.combined(other.row_label),
    tables: @tables + other.tables,
  }
}

// Whether this has the tables of all the parts, no two of which share one, and all of their limits.
pub spec fn Shape.is_stack_of(self, parts: [Shape]) -> Bool {
  @tables == parts.flat_map(part => part.tables)
    and (every i in 0..parts.size {
      every j in 0..i {
        every name in parts[j].tables { not parts[i].tables.has(name) }
      }
    })
    and @row_label.is_union_of(parts.map(part => part.row_label))
    and parts.size > 0
    and (every part in parts { part.columns.size == @columns.size })
    and every at, column in @columns {
      column.name == parts[0].columns[at].name
        and column.label.is_union_of(parts.map(part => part.columns[at].label))
        and every part in parts {
          column.kind is not :amount or part.columns[at].kind is :amount
        }
    }
}

fn Column.stacked(self, other: Column) -> Column {
  claim every country: Country {
    result.label.permits(country) == (@label.permits(country) and other.label.permits(country))
  }

  claim result.name == @name and result.label.is_union_of([@label, other.label])

  kind = if other.kind is :amount { @kind } else { other.kind }
  Column { name: @name, kind, label: @label.combined(other.label) }
}

// Groups rows by the fields `by`, and adds up the fields `sum` in each group. `count` names a new
// field, for the number of rows. The `picks` go last.
pub data Total {
  by: List<Text>,
  sum: List<Text>,
  count: Text?,
  picks: List<Pick> = [],
  approvals: List<Approval> = [],
}

// A new field, `name`, for each group's lowest or highest value of `field`.
pub data Pick { field: Text, end: End, name: Text }

pub spec fn Total.picks_from(self, field: Text) -> Bool {
  any pick in @picks { pick.field == field }
}

// Whether these are its keys, the fields that it sums, and then each other one that it picks from.
pub spec fn Total.reads_just(self, fields: [Text]) -> Bool {
  others_start = @by.size + @sum.size
  fields.size >= others_start
    and fields[..others_start] == @by + @sum
    and (every pick in @picks { fields.has(pick.field) })
    and every at in others_start..fields.size {
      @picks_from(fields[at]) and every earlier in 0..at { fields[earlier] != fields[at] }
    }
}

pub fn Total.fields(self) -> List<Text> {
  claim @reads_just(result)

  var fields = @by + @sum
  for pick in @picks { fields.push_unique(pick.field) }
  fields
}

// The shape of a total's keys and figures, before any approval.
pub fn Shape.totaled(self, total: Total) -> Shape {
  // The groups may go only where the rows and their keys may.
  claim if succeeds {
    every country: Country {
      result.row_label.permits(country) == @selected(total.by).permits(country)
    }
  }

  // Each key and each sum keeps the label of its field.
  claim if succeeds {
    result.columns
      == @selected(total.by).columns.map(column => column.looked_up())
        + @selected(total.sum).columns
        + count_column(total)
  }

  // Only amounts are summed, and a key can't be summed later, since it stands for a whole group.
  claim if succeeds {
    every column in @selected(total.sum).columns { column.kind is :amount }
  }

  claim if succeeds {
    every column in result.columns[..total.by.size] { column.kind is not :amount }
  }

  claim if succeeds { result.tables == @tables }

  claim if succeeds { are_distinct(total.by + total.sum) }

  keys = @selected(total.by)
  sums = @selected(total.sum).columns
  if sums.first_where(column => column.kind is not :amount) is some(column) {
    if column.kind is :factor { fail mistakes.Mistake.not_summable_formula(column.name) }
    if column.kind is :extreme { fail mistakes.Mistake.not_summable_extreme(column.name) }
    fail mistakes.Mistake.not_summable(column.name)
  }

  columns = keys.columns.map(column => column.looked_up()) + sums + count_column(total)
  check_distinct(columns)
  Shape { columns, row_label: keys.whole_label(), tables: @tables }
}

// A count reveals only which rows there were, and the row label covers that.
fn count_column(total: Total) -> List<Column> {
  name = total.count else return []
  [Column { name, kind: :amount, label: Label {} }]
}

// The shape of a whole total. A picked value is one detail's own and not a figure, so it's added
// after the approvals, which mustn't lift its field's restrictions.
pub fn Shape.total_with_picks(self, total: Total) -> Shape {
  claim if succeeds { result.columns.size > 0 }
  claim if succeeds {
    are_distinct(total.by + total.sum) and are_distinct(result.fields())
  }

  // The picks change nothing else, and each has the very label of its field.
  claim if succeeds {
    figures = @approved_total(total)
    result.row_label == figures.row_label
      and result.tables == figures.tables
      and result.columns.size == figures.columns.size + total.picks.size
      and result.columns[..figures.columns.size] == figures.columns
  }

  claim if succeeds {
    every at, pick in total.picks {
      result.columns[result.columns.size - total.picks.size + at].is_picked_from(
        @column(pick.field),
        pick,
      )
    }
  }

  claim if succeeds {
    every country: Country {
      result.permits(country)
        == (@approved_total(total).permits(country)
          and every pick in total.picks { @column(pick.field).label.permits(country) })
    }
  }

  figures = @approved_total(total)
  columns = figures.columns + total.picks.map(pick => @column(pick.field).picked_as(pick.name))
  if columns.is_empty() { fail mistakes.Mistake.no_fields }
  check_distinct(columns)
  Shape { ..figures, columns }
}

pub spec fn Column.is_picked_from(self, source: Column, pick: Pick) -> Bool {
  source.name == pick.field
    and @name == pick.name
    and @label == source.label
    and @kind is not :amount
    and (@kind is :text) == (source.kind is :text)
}

fn Column.picked_as(self, name: Text) -> Column {
  Column { name, kind: if @kind is :text { :text } else { :extreme }, label: @label }
}

// The shape of a total's keys and figures, once its approvals are applied.
pub fn Shape.approved_total(self, total: Total) -> Shape {
  // Each approval lifts its own restriction for its own countries, and all the others still hold.
  claim if succeeds {
    every country: Country {
      result.row_label.permits(country)
        == (@row_label.permits_with(total.approvals, country)
          and every key in @selected(total.by).columns {
            key.label.permits_with(total.approvals, country)
          })
    }
  }

  claim if succeeds { are_distinct(total.by + total.sum) }
  claim if succeeds { result.is_approved_from(@totaled(total), total) }

  // So the rows and the sums need an approval for each restriction that bars a country, and no
  // approval helps a key.
  claim if succeeds {
    every country: Country {
      result.permits(country)
        == (@row_label.permits_with(total.approvals, country)
          and @selected(total.by).columns.all(key => key.label.permits(country))
          and every summed in @selected(total.sum).columns {
            summed.label.permits_with(total.approvals, country)
          })
    }
  }

  var shape = @totaled(total)
  spec unapproved = shape
  for at, approval in total.approvals {
    invariant shape.tables == unapproved.tables and shape.columns.size == unapproved.columns.size
    invariant shape.columns[..total.by.size] == unapproved.columns[..total.by.size]
    invariant every place, column in shape.columns {
      column.name == unapproved.columns[place].name
        and column.kind == unapproved.columns[place].kind
    }

    invariant every country: Country {
      shape.row_label.permits_with(total.approvals[at..], country)
        == unapproved.row_label.permits_with(total.approvals, country)
    }

    invariant every place in total.by.size..shape.columns.size {
      every country: Country {
        shape.columns[place].label.permits_with(total.approvals[at..], country)
          == unapproved.columns[place].label.permits_with(total.approvals, country)
      }
    }

    proof policy.approved_in_turn(shape.row_label, total.approvals, at)
    shape = shape.approved(approval, total.by.size)
  }

  spec keys = @selected(total.by).columns
  spec sums = @selected(total.sum).columns
  prove shape.is_approved_from(unapproved, total)
  prove every country: Country {
    shape.row_label.permits(country) == unapproved.row_label.permits_with(total.approvals, country)
  }

  proof whole_label_with(@selected(total.by), total.approvals)

  prove every at, key in keys { shape.columns[at].label == key.label }
  prove every at, summed in sums {
    every country: Country {
      shape.columns[keys.size + at].label.permits(country)
        == summed.label.permits_with(total.approvals, country)
    }
  }

  prove every at in keys.size + sums.size..shape.columns.size {
    every country: Country { shape.columns[at].label.permits(country) }
  }

  shape
}

pub spec fn Shape.has_just_fields_of(self, total: Total) -> Bool {
  total.reads_just(@columns.map(column => column.name))
}

// Whether a total of these rows may be in the country, if they have just its fields.
pub spec fn Shape.permits_total(self, total: Total, country: Country) -> Bool {
  @row_label.permits_with(total.approvals, country) and every at, column in @columns {
    if at < total.by.size or total.picks_from(column.name) {
      column.label.permits(country)
    } else {
      column.label.permits_with(total.approvals, country)
    }
  }
}

// Whether the fields are those of the unapproved total, with the approvals applied to all but the
// keys.
pub spec fn Shape.is_approved_from(self, unapproved: Shape, total: Total) -> Bool {
  @tables == unapproved.tables
    and @columns.size == unapproved.columns.size
    and every at, column in @columns {
      before = unapproved.columns[at]
      column.name == before.name
        and column.kind == before.kind
        and if at < total.by.size {
          column.label == before.label
        } else {
          every country: Country {
            column.label.permits(country) == before.label.permits_with(total.approvals, country)
          }
        }
    }
}

// Applies an approval to a total, whose keys are its first `key_count` fields.
fn Shape.approved(self, approval: Approval, key_count: Size) -> Shape {
  require key_count <= @columns.size

  // An approval opens no country that it doesn't name.
  claim if succeeds {
    every country: Country {
      if not approval.to.has(country) { result.permits(country) == @permits(country) }
    }
  }

  // It applies to the figures, and never to the keys, which are fields of the details.
  claim if succeeds { result.columns[..key_count] == @columns[..key_count] }
  claim if succeeds { result.row_label == @row_label.approved(approval) }
  claim if succeeds {
    every at in key_count..@columns.size {
      result.columns[at].label == @columns[at].label.approved(approval)
    }
  }

  // It changes only labels.
  claim if succeeds {
    result.tables == @tables and result.columns.size == @columns.size
  }

  claim if succeeds {
    every at, column in result.columns {
      column.name == @columns[at].name and column.kind == @columns[at].kind
    }
  }

  for key in @columns[..key_count] {
    for limit in key.label.limits {
      if limit.restriction == approval.restriction
          and not approval.to.all(to => limit.permits(to)) {
        fail mistakes.Mistake.restricted_key(key.name, limit.restriction)
      }
    }
  }

  columns = List.filled_by(@columns.size, at => {
    if at < key_count {
      @columns[at]
    } else {
      Column { ..@columns[at], label: @columns[at].label.approved(approval) }
    }
  })

  Shape { columns, row_label: @row_label.approved(approval), tables: copy @tables }
}

// Renames fields, all at once, and then adds others in order. `renames` has the new name for each
// old one.
pub data Calculation { renames: Map<Text, Text>, additions: List<Addition> }

pub data Addition { name: Text, content: Content }
pub type Content = text(Text) | number(Formula, Rounding)

// The fields that it's worked out from, by their new names.
pub fn Addition.operands(self) -> List<Text> {
  :number(formula, _) = @content else return []
  formula.fields
}

// Whether this is the field that the addition gives, where `operands` are the fields that it names.
pub spec fn Column.is_made_by(self, addition: Addition, operands: [Column]) -> Bool {
  @name == addition.name
    and @label.is_union_of(operands.map(operand => operand.label))
    and (@kind is :text) == (addition.content is :text(_))
    and (every operand in operands { operand.kind is not :text })
    and (@kind is not :amount
      or (addition.content is :number(formula, _)
        and formula.is_zero_without(operands.map(operand => operand.kind is :amount))))
}

pub spec fn Column.is_added_after(self, earlier: [Column], addition: Addition) -> Bool {
  any operands: List<Column> {
    operands.map(operand => operand.name) == addition.operands()
      and (every operand in operands { earlier.has(operand) })
      and @is_made_by(addition, operands)
  }
}

pub spec fn is_added_at(columns: [Column], place: Int, addition: Addition) -> Bool {
  0 <= place < columns.size and columns[place].is_added_after(columns[..place], addition)
}

pub fn Shape.calculated(self, calculation: Calculation) -> Shape {
  // The rows gain no restriction, and stand for the same tables.
  claim if succeeds { result.row_label == @row_label and result.tables == @tables }
  claim if succeeds {
    result.columns.size == @columns.size + calculation.additions.size
  }

  claim if succeeds { are_distinct(result.fields()) }

  // Nothing but its name changes in a field that was there.
  claim if succeeds {
    every at, column in @columns {
      result.columns[at]
        == Column { ..column, name: calculation.renames.get(column.name) else column.name }
    }
  }

  // An added field has just the restrictions of its operands, which come before it.
  claim if succeeds {
    every at, addition in calculation.additions {
      is_added_at(result.columns, @columns.size + at, addition)
    }
  }

  // The result may be wherever its input may, and nowhere else.
  claim if succeeds {
    every country: Country { result.permits(country) == @permits(country) }
  }

  var shape = @renamed(calculation.renames)
  for addition in calculation.additions { shape.columns.push(shape.added(addition)) }

  check_distinct(shape.columns)
  shape
}

fn Shape.renamed(self, renames: Map<Text, Text>) -> Shape {
  _ = @positions(renames.keys())
  columns = @columns.map(column => {
    Column { ..column, name: renames.get(column.name) else column.name }
  })

  Shape { ..self, columns }
}

// The field that an addition puts after these.
fn Shape.added(self, addition: Addition) -> Column {
  claim if succeeds { result.is_added_after(@columns, addition) }
  claim if succeeds {
    every country: Country {
      if @permits(country) { result.label.permits(country) }
    }
  }

  name = addition.name
  :number(formula, _) = addition.content else {
    column = Column { name, kind: :text, label: Label {} }
    prove column.is_made_by(addition, List<Column>())
    return column
  }

  operands = formula.fields.map(field => {
    @column(field) catch _ { fail mistakes.Mistake.unknown_operand(name, field) }
  })

  var label = Label {}
  for at, operand in operands {
    invariant label.is_union_of(operands[..at].map(done => done.label))
    invariant every done in operands[..at] { done.kind is not :text }

    if operand.kind is :text { fail mistakes.Mistake.text_operand(name, operand.name) }
    label = label.combined(operand.label)
  }

  is_summable = formula.is_summable(operands.map(operand => operand.kind is :amount))
  column = Column { name, kind: if is_summable { :amount } else { :factor }, label }
  prove operands.map(operand => operand.name) == addition.operands()
  column
}

// Returns the input's name for a field of the result, or none if the field is added.
pub fn Calculation.source_of(self, field: Text) -> Text? {
  if @additions.any(addition => addition.name == field) { return none }
  for old_name, new_name in @renames {
    if new_name == field { return old_name }
  }

  field
}
