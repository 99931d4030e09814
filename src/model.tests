// A slow and plain reading of a plan, on one machine, to compare the nodes with. It shares only the
// plan file's types with the real code, and does its own arithmetic.
import ./model_formulas { Tree, tree_of }
import ./plan_file {
  ApprovalEntry, CalculateEntry, FilterEntry, JoinEntry, PlanFile, RestrictionEntry, StepEntry,
  TotalEntry,
}
import ./policy { Country }

// A number is kept as text, with no zeros to spare.
pub type Record = Map<Text, Text>

pub data Table { header: List<Text>, rows: List<Record> }

pub data Model { file: PlanFile, tables: Map<Text, Table> }

pub fn name_of(step: StepEntry) -> Text {
  match step {
    :filter(filter) => filter.name
    :join(join) => join.name
    :total(total) => total.name
    :calculate(calculate) => calculate.name
  }
}

// Returns none for a table.
pub fn Model.step(self, name: Str) -> StepEntry? {
  @file.steps.first_where(step => name_of(step) == name)
}

// Reads a number, in ten-thousandths.
pub fn units_of(text: Str) -> Int {
  (whole, fraction) = text.cut('.')
  "{whole}{(fraction else "").pad_end(4, '0')}".to_int() else panic("not a number")
}

pub fn number_text(units: Int) -> Text {
  digits = "{units.abs() / 10_000}.{(units.abs() % 10_000).zero_pad(4)}".without_trailing_zeros()
  if units < 0 { "-{digits}" } else { digits }
}

pub fn Model.fields(self, name: Str) -> List<Text> {
  match @step(name) else return @tables[name].header {
    :filter(filter) => @fields(filter.from)
    :join(join) => @fields(join.from) + join.bring
    :total(total) => {
      var fields = total.by + total.sum
      if total.count is some(field) { fields.push(field) }
      fields + picked_names(total)
    }
    :calculate(calculate) => @fields(calculate.from).map(field => new_name(calculate, field))
      + calculate.add.map(added => added.name)
  }
}

pub fn picked_names(total: TotalEntry) -> List<Text> {
  total.lowest.values() + total.highest.values()
}

// Returns none for a field that isn't one of the total's lowest or highest values.
fn picked_from(total: TotalEntry, field: Text) -> Text? {
  at = try picked_names(total).find(field)
  (total.lowest.keys() + total.highest.keys())[at]
}

fn new_name(calculate: CalculateEntry, field: Text) -> Text {
  calculate.rename.get(field) else field
}

// Returns none for a field that's text, or that the calculation doesn't add.
fn formula_of(calculate: CalculateEntry, field: Text) -> Tree? {
  added = try calculate.add.first_where(added => added.name == field)
  tree_of(try added.formula)
}

// The fields of a calculation's input that a field of its result comes from.
pub fn Model.sources(self, calculate: CalculateEntry, field: Text) -> List<Text> {
  if formula_of(calculate, field) is some(tree) {
    return tree.names().flat_map(operand => @sources(calculate, operand))
  }

  @fields(calculate.from).filter(source => new_name(calculate, source) == field)
}

pub fn Model.is_number(self, name: Str, field: Text) -> Bool {
  step = @step(name)
    else return @file.tables.any(entry => entry.name == name and entry.numbers.has(field))
  match step {
    :filter(filter) => @is_number(filter.from, field)
    :join(join) => @is_number(if join.bring.has(field) { join.lookup } else { join.from }, field)
    :total(total) => {
      if picked_from(total, field) is some(source) { return @is_number(total.from[0], source) }
      not total.by.has(field) or @is_number(total.from[0], field)
    }
    :calculate(calculate) => formula_of(calculate, field) is not none
      or @sources(calculate, field).any(source => @is_number(calculate.from, source))
  }
}

// Whether adding up this field would count each source row once.
pub fn Model.is_summable(self, name: Str, field: Text) -> Bool {
  match @step(name) else return @is_number(name, field) {
    :filter(filter) => @is_summable(filter.from, field)
    :join(join) => not join.bring.has(field) and @is_summable(join.from, field)
    :total(total) => not total.by.has(field) and not picked_names(total).has(field)
    :calculate(calculate) => {
      tree = formula_of(calculate, field)
        else return @sources(calculate, field).any(source => @is_summable(calculate.from, source))
      tree.is_summable(tree.names().filter(operand => @is_summable(name, operand)))
    }
  }
}

pub fn Model.rows(self, name: Str) -> List<Record> {
  match @step(name) else return @tables[name].rows {
    :filter(filter) => @rows(filter.from).filter(row => @passes(row, filter))
    :join(join) => @joined(join)
    :total(total) => @totaled(total)
    :calculate(calculate) => @calculated(calculate).0
  }
}

// Just these fields of each row.
pub fn Model.cells(self, name: Str, fields: [Text]) -> List<List<Text>> {
  @rows(name).map(row => fields.map(field => row[field]))
}

// Also returns why each bad cell is bad, in order. Those are left as 0.
fn Model.calculated(self, calculate: CalculateEntry) -> (List<Record>, List<Text>) {
  trees = calculate.add.map(added => formula_of(calculate, added.name))
  var rows = List<Record>(), problems = List<Text>()
  for row in @rows(calculate.from) {
    var cells = Map.of(row.keys(), field => (new_name(calculate, field), row[field]))
    for at, added in calculate.add {
      cells[added.name] = added.text else "0"
      tree = trees[at] else continue
      match tree.answer(cells, added.places else 4, added.round else "nearest") {
        :units(units) => cells[added.name] = number_text(units)
        :bad(reason) => problems.push("{added.name} {reason}")
      }
    }

    rows.push(cells)
  }

  (rows, problems)
}

// The message for the first value that a step can't give: a total's pick from no rows, or a
// calculation's bad cell. Returns none if there's no such value.
pub fn Model.first_missing_value(self, name: Str) -> Text? {
  if @step(name) is some(:total(total)) and @is_empty_grand_total(total.from, total.by) {
    return "{try picked_names(total).first()} has no rows to choose from"
  }

  some(:calculate(calculate)) = @step(name) else return none
  copy @calculated(calculate).1.first()
}

pub fn Model.is_empty_grand_total(self, from: [Text], by: [Text]) -> Bool {
  by.is_empty() and from.all(input => @rows(input).is_empty())
}

fn Model.rank(self, name: Str, field: Text, cell: Text) -> (Int, Text) {
  if @is_number(name, field) { (units_of(cell), "") } else { (0, cell) }
}

fn Model.passes(self, row: Record, filter: FilterEntry) -> Bool {
  cell = @rank(filter.from, filter.field, row[filter.field])
  value = @rank(filter.from, filter.field, filter.value)
  match filter.comparison {
    :equal => cell == value
    :not_equal => cell != value
    :below => cell < value
    :at_most => not (value < cell)
    :above => value < cell
    :at_least => not (cell < value)
  }
}

fn is_match(join: JoinEntry, left: Record, right: Record) -> Bool {
  join.on.all((field, key) => left[field] == right[key])
}

pub fn Model.has_unmatched_row(self, join: JoinEntry) -> Bool {
  lookup = @rows(join.lookup)
  @rows(join.from).any(left => not lookup.any(right => is_match(join, left, right)))
}

// Whether a step can't be carried out without repeating or losing a row, or lacks a value.
pub fn Model.has_bad_rows(self, name: Str) -> Bool {
  some(:join(join)) = @step(name) else return @first_missing_value(name) is not none
  keys = @cells(join.lookup, join.on.values())
  Set.of(keys).size < keys.size or (not join.drop_unmatched and @has_unmatched_row(join))
}

fn Model.joined(self, join: JoinEntry) -> List<Record> {
  lookup = @rows(join.lookup)
  var rows = List<Record>()
  for left in @rows(join.from) {
    for right in lookup {
      if not is_match(join, left, right) { continue }
      var row = left
      for field in join.bring { row[field] = right[field] }
      rows.push(row)
    }
  }

  rows
}

fn Model.in_order(self, total: TotalEntry, group: [Record], field: Text) -> List<Text> {
  is_number = @is_number(total.from[0], field)
  group.map(row => row[field]).sorted_by(cell => (if is_number { units_of(cell) } else { 0 }, cell))
}

// A value with no rows to pick from is left as 0.
fn Model.totaled(self, total: TotalEntry) -> List<Record> {
  details = total.from.flat_map(input => @rows(input))
  var keys = Set.of(details.map(row => total.by.map(field => row[field])))
  if total.by.is_empty() { keys.add([]) }

  groups = keys.keys().map(key => {
    group = details.filter(row => total.by.map(field => row[field]) == key)
    var sums = Record()
    for at, field in total.by { sums[field] = key[at] }
    for field in total.sum {
      sums[field] = number_text(group.sum(row => units_of(row[field])))
    }

    if total.count is some(field) { sums[field] = "{group.size}" }
    for field, name in total.lowest { sums[name] = @in_order(total, group, field).first() else "0" }
    for field, name in total.highest { sums[name] = @in_order(total, group, field).last() else "0" }
    sums
  })

  groups.sorted_by(row => total.by.map(field => @rank(total.name, field, row[field])))
}

pub fn Model.restriction(self, name: Str) -> RestrictionEntry {
  @file.restrictions.first_where(each => each.name == name) else panic("no such restriction")
}

// A source field, as table.field, and one of its restrictions.
pub data Origin { restriction: Text, field: Text }

// The restricted fields that these fields of a step's result, or the rows' being there, depend on.
pub fn Model.origins(self, name: Str, fields: [Text]) -> List<Origin> {
  @file.restrictions.flat_map(restriction => @traced(name, fields, restriction.name, none))
}

// Those of the origins that keep the fields out of a country.
pub fn Model.barring(self, name: Str, fields: [Text], country: Country) -> List<Origin> {
  @file.restrictions
    .filter(restriction => not restriction.countries.has(country))
    .flat_map(restriction => @traced(name, fields, restriction.name, country))
}

pub fn Model.permits(self, name: Str, fields: [Text], country: Country) -> Bool {
  @barring(name, fields, country).is_empty()
}

fn Model.is_restricted(self, table_name: Str, field: Text, restriction: Str) -> Bool {
  @file.restrictions.any(each => {
    each.name == restriction and each.fields.get(table_name) is some(named) and named.has(field)
  })
}

fn Model.is_approved(self, total: Str, restriction: Str, country: Country) -> Bool {
  @file.approvals.any(approval => {
    approval.total == total and approval.restriction == restriction and approval.to.has(country)
  })
}

// Follows fields back to those that are under this restriction. Only a lowest or highest value is
// followed through a total that's approved for the destination.
fn Model.traced(
  self,
  name: Str,
  fields: [Text],
  restriction: Str,
  destination: Country?,
) -> List<Origin> {
  step = @step(name)
    else return fields
      .filter(field => @is_restricted(name, field, restriction))
      .map(field => Origin { restriction, field: "{name}.{field}" })

  match step {
    :filter(filter) => @traced(filter.from, fields + [filter.field], restriction, destination)
    :join(join) => {
      left = fields.filter(field => not join.bring.has(field)) + join.on.keys()
      right = fields.filter(field => join.bring.has(field)) + join.on.values()
      @traced(join.from, left, restriction, destination)
        + @traced(join.lookup, right, restriction, destination)
    }
    :total(total) => {
      if destination is some(country) and @is_approved(name, restriction, country) {
        return fields
          .filter(field => picked_names(total).has(field))
          .flat_map(field => @carried(name, field, restriction, country))
      }

      read = total.by
        + fields.filter(field => total.sum.has(field))
        + fields.filter_map(field => picked_from(total, field))
      total.from.flat_map(input => @traced(input, read, restriction, destination))
    }
    :calculate(calculate) => {
      read = fields.flat_map(field => @sources(calculate, field))
      @traced(calculate.from, read, restriction, destination)
    }
  }
}

// The restricted fields that this one is, was matched with, was calculated or picked from, or is a
// sum of with no approval for the country.
fn Model.carried(self, name: Str, field: Text, restriction: Str, country: Country) -> List<Origin> {
  match @step(name) else return @traced(name, [field], restriction, country) {
    :filter(filter) => @carried(filter.from, field, restriction, country)
    :join(join) => {
      if not join.bring.has(field) and not join.on.has(field) {
        return @carried(join.from, field, restriction, country)
      }

      in_lookup = join.on.get(field) else field
      matched = join.on.keys().filter(each => join.on[each] == in_lookup)
      @carried(join.lookup, in_lookup, restriction, country)
        + matched.flat_map(each => @carried(join.from, each, restriction, country))
    }
    :total(total) => {
      is_kept_in = total.sum.has(field) and not @is_approved(name, restriction, country)
      source = if total.by.has(field) or is_kept_in {
        field
      } else {
        picked_from(total, field) else return []
      }

      total.from.flat_map(input => @carried(input, source, restriction, country))
    }
    :calculate(calculate) => @sources(calculate, field)
      .flat_map(source => @carried(calculate.from, source, restriction, country))
  }
}

// Whether the approval would take a restricted field abroad, as the key of a group.
pub fn Model.exports_key(self, approval: ApprovalEntry) -> Bool {
  some(:total(total)) = @step(approval.total) else panic("only totals are approved")
  restriction = @restriction(approval.restriction)
  approval.to.any(country => {
    not restriction.countries.has(country)
      and total.by.any(key => not @carried(total.name, key, restriction.name, country).is_empty())
  })
}

// The tables whose rows a step's rows stand for, once for each way that they get there.
fn Model.counted_tables(self, name: Str) -> List<Text> {
  match @step(name) else return [name] {
    :filter(filter) => @counted_tables(filter.from)
    :join(join) => @counted_tables(join.from)
    :total(total) => total.from.flat_map(input => @counted_tables(input))
    :calculate(calculate) => @counted_tables(calculate.from)
  }
}

// What makes a plan unsafe to run, and some words of the message that refuses it.
pub table Flaw    | words: Str {
  misplaced_table | "it can't be at"
  counted_twice   | "could be counted twice"
  not_summable    | "can't be summed"
  exported_key    | "approving it would export a field"
  empty_total     | "it would have no fields"
}

pub fn Model.flaws(self) -> List<Flaw> {
  var flaws = List<Flaw>()
  for entry in @file.tables {
    if not entry.at.all(node => @permits(entry.name, @fields(entry.name), @file.nodes[node])) {
      flaws.push(:misplaced_table)
    }
  }

  for step in @file.steps {
    :total(total) = step else continue
    if @fields(total.name).is_empty() { flaws.push(:empty_total) }
    counted = @counted_tables(total.name)
    if Set.of(counted).size < counted.size { flaws.push(:counted_twice) }
    if not total.sum.all(field => total.from.all(input => @is_summable(input, field))) {
      flaws.push(:not_summable)
    }
  }

  if @file.approvals.any(approval => @exports_key(approval)) { flaws.push(:exported_key) }
  flaws
}
