// Makes up nodes, tables, plans and faults from a seed. Up to four tables of sales are filtered,
// joined, calculated on and totaled in any order, and what's left of them is totaled together.
import random { Rng }
import ./faults { Cut, Faults, Outage }
import ./model { Model, Record, Table, name_of, number_text }
import ./plan_file {
  AdditionEntry, ApprovalEntry, CalculateEntry, FilterEntry, JoinEntry, PlanFile, ReportEntry,
  RestrictionEntry, StepEntry, TableEntry, TotalEntry,
}
import ./policy { Country }
import ./values { Comparison }

const node_names: List<Text> = ["ash", "birch", "cedar", "elm", "fir", "oak", "pine"]
const countries: List<Country> = ["JP", "DE", "FR", "IN"]

// There are few of each, so that rows often tie. As text, 10 comes before 9.
const words: List<Text> = ["ann", "Bo", "10", "9"]
const numbers: List<Text> = ["0", "1.5", "-1.5", "9", "10", "0.0001", "-0.25", "1234567.8912"]
const number_fields: List<Text> = ["amount", "quantity", "rate", "yen", "net yen"]
const text_fields: List<Text> = ["customer", "product", "segment", "company"]

fn one_of<T: Copy>(edit rng: Rng, choices: [T]) -> T { choices[rng.below(choices.size)] }

pub fn made_up_cell(edit rng: Rng, field: Text) -> Text {
  if not number_fields.has(field) { return one_of(edit rng, words) }
  if rng.chance(0.8) {
    one_of(edit rng, numbers)
  } else {
    number_text(rng.between(-99_999, 99_999))
  }
}

type Maker { rng: Rng, model: Model, slip_chance: F64 }

// Whether to risk a mistake here, which may make the plan unsafe or give a step bad rows.
// `weight` makes this mistake more or less likely than the others.
fn Maker.slips(edit self, weight: F64 = 1.0) -> Bool { @rng.chance(weight * @slip_chance) }

pub fn made_up_model(seed: Int, slip_chance: F64 = 0.0) -> Model {
  var rng = random.new(seed)
  names = node_names[..1 + max(rng.below(7), rng.below(7))]
  file = PlanFile {
    nodes: Map.of(names, name => (name, one_of(edit rng, countries))),
    tables: [],
    restrictions: [],
    steps: [],
    report: ReportEntry { from: "", at: one_of(edit rng, names) },
  }

  var maker = Maker { rng, model: Model { file, tables: Map() }, slip_chance }
  maker.model.file.report.from = maker.add_steps()
  for _ in 0..maker.rng.below(5) { maker.add_restriction() }
  maker.add_approvals()
  maker.model
}

// Returns the name of the last one.
fn Maker.add_steps(edit self) -> Text {
  var ends = List<Text>()
  for _ in 0..1 + @rng.below(4) {
    earlier = @model.tables.keys() + @model.file.steps.map(step => name_of(step))
    var end = if not earlier.is_empty() and @slips() {
      one_of(edit @rng, earlier)
    } else {
      @add_sales()
    }

    for _ in 0..@rng.below(4) {
      end = match @rng.below(3) {
        0 => @add_filter(end)
        1 => @add_join(end)
        else => @add_total([end])
      }

      if @rng.chance(0.3) { end = @add_calculation(end) }
    }

    ends.push(end)
    if ends.size > 1 and @rng.chance(0.3) { ends = [@add_total(ends)] }
  }

  if ends.size == 1 and @rng.chance(0.3) { ends[0] } else { @add_total(ends) }
}

fn Maker.some_of(edit self, choices: [Text], most: Size) -> List<Text> {
  @rng.sample(choices, max(@rng.below(most + 1), @rng.below(most + 1)))
}

fn Maker.made_up_row(edit self, header: [Text]) -> Record {
  Map.of(header, field => (field, made_up_cell(edit @rng, field)))
}

fn Maker.add_sales(edit self) -> Text {
  var header: List<Text> = ["customer", "product", "amount", "quantity"]
  @rng.shuffle(edit header)
  @add_table(Table { header, rows: List.filled_by(@rng.below(25), _ => @made_up_row(header)) })
}

// A table's copies are usually in one country.
fn Maker.add_table(edit self, take contents: Table) -> Text {
  nodes = copy @model.file.nodes
  home = one_of(edit @rng, nodes.values())
  holders = nodes.keys().filter(node => nodes[node] == home or @rng.chance(0.1))
  name = "table{@model.tables.size}"
  @model.file.tables.push(TableEntry {
    name,
    at: @rng.sample(holders, 1 + @rng.below(2)),
    numbers: contents.header.filter(field => number_fields.has(field)),
  })

  @model.tables[name] = contents
  name
}

fn Maker.next_name(self) -> Text { "step{@model.file.steps.size}" }

fn Maker.add(edit self, take step: StepEntry) -> Text {
  name = name_of(step)
  @model.file.steps.push(step)
  name
}

fn Maker.add_filter(edit self, from: Text) -> Text {
  field = @rng.choice(@model.fields(from)) else return from
  values: List<Text> = if @model.is_number(from, field) { numbers + ["1.50", "2"] } else { words }
  @add(:filter(FilterEntry {
    name: @next_name(),
    from,
    field,
    comparison: one_of(edit @rng, Comparison.all),
    value: one_of(edit @rng, values),
    checkpoint: @rng.chance(0.4),
  }))
}

fn Maker.add_join(edit self, from: Text) -> Text {
  fields = @model.fields(from)
  (lookup, on) = @lookup_for(from, @some_of(fields, 2))
  var join = JoinEntry {
    name: @next_name(),
    from,
    lookup,
    on,
    bring: @some_of(@model.fields(lookup).filter(field => not fields.has(field)), 3),
    checkpoint: @rng.chance(0.4),
  }

  join.drop_unmatched = (@model.has_unmatched_row(join) and not @slips()) or @rng.chance(0.3)
  @add(:join(join))
}

// Returns something with one row for each key, and how to match it. If that's an earlier lookup or
// a total of the rows themselves, a step is read twice, and the plan isn't a tree.
fn Maker.lookup_for(edit self, from: Text, matched: [Text]) -> (Text, Map<Text, Text>) {
  fields = @model.fields(from)
  for step in copy @model.file.steps {
    if step is :join(join) and join.on.all((field, _) => fields.has(field)) and @rng.chance(0.4) {
      return (join.lookup, join.on)
    }
  }

  if @rng.chance(0.3) {
    return (@add_total_of([from], matched, []), Map.of(matched, field => (field, field)))
  }

  if matched is [one, other]
      and @model.is_number(from, one) == @model.is_number(from, other)
      and @rng.chance(0.5) {
    (lookup, on) = @add_lookup(from, [one])
    return (lookup, Map.of(matched, field => (field, on[one])))
  }

  @add_lookup(from, matched)
}

// Adds a table that has a key for each of the fields.
fn Maker.add_lookup(edit self, from: Text, matched: [Text]) -> (Text, Map<Text, Text>) {
  on = Map.of(matched, field => (field, "key_{field}"))
  var rows = List<Record>()
  for key in Set.of(@model.cells(from, matched)) {
    var row = @made_up_row(["segment", "rate"])
    for at, field in matched { row[on[field]] = key[at] }
    rows.push(row)
  }

  if not rows.is_empty() and @slips() { rows.push(copy rows[0]) }
  @rng.shuffle(edit rows)
  name = @add_table(Table { header: on.values() + ["segment", "rate"], rows })
  number_keys = matched.filter(field => @model.is_number(from, field)).map(field => on[field])
  @model.file.tables[@model.tables.size - 1].numbers += number_keys
  (if @rng.chance(0.3) { @add_filter(name) } else { name }, on)
}

// Names are often swapped or reused. Each keeps to text or to numbers, so that the results can
// still be matched and totaled together.
fn Maker.add_calculation(edit self, from: Text) -> Text {
  var step = CalculateEntry { name: @next_name(), from, checkpoint: @rng.chance(0.4) }
  renamed = @some_of(@model.fields(from), 3)
  var taken = @model.fields(from).filter(field => not renamed.has(field))
  var operands = taken.filter(field => @model.is_number(from, field))
  for field in renamed {
    names = if @model.is_number(from, field) { number_fields } else { text_fields }
    step.rename[field] = @unused_name(names, edit taken)
    if @model.is_number(from, field) { operands.push(step.rename[field]) }
  }

  for _ in 0..@rng.between(if renamed.is_empty() { 1 } else { 0 }, 3) {
    if @rng.chance(0.25) {
      name = @unused_name(text_fields, edit taken)
      step.add.push(AdditionEntry { name, text: one_of(edit @rng, words) })
    } else {
      name = @unused_name(number_fields, edit taken)
      step.add.push(@made_up_number(name, operands))
      operands.push(name)
    }
  }

  @add(:calculate(step))
}

// A and B stand for fields. Whatever the rows hold, a safe formula has a value, which is at most
// twice as large as they are. formulas.tests has wilder ones.
const safe_formulas: List<Text> = [
  "-A",
  "A + B",
  "A - B * 0.19",
  "A * 0",
  "A / 3",
  "2 / (A * A + 1)",
  "A * B / (B * B + 1)",
  "7",
]

const risky_formulas: List<Text> = ["A / B", "1 / (A - B)", "A * 90000000000000 * 1000000"]

fn Maker.made_up_number(edit self, name: Text, operands: [Text]) -> AdditionEntry {
  var formula = one_of(edit @rng, if @slips() { risky_formulas } else { safe_formulas })
  for letter in ["A", "B"] {
    formula =
      formula.replace(letter, if @rng.choice(operands) is some(field) { "[{field}]" } else { "5" })
  }

  var added = AdditionEntry { name, formula }
  if @rng.chance(0.5) { added.places = @rng.below(5) }
  if @rng.chance(0.5) { added.round = one_of<Text>(edit @rng, ["nearest", "down"]) }
  added
}

fn Maker.unused_name(edit self, names: [Text], edit taken: List<Text>) -> Text {
  var name = one_of(edit @rng, names)
  while taken.has(name) {
    name = if @rng.chance(0.2) { name + "_2" } else { one_of(edit @rng, names) }
  }

  taken.push(name)
  name
}

fn Maker.common_fields(self, from: [Text]) -> List<Text> {
  @model.fields(from[0]).filter(field => from.all(input => @model.fields(input).has(field)))
}

fn Maker.add_total(edit self, from: [Text]) -> Text {
  // A total with no fields is always refused, so it's made rarer, to leave room for other slips.
  // `slips` draws a random number even at no chance, which here would change the good plans that
  // the tests' fixed seeds give.
  if @slip_chance > 0.0 and @slips(weight: 0.25) {
    return @add(:total(TotalEntry { name: @next_name(), from: copy from, count: none }))
  }

  common = @common_fields(from)
  by = @rng.sample(common, @rng.below(3))
  summable = common.filter(field => {
    is_safe = from.all(input => @model.is_summable(input, field))
    not by.has(field) and (is_safe or (number_fields.has(field) and @slips(weight: 5.0)))
  })

  @add_total_of(from, by, @some_of(summable, 3))
}

fn Maker.add_total_of(edit self, from: [Text], by: [Text], sum: [Text]) -> Text {
  count = one_of<Text>(edit @rng, ["rows", "rows", "orders"])
  has_count = @rng.chance(0.8) and not (by + sum).has(count)
  var total = TotalEntry {
    name: @next_name(),
    from: copy from,
    by,
    sum,
    count: if has_count { count } else { none },
    checkpoint: @rng.chance(0.4),
  }

  // It's rare to have nothing to pick, so that slip is made likelier than others.
  has_picks = if @model.is_empty_grand_total(from, by) {
    @slips(weight: 8.0)
  } else {
    @rng.chance(0.4)
  }

  if has_picks {
    var taken = by + sum
    total.lowest = @made_up_picks(from, edit taken)
    total.highest = @made_up_picks(from, edit taken)
  }

  if (by + sum + model.picked_names(total)).is_empty() { total.count = count }
  @add(:total(total))
}

// As in a calculation, each name keeps to text or to numbers.
fn Maker.made_up_picks(edit self, from: [Text], edit taken: List<Text>) -> Map<Text, Text> {
  var picks = Map<Text, Text>()
  for field in @some_of(@common_fields(from), 2) {
    names = if @model.is_number(from[0], field) { number_fields } else { text_fields }
    picks[field] = @unused_name(names, edit taken)
  }

  picks
}

// It covers one or two tables, which others may cover too. Its countries include the tables' own.
fn Maker.add_restriction(edit self) {
  file = copy @model.file
  covered = @rng.sample(file.tables, 1 + @rng.below(2))
  homes = covered.flat_map(entry => entry.at.map(node => file.nodes[node]))
  var restriction = RestrictionEntry {
    name: "rule{file.restrictions.size}",
    fields: Map(),
    countries: countries.filter(
      country => (homes.has(country) and not @slips()) or @rng.chance(0.25)
    ),
  }

  for entry in covered {
    restriction.fields[entry.name] =
      @rng.sample(@model.tables[entry.name].header, 1 + @rng.below(2))
  }

  @model.file.restrictions.push(restriction)
}

// A total may have several approvals, even under one restriction.
fn Maker.add_approvals(edit self) {
  file = copy @model.file
  goal = file.nodes[file.report.at]
  for step in file.steps {
    :total(total) = step else continue
    for restriction in file.restrictions {
      for _ in 0..@rng.below(3) {
        to = countries.filter(country => @rng.chance(if country == goal { 0.8 } else { 0.3 }))
        approval = ApprovalEntry { total: total.name, restriction: restriction.name, to }
        if not @model.exports_key(approval) or @slips() { @model.file.approvals.push(approval) }
      }
    }
  }
}

// Returns two worlds with one plan, whose tables have the same sizes and other values. No step
// fails in either.
pub fn made_up_twins(seed: Int) -> (Model, Model) {
  var rng = random.stream(seed, 6), one = made_up_model(seed)
  var other = copy one
  for name, contents in one.tables {
    for at in 0..contents.rows.size {
      edit row = other.tables[name].rows[at]
      for field in contents.header {
        if not field.starts_with("key_") {
          row[field] = made_up_cell(edit rng, field)
        } else if rng.chance(0.3) {
          row[field] = "{100 + at}"  // No other row has this key.
        }
      }
    }
  }

  for edit step in one.file.steps {
    if edit step is :join(join) and other.has_unmatched_row(join) { join.drop_unmatched = true }
  }

  other.file = one.file

  // The other values may leave a grand total nothing to pick.
  if other.file.steps.any(step => step is :total(total) and other.has_bad_rows(total.name)) {
    return made_up_twins(seed + 1_000_000)
  }

  (one, other)
}

// In half of the runs, some of the outages and cuts never end.
pub fn made_up_faults(seed: Int, model: Model) -> Faults {
  var rng = random.stream(seed, 1)
  nodes = model.file.nodes.keys()
  has_lasting = rng.chance(0.5)
  outages = List.filled_by(rng.below(6), _ => {
    from = rng.below(40)
    is_lasting = has_lasting and rng.chance(0.4)
    until = made_up_end(edit rng, from, 60, is_lasting)
    Outage { node: one_of(edit rng, nodes), from, until }
  })

  cuts = List.filled_by(rng.below(nodes.size * (nodes.size - 1) / 2 + 1), _ => {
    ends = rng.sample(nodes, 2)
    from = if rng.chance(0.5) { 0 } else { rng.below(20) }
    is_lasting = has_lasting and rng.chance(0.8)
    until = made_up_end(edit rng, from, 150, is_lasting)
    Cut { between: [ends[0], ends[1]], from, until }
  })

  Faults {
    seed,
    loss_percent: rng.below(40),
    repeat_percent: rng.below(40),
    max_delay: 1 + rng.below(3),
    outages,
    cuts,
  }
}

// Adds nodes that have no tables, though they may run steps and relay results.
pub fn add_branches(seed: Int, edit model: Model) {
  var rng = random.stream(seed, 4)
  for number in 0..rng.below(12) {
    model.file.nodes["branch{number}"] = one_of(edit rng, countries)
  }
}

// Most links are cut for good, and the other cuts and the outages may be long. No message is lost
// at random, so a run that's given up can't be put down to bad luck.
pub fn made_up_breakdown(seed: Int, model: Model) -> Faults {
  var rng = random.stream(seed, 5), faults = Faults { seed }
  nodes = model.file.nodes.keys()
  lasting_chance = one_of(edit rng, [0.3, 0.6, 0.8])
  for at, node in nodes {
    if rng.chance(0.3) {
      faults.outages.push(Outage { node, until: 1 + rng.below(200) })
    }

    for other in nodes[..at] {
      is_lasting = rng.chance(lasting_chance)
      if not is_lasting and rng.chance(0.5) { continue }
      until = made_up_end(edit rng, 0, 200, is_lasting)
      faults.cuts.push(Cut { between: [node, other], until })
    }
  }

  faults
}

fn made_up_end(edit rng: Rng, from: Size, longest: Int, is_lasting: Bool) -> Size? {
  if is_lasting { none } else { from + 1 + rng.below(longest) }
}
