// A slow and plain reading of a plan, on one machine, to compare the nodes with. It shares only the
// plan file's types with the real code. Its numbers are whole.
import ./plan_file { FilterEntry, JoinEntry, PlanFile, StepEntry, TotalEntry }
import ./policy { Country }

pub type Record = Map<Text, Text>

pub data Model { file: PlanFile, tables: Map<Text, List<Record>> }

fn Model.step(self, name: Str) -> StepEntry? {
  @file.steps.first_where(step => match step {
    :filter(filter) => filter.name == name
    :join(join) => join.name == name
    :total(total) => total.name == name
  })
}

pub fn Model.rows(self, name: Str) -> List<Record> {
  match @step(name) else return @tables[name] {
    :filter(filter) => @rows(filter.from).filter(row => passes(row, filter))
    :join(join) => @joined(join)
    :total(total) => @totaled(total)
  }
}

fn number(text: Str) -> Int { text.to_int() else panic("not a whole number") }

fn passes(row: Record, filter: FilterEntry) -> Bool {
  match filter.comparison {
    :not_equal => row[filter.field] != filter.value
    :above => number(row[filter.field]) > number(filter.value)
    else => panic("the model has only these comparisons")
  }
}

fn Model.joined(self, join: JoinEntry) -> List<Record> {
  var rows = List<Record>()
  for left in @rows(join.from) {
    for right in @rows(join.lookup) {
      if not join.on.all((field, key) => left[field] == right[key]) { continue }
      var row = left
      for field in join.bring { row[field] = right[field] }
      rows.push(row)
    }
  }

  rows
}

fn Model.totaled(self, total: TotalEntry) -> List<Record> {
  details = total.from.flat_map(input => @rows(input))
  var keys = Set.of(details.map(row => total.by.map(field => row[field])))
  if total.by.is_empty() { keys.add([]) }

  keys.keys().sorted().map(key => {
    group = details.filter(row => total.by.map(field => row[field]) == key)
    var sums = Record()
    for at, field in total.by { sums[field] = key[at] }
    for field in total.sum { sums[field] = "{group.sum(row => number(row[field]))}" }
    if total.count is some(field) { sums[field] = "{group.size}" }
    sums
  })
}

// Whether every restriction lets these fields of a step's result into the country.
pub fn Model.permits(self, name: Str, fields: [Text], country: Country) -> Bool {
  @file.restrictions.all(restriction => {
    restriction.countries.has(country) or not @reveals(name, fields, restriction.name, country)
  })
}

// Whether these fields, or the rows' being there, depend on a field under this restriction, other
// than through a total that's approved for the country.
fn Model.reveals(self, name: Str, fields: [Text], restriction: Str, country: Country) -> Bool {
  step = @step(name) else return @file.restrictions.any(each => {
    each.name == restriction
      and fields.any(field => each.fields.get(name) is some(named) and named.has(field))
  })

  match step {
    :filter(filter) => @reveals(filter.from, fields + [filter.field], restriction, country)
    :join(join) => {
      left = fields.filter(field => not join.bring.has(field)) + join.on.keys()
      right = fields.filter(field => join.bring.has(field)) + join.on.values()
      @reveals(join.from, left, restriction, country)
        or @reveals(join.lookup, right, restriction, country)
    }
    :total(total) => {
      is_approved = @file.approvals.any(approval => {
        approval.total == name and approval.restriction == restriction and approval.to.has(country)
      })

      read = total.by + fields.filter(field => total.sum.has(field))
      not is_approved and total.from.any(input => @reveals(input, read, restriction, country))
    }
  }
}
