// The model's account of where steps can run: what each one reads, whether the report can be
// finished under faults that never end, and which steps have to wait.
import ./faults { Faults }
import ./model { Model, name_of }

// Some of the fields of a table, or of a step's result.
pub data Part { name: Text, fields: List<Text> }

// The tables and steps, in the order of the plan file.
pub fn step_names(model: Model) -> List<Text> {
  model.file.tables.map(entry => entry.name) + model.file.steps.map(name_of) + ["report"]
}

fn inputs_of(model: Model, name: Str) -> List<Text> {
  if name == "report" { return [model.file.report.from] }
  match model.step(name) else return [] {
    :filter(filter) => [filter.from]
    :join(join) => [join.from, join.lookup]
    :total(total) => total.from
    :calculate(calculate) => [calculate.from]
  }
}

fn part_of(name: Str, fields: [Text]) -> Part {
  Part { name, fields: Set.of(fields).keys().sorted() }
}

// A step reads only the fields that it uses, or that a later step does.
pub fn parts_read(model: Model, name: Str) -> List<Part> {
  last = model.file.report.from
  if name == "report" { return [part_of(last, model.fields(last))] }
  match model.step(name) else return [] {
    :filter(filter) => [part_of(filter.from, fields_wanted(model, name) + [filter.field])]
    :join(join) => {
      passed_on = fields_wanted(model, name).filter(field => not join.bring.has(field))
      [
        part_of(join.from, passed_on + join.on.keys()),
        part_of(join.lookup, join.on.values() + join.bring),
      ]
    }
    :total(total) => {
      used = total.by + total.sum + total.lowest.keys() + total.highest.keys()
      total.from.map(input => part_of(input, used))
    }
    :calculate(calculate) => {
      used = fields_wanted(model, name)
        + calculate.rename.values()
        + calculate.add.map(added => added.name)
      [part_of(calculate.from, used.flat_map(field => model.sources(calculate, field)))]
    }
  }
}

fn fields_wanted(model: Model, name: Text) -> List<Text> {
  readers = step_names(model).filter(reader => inputs_of(model, reader).has(name))
  parts = readers.flat_map(reader => parts_read(model, reader))
  parts.filter(part => part.name == name).flat_map(part => part.fields)
}

fn may_hold(model: Model, node: Text, part: Part) -> Bool {
  model.permits(part.name, part.fields, model.file.nodes[node])
}

// The nodes that could run a step if there were no restrictions.
pub fn candidates(model: Model, name: Str) -> List<Text> {
  if name == "report" { return [model.file.report.at] }
  model.file.nodes.keys().filter(node => {
    model.file.tables.all(entry => entry.name != name or entry.at.has(node))
  })
}

pub fn permitted_hosts(model: Model, name: Str) -> List<Text> {
  parts = parts_read(model, name)
  candidates(model, name).filter(node => parts.all(part => may_hold(model, node, part)))
}

pub fn lasting_nodes(model: Model, faults: Faults) -> List<Text> {
  model.file.nodes.keys()
    .filter(node => not faults.outages.any(outage => outage.node == node and outage.until is none))
}

// Returns those of the nodes `among` that are linked to one in `start`, for good, through the rest.
pub fn linked(start: [Text], among: [Text], faults: Faults) -> List<Text> {
  var reached = start.filter(node => among.has(node))
  for _ in 0..among.size {
    reached = among.filter(node => reached.any(other => {
      node == other or not faults.cuts.any(cut => {
        cut.until is none and cut.between.has(node) and cut.between.has(other)
      })
    }))
  }

  reached
}

// Whether the report could be made from the tables, by just the nodes and links that last.
pub fn can_finish(model: Model, faults: Faults) -> Bool {
  live = lasting_nodes(model, faults)
  var makers = Map<Text, List<Text>>()
  for name in step_names(model) {
    supplied = parts_read(model, name).map(part => {
      linked(makers[part.name], live.filter(node => may_hold(model, node, part)), faults)
    })

    makers[name] = candidates(model, name)
      .filter(node => live.has(node) and supplied.all(nodes => nodes.has(node)))
  }

  not makers["report"].is_empty()
}

// The steps that the report still needs, and that none of the `live` nodes may run.
pub fn waiting_steps(model: Model, live: [Text], is_held: fn(Text, Size) -> Bool) -> List<Text> {
  names = step_names(model)
  var needed: List<Text> = ["report"]
  for name in names.reversed() {
    if not needed.has(name) { continue }
    for at, input in inputs_of(model, name) {
      if not is_held(name, at) { needed.push(input) }
    }
  }

  names.filter(
    name => needed.has(name) and not permitted_hosts(model, name).any(node => live.has(node))
  )
}
