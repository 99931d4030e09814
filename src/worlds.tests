// Makes up plans, tables and faults from a seed. Two subsidiaries' sales may each be filtered,
// joined and totaled, and are then totaled together. Every outage and cut comes to an end.
import random { Rng }
import ./faults { Cut, Faults, Outage }
import ./model { Model, Record }
import ./plan_file {
  ApprovalEntry, FilterEntry, JoinEntry, PlanFile, ReportEntry, RestrictionEntry, StepEntry,
  TableEntry, TotalEntry,
}
import ./policy { Country }

const node_names: List<Text> = ["tokyo", "berlin", "munich", "paris", "pune"]
const node_countries: List<Country> = ["JP", "DE", "DE", "FR", "IN"]
const customers: List<Text> = ["ann", "bo", "cy"]
const products: List<Text> = ["tea", "rice", "oil"]

fn one_of(edit rng: Rng, choices: [Text]) -> Text { choices[rng.below(choices.size)] }

pub fn made_up_model(seed: Int) -> Model {
  var rng = random.new(seed)
  key = one_of(edit rng, ["", "product", "customer", "segment"])
  by: List<Text> = if key == "" { [] } else { [key] }

  var steps = List<StepEntry>()

  // Both branches may read this step, so the plan isn't always a tree.
  lookup = if rng.chance(0.5) { "buyers" } else { "active" }
  branches: List<Text> =
    ["west", "east"].map(sales => add_branch(edit rng, edit steps, sales, lookup, by))
  steps.push(total_of("group", branches, by, rng.chance(0.3)))

  var tables = [("west", ["berlin", "munich"]), ("east", ["pune", "pune"])].map(((name, at)) => {
    TableEntry { name, at: at[..1 + rng.below(2)].map(node => Text(node)), numbers: ["amount"] }
  })

  if steps.any(step => step is :join(_)) {
    tables.push(TableEntry { name: "buyers", at: ["paris"] })
    if lookup == "active" {
      steps.insert(0, :filter(FilterEntry {
        name: "active",
        from: "buyers",
        field: "id",
        comparison: :not_equal,
        value: "cy",
      }))
    }
  }

  restrictions = tables.map(entry => made_up_restriction(edit rng, entry))
  file = PlanFile {
    nodes: Map.of_pairs(
      List.filled_by(node_names.size, at => (node_names[at], node_countries[at]))
    ),
    tables,
    restrictions,
    steps,
    approvals: made_up_approvals(edit rng, steps, restrictions, key),
    report: ReportEntry { from: "group", at: "tokyo" },
  }

  Model { file, tables: Map.of(tables, entry => (entry.name, made_up_rows(edit rng, entry.name))) }
}

// Returns the name of the branch's last step.
fn add_branch(
  edit rng: Rng,
  edit steps: List<StepEntry>,
  sales: Str,
  lookup: Str,
  by: [Text],
) -> Text {
  var last: Text = sales
  if rng.chance(0.5) {
    name = "{sales}_kept"
    filter = FilterEntry {
      name,
      from: last,
      field: "amount",
      comparison: :above,
      value: "0",
      checkpoint: rng.chance(0.5),
    }

    steps.push(
      :filter(
        if rng.chance(0.5) {
          filter
        } else {
          FilterEntry { ..filter, field: "customer", comparison: :not_equal, value: "bo" }
        }
      )
    )
    last = name
  }

  if by.has("segment") or rng.chance(0.3) {
    name = "{sales}_joined"
    steps.push(:join(JoinEntry {
      name,
      from: last,
      lookup,
      on: Map.of_pairs([("customer", "id")]),
      bring: ["segment"],
      drop_unmatched: lookup == "active",
      checkpoint: rng.chance(0.5),
    }))

    last = name
  }

  if rng.chance(0.3) { return last }
  steps.push(total_of("{sales}_total", [last], by, rng.chance(0.5)))
  "{sales}_total"
}

fn total_of(name: Str, from: [Text], by: [Text], checkpoint: Bool) -> StepEntry {
  :total(TotalEntry { name, from: copy from, by, sum: ["amount"], count: "rows", checkpoint })
}

// The countries always include the table's own.
fn made_up_restriction(edit rng: Rng, entry: TableEntry) -> RestrictionEntry {
  fields: List<Text> = if entry.name == "buyers" {
    ["id", "segment"]
  } else {
    ["customer", "product", "amount"]
  }

  home = node_countries[node_names.find(entry.at[0]) else panic("no such node")]
  RestrictionEntry {
    name: "{entry.name}_rule",
    fields: Map.of_pairs([(entry.name, rng.sample(fields, 1 + rng.below(2)))]),
    countries: [home] + node_countries.filter(_ => rng.chance(0.35)),
  }
}

// Leaves out approvals of a total that's grouped by a restricted field, since those are refused.
fn made_up_approvals(
  edit rng: Rng,
  steps: [StepEntry],
  restrictions: [RestrictionEntry],
  key: Text,
) -> List<ApprovalEntry> {
  var approvals = List<ApprovalEntry>()
  for step in steps {
    :total(total) = step else continue
    for restriction in restrictions {
      if rng.chance(0.2) or restriction.fields.any((_, fields) => fields.has(key)) { continue }
      to = node_countries.filter(country => rng.chance(if country == "JP" { 0.9 } else { 0.3 }))
      approvals.push(ApprovalEntry { total: total.name, restriction: restriction.name, to })
    }
  }

  approvals
}

pub fn made_up_rows(edit rng: Rng, table_name: Str) -> List<Record> {
  if table_name == "buyers" {
    return customers.map(id => Record.of_pairs([
      ("id", id),
      ("segment", one_of(edit rng, ["shop", "trade"])),
    ]))
  }

  List.filled_by(rng.below(25), _ => Record.of_pairs([
    ("customer", one_of(edit rng, customers)),
    ("product", one_of(edit rng, products)),
    ("amount", "{rng.between(-3, 9)}"),
  ]))
}

pub fn made_up_faults(seed: Int) -> Faults {
  var rng = random.stream(seed, 1)
  outages = List.filled_by(rng.below(6), _ => {
    from = rng.below(40)
    Outage { node: one_of(edit rng, node_names), from, until: from + 1 + rng.below(60) }
  })

  cuts = List.filled_by(rng.below(5), _ => {
    ends = rng.sample(node_names, 2)
    from = rng.below(20)
    Cut { between: [ends[0], ends[1]], from, until: from + 1 + rng.below(150) }
  })

  Faults {
    seed,
    loss_percent: rng.below(40),
    repeat_percent: rng.below(40),
    max_delay: 1 + rng.below(3),
    outages,
    cuts,
  }
}
