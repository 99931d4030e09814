// Checks a plan file against its tables, and turns it into a Plan.
import unicode
import ./datasets { Dataset }
import ./formulas
import ./fractions { Direction, Places, Rounding }
import ./mistakes { Mistake }
import ./picks { End, Pick }
import ./plan_file {
  AdditionEntry, ApprovalEntry, CalculateEntry, PlanFile, StepEntry, TableEntry, TotalEntry,
  bad_input,
}
import ./plans { Action, Parcel, ParcelId, Plan, Step, StepId }
import ./policy { Approval }
import ./shapes { Addition, Calculation, Content, Filter, Join, Total }
import ./sites { NodeId, Site }

// A step that has been checked, before it's known which of its fields later steps need.
data Draft {
  name: Text,
  action: Action,
  inputs: List<StepId>,
  dry_run: Dataset,  // The shape of its result, with no rows.
  estimated_rows: Int,
  is_checkpointed: Bool = false,
}

type Planner { sites: List<Site>, approvals: List<ApprovalEntry>, drafts: List<Draft> = [] }
  claim every draft in @drafts { has_own_approvals(draft.name, draft.action, @approvals) }

  // No kind of step can give a blank result.
  claim every draft in @drafts { draft.dry_run.shape.columns.size > 0 }

// Whether a step that's a total has all of the approvals that name it, and no others.
pub spec fn has_own_approvals(name: Text, action: Action, approvals: [ApprovalEntry]) -> Bool {
  :total(total) = action else return true
  own = approvals.filter(approval => approval.total == name)
  total.approvals.size == own.size and every at, approval in total.approvals {
    approval.restriction == own[at].restriction and approval.to == own[at].to
  }
}

// `tables` are in the file's order, and become the plan's first steps.
pub fn check(file: PlanFile, tables: [Dataset]) -> Plan {
  require tables.size == file.tables.size
  require tables.all(contents => contents.shape.columns.size > 0)
  claim if succeeds { sites.are_sites_of(result.sites, file.nodes) }
  claim if succeeds {
    every step in result.steps { has_own_approvals(step.name, step.action, file.approvals) }
  }

  check_approvals(file)
  var planner = Planner { sites: sites.of(file.nodes), approvals: file.approvals }
  for at, entry in file.tables { planner.add_table(entry, tables[at]) }
  for entry in file.steps { planner.add_entry(entry) }
  report_node = node_named(planner.sites, file.report.at, "report")
  planner.add_step("report", :deliver(report_node), [file.report.from], is_checkpointed: false)
  planner.finish()
}

fn check_approvals(file: PlanFile) {
  for approval in file.approvals {
    if not file.steps.any(step => step is :total(total) and total.name == approval.total) {
      fail bad_input(
        "approvals: there's no total {approval.total}, and only totals can be approved"
      )
    }

    if not file.restrictions.any(restriction => restriction.name == approval.restriction) {
      fail bad_input("approvals: there's no restriction {approval.restriction}")
    }
  }
}

// `context` says where the name was found, for the message if there's no such node.
pub fn node_named(sites: [Site], name: Str, context: Str) -> NodeId {
  sites.find_where(site => site.name == name)
    else fail bad_input("{context}: there's no node {name}")
}

fn Planner.add_table(edit self, entry: TableEntry, contents: Dataset) {
  proved require contents.shape.columns.size > 0

  holders = entry.at.map(name => node_named(@sites, name, "table {entry.name}"))
  for holder in holders {
    site = @sites[holder]
    if contents.shape.whole_label().limits.first_where(limit => not limit.permits(site.country))
        is some(limit) {
      fail bad_input(
        "table {entry.name}: it can't be at {site.name}, since {limit.restriction} keeps {limit.origin} out of {site.country}"
      )
    }
  }

  @add(Draft {
    name: entry.name,
    action: :source(holders),
    inputs: [],
    dry_run: contents.slice(0, 0),
    estimated_rows: contents.rows.size,
  })
}

fn Planner.add_entry(edit self, entry: StepEntry) {
  match entry {
    :filter(step) => {
      filter = Filter { field: step.field, comparison: step.comparison, value: step.value }
      @add_step(step.name, :filter(filter), [step.from], step.checkpoint)
    }
    :join(step) => {
      join = Join {
        on: step.on.keys(),
        keys: step.on.values(),
        bring: step.bring,
        drops_unmatched: step.drop_unmatched,
      }

      @add_step(step.name, :join(join), [step.from, step.lookup], step.checkpoint)
    }
    :total(step) => {
      approvals = @approvals
        .filter(approval => approval.total == step.name)
        .map(approval => Approval.new(approval.restriction, approval.to))
      total = Total {
        by: step.by,
        sum: step.sum,
        count: step.count,
        picks: picks_of(step),
        approvals,
      }

      @add_step(step.name, :total(total), step.from, step.checkpoint)
    }
    :calculate(step) =>
      @add_step(step.name, :calculate(calculation_of(step)), [step.from], step.checkpoint)
  }
}

fn picks_of(step: TotalEntry) -> List<Pick> {
  picks = step.lowest.map((field, name) => Pick { field, end: End.lowest, name })
    + step.highest.map((field, name) => Pick { field, end: End.highest, name })
  if picks.first_where(pick => is_blank(pick.name)) is some(pick) {
    fail bad_input("step {step.name}: the name of the {pick.end.name} {pick.field} is blank")
  }

  picks
}

fn calculation_of(step: CalculateEntry) -> Calculation {
  if step.rename.is_empty() and step.add.is_empty() {
    fail bad_input("step {step.name}: it has to rename or add a field")
  }

  for field, name in step.rename {
    if is_blank(name) {
      fail bad_input("step {step.name}: the new name of {field} is blank")
    }
  }

  if step.add.find_where(entry => is_blank(entry.name)) is some(at) {
    fail bad_input("step {step.name}: the name of added field {at + 1} is blank")
  }

  additions = step.add.map(entry => {
    Addition { name: entry.name, content: content_of(entry, "step {step.name}: {entry.name}") }
  })

  Calculation { renames: step.rename, additions }
}

// `context` says where the entry is, for the message if it's wrong.
fn content_of(entry: AdditionEntry, context: Str) -> Content {
  match (entry.formula, entry.text) {
    (some(text), none) => {
      formula = formulas.parse(text) catch e {
        fail bad_input("{context}: its formula is malformed: {e}")
      }

      :number(formula, rounding_of(entry, context))
    }
    (none, some(text)) => {
      if entry.places is not none or entry.round is not none {
        fail bad_input("{context}: text can't have places or round")
      }

      :text(text)
    }
    else => fail bad_input("{context}: it needs either a formula or a text")
  }
}

fn rounding_of(entry: AdditionEntry, context: Str) -> Rounding {
  var rounding = Rounding {}
  if entry.places is some(places) {
    rounding.places = Places.of(places) else fail bad_input("{context}: places must be 0 to 4")
  }

  if entry.round is some(name) {
    rounding.direction =
      Direction.from_name(name) else fail bad_input("{context}: round must be nearest or down")
  }

  rounding
}

fn is_blank(name: Str) -> Bool { unicode.trim(name).is_empty() }

// Checks a step by running it on no rows, so its labels come from the code that nodes will run.
fn Planner.add_step(
  edit self,
  name: Str,
  action: Action,
  input_names: [Text],
  is_checkpointed: Bool,
) {
  proved require has_own_approvals(name, action, @approvals)

  inputs = input_names.map(input => @step_named(input, name))
  dry_run = action.dry_run(inputs.map(input => @drafts[input].dry_run)) catch e {
    match e {
      Mistake(mistake) => fail bad_input("step {name}: {mistake.message()}")
      else => panic("with no rows, there are no bad rows")
    }
  }

  estimated_rows = action.estimated_rows(inputs.map(input => @drafts[input].estimated_rows))
  @add(Draft { name, action, inputs, dry_run, estimated_rows, is_checkpointed })
}

fn Planner.step_named(self, name: Str, reader: Str) -> StepId {
  @drafts.find_where(draft => draft.name == name)
    else fail bad_input("step {reader}: there's no table or earlier step {name}")
}

fn Planner.add(edit self, take draft: Draft) {
  proved require has_own_approvals(draft.name, draft.action, @approvals)
  proved require draft.dry_run.shape.columns.size > 0

  if @drafts.any(earlier => earlier.name == draft.name) {
    fail bad_input("the name {draft.name} is used twice (the last step is always named report)")
  }

  @drafts.push(draft)
}

// Works back from the report, to find which fields each step has to pass on.
fn Planner.finish(self) -> Plan {
  var parcels = List<Parcel>(), steps = List<Step>()
  var wanted = Map<StepId, List<Text>>()
  wanted[@drafts.size - 1] = @drafts[@drafts.size - 1].dry_run.shape.fields()
  for id, draft in reverse @drafts {
    fields = wanted.swap_remove(id) else fail bad_input("the report doesn't use {draft.name}")
    var inputs = List<ParcelId>()
    for at, input in draft.inputs {
      needed = draft.action.fields_needed(at, fields)
      inputs.push(intern(edit parcels, @parcel(input, needed)))
      edit all_needed = wanted.get_or_insert(input, [])
      for field in needed { all_needed.push_unique(field) }
    }

    output = intern(edit parcels, @parcel(id, fields))
    steps.push(Step {
      name: draft.name,
      action: draft.action,
      inputs,
      output,
      is_checkpointed: draft.is_checkpointed,
    })
  }

  Plan { sites: @sites, steps: steps.reversed(), parcels }
}

fn Planner.parcel(self, step: StepId, fields: [Text]) -> Parcel {
  draft = @drafts[step]
  shape = draft.dry_run.shape.selected(fields) catch _ { panic("the dry run found these fields") }

  // Even a row with no fields has to be sent, to be counted.
  Parcel { step, shape, estimated_cells: draft.estimated_rows * max(fields.size, 1) }
}

fn intern(edit parcels: List<Parcel>, take parcel: Parcel) -> ParcelId {
  if parcels.find(parcel) is some(id) { return id }
  parcels.push(parcel)
  parcels.size - 1
}
