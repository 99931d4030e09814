// Tries the rules in NOTES.md on made-up plans and faults, with the model as the judge.
import random
import ./datasets { BadRows }
import ./messages { Envelope }
import ./model { Flaw, Model, Table }
import ./plan_file { BadInput }
import ./planning
import ./plans { Plan, StepId }
import ./policy { Country }
import ./samples { lines_of }
import ./simulation { Outcome, Settings }
import ./tables
import ./worlds

data Trial { model: Model, plan: Plan, outcome: Outcome, chunks: List<Envelope> }

fn csv_of(contents: Table) -> Text {
  lines = contents.rows.map(row => contents.header.map(field => row[field]))
  ([contents.header] + lines).map(cells => cells.join(",")).join("\n")
}

fn run_trial(model: Model, seed: Int) -> Trial {
  file = model.file
  contents = file.tables.map(
    entry => tables.load(entry, file.restrictions, csv_of(model.tables[entry.name]))
  )
  plan = planning.check(file, contents)
  var chunks = List<Envelope>()
  settings = Settings { chunk_rows: 2, patience: 100 }
  faults = worlds.made_up_faults(seed, file.nodes.keys())
  outcome = simulation.run(plan, contents, faults, settings, envelope => {
    if envelope.message is :chunk(_, _) { chunks.push(envelope) }
  })

  Trial { model, plan, outcome, chunks }
}

fn Trial.may_host(self, step: StepId, country: Country) -> Bool {
  @plan.steps[step].inputs.all(input => {
    @model.permits(@plan.name_of(input), @plan.parcels[input].shape.fields(), country)
  })
}

fn Trial.check_transfers(self) {
  for envelope in @chunks {
    :chunk(shipment, chunk) = envelope.message else panic("only chunks are kept")
    name = @plan.name_of(shipment.parcel)
    fields = chunk.contents.shape.fields()
    expect @model.permits(name, fields, envelope.to.country)
    expect @outcome.trail.transfers.any(transfer => {
      transfer.from == envelope.from
        and transfer.to == envelope.to
        and transfer.shipment == shipment
        and transfer.shape.fields() == fields
    })

    // It holds what it says that it does, and nothing more.
    rows = @model.rows(name)[chunk.offset..][..chunk.contents.rows.size]
    expect lines_of(chunk.contents) == rows.map(row => fields.map(field => row[field]).join(" "))
  }

  expect @outcome.trail.transfers.sum(transfer => transfer.offsets.size + transfer.retries)
    == @chunks.size
}

fn Trial.check_hosts(self) {
  for entry in @outcome.log {
    if entry.happening is :noted(:ran(step) | :takes_on(step)) {
      expect @may_host(step, @plan.sites[entry.node].country)
    }

    if entry.happening is :noted(:ran(step)) {
      expect not @model.has_bad_rows(@plan.steps[step].name)
    }
  }
}

fn Trial.check_ending(self) {
  homeless = List.filled_by(@plan.steps.size, step => step).filter(step => {
    if step == @plan.delivery() {
      not @may_host(step, @model.file.nodes[@model.file.report.at])
    } else {
      not @plan.sites.any(site => @may_host(step, site.country))
    }
  })

  if @outcome.ending is :failed(failure) {
    expect @model.has_bad_rows(@plan.steps[failure.step].name)
  } else if homeless.is_empty() {
    :delivered(report) = @outcome.ending else panic("the report wasn't delivered")
    fields = @model.fields(@model.file.report.from)
    expect report.shape.fields() == fields
    expect lines_of(report)
      == @model.rows(@model.file.report.from).map(row => fields.map(field => row[field]).join(" "))
  } else {
    :stalled(some(placement)) = @outcome.ending else panic("the run didn't wait")
    expect placement.waits.map(wait => wait.step) == homeless
    expect placement.waits.all(wait => not wait.limits.is_empty())
  }
}

fn checked_trial(seed: Int, slip_chance: F64 = 0.0) -> Trial {
  trial = run_trial(worlds.made_up_model(seed, slip_chance), seed)
  trial.check_transfers()
  trial.check_hosts()
  trial.check_ending()
  trial
}

test "the rules hold for any plan and faults" (seed: u32) {
  set_time_limit(120s)
  _ = checked_trial(seed)
}

test "the made-up runs reach the cases that matter" {
  set_time_limit(120s)
  outcomes = List.filled_by(400, seed => checked_trial(seed).outcome)
  crossings =
    outcomes.flat_map(outcome => outcome.trail.transfers.filter(each => each.crosses_border()))
  expect outcomes.count(outcome => outcome.ending is :delivered(report) and report.rows.size > 1)
    >= 50
  expect outcomes.count(outcome => outcome.ending is :stalled(_)) >= 50
  expect crossings.count(each => each.retries > 0) >= 50
  expect crossings.count(each => each.shipment.purpose is :checkpoint) >= 20
}

test "a plan is refused just when it's unsafe, and a join with bad rows is never finished" {
  set_time_limit(120s)
  slip_chance = 0.1
  var refusals = List<Flaw>(), problems = List<BadRows>()
  for seed in 0..500 {
    flaws = worlds.made_up_model(seed, slip_chance).flaws()
    trial = checked_trial(seed, slip_chance) catch BadInput { message } {
      refusals.push(flaws.first_where(flaw => message.contains(flaw.words)) else panic("{message}"))
      continue
    }

    expect flaws == []
    if trial.outcome.ending is :failed(failure) { problems.push(failure.problem) }
  }

  for flaw in Flaw.all { expect refusals.count(each => each == flaw) >= 10 }
  expect problems.has(:repeated_key) and problems.has(:unmatched)
}

// The harm itself, with no labels involved: change every restricted value, and a country outside
// the restriction can't tell from any rows that it's sent.
test "unless it's approved, what's sent abroad doesn't depend on a restricted field" (seed: u32) {
  set_time_limit(120s)
  var model = worlds.made_up_model(seed), rng = random.stream(seed, 2)
  restriction = copy rng.choice(model.file.restrictions) else return
  model.file.approvals.retain(approval => approval.restriction != restriction.name)

  var other = copy model
  for table_name, fields in restriction.fields {
    for field in fields {
      like = if model.is_number(table_name, field) { "amount" } else { "customer" }
      for edit row in other.tables[table_name].rows {
        row[field] = worlds.made_up_cell(edit rng, like)
      }
    }
  }

  trial = run_trial(model, seed)
  for envelope in trial.chunks.filter(
    envelope => not restriction.countries.has(envelope.to.country)
  ) {
    :chunk(shipment, chunk) = envelope.message else panic("only chunks are kept")
    name = trial.plan.name_of(shipment.parcel)
    fields = chunk.contents.shape.fields()
    expect other.rows(name).map(row => fields.map(field => row[field]))
      == model.rows(name).map(row => fields.map(field => row[field]))
  }
}
