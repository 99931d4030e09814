// Tries the rules in NOTES.md on made-up plans and faults, with the model as the judge.
import random
import ./datasets { BadRows }
import ./model { Flaw, Model, picked_names }
import ./model_hosts { Part, can_finish, permitted_hosts }
import ./placement { Placement }
import ./plan_file { BadInput, RestrictionEntry }
import ./plans { ParcelId, StepId }
import ./samples { lines_of }
import ./trials { Trial }
import ./worlds

fn check_plan(trial: Trial) {
  plan = trial.plan
  expect plan.steps.map(step => step.name) == model_hosts.step_names(trial.model)
  for step in plan.steps {
    parts = step.inputs.map(input => {
      Part { name: plan.name_of(input), fields: plan.parcels[input].shape.fields().sorted() }
    })

    expect parts == model_hosts.parts_read(trial.model, step.name)
  }
}

fn check_transfers(trial: Trial) {
  transfers = trial.outcome.trail.transfers
  for sent in trial.chunks {
    name = trial.plan.name_of(sent.shipment.parcel)
    fields = sent.chunk.contents.shape.fields()
    expect trial.model.permits(name, fields, trial.country_of(sent.to))
    expect transfers.any(transfer => {
      transfer.from.name == sent.from
        and transfer.to.name == sent.to
        and transfer.shipment == sent.shipment
        and transfer.shape.fields() == fields
    })

    // It holds what it says that it does, and nothing more.
    rows = trial.model.cells(name, fields)[sent.chunk.offset..][..sent.chunk.contents.rows.size]
    expect lines_of(sent.chunk.contents) == rows.map(cells => cells.join(" "))
  }

  expect transfers.sum(transfer => transfer.offsets.size + transfer.retries) == trial.chunks.size
}

fn check_hosts(trial: Trial) {
  for entry in trial.outcome.log {
    :noted(:ran(step) | :takes_on(step)) = entry.happening else continue
    name = trial.plan.steps[step].name
    expect permitted_hosts(trial.model, name).has(trial.plan.sites[entry.node].name)
    if entry.happening is :noted(:ran(_)) { expect not trial.model.has_bad_rows(name) }
  }
}

fn check_ending(trial: Trial) {
  model = trial.model
  match trial.outcome.ending {
    :delivered(report) => {
      fields = model.fields(model.file.report.from)
      expect report.shape.fields() == fields
      expect lines_of(report)
        == model.cells(model.file.report.from, fields).map(cells => cells.join(" "))
      expect model_hosts.step_names(model).all(name => not permitted_hosts(model, name).is_empty())
    }
    :failed(failure) => {
      name = trial.plan.steps[failure.step].name
      expect model.has_bad_rows(name)
      if model.first_missing_value(name) is some(reason) {
        expect failure.problem.message() == reason
      }
    }
    :stalled(placement) => {
      expect not can_finish(model, trial.faults)
      expect (placement is none) == model_hosts.lasting_nodes(model, trial.faults).is_empty()
      if placement is some(last) { check_waits(trial, last) }
    }
  }
}

// Whether the node last said that it had this parcel. A node on its own has nobody to tell.
fn holds(trial: Trial, node: Text, parcel: ParcelId) -> Bool {
  gossip = trial.last_gossip.get(node) else return false
  id = trial.model.file.nodes.keys().find(node) else panic("no such node")
  status = gossip.value[id]?.status else panic("a node passes on its own heartbeat")
  status.holds.has(parcel) or status.holds.has(trial.plan.whole(parcel))
}

fn waiting_among(trial: Trial, live: [Text]) -> List<Text> {
  model_hosts.waiting_steps(trial.model, live, (name, at) => {
    step = trial.plan.steps.first_where(step => step.name == name) else panic("no such step")
    live.any(node => holds(trial, node, step.inputs[at]))
  })
}

// The steps that wait are those with no host among the nodes that the speaker is linked to. Only if
// six heartbeats in a row were lost may it overlook one of those nodes.
fn check_waits(trial: Trial, placement: Placement) {
  lasting = model_hosts.lasting_nodes(trial.model, trial.faults)
  speaker = if lasting.has(trial.model.file.report.at) {
    trial.model.file.report.at
  } else {
    lasting[0]
  }

  linked = model_hosts.linked([speaker], lasting, trial.faults)
  heard = linked.filter(node => {
    id = trial.model.file.nodes.keys().find(node) else panic("no such node")
    node == speaker
      or (trial.last_gossip[speaker].value[id] is some(heartbeat)
        and trial.outcome.ended - heartbeat.tick <= 6 * trial.faults.max_delay)
  })

  waiting = placement.waits.map(wait => trial.plan.steps[wait.step].name)
  fewest = waiting_among(trial, linked)
  most = waiting_among(trial, heard)
  expect waiting == most.filter(name => waiting.has(name))
  expect fewest.all(name => waiting.has(name))
  for wait in placement.waits {
    name = trial.plan.steps[wait.step].name
    permitted = permitted_hosts(trial.model, name)
    expect wait.hosting.limits.is_empty()
      == (permitted == model_hosts.candidates(trial.model, name))
    expect wait.hosting.hosts.map(node => trial.plan.sites[node].name) == permitted
  }
}

fn check_trial(trial: Trial) {
  check_plan(trial)
  check_transfers(trial)
  check_hosts(trial)
  check_ending(trial)
}

fn checked_trial(seed: Int, slip_chance: F64 = 0.0) -> Trial {
  model = worlds.made_up_model(seed, slip_chance)
  trial = trials.run(model, worlds.made_up_faults(seed, model))
  check_trial(trial)
  trial
}

test "the rules hold for any plan and faults" (seed: u32) {
  set_time_limit(120s)
  _ = checked_trial(seed)
}

// The patience covers noticing a cut, and news that crosses the network and comes back. It doesn't
// grow with the number of cuts, or with how long they lasted.
test "a report that the lasting links can carry is finished with little patience" {
  set_time_limit(120s)
  var relayed_reports = 0
  for seed in 0..150 {
    var model = worlds.made_up_model(seed)
    worlds.add_branches(seed, edit model)
    trial = trials.run(model, worlds.made_up_breakdown(seed, model), patience: 30)
    check_trial(trial)
    is_relayed = trial.chunks.any(sent => sent.shipment.purpose is :relay)
    if is_relayed and trial.outcome.ending is :delivered(_) { relayed_reports += 1 }
  }

  expect relayed_reports >= 20
}

fn is_calculation(trial: Trial, step: StepId) -> Bool {
  trial.plan.steps[step].action is :calculate(_)
}

fn has_pick(model: Model, name: Str, fields: [Text]) -> Bool {
  model.step(name) is some(:total(total)) and picked_names(total).any(field => fields.has(field))
}

test "the made-up runs reach the cases that matter" {
  set_time_limit(120s)
  checked = List.filled_by(600, seed => checked_trial(seed))
  outcomes = checked.map(trial => trial.outcome)
  crossings =
    outcomes.flat_map(outcome => outcome.trail.transfers.filter(each => each.crosses_border()))
  expect outcomes.count(outcome => outcome.ending is :delivered(report) and report.rows.size > 1)
    >= 50
  expect outcomes.count(outcome => outcome.ending is :stalled(_)) >= 50
  expect crossings.count(each => each.retries > 0) >= 50
  expect crossings.count(each => each.shipment.purpose is :checkpoint) >= 20
  expect crossings.count(each => each.shipment.purpose is :relay) >= 20

  // A calculation's own result crosses a border, or has to wait for a host.
  expect checked.count(trial => trial.outcome.trail.transfers.any(each => {
    each.crosses_border() and is_calculation(trial, trial.plan.parcels[each.shipment.parcel].step)
  })) >= 50

  expect checked.count(trial => {
    trial.outcome.ending is :stalled(some(placement))
      and placement.waits.any(wait => is_calculation(trial, wait.step))
  }) >= 10

  // A lowest or highest value crosses a border, or is in the report.
  expect checked.count(trial => trial.outcome.trail.transfers.any(each => {
    name = trial.plan.name_of(each.shipment.parcel)
    each.crosses_border() and has_pick(trial.model, name, each.shape.fields())
  })) >= 50

  expect checked.count(trial => {
    trial.outcome.ending is :delivered(report)
      and report.rows.size > 0
      and has_pick(trial.model, trial.model.file.report.from, report.shape.fields())
  }) >= 30

  // A step waits because its permitted nodes are down, and a report is made despite a lasting
  // fault.
  expect outcomes.count(outcome => {
    outcome.ending is :stalled(some(placement))
      and placement.waits.any(
        wait => not wait.hosting.limits.is_empty() and not wait.hosting.hosts.is_empty()
      )
  }) >= 10

  finished = checked.filter(trial => trial.outcome.ending is :delivered(_))
  expect finished.count(trial => trial.faults.outages.any(outage => outage.until is none)) >= 10
  expect finished.count(trial => trial.faults.cuts.any(cut => cut.until is none)) >= 10
}

test "a plan is refused just when it's unsafe, and a step with bad rows is never finished" {
  set_time_limit(120s)
  slip_chance = 0.1
  var refusals = List<Flaw>(), problems = List<BadRows>()
  for seed in 0..500 {
    flaws = worlds.made_up_model(seed, slip_chance).flaws()
    trial = checked_trial(seed, slip_chance) catch BadInput { message } {
      refusals.push(flaws.first_where(flaw => message.contains(flaw.words)) else panic("{message}"))
      continue
    }

    expect flaws == []
    if trial.outcome.ending is :failed(failure) { problems.push(failure.problem) }
  }

  for flaw in Flaw.all { expect refusals.count(each => each == flaw) >= 10 }
  expect problems.has(:repeated_key) and problems.has(:unmatched)
  expect problems.any(problem => problem is :no_rows(_))
  expect problems.any(problem => problem is :no_value(_, :divides_by_zero))
  expect problems.any(problem => problem is :no_value(_, :too_large))
}

// The harm itself, with no labels involved: change every restricted value, and a country outside
// the restriction can't tell from any rows that it's sent.
test "unless it's approved, what's sent abroad doesn't depend on a restricted field" (seed: u32) {
  set_time_limit(120s)
  var model = worlds.made_up_model(seed), rng = random.stream(seed, 2)
  restriction = copy rng.choice(model.file.restrictions) else return
  model.file.approvals.retain(approval => approval.restriction != restriction.name)

  var other = copy model
  for table_name, fields in restriction.fields {
    for field in fields {
      like = if model.is_number(table_name, field) { "amount" } else { "customer" }
      for edit row in other.tables[table_name].rows {
        row[field] = worlds.made_up_cell(edit rng, like)
      }
    }
  }

  trial = trials.run(model, worlds.made_up_faults(seed, model))
  for sent in trial.chunks.filter(
    sent => not restriction.countries.has(trial.country_of(sent.to))
  ) {
    name = trial.plan.name_of(sent.shipment.parcel)
    fields = sent.chunk.contents.shape.fields()
    expect other.cells(name, fields) == model.cells(name, fields)
  }
}

// Whether an approval would send a marked text where its restriction doesn't permit, if it covered
// all of its total.
fn tempts_leak(model: Model, restriction: RestrictionEntry, mark: Str) -> Bool {
  model.file.approvals.any(approval => {
    approval.restriction == restriction.name
      and not approval.to.all(country => restriction.countries.has(country))
      and model.rows(approval.total).any(row => row.any((_, cell) => cell.starts_with(mark)))
  })
}

// The harm again. Text can't be summed, so any that's found abroad is a source row's own.
test "whatever is approved, a restricted text is never sent or delivered abroad" {
  set_time_limit(120s)
  mark = "secret "
  var tempting_plans = 0
  for seed in 0..3000 {
    var model = worlds.made_up_model(seed), rng = random.stream(seed, 7)
    restriction = copy rng.choice(model.file.restrictions) else continue
    for table_name, fields in restriction.fields {
      for field in fields.filter(field => not model.is_number(table_name, field)) {
        for edit row in model.tables[table_name].rows { row[field] = mark + row[field] }
      }
    }

    if not tempts_leak(model, restriction, mark) { continue }
    tempting_plans += 1
    trial = trials.run(model, worlds.made_up_faults(seed, model))
    var received = trial.chunks.map(sent => (sent.to, lines_of(sent.chunk.contents)))
    if trial.outcome.ending is :delivered(report) {
      received.push((model.file.report.at, lines_of(report)))
    }

    for (node, lines) in received {
      expect restriction.countries.has(trial.country_of(node))
        or not lines.any(line => line.contains(mark))
    }
  }

  expect tempting_plans >= 30
}
