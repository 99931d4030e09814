import random
import ./plain_placement
import ./small { berlin, munich, paris, tokyo }
import ./trials
import ./views { Status }
import ./worlds

// A view in which these nodes are alive, with their tables and the results in `finished`.
fn view_of(plan: Plan, live: [NodeId], finished: [(NodeId, Str)] = []) -> View {
  statuses = plan.node_ids().map(node => {
    if not live.has(node) { return none }
    results =
      plan.steps.filter(step => finished.any(((host, name)) => host == node and name == step.name))
    some(Frozen.of(Status {
      holds: Set.of(plan.tables_at(node) + results.map(step => step.output)),
    }))
  })

  View { statuses }
}

fn runs_in(plan: Plan, view: View) -> Text {
  place(Atlas.new(plan), view).runs
    .map(run => "{plan.steps[run.step].name}@{plan.sites[run.host].name}")
    .join(" ")
}

fn waits_in(plan: Plan, view: View) -> List<Text> {
  place(Atlas.new(plan), view).waits.map(wait => {
    restrictions = wait.hosting.limits.map(limit => limit.restriction)
    "{plan.steps[wait.step].name} {restrictions.join(" ")} {wait.hosting.hosts}"
  })
}

const everyone: List<NodeId> = [tokyo, berlin, munich, paris]

test "steps run beside the large table, and the small one travels" {
  plan = small.plan()
  view = view_of(plan, everyone)
  expect runs_in(plan, view) == "paid@berlin sorted@berlin by_unit@berlin report@tokyo"
  expect place(Atlas.new(plan), view).fetches
      .map(fetch => (plan.name_of(fetch.shipment.parcel), fetch.from, fetch.to))
    == [("products", tokyo, berlin)]
  expect waits_in(plan, view) == []
}

test "a step isn't run again while a live node has its result" {
  plan = small.plan()
  expect runs_in(plan, view_of(plan, [tokyo, munich], [(munich, "paid")]))
    == "sorted@munich by_unit@munich report@tokyo"
  expect runs_in(plan, view_of(plan, [tokyo, paris], [(paris, "by_unit")])) == "report@tokyo"
}

test "a step with no permitted live host waits, and names the restriction" {
  plan = small.plan()
  view = view_of(plan, [tokyo])
  expect runs_in(plan, view) == ""
  expect waits_in(plan, view) == [
    "sales  [1]",
    "paid prices [1, 2, 3]",
    "sorted prices [1, 2, 3]",
    "by_unit prices [1, 2, 3]",
  ]
}

test "the steps that an outage doesn't touch go ahead" {
  plan = small.plan()
  view = view_of(plan, [berlin, munich, paris])
  expect runs_in(plan, view) == "paid@berlin"
  expect waits_in(plan, view) == ["products  [0]", "report  [0]"]
}

test "a total that isn't approved is worked out, but the report waits" {
  plan = small.plan(small.edited(`"to": ["JP"]`, `"to": ["US"]`))
  view = view_of(plan, everyone)
  expect runs_in(plan, view) == "paid@berlin sorted@berlin by_unit@berlin"
  expect waits_in(plan, view) == ["report prices []"]
}

// Some nodes are down, and the others have their tables and some results that they're permitted.
fn made_up_view(plan: Plan, seed: Int, doubt_chance: F64 = 0.5) -> View {
  var rng = random.stream(seed, 3)
  statuses = plan.sites.map(site => {
    if rng.chance(0.25) { return none }
    var holds = Set.of(plan.tables_at(site.id))
    for id, parcel in plan.parcels {
      if parcel.step != plan.delivery()
          and parcel.shape.permits(site.country)
          and rng.chance(0.05) {
        holds.add(id)
      }
    }

    some(Frozen.of(Status {
      holds,
      doubts: Set.of(plan.node_ids().filter(_ => rng.chance(doubt_chance))),
    }))
  })

  View { statuses }
}

test "a needed step is placed unless it waits, or lacks an input that isn't placed" (seed: u32) {
  set_time_limit(120s)
  plan = trials.plan_of(worlds.made_up_model(seed))
  view = made_up_view(plan, seed)
  placement = place(Atlas.new(plan), view)
  placed = placement.runs.map(run => run.step)
  expect placed.has(plan.delivery()) == placement.waits.is_empty()

  var needed = Set.of([plan.delivery()])
  for id, step in reverse plan.steps {
    if not needed.has(id) { continue }
    makers = step.inputs
      .filter(input => plain_placement.holders(plan, view, input).is_empty())
      .map(input => plan.parcels[input].step)
    needed.extend(makers)
    is_waiting = placement.waits.any(wait => wait.step == id)
    expect placed.has(id) == (not is_waiting and makers.all(maker => placed.has(maker)))
  }
}

test "placement makes the same choices as trying every link" {
  set_time_limit(120s)
  var relays = 0
  for seed in 0..600 {
    var model = worlds.made_up_model(seed)
    worlds.add_branches(seed, edit model)
    var plan = trials.plan_of(model)

    // Costs this large are rounded, which makes more ties.
    if seed % 5 == 0 {
      plan.parcels[seed % plan.parcels.size].estimated_cells = 1 << 56
    }

    atlas = Atlas.new(plan)
    for doubt_chance in [0.0, 0.05, 0.3, 0.7] {
      view = made_up_view(plan, seed, doubt_chance)
      placement = place(atlas, view)
      expect placement == plain_placement.place(plan, view)
      relays += placement.fetches.count(fetch => fetch.shipment.purpose is :relay)
    }
  }

  expect relays >= 50
}
