// Decides where the unfinished steps should run. There's no coordinator: each node works this out
// from its own view and does its own share. Nodes with the same view reach the same answer. While
// views differ, a step may be run twice or put off, and neither changes the report.
import ./atlases { Atlas }
import ./plans { ParcelId, Plan, Shipment, StepId }
import ./routes { Cost, Links, Route }
import ./sites { NodeId }
import ./views { View, Wait }

pub data Run { step: StepId, host: NodeId }
pub data Fetch { shipment: Shipment, from: NodeId, to: NodeId }

pub data Placement {
  runs: List<Run> = [],
  fetches: List<Fetch> = [],  // Only those whose sender has the parcel already.
  waits: List<Wait> = [],
}

// `routes[parcel][node]` is none if there's no way to get the parcel there.
type Estimator {
  atlas: read Atlas,
  view: read View,
  links: Links,
  holders: List<List<NodeId>>,
  routes: List<List<Route?>>,
}
  claim every parcel, routes in @routes {
    have_fit_makers(@atlas.plan.value, @view, parcel, routes)
  }
  claim @view.are_holders(@atlas.plan.value, @holders)

spec fn have_fit_makers(plan: Plan, view: View, parcel: ParcelId, routes: [Route?]) -> Bool {
  every node, route in routes {
    if route is some(found) and found.source is :made {
      parcel < plan.parcels.size and view.is_fit_host(plan, node, plan.parcels[parcel].step)
    }
  }
}

spec fn are_from_holders(plan: Plan, view: View, fetches: [Fetch]) -> Bool {
  every fetch in fetches { view.is_holder(plan, fetch.from, fetch.shipment.parcel) }
}

// Goes through the steps in order, since the routes of a result depend on those of its inputs.
fn Estimator.new(atlas: Atlas, view: View) -> Estimator {
  plan = atlas.plan.value
  var estimator = Estimator {
    atlas,
    view,
    links: Links.new(plan, view),
    holders: view.holders(atlas),
    routes: List.filled(plan.parcels.size, List<Route?>()),
  }

  for parcels in atlas.parcel_ids_by_step {
    for parcel in parcels { estimator.routes[parcel] = estimator.best_routes(parcel) }
  }

  estimator
}

// Returns the least traffic that brings all of a step's inputs to this host, if it's alive.
fn Estimator.run_cost(self, inputs: [ParcelId], host: NodeId) -> Cost? {
  if not @view.is_live(host) { return none }
  var cost = Cost {}
  for input in inputs { cost = cost.plus((try @routes[input][host]).cost) }
  cost
}

fn Estimator.best_host(self, step: StepId) -> NodeId? {
  claim if result is some(host) { @view.is_fit_host(@atlas.plan.value, host, step) }

  offers = @atlas.hostings[step].hosts.filter_map(
    node => (node, try @run_cost(@atlas.plan.steps[step].inputs, node))
  )
  offers.min_by(((_, cost)) => cost)?.0
}

fn Estimator.best_routes(self, parcel: ParcelId) -> List<Route?> {
  claim have_fit_makers(@atlas.plan.value, @view, parcel, result)

  var routes = List<Route?>.filled(@atlas.plan.sites.size, none)
  step = @atlas.plan.parcels[parcel].step
  inputs = @atlas.plan.steps[step].inputs[..]
  for host in @atlas.hostings[step].hosts {
    cost = @run_cost(inputs, host) else continue
    routes[host] = Route { cost, source: :made }
  }

  for holder in @holders[parcel] { routes[holder] = Route { cost: Cost {}, source: :held } }
  @links.spread(@atlas.plan.parcels[parcel], @atlas.may_keep[parcel], edit routes)
  routes
}

// A result that only one live node has is copied to the cheapest other node that may hold it. If
// there's none, it goes without.
fn Estimator.checkpoint_of(self, parcel: ParcelId) -> Fetch? {
  claim if result is some(fetch) {
    @view.is_holder(@atlas.plan.value, fetch.from, fetch.shipment.parcel)
  }

  [holder] = @holders[parcel] else return none
  others = @atlas.plan.node_ids()
    .filter(node => node != holder and @view.is_live(node) and @atlas.may_keep[parcel][node])
  keeper = try others.min_by(node => @links.sending_cost(@atlas.plan.parcels[parcel], holder, node))
  Fetch { shipment: Shipment { parcel, purpose: :checkpoint }, from: holder, to: keeper }
}

// Follows a parcel's route back from a host, adding any transfer that can start now. Returns the
// node where the route begins, if that node has yet to make the parcel.
fn Estimator.supply(self, parcel: ParcelId, host: NodeId, edit fetches: List<Fetch>) -> NodeId? {
  claim if result is some(maker) {
    @view.is_fit_host(@atlas.plan.value, maker, @atlas.plan.parcels[parcel].step)
  }

  claim if are_from_holders(@atlas.plan.value, @view, old fetches) {
    are_from_holders(@atlas.plan.value, @view, fetches)
  }

  var to = host
  loop {
    route = @routes[parcel][to] else panic("a host has a route for each input")
    :sent(from) = route.source else return if route.source is :made { to } else { none }
    if @view.holds(@atlas.plan.value, from, parcel) {
      shipment = Shipment { parcel, purpose: if to == host { :input } else { :relay } }
      add_fetch(edit fetches, Fetch { shipment, from, to })
    }

    to = from
  }
}

// One copy serves every purpose that a node has for a parcel.
fn add_fetch(edit fetches: List<Fetch>, fetch: Fetch) {
  if not fetches.any(
    each => each.shipment.parcel == fetch.shipment.parcel and each.to == fetch.to
  ) {
    fetches.push(fetch)
  }
}

// Works back from the report. If a step can't run, the steps that it reads are placed on their own,
// so that an outage holds up only what depends on it.
pub fn place(atlas: Atlas, view: View) -> Placement {
  // A step is only ever given to a node that's thought to be alive, and may see all of its inputs.
  claim every run in result.runs { view.is_fit_host(atlas.plan.value, run.host, run.step) }

  // A request shows a parcel's size, so it's only sent to a node that says that it has the parcel.
  claim are_from_holders(atlas.plan.value, view, result.fetches)

  // No step that the report needs is left with no host and no word of why.
  claim view.is_explained_by(atlas.plan.value, result.waits)

  plan = atlas.plan.value
  estimator = Estimator.new(atlas, view)
  var hosts = List.filled(plan.steps.size, List<NodeId>())  // Those chosen for each step.
  var runs = List<Run>(), fetches = List<Fetch>()
  var wanted_anywhere = Set.of([plan.delivery()])
  for id, step in reverse plan.steps {
    invariant every each in runs { view.is_fit_host(plan, each.host, each.step) }
    invariant every at, chosen in hosts {
      every host in chosen { view.is_fit_host(plan, host, at) }
    }

    invariant are_from_holders(plan, view, fetches)

    if hosts[id].is_empty() and wanted_anywhere.has(id) {
      if estimator.best_host(id) is some(host) {
        hosts[id].push(host)
      } else {
        for input in step.inputs {
          if estimator.holders[input].is_empty() { wanted_anywhere.add(plan.parcels[input].step) }
        }
      }
    }

    for host in replace(edit hosts[id], []) {
      runs.push(Run { step: id, host })
      for input in step.inputs {
        maker = estimator.supply(input, host, edit fetches) else continue
        hosts[plan.parcels[input].step].push_unique(maker)
      }
    }
  }

  for step in plan.steps {
    if step.is_checkpointed and estimator.checkpoint_of(step.output) is some(fetch) {
      add_fetch(edit fetches, fetch)
    }
  }

  runs.sort_by_int(run => run.step)
  Placement { runs, fetches, waits: view.waits(atlas) }
}
