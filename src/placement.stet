// Decides where the unfinished steps should run. There's no coordinator: each node works this out
// from its own view and does its own share. Nodes with the same view reach the same answer. While
// views differ, a step may be run twice or put off, and neither changes the report.
import ./plans { ParcelId, Plan, Shipment, StepId }
import ./sites { NodeId }
import ./views { View, Wait }

pub data Run { step: StepId, host: NodeId }
pub data Fetch { shipment: Shipment, from: NodeId, to: NodeId }

pub data Placement {
  runs: List<Run> = [],
  fetches: List<Fetch> = [],  // Only those whose sender has the parcel already.
  waits: List<Wait> = [],
}

// Estimated traffic. These are floats because a step that's read twice is costed twice, which can
// double the estimate at every level of a plan.
data Cost { failing_links: F64 = 0.0, border_cells: F64 = 0.0, cells: F64 = 0.0 }

fn Cost.plus(self, other: Cost) -> Cost {
  Cost {
    failing_links: @failing_links + other.failing_links,
    border_cells: @border_cells + other.border_cells,
    cells: @cells + other.cells,
  }
}

// A failing link is avoided at any price, but it's still tried if there's no other way.
fn Cost.rank(self) -> (F64, F64, F64) { (@failing_links, @border_cells, @cells) }

type Source = held | made | sent(from: NodeId)

// The cheapest way for one node to come by a parcel.
data Route { cost: Cost, source: Source }

// `routes[parcel][node]` is none if there's no way to get the parcel there.
type Estimator { plan: read Plan, view: read View, routes: Map<ParcelId, List<Route?>> = Map() }
  claim every parcel, routes in @routes { have_fit_makers(@plan, @view, parcel, routes) }

spec fn have_fit_makers(plan: Plan, view: View, parcel: ParcelId, routes: [Route?]) -> Bool {
  every node, route in routes {
    if route is some(found) and found.source is :made {
      parcel < plan.parcels.size and view.is_fit_host(plan, node, plan.parcels[parcel].step)
    }
  }
}

spec fn are_from_holders(plan: Plan, view: View, fetches: [Fetch]) -> Bool {
  every fetch in fetches { view.is_holder(plan, fetch.from, fetch.shipment.parcel) }
}

// Goes through the steps in order, since the routes of a result depend on those of its inputs.
fn Estimator.new(plan: Plan, view: View) -> Estimator {
  var estimator = Estimator { plan, view }
  for step in 0..plan.steps.size {
    for id, parcel in plan.parcels {
      if parcel.step == step { estimator.routes[id] = estimator.best_routes(id) }
    }
  }

  estimator
}

// Returns the least traffic that brings all of a step's inputs to this host.
fn Estimator.run_cost(self, step: StepId, host: NodeId) -> Cost? {
  if not @view.can_host(@plan, host, step) { return none }
  var cost = Cost {}
  for input in @plan.steps[step].inputs { cost = cost.plus((try @routes[input][host]).cost) }
  cost
}

fn Estimator.best_host(self, step: StepId) -> NodeId? {
  claim if result is some(host) { @view.is_fit_host(@plan, host, step) }

  offers = @plan.node_ids().filter_map(node => (node, try @run_cost(step, node)))
  offers.min_by(((_, cost)) => cost.rank())?.0
}

// Starts from the nodes that have the parcel or can make it, and tries each link until none gives
// a cheaper route. So a parcel may go around a failing link, through nodes that may hold it.
fn Estimator.best_routes(self, parcel: ParcelId) -> List<Route?> {
  claim have_fit_makers(@plan, @view, parcel, result)

  var routes = @plan.node_ids().map(node => {
    if @view.holds(@plan, node, parcel) { return some(Route { cost: Cost {}, source: :held }) }
    Route { cost: try @run_cost(@plan.parcels[parcel].step, node), source: :made }
  })

  keepers = @view.keepers(@plan, parcel)
  var has_improved = true
  while has_improved {
    has_improved = false
    for from in keepers {
      so_far = routes[from]?.cost else continue
      for to in keepers {
        cost = so_far.plus(@sending_cost(parcel, from, to))
        if routes[to] is some(best) and best.cost.rank() <= cost.rank() { continue }
        routes[to] = Route { cost, source: :sent(from) }
        has_improved = true
      }
    }
  }

  routes
}

fn Estimator.sending_cost(self, parcel: ParcelId, from: NodeId, to: NodeId) -> Cost {
  if from == to { return Cost {} }

  cells = F64(@plan.parcels[parcel].estimated_cells + 1)  // An empty parcel still takes a message.
  crosses_border = @plan.sites[from].country != @plan.sites[to].country
  Cost {
    failing_links: if @view.is_failing(from, to) { 1.0 } else { 0.0 },
    border_cells: if crosses_border { cells } else { 0.0 },
    cells,
  }
}

// A result that only one live node has is copied to the cheapest other node that may hold it. If
// there's none, it goes without.
fn Estimator.checkpoint_of(self, parcel: ParcelId) -> Fetch? {
  claim if result is some(fetch) { @view.is_holder(@plan, fetch.from, fetch.shipment.parcel) }

  [holder] = @view.holders(@plan, parcel) else return none
  others = @view.keepers(@plan, parcel).filter(node => node != holder)
  keeper = try others.min_by(node => @sending_cost(parcel, holder, node).rank())
  Fetch { shipment: Shipment { parcel, purpose: :checkpoint }, from: holder, to: keeper }
}

// Follows a parcel's route back from a host, adding any transfer that can start now. Returns the
// node where the route begins, if that node has yet to make the parcel.
fn Estimator.supply(self, parcel: ParcelId, host: NodeId, edit fetches: List<Fetch>) -> NodeId? {
  claim if result is some(maker) { @view.is_fit_host(@plan, maker, @plan.parcels[parcel].step) }
  claim if are_from_holders(@plan, @view, old fetches) { are_from_holders(@plan, @view, fetches) }

  var to = host
  loop {
    route = @routes[parcel][to] else panic("a host has a route for each input")
    :sent(from) = route.source else return if route.source is :made { to } else { none }
    if @view.holds(@plan, from, parcel) {
      shipment = Shipment { parcel, purpose: if to == host { :input } else { :relay } }
      add_fetch(edit fetches, Fetch { shipment, from, to })
    }

    to = from
  }
}

// One copy serves every purpose that a node has for a parcel.
fn add_fetch(edit fetches: List<Fetch>, fetch: Fetch) {
  if not fetches.any(
    each => each.shipment.parcel == fetch.shipment.parcel and each.to == fetch.to
  ) {
    fetches.push(fetch)
  }
}

// Works back from the report. If a step can't run, the steps that it reads are placed on their own,
// so that an outage holds up only what depends on it.
pub fn place(plan: Plan, view: View) -> Placement {
  // A step is only ever given to a node that's thought to be alive, and may see all of its inputs.
  claim every run in result.runs { view.is_fit_host(plan, run.host, run.step) }

  // A request shows a parcel's size, so it's only sent to a node that says that it has the parcel.
  claim are_from_holders(plan, view, result.fetches)

  // No step that the report needs is left with no host and no word of why.
  claim view.is_explained_by(plan, result.waits)

  estimator = Estimator.new(plan, view)
  var runs = List<Run>(), fetches = List<Fetch>()
  var wanted_anywhere = Set.of([plan.delivery()])
  for id, step in reverse plan.steps {
    invariant every each in runs { view.is_fit_host(plan, each.host, each.step) }
    invariant are_from_holders(plan, view, fetches)

    if wanted_anywhere.has(id) and not runs.any(run => run.step == id) {
      if estimator.best_host(id) is some(host) {
        runs.push(Run { step: id, host })
      } else {
        for input in step.inputs {
          if view.holders(plan, input).is_empty() { wanted_anywhere.add(plan.parcels[input].step) }
        }
      }
    }

    for run in runs.filter(run => run.step == id) {
      for input in step.inputs {
        maker = estimator.supply(input, run.host, edit fetches) else continue
        runs.push_unique(Run { step: plan.parcels[input].step, host: maker })
      }
    }
  }

  for step in plan.steps.filter(step => step.is_checkpointed) {
    if estimator.checkpoint_of(step.output) is some(fetch) { add_fetch(edit fetches, fetch) }
  }

  waits = view.waits(plan, placed: runs.map(run => run.step))
  Placement { runs: runs.sorted_by(run => run.step), fetches, waits }
}
