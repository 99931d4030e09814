// A slow and plain placement, which tries every link for every parcel. A run's hosts, ticks and
// trail follow from its choices, so the real one has to make just the same ones, even in a tie.
import ./atlases { Hosting }
import ./placement { Fetch, Placement, Run }
import ./plans { ParcelId, Plan, Shipment, StepId }
import ./sites { NodeId }
import ./views { View, Wait }

// Failing links, cells that cross a border, and all cells.
type Cost = (F64, F64, F64)

const free: Cost = (0.0, 0.0, 0.0)

fn plus(one: Cost, other: Cost) -> Cost { (one.0 + other.0, one.1 + other.1, one.2 + other.2) }

data Route { cost: Cost, sender: NodeId? = none }

type Placer { plan: read Plan, view: read View, routes: Map<ParcelId, List<Route?>> = Map() }

pub fn holders(plan: Plan, view: View, parcel: ParcelId) -> List<NodeId> {
  plan.node_ids().filter(node => view.holds(plan, node, parcel))
}

fn Placer.may_keep(self, node: NodeId, parcel: ParcelId) -> Bool {
  @plan.parcels[parcel].shape.permits(@plan.sites[node].country)
}

fn Placer.keepers(self, parcel: ParcelId) -> List<NodeId> {
  @plan.node_ids().filter(node => @view.is_live(node) and @may_keep(node, parcel))
}

fn Placer.candidates(self, step: StepId) -> List<NodeId> {
  @plan.node_ids().filter(node => match @plan.steps[step].action {
    :source(at) => at.has(node)
    :deliver(to) => node == to
    else => true
  })
}

fn Placer.hosts(self, step: StepId) -> List<NodeId> {
  @candidates(step).filter(node => @plan.steps[step].inputs.all(input => @may_keep(node, input)))
}

fn Placer.doubts(self, receiver: NodeId, sender: NodeId) -> Bool {
  @view.statuses[receiver] is some(status) and status.doubts.has(sender)
}

fn Placer.sending_cost(self, parcel: ParcelId, from: NodeId, to: NodeId) -> Cost {
  cells = F64(@plan.parcels[parcel].estimated_cells + 1)
  is_failing = @doubts(from, to) or @doubts(to, from)
  is_abroad = @plan.sites[from].country != @plan.sites[to].country
  (if is_failing { 1.0 } else { 0.0 }, if is_abroad { cells } else { 0.0 }, cells)
}

fn Placer.run_cost(self, step: StepId, host: NodeId) -> Cost? {
  if not (@view.is_live(host) and @hosts(step).has(host)) { return none }
  var cost = free
  for input in @plan.steps[step].inputs { cost = plus(cost, (try @routes[input][host]).cost) }
  cost
}

fn Placer.best_routes(self, parcel: ParcelId) -> List<Route?> {
  var routes = @plan.node_ids().map(node => {
    if @view.holds(@plan, node, parcel) { return some(Route { cost: free }) }
    Route { cost: try @run_cost(@plan.parcels[parcel].step, node) }
  })

  keepers = @keepers(parcel)
  loop {
    earlier = copy routes
    for from in keepers {
      so_far = routes[from]?.cost else continue
      for to in keepers {
        cost = plus(so_far, @sending_cost(parcel, from, to))
        if routes[to] is not some(best) or cost < best.cost {
          routes[to] = Route { cost, sender: from }
        }
      }
    }

    if routes == earlier { return routes }
  }
}

fn Placer.best_host(self, step: StepId) -> NodeId? {
  offers = @plan.node_ids().filter_map(node => (node, try @run_cost(step, node)))
  offers.min_by(offer => offer.1)?.0
}

fn add_fetch(edit placed: Placement, fetch: Fetch) {
  parcel = fetch.shipment.parcel
  if placed.fetches.any(each => each.shipment.parcel == parcel and each.to == fetch.to) { return }
  placed.fetches.push(fetch)
}

fn Placer.supply(self, parcel: ParcelId, host: NodeId, edit placed: Placement) {
  var to = host
  while @routes[parcel][to] is some(route) and route.sender is some(from) {
    if @view.holds(@plan, from, parcel) {
      shipment = Shipment { parcel, purpose: if to == host { :input } else { :relay } }
      add_fetch(edit placed, Fetch { shipment, from, to })
    }

    to = from
  }

  if not @view.holds(@plan, to, parcel) {
    placed.runs.push_unique(Run { step: @plan.parcels[parcel].step, host: to })
  }
}

fn Placer.unheld_steps(self, reader: StepId) -> List<StepId> {
  @plan.steps[reader].inputs
    .filter(input => holders(@plan, @view, input).is_empty())
    .map(input => @plan.parcels[input].step)
}

fn Placer.waits(self) -> List<Wait> {
  var waits = List<Wait>(), needed = Set.of([@plan.delivery()])
  for step in reverse 0..@plan.steps.size {
    if not needed.has(step) { continue }
    needed.extend(@unheld_steps(step))
    if @hosts(step).any(node => @view.is_live(node)) { continue }

    countries = @candidates(step).map(node => @plan.sites[node].country)
    limits =
      @plan.input_label(step).limits.filter(limit => not countries.all(each => limit.permits(each)))
    waits.insert(0, Wait { step, hosting: Hosting { limits, hosts: @hosts(step) } })
  }

  waits
}

pub fn place(plan: Plan, view: View) -> Placement {
  var placer = Placer { plan, view }
  for step in 0..plan.steps.size {
    for id, parcel in plan.parcels {
      if parcel.step == step { placer.routes[id] = placer.best_routes(id) }
    }
  }

  var placed = Placement { waits: placer.waits() }, wanted_anywhere = Set.of([plan.delivery()])
  for id, step in reverse plan.steps {
    if wanted_anywhere.has(id) and not placed.runs.any(run => run.step == id) {
      match placer.best_host(id) {
        some(host) => placed.runs.push(Run { step: id, host })
        none => wanted_anywhere.extend(placer.unheld_steps(id))
      }
    }

    for run in placed.runs.filter(run => run.step == id) {
      for input in step.inputs { placer.supply(input, run.host, edit placed) }
    }
  }

  for step in plan.steps.filter(step => step.is_checkpointed) {
    parcel = step.output
    [from] = holders(plan, view, parcel) else continue
    others = placer.keepers(parcel).filter(node => node != from)
    to = others.min_by(node => placer.sending_cost(parcel, from, node)) else continue
    add_fetch(edit placed, Fetch { shipment: Shipment { parcel, purpose: :checkpoint }, from, to })
  }

  placed.runs.sort_by(run => run.step)
  placed
}
