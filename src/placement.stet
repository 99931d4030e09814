// Decides where the unfinished steps should run. There's no coordinator: each node works this out
// from its own view and does its own share. Nodes with the same view reach the same answer. While
// views differ, a step may be run twice or put off, and neither changes the report.
import ./plans { NodeId, ParcelId, Plan, Shipment, StepId }
import ./views { View, Wait }

pub data Run { step: StepId, host: NodeId }
pub data Fetch { shipment: Shipment, from: NodeId, to: NodeId }

pub data Placement {
  runs: List<Run> = [],
  fetches: List<Fetch> = [],  // Only those whose sender has the parcel already.
  waits: List<Wait> = [],
}

// Estimated traffic. These are floats because a step that's read twice is costed twice, which can
// double the estimate at every level of a plan.
data Cost { strikes: F64 = 0.0, border_cells: F64 = 0.0, cells: F64 = 0.0 }

fn Cost.plus(self, other: Cost) -> Cost {
  Cost {
    strikes: @strikes + other.strikes,
    border_cells: @border_cells + other.border_cells,
    cells: @cells + other.cells,
  }
}

// A link that loses transfers is avoided at any price, but never ruled out. If every way uses one,
// the strikes on the one being tried mount up until another gets its turn.
fn Cost.rank(self) -> (F64, F64, F64) { (@strikes, @border_cells, @cells) }

data Offer { node: NodeId, cost: Cost }

// `run_costs[step][node]` is the least traffic that gets the step run on that node, or none if
// there's no way.
type Estimator { plan: read Plan, view: read View, run_costs: List<List<Cost?>> = [] }

fn Estimator.new(plan: Plan, view: View) -> Estimator {
  var estimator = Estimator { plan, view }
  for step in 0..plan.steps.size {
    costs = plan.node_ids().map(node => estimator.gathering_cost(step, node))
    estimator.run_costs.push(costs)
  }

  estimator
}

fn Estimator.gathering_cost(self, step: StepId, host: NodeId) -> Cost? {
  if not @view.can_host(@plan, host, step) { return none }
  var cost = Cost {}
  for input in @plan.steps[step].inputs { cost = cost.plus((try @best_supplier(input, host)).cost) }
  cost
}

// Finds the cheapest node to get a parcel from, which may be `to` itself, and may have to run the
// parcel's step first.
fn Estimator.best_supplier(self, parcel: ParcelId, to: NodeId) -> Offer? {
  step = @plan.parcels[parcel].step
  offers = @plan.node_ids().filter_map(node => {
    making = if @view.holds(@plan, node, parcel) { Cost {} } else { try @run_costs[step][node] }
    Offer { node, cost: making.plus(@sending_cost(parcel, node, to)) }
  })

  offers.min_by(offer => offer.cost.rank())
}

fn Estimator.best_host(self, step: StepId) -> Offer? {
  offers = @plan.node_ids().filter_map(node => Offer { node, cost: try @run_costs[step][node] })
  offers.min_by(offer => offer.cost.rank())
}

fn Estimator.sending_cost(self, parcel: ParcelId, from: NodeId, to: NodeId) -> Cost {
  if from == to { return Cost {} }

  cells = F64(@plan.parcels[parcel].estimated_cells + 1)  // An empty parcel still takes a message.
  crosses_border = @plan.sites[from].country != @plan.sites[to].country
  Cost {
    strikes: F64(@view.strikes(from, to)),
    border_cells: if crosses_border { cells } else { 0.0 },
    cells,
  }
}

// A result that only one live node has is copied to the cheapest other node that may hold it. If
// there's none, it goes without.
fn Estimator.checkpoint_of(self, parcel: ParcelId) -> Fetch? {
  [holder] = @view.holders(@plan, parcel) else return none
  keepers = @plan.sites.filter(site => {
    site.id != holder
      and @view.is_live(site.id)
      and @plan.parcels[parcel].shape.permits(site.country)
  })

  keeper = try keepers.min_by(site => @sending_cost(parcel, holder, site.id).rank())
  Fetch { shipment: Shipment { parcel, purpose: :checkpoint }, from: holder, to: keeper.id }
}

// Works back from the report. If a step can't run, the steps that it reads are placed on their own,
// so that an outage holds up only what depends on it.
pub fn place(plan: Plan, view: View) -> Placement {
  estimator = Estimator.new(plan, view)
  var placement = Placement {}
  var hosts = List.filled(plan.steps.size, Set<NodeId>())
  var is_wanted_anywhere = List.filled(plan.steps.size, false)
  is_wanted_anywhere[plan.delivery()] = true

  for id, step in reverse plan.steps {
    if is_wanted_anywhere[id] and hosts[id].is_empty() {
      if estimator.best_host(id) is some(offer) {
        hosts[id].add(offer.node)
      } else {
        if view.wait_for(plan, id) is some(wait) { placement.waits.insert(0, wait) }
        for input in step.inputs {
          if view.holders(plan, input).is_empty() {
            is_wanted_anywhere[plan.parcels[input].step] = true
          }
        }
      }
    }

    for host in hosts[id].keys() {
      placement.runs.insert(0, Run { step: id, host })
      for input in step.inputs {
        supplier =
          estimator.best_supplier(input, host) else panic("a host has a supplier for each input")
        if not view.holds(plan, supplier.node, input) {
          hosts[plan.parcels[input].step].add(supplier.node)
        } else if supplier.node != host {
          shipment = Shipment { parcel: input, purpose: :input }
          placement.fetches.push(Fetch { shipment, from: supplier.node, to: host })
        }
      }
    }
  }

  for step in plan.steps.filter(step => step.is_checkpointed) {
    fetch = estimator.checkpoint_of(step.output) else continue
    if not placement.fetches.any(
      each => each.shipment.parcel == step.output and each.to == fetch.to
    ) {
      placement.fetches.push(fetch)
    }
  }

  placement
}
