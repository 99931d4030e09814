// What one node believes about all of them, and where that lets a step run.
import ./plans { ParcelId, Plan, StepId }
import ./policy { Limit }
import ./sites { NodeId }

// What a node tells all the others about itself. It crosses every border, so it must never hold a
// value or a size that comes from a table's rows.
pub data Status {
  holds: Set<ParcelId>,
  // How often transfers from each node have failed since one last got through.
  strikes: Map<NodeId, Int> = Map(),
}

// Has the status of each node that's believed to be alive.
pub data View { statuses: List<Frozen<Status>?> }

pub fn View.is_live(self, node: NodeId) -> Bool { @statuses[node] is not none }

// Whether the node is alive and could send this parcel.
pub fn View.holds(self, plan: Plan, node: NodeId, parcel: ParcelId) -> Bool {
  status = @statuses[node] else return false
  status.holds.has(parcel) or status.holds.has(plan.whole(parcel))
}

pub fn View.holders(self, plan: Plan, parcel: ParcelId) -> List<NodeId> {
  plan.node_ids().filter(node => @holds(plan, node, parcel))
}

// The live nodes where this parcel is permitted.
pub fn View.keepers(self, plan: Plan, parcel: ParcelId) -> List<NodeId> {
  plan.node_ids()
    .filter(node => @is_live(node) and plan.parcels[parcel].shape.permits(plan.sites[node].country))
}

// How often the link between two nodes has failed lately, in either direction.
pub fn View.strikes(self, one: NodeId, other: NodeId) -> Int {
  @strikes_by(one, other) + @strikes_by(other, one)
}

fn View.strikes_by(self, receiver: NodeId, sender: NodeId) -> Int {
  status = @statuses[receiver] else return 0
  status.strikes.get(sender) else 0
}

// The node that reports on behalf of all those in this view.
pub fn View.speaker(self, plan: Plan) -> NodeId {
  if @is_live(plan.report_node()) { return plan.report_node() }
  @statuses.find_where(status => status is not none) else panic("a node is in its own view")
}

// Whether the node is believed to be alive, and is in a country where each input is permitted.
pub spec fn View.is_fit_host(self, plan: Plan, node: Int, step: Int) -> Bool {
  0 <= node < min(@statuses.size, plan.sites.size)
    and 0 <= step < plan.steps.size
    and @statuses[node] is not none
    and every input in plan.steps[step].inputs {
      input < plan.parcels.size and plan.parcels[input].shape.permits(plan.sites[node].country)
    }
}

pub fn View.can_host(self, plan: Plan, node: NodeId, step: StepId) -> Bool {
  require node < plan.sites.size
  claim result == (@is_fit_host(plan, node, step) and is_candidate(plan, node, step))

  @is_live(node) and is_candidate(plan, node, step) and is_permitted(plan, node, step)
}

fn is_candidate(plan: Plan, node: NodeId, step: StepId) -> Bool {
  match plan.steps[step].action {
    :source(at) => at.has(node)
    :deliver(to) => node == to
    :filter(_) | :join(_) | :total(_) => true
  }
}

fn is_permitted(plan: Plan, node: NodeId, step: StepId) -> Bool {
  plan.steps[step].inputs.all(input => plan.parcels[input].shape.permits(plan.sites[node].country))
}

// Why a step has no host.
pub data Wait {
  step: StepId,
  limits: List<Limit>,  // These rule out some nodes,
  down: List<NodeId>,   // and these are the rest.
}

// Returns none if the step has a host.
pub fn View.wait_for(self, plan: Plan, step: StepId) -> Wait? {
  claim (result is none) == plan.node_ids().any(node => @can_host(plan, node, step))

  // For each live node that's passed over, the wait names a restriction that keeps it out.
  claim if result is some(wait) {
    every node in plan.node_ids() {
      if @is_live(node) and is_candidate(plan, node, step) {
        wait.limits.any(limit => not limit.permits(plan.sites[node].country))
      }
    }
  }

  if plan.node_ids().any(node => @can_host(plan, node, step)) { return none }

  candidates = plan.node_ids().filter(node => is_candidate(plan, node, step))
  limits = plan.input_label(step).limits.filter(limit => {
    candidates.any(node => not limit.permits(plan.sites[node].country))
  })

  Wait { step, limits, down: candidates.filter(node => is_permitted(plan, node, step)) }
}
