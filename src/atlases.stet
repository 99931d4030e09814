// What the plan alone says about where its steps and parcels may go. Nodes place the steps again on
// nearly every tick, so this is worked out once, before the run.
import ./plans { ParcelId, Plan, StepId }
import ./policy { Limit }
import ./sites { NodeId }

// Divides the nodes that could run a step if there were no restrictions.
pub data Hosting {
  limits: List<Limit>,  // These rule out some nodes,
  hosts: List<NodeId>,  // and these are the rest.
}

pub type Atlas {
  pub readonly plan: Frozen<Plan>,
  pub readonly hostings: List<Hosting>,                   // By step.
  pub readonly parcel_ids_by_step: List<List<ParcelId>>,  // The parcels of each step's result.
  pub readonly may_keep: List<List<Bool>>,                // By parcel, and then by node.
}
  claim @hostings.size == @plan.steps.size
  claim every step, hosting in @hostings { hosting.is_of(@plan.value, step) }

pub fn Atlas.new(plan: Plan) -> Atlas {
  var parcel_ids_by_step = List.filled(plan.steps.size, List<ParcelId>())
  for id, parcel in plan.parcels { parcel_ids_by_step[parcel.step].push(id) }

  Atlas {
    plan: Frozen.of(plan),
    hostings: List.filled_by(plan.steps.size, step => hosting_of(plan, step)),
    parcel_ids_by_step,
    may_keep: plan.parcels.map(
      parcel => plan.sites.map(site => parcel.shape.permits(site.country))
    ),
  }
}

// Whether the node could run the step, and is in a country where each input is permitted.
pub spec fn may_host(plan: Plan, node: Int, step: Int) -> Bool {
  0 <= node < plan.sites.size
    and 0 <= step < plan.steps.size
    and is_candidate(plan, node, step)
    and every input in plan.steps[step].inputs {
      input < plan.parcels.size and plan.parcels[input].shape.permits(plan.sites[node].country)
    }
}

pub spec fn Hosting.is_of(self, plan: Plan, step: Int) -> Bool {
  0 <= step < plan.steps.size
    and (every node: NodeId { @hosts.has(node) == may_host(plan, node, step) })
    and (every node in 0..plan.sites.size {
      if is_candidate(plan, node, step) {
        @limits.any(limit => not limit.permits(plan.sites[node].country)) != @hosts.has(node)
      }
    })
    and every limit in @limits { plan.is_limit_on(step, limit) }
}

fn hosting_of(plan: Plan, step: StepId) -> Hosting {
  claim result.is_of(plan, step)

  candidates = plan.node_ids().filter(node => is_candidate(plan, node, step))
  limits = plan.input_label(step).limits.filter(limit => {
    candidates.any(node => not limit.permits(plan.sites[node].country))
  })

  Hosting { limits, hosts: candidates.filter(node => is_permitted(plan, node, step)) }
}

pub fn is_candidate(plan: Plan, node: NodeId, step: StepId) -> Bool {
  match plan.steps[step].action {
    :source(at) => at.has(node)
    :deliver(to) => node == to
    :filter(_) | :join(_) | :total(_) | :calculate(_) => true
  }
}

fn is_permitted(plan: Plan, node: NodeId, step: StepId) -> Bool {
  plan.steps[step].inputs.all(input => plan.parcels[input].shape.permits(plan.sites[node].country))
}
