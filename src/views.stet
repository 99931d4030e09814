// What one node believes about all of them, and where that lets a step run.
import ./atlases { Atlas, Hosting, is_candidate, may_host }
import ./plans { ParcelId, Plan, StepId }
import ./sites { NodeId }

// What a node tells all the others about itself. It crosses every border, so it must never hold a
// value or a size that comes from a table's rows.
pub data Status {
  holds: Set<ParcelId>,
  doubts: Set<NodeId> = Set(),  // The nodes whose messages keep being lost on the way to this one.
}

// Has the status of each node that's believed to be alive.
pub data View { statuses: List<Frozen<Status>?> }

pub fn View.is_live(self, node: NodeId) -> Bool { @statuses[node] is not none }

// Whether the node is alive and could send this parcel.
pub spec fn View.is_holder(self, plan: Plan, node: NodeId, parcel: ParcelId) -> Bool {
  node < @statuses.size
    and @statuses[node] is some(status)
    and (status.holds.has(parcel)
      or (parcel < plan.parcels.size
        and plan.parcels[parcel].step < plan.steps.size
        and status.holds.has(plan.steps[plan.parcels[parcel].step].output)))
}

pub fn View.holds(self, plan: Plan, node: NodeId, parcel: ParcelId) -> Bool {
  claim result == @is_holder(plan, node, parcel)

  status = @statuses[node] else return false
  status.holds.has(parcel) or status.holds.has(plan.whole(parcel))
}

pub spec fn View.are_holders(self, plan: Plan, holders: [List<NodeId>]) -> Bool {
  every parcel, nodes in holders {
    every node in nodes { @is_holder(plan, node, parcel) }
  }
}

// The live nodes that could send each parcel.
pub fn View.holders(self, atlas: Atlas) -> List<List<NodeId>> {
  claim @are_holders(atlas.plan.value, result)

  plan = atlas.plan.value
  var holders = List.filled(plan.parcels.size, List<NodeId>())
  for node, heard in @statuses {
    status = heard else continue
    for held in status.holds {
      for parcel in atlas.parcel_ids_by_step[plan.parcels[held].step] {
        if held == parcel or held == plan.whole(parcel) { holders[parcel].push_unique(node) }
      }
    }
  }

  holders
}

// The node that reports on behalf of all those in this view.
pub fn View.speaker(self, plan: Plan) -> NodeId {
  if @is_live(plan.report_node()) { return plan.report_node() }
  @statuses.find_where(status => status is not none) else panic("a node is in its own view")
}

// Whether the node is believed to be alive, could run the step, and is in a country where each
// input is permitted.
pub spec fn View.is_fit_host(self, plan: Plan, node: Int, step: Int) -> Bool {
  may_host(plan, node, step) and node < @statuses.size and @statuses[node] is not none
}

// A step that can't run, because each of its permitted hosts, if it has any, is down.
pub data Wait { step: StepId, hosting: Hosting }

// Whether the step has no host, and the wait accounts for each node that could otherwise run it: by
// a restriction that keeps it out, or else as being down. It blames nothing else.
pub spec fn View.is_true_wait(self, plan: Plan, wait: Wait) -> Bool {
  @is_hostless(plan, wait.step)
    and (every node in 0..plan.sites.size {
      if is_candidate(plan, node, wait.step) {
        wait.hosting.limits.any(limit => not limit.permits(plan.sites[node].country))
          != wait.hosting.hosts.has(node)
      }
    })
    and (every node in wait.hosting.hosts { node < @statuses.size and @statuses[node] is none })
    and every limit in wait.hosting.limits { plan.is_limit_on(wait.step, limit) }
}

pub spec fn View.is_hostless(self, plan: Plan, step: Int) -> Bool {
  0 <= step < plan.steps.size
    and every node in 0..plan.sites.size { not @is_fit_host(plan, node, step) }
}

// Returns none if the step has a host.
fn View.wait_for(self, atlas: Atlas, step: StepId) -> Wait? {
  claim (result is not none) == @is_hostless(atlas.plan.value, step)
  claim if result is some(wait) { wait.step == step and @is_true_wait(atlas.plan.value, wait) }

  hosting = atlas.hostings[step]
  if hosting.hosts.any(node => @is_live(node)) { return none }
  Wait { step, hosting }
}

// Whether the step is the report, or makes an input of a needed step that no live node has.
pub spec fn View.needs(self, plan: Plan, step: Int) -> Bool {
  decreases plan.steps.size - step

  if not (0 <= step < plan.steps.size) { return false }
  step == plan.steps.size - 1 or any reader in step + 1..plan.steps.size {
    @needs(plan, reader) and @lacks(plan, reader, step)
  }
}

pub spec fn View.lacks(self, plan: Plan, reader: Int, step: Int) -> Bool {
  0 <= reader < plan.steps.size and any input in plan.steps[reader].inputs {
    input < plan.parcels.size and plan.parcels[input].step == step and not @has_holder(plan, input)
  }
}

pub spec fn View.has_holder(self, plan: Plan, parcel: Int) -> Bool {
  0 <= parcel < plan.parcels.size and {
    step = plan.parcels[parcel].step
    @lists(plan.sites.size, parcel)
      or (step < plan.steps.size and @lists(plan.sites.size, plan.steps[step].output))
  }
}

// Whether one of the first `count` nodes is alive, and says that it has this very parcel.
pub spec fn View.lists(self, count: Int, parcel: ParcelId) -> Bool {
  any node in 0..min(count, @statuses.size) {
    @statuses[node] is some(status) and status.holds.has(parcel)
  }
}

// Whether there's a true wait for just those needed steps that have no host.
pub spec fn View.is_explained_by(self, plan: Plan, waits: [Wait]) -> Bool {
  (every wait in waits { @needs(plan, wait.step) and @is_true_wait(plan, wait) })
    and every step in 0..plan.steps.size {
      if @needs(plan, step) and @is_hostless(plan, step) { waits.any(wait => wait.step == step) }
    }
}

// Works back from the report, and returns the waits in the order of their steps.
pub fn View.waits(self, atlas: Atlas) -> List<Wait> {
  claim @is_explained_by(atlas.plan.value, result)

  // This is the usual case, and saves working out which steps are needed.
  if atlas.hostings.all(hosting => hosting.hosts.any(node => @is_live(node))) { return [] }

  plan = atlas.plan.value
  held = @all_held(plan)
  var waits = List<Wait>(), needed = Set.of([plan.delivery()])
  for id in reverse 0..plan.steps.size {
    invariant every step in 0..id {
      needed.has(step)
        == (step == plan.steps.size - 1 or any reader in id..plan.steps.size {
          @needs(plan, reader) and @lacks(plan, reader, step)
        })
    }

    invariant every wait in waits { @needs(plan, wait.step) and @is_true_wait(plan, wait) }
    invariant every step in id..plan.steps.size {
      if @needs(plan, step) and @is_hostless(plan, step) { waits.any(wait => wait.step == step) }
    }

    prove needed.has(id) == @needs(plan, id)
    if not needed.has(id) { continue }
    if @wait_for(atlas, id) is some(wait) { waits.push(wait) }
    makers = plan.steps[id].inputs
      .filter(input => not held.has(input) and not held.has(plan.whole(input)))
      .map(input => plan.parcels[input].step)
    prove every step: StepId { makers.has(step) == @lacks(plan, id, step) }
    needed.extend(makers)
  }

  waits.reversed()
}

fn View.all_held(self, plan: Plan) -> Set<ParcelId> {
  claim every parcel: ParcelId { result.has(parcel) == @lists(plan.sites.size, parcel) }

  var held = Set<ParcelId>()
  for node in 0..plan.sites.size {
    invariant every parcel: ParcelId { held.has(parcel) == @lists(node, parcel) }

    if @statuses[node] is some(status) { held.add_all(status.holds) }
  }

  held
}
