// Runs the nodes on the simulated network, a tick at a time, until the report is delivered or
// there's no more progress.
import ./atlases { Atlas }
import ./chunks { ChunkRows }
import ./datasets { Dataset }
import ./downloads { Pace }
import ./faults { Faults }
import ./messages { Envelope, Tick }
import ./network { Network }
import ./nodes { Event, Node, StepFailed, Store }
import ./placement { Placement }
import ./plans { Plan }
import ./sites { NodeId }
import ./trail { Trail }

pub type Patience = Int where 10 <= it <= 1 << 32

pub data Settings {
  chunk_rows: ChunkRows,
  // A run is given up after this many heartbeats with no progress and no recovery still to come.
  patience: Patience,
}

pub type Ending =
  | delivered(Dataset)
  | failed(StepFailed)
  | stalled(Placement?)  // What the nodes were still trying to do, or none if all are down.

pub type Happening = went_down | came_up | noted(Event)
pub data LogEntry { tick: Tick, node: NodeId, happening: Happening }
pub data Outcome { ending: Ending, ended: Tick, trail: Trail, log: List<LogEntry> }

type Simulation {
  plan: read Plan,
  faults: read Faults,
  nodes: List<Node>,
  is_up: List<Bool>,
  network: Network,
  now: Tick = 0,
  log: List<LogEntry> = [],
}

// `tables` are the results of the plan's first steps. `observe` is shown each message that's sent.
pub fn run(
  plan: Plan,
  take tables: List<Dataset>,
  faults: Faults,
  settings: Settings,
  observe: fn(Envelope),
) -> Outcome {
  pace = Pace { max_delay: faults.max_delay, chunk_rows: settings.chunk_rows }
  var simulation = Simulation {
    plan,
    faults,
    nodes: start_nodes(plan, tables, pace),
    is_up: List.filled(plan.sites.size, true),
    network: Network.new(faults),
  }

  ending = simulation.run_to_end(settings.patience * pace.max_delay, observe)
  Outcome { ending, ended: simulation.now, trail: simulation.network.trail, log: simulation.log }
}

fn start_nodes(plan: Plan, take tables: List<Dataset>, pace: Pace) -> List<Node> {
  var all_tables = Store()
  for step, contents in take tables {
    parcel = plan.steps[step].output
    all_tables[parcel] = Frozen.of(plan.narrow(contents, parcel))
  }

  atlas = Frozen.of(Atlas.new(plan))
  plan.node_ids().map(node => {
    disk = Map.of(plan.tables_at(node), parcel => (parcel, all_tables[parcel]))
    Node.new(atlas, node, pace, disk, 0)
  })
}

fn Simulation.run_to_end(edit self, patience: Tick, observe: fn(Envelope)) -> Ending {
  var last_hope = @faults.last_recovery()
  loop {
    @apply_outages()
    for envelope in take @network.take_arrivals(@now) {
      if @is_up[envelope.to.id] { @nodes[envelope.to.id].receive(envelope, @now) }
    }

    for node in @plan.node_ids() {
      if @is_up[node] {
        @take_turn(node, observe) catch failure { return :failed(failure) }
      }

      last_hope = max(last_hope, @nodes[node].last_progress)
    }

    if @nodes[@plan.report_node()].report() is some(report) { return :delivered(report.value) }
    if @now - last_hope >= patience { return :stalled(@last_placement()) }
    @now += 1
  }
}

fn Simulation.apply_outages(edit self) {
  for site in @plan.sites {
    is_up = not @faults.is_down(site, @now)
    if is_up == @is_up[site.id] { continue }

    @is_up[site.id] = is_up
    @note(site.id, if is_up { :came_up } else { :went_down })
    if is_up { @nodes[site.id] = @nodes[site.id].restarted(@now) }
  }
}

fn Simulation.take_turn(edit self, node: NodeId, observe: fn(Envelope)) {
  @nodes[node].tick(@now)
  for event in @nodes[node].take_events() { @note(node, :noted(event)) }
  for envelope in take @nodes[node].take_outbox() {
    observe(envelope)
    @network.send(envelope, @now)
  }
}

fn Simulation.note(edit self, node: NodeId, take happening: Happening) {
  @log.push(LogEntry { tick: @now, node, happening })
}

fn Simulation.last_placement(self) -> Placement? {
  report_node = @plan.report_node()
  node = if @is_up[report_node] { report_node } else { try @is_up.find(true) }
  @nodes[node].placement
}
