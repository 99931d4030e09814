// The rules that each node follows. A node knows the plan and its own tables, and learns everything
// else from messages. On each tick it places the unfinished steps, runs one of its own if that has
// its inputs, asks for the inputs that it lacks, and tells the others what it has.
import ./atlases { Atlas }
import ./chunks { Chunk }
import ./datasets { BadRows, Dataset }
import ./downloads { Download, Pace }
import ./messages { Envelope, Heartbeat, Message, Tick }
import ./placement { Fetch, Placement }
import ./plans { ParcelId, Plan, Shipment, StepId }
import ./sites { NodeId, Site }
import ./views { Status, View, Wait }

// A node is taken to be down once this many of its heartbeats are overdue.
const missed_beats = 6

// A link is doubted once this many heartbeats from its other end have come only by way of other
// nodes. A node that's down has no new heartbeats, so its outage isn't blamed on its links.
const strikes_to_doubt = 8

// What a node notes in its own log.
pub type Event = takes_on(StepId) | ran(StepId) | waits(Wait) | doubts_link(from: NodeId)

pub data StepFailed { step: StepId, host: NodeId, problem: BadRows }

pub type Store = Map<ParcelId, Frozen<Dataset>>

pub type Node {
  atlas: Frozen<Atlas>,
  pub readonly site: Site,
  pace: Pace,
  started: Tick,
  disk: Store,  // Tables and checkpoints, which are all that outlasts an outage.
  memory: Store = Map(),
  downloads: Map<ParcelId, Download> = Map(),
  heartbeats: List<Heartbeat?>,  // The latest from each node, including this one.
  heard_at: List<Tick>,  // When each of those arrived.
  strikes: List<Int>,  // How many new ones have come since its link was last seen to work.
  view: View? = none,
  pub readonly placement: Placement = Placement {},
  pub readonly last_progress: Tick,
  outbox: List<Envelope> = [],
  events: List<Event> = [],
}
  // A node never has rows that its country may not, so it can't run a step on any.
  claim every _, dataset in @disk { dataset.shape.permits(@site.country) }
  claim every _, dataset in @memory { dataset.shape.permits(@site.country) }
  claim every _, download in @downloads { download.permits(@site.country) }

  // The trail goes by an envelope's sender.
  claim every envelope in @outbox { envelope.from == @site }

pub fn Node.new(atlas: Frozen<Atlas>, id: NodeId, pace: Pace, disk: Store, now: Tick) -> Node {
  require disk.all((_, dataset) => dataset.shape.permits(atlas.plan.sites[id].country))

  plan = atlas.plan
  heartbeats = List<Heartbeat?>.filled(plan.sites.size, none)
  Node {
    atlas,
    site: plan.sites[id],
    pace,
    started: now,
    disk,
    heartbeats,
    heard_at: List.filled(plan.sites.size, now),
    strikes: List.filled(plan.sites.size, 0),
    last_progress: now,
  }
}

pub fn Node.restarted(self, now: Tick) -> Node { Node.new(@atlas, @site.id, @pace, @disk, now) }

pub fn Node.take_outbox(edit self) -> List<Envelope> { replace(edit @outbox, []) }
pub fn Node.take_events(edit self) -> List<Event> { replace(edit @events, []) }

pub fn Node.report(self) -> Frozen<Dataset>? {
  @stored(@atlas.plan.steps[@atlas.plan.delivery()].output)
}

fn Node.store(edit self, parcel: ParcelId, take dataset: Dataset) {
  proved require dataset.shape.permits(@site.country)

  is_checkpoint = @atlas.plan.steps.any(step => step.is_checkpointed and step.output == parcel)
  edit store = if is_checkpoint { @disk } else { @memory }
  store[parcel] = Frozen.of(dataset)
}

fn Node.stored(self, parcel: ParcelId) -> Frozen<Dataset>? {
  @memory.get(parcel) else @disk.get(parcel)
}

// Returns rows that have this parcel's fields, and maybe more.
fn Node.source_of(self, parcel: ParcelId) -> Frozen<Dataset>? {
  @stored(parcel) else @stored(@atlas.plan.whole(parcel))
}

// Only a chunk has labels to check, so any other message has to be just what's described here.
spec fn Node.may_say(self, to: NodeId, message: Message) -> Bool {
  match message {
    :gossip(heartbeats) => identical(heartbeats.value, @heartbeats)
    :request(shipment, offsets) => {
      download = @downloads.get(shipment.parcel) else return false
      download.is_asking(to, offsets)
        and @placement.fetches.has(Fetch { shipment, from: to, to: @site.id })
    }
    :chunk(_, _) => true
  }
}

fn Node.send(edit self, to: NodeId, take message: Message) {
  proved require @may_say(to, message)

  // A node that asks for rows that it may not have gets no answer.
  if Envelope.seal(@site, @atlas.plan.sites[to], message) is some(envelope) {
    @outbox.push(envelope)
  }
}

pub fn Node.receive(edit self, take envelope: Envelope, now: Tick) {
  require envelope.to == @site

  // A node adds nothing to the heartbeats that it passes on.
  claim every node, heard in @heartbeats {
    identical(heard, (old @heartbeats)[node])
      or ((old envelope).message is :gossip(gossip)
        and node < gossip.value.size
        and identical(heard, gossip.value[node]))
  }

  // Every country is told when a doubt ends.
  if not @shows_secret_size(envelope.message) { @strikes[envelope.from.id] = 0 }

  match envelope.message {
    :gossip(heartbeats) => @hear(envelope.from.id, heartbeats.value, now)
    :request(shipment, offsets) => @serve(envelope.from.id, shipment, offsets)
    :chunk(shipment, chunk) => @collect(shipment.parcel, chunk, now)
  }
}

// Whether the message is sent only because a result has more than one chunk, which some node may
// not know. Even an empty result has a first chunk.
fn Node.shows_secret_size(self, message: Message) -> Bool {
  match message {
    :gossip(_) => false
    :request(shipment, offsets) =>
      not offsets.has(0) and @atlas.plan.has_secret_size(shipment.parcel)
    :chunk(shipment, chunk) => chunk.offset > 0 and @atlas.plan.has_secret_size(shipment.parcel)
  }
}

fn Node.hear(edit self, sender: NodeId, heartbeats: [Heartbeat?], now: Tick) {
  for node, heard in heartbeats {
    heartbeat = heard else continue
    if @heartbeats[node] is not some(known) or known.tick < heartbeat.tick {
      @heartbeats[node] = heartbeat
      @heard_at[node] = now
      if node != sender and node != @site.id { @strike(node) }
    }
  }
}

fn Node.strike(edit self, node: NodeId) {
  @strikes[node] += 1
  if @strikes[node] == strikes_to_doubt { @events.push(:doubts_link(node)) }
}

fn Node.serve(edit self, asker: NodeId, shipment: Shipment, offsets: [Size]) {
  parcel = shipment.parcel

  // It was lost in an outage that the asker hasn't heard of.
  source = @source_of(parcel) else return
  for offset in offsets {
    chunk = chunks.cut(source.value, offset, @pace.chunk_rows) else continue
    @send(asker, :chunk(shipment, Chunk {
      ..chunk,
      contents: @atlas.plan.narrow(chunk.contents, parcel),
    }))
  }
}

fn Node.collect(edit self, parcel: ParcelId, take chunk: Chunk, now: Tick) {
  proved require chunk.contents.shape.permits(@site.country)

  edit download = @downloads.get(parcel) else return  // It's a late copy.
  match take download.receive(chunk) {
    :repeat => return
    :progress => {}
    :complete(dataset) => {
      _ = @downloads.swap_remove(parcel)
      @store(parcel, dataset)
    }
  }

  @last_progress = now
}

pub fn Node.tick(edit self, now: Tick) {
  // The only heartbeat that a node makes is the one that `heartbeat_ignores_rows` is about.
  claim if (old self).heartbeat(now) returns own {
    every node, heard in @heartbeats {
      identical(heard, (old @heartbeats)[node]) or identical(heard, some(own))
    }
  }

  @beat(now)
  @update_placement(now)
  @run_a_step(now)
  @request_inputs(now)
}

// Each node passes on what it has heard, so that nodes with no working link still share a view.
fn Node.beat(edit self, now: Tick) {
  claim if (old self).heartbeat(now) returns own {
    every node, heard in @heartbeats {
      identical(heard, (old @heartbeats)[node]) or identical(heard, some(own))
    }
  }

  heartbeat = @heartbeat(now)
  if @heartbeats[@site.id] is some(last)
      and last.status == heartbeat.status
      and now < last.tick + @pace.max_delay {
    return
  }

  @heartbeats[@site.id] = heartbeat
  @heard_at[@site.id] = now
  gossip = Frozen.of(copy @heartbeats)
  for node in @atlas.plan.node_ids() {
    if node != @site.id { @send(node, :gossip(gossip)) }
  }
}

fn Node.heartbeat(self, now: Tick) -> Heartbeat {
  status = Status { holds: Set.of(@disk.keys() + @memory.keys()), doubts: @doubts() }
  Heartbeat { tick: now, status: Frozen.of(status) }
}

// A heartbeat depends on which results a node has, and not on what's in them or in its downloads.
pub proof fn heartbeat_ignores_rows(one: Node, other: Node, now: Tick) {
  require one.disk.keys() == other.disk.keys(), one.memory.keys() == other.memory.keys()
  require identical(one.atlas.plan, other.atlas.plan), identical(one.placement, other.placement)
  require one.strikes == other.strikes
  claim if one.heartbeat(now) returns first and other.heartbeat(now) returns second {
    identical(first, second)
  }
}

// On a lossy network doubts come and go, and each change makes every node place the steps again.
// They only choose among ways to do the work, so they aren't told while there's none to do.
fn Node.doubts(self) -> Set<NodeId> {
  if @placement.runs.is_empty() and @placement.fetches.is_empty() { return Set() }
  Set.of(@atlas.plan.node_ids().filter(node => @strikes[node] >= strikes_to_doubt))
}

// Returns none while a node that has just started can't yet tell who's down.
fn Node.current_view(self, now: Tick) -> View? {
  timeout = missed_beats * @pace.max_delay
  if now < @started + timeout and @heartbeats.any(heard => heard is none) { return none }

  // This goes by when a heartbeat arrived, since one that was passed along many links is old by
  // then.
  statuses = @atlas.plan.node_ids()
    .map(node => if now <= @heard_at[node] + timeout { @heartbeats[node]?.status } else { none })
  View { statuses }
}

fn Node.update_placement(edit self, now: Tick) {
  view = @current_view(now) else return
  if @view == view { return }

  previous = replace(edit @placement, placement.place(@atlas.value, view))
  had_taken_on = Set.of(previous.runs.filter(run => run.host == @site.id))
  for run in @placement.runs {
    if run.host == @site.id and not had_taken_on.has(run) { @events.push(:takes_on(run.step)) }
  }

  // Every node knows what's waiting, but it's enough that one of them says so.
  was_speaker = @view is some(earlier) and earlier.speaker(@atlas.plan.value) == @site.id
  if view.speaker(@atlas.plan.value) == @site.id {
    for wait in @placement.waits {
      if not (was_speaker and previous.waits.has(wait)) { @events.push(:waits(wait)) }
    }
  }

  @view = view
}

fn Node.run_a_step(edit self, now: Tick) {
  run = copy @placement.runs.first_where(run => run.host == @site.id and @is_ready(run.step))
    else return
  step = @atlas.plan.steps[run.step]
  inputs = step.inputs.map(input => {
    source = @source_of(input) else panic("a step that's ready has its inputs")
    @atlas.plan.narrow(source.value, input)
  })

  output = step.action.run(inputs) catch e {
    match e {
      BadRows(problem) => fail StepFailed { step: run.step, host: @site.id, problem }
      else => panic("the dry run found no mistake in this step")
    }
  }

  @store(step.output, @atlas.plan.narrow(output, step.output))
  @events.push(:ran(run.step))
  @last_progress = now
}

fn Node.is_ready(self, step: StepId) -> Bool {
  @atlas.plan.steps[step].inputs.all(input => @source_of(input) is not none)
}

fn Node.request_inputs(edit self, now: Tick) {
  for fetch in @placement.fetches.filter(fetch => fetch.to == @site.id) {
    edit download = @downloads.get_or_insert(fetch.shipment.parcel, Download.new())
    offsets = download.next_request(fetch.from, now, @pace) else continue
    @send(fetch.from, :request(fetch.shipment, offsets))
  }
}
