// Heartbeats and requests have no labels, so these tests run one plan on two sets of rows, and
// compare all of the messages that aren't chunks. Everyone may know when a transfer finished, so
// that's made to be the same in both runs.
import random
import ./atlases { Atlas }
import ./downloads { Pace }
import ./faults { Faults }
import ./messages { Envelope }
import ./model { Model }
import ./nodes { Node }
import ./plans { ParcelId }
import ./simulation { Settings }
import ./trials
import ./worlds

// `==` ignores the order of a Set, which could tell something too.
fn expect_identical(one: Envelope, other: Envelope) {
  expect one == other
  if one.message is :gossip(heard) and other.message is :gossip(other_heard) {
    expect "{heard.value}" == "{other_heard.value}"
  }
}

// Each result fits in one chunk, so the network's luck doesn't depend on the rows.
fn sent_with_whole_results(model: Model, faults: Faults) -> List<Envelope> {
  var sent = List<Envelope>()
  settings = Settings { chunk_rows: 1000, patience: 20 }
  _ = simulation.run(
    trials.plan_of(model),
    trials.load_tables(model),
    faults,
    settings,
    envelope => {
      if envelope.message is not :chunk(_, _) { sent.push(envelope) }
    },
  )

  sent
}

fn expect_same_messages(one: Model, other: Model, faults: Faults) {
  sent = sent_with_whole_results(one, faults)
  other_sent = sent_with_whole_results(other, faults)
  expect sent.size == other_sent.size
  for at, envelope in sent { expect_identical(envelope, other_sent[at]) }
}

fn steps_of_different_sizes(one: Model, other: Model) -> List<Text> {
  one.file.steps.map(model.name_of).filter(name => one.rows(name).size != other.rows(name).size)
}

fn has_secret_size(model: Model, name: Str) -> Bool {
  model.file.nodes.any((_, country) => not model.permits(name, [], country))
}

test "under any faults, heartbeats and requests are the same whatever the rows hold" {
  set_time_limit(120s)
  var secret_sizes = 0
  for seed in 0..300 {
    (one, other) = worlds.made_up_twins(seed)
    expect_same_messages(one, other, worlds.made_up_faults(seed, one))
    if steps_of_different_sizes(one, other).any(name => has_secret_size(one, name)) {
      secret_sizes += 1
    }
  }

  expect secret_sizes >= 50
}

fn start_nodes(model: Model, pace: Pace) -> List<Node> {
  plan = trials.plan_of(model)
  tables = trials.load_tables(model)
  atlas = Frozen.of(Atlas.new(plan))
  plan.node_ids().map(node => {
    disk = Map.of(plan.tables_at(node), parcel => {
      (parcel, Frozen.of(plan.narrow(tables[plan.parcels[parcel].step], parcel)))
    })

    Node.new(atlas, node, pace, disk, 0)
  })
}

// Results travel two rows at a time, and only heartbeats are lost at random. Each download's first
// chunk is lost `losses` times, which lets the rest arrive, so it ends at the same tick whatever
// its size.
fn sent_with_slow_downloads(model: Model, faults: Faults, losses: Int) -> List<Envelope> {
  var nodes = start_nodes(model, Pace { max_delay: 1, chunk_rows: 2 })
  var rng = random.new(faults.seed)
  var tries = List.filled(nodes.size, Map<ParcelId, Int>())
  var sent = List<Envelope>(), in_flight = List<Envelope>()
  for now in 0..150 {
    for envelope in take replace(edit in_flight, []) {
      if faults.is_down(envelope.to, now) or faults.is_cut(envelope.from, envelope.to, now) {
        continue
      }

      if envelope.message is :gossip(_) and rng.below(100) < faults.loss_percent { continue }

      to = envelope.to.id
      if envelope.message is :chunk(shipment, chunk) and chunk.offset == 0 {
        tries[to].increment(shipment.parcel)
        if tries[to][shipment.parcel] <= losses { continue }
      }

      nodes[to].receive(envelope, now)
    }

    for edit node in nodes {
      if faults.is_down(node.site, now) {
        node = node.restarted(now + 1)
        tries[node.site.id] = Map()
      } else {
        node.tick(now)
        in_flight.append(node.take_outbox())
      }
    }

    sent.append(in_flight.filter(envelope => envelope.message is not :chunk(_, _)))
  }

  sent
}

// Only a request for a result whose size differs may differ, and it has to go to a node that may
// have that result. Returns how many did.
fn compare_slow_downloads(one: Model, other: Model, faults: Faults) -> Int {
  plan = trials.plan_of(one)
  resized = steps_of_different_sizes(one, other)
  sizes = plan.steps[..plan.delivery()].map(
    step => max(one.rows(step.name).size, other.rows(step.name).size)
  )
  losses = (sizes.max() else panic("a plan has a table")) / 2
  sent = sent_with_slow_downloads(one, faults, losses)
  other_sent = sent_with_slow_downloads(other, faults, losses)
  expect sent.size == other_sent.size

  var telling_requests = 0
  for at, envelope in sent {
    twin = other_sent[at]
    if envelope.message is :request(shipment, offsets)
        and twin.message is :request(twin_shipment, twin_offsets) {
      name = plan.name_of(shipment.parcel)
      expect one.permits(name, plan.parcels[shipment.parcel].shape.fields(), envelope.to.country)
      if resized.has(name) and offsets != twin_offsets {
        expect envelope.from == twin.from and envelope.to == twin.to and shipment == twin_shipment
        telling_requests += 1
        continue
      }
    }

    expect_identical(envelope, twin)
  }

  telling_requests
}

test "a download's size shows only in its own requests, to a node that may have its rows" {
  set_time_limit(120s)
  var telling_requests = 0
  for seed in 300..500 {
    (one, other) = worlds.made_up_twins(seed)
    faults = Faults { ..worlds.made_up_faults(seed, one), loss_percent: 0 }
    telling_requests += compare_slow_downloads(one, other, faults)
  }

  expect telling_requests >= 100
}

test "on links that lose most heartbeats, doubts don't show a size that's secret" {
  set_time_limit(120s)
  var telling_requests = 0
  for seed in 500..1500 {
    (one, other) = worlds.made_up_twins(seed)
    resized = steps_of_different_sizes(one, other)
    if resized.is_empty() or not resized.all(name => has_secret_size(one, name)) { continue }
    telling_requests += compare_slow_downloads(one, other, Faults { seed, loss_percent: 70 })
  }

  expect telling_requests >= 100
}
