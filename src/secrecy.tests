// Heartbeats and requests have no labels, so these tests run one plan on two sets of rows, and
// compare all of the messages that aren't chunks. Everyone may know when a transfer finished, so
// that's made to be the same in both runs.
import ./faults { Faults }
import ./messages { Envelope }
import ./model { Model }
import ./simulation { Settings }
import ./trials
import ./worlds

// `==` ignores the order of a Set, which could tell something too.
fn expect_identical(one: Envelope, other: Envelope) {
  expect one == other
  if one.message is :gossip(heard) and other.message is :gossip(other_heard) {
    expect "{heard.value}" == "{other_heard.value}"
  }
}

// Each result fits in one chunk, so the network's luck doesn't depend on the rows.
fn sent_with_whole_results(model: Model, faults: Faults) -> List<Envelope> {
  var sent = List<Envelope>()
  settings = Settings { chunk_rows: 1000, patience: 20 }
  _ = simulation.run(
    trials.plan_of(model),
    trials.load_tables(model),
    faults,
    settings,
    envelope => {
      if envelope.message is not :chunk(_, _) { sent.push(envelope) }
    },
  )

  sent
}

fn expect_same_messages(one: Model, other: Model, faults: Faults) {
  sent = sent_with_whole_results(one, faults)
  other_sent = sent_with_whole_results(other, faults)
  expect sent.size == other_sent.size
  for at, envelope in sent { expect_identical(envelope, other_sent[at]) }
}

// Whether the two differ in the size of a result that some node may not even count.
fn differ_in_secret(one: Model, other: Model) -> Bool {
  one.file.steps.map(model.name_of).any(name => {
    one.rows(name).size != other.rows(name).size
      and one.file.nodes.any((_, country) => not one.permits(name, [], country))
  })
}

test "under any faults, heartbeats and requests are the same whatever the rows hold" {
  set_time_limit(120s)
  var secret_sizes = 0
  for seed in 0..300 {
    (one, other) = worlds.made_up_twins(seed)
    expect_same_messages(one, other, worlds.made_up_faults(seed, one))
    if differ_in_secret(one, other) { secret_sizes += 1 }
  }

  expect secret_sizes >= 50
}
