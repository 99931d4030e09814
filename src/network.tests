import ./chunks
import ./messages { Message }
import ./plan_file { BadInput }
import ./plans { Shipment }
import ./samples { sales }
import ./sites { Site }

const all_sites = sites.of(Map.of_pairs([("berlin", "DE"), ("munich", "DE"), ("tokyo", "JP")]))
const berlin = all_sites[0]
const munich = all_sites[1]
const tokyo = all_sites[2]

fn chunk_with(fields: [Text]) -> Message {
  :chunk(
    Shipment { parcel: 0, purpose: :input },
    chunks.cut(sales().select(fields), 0, 2) else panic("there's always a first chunk"),
  )
}

test "a restricted field can't be addressed to another country" {
  expect Envelope.seal(berlin, tokyo, chunk_with(["customer", "amount"])) is none
  expect Envelope.seal(berlin, munich, chunk_with(["customer", "amount"])) is not none
  expect Envelope.seal(berlin, tokyo, chunk_with(["amount"])) is not none
}

// Sends 100 chunks at tick 0, and returns how many arrive at each of the next four ticks.
fn arrivals(edit network: Network) -> List<Int> {
  envelope = Envelope.seal(berlin, tokyo, chunk_with(["amount"])) else panic("it's unrestricted")
  for _ in 0..100 { network.send(envelope, 0) }
  [1, 2, 3, 4].map(tick => Int(network.take_arrivals(tick).size))
}

fn network_with(text: Str) -> Network { Network.new(faults.parse(text, [berlin, munich, tokyo])) }

test "messages are delayed, repeated and lost as the faults say" {
  var calm = network_with("\{}"), echoing = network_with(`{"repeat_percent": 100}`)
  expect arrivals(edit calm) == [100, 0, 0, 0]
  expect arrivals(edit echoing) == [200, 0, 0, 0]

  var slow = network_with(`{"max_delay": 3}`), lossy = network_with(`{"loss_percent": 50}`)
  expect arrivals(edit slow).map(count => count > 0) == [true, true, true, false]
  expect 30 < arrivals(edit lossy).sum() < 70
}

test "a chunk that's lost is still on the trail" {
  var network = network_with(`{"cuts": [{"between": ["tokyo", "berlin"]}]}`)
  expect arrivals(edit network) == [0, 0, 0, 0]
  [transfer] = network.trail.transfers else panic("expected one transfer")
  expect transfer.shape.fields() == ["amount"] and transfer.retries == 99 and transfer.cells == 200
}

test "an outage includes its first tick, and not its last" {
  outage = faults.parse(`{"outages": [{"node": "tokyo", "from": 2, "until": 4}]}`, [tokyo])
  expect [1, 2, 3, 4].map(now => outage.is_down(tokyo, now)) == [false, true, true, false]
}

test "faults that can't happen are refused" {
  text = each(
    `{"outages": [{"node": "bonn"}]}`,
    `{"cuts": [{"between": ["tokyo", "bonn"]}]}`,
    `{"outages": [{"node": "tokyo", "from": 4, "until": 4}]}`,
    `{"loss_percent": 101}`,
    `{"max_delay": 0}`,
  )
  expect network_with(text) fails BadInput { .. }
}
