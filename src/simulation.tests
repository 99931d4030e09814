import ./samples { lines_of }
import ./small

const small_report: List<Text> = ["food 140 14", "fuel 40 4"]

fn run_small(faults_json: Str, plan_json: Str = small.plan_json) -> Outcome {
  plan = small.plan(plan_json)
  faults = faults.parse(faults_json, plan.sites)
  run(
    plan,
    small.load_tables(plan_json),
    faults,
    Settings { chunk_rows: 1, patience: 200 },
    _ => {},
  )
}

fn Outcome.report(self) -> List<Text> {
  :delivered(report) = @ending else return []
  lines_of(report)
}

// Lists each step that was run, as step@node.
fn Outcome.runs(self) -> Text {
  plan = small.plan()
  runs = @log.filter_map(entry => {
    :noted(:ran(step)) = entry.happening else return none
    some("{plan.steps[step].name}@{plan.sites[entry.node].name}")
  })

  runs.join(" ")
}

fn Outcome.transfers(self) -> List<Text> {
  @trail.transfers.map(each => "{each.from.name}>{each.to.name} {each.shape.fields().join(" ")}")
}

fn Outcome.waiting_steps(self) -> List<Text> {
  :stalled(some(placement)) = @ending else return []
  placement.waits.map(wait => small.plan().steps[wait.step].name)
}

test "with no faults, each step runs once, and only the lookup and the total travel" {
  outcome = run_small("\{}")
  expect outcome.report() == small_report
  expect outcome.runs() == "paid@berlin sorted@berlin by_unit@berlin report@tokyo"
  expect outcome.transfers() == ["tokyo>berlin id unit", "berlin>tokyo unit amount orders"]
  expect outcome.trail.transfers.all(transfer => transfer.retries == 0)
}

test "lost, repeated and reordered messages don't change the report" {
  outcome = run_small(
    `{"loss_percent": 40, "repeat_percent": 40, "max_delay": 4, "seed": SEED}`.replace(
      "SEED",
      "{each(0..20)}",
    )
  )
  expect outcome.report() == small_report
}

test "an outage of any node at any moment doesn't change the report" {
  node = each("tokyo", "berlin")
  from = each(0..15)
  outcome = run_small(
    `{"outages": [{"node": "` + node + "\", \"from\": {from}, \"until\": {from + each(1, 20)}}]}"
  )
  expect outcome.report() == small_report
}

test "steps move to another permitted node when their host goes down" {
  copied = small.edited(`["berlin"]`, `["berlin", "munich"]`)
  outcome = run_small(`{"outages": [{"node": "berlin", "from": 3}]}`, copied)
  expect outcome.report() == small_report
  expect outcome.runs() == "paid@berlin paid@munich sorted@munich by_unit@munich report@tokyo"
}

test "steps move to another permitted node when their transfers keep getting lost" {
  copied = small.edited(`["berlin"]`, `["berlin", "munich"]`)
  outcome = run_small(`{"cuts": [{"between": ["tokyo", "berlin"]}]}`, copied)
  expect outcome.report() == small_report
  expect outcome.runs() == "paid@berlin paid@munich sorted@munich by_unit@munich report@tokyo"
}

test "small parcels go around a failing link, if that's cheaper than moving the details" {
  outcome = run_small(`{"cuts": [{"between": ["tokyo", "berlin"]}]}`)
  expect outcome.report() == small_report
  expect outcome.runs() == "paid@berlin sorted@berlin by_unit@berlin report@tokyo"
  expect outcome.transfers().last() == "munich>tokyo unit amount orders"
}

test "restricted data goes around a failing link only through a permitted country" {
  cuts = `{"cuts": [{"between": ["tokyo", "berlin"]}, {"between": ["tokyo", "munich"]}]}`
  outcome = run_small(cuts)
  expect outcome.report() == small_report
  expect outcome.transfers().last() == "paris>tokyo unit amount orders"

  kept_home = run_small(cuts, small.edited(`["DE", "FR"]`, `["DE"]`))
  expect kept_home.ending is :stalled(_)
  expect kept_home.trail.transfers.all(
    transfer => transfer.to.country != "FR" or not transfer.shape.fields().has("amount")
  )
}

test "a link that failed is tried again if there's no other way" {
  outcome = run_small(
    `{"cuts": [{"between": ["tokyo", "berlin"], "from": 2, "until": 100}]}`,
    small.edited(`, "munich": "DE", "paris": "FR"`, ""),
  )
  expect outcome.report() == small_report and outcome.ended > 100
}

test "a link that comes back is used, however long it was cut" {
  outages = `"outages": [{"node": "munich", "until": 950}]`
  cuts =
    `"cuts": [{"between": ["tokyo", "berlin"], "until": 1000}, {"between": ["tokyo", "munich"]}]`
  outcome = run_small("\{{outages}, {cuts}}", small.edited(`["DE", "FR"]`, `["DE"]`))
  expect outcome.report() == small_report
}

test "nodes that are linked only in a long chain still finish the report" {
  hops = List.filled_by(10, number => "hop{number}")
  plan_json =
    small.edited(`"munich": "DE", "paris": "FR"`, hops.map(hop => "\"{hop}\": \"JP\"").join(", "))
  chain = ["tokyo"] + hops + ["berlin"]
  var cuts = List<Text>()
  for at, one in chain {
    for other in chain[min(at + 2, chain.size)..] {
      cuts.push("\{\"between\": [\"{one}\", \"{other}\"]}")
    }
  }

  expect run_small("\{\"cuts\": [{cuts.join(", ")}]}", plan_json).report() == small_report
}

test "a node's one working link is found, however many others it has" {
  branches = List.filled_by(40, number => "branch{number}")
  plan_json = small.edited(
    `"munich": "DE", "paris": "FR"`,
    branches.map(branch => "\"{branch}\": \"JP\"").join(", "),
    small.edited(`["tokyo"]`, `["berlin"]`),
  )
  cuts = (["tokyo"] + branches[..39]).map(node => "\{\"between\": [\"berlin\", \"{node}\"]}")
  expect run_small("\{\"cuts\": [{cuts.join(", ")}]}", plan_json).report() == small_report
}

fn checkpointing_paid() -> Text {
  small.edited(`"value": "0"`, `"value": "0", "checkpoint": true`)
}

test "a checkpoint lets the work go on after the table's node is gone" {
  outage = `{"outages": [{"node": "tokyo", "until": 30}, {"node": "berlin", "from": 25}]}`
  expect run_small(outage).waiting_steps() == ["sales"]

  outcome = run_small(outage, checkpointing_paid())
  expect outcome.report() == small_report
  expect outcome.runs() == "paid@berlin sorted@munich by_unit@munich report@tokyo"
}

test "a checkpoint is kept only on disk when no other permitted node is up" {
  outages = `{"outages": [{"node": "munich"}, {"node": "paris"}, {"node": "berlin", "from": 8, "until": 40}]}`
  outcome = run_small(outages, checkpointing_paid())
  expect outcome.report() == small_report
  expect outcome.runs() == "paid@berlin sorted@berlin by_unit@berlin report@tokyo"
  expect outcome.transfers() == ["tokyo>berlin id unit", "berlin>tokyo unit amount orders"]
}

test "steps wait for as long as no permitted node is up" {
  outcome = run_small(`{"outages": [{"node": "berlin"}, {"node": "munich"}, {"node": "paris"}]}`)
  expect outcome.waiting_steps() == ["sales", "paid", "sorted", "by_unit"]
  expect outcome.transfers() == []
}

test "a run outlasts an outage that's longer than its patience" {
  expect run_small(`{"outages": [{"node": "berlin", "until": 1000}]}`).report() == small_report
}

test "a join that would count a row twice ends the run" {
  outcome = run_small("\{}", small.edited(`{"product": "id"}`, `{"product": "unit"}`))
  expect outcome.ending is :failed(StepFailed { problem: :repeated_key, .. })
}
