// Outages, cuts and lost messages, as the command shows them.
import server/scenarios
import ../main { run_plan }
import ../small

test "a checkpoint that crosses a border is on the trail" with scenarios {
  plan = small.edited(`"value": "0"`, `"value": "0", "checkpoint": true`)
  result = run_plan(plan, small.csvs, faults: `{"outages": [{"node": "munich"}]}`)
  trail = result.stdout.lines().map(line => line.words().list().join(" "))
  expect trail.any(
    line => line.ends_with(
      "berlin (DE) paris (FR) paid (checkpoint) amount, product 0 permitted by prices (sales.amount)"
    )
  )
}

test "a step that waits names the restriction, and the exit code is 1" with scenarios {
  faults = `{"outages": [{"node": "berlin"}, {"node": "munich"}, {"node": "paris"}]}`
  result = run_plan(small.plan_json, small.csvs, faults)
  expect result.exit_code == 1
  expect result.stdout.contains(
    "- paid waits: restriction prices permits only DE, FR (sales.amount); no answer from berlin, munich, paris\n"
  )
}

test "a transfer that never gets through is named" with scenarios {
  faults = `{"cuts": [{"between": ["tokyo", "berlin"]}, {"between": ["tokyo", "munich"]}]}`
  result = run_plan(small.edited(`["DE", "FR"]`, `["DE"]`), small.csvs, faults)
  expect result.exit_code == 1
  expect result.stdout.contains("- by_unit isn't getting through from berlin to tokyo\n")
}
