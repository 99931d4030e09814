// These tests run the real main on a simulated machine.
import json
import server/scenarios { CommandResult, run_command, start_command, write_file }
import ./small
import ./trials
import ./worlds

// A table's name, and the text of its CSV file.
pub type Csv = (Text, Text)

// Plays the scene on a new machine, which has the plan and its tables in the folder p.
fn with_plan(plan: Str, csvs: [Csv], scene: fn()) {
  scenarios.run(main, autostart: false, () => {
    write_file("p/plan.json", plan)
    for (name, text) in csvs { write_file("p/{name}.csv", text) }
    scene()
  })
}

// Runs the command once. `plan` and `faults` are the whole texts of those files.
pub fn run_plan(plan: Str, csvs: [Csv], faults: Str? = none, options: Str = "") -> CommandResult {
  var result = CommandResult {}
  with_plan(plan, csvs, () => {
    var arguments = "p {options}"
    if faults is some(text) {
      write_file("faults.json", text)
      arguments += " --faults faults.json"
    }

    result = run_command(arguments)
  })

  result
}

// What the command gives for a mistake in its input.
pub fn refusal(message: Str) -> CommandResult {
  CommandResult { exit_code: 2, stderr: "borders: {message}\n" }
}

// Runs a test's commands on a machine that has the small plan in the folder p.
fn with_tool(scene: fn()) {
  files = [
    ("p/plan.json", small.plan_json),
    ("p/sales.csv", small.sales_csv),
    ("p/products.csv", small.products_csv),
  ]
  scenarios.run(main, autostart: false, files: files.map(x => (x.0, x.1.bytes)), scene)
}

const small_output = """
  Report, delivered to tokyo (JP) at tick 8:
  unit  amount  orders
  food     140      14
  fuel      40       4

  Steps that were run:
  tick  step     node
     1  paid     berlin (DE)
     3  sorted   berlin (DE)
     4  by_unit  berlin (DE)
     8  report   tokyo (JP)

  Fields that crossed a border:
  tick  from         to           data      fields                retries  basis
     2  tokyo (JP)   berlin (DE)  products  id, unit              0        unrestricted
     7  berlin (DE)  tokyo (JP)   by_unit   unit, amount, orders  0        approved under prices (sales.amount)

  Cells sent: 12, of which 12 crossed a border.

  """

test "prints the report, where each step ran, and what crossed a border" with scenarios {
  with_tool(() => {
    expect run_command("p") == CommandResult { stdout: small_output }
    expect run_command("p --log").stdout.contains("1  berlin  takes on by_unit\n")
  })
}

test "a column's numbers are printed exactly, with the places that they need" with scenarios {
  with_tool(() => {
    write_file("p/sales.csv", "customer,product,amount\nann,tea,1234567\nbo,oil,0.025\n")
    expect run_command("p").stdout
      .contains("food  1,234,567.000       1\nfuel          0.025       1\n")
  })
}

test "a checkpoint that crosses a border is on the trail" with scenarios {
  with_tool(() => {
    write_file("f.json", `{"outages": [{"node": "munich"}]}`)
    write_file("p/plan.json", small.edited(`"value": "0"`, `"value": "0", "checkpoint": true`))
    trail =
      run_command("p --faults f.json").stdout.lines().map(line => line.words().list().join(" "))
    expect trail.any(
      line => line.ends_with(
        "berlin (DE) paris (FR) paid (checkpoint) amount, product 0 permitted by prices (sales.amount)"
      )
    )
  })
}

test "a step that waits names the restriction, and the exit code is 1" with scenarios {
  with_tool(() => {
    write_file("f.json", `{"outages": [{"node": "berlin"}, {"node": "munich"}, {"node": "paris"}]}`)
    result = run_command("p --faults f.json")
    expect result.exit_code == 1
    expect result.stdout.contains(
      "- paid waits: restriction prices permits only DE, FR (sales.amount); no answer from berlin, munich, paris\n"
    )
  })
}

test "a transfer that never gets through is named" with scenarios {
  with_tool(() => {
    write_file(
      "f.json",
      `{"cuts": [{"between": ["tokyo", "berlin"]}, {"between": ["tokyo", "munich"]}]}`,
    )
    write_file("p/plan.json", small.edited(`["DE", "FR"]`, `["DE"]`))
    result = run_command("p --faults f.json")
    expect result.exit_code == 1
    expect result.stdout.contains("- by_unit isn't getting through from berlin to tokyo\n")
  })
}

test "rows that a join would miscount end the run with 2, and aren't shown" with scenarios {
  with_tool(() => {
    write_file("p/products.csv", "id,unit\ntea,food\n")
    result = run_command("p")
    expect result.exit_code == 2 and not result.stdout.contains("rice")
    expect result.stdout.starts_with(
      "No report: step sorted failed on berlin: a row has no match in the lookup, so it would be left out.\n"
    )
  })
}

test "a missing or wrong file is refused with 2" with scenarios {
  with_tool(() => {
    expect run_command("x") == CommandResult {
      exit_code: 2,
      stderr: "borders: \"x/plan.json\": no such file or folder\n",
    }

    write_file("f.json", `{"outages": [{"node": "bonn"}]}`)
    expect run_command("p --faults f.json")
      == CommandResult { exit_code: 2, stderr: "borders: outages: there's no node bonn\n" }

    write_file("p/plan.json", small.plan_json.replace(`"products"`, `"../products"`))
    expect run_command("p") == CommandResult {
      exit_code: 2,
      stderr: "borders: table ../products: that can't be a file's name\n",
    }
  })
}

test "a reader that goes away ends the tool with 141" with scenarios {
  with_tool(() => {
    process = start_command("p")
    process.close_output()
    expect process.wait_for_exit(1m) == 141
  })
}

// The other tests check a trial against the model, so this carries their checks over to the files.
test "a made-up plan in files gives what its trial does" (seed: u32) with scenarios {
  set_time_limit(120s)
  model = worlds.made_up_model(seed)
  trial = trials.run(model, worlds.made_up_faults(seed, model))
  with_tool(() => {
    write_file("p/plan.json", json.encode(model.file))
    write_file("f.json", json.encode(trial.faults))
    for name, contents in model.tables { write_file("p/{name}.csv", trials.csv_of(contents)) }

    expect run_command("p --faults f.json --log --chunk-rows 2 --patience 100") == CommandResult {
      exit_code: if trial.outcome.ending is :delivered(_) { 0 } else { 1 },
      stdout: printout.describe(trial.plan, trial.outcome, shows_log: true),
    }
  })
}
