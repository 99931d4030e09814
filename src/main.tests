// Runs the real main on a simulated machine. The tests here are of its output and exit codes. Each
// other subject has a file in command/, whose tests call `run_plan`.
import json
import server/scenarios { CommandResult, run_command, start_command, write_file }
import ./small
import ./trials
import ./worlds

// A table's name, and the text of its CSV file.
pub type Csv = (Text, Text)

// Plays the scene on a new machine, which has the plan and its tables in the folder p.
fn with_plan(plan: Str, csvs: [Csv], scene: fn()) {
  scenarios.run(main, autostart: false, () => {
    write_file("p/plan.json", plan)
    for (name, text) in csvs { write_file("p/{name}.csv", text) }
    scene()
  })
}

// Runs the command once. `plan` and `faults` are the whole texts of those files.
pub fn run_plan(plan: Str, csvs: [Csv], faults: Str? = none, options: Str = "") -> CommandResult {
  var result = CommandResult {}
  with_plan(plan, csvs, () => {
    var arguments = "p {options}"
    if faults is some(text) {
      write_file("faults.json", text)
      arguments += " --faults faults.json"
    }

    result = run_command(arguments)
  })

  result
}

// What the command gives for a mistake in its input.
pub fn refusal(message: Str) -> CommandResult {
  CommandResult { exit_code: 2, stderr: "borders: {message}\n" }
}

const small_output = """
  Report, delivered to tokyo (JP) at tick 8:
  unit  amount  orders
  food     140      14
  fuel      40       4

  Steps that were run:
  tick  step     node
     1  paid     berlin (DE)
     3  sorted   berlin (DE)
     4  by_unit  berlin (DE)
     8  report   tokyo (JP)

  Fields that crossed a border:
  tick  from         to           data      fields                retries  basis
     2  tokyo (JP)   berlin (DE)  products  id, unit              0        unrestricted
     7  berlin (DE)  tokyo (JP)   by_unit   unit, amount, orders  0        approved under prices (sales.amount)

  Cells sent: 12, of which 12 crossed a border.

  """

test "prints the report, where each step ran, and what crossed a border" with scenarios {
  expect run_plan(small.plan_json, small.csvs) == CommandResult { stdout: small_output }
  logged = run_plan(small.plan_json, small.csvs, options: "--log")
  expect logged.stdout.contains("1  berlin  takes on by_unit\n")
}

test "a column's numbers are printed exactly, with the places that they need" with scenarios {
  sales = "customer,product,amount\nann,tea,1234567\nbo,oil,0.025\n"
  result = run_plan(small.plan_json, [("sales", sales), ("products", small.products_csv)])
  expect result.stdout.contains("food  1,234,567.000       1\nfuel          0.025       1\n")
}

test "rows that a join would miscount end the run with 2, and aren't shown" with scenarios {
  products = "id,unit\ntea,food\n"
  result = run_plan(small.plan_json, [("sales", small.sales_csv), ("products", products)])
  expect result.exit_code == 2 and not result.stdout.contains("rice")
  expect result.stdout.starts_with(
    "No report: step sorted failed on berlin: a row has no match in the lookup, so it would be left out.\n"
  )
}

test "a missing or wrong file is refused with 2" with scenarios {
  with_plan(small.plan_json, small.csvs, () => {
    expect run_command("x") == refusal(`"x/plan.json": no such file or folder`)
  })

  expect run_plan(small.plan_json, small.csvs, faults: `{"outages": [{"node": "bonn"}]}`)
    == refusal("outages: there's no node bonn")
  expect run_plan(small.plan_json.replace(`"products"`, `"../products"`), small.csvs)
    == refusal("table ../products: that can't be a file's name")
}

test "a reader that goes away ends the tool with 141" with scenarios {
  with_plan(small.plan_json, small.csvs, () => {
    process = start_command("p")
    process.close_output()
    expect process.wait_for_exit(1m) == 141
  })
}

// The other tests check a trial against the model, so this carries their checks over to the files.
test "a made-up plan in files gives what its trial does" (seed: u32) with scenarios {
  set_time_limit(120s)
  model = worlds.made_up_model(seed)
  trial = trials.run(model, worlds.made_up_faults(seed, model))
  result = run_plan(
    json.encode(model.file),
    trials.csvs_of(model),
    faults: json.encode(trial.faults),
    options: "--log --chunk-rows 2 --patience 100",
  )
  expect result == CommandResult {
    exit_code: if trial.outcome.ending is :delivered(_) { 0 } else { 1 },
    stdout: printout.describe(trial.plan, trial.outcome, shows_log: true),
  }
}
