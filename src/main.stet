// The command: reads a plan and its tables, simulates the nodes, and prints what came of it.
import cli
import io
import system
import ./chunks { ChunkRows }
import ./datasets { Dataset }
import ./faults { Faults }
import ./messages
import ./nodes
import ./plan_file { BadInput, PlanFile, bad_input }
import ./planning
import ./printout
import ./simulation { Ending, Patience, Settings }
import ./tables

// Every message has to meet the rule on Node.send.
claim never uses messages.Envelope.seal except [nodes.Node.send]

// Builds a report on simulated nodes, keeping restricted fields within their permitted countries.
data Options {
  folder: cli.File,             // has plan.json, and NAME.csv for each table
  faults: cli.File?,            // a JSON file of outages and network faults
  log: Bool,                    // also print each outage, wait and move
  chunk_rows: ChunkRows = 100,  // rows in each message
  patience: Patience = 500,     // heartbeats with no progress before giving up
}

Options is cli.Cli { folder as "FOLDER", faults as "--faults FILE" }

fn load_tables(folder: Path, file: PlanFile) -> List<Dataset> {
  file.tables.map(entry => {
    path = folder.inside("{entry.name}.csv")
      else fail bad_input("table {entry.name}: that can't be a file's name")
    tables.load(entry, file.restrictions, io.read_text(path))
  })
}

fn exit_code(ending: Ending) -> u8 {
  match ending {
    :delivered(_) => 0
    :stalled(_) => 1
    :failed(_) => 2
  }
}

// Returns what to print, and the exit code.
fn run(options: Options) -> (Text, u8) {
  folder = options.folder.path()
  file = plan_file.parse(io.read_text("{folder}/plan.json"))
  contents = load_tables(folder, file)
  plan = planning.check(file, contents)
  chosen_faults = if options.faults is some(named) {
    faults.parse(io.read_text(named.path()), plan.sites)
  } else {
    Faults {}
  }

  settings = Settings { chunk_rows: options.chunk_rows, patience: options.patience }
  outcome = simulation.run(plan, contents, chosen_faults, settings, _ => {})
  (printout.describe(plan, outcome, options.log), exit_code(outcome.ending))
}

fn main() -> u8 {
  options = cli.read<Options>("borders") catch e { return cli.report(e) }
  (output, code) = run(options) catch e {
    return match e {
      BadInput(problem) => io.report(2, "borders: {system.unquoted_line(problem.message)}")
      io.Error(problem) => io.report(2, "borders: {problem}")
    }
  }

  io.with_stdout(print => print(output)) catch e {
    return io.report(3, "borders: output was lost: {e}")
  }

  code
}
