// Reads back what's printed for made-up runs, and compares it with what was sent and with the
// model.
import random
import ./atlases { Hosting }
import ./model { Model, Origin }
import ./model_hosts
import ./small
import ./trials { SentChunk, Trial }
import ./worlds

// Returns the cells of each line of a section, without its title and its header.
fn cells_under(output: Str, title: Str) -> List<List<Text>> {
  section = output.split_text("\n\n").first_where(section => section.starts_with(title))
    else panic("no section {title}")
  lines = section.lines()
  if lines == ["{title}: none"] { return [] }
  lines[2..].map(line => {
    line.split_text("  ").map(cell => Text(cell.trim())).filter(cell => not cell.is_empty())
  })
}

// Takes apart "this (a, b); that (c)", into (this, a), (this, b) and (that, c).
fn cited(text: Str) -> List<(Text, Text)> {
  var pairs = List<(Text, Text)>()
  for phrase in text.split_text("; ") {
    (wording, some(origins)) = phrase.cut_text(" (") else continue
    for origin in origins.trim_suffix(")").split_text(", ") { pairs.push((wording, origin)) }
  }

  pairs
}

fn place_of(trial: Trial, node: Text) -> Text { "{node} ({trial.country_of(node)})" }

fn check_report(trial: Trial, output: Str) {
  if trial.outcome.ending is not :delivered(_) {
    expect output.starts_with("No report")
    return
  }

  last = trial.model.file.report.from
  fields = trial.model.fields(last)
  expect output.starts_with("Report, delivered to {place_of(trial, trial.model.file.report.at)} at")
  expect output.lines()[1].words().list().join(" ") == fields.join(" ")
  printed = cells_under(output, "Report").map(cells => List.filled_by(cells.size, at => {
    if not trial.model.is_number(last, fields[at]) { return cells[at] }
    model.number_text(model.units_of(cells[at].replace(",", "")))
  }))

  expect printed == trial.model.cells(last, fields)
}

fn is_abroad(trial: Trial, sent: SentChunk) -> Bool {
  trial.country_of(sent.from) != trial.country_of(sent.to)
}

// There's a line for each shipment that crossed a border, and no other.
fn check_crossings(trial: Trial, output: Str) {
  abroad = trial.chunks.filter(sent => is_abroad(trial, sent))
  shipments = abroad.group_by(sent => (sent.from, sent.to, sent.shipment)).values()
  lines = cells_under(output, "Fields that crossed a border")
  expect lines.size == shipments.size
  for at, chunks in shipments { check_crossing(trial, chunks, lines[at]) }

  cells = output.lines().filter(line => line.starts_with("Cells sent: "))
  expect cells
    == ["Cells sent: {cells_in(trial.chunks)}, of which {cells_in(abroad)} crossed a border."]
}

fn cells_in(chunks: [SentChunk]) -> Text {
  chunks.sum(sent => sent.chunk.contents.rows.sum(row => row.size)).with_commas()
}

fn check_crossing(trial: Trial, chunks: [SentChunk], line: [Text]) {
  [_, from, to, name, listed, retries, basis] = line else panic("a crossing has seven cells")
  first = chunks[0]
  step = trial.plan.name_of(first.shipment.parcel)
  fields = Set.of(chunks.flat_map(sent => sent.chunk.contents.shape.fields())).keys()
  expect from == place_of(trial, first.from) and to == place_of(trial, first.to)
  expect name == match first.shipment.purpose {
    :input => "{step}"
    :checkpoint => "{step} (checkpoint)"
    :relay => "{step} (relay)"
  }

  expect listed == if fields.is_empty() { "(only how many rows)" } else { fields.join(", ") }
  expect retries == "{chunks.size - Set.of(chunks.map(sent => sent.chunk.offset)).size}"

  // The basis names each restricted field that the data comes from, and why it could go there.
  origins = trial.model.origins(step, fields)
  expect (basis == "unrestricted") == origins.is_empty()
  expect Set.of(cited(basis)) == Set.of(origins.map(origin => {
    is_listed =
      trial.model.restriction(origin.restriction).countries.has(trial.country_of(first.to))
    (
      "{if is_listed { "permitted by" } else { "approved under" }} {origin.restriction}",
      origin.field,
    )
  }))
}

// Returns how many waits name both a restriction and a node that doesn't answer.
fn check_waits(trial: Trial, output: Str) -> Int {
  listed = output.lines()
    .filter_map(line => line.strip_prefix("- "))
    .filter(line => line.contains(" waits: "))
  var waiting = List<Text>()
  if trial.outcome.ending is :stalled(some(placement)) {
    waiting = placement.waits.map(wait => trial.plan.steps[wait.step].name)
  }

  expect listed.map(line => Text(line.cut(' ').0)) == waiting

  logged =
    cells_under(output, "Log").map(cells => cells[2]).filter(line => line.contains(" waits: "))
  expect logged.size == trial.outcome.log.count(entry => entry.happening is :noted(:waits(_)))

  lines = Set.of(listed.map(line => Text(line)) + logged).keys()
  for line in lines { check_wait(trial.model, line) }
  lines.count(line => line.contains("restriction") and line.contains("no answer"))
}

// A wait accounts for each node: it names just the restrictions that keep the node out, and if
// there are none, it names the node.
fn check_wait(world: Model, line: Str) {
  (step, some(reasons)) = line.cut_text(" waits: ") else panic("not a wait")
  (_, silent) = reasons.cut_text("no answer from ")
  expect (silent else "") == model_hosts.permitted_hosts(world, step).join(", ")

  parts = model_hosts.parts_read(world, step)
  named = cited(reasons).map(((wording, field)) => {
    (restriction, some(permitted)) =
      wording.trim_prefix("restriction ").cut_text(" permits ") else panic("not a restriction")
    (Origin { restriction, field }, Text(permitted))
  })

  // Two lists of countries for one field would contradict each other.
  expect Set.of(named.map(pair => pair.0)).size == named.size

  countries = model_hosts.candidates(world, step).map(node => world.file.nodes[node])
  for country in countries {
    barring = named.filter(((_, permitted)) => not permitted.contains(country)).map(pair => pair.0)
    expect Set.of(barring)
      == Set.of(parts.flat_map(part => world.barring(part.name, part.fields, country)))
  }

  expect named.all(((_, permitted)) => countries.any(country => not permitted.contains(country)))
}

test "the printed report, trail and waits say what happened" {
  set_time_limit(120s)
  var outage_waits = 0, approved_crossings = 0
  for seed in 1000..1400 {
    world = worlds.made_up_model(seed)
    trial = trials.run(world, worlds.made_up_faults(seed, world))
    output = describe(trial.plan, trial.outcome, shows_log: true)
    check_report(trial, output)
    check_crossings(trial, output)
    outage_waits += check_waits(trial, output)
    approved_crossings += output.count("approved under")
  }

  expect outage_waits >= 50 and approved_crossings >= 20
}

test "a wait gives each field the countries that all of its limits under a restriction permit" (
  seed: u32,
) {
  var rng = random.new(seed)
  abroad: List<Country> = ["JP", "SG", "US"]
  limits = List.filled_by(1 + rng.below(8), _ => Limit {
    restriction: "rule{rng.below(2)}",
    origin: "sales.field{rng.below(3)}",
    countries: ["DE"],
    approved_for: rng.sample(abroad, rng.below(4)),
  })

  line = describe_wait(small.plan(), Wait { step: 0, hosting: Hosting { limits, hosts: [] } })
  listed = cited(line.trim_prefix("sales waits: "))
  sources = limits.group_by(limit => (limit.restriction, limit.origin))
  expect listed.size == sources.size
  for (restriction, origin), alike in sources {
    opening = "restriction {restriction} permits only "
    (wording, _) = listed.first_where(pair => pair.0.starts_with(opening) and pair.1 == origin)
      else panic("{origin} isn't listed")
    for country in abroad + ["DE"] {
      expect wording.count(country) == Int(alike.all(limit => limit.permits(country)))
    }
  }
}
