// Words the outcome of a run for the user.
import printf
import unicode { Align }
import ./datasets { Dataset }
import ./placement { Placement }
import ./plans { Plan }
import ./policy { Country, Limit }
import ./simulation { Happening, Outcome }
import ./sites { NodeId, Site }
import ./trail { Trail, Transfer }
import ./values { Amount, Value }
import ./views { Wait }

pub fn describe(plan: Plan, outcome: Outcome, shows_log: Bool) -> Text {
  var sections: List<Text> = [
    ending(plan, outcome),
    runs(plan, outcome),
    crossings(plan, outcome.trail),
    traffic(outcome.trail),
  ]
  if shows_log { sections.push(log(plan, outcome)) }
  sections.join("\n")
}

fn line(text: Str) -> Text { printf.replace_control_chars(text) + "\n" }

fn section(title: Str, header: List<Text>, rows: [List<Text>]) -> Text {
  if rows.is_empty() { return "{title}: none\n" }
  "{title}:\n{unicode.format_table([header] + rows, [:right])}"
}

fn place_name(site: Site) -> Text { "{site.name} ({site.country})" }

fn node_names(plan: Plan, nodes: [NodeId]) -> Text {
  nodes.map(node => plan.sites[node].name).join(", ")
}

fn ending(plan: Plan, outcome: Outcome) -> Text {
  match outcome.ending {
    :delivered(report) => {
      site = plan.sites[plan.report_node()]
      line("Report, delivered to {place_name(site)} at tick {outcome.ended}:")
        + report_table(report)
    }
    :failed(failure) => line(
      "No report: step {plan.steps[failure.step].name} failed on {plan.sites[failure.host].name}: {failure.problem.message()}."
    )
    :stalled(placement) => {
      reasons = if placement is some(last) {
        unfinished(plan, last)
      } else {
        ["every node is down"]
      }

      line("No report by tick {outcome.ended}:")
        + reasons.map(reason => line("- {reason}")).join("")
    }
  }
}

fn report_table(report: Dataset) -> Text {
  columns = report.shape.columns
  places =
    List.filled_by(columns.size, at => report.rows.map(row => places_in(row[at])).max() else 0)
  rows = report.rows.map(row => List.filled_by(row.size, at => cell(row[at], places[at])))
  alignments = columns.map(column => if column.kind is :text { Align.left } else { Align.right })
  unicode.format_table([report.shape.fields()] + rows, alignments)
}

fn places_in(value: Value) -> Int {
  :number(amount) = value else return 0
  (_, fraction) = amount.text().without_trailing_zeros().cut('.')
  fraction?.size else 0
}

// `places` is enough for every number in the column, so only zeros are dropped.
fn cell(value: Value, places: Int) -> Text {
  match value {
    :text(text) => text
    :number(amount) => {
      digits = amount.text().with_commas()
      digits[..digits.size - (Amount.places - places)].trim_suffix(".")
    }
  }
}

fn unfinished(plan: Plan, placement: Placement) -> List<Text> {
  waits = placement.waits.map(wait => describe_wait(plan, wait))
  fetches = placement.fetches.map(fetch => {
    "{plan.name_of(fetch.shipment.parcel)} isn't getting through from {plan.sites[fetch.from].name} to {plan.sites[fetch.to].name}"
  })

  if waits.is_empty() and fetches.is_empty() { return ["the nodes still disagree on who has what"] }
  waits + fetches
}

fn describe_wait(plan: Plan, wait: Wait) -> Text {
  var reasons = by_origins(merged(wait.hosting.limits), limit => {
    countries = Set.of(limit.countries + limit.approved_for).keys()
    permitted = if countries.is_empty() { "no country" } else { "only {countries.join(", ")}" }
    "restriction {limit.restriction} permits {permitted}"
  })

  down = wait.hosting.hosts
  if not down.is_empty() { reasons.push("no answer from {node_names(plan, down)}") }
  "{plan.steps[wait.step].name} waits: {reasons.join("; ")}"
}

// A source field may reach a step in several ways, each with its own approvals. This leaves it one
// limit under each restriction, with just the countries that all of those permit.
fn merged(limits: [Limit]) -> List<Limit> {
  limits.group_by(limit => (limit.restriction, limit.origin)).map((_, alike) => {
    approved_for =
      alike[0].approved_for.filter(country => alike.all(limit => limit.permits(country)))
    Limit { ..alike[0], approved_for }
  })
}

fn runs(plan: Plan, outcome: Outcome) -> Text {
  rows = outcome.log.filter_map(entry => {
    :noted(:ran(step)) = entry.happening else return none
    row: List<Text> = ["{entry.tick}", plan.steps[step].name, place_name(plan.sites[entry.node])]
    some(row)
  })

  section("Steps that were run", ["tick", "step", "node"], rows)
}

fn crossings(plan: Plan, trail: Trail) -> Text {
  rows = trail.transfers
    .filter(transfer => transfer.crosses_border())
    .map(transfer => crossing(plan, transfer))
  section(
    "Fields that crossed a border",
    ["tick", "from", "to", "data", "fields", "retries", "basis"],
    rows,
  )
}

fn crossing(plan: Plan, transfer: Transfer) -> List<Text> {
  name = plan.name_of(transfer.shipment.parcel)
  purpose = transfer.shipment.purpose
  fields = transfer.shape.fields()
  [
    "{transfer.started}",
    place_name(transfer.from),
    place_name(transfer.to),
    if purpose is :input { name } else { "{name} ({purpose.name})" },
    if fields.is_empty() { "(only how many rows)" } else { fields.join(", ") },
    "{transfer.retries}",
    basis(transfer.shape.whole_label().limits, transfer.to.country),
  ]
}

// Says why data with these limits could enter the country.
fn basis(limits: [Limit], country: Country) -> Text {
  if limits.is_empty() { return "unrestricted" }
  phrases = by_origins(limits, limit => {
    if limit.countries.has(country) {
      "permitted by {limit.restriction}"
    } else {
      "approved under {limit.restriction}"
    }
  })

  phrases.join("; ")
}

// Words each limit, and lists the source fields after it, merging those that are worded alike.
fn by_origins(limits: [Limit], word: fn(Limit) -> Text) -> List<Text> {
  limits.group_by(word).map((wording, alike) => {
    "{wording} ({Set.of(alike.map(limit => limit.origin)).keys().join(", ")})"
  })
}

fn traffic(trail: Trail) -> Text {
  all = trail.transfers.sum(transfer => transfer.cells)
  abroad =
    trail.transfers.filter(transfer => transfer.crosses_border()).sum(transfer => transfer.cells)
  "Cells sent: {all.with_commas()}, of which {abroad.with_commas()} crossed a border.\n"
}

fn log(plan: Plan, outcome: Outcome) -> Text {
  rows = outcome.log.map(entry => {
    row: List<Text> = [
      "{entry.tick}",
      plan.sites[entry.node].name,
      describe_happening(plan, entry.happening),
    ]
    row
  })

  section("Log", ["tick", "node", "event"], rows)
}

fn describe_happening(plan: Plan, happening: Happening) -> Text {
  match happening {
    :went_down => "goes down"
    :came_up => "comes back"
    :noted(:takes_on(step)) => "takes on {plan.steps[step].name}"
    :noted(:ran(step)) => "runs {plan.steps[step].name}"
    :noted(:doubts_link(from)) => "keeps losing messages from {plan.sites[from].name}"
    :noted(:waits(wait)) => describe_wait(plan, wait)
  }
}
