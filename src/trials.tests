// Runs a made-up plan under made-up faults, and keeps what was sent.
import ./chunks { Chunk }
import ./datasets { Dataset }
import ./faults { Faults }
import ./messages { Heartbeat }
import ./model { Model, Table }
import ./planning
import ./plans { Plan, Shipment }
import ./policy { Country }
import ./simulation { Outcome, Patience, Settings }
import ./tables

pub data SentChunk { from: Text, to: Text, shipment: Shipment, chunk: Chunk }

pub data Trial {
  model: Model,
  faults: Faults,
  plan: Plan,
  outcome: Outcome,
  chunks: List<SentChunk>,
  last_gossip: Map<Text, Frozen<List<Heartbeat?>>>,  // By its sender.
}

pub fn csv_of(contents: Table) -> Text {
  lines = contents.rows.map(row => contents.header.map(field => row[field]))
  ([contents.header] + lines).map(cells => cells.join(",")).join("\n")
}

// Each table's name and text.
pub fn csvs_of(model: Model) -> List<(Text, Text)> {
  model.tables.map((name, contents) => (name, csv_of(contents)))
}

pub fn load_tables(model: Model) -> List<Dataset> {
  model.file.tables.map(
    entry => tables.load(entry, model.file.restrictions, csv_of(model.tables[entry.name]))
  )
}

pub fn plan_of(model: Model) -> Plan { planning.check(model.file, load_tables(model)) }

pub fn run(model: Model, faults: Faults, patience: Patience = 100) -> Trial {
  plan = plan_of(model)
  var chunks = List<SentChunk>(), last_gossip = Map<Text, Frozen<List<Heartbeat?>>>()
  settings = Settings { chunk_rows: 2, patience }
  outcome = simulation.run(plan, load_tables(model), faults, settings, envelope => {
    match envelope.message {
      :gossip(heartbeats) => last_gossip[envelope.from.name] = heartbeats
      :request(_, _) => {}
      :chunk(shipment, chunk) =>
        chunks.push(SentChunk { from: envelope.from.name, to: envelope.to.name, shipment, chunk })
    }
  })

  Trial { model, faults, plan, outcome, chunks, last_gossip }
}

// This comes from the plan file, and not from the address on an envelope.
pub fn Trial.country_of(self, node: Text) -> Country { @model.file.nodes[node] }
