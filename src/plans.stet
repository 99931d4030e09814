// The checked plan, which every node knows. It holds no table's values: just the steps, the fields
// that each one needs, where those may be, and a guess at their size.
import ./datasets { Dataset }
import ./policy { Country, Label, Limit }
import ./shapes { Calculation, Filter, Join, Shape, Total }
import ./sites { NodeId, Site }

// These are positions in a Plan's lists.
pub type StepId = Size
pub type ParcelId = Size

pub type Action =
  | source(at: List<NodeId>)  // A table, which these nodes have from the start.
  | filter(Filter)
  | join(Join)
  | total(Total)
  | calculate(Calculation)
  | deliver(to: NodeId)  // Hands over the finished report.

pub data Step {
  name: Text,
  action: Action,
  inputs: List<ParcelId>,
  output: ParcelId,       // It has every field that any later step needs.
  is_checkpointed: Bool,  // Its result is saved to disk, and copied to a second node.
}

// Some of the fields of a step's result. It's what nodes hold and send, so a field that no later
// step needs never travels.
pub data Parcel { step: StepId, shape: Shape, estimated_cells: Int }

pub type Purpose = input | checkpoint | relay

// What a transfer carries, and why.
pub data Shipment { parcel: ParcelId, purpose: Purpose }

// A step comes after those that it reads, and the last one delivers the report.
pub data Plan { sites: List<Site>, steps: List<Step>, parcels: List<Parcel> }

pub fn Plan.node_ids(self) -> List<NodeId> {
  claim result.size == @sites.size and every at, node in result { node == at }

  List.filled_by(@sites.size, node => node)
}

pub fn Plan.delivery(self) -> StepId { @steps.size - 1 }

pub fn Plan.report_node(self) -> NodeId {
  :deliver(node) = @steps[@delivery()].action else panic("the last step delivers the report")
  node
}

// The parcel that has all of this one's fields, and any others that its step keeps.
pub fn Plan.whole(self, parcel: ParcelId) -> ParcelId { @steps[@parcels[parcel].step].output }

pub fn Plan.name_of(self, parcel: ParcelId) -> Str { @steps[@parcels[parcel].step].name }

// Whether some node may not know how many rows the parcel has.
pub fn Plan.has_secret_size(self, parcel: ParcelId) -> Bool {
  @sites.any(site => not @parcels[parcel].shape.row_label.permits(site.country))
}

// Drops the fields of a step's result that aren't part of this parcel of it.
pub fn Plan.narrow(self, dataset: Dataset, parcel: ParcelId) -> Dataset {
  claim every country: Country {
    if dataset.shape.permits(country) { result.shape.permits(country) }
  }

  dataset.select(@parcels[parcel].shape.fields()) catch _ {
    panic("a result has its parcels' fields")
  }
}

// Whether one of the step's inputs has this limit.
pub spec fn Plan.is_limit_on(self, step: Int, limit: Limit) -> Bool {
  0 <= step < @steps.size and any input in @steps[step].inputs {
    input < @parcels.size
      and (@parcels[input].shape.row_label.limits.has(limit)
        or @parcels[input].shape.columns.any(column => column.label.limits.has(limit)))
  }
}

// Says where a step may run, which is where all of its inputs may be.
pub fn Plan.input_label(self, step: StepId) -> Label {
  claim every country: Country {
    result.permits(country)
      == @steps[step].inputs.all(input => @parcels[input].shape.permits(country))
  }

  claim every limit in result.limits { @is_limit_on(step, limit) }

  inputs = @steps[step].inputs
  var label = Label {}
  for input in inputs { label = label.combined(@parcels[input].shape.whole_label()) }

  label
}

// The parcels that a node has without running anything.
pub fn Plan.tables_at(self, node: NodeId) -> List<ParcelId> {
  @steps.filter(step => step.action is :source(at) and at.has(node)).map(step => step.output)
}

// The same inputs always give the same rows, in the same order. So a step can be run again
// anywhere, and the pieces of two runs fit together.
pub fn Action.run(self, take inputs: List<Dataset>) -> Dataset {
  claim if succeeds {
    match self {
      :source(_) => false
      :filter(filter) => result == (old inputs)[0].filter(filter)
      :join(join) => result == (old inputs)[0].join((old inputs)[1], join)
      :total(total) => result == datasets.total_of(old inputs, total)
      :calculate(calculation) => result == (old inputs)[0].calculate(calculation)
      :deliver(_) => result == (old inputs)[0]
    }
  }

  // So a node that may have the inputs may keep the result.
  claim if succeeds {
    every country: Country {
      if (old inputs).all(input => input.shape.permits(country)) { result.shape.permits(country) }
    }
  }

  match self {
    :source(_) => panic("a table is loaded, and never run")
    :filter(filter) => inputs[0].filter(filter)
    :join(join) => inputs[0].join(inputs[1], join)
    :total(total) => datasets.total_of(inputs, total)
    :calculate(calculation) => inputs[0].calculate(calculation)
    :deliver(_) => inputs.remove(0)
  }
}

// Checks the step against its inputs, which have no rows, and gives its result with none.
pub fn Action.dry_run(self, take inputs: List<Dataset>) -> Dataset {
  claim if succeeds and (old inputs).all(input => input.shape.columns.size > 0) {
    result.shape.columns.size > 0
  }

  // A grand total would have one row, or else nothing to pick.
  if self is :total(total) { return datasets.empty_total_of(inputs, total) }
  @run(inputs)
}

// Returns the fields that input number `at` has to supply, for a result with the fields `wanted`.
pub fn Action.fields_needed(self, at: Size, wanted: [Text]) -> List<Text> {
  fields: List<Text> = match self {
    :source(_) | :deliver(_) => copy wanted
    :filter(filter) => wanted + [filter.field]
    :join(join) if at == 0 => wanted.filter(field => not join.bring.has(field)) + join.on
    :join(join) => join.keys + join.bring
    :total(total) => total.fields()
    :calculate(calculation) => {
      operands = calculation.additions.flat_map(addition => addition.operands())
      (wanted + calculation.renames.values() + operands).filter_map(
        field => calculation.source_of(field)
      )
    }
  }

  Set.of(fields).keys()
}

// Guesses the size of a result from the sizes of its inputs. The real size can't be used to place
// steps, since all nodes would have to be told it, and it may derive from a restricted field.
pub fn Action.estimated_rows(self, input_rows: [Int]) -> Int {
  match self {
    :source(_) => panic("a table's size is known")
    :filter(_) => input_rows[0].ceil_div(2)
    :join(_) | :calculate(_) | :deliver(_) => input_rows[0]
    :total(total) => if total.by.is_empty() { 1 } else { input_rows.sum().isqrt() }
  }
}
