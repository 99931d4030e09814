// The plan as the user writes it, in plan.json. README.md describes each field.
import json { Json }
import ./policy { Country }
import ./values { Comparison }

// Something wrong with one of the user's files.
pub data BadInput { message: Text }

pub fn bad_input(take message: Text) -> BadInput { BadInput { message } }

type Names = List<Text> where it.size > 0, "can't be empty"

pub data PlanFile {
  nodes: Map<Text, Country>,
  tables: List<TableEntry>,
  restrictions: List<RestrictionEntry>,  // It has no default, so it can't be forgotten.
  steps: List<StepEntry>,
  approvals: List<ApprovalEntry> = [],
  report: ReportEntry,
}

pub PlanFile is Json

pub data TableEntry { name: Text, at: Names, numbers: List<Text> = [] }

// `fields` has the restricted fields of each table.
pub data RestrictionEntry { name: Text, fields: Map<Text, Names>, countries: List<Country> }

pub type StepEntry =
  | filter(FilterEntry)
  | join(JoinEntry)
  | total(TotalEntry)
  | calculate(CalculateEntry)

pub StepEntry is Json { tag = :member("do") }

pub data FilterEntry {
  name: Text,
  from: Text,
  field: Text,
  comparison: Comparison,
  value: Text,
  checkpoint: Bool = false,
}

pub FilterEntry is Json { comparison as "is" }

pub data JoinEntry {
  name: Text,
  from: Text,
  lookup: Text,
  on: Map<Text, Text>,
  bring: List<Text> = [],
  drop_unmatched: Bool = false,
  checkpoint: Bool = false,
}

pub data TotalEntry {
  name: Text,
  from: Names,
  by: List<Text> = [],
  sum: List<Text> = [],
  count: Text?,
  lowest: Map<Text, Text> = Map(),
  highest: Map<Text, Text> = Map(),
  checkpoint: Bool = false,
}

pub data CalculateEntry {
  name: Text,
  from: Text,
  rename: Map<Text, Text> = Map(),
  add: List<AdditionEntry> = [],
  checkpoint: Bool = false,
}

// The planner checks these, so that its message can name the step and the field.
pub data AdditionEntry {
  name: Text,
  formula: Text? = none,
  places: Int? = none,
  round: Text? = none,
  text: Text? = none,
}

pub data ApprovalEntry { total: Text, restriction: Text, to: List<Country> }
pub data ReportEntry { from: Text, at: Text }

// Reads strictly, because a misspelled or repeated name could otherwise drop a restriction.
pub fn parse(text: Str) -> PlanFile {
  // Every restriction names a field of one of the tables. tables.load then has to find that field.
  claim if succeeds {
    every restriction in result.restrictions {
      any entry in result.tables {
        restriction.fields.get(entry.name) is some(fields) and fields.size > 0
      }
    }
  }

  file = json.decode_strict<PlanFile>(text) catch e { fail bad_input("plan.json: {e}") }
  for at, restriction in file.restrictions {
    if file.restrictions[..at].any(earlier => earlier.name == restriction.name) {
      fail bad_input("two restrictions are named {restriction.name}")
    }

    if restriction.fields.is_empty() {
      fail bad_input("restriction {restriction.name}: it has to cover a field")
    }

    for name, _ in restriction.fields {
      if not file.tables.any(entry => entry.name == name) {
        fail bad_input("restriction {restriction.name}: there's no table {name}")
      }
    }
  }

  file
}
