// Picks out the lowest or highest value of a field, for each row of a total.
import ./values { Row, Value, cells_at }

pub type End = lowest | highest

// Which end to take of the details' cells at `position`.
pub data Choice { position: Size, end: End }

// A group has no details. Only a total with no keys can have such a group.
pub data EmptyGroup {}

// Gives each row of a total one more cell for each choice. A row starts with its key, which its
// details have at `keys`.
pub fn extend(take rows: List<Row>, details: [Row], keys: [Size], choices: [Choice]) -> List<Row> {
  if choices.is_empty() { return rows }

  groups = details.group_by(detail => cells_at(detail, keys))
  rows.map(row => {
    group = groups.get(row[..keys.size]) else fail EmptyGroup {}
    row + choices.map(choice => choice.pick_from(group))
  })
}

fn Choice.pick_from(self, group: [Row]) -> Value {
  chosen = match @end {
    :lowest => group.min_by(detail => detail[@position].sort_key())
    :highest => group.max_by(detail => detail[@position].sort_key())
  }

  (chosen else panic("group_by makes no empty group"))[@position]
}
