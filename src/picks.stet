// A pick is the lowest or highest value of a field, in each of a total's groups.
import ./values { Row, Value, cells_at, with_key }

pub type End = lowest | highest

// A new field, `name`, for each group's lowest or highest value of `field`.
pub data Pick { field: Text, end: End, name: Text }

// A pick whose field has been found, at `position` in each of the details.
pub data PickAt { position: Size, end: End }

// A group has no details. Only a total with no keys can have such a group.
pub data EmptyGroup {}

spec fn is_below(one: Value, other: Value) -> Bool {
  match (one, other) {
    (:number(left), :number(right)) => left.units < right.units
    (:text(left), :text(right)) => left < right
    else => false
  }
}

// Whether some row of the group has the value, and none has one beyond it.
pub spec fn is_pick_of(value: Value, group: [Row], position: Int, end: End) -> Bool {
  (any detail in group { 0 <= position < detail.size and detail[position] == value })
    and every detail in group {
      0 <= position < detail.size and match end {
        :lowest => not is_below(detail[position], value)
        :highest => not is_below(value, detail[position])
      }
    }
}

pub spec fn PickAt.is_met_by(self, value: Value, group: [Row]) -> Bool {
  is_pick_of(value, group, @position, @end)
}

// Whether the row ends with a cell for each pick, from just the details with its key.
pub spec fn ends_with_picks(row: Row, details: [Row], keys: [Size], picks: [PickAt]) -> Bool {
  row.size >= keys.size + picks.size and every at, pick in picks {
    pick.is_met_by(row[row.size - picks.size + at], with_key(details, keys, row[..keys.size]))
  }
}

// Gives each row of a total one more cell for each pick. A row starts with its key, which its
// details have at `keys`.
pub fn extend(take rows: List<Row>, details: [Row], keys: [Size], picks: [PickAt]) -> List<Row> {
  proved require every row in rows { row.size >= keys.size }

  // Each row is there once, in its place, and unchanged but for the cells that it gains.
  claim if succeeds {
    result.size == (old rows).size and every at, row in old rows {
      result[at].size == row.size + picks.size and result[at][..row.size] == row
    }
  }

  claim if succeeds {
    every row in result { ends_with_picks(row, details, keys, picks) }
  }

  claim fails
    == (picks.size > 0
      and any row in old rows { with_key(details, keys, row[..keys.size]).size == 0 })

  if picks.is_empty() { return rows }

  groups = groups_of(details, keys)
  rows.map(row => with_picks(row, groups.get(row[..keys.size]) else fail EmptyGroup {}, picks))
}

fn groups_of(details: [Row], keys: [Size]) -> Map<Row, List<Row>> {
  claim every key: Row {
    matches = with_key(details, keys, key)
    if result.get(key) is some(group) {
      group == matches and group.size > 0
    } else {
      matches.size == 0
    }
  }

  details.group_by(detail => cells_at(detail, keys))
}

fn with_picks(row: Row, group: [Row], picks: [PickAt]) -> Row {
  claim result.size == row.size + picks.size and result[..row.size] == row
  claim every at, pick in picks { pick.is_met_by(result[row.size + at], group) }

  row + picks.map(pick => pick.value_in(group))
}

fn PickAt.value_in(self, group: [Row]) -> Value {
  claim @is_met_by(result, group)

  picked = match @end {
    :lowest => group.min_by(detail => detail[@position].sort_key())
    :highest => group.max_by(detail => detail[@position].sort_key())
  }

  (picked else panic("group_by makes no empty group"))[@position]
}
