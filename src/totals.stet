// The rows of a total: one for each key, with the sums of the details that have that key.
import ./sums { Entry }
import ./values { Amount, Row, Value, cells_at, cells_of, with_key }

const units_in_one = 10_000  // An Amount has four places.

pub spec fn units_at(row: Row, position: Int) -> Int {
  if row.get(position) is some(:number(amount)) { amount.units } else { 0 }
}

// Whether the row has the sums, and the count if there is one, of just the details with its key.
pub spec fn sums_its_group(row: Row, details: [Row], keys: [Size], summed: [Size]) -> Bool {
  row.size >= keys.size + summed.size and {
    group = with_key(details, keys, row[..keys.size])
    (group.size > 0 or keys.size == 0)
      and (every at, position in summed {
        units_at(row, keys.size + at) == group.sum(detail => units_at(detail, position))
      })
      and every at in keys.size + summed.size..row.size {
        units_at(row, at) == units_in_one * group.size
      }
  }
}

// Whether each of the details is counted in exactly one row, and nothing else is.
pub spec fn is_total_of(rows: [Row], details: [Row], keys: [Size], summed: [Size]) -> Bool {
  (keys.size > 0 or rows.size == 1)
    and (every row in rows { sums_its_group(row, details, keys, summed) })
    and (every detail in details { rows.any(row => row[..keys.size] == cells_of(detail, keys)) })
    and every i in 0..rows.size {
      every j in 0..i { rows[j][..keys.size] != rows[i][..keys.size] }
    }
}

// Groups the details by the cells at `keys`, and adds up those at `summed`.
pub fn of(details: [Row], keys: [Size], summed: [Size], has_count: Bool) -> List<Row> {
  claim if succeeds { is_total_of(result, details, keys, summed) }
  claim if succeeds {
    every row in result {
      row.size == keys.size + summed.size + if has_count { 1 } else { 0 }
    }
  }

  width = summed.size + if has_count { 1 } else { 0 }
  entries = details.map(detail => entry_of(detail, keys, summed, has_count))
  var groups = sums.add_up(entries, width)

  // A grand total has its one row even if there was nothing to add up.
  if keys.is_empty() and groups.is_empty() {
    groups.push(Entry { key: [], amounts: List.filled(width, 0) })
  }

  prove every group in groups {
    group.key.size == keys.size and group.amounts.size == width and sums.is_sum_of(group, entries)
  }

  // Otherwise the order of the groups would tell which came first among the details.
  groups.sort_by(group => group.key.map(value => value.sort_key()))
  prove every group in groups {
    group.key.size == keys.size and group.amounts.size == width and sums.is_sum_of(group, entries)
  }

  prove every entry in entries { groups.any(group => group.key == entry.key) }
  prove every i in 0..groups.size {
    every j in 0..i { groups[j].key != groups[i].key }
  }

  rows = groups.map(group => row_of(group))
  prove every at, row in rows { row[..keys.size] == groups[at].key }
  prove every at, row in rows { sums_its_group(row, details, keys, summed) } by {
    group_is_summed(row, groups[at], entries, details, keys, summed)
  }

  prove every at, detail in details { entries[at].key == cells_of(detail, keys) }
  rows
}

spec fn is_row_of(row: Row, group: Entry) -> Bool {
  row.size == group.key.size + group.amounts.size
    and row[..group.key.size] == group.key
    and every at, amount in group.amounts { units_at(row, group.key.size + at) == amount.units }
}

fn row_of(group: Entry) -> Row {
  claim is_row_of(result, group)

  group.key + group.amounts.map(sum => Value.number(sum))
}

spec fn is_entry_of(entry: Entry, detail: Row, keys: [Size], summed: [Size]) -> Bool {
  entry.key == cells_of(detail, keys) and every at, amount in entry.amounts {
    amount.units == if at < summed.size { units_at(detail, summed[at]) } else { units_in_one }
  }
}

fn entry_of(detail: Row, keys: [Size], summed: [Size], has_count: Bool) -> Entry {
  claim is_entry_of(result, detail, keys, summed)
  claim result.amounts.size == summed.size + if has_count { 1 } else { 0 }

  var amounts = summed.map(position => detail[position].amount())
  if has_count { amounts.push(1) }
  Entry { key: cells_at(detail, keys), amounts }
}

// What holds of a group and its entries holds of the row and the details that they stand for.
proof fn group_is_summed(
  row: Row,
  group: Entry,
  entries: [Entry],
  details: [Row],
  keys: [Size],
  summed: [Size],
) {
  require entries.size == details.size, group.key.size == keys.size
  require summed.size <= group.amounts.size <= summed.size + 1
  require every at, entry in entries {
    entry.amounts.size == group.amounts.size and is_entry_of(entry, details[at], keys, summed)
  }

  require is_row_of(row, group), sums.is_sum_of(group, entries)
  require keys.size == 0 or entries.any(entry => entry.key == group.key)
  claim sums_its_group(row, details, keys, summed)

  prove every at, position in summed {
    units_at(row, keys.size + at)
      == with_key(details, keys, group.key).sum(detail => units_at(detail, position))
  }

  if group.amounts.size > summed.size { same_count(entries, details, keys, group.key, summed.size) }
}

proof fn same_count(entries: [Entry], details: [Row], keys: [Size], key: Row, column: Int) {
  require entries.size == details.size
  require every at, entry in entries {
    entry.key == cells_of(details[at], keys) and sums.units_in(entry, column) == units_in_one
  }

  claim entries.filter(entry => entry.key == key).sum(entry => sums.units_in(entry, column))
    == units_in_one * with_key(details, keys, key).size
}
