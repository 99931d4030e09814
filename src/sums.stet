// The arithmetic of a total: adds up amounts by key, exactly.
import ./values { Amount, Row }

pub data Entry { key: Row, amounts: List<Amount> }

// A sum doesn't fit in an Amount.
pub data Overflow {}

// Whether `total` holds the sums of exactly those entries that have its key.
pub spec fn is_sum_of(total: Entry, entries: [Entry]) -> Bool {
  every column, amount in total.amounts {
    amount.units
      == entries.filter(entry => entry.key == total.key).sum(entry => units_in(entry, column))
  }
}

pub spec fn units_in(entry: Entry, column: Int) -> Int {
  if 0 <= column < entry.amounts.size { entry.amounts[column].units } else { 0 }
}

// Returns one entry for each key. Every entry has to have `width` amounts.
pub fn add_up(entries: [Entry], width: Size) -> List<Entry> {
  // Each entry is counted in one total, once.
  claim if succeeds {
    every entry in entries { result.any(total => total.key == entry.key) }
  }

  claim if succeeds {
    every i in 0..result.size {
      every j in 0..i { result[j].key != result[i].key }
    }
  }

  claim if succeeds {
    every total in result { total.amounts.size == width and is_sum_of(total, entries) }
  }

  claim if succeeds {
    every total in result { entries.any(entry => entry.key == total.key) }
  }

  groups = entries.group_by(entry => entry.key)
  groups.entry_list()
    .map(group => Entry { key: group.key, amounts: sum_columns(group.value, width) })
}

fn sum_columns(entries: [Entry], width: Size) -> List<Amount> {
  claim if succeeds { result.size == width }
  claim if succeeds {
    every column, amount in result {
      amount.units == entries.sum(entry => units_in(entry, column))
    }
  }

  var sums = List<Amount>()
  for column in 0..width { sums.push(sum_column(entries, column)) }
  sums
}

fn sum_column(entries: [Entry], column: Size) -> Amount {
  claim if succeeds {
    result.units == entries.sum(entry => units_in(entry, column))
  }

  // The running sum is wider than the result, so that the order of the rows can't matter.
  var units: i128 = 0
  for entry in entries { units += entry.amounts[column].units }
  Amount.units(Int.of(units) else fail Overflow {})
}

fn entry_of(key: Str, amounts: [Amount]) -> Entry { Entry { key: [:text(key)], amounts } }

test "entries with one key are added up, even if they're alike" {
  entries = [entry_of("a", [0.1, 1]), entry_of("b", [5, 1]), entry_of("a", [0.1, 1])]
  expect add_up(entries, 2) == [entry_of("a", [0.2, 2]), entry_of("b", [5, 1])]
}

test "only a sum that's too large in the end is refused" {
  huge = entry_of("a", [900_000_000_000_000])
  refund = entry_of("a", [-900_000_000_000_000])
  expect add_up([huge, huge], 1) fails Overflow {}
  expect add_up([huge, huge, refund], 1) == [huge]
}
