// What a table's cells hold, and how they compare.
import json { Json }

pub type Amount = Decimal(4)

pub type Value = text(Text) | number(Amount)

// Orders the values of one column, which are all text or all numbers.
pub fn Value.sort_key(self) -> (Amount, Str) {
  match self {
    :text(text) => (0, text)
    :number(amount) => (amount, "")
  }
}

pub fn Value.amount(self) -> Amount {
  :number(amount) = self else panic("only fields of numbers are summed or used in formulas")
  amount
}

pub type Row = List<Value>

pub spec fn cells_of(row: Row, positions: [Size]) -> [Value] {
  positions.map(position => row.get(position) else :text(""))
}

pub fn cells_at(row: Row, positions: [Size]) -> Row {
  claim result == cells_of(row, positions)

  positions.map(position => row[position])
}

pub spec fn with_key(rows: [Row], positions: [Size], key: [Value]) -> [Row] {
  rows.filter(row => cells_of(row, positions) == key)
}

pub type Comparison = equal | not_equal | below | at_most | above | at_least

pub Comparison is Json {
  equal as "="
  not_equal as "!="
  below as "<"
  at_most as "<="
  above as ">"
  at_least as ">="
}

pub spec fn Comparison.accepts(self, is_less: Bool, is_tie: Bool) -> Bool {
  if is_tie { return self is :equal | :at_most | :at_least }
  if is_less {
    self is :not_equal | :below | :at_most
  } else {
    self is :not_equal | :above | :at_least
  }
}

pub fn Comparison.holds(self, left: Value, right: Value) -> Bool {
  claim if left is :number(one) and right is :number(other) {
    result == @accepts(one.units < other.units, one.units == other.units)
  }

  claim if left is :text(one) and right is :text(other) {
    result == @accepts(one < other, one == other)
  }

  match self {
    :equal => left == right
    :not_equal => left != right
    :below => left.sort_key() < right.sort_key()
    :at_most => left.sort_key() <= right.sort_key()
    :above => left.sort_key() > right.sort_key()
    :at_least => left.sort_key() >= right.sort_key()
  }
}

test "numbers compare by size, and text by its bytes" {
  expect Comparison.below.holds(:number(9), :number(10))
  expect Comparison.above.holds(:text("9"), :text("10"))
}

test "only three comparisons hold for a tie" {
  holding = Comparison.all.filter(comparison => comparison.holds(:number(1.5), :number(1.5)))
  expect holding == [:equal, :at_most, :at_least]
}
