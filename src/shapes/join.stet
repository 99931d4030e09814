// The rules of a join, and the shape of its result.
part of shapes

// Extends each row with the fields `bring` of the one row of another dataset whose `keys` equal its
// `on`. A row is never repeated, so a later total can't count it twice.
pub data Join { on: List<Text>, keys: List<Text>, bring: List<Text>, drops_unmatched: Bool }
  where on.size == keys.size

// Whether the join matches this field of the rows with this key of the lookup.
spec fn Join.pairs(self, field: Text, key: Text) -> Bool {
  any at, matched in @on { matched == field and @keys[at] == key }
}

pub fn Shape.joined(self, lookup: Shape, join: Join) -> Shape {
  // The joined rows have the limits of both sides' rows and matched fields.
  claim if succeeds {
    result.row_label.is_union_of([
      @selected(join.on).whole_label(),
      lookup.selected(join.keys).whole_label(),
    ])
  }

  // Every field keeps the limits that it came with, and gains only those of what it was matched
  // with.
  claim if succeeds {
    on = @selected(join.on).columns
    partners = lookup.selected(join.keys).columns.map(key => key.matched_with(on, join.keys))
    result.columns
      == @columns.map(column => column.matched_with(partners, join.on))
        + lookup.selected(join.bring).columns
          .map(column => column.looked_up().matched_with(on, join.keys))
  }

  // A key and the fields that were matched with it have the very same values, so a total that's
  // grouped by any of them, from either side, would show them all.
  claim if succeeds {
    every place, column in result.columns {
      every at, key in join.keys {
        has_its_values = if place < @columns.size {
          join.pairs(column.name, key)
        } else {
          column.name == key
        }

        if has_its_values {
          column.label.includes(@column(join.on[at]).label)
            and column.label.includes(lookup.column(key).label)
        }
      }
    }
  }

  // The result may be wherever both sides may.
  claim if succeeds {
    every country: Country {
      if @permits(country) and lookup.permits(country) { result.permits(country) }
    }
  }

  // Each row still stands for the one that it extends, so nothing that was looked up can be summed.
  claim if succeeds { result.tables == @tables }
  claim if succeeds {
    every column in result.columns[@columns.size..] { column.kind is not :amount }
  }

  matched = @selected(join.on)
  keys = lookup.selected(join.keys)
  for at, column in matched.columns { check_alike(column, keys.columns[at]) }

  // A key gathers the limits of all the fields that it matched, and passes them on to each one.
  matched_keys = keys.columns.map(key => key.matched_with(matched.columns, join.keys))
  kept = @columns.map(column => column.matched_with(matched_keys, join.on))
  brought = lookup.selected(join.bring).columns
    .map(column => column.looked_up().matched_with(matched.columns, join.keys))
  prove every at, key in join.keys {
    every other, same in join.keys {
      if same == key {
        matched_keys[other].label.includes(matched.columns[at].label)
          and matched_keys[other].label.includes(keys.columns[at].label)
      }
    }
  }

  prove every column in kept {
    every at, key in join.keys {
      if join.pairs(column.name, key) {
        column.label.includes(matched.columns[at].label)
          and column.label.includes(keys.columns[at].label)
      }
    }
  }

  prove every column in brought {
    every at, key in join.keys {
      if column.name == key {
        column.label.includes(matched.columns[at].label)
          and column.label.includes(keys.columns[at].label)
      }
    }
  }

  columns = kept + brought
  check_distinct(columns)
  Shape { columns, row_label: matched.whole_label().combined(keys.whole_label()), tables: @tables }
}

// A field of one side of a join, once that side's `fields` have each been matched with a partner.
fn Column.matched_with(self, partners: [Column], fields: [Text]) -> Column {
  require partners.size == fields.size
  claim result == Column { ..self, label: result.label }
  claim every limit: Limit {
    result.label.limits.has(limit)
      == (@label.limits.has(limit)
        or any at, field in fields { field == @name and partners[at].label.limits.has(limit) })
  }

  var label = @label
  for at, field in fields {
    if field == @name { label = label.combined(partners[at].label) }
  }

  Column { ..self, label }
}

fn Column.looked_up(self) -> Column {
  claim result.label == @label and result.name == @name
  claim result.kind is not :amount and (result.kind is :text) == (@kind is :text)

  Column { ..self, kind: if @kind is :text { :text } else { :reference } }
}
