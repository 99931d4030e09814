// The rules for putting a total's inputs one after another, before they're totaled.
part of shapes

// Returns the shape of these rows followed by the other's, which have the same fields.
pub fn Shape.stacked(self, other: Shape) -> Shape {
  require @columns.size == other.columns.size

  // The rows, and each field, have the limits of both parts.
  claim if succeeds { result.row_label.is_union_of([@row_label, other.row_label]) }
  claim if succeeds { result.columns.size == @columns.size }
  claim if succeeds {
    every at, column in result.columns { column == @columns[at].stacked(other.columns[at]) }
  }

  // No table's rows come in twice.
  claim if succeeds {
    every name in @tables { not other.tables.has(name) }
  }

  claim if succeeds { result.tables == @tables + other.tables }

  // A field can be summed only if it could be in both parts.
  claim if succeeds {
    every at, column in result.columns {
      (column.kind is :amount)
        == (@columns[at].kind is :amount and other.columns[at].kind is :amount)
    }
  }

  if @tables.first_where(name => other.tables.has(name)) is some(shared) {
    fail Mistake.counted_twice(shared)
  }

  for at, column in @columns { check_alike(column, other.columns[at]) }

  Shape {
    columns: List.filled_by(@columns.size, at => @columns[at].stacked(other.columns[at])),
    row_label: @row_label.combined(other.row_label),
    tables: @tables + other.tables,
  }
}

// Whether this has the tables of all the parts, no two of which share one, and all of their limits.
pub spec fn Shape.is_stack_of(self, parts: [Shape]) -> Bool {
  @tables == parts.flat_map(part => part.tables)
    and (every i in 0..parts.size {
      every j in 0..i {
        every name in parts[j].tables { not parts[i].tables.has(name) }
      }
    })
    and @row_label.is_union_of(parts.map(part => part.row_label))
    and parts.size > 0
    and (every part in parts { part.columns.size == @columns.size })
    and every at, column in @columns {
      column.name == parts[0].columns[at].name
        and column.label.is_union_of(parts.map(part => part.columns[at].label))
        and every part in parts {
          column.kind is not :amount or part.columns[at].kind is :amount
        }
    }
}

fn Column.stacked(self, other: Column) -> Column {
  claim result.name == @name and result.label.is_union_of([@label, other.label])

  kind = if other.kind is :amount { @kind } else { other.kind }
  Column { name: @name, kind, label: @label.combined(other.label) }
}
