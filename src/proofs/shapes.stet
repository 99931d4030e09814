// Lemmas about shapes.
part of shapes

proof fn whole_label_with(shape: Shape, approvals: [Approval]) {
  claim if shape.whole_label() returns whole {
    every country: Country {
      whole.permits_with(approvals, country)
        == (shape.row_label.permits_with(approvals, country)
          and every column in shape.columns { column.label.permits_with(approvals, country) })
    }
  }
}

// A total of stacked parts may go just where a total of each part may.
pub proof fn stack_permits_total(stack: Shape, parts: [Shape], total: Total) {
  require stack.is_stack_of(parts)
  require every part in parts {
    every at, column in part.columns { column.name == stack.columns[at].name }
  }

  claim every country: Country {
    stack.permits_total(total, country)
      == every part in parts { part.permits_total(total, country) }
  }

  prove every country: Country {
    stack.row_label.permits_with(total.approvals, country)
      == every part in parts { part.row_label.permits_with(total.approvals, country) }
  } by {
    policy.union_permits(stack.row_label, parts.map(part => part.row_label), total.approvals)
  }

  prove every at, column in stack.columns {
    every country: Country {
      column.label.permits_with(total.approvals, country) == (every part in parts {
        part.columns[at].label.permits_with(total.approvals, country)
      })
        and column.label.permits(country)
          == (every part in parts { part.columns[at].label.permits(country) })
    }
  } by {
    policy.union_permits(column.label, parts.map(part => part.columns[at].label), total.approvals)
  }
}

// Where a total finds its fields, in rows that have just those.
pub proof fn fields_in_order(shape: Shape, total: Total) {
  require are_distinct(total.by + total.sum)
  claim if shape.has_just_fields_of(total) {
    (if shape.positions(total.by) returns keys { keys == range_list(0, total.by.size) })
      and (if shape.positions(total.sum) returns summed {
        summed == range_list(total.by.size, total.by.size + total.sum.size)
      })
      and (if shape.selected(total.by) returns keys {
        keys.columns == shape.columns[..total.by.size]
      })
      and (if shape.selected(total.sum) returns sums {
        sums.columns == shape.columns[total.by.size..total.by.size + total.sum.size]
      })
  }
}

// What `Shape.totaled` claims, for rows that have just the total's fields.
pub proof fn totaled_in_order(shape: Shape, total: Total) {
  require are_distinct(total.by + total.sum), shape.has_just_fields_of(total)
  claim if shape.totaled(total) returns totaled {
    every country: Country {
      totaled.permits(country) == shape.permits_total(total, country)
    }
  }

  claim if shape.totaled(total) returns _ {
    every at in total.by.size..total.by.size + total.sum.size { shape.columns[at].kind is :amount }
  }

  fields_in_order(shape, total)
}

pub proof fn same_tables<T: Exact>(shapes: [Shape], items: [T], tables_of: fn(T) -> List<Text>) {
  require shapes.size == items.size,
    every at, item in items { shapes[at].tables == tables_of(item) }
  claim shapes.flat_map(shape => shape.tables) == items.flat_map(tables_of)
}
