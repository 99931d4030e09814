// The rules of a total, and the shape of its result. `Shape.totaled` gives the whole shape, which
// is made in three stages: the keys and figures, then the approvals, and then the picks.
part of shapes

// Groups rows by the fields `by`, and adds up the fields `sum` in each group. `count` names a new
// field, for the number of rows. The `picks` go last.
pub data Total {
  by: List<Text>,
  sum: List<Text>,
  count: Text?,
  picks: List<Pick> = [],
  approvals: List<Approval> = [],
}

pub spec fn Total.picks_from(self, field: Text) -> Bool {
  any pick in @picks { pick.field == field }
}

// Whether these are its keys, the fields that it sums, and then each other one that it picks from.
pub spec fn Total.reads_just(self, fields: [Text]) -> Bool {
  others_start = @by.size + @sum.size
  fields.size >= others_start
    and fields[..others_start] == @by + @sum
    and (every pick in @picks { fields.has(pick.field) })
    and every at in others_start..fields.size {
      @picks_from(fields[at]) and every earlier in 0..at { fields[earlier] != fields[at] }
    }
}

pub fn Total.fields(self) -> List<Text> {
  claim @reads_just(result)

  var fields = @by + @sum
  for pick in @picks { fields.push_unique(pick.field) }
  fields
}

// The shape of a whole total. A picked value is one detail's own and not a figure, so it's added
// after the approvals, which mustn't lift its field's restrictions.
pub fn Shape.totaled(self, total: Total) -> Shape {
  claim if succeeds { result.columns.size > 0 }
  claim if succeeds {
    are_distinct(total.by + total.sum) and are_distinct(result.fields())
  }

  // The picks change nothing else, and each has the very label of its field.
  claim if succeeds {
    figures = @approved_figures(total)
    result.row_label == figures.row_label
      and result.tables == figures.tables
      and result.columns.size == figures.columns.size + total.picks.size
      and result.columns[..figures.columns.size] == figures.columns
  }

  claim if succeeds {
    every at, pick in total.picks {
      result.columns[result.columns.size - total.picks.size + at].is_picked_from(
        @column(pick.field),
        pick,
      )
    }
  }

  // The rows and the sums need an approval for each restriction that bars a country, and no
  // approval helps a key or a pick.
  claim if succeeds {
    every country: Country {
      result.permits(country)
        == (@row_label.permits_with(total.approvals, country)
          and @selected(total.by).columns.all(key => key.label.permits(country))
          and (every summed in @selected(total.sum).columns {
            summed.label.permits_with(total.approvals, country)
          })
          and every pick in total.picks { @column(pick.field).label.permits(country) })
    }
  }

  // Only amounts are summed.
  claim if succeeds {
    every column in @selected(total.sum).columns { column.kind is :amount }
  }

  figures = @approved_figures(total)
  columns = figures.columns + total.picks.map(pick => @column(pick.field).picked_as(pick.name))
  if columns.is_empty() { fail Mistake.no_fields }
  check_distinct(columns)
  Shape { ..figures, columns }
}

pub spec fn Column.is_picked_from(self, source: Column, pick: Pick) -> Bool {
  source.name == pick.field
    and @name == pick.name
    and @label == source.label
    and @kind is not :amount
    and (@kind is :text) == (source.kind is :text)
}

fn Column.picked_as(self, name: Text) -> Column {
  Column { name, kind: if @kind is :text { :text } else { :pick }, label: @label }
}

// The shape of a total's keys and figures, once its approvals are applied.
fn Shape.approved_figures(self, total: Total) -> Shape {
  // Each approval lifts its own restriction for its own countries, and all the others still hold.
  claim if succeeds {
    every country: Country {
      result.row_label.permits(country)
        == (@row_label.permits_with(total.approvals, country)
          and every key in @selected(total.by).columns {
            key.label.permits_with(total.approvals, country)
          })
    }
  }

  claim if succeeds { are_distinct(total.by + total.sum) }
  claim if succeeds { result.is_approved_from(@unapproved_figures(total), total) }

  // So the rows and the sums need an approval for each restriction that bars a country, and no
  // approval helps a key.
  claim if succeeds {
    every country: Country {
      result.permits(country)
        == (@row_label.permits_with(total.approvals, country)
          and @selected(total.by).columns.all(key => key.label.permits(country))
          and every summed in @selected(total.sum).columns {
            summed.label.permits_with(total.approvals, country)
          })
    }
  }

  var shape = @unapproved_figures(total)
  spec unapproved = shape
  for at, approval in total.approvals {
    invariant shape.tables == unapproved.tables and shape.columns.size == unapproved.columns.size
    invariant shape.columns[..total.by.size] == unapproved.columns[..total.by.size]
    invariant every place, column in shape.columns {
      column.name == unapproved.columns[place].name
        and column.kind == unapproved.columns[place].kind
    }

    invariant every country: Country {
      shape.row_label.permits_with(total.approvals[at..], country)
        == unapproved.row_label.permits_with(total.approvals, country)
    }

    invariant every place in total.by.size..shape.columns.size {
      every country: Country {
        shape.columns[place].label.permits_with(total.approvals[at..], country)
          == unapproved.columns[place].label.permits_with(total.approvals, country)
      }
    }

    proof policy.approved_in_turn(shape.row_label, total.approvals, at)
    shape = shape.with_approval(approval, total.by.size)
  }

  spec keys = @selected(total.by).columns
  spec sums = @selected(total.sum).columns
  prove shape.is_approved_from(unapproved, total)
  prove every country: Country {
    shape.row_label.permits(country) == unapproved.row_label.permits_with(total.approvals, country)
  }

  proof whole_label_with(@selected(total.by), total.approvals)

  prove every at, key in keys { shape.columns[at].label == key.label }
  prove every at, summed in sums {
    every country: Country {
      shape.columns[keys.size + at].label.permits(country)
        == summed.label.permits_with(total.approvals, country)
    }
  }

  prove every at in keys.size + sums.size..shape.columns.size {
    every country: Country { shape.columns[at].label.permits(country) }
  }

  shape
}

// Whether the fields are those of the unapproved total, with the approvals applied to all but the
// keys.
pub spec fn Shape.is_approved_from(self, unapproved: Shape, total: Total) -> Bool {
  @tables == unapproved.tables
    and @columns.size == unapproved.columns.size
    and every at, column in @columns {
      before = unapproved.columns[at]
      column.name == before.name
        and column.kind == before.kind
        and if at < total.by.size {
          column.label == before.label
        } else {
          every country: Country {
            column.label.permits(country) == before.label.permits_with(total.approvals, country)
          }
        }
    }
}

// The shape of a total's keys and figures, before any approval.
fn Shape.unapproved_figures(self, total: Total) -> Shape {
  // The groups may go only where the rows and their keys may.
  claim if succeeds {
    every country: Country {
      result.row_label.permits(country) == @selected(total.by).permits(country)
    }
  }

  // Each key and each sum keeps the label of its field.
  claim if succeeds {
    result.columns
      == @selected(total.by).columns.map(column => column.looked_up())
        + @selected(total.sum).columns
        + count_column(total)
  }

  // Only amounts are summed, and a key can't be summed later, since it stands for a whole group.
  claim if succeeds {
    every column in @selected(total.sum).columns { column.kind is :amount }
  }

  claim if succeeds {
    every column in result.columns[..total.by.size] { column.kind is not :amount }
  }

  claim if succeeds { result.tables == @tables }

  claim if succeeds { are_distinct(total.by + total.sum) }

  keys = @selected(total.by)
  sums = @selected(total.sum).columns
  for column in sums {
    if column.kind.why_unsummable is some(why) { fail Mistake.not_summable(column.name, why) }
  }

  columns = keys.columns.map(column => column.looked_up()) + sums + count_column(total)
  check_distinct(columns)
  Shape { columns, row_label: keys.whole_label(), tables: @tables }
}

// A count reveals only which rows there were, and the row label covers that.
fn count_column(total: Total) -> List<Column> {
  name = total.count else return []
  [Column { name, kind: :amount, label: Label {} }]
}

// Applies an approval to a total, whose keys are its first `key_count` fields.
fn Shape.with_approval(self, approval: Approval, key_count: Size) -> Shape {
  require key_count <= @columns.size

  // An approval opens no country that it doesn't name.
  claim if succeeds {
    every country: Country {
      if not approval.to.has(country) { result.permits(country) == @permits(country) }
    }
  }

  // It applies to the figures, and never to the keys, which are fields of the details.
  claim if succeeds { result.columns[..key_count] == @columns[..key_count] }
  claim if succeeds { result.row_label == @row_label.approved(approval) }
  claim if succeeds {
    every at in key_count..@columns.size {
      result.columns[at].label == @columns[at].label.approved(approval)
    }
  }

  // It changes only labels.
  claim if succeeds {
    result.tables == @tables and result.columns.size == @columns.size
  }

  claim if succeeds {
    every at, column in result.columns {
      column.name == @columns[at].name and column.kind == @columns[at].kind
    }
  }

  for key in @columns[..key_count] {
    for limit in key.label.limits {
      if limit.restriction == approval.restriction
          and not approval.to.all(to => limit.permits(to)) {
        fail Mistake.restricted_key(key.name, limit.restriction)
      }
    }
  }

  columns = List.filled_by(@columns.size, at => {
    if at < key_count {
      @columns[at]
    } else {
      Column { ..@columns[at], label: @columns[at].label.approved(approval) }
    }
  })

  Shape { columns, row_label: @row_label.approved(approval), tables: copy @tables }
}

pub spec fn Shape.has_just_fields_of(self, total: Total) -> Bool {
  total.reads_just(@columns.map(column => column.name))
}

// Whether a total of these rows may be in the country, if they have just its fields.
pub spec fn Shape.permits_total(self, total: Total, country: Country) -> Bool {
  @row_label.permits_with(total.approvals, country) and every at, column in @columns {
    if at < total.by.size or total.picks_from(column.name) {
      column.label.permits(country)
    } else {
      column.label.permits_with(total.approvals, country)
    }
  }
}
