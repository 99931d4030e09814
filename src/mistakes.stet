// Why a step is refused, and how that's worded for the user.

// Something wrong with a step, which doesn't depend on any table's rows.
pub type Mistake =
  | no_such_field(Text)
  | not_a_number(field: Text, value: Text)
  | repeated_field(Text)
  | no_fields
  | different_kinds(Text, Text)
  | counted_twice(table_name: Text)
  | not_summable(field: Text, why: Unsummable)
  | restricted_key(field: Text, restriction: Text)
  | unknown_operand(field: Text, operand: Text)
  | text_operand(field: Text, operand: Text)

pub table Unsummable | reason: Str {
  text_or_reference  | "it's text, a group's key or looked up by a join"
  factor             | "its formula would add up a key, or a looked-up or written number"
  pick               | "it's a lowest or highest value"
}

pub fn Mistake.message(self) -> Text {
  match self {
    :no_such_field(field) => "its input has no field {field}"
    :not_a_number(field, value) => "{field} holds numbers, and \"{value}\" isn't one"
    :repeated_field(field) => "it would have two fields named {field}"
    :no_fields => "it would have no fields"
    :different_kinds(one, other) => "it matches {one} with {other}, but only one of them holds text"
    :counted_twice(table_name) =>
      "two of its inputs have rows of {table_name}, which could be counted twice"
    :not_summable(field, why) => "{field} can't be summed, since {why.reason}"
    :restricted_key(field, restriction) =>
      "it's grouped by {field}, so approving it would export a field that {restriction} restricts"
    :unknown_operand(field, operand) =>
      "the formula of {field} uses {operand}, but no field before it has that name"
    :text_operand(field, operand) => "the formula of {field} uses {operand}, which holds text"
  }
}
