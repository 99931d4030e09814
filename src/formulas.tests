import random { Rng }
import scan { ParseError }
import ./fractions { Direction }
import ./model_formulas { Answer }

const sample_fields =
  Map<Text, Amount>.of_pairs([("a", 6), ("_b2", -2), ("Preis netto", 0.5), ("1円", 9)])

fn value_of(text: Str) -> Amount {
  formula = parse(text)
  formula.value(formula.fields.map(field => sample_fields[field]), Rounding {})
}

test "operators have the usual precedence, and go from left to right" {
  expect value_of("2 + 3 * 4") == 14 and value_of("(2 + 3) * 4") == 20
  expect value_of("10 - 3 - 2") == 5 and value_of("10 - 3 + 2") == 9
  expect value_of("24 / 4 / 2") == 3 and value_of("24 / 4 * 2") == 12
  expect value_of("-2 + 3") == 1 and value_of("-(2 + 3)") == -5 and value_of("2 * -3 - --1") == -7
}

test "a name is plain or in brackets, and spaces don't matter outside those" {
  expect value_of(" a*_b2\n+ [Preis netto]*[a] - [1円] ") == -18
  expect value_of("0.19 + .5 + 5. + 007.50000") == 13.19
}

test "a value along the way can be of any size, but never divided by zero" {
  huge = " 900000000000000 "
  expect value_of("a" + "*{huge}".repeat(9) + "/{huge}".repeat(9)) == 6
  expect value_of("a *{huge}") fails :too_large
  expect value_of(each("1 / 0", "0 / (a - 6)", "0 * (1 / 0)", "1 / (1 / 0)")) fails :divides_by_zero
}

test "a formula can be very long and very deep" {
  expect value_of("-(".repeat(100_000) + "a" + ")".repeat(100_000)) == 6
  expect value_of("a + ".repeat(1000) + "a") == 6006
}

fn problem_in(text: Str) -> Text {
  _ = parse(text) catch ParseError { message, column, .. } { return "{column}: {message}" }
  "none"
}

test "a malformed formula is refused, with where it goes wrong" {
  expect problem_in(each("", "+a", "* a", ")", "ü")) == "1: expected a field or a number"
  expect problem_in(each("a +", "a *)", "a **b", "(-()")) == "4: expected a field or a number"
  expect problem_in("[]") == "2: expected a field or a number"
  expect problem_in("[円") == "3: expected ]"
  expect problem_in(each("a b", "12a", "10e3", "a (b)", "a )", "ab.c", "10,5", "a % 2"))
    == "3: expected an operator"
  expect problem_in(each("((a)", "(ab c)")) == "5: expected an operator or )"
  expect problem_in("a * " + each("0.00001", "1000000000000000", "1.2.3", "."))
    == "5: expected a number of up to 14 digits and 4 places"
}

fn can_be_summed(text: Str) -> Bool {
  formula = parse(text)
  formula.is_summable(formula.fields.map(field => field == "yen"))
}

test "a looked-up or written number can scale what's summed, but can't be summed itself" {
  expect can_be_summed(
    each("yen", "-yen", "yen * rate", "2 * yen", "yen / rate", "yen - yen * rate")
  )
  expect not can_be_summed(each("1", "-rate", "rate * 1", "rate / yen", "yen + fee", "1 - yen"))
}

const made_up_numbers: List<Text> = [
  "0", "1", "2", "3", "0.5", "0.19", "0.0001", "100", "1234567.8912", "922337203685477.5807",
]

fn made_up_formula(edit rng: Rng, depth: Int) -> Text {
  if depth == 0 {
    return rng.sample(made_up_numbers + ["a", "a", "[a]", "b", "b", "[c d]"], 1)[0]
  }

  inner = made_up_formula(edit rng, depth - 1)
  match rng.below(6) {
    0 => "-{inner}"
    1 | 2 => "({inner})"
    else => {
      other = made_up_formula(edit rng, rng.below(depth))
      operator = rng.sample(["+", "-", "*", "/", " + ", " - ", " * ", " / "], 1)[0]
      if rng.chance(0.5) { inner + operator + other } else { other + operator + inner }
    }
  }
}

fn answer_of(formula: Formula, row: Map<Text, Text>, rounding: Rounding) -> Answer {
  operands = formula.fields.map(field => Amount.read(row[field]) else panic("not a number"))
  value = formula.value(operands, rounding) catch reason { return :bad(reason.message) }
  :units(value.units)
}

test "made-up formulas have the model's fields, values and summability" {
  var rng = random.new(0), answers = List<Answer>()
  for _ in 0..20_000 {
    text = made_up_formula(edit rng, rng.below(9))
    formula = parse(text)
    tree = model_formulas.tree_of(text)
    expect formula.fields == tree.names()
    expect formula.is_summable(formula.fields.map(field => field == "a")) == tree.is_summable(["a"])

    row = Map<Text, Text>.of(["a", "b", "c d"], field => {
      (field, rng.sample(["", "-"], 1)[0] + rng.sample(made_up_numbers, 1)[0])
    })

    rounding = Rounding { places: rng.below(5), direction: rng.sample(Direction.all, 1)[0] }
    answer = answer_of(formula, row, rounding)
    expect answer == tree.answer(row, rounding.places, rounding.direction.name)
    answers.push(answer)
  }

  expect answers.count(answer => answer is :units(units) and units != 0) >= 10_000
  expect answers.count(answer => answer == :bad("divides by zero")) >= 500
  expect answers.count(answer => answer == :bad("is too large to hold")) >= 500
}

// Well-formed text is just what can be boiled down to one operand.
fn is_well_formed(text: Str) -> Bool {
  var rest = text.replace("[a]", "a")
  for _ in 0..text.size {
    rest = rest
      .replace("(a)", "a")
      .replace("a*a", "a")
      .replace("a-a", "a")
      .replace("(-a", "(a")
      .replace("*-a", "*a")
      .replace("--a", "-a")
  }

  rest == "a" or rest == "-a"
}

test "every short string of tokens is read just if it's well formed" {
  var texts: List<Text> = [""]
  for _ in 0..7 {
    texts = texts.flat_map(text => ["[a]", "(", ")", "-", "*"].map(token => text + token))
    for text in texts { expect (problem_in(text) == "none") == is_well_formed(text) }
  }
}
