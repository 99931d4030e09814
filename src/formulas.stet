// A calculated field's formula: how it's read, what it comes to, and whether that can be summed.
import scan { Scanner }
import ./fractions { Fraction, Operator, Ratio, Rounding, ratio_of }
import ./values { Amount }

pub type Term = field(Size) | number(Amount) | negate | apply(Operator)

// Each operator comes after its operands, so `a * (b + 1)` has the terms a, b, 1, + and *. Then
// nothing recurses, and a formula can be as long and as deeply nested as anyone likes. A term names
// a field by its position in `fields`.
pub type Formula { pub readonly fields: List<Text> = [], pub readonly terms: List<Term> = [] }

pub table NoValue | message: Str {
  divides_by_zero | "divides by zero"
  too_large       | "is too large to hold"
}

// The exact values that these terms leave for later ones, or none if they divide by zero.
pub spec fn values_after(terms: [Term], operands: [Amount]) -> List<Ratio>? {
  term = terms.last() else return some([])
  values = try values_after(terms[..terms.size - 1], operands)
  match term {
    :field(at) => values + [ratio_of(try operands.get(at))]
    :number(amount) => values + [ratio_of(amount)]
    :negate => {
      last = try values.last()
      values[..values.size - 1] + [Ratio { top: -last.top, bottom: last.bottom }]
    }
    :apply(operator) => {
      value = try operator.exact(try values.get(values.size - 2), try values.last())
      values[..values.size - 2] + [value]
    }
  }
}

// Nothing makes up for a division by zero.
proof fn none_lasts(terms: [Term], count: Int, operands: [Amount]) {
  require 0 <= count <= terms.size
  claim if values_after(terms[..count], operands) is none { values_after(terms, operands) is none }

  if count < terms.size { none_lasts(terms[..terms.size - 1], count, operands) }
}

pub spec fn Formula.exact(self, operands: [Amount]) -> Ratio? {
  (try values_after(@terms, operands)).last()
}

// `operands` has the value of each of its fields.
pub fn Formula.value(self, operands: [Amount], rounding: Rounding) -> Amount {
  // It's the exact value, rounded once, unless there's none or that doesn't fit.
  claim if succeeds {
    @exact(operands) is some(exact) and result.units == exact.rounded_units(rounding)
  }

  claim if fails :divides_by_zero { @exact(operands) is none }
  claim if fails :too_large {
    @exact(operands) is some(exact) and not fractions.fits(exact.rounded_units(rounding))
  }

  var stack = List<Fraction>()
  for done, term in @terms {
    invariant values_after(@terms[..done], operands) == some(stack.map(each => each.ratio()))

    value = match term {
      :field(at) => Fraction.of(operands[at])
      :number(amount) => Fraction.of(amount)
      :negate => pop(edit stack).negated()
      :apply(operator) => {
        right = pop(edit stack)
        proof none_lasts(@terms, done + 1, operands)
        operator.apply(pop(edit stack), right) else fail NoValue.divides_by_zero
      }
    }

    stack.push(value)
  }

  pop(edit stack).rounded(rounding) else fail NoValue.too_large
}

pub spec fn are_zero_where(chosen: [Bool], amounts: [Amount]) -> Bool {
  amounts.size == chosen.size
    and every at, amount in amounts { not chosen[at] or amount.units == 0 }
}

// Whether the formula can only be 0 wherever the chosen fields are.
pub spec fn Formula.is_zero_without(self, chosen: [Bool]) -> Bool {
  every amounts: List<Amount> {
    if are_zero_where(chosen, amounts) and @exact(amounts) is some(exact) { exact.top == 0 }
  }
}

// `operands` says whether each of its fields can be summed.
pub fn Formula.is_summable(self, operands: [Bool]) -> Bool {
  // Looked-up and written numbers add nothing to a sum on their own.
  claim if result { @is_zero_without(operands) }

  var stack = List<Bool>()
  for done, term in @terms {
    invariant every amounts: List<Amount> {
      if are_zero_where(operands, amounts)
          and values_after(@terms[..done], amounts) is some(values) {
        values.size == stack.size and every at, value in values { not stack[at] or value.top == 0 }
      }
    }

    is_summable = match term {
      :field(at) => operands[at]
      :number(_) => false
      :negate => pop(edit stack)
      :apply(operator) => {
        right = pop(edit stack)
        can_sum(pop(edit stack), operator, right)
      }
    }

    stack.push(is_summable)
  }

  pop(edit stack)
}

fn can_sum(left: Bool, operator: Operator, right: Bool) -> Bool {
  match operator {
    :multiply => left or right
    :divide => left
    :add | :subtract => left and right
  }
}

fn pop<T>(edit stack: List<T>) -> T { stack.pop() else panic("a parsed formula lacks no operand") }

const number_characters = ascii_set("0123456789.")
const name_characters = ascii_set_where(c => c is 'a'..='z' | 'A'..='Z' | '0'..='9' | '_')

type Parser {
  input: Scanner,
  formula: Formula = Formula {},
  waiting: List<Term> = [],  // The operators whose last operand is still being read.
  opened: List<Size> = [],  // How many of those were waiting at each parenthesis that's still open.
}

pub fn parse(text: Str) -> Formula {
  var parser = Parser { input: scan.new(text) }
  loop {
    parser.read_openings()
    parser.read_operand()
    parser.read_closings()
    operator = parser.read_operator() else break
    parser.release(precedence(:apply(operator)))
    parser.waiting.push(:apply(operator))
  }

  if not parser.opened.is_empty() { fail parser.input.error("expected an operator or )") }
  if parser.input.skip_to_token() is not none { fail parser.input.error("expected an operator") }
  parser.release(0)
  parser.formula
}

fn Parser.read_openings(edit self) {
  loop {
    if @input.eat_token("(") {
      @opened.push(@waiting.size)
    } else if @input.eat_token("-") {
      @waiting.push(:negate)
    } else {
      return
    }
  }
}

fn Parser.read_operand(edit self) {
  next = @input.skip_to_token()
  if next is some(byte) and number_characters.has(byte) {
    start = @input.offset()
    amount = Amount.read(@input.eat_while(number_characters))
      else fail @input.error_at(start, "expected a number of up to 14 digits and 4 places")
    @formula.terms.push(:number(amount))
    return
  }

  is_bracketed = @input.eat("[")
  name = Text(if is_bracketed { @input.eat_until(']') } else { @input.eat_while(name_characters) })
  if name.is_empty() { fail @input.error("expected a field or a number") }
  if is_bracketed and not @input.eat("]") { fail @input.error("expected ]") }
  @formula.terms.push(:field(@formula.fields.size))
  @formula.fields.push(name)
}

fn Parser.read_closings(edit self) {
  while not @opened.is_empty() and @input.eat_token(")") {
    @release(0)
    _ = @opened.pop()
  }
}

fn Parser.read_operator(edit self) -> Operator? {
  for operator in Operator.all {
    if @input.eat_token(operator.symbol) { return operator }
  }

  none
}

// Ends the operators inside the innermost parenthesis that bind at least this tightly.
fn Parser.release(edit self, lowest: Int) {
  outside = @opened.last() else 0
  while @waiting.size > outside and precedence(@waiting[@waiting.size - 1]) >= lowest {
    @formula.terms.push(pop(edit @waiting))
  }
}

fn precedence(term: Term) -> Int {
  match term {
    :apply(:add | :subtract) => 1
    :apply(:multiply | :divide) => 2
    :negate | :field(_) | :number(_) => 3
  }
}
