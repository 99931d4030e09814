// The model's reading of a formula. It splits the text at its loosest operator, where the real
// parser goes from left to right, and it does its own rounding.
import big { Integer }

pub type Tree = name(Text) | number(Text) | negated(Tree) | binary(Tree, u8, Tree)

// The formula has to be well formed, with no operator or parenthesis in a name.
pub fn tree_of(formula: Str) -> Tree {
  text = formula.trim()
  if (last_operator(text, "+-") else last_operator(text, "*/")) is some(at) {
    return :binary(tree_of(text[..at]), text[at], tree_of(text[at + 1..]))
  }

  match text[0] {
    '-' => :negated(tree_of(text[1..]))
    '(' => tree_of(text[1..text.size - 1])
    '[' => :name(text[1..text.size - 1])
    '0'..='9' => :number(text)
    else => :name(text)
  }
}

// Finds the last of these that's outside all parentheses and comes after an operand.
fn last_operator(text: Str, operators: Str) -> Size? {
  var depth = 0, found: Size? = none, previous: u8 = '('
  for at, byte in text.bytes {
    if byte == '(' { depth += 1 }
    if byte == ')' { depth -= 1 }
    if depth == 0 and operators.bytes.has(byte) and not "(+-*/".bytes.has(previous) { found = at }
    if byte != ' ' { previous = byte }
  }

  found
}

pub fn Tree.names(self) -> List<Text> {
  match self {
    :name(name) => [name]
    :number(_) => []
    :negated(inner) => inner.names()
    :binary(left, _, right) => left.names() + right.names()
  }
}

pub fn Tree.is_summable(self, summable: [Text]) -> Bool {
  match self {
    :name(name) => summable.has(name)
    :number(_) => false
    :negated(left) | :binary(left, '/', _) => left.is_summable(summable)
    :binary(left, '*', right) => left.is_summable(summable) or right.is_summable(summable)
    :binary(left, _, right) => left.is_summable(summable) and right.is_summable(summable)
  }
}

data Quotient { top: Integer, bottom: Integer }

fn quotient_of(number: Str) -> Quotient {
  (whole, fraction) = number.cut('.')
  digits = fraction else ""
  top = Integer.parse_decimal(whole + digits) else panic("not a number")
  Quotient { top, bottom: Integer.from_int(10).pow(digits.size) }
}

fn Quotient.times(self, other: Quotient) -> Quotient {
  Quotient { top: @top.mul(other.top), bottom: @bottom.mul(other.bottom) }
}

fn Quotient.plus(self, other: Quotient) -> Quotient {
  Quotient {
    top: @top.mul(other.bottom).add(@bottom.mul(other.top)),
    bottom: @bottom.mul(other.bottom),
  }
}

fn Tree.exact(self, row: Map<Text, Text>) -> Quotient? {
  match self {
    :name(name) => quotient_of(row[name])
    :number(number) => quotient_of(number)
    :negated(inner) => (try inner.exact(row)).times(quotient_of("-1"))
    :binary(left, operator, right) => {
      one = try left.exact(row)
      other = try right.exact(row)
      match operator {
        '+' => one.plus(other)
        '-' => one.plus(other.times(quotient_of("-1")))
        '*' => one.times(other)
        _ if other.top.is_zero() => none
        else => one.times(Quotient { top: other.bottom, bottom: other.top })
      }
    }
  }
}

// A value in ten-thousandths, or the words for why there's none.
pub type Answer = units(Int) | bad(Text)

// Rounds as people do, by the first digit that's dropped.
pub fn Tree.answer(self, row: Map<Text, Text>, places: Size, round: Str) -> Answer {
  exact = @exact(row) else return :bad("divides by zero")
  scaled = exact.top.abs().mul_int(Int(10).pow(places + 1))
  digits = "0{scaled.div_rem_floor(exact.bottom.abs())?.quotient else panic("the bottom isn't 0")}"
  var kept = Integer.parse_decimal(digits[..digits.size - 1]) else panic("not a number")
  if round == "nearest" and digits[digits.size - 1] >= '5' { kept = kept.add_int(1) }

  signed = kept.mul_int(exact.top.sign() * exact.bottom.sign() * Int(10).pow(4 - places))
  :units(signed.to_int() else return :bad("is too large to hold"))
}
