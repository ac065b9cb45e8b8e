// The values that readings and formulas have, and what the operators do with them.

pub type Exact = Decimal(6)

// Numbers are exact, so that a total doesn't depend on the order in which its terms changed.
pub type Number = Exact where -1_000_000_000_000 < it < 1_000_000_000_000

pub type Kind = number | text | bool

// A value is unknown if a sensor has no reading, or if a formula has no answer. Quoted text is
// incomplete if a field of it is unknown: it shows with a `?` there, but no operator can use it.
pub type Value = unknown | number(Number) | text(Text) | incomplete(Text) | bool(Bool)

pub table Unary | symbol: Str {
  negate        | "-"
  invert        | "not"
  abs           | "abs"
  known         | "known"
}

// Operators on a higher level bind more tightly.
pub table Binary | symbol: Str | level: Int {
  either         | "or"        | 1
  both           | "and"       | 2
  equal          | "=="        | 3
  unequal        | "!="        | 3
  at_most        | "<="        | 3
  at_least       | ">="        | 3
  less           | "<"         | 3
  greater        | ">"         | 3
  add            | "+"         | 4
  subtract       | "-"         | 4
  multiply       | "*"         | 5
  divide         | "/"         | 5
}

pub type Width = Int where 0 <= it <= 9999
pub type Places = Int where 0 <= it <= 6

// What fills a field's width, and how a format says so.
pub table Padding | symbol: Str {
  spaces_before   | ""
  spaces_after    | "<"
  zeros           | "0"
}

// How a field shows its value. Text that's wider than `width` isn't cut.
pub data Format { padding: Padding = :spaces_before, width: Width = 0, places: Places? = none }

// Whether that many millionths have at most 12 digits before the point.
pub spec fn is_in_range(millionths: Int) -> Bool {
  -1_000_000_000_000_000_000 < millionths < 1_000_000_000_000_000_000
}

// Whether `answer` is the number with that many millionths, or is unknown because there's none.
pub spec fn is_answer(answer: Value, millionths: Int) -> Bool {
  if is_in_range(millionths) {
    answer is :number(number) and number.units == millionths
  } else {
    answer is :unknown
  }
}

// The whole number that's nearest to a fraction. A tie goes away from zero.
pub spec fn nearest(top: Int, bottom: Int) -> Int {
  require bottom != 0

  if bottom < 0 { nearest_share(-top, -bottom) } else { nearest_share(top, bottom) }
}

spec fn nearest_share(top: Int, bottom: Int) -> Int {
  require bottom > 0

  toward_zero = top / bottom
  left_over = top - toward_zero * bottom
  if 2 * left_over >= bottom {
    toward_zero + 1
  } else if 2 * left_over <= -bottom {
    toward_zero - 1
  } else {
    toward_zero
  }
}

// Returns the answer to a calculation, which is unknown if there's none or it's out of range.
pub fn from_exact(exact: Exact?) -> Value {
  if exact is some(answer) and Number.of(answer) is some(number) {
    :number(number)
  } else {
    :unknown
  }
}

pub fn Value.kind(self) -> Kind? {
  match self {
    :unknown => none
    :number(_) => :number
    :text(_) | :incomplete(_) => :text
    :bool(_) => :bool
  }
}

pub fn Value.is_known(self) -> Bool {
  claim result == (self is :number(_) | :text(_) | :bool(_))

  self is not :unknown | :incomplete(_)
}

pub fn Unary.apply(self, operand: Value) -> Value {
  claim if not operand.is_known() {
    if self is :known { result is :bool(false) } else { result is :unknown }
  }

  claim if self is :known and operand.is_known() { result is :bool(true) }
  claim if self is :invert and operand is :bool(truth) { result == :bool(not truth) }
  claim if operand is :number(number) {
    (self is not :negate or is_answer(result, -number.units))
      and (self is not :abs or is_answer(result, max(number.units, -number.units)))
  }

  match (self, operand) {
    (:known, _) => :bool(operand.is_known())
    _ if not operand.is_known() => :unknown
    (:negate, :number(number)) => :number(-number)
    (:abs, :number(number)) => :number(number.abs())
    (:invert, :bool(truth)) => :bool(not truth)
    else => panic("the checker allows only operands of the right kind")
  }
}

pub fn Binary.apply(self, left: Value, right: Value) -> Value {
  // An unknown operand gives a known answer only if the other operand settles it.
  claim if not left.is_known() or not right.is_known() {
    if self is :either and (left is :bool(true) or right is :bool(true)) {
      result is :bool(true)
    } else if self is :both and (left is :bool(false) or right is :bool(false)) {
      result is :bool(false)
    } else {
      result is :unknown
    }
  }

  claim if self is :divide and right is :number(divisor) and divisor == 0 { result is :unknown }
  claim if left is :number(a) and right is :number(b) { @is_right_for(a.units, b.units, result) }

  claim if left is :bool(a) and right is :bool(b) {
    (self is not :either or result == :bool(a or b))
      and (self is not :both or result == :bool(a and b))
  }

  claim if left.is_known() and right.is_known() {
    (self is not :equal or result == :bool(left == right))
      and (self is not :unequal or result == :bool(left != right))
  }

  match (self, left, right) {
    (:either, :bool(true), _) | (:either, _, :bool(true)) => :bool(true)
    (:both, :bool(false), _) | (:both, _, :bool(false)) => :bool(false)
    _ if not left.is_known() or not right.is_known() => :unknown
    (:either, _, _) => :bool(false)
    (:both, _, _) => :bool(true)
    (:equal, _, _) => :bool(left == right)
    (:unequal, _, _) => :bool(left != right)
    (:at_most, :number(a), :number(b)) => :bool(a <= b)
    (:at_least, :number(a), :number(b)) => :bool(a >= b)
    (:less, :number(a), :number(b)) => :bool(a < b)
    (:greater, :number(a), :number(b)) => :bool(a > b)
    (:add, :number(a), :number(b)) => from_exact(a + b)
    (:subtract, :number(a), :number(b)) => from_exact(a - b)
    (:multiply, :number(a), :number(b)) => from_exact(a.mul(b, :half_up))
    (:divide, :number(a), :number(b)) => quotient(a, b)
    else => panic("the checker allows only operands of the right kind")
  }
}

// Whether that operand is the operator's answer, whatever the other one is.
pub fn Binary.is_settled_by(self, operand: Value) -> Bool {
  operand is :bool(truth) and self == if truth { :either } else { :both }
}

// A dead sensor never decides an answer: any reading in its place would give the same one.
pub proof fn nothing_is_made_up(operator: Binary, dead: Value, reading: Value, other: Value) {
  require not dead.is_known()
  claim if operator.apply(dead, other).is_known() {
    operator.apply(dead, other) == operator.apply(reading, other)
  }

  claim if operator.apply(other, dead).is_known() {
    operator.apply(other, dead) == operator.apply(other, reading)
  }
}

// The divisor is made positive, since std promises how `mul_div` rounds only for those.
fn quotient(a: Number, b: Number) -> Value {
  claim if b != 0 { is_answer(result, nearest(a.units * 1_000_000, b.units)) }
  claim if b == 0 { result is :unknown }

  top = if b < 0 { -a } else { a }
  from_exact(top.mul_div_decimal(Exact(1), b.abs(), :half_up))
}

// What an operator has to give for two numbers, in millionths.
spec fn Binary.is_right_for(self, a: Int, b: Int, answer: Value) -> Bool {
  match self {
    :either | :both => true  // The checker allows these only for bools.
    :equal => answer == :bool(a == b)
    :unequal => answer == :bool(a != b)
    :at_most => answer == :bool(a <= b)
    :at_least => answer == :bool(a >= b)
    :less => answer == :bool(a < b)
    :greater => answer == :bool(a > b)
    :add => is_answer(answer, a + b)
    :subtract => is_answer(answer, a - b)
    :multiply => is_answer(answer, nearest(a * b, 1_000_000))
    :divide => if b == 0 {
      answer is :unknown
    } else {
      is_answer(answer, nearest(a * 1_000_000, b))
    }
  }
}

// Returns the text that a field shows for a value.
pub fn Format.show(self, value: Value) -> Text {
  // What's unknown can't be taken for a number, whatever the format is.
  claim if value is :unknown {
    result.has('?') and result.bytes.all(byte => byte is '?' | ' ')
  }

  text = match value {
    :unknown => "?"
    :number(number) => number_text(number, @places)
    :text(words) | :incomplete(words) => words
    :bool(truth) => "{truth}"
  }

  match @padding {
    :zeros if value is :number(_) => with_zeros(text, @width)
    :zeros | :spaces_before => text.pad_start(@width)
    :spaces_after => text.pad_end(@width)
  }
}

fn with_zeros(number: Str, width: Width) -> Text {
  digits = number.strip_prefix("-") else return number.pad_start(width, '0')
  "-" + digits.pad_start(width - 1, '0')
}

pub spec fn Value.words(self) -> [u8] {
  if self is :text(words) | :incomplete(words) { words } else { [] }
}

// Returns what a field adds to the quoted text that it's in.
pub fn Format.quote(self, value: Value) -> Value {
  claim result.is_known() == value.is_known()
  claim result.kind() == :text and result.words() == @show(value).bytes

  if value.is_known() { :text(@show(value)) } else { :incomplete(@show(value)) }
}

// Returns the value of quoted text, given those of its parts.
pub fn joined(parts: [Value]) -> Value {
  claim result.is_known() == every part in parts { part.is_known() }

  claim result.kind() == :text and result.words() == parts.flat_map(part => part.words())

  var whole = ""
  for part in parts {
    :text(words) | :incomplete(words) = part else panic("a field is formatted before it's joined")
    whole.add(words)
  }

  if parts.all(part => part.is_known()) { :text(whole) } else { :incomplete(whole) }
}

fn number_text(number: Number, places: Places?) -> Text {
  kept = places else return number.text().without_trailing_zeros()
  rounded = number.round(kept, :half_up) else panic("a Number is far below the largest Exact")
  digits = rounded.text()
  digits[..digits.size - (Exact.places - kept)].trim_suffix(".")
}

// Returns the value as it's written in a screen or a reading. Neither can hold incomplete text,
// which gets a `?` before it.
pub fn Value.literal(self) -> Text {
  match self {
    :text(words) => "\"{fixed_text(words)}\""
    :incomplete(words) => "?\"{fixed_text(words)}\""
    :unknown | :number(_) | :bool(_) => Format {}.show(self)
  }
}

// Returns the text as it's written inside a screen's quotes, where a bare brace begins a field.
pub fn fixed_text(text: Str) -> Text { escaped(text).replace("\{", `\{`) }

pub fn quoted(text: Str) -> Text { "\"{escaped(text)}\"" }

fn escaped(text: Str) -> Text { text.replace(`\`, `\\`).replace(`"`, `\"`) }
