// The names, numbers and quoted text that both screen descriptions and readings are made of.

import scan { Scanner }
import ./syntax { Mistake, Name }
import ./value { Exact, Kind, Number, Value }

pub const digits = ascii_set("0123456789")

const name_chars = ascii_set_where(c => c is 'a'..='z' | 'A'..='Z' | '0'..='9' | '_')

const reserved: List<Text> = [
  "and", "else", "false", "for", "if", "in", "input", "let", "list", "not", "or", "panel", "screen",
  "then", "true", "where",
]

pub fn scanner(text: Str) -> Scanner { scan.new(text, scan.Comments { line: "#" }) }

// Returns the offset of the next token.
pub fn next_offset(edit input: Scanner) -> Size {
  _ = input.skip_to_token()
  input.offset()
}

pub fn expected(edit input: Scanner, what: Str) -> Mistake {
  Mistake { at: next_offset(edit input), message: "expected {what}" }
}

pub fn eat_keyword(edit input: Scanner, word: Str) -> Bool { input.eat_keyword(word, name_chars) }

pub fn expect_keyword(edit input: Scanner, word: Str) {
  if not eat_keyword(edit input, word) { fail expected(edit input, "`{word}`") }
}

pub fn expect_symbol(edit input: Scanner, symbol: Str) {
  if not input.eat_token(symbol) { fail expected(edit input, "`{symbol}`") }
}

// `what` says what was expected, if no name comes next.
pub fn read_name(edit input: Scanner, what: Str = "a name") -> Name {
  at = next_offset(edit input)
  text: Text = input.eat_while(name_chars)
  if text.is_empty() or text[0].is_digit() { fail Mistake { at, message: "expected {what}" } }
  if reserved.has(text) {
    fail Mistake { at, message: "expected {what}, but `{text}` is a reserved word" }
  }

  Name { text, at }
}

// Where a value is written. A screen's numbers have to be exact, and a reading's are rounded.
pub table Origin | number_limit: Str {
  in_screen      | "a number can have up to 12 digits before its point and 6 after"
  in_reading     | "a number can have up to 12 digits before its point, once it's rounded"
}

// Reads a number that has no sign.
pub fn read_number(edit input: Scanner, origin: Origin) -> Number {
  at = next_offset(edit input)
  has_whole = not input.eat_while(digits).is_empty()
  has_fraction = not input.eat(".") or not input.eat_while(digits).is_empty()
  has_suffix = not input.eat_while(name_chars).is_empty()
  if not has_whole or not has_fraction or has_suffix {
    fail Mistake { at, message: "expected a number, such as 12 or 0.5" }
  }

  written = input.text_since(at)
  found = if origin is :in_reading { rounded(written) } else { Exact.read(written) }
  if found is some(exact) and Number.of(exact) is some(number) { return number }
  fail Mistake { at, message: origin.number_limit }
}

// Rounds a number that has no sign. A tie goes up, so only the first digit that's dropped matters.
fn rounded(written: Str) -> Exact? {
  point = written.find('.') else return Exact.read(written)
  end = point + 1 + Exact.places
  kept = try Exact.read(written.first_bytes(end))
  if written.get(end) is some('5'..='9') { kept.checked_add(Exact.units(1)) } else { kept }
}

// Reads quoted text up to its closing quote, or to a field if it may have those, and stops there.
// Control characters are refused, since they'd move the cursor of the station that showed them.
pub fn read_fixed_text(edit input: Scanner, has_fields: Bool) -> Text {
  var text = ""
  loop {
    text.add(input.eat_chars_while(c => c is not '"' | '\\' | '{' and not c.is_unsafe_to_print()))
    at = input.offset()
    match input.peek_byte() else '\n' {
      '"' => return text
      '\n' | '\r' => fail Mistake { at, message: "expected a closing quote on this line" }
      '{' => {
        if has_fields { return text }
        _ = input.eat("\{")
        text.push('{')
      }
      '\\' => {
        escape = [`\"`, `\\`, `\{`].first_where(escape => input.rest.starts_with(escape))
          else fail Mistake { at, message: `the only escapes are \", \\ and \{` }
        _ = input.eat(escape)
        text.add(escape[1..])
      }
      else => fail Mistake { at, message: "text can't hold a tab or another control character" }
    }
  }
}

// Reads a value with no formula in it, as a reading or an input's initial value is.
pub fn read_value_of_kind(edit input: Scanner, kind: Kind, origin: Origin) -> Value {
  at = next_offset(edit input)
  found = read_value(edit input, origin)
  if found.kind() is some(other) and other != kind { fail syntax.wrong_kind(at, kind, other) }
  found
}

fn read_value(edit input: Scanner, origin: Origin) -> Value {
  if input.eat_token("?") { return :unknown }
  if eat_keyword(edit input, "true") { return :bool(true) }
  if eat_keyword(edit input, "false") { return :bool(false) }
  if input.eat_token("-") { return :number(-read_number(edit input, origin)) }
  if input.peek_byte() is some('0'..='9') { return :number(read_number(edit input, origin)) }
  if not input.eat("\"") {
    fail expected(edit input, "a number, quoted text, true, false or ?")
  }

  text = read_fixed_text(edit input, has_fields: false)
  expect_symbol(edit input, "\"")
  :text(text)
}
