// Parses a screen description. Line breaks and indentation mean nothing outside quotes.

import scan { Scanner }
import ./syntax {
  Arm, Body, Each, Expr, Form, Input, Item, Key, Let, Link, MachineList, Mistake, Name, Ordering,
  Panel, Parameter, Piece, Source, Total,
}
import ./tokens { eat_keyword, expect_keyword, expect_symbol, expected, next_offset, read_name }
import ./totals { Fold }
import ./value { Binary, Format, Kind, Padding, Places, Unary, Value, Width }

pub fn parse(text: Str) -> Source {
  var input = tokens.scanner(text)
  parse_source(edit input) catch TooDeep(_) {
    fail Mistake { at: input.offset(), message: "this is nested too deeply" }
  }
}

fn parse_source(edit input: Scanner) -> Source {
  var source = Source {}, has_screen = false
  while input.skip_to_token() is not none {
    at = input.offset()
    if eat_keyword(edit input, "input") {
      source.inputs.push(parse_input(edit input))
    } else if eat_keyword(edit input, "list") {
      source.lists.push(parse_list(edit input))
    } else if eat_keyword(edit input, "let") {
      source.lets.push(parse_let(edit input))
    } else if eat_keyword(edit input, "panel") {
      source.panels.push(parse_panel(edit input))
    } else if eat_keyword(edit input, "screen") {
      if has_screen { fail Mistake { at, message: "there can be only one screen" } }
      has_screen = true
      source.screen = parse_body(edit input)
    } else {
      fail expected(edit input, "`input`, `list`, `let`, `panel` or `screen`")
    }
  }

  if not has_screen { fail expected(edit input, "a `screen`") }
  source
}

fn parse_input(edit input: Scanner) -> Input {
  name = read_name(edit input)
  expect_symbol(edit input, ":")
  kind = parse_kind(edit input)
  if not input.eat_token("=") { return Input { name, kind, initial: :unknown } }
  Input { name, kind, initial: tokens.read_value_of_kind(edit input, kind, :in_screen) }
}

fn parse_list(edit input: Scanner) -> MachineList {
  name = read_name(edit input)
  var fields = List<Input>()
  parse_commas(edit input, "\{", "}", (edit inner) => fields.push(parse_input(edit inner)))
  MachineList { name, fields }
}

fn parse_kind(edit input: Scanner) -> Kind {
  for kind in Kind.all {
    if eat_keyword(edit input, kind.name) { return kind }
  }

  fail expected(edit input, "`number`, `text` or `bool`")
}

fn parse_let(edit input: Scanner) -> Let {
  name = read_name(edit input)
  expect_symbol(edit input, "=")
  Let { name, formula: parse_expr(edit input) }
}

// Calls `parse_one` for each thing between the brackets. A comma after the last one is optional.
fn parse_commas<E>(
  edit input: Scanner,
  open: Str,
  close: Str,
  parse_one: fn(edit Scanner) fails E,
) {
  expect_symbol(edit input, open)
  while not input.eat_token(close) {
    parse_one(edit input)
    if input.eat_token(close) { return }
    if not input.eat_token(",") { fail expected(edit input, "`,` or `{close}`") }
  }
}

fn parse_panel(edit input: Scanner) -> Panel {
  name = read_name(edit input)
  var parameters = List<Parameter>()
  parse_commas(edit input, "(", ")", (edit inner) => parameters.push(parse_parameter(edit inner)))
  Panel { name, parameters, body: parse_body(edit input) }
}

fn parse_parameter(edit input: Scanner) -> Parameter {
  name = read_name(edit input)
  if eat_keyword(edit input, "in") {
    return Parameter { name, takes: :machine(read_name(edit input)) }
  }

  expect_symbol(edit input, ":")
  Parameter { name, takes: :value(parse_kind(edit input)) }
}

fn parse_body(edit input: Scanner) -> Body {
  max_depth 200

  expect_symbol(edit input, "\{")
  var body = Body {}
  while not input.eat_token("}") {
    at = input.offset()
    if input.eat("\"") {
      body.items.push(:line(at, parse_pieces(edit input)))
    } else if eat_keyword(edit input, "let") {
      body.lets.push(parse_let(edit input))
    } else if eat_keyword(edit input, "if") {
      body.items.push(:conditional(parse_arms(edit input)))
    } else if eat_keyword(edit input, "for") {
      body.items.append(parse_repeat(edit input))
    } else {
      name = read_name(edit input, "a quoted line, a panel, `let`, `if`, `for` or `}`")
      var arguments = List<Expr>()
      parse_commas(edit input, "(", ")", (edit inner) => arguments.push(parse_expr(edit inner)))
      body.items.push(:panel(name, arguments))
    }
  }

  body
}

fn parse_arms(edit input: Scanner) -> List<Arm> {
  var arms = List<Arm>()
  loop {
    condition = parse_expr(edit input)
    arms.push(Arm { condition, body: parse_body(edit input) })
    if not eat_keyword(edit input, "else") { return arms }
    if not eat_keyword(edit input, "if") { break }
  }

  arms.push(Arm { condition: always_true(input.offset()), body: parse_body(edit input) })
  arms
}

fn always_true(at: Size) -> Expr { Expr { at, form: :literal(:bool(true)) } }

// Returns the list, and then the section for its `else` if it has one.
fn parse_repeat(edit input: Scanner) -> List<Item> {
  var number: Name? = none, machine = read_name(edit input)
  if input.eat_token(",") { number = replace(edit machine, read_name(edit input)) }
  each = parse_each(edit input, machine)
  filter = parse_after(edit input, "where")
  keys = parse_keys(edit input)
  limit = parse_after(edit input, "first")
  body = parse_body(edit input)
  passes = filter else always_true(each.list.at)
  rows: Item = if number is not none or not keys.is_empty() or limit is not none {
    :ordered(Ordering { number, each, filter: passes, keys, limit }, body)
  } else if filter is some(condition) {
    // In a plain list, a `where` is short for an `if` around the whole body.
    :repeat(each, Body { items: [:conditional([Arm { condition, body }])] })
  } else {
    :repeat(each, body)
  }

  if not eat_keyword(edit input, "else") { return [rows] }
  [rows, :conditional([Arm { condition: none_passes(each, passes), body: parse_body(edit input) }])]
}

// Returns `not any(filter for machine in list)`. That's unknown if no machine passes but one might,
// so a dead sensor can't bring on a list's `else`.
fn none_passes(take each: Each, take filter: Expr) -> Expr {
  at = filter.at
  total = Total { fold: :any_true, amount: filter, each, filter: always_true(at) }
  Expr { at, form: :unary(:invert, Expr { at, form: :total(total) }) }
}

// Parses a formula, if the word comes next.
fn parse_after(edit input: Scanner, word: Str) -> Expr? {
  if eat_keyword(edit input, word) { parse_expr(edit input) } else { none }
}

fn parse_keys(edit input: Scanner) -> List<Key> {
  if not eat_keyword(edit input, "order") { return [] }
  expect_keyword(edit input, "by")
  var keys = List<Key>()
  loop {
    formula = parse_expr(edit input)
    keys.push(Key { formula, is_descending: eat_keyword(edit input, "descending") })
    if not input.eat_token(",") { return keys }
  }
}

// Parses the rest of `machine in list`.
fn parse_each(edit input: Scanner, take machine: Name) -> Each {
  expect_keyword(edit input, "in")
  Each { machine, list: read_name(edit input, "the name of a list") }
}

// Parses the rest of quoted text, after its opening quote.
fn parse_pieces(edit input: Scanner) -> List<Piece> {
  var pieces = List<Piece>()
  loop {
    fixed = tokens.read_fixed_text(edit input, has_fields: true)
    if not fixed.is_empty() { pieces.push(:fixed(fixed)) }
    if input.eat("\"") { return pieces }
    expect_symbol(edit input, "\{")
    formula = parse_expr(edit input)
    format = if input.eat_token(":") { parse_format(edit input) } else { Format {} }
    expect_symbol(edit input, "}")
    pieces.push(:field(formula, format))
  }
}

fn parse_format(edit input: Scanner) -> Format {
  at = input.offset()
  is_left_aligned = input.eat("<")
  width_digits = input.eat_while(tokens.digits)
  has_zeros = width_digits.size > 1 and width_digits.starts_with("0")
  padding: Padding = match (is_left_aligned, has_zeros) {
    (false, false) => :spaces_before
    (true, false) => :spaces_after
    (false, true) => :zeros
    (true, true) => fail Mistake {
      at,
      message: "a field that's aligned to the left can't be padded with zeros",
    }
  }

  width = if width_digits.is_empty() { 0 } else { width_digits.to_int() }
  if width is some(number) and Width.of(number) is some(columns) {
    if not input.eat(".") { return Format { padding, width: columns } }
    if input.eat_while(tokens.digits).to_int() is some(count) and Places.of(count) is some(places) {
      return Format { padding, width: columns, places }
    }
  }

  fail Mistake { at, message: "a format has a width of up to 9999, and 0 to 6 decimal places" }
}

// Parses a formula whose operators are on `min_level` or above.
fn parse_expr(edit input: Scanner, min_level: Int = 0) -> Expr {
  max_depth 200

  at = next_offset(edit input)
  first = Expr { at, form: parse_operand(edit input) }
  var links = List<Link>()
  while eat_operator(edit input, min_level) is some(operator) {
    links.push(Link { operator, operand: parse_expr(edit input, operator.level + 1) })
  }

  if links.is_empty() { first } else { Expr { at, form: :chain(first, links) } }
}

fn eat_operator(edit input: Scanner, min_level: Int) -> Binary? {
  for operator in Binary.all {
    if operator.level < min_level { continue }
    symbol = operator.symbol
    is_next = if symbol[0].is_letter() {
      eat_keyword(edit input, symbol)
    } else {
      input.eat_token(symbol)
    }

    if is_next { return operator }
  }

  none
}

fn parse_operand(edit input: Scanner) -> Form {
  if input.eat("\"") { return :template(parse_pieces(edit input)) }
  if input.eat("-") {
    return :unary(:negate, parse_expr(edit input, Binary.multiply.level + 1))
  }

  if input.eat("(") { return parse_until_parenthesis(edit input).form }
  if input.peek_byte() is some('0'..='9') {
    return :literal(:number(tokens.read_number(edit input, :in_screen)))
  }

  if eat_keyword(edit input, "true") { return :literal(:bool(true)) }
  if eat_keyword(edit input, "false") { return :literal(:bool(false)) }
  if eat_keyword(edit input, "not") {
    return :unary(:invert, parse_expr(edit input, Binary.equal.level))
  }

  if eat_keyword(edit input, "if") { return parse_choice(edit input) }

  name = read_name(edit input, "a value")
  if input.eat(".") {
    return :member(name.text, read_name(edit input, "the name of a field"))
  }

  if not input.eat_token("(") { return :name(name.text) }
  if Fold.all.first_where(fold => fold.word == name.text) is some(fold) {
    return :total(parse_total(edit input, fold))
  }

  function = [Unary.abs, Unary.known].first_where(function => function.symbol == name.text)
    else fail Mistake { at: name.at, message: "there's no function called `{name.text}`" }
  :unary(function, parse_until_parenthesis(edit input))
}

fn parse_until_parenthesis(edit input: Scanner) -> Expr {
  inner = parse_expr(edit input)
  expect_symbol(edit input, ")")
  inner
}

fn parse_choice(edit input: Scanner) -> Form {
  condition = parse_expr(edit input)
  expect_keyword(edit input, "then")
  if_true = parse_expr(edit input)
  expect_keyword(edit input, "else")
  :choice(condition, if_true, parse_expr(edit input))
}

fn parse_total(edit input: Scanner, fold: Fold) -> Total {
  var amount = always_true(input.offset())
  if fold is not :count {
    amount = parse_expr(edit input)
    expect_keyword(edit input, "for")
  }

  machine = read_name(edit input)
  each = parse_each(edit input, machine)
  filter = parse_after(edit input, "where") else always_true(input.offset())
  expect_symbol(edit input, ")")
  Total { fold, amount, each, filter }
}
