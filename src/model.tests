// A slow, plain model of a screen, which shares no code with the program. It has its own tree,
// which it can write as source, and it renders everything from scratch each time.

// Text has a gap if it quotes something that's unknown.
pub type Datum = unknown | number(millionths: Int) | bool(Bool) | text(Text, has_gap: Bool)

pub const one = 1_000_000

pub type Formula =
  | constant(Datum)
  | name(Text)
  | field(machine: Text, field: Text)
  | quoted(List<Piece>)
  | bracketed(Formula)
  | unary(Text, Formula)
  | binary(Formula, Text, Formula)
  | pick(Formula, Formula, Formula)
  | total(word: Text, amount: Formula, machine: Text, list: Size, filter: Formula)

pub type Piece = fixed(Text) | field(Formula, Style)

pub data Style {
  is_left: Bool = false,
  has_zeros: Bool = false,
  width: Int = 0,
  places: Int? = none,
}

pub type Node =
  | line(List<Piece>)
  | when(arms: List<(Formula, Block)>, otherwise: Block)
  | each(machine: Text, list: Size, filter: Formula?, Order, Block, otherwise: Block?)
  | panel(Size, machine: Text, Formula)

// The parts of a `for` that a total doesn't take. Each key says whether it's descending.
pub data Order { number: Text? = none, keys: List<(Formula, Bool)> = [], limit: Formula? = none }

// Each derived value may read the earlier ones.
pub data Block { lets: List<(Text, Formula)> = [], nodes: List<Node> = [] }

// Every panel takes `m1 in list0` and `given: number`. The lets of `top` are global.
pub data Design { panels: List<Block>, top: Block }

// The inputs, and each machine's fields, are the numbers x and y, the bool on and the text tag.
pub data Sensors {
  id: Text = "",
  arrival: Int = 0,  // tells a machine from an earlier one that had its id
  values: Map<Text, Datum> = Map.of_pairs([
    ("x", Datum.number(one)),
    ("y", :number(0)),
    ("on", :unknown),
    ("tag", :text("a", false)),
  ]),
}

pub data Plant {
  inputs: Sensors = Sensors {},
  lists: List<List<Sensors>> = [[], []],
  arrivals: Int = 0,
}

// `place` names the nodes, branches and machines that lead to the line, so it's the same for as
// long as the line stays on the screen. The place of each row that it's in is in `rows`.
pub data Line { place: Text, text: Text, fields: List<Text>, rows: List<Text> = [] }

pub fn Design.source(self) -> Text {
  sensors = ["x: number = 1", "y: number = 0", "on: bool", `tag: text = "a"`]
  var text = sensors.map(sensor => "input {sensor}\n").join("")
  for list in 0..2 { text.add("list list{list} \{ {sensors.join(", ")} }\n") }

  for at, panel in @panels {
    text.add("panel p{at}(m1 in list0, given: number) {panel.source()}\n")
  }

  "{text}screen {Block { nodes: @top.nodes }.source()}\n{@top.lets_source()}"
}

// Writes them backward, so that the compiler has to find their order.
fn Block.lets_source(self) -> Text {
  @lets.reversed().map(((name, formula)) => "let {name} = {formula.source()}\n").join("")
}

fn Block.source(self) -> Text {
  "\{\n{@nodes.map(node => "{node.source()}\n").join("")}{@lets_source()}}"
}

fn Node.source(self) -> Text {
  match self {
    :line(pieces) => quoted_source(pieces)
    :when(arms, otherwise) => {
      tests = arms.map(((condition, block)) => "if {condition.source()} {block.source()}")
      tests.join(" else ") + if otherwise == Block {} { "" } else { " else {otherwise.source()}" }
    }
    :each(machine, list, filter, order, block, otherwise) => {
      condition = if filter is some(formula) { "where {formula.source()} " } else { "" }
      number = if order.number is some(name) { "{name}, " } else { "" }
      ending = if otherwise is some(instead) { " else {instead.source()}" } else { "" }
      "for {number}{machine} in list{list} {condition}{order.source()}{block.source()}{ending}"
    }
    :panel(at, machine, given) => "p{at}({machine}, {given.source()})"
  }
}

fn Order.source(self) -> Text {
  keys = @keys.map(
    ((key, is_descending)) => key.source() + if is_descending { " descending" } else { "" }
  )
  first = if @limit is some(limit) { "first {limit.source()} " } else { "" }
  if keys.is_empty() { first } else { "order by {keys.join(", ")} {first}" }
}

// A formula on a higher level binds more tightly.
fn Formula.level(self) -> Int {
  match self {
    :pick(_, _, _) => 0
    :binary(_, "or", _) => 1
    :binary(_, "and", _) => 2
    :unary("not", _) => 3
    :binary(_, "+" | "-", _) => 5
    :binary(_, "*" | "/", _) => 6
    :binary(_, _, _) => 4
    else => 7
  }
}

// Writes only the brackets that are needed, so that `(a / b) * c` comes out as one chain.
fn Formula.source(self, min_level: Int = 0) -> Text {
  level = @level()
  if level < min_level { return "({@source()})" }
  match self {
    :constant(datum) => datum.source()
    :name(name) => name
    :field(machine, field) => "{machine}.{field}"
    :quoted(pieces) => quoted_source(pieces)
    :bracketed(inner) => "({inner.source()})"
    :unary("not", operand) => "not {operand.source(level)}"
    :unary("-", operand) => "-{operand.source(level)}"
    :unary(word, operand) => "{word}({operand.source()})"
    :binary(left, word, right) => "{left.source(level)} {word} {right.source(level + 1)}"
    :pick(condition, a, b) => "if {condition.source()} then {a.source()} else {b.source()}"
    :total(word, amount, machine, list, filter) => {
      start = if word == "count" { "" } else { "{amount.source()} for " }
      "{word}({start}{machine} in list{list} where {filter.source()})"
    }
  }
}

fn quoted_source(pieces: [Piece]) -> Text {
  inside = pieces.map(piece => match piece {
    :fixed(text) => escaped(text)
    :field(formula, style) => "\{{formula.source()}{style.source()}}"
  })

  "\"{inside.join("")}\""
}

fn escaped(text: Str) -> Text {
  text.replace(`\`, `\\`).replace(`"`, `\"`).replace(`{`, `\{`)
}

fn Style.source(self) -> Text {
  if self == Style {} { return "" }
  places = if @places is some(count) { ".{count}" } else { "" }
  width = if @has_zeros { "0{@width}" } else if @width > 0 { "{@width}" } else { "" }
  ":{if @is_left { "<" } else { "" }}{width}{places}"
}

pub fn Datum.source(self) -> Text {
  if self is :text(text, _) { "\"{escaped(text)}\"" } else { Style {}.show(self) }
}

data Names { values: Map<Text, Datum>, machines: Map<Text, Sensors> = Map() }

fn Names.with_machine(self, name: Str, machine: Sensors) -> Names {
  var names = self
  names.machines[name] = machine
  names
}

fn Names.with_lets(self, plant: Plant, block: Block) -> Names {
  var names = self
  for (name, formula) in block.lets { names.values[name] = formula.datum(plant, names) }
  names
}

pub fn Design.render(self, plant: Plant) -> List<Line> {
  globals = Names { values: plant.inputs.values }.with_lets(plant, @top)
  @lines_of(Block { nodes: @top.nodes }, plant, globals, globals)
}

fn Design.lines_of(self, block: Block, plant: Plant, globals: Names, outer: Names) -> List<Line> {
  names = outer.with_lets(plant, block)
  var lines = List<Line>()
  for at, node in block.nodes {
    lines.append(within(at, @node_lines(node, plant, globals, names)))
  }

  lines
}

fn within(position: Int, lines: [Line]) -> List<Line> {
  lines.map(line => Line {
    ..line,
    place: "{position}/{line.place}",
    rows: line.rows.map(row => "{position}/{row}"),
  })
}

// Whether a machine with the keys `a` has to come before one with the keys `b`.
fn Order.puts_before(self, a: [Datum], b: [Datum]) -> Bool {
  for at, (_, is_descending) in @keys {
    if a[at].is_known() != b[at].is_known() { return b[at].is_known() }
    if not a[at].is_known() or a[at] == b[at] { continue }
    return if is_descending { is_lower(b[at], a[at]) } else { is_lower(a[at], b[at]) }
  }

  false
}

fn is_lower(a: Datum, b: Datum) -> Bool {
  match (a, b) {
    (:number(low), :number(high)) => low < high
    (:bool(low), :bool(high)) => not low and high
    (:text(low, _), :text(high, _)) =>
      low.char_list().map(c => Int(c)) < high.char_list().map(c => Int(c))
    else => panic("a key has one kind")
  }
}

fn Design.node_lines(self, node: Node, plant: Plant, globals: Names, names: Names) -> List<Line> {
  match node {
    :line(pieces) => {
      var fields = List<Text>()
      for piece in pieces {
        if piece is :field(formula, style) { fields.push(style.show(formula.datum(plant, names))) }
      }

      [Line { place: "", text: Style {}.show(quoted(pieces, plant, names)), fields }]
    }
    :when(arms, otherwise) => {
      for at, (condition, chosen) in arms {
        :bool(holds) = condition.datum(plant, names) else return []
        if holds { return within(at, @lines_of(chosen, plant, globals, names)) }
      }

      within(arms.size, @lines_of(otherwise, plant, globals, names))
    }
    :each(name, list, filter, order, block, otherwise) => {
      var rows = List<(Sensors, List<Datum>)>(), lines = List<Line>(), is_in_doubt = false
      for machine in plant.lists[list] {
        inner = names.with_machine(name, machine)
        passes = if filter is some(formula) {
          formula.datum(plant, inner)
        } else {
          Datum.bool(true)
        }

        if passes is :unknown { is_in_doubt = true }
        if passes != :bool(true) { continue }
        keys = order.keys.map(((key, _)) => key.datum(plant, inner))
        rows.insert(
          rows.find_where(row => order.puts_before(keys, row.1)) else rows.size,
          (machine, keys),
        )
      }

      if rows.is_empty() and not is_in_doubt and otherwise is some(instead) {
        // No row has this place, since arrivals count from 1.
        return within(0, @lines_of(instead, plant, globals, names))
      }

      if order.limit is some(limit) {
        :number(millionths) = limit.datum(plant, names) else return []
        while not rows.is_empty() and rows.size * one > millionths { _ = rows.pop() }
      }

      for at, (machine, _) in rows {
        var inner = names.with_machine(name, machine)
        if order.number is some(number) { inner.values[number] = :number((at + 1) * one) }
        row = @lines_of(block, plant, globals, inner)
        lines.append(within(machine.arrival, row.map(line => Line {
          ..line,
          rows: line.rows + [""],
        })))
      }

      lines
    }
    :panel(at, machine, given) => {
      var inner = globals.with_machine("m1", names.machines[machine])
      inner.values["given"] = given.datum(plant, names)
      @lines_of(@panels[at], plant, globals, inner)
    }
  }
}

fn Style.show(self, datum: Datum) -> Text {
  text: Text = match datum {
    :unknown => "?"
    :number(millionths) => digits(millionths, @places else fewest_places(millionths))
    :bool(holds) => if holds { "true" } else { "false" }
    :text(words, _) => words
  }

  missing = max(@width - text.char_count(), 0)
  if @has_zeros and datum is :number(_) {
    first_digit = if text.starts_with("-") { 1 } else { 0 }
    return "{text[..first_digit]}{"0".repeat(missing)}{text[first_digit..]}"
  }

  padding = " ".repeat(missing)
  if @is_left { text + padding } else { padding + text }
}

fn fewest_places(millionths: Int) -> Int {
  var places = 0
  while millionths % 10.pow(6 - places) != 0 { places += 1 }
  places
}

fn digits(millionths: Int, places: Int) -> Text {
  kept = Int(rounded(millionths, 10.pow(6 - places)))
  whole = "{if kept < 0 { "-" } else { "" }}{kept.abs() / 10.pow(places)}"
  if places == 0 { whole } else { "{whole}.{(kept.abs() % 10.pow(places)).zero_pad(places)}" }
}

// Rounds half away from zero.
fn rounded(top: i128, bottom: i128) -> i128 {
  (over, under) = (max(top, -top), max(bottom, -bottom))
  size = over / under + if over % under * 2 >= under { 1 } else { 0 }
  if (top < 0) == (bottom < 0) { size } else { -size }
}

// The answer is unknown if it has over 12 digits before its point.
fn fraction(top: i128, bottom: i128) -> Datum {
  if bottom == 0 { return :unknown }
  answer = rounded(top, bottom)
  if max(answer, -answer) < 1_000_000_000_000 * one { :number(Int(answer)) } else { :unknown }
}

fn Datum.is_known(self) -> Bool { self is not :unknown | :text(_, true) }

fn any_true(data: [Datum]) -> Datum {
  if data.has(:bool(true)) { return :bool(true) }
  if data.has(:unknown) { :unknown } else { :bool(false) }
}

fn inverted(datum: Datum) -> Datum {
  if datum is :bool(holds) { :bool(not holds) } else { :unknown }
}

fn both(a: Datum, b: Datum) -> Datum { inverted(any_true([inverted(a), inverted(b)])) }

fn quoted(pieces: [Piece], plant: Plant, names: Names) -> Datum {
  var text = "", has_gap = false
  for piece in pieces {
    match piece {
      :fixed(words) => text.add(words)
      :field(formula, style) => {
        datum = formula.datum(plant, names)
        text.add(style.show(datum))
        has_gap = has_gap or not datum.is_known()
      }
    }
  }

  :text(text, has_gap)
}

fn Formula.datum(self, plant: Plant, names: Names) -> Datum {
  match self {
    :constant(datum) => datum
    :name(name) => names.values[name]
    :field(machine, "id") => :text(names.machines[machine].id, false)
    :field(machine, field) => names.machines[machine].values[field]
    :quoted(pieces) => quoted(pieces, plant, names)
    :bracketed(inner) => inner.datum(plant, names)
    :unary(word, operand) => unary(word, operand.datum(plant, names))
    :binary(left, word, right) => binary(left.datum(plant, names), word, right.datum(plant, names))
    :pick(condition, a, b) => match condition.datum(plant, names) {
      :bool(true) => a.datum(plant, names)
      :bool(false) => b.datum(plant, names)
      else => :unknown
    }
    :total(word, amount, name, list, filter) => total(word, plant.lists[list].map(machine => {
      inner = names.with_machine(name, machine)
      (
        filter.datum(plant, inner),
        if word == "count" { Datum.number(one) } else { amount.datum(plant, inner) },
      )
    }))
  }
}

fn unary(word: Str, operand: Datum) -> Datum {
  match (word, operand) {
    ("known", _) => :bool(operand.is_known())
    ("not", _) => inverted(operand)
    ("abs", :number(a)) => :number(a.abs())
    ("-", :number(a)) => :number(-a)
    else => :unknown
  }
}

fn binary(left: Datum, word: Str, right: Datum) -> Datum {
  if word == "or" { return any_true([left, right]) }
  if word == "and" { return both(left, right) }
  if not left.is_known() or not right.is_known() { return :unknown }
  match (left, word, right) {
    (_, "==", _) => :bool(left == right)
    (_, "!=", _) => :bool(left != right)
    (:number(a), "+", :number(b)) => fraction(a + b, 1)
    (:number(a), "-", :number(b)) => fraction(a - b, 1)
    (:number(a), "*", :number(b)) => fraction(i128(a) * b, one)
    (:number(a), "/", :number(b)) => fraction(i128(a) * one, b)
    (:number(a), ">", :number(b)) => :bool(a > b)
    (:number(a), "<", :number(b)) => :bool(a < b)
    (:number(a), ">=", :number(b)) => :bool(a >= b)
    (:number(a), "<=", :number(b)) => :bool(a <= b)
    else => panic("a random formula's operands have the right kinds")
  }
}

// Each row has a machine's filter and its amount.
fn total(word: Str, rows: [(Datum, Datum)]) -> Datum {
  if word == "any" {
    return any_true(rows.map(((filter, amount)) => both(filter, amount)))
  }

  if word == "all" {
    return inverted(any_true(rows.map(((filter, amount)) => both(filter, inverted(amount)))))
  }

  var amounts = List<Int>()
  for row in rows {
    if row is (:bool(false), _) { continue }
    (:bool(true), :number(amount)) = row else return :unknown
    amounts.push(amount)
  }

  match word {
    "min" => :number(amounts.min() else return :unknown)
    "max" => :number(amounts.max() else return :unknown)
    "average" => fraction(amounts.sum(), amounts.size)
    else => fraction(amounts.sum(), 1)
  }
}
