// Makes up screens and readings for the model. There are few names and values, so that they meet.

import random { Rng }
import ./model { Block, Datum, Design, Formula, Node, Order, Piece, Plant, Sensors, Style, one }
import ./picking { pick }

type Kind = number | bool | text
type Meaning = value(Kind) | machine(list: Size)

const sensors: List<(Text, Kind)> = [("x", :number), ("y", :number), ("on", :bool), ("tag", :text)]
const texts: List<Text> = ["", "a", "b", " ", "?", "1", "°é", `"{#\}`, "ab", "Z"]

// An inner name often hides an input, a parameter, a machine or another derived value.
const global_names = "a b c"
const inner_names = "a b x on tag m1 given"

// What a formula or a block may use. `barred` has names that are only for a part that's ruled out.
data Context {
  names: Map<Text, Meaning> =
    Map.of_pairs(sensors.map(((name, kind)) => (name, Meaning.value(kind)))),
  barred: Map<Text, Meaning> = Map(),
  panels: Size = 0,
  may_use_known: Bool = true,
  may_order: Bool = true,
}

fn Context.with_name(self, name: Str, meaning: Meaning) -> Context {
  var inner = self
  inner.names[name] = meaning
  inner
}

fn Context.with_number(self, parts: Order) -> Context {
  if parts.number is some(name) { @with_name(name, :value(:number)) } else { self }
}

fn Context.names_for(self, wanted: Meaning) -> List<Text> {
  @names.keys().filter(name => @names[name] == wanted)
}

fn one_of(edit rng: Rng, words: Str) -> Text { pick(edit rng, words.words().list()) }

fn any_kind(edit rng: Rng) -> Kind { pick(edit rng, [Kind.number, :number, :bool, :text]) }

// Most are small and whole. The others make a result round, or go out of range.
fn millionths(edit rng: Rng) -> Int {
  if rng.chance(0.8) { return rng.below(4) * one }
  odd = [1, 5_000, 250_000, 500_000, 2_449_999, 7 * one, 300 * one, 1_000_000_000_000 * one - 1]
  pick(edit rng, odd)
}

fn constant(edit rng: Rng, kind: Kind) -> Datum {
  match kind {
    :number => :number(millionths(edit rng))
    :bool => :bool(rng.chance(0.5))
    :text => :text(pick(edit rng, texts), false)
  }
}

// A screen that's all formulas, which go deeper than those of `design`.
pub fn formulas(edit rng: Rng) -> Design {
  var context = Context {}
  globals = lets(edit rng, edit context, global_names)
  nodes = List.filled_by(6, _ => Node.line(pieces(edit rng, context, rng.between(1, 3))))
  Design { panels: [], top: Block { lets: globals, nodes } }
}

pub fn design(edit rng: Rng, may_use_known: Bool = true, may_order: Bool = true) -> Design {
  var context = Context { may_use_known, may_order }
  globals = lets(edit rng, edit context, global_names)
  var panels = List<Block>()
  for _ in 0..2 {
    inner = context.with_name("m1", :machine(0)).with_name("given", :value(:number))
    panels.push(block(edit rng, inner, 1))
    context.panels += 1
  }

  Design {
    panels,
    top: Block { lets: globals, nodes: List.filled_by(3, _ => node(edit rng, context, 3)) },
  }
}

// A name hides the outer one throughout its block, so the earlier lets can't use either.
fn lets(edit rng: Rng, edit context: Context, choices: Str) -> List<(Text, Formula)> {
  count = Size(rng.below(4))
  names = rng.sample(choices.words().list(), count)
  for name in names { _ = context.names.swap_remove(name) }

  var made = List<(Text, Formula)>()
  for name in names {
    kind = any_kind(edit rng)
    made.push((name, formula(edit rng, context, kind, 2)))
    context.names[name] = :value(kind)
  }

  made
}

fn block(edit rng: Rng, outer: Context, depth: Int) -> Block {
  var context = outer
  made = lets(edit rng, edit context, inner_names)
  count = rng.below(4)
  Block { lets: made, nodes: List.filled_by(Size(count), _ => node(edit rng, context, depth)) }
}

fn node(edit rng: Rng, context: Context, depth: Int) -> Node {
  roll = if depth > 0 { rng.below(7) } else { 0 }
  if roll is 1 | 2 {
    count = rng.between(1, 2)
    arms = List.filled_by(
      Size(count),
      _ => (formula(edit rng, context, :bool, 1), block(edit rng, context, depth - 1)),
    )
    return :when(arms, if rng.chance(0.3) { Block {} } else { block(edit rng, context, depth - 1) })
  }

  if roll is 3 | 4 {
    (name, list) = (one_of(edit rng, inner_names), Size(rng.below(2)))
    inner = context.with_name(name, :machine(list))
    filter: Formula? = if rng.chance(0.3) { formula(edit rng, inner, :bool, 1) } else { none }
    parts = if context.may_order and rng.chance(0.5) {
      order(edit rng, context, name, list)
    } else {
      Order {}
    }

    row = block(edit rng, inner.with_number(parts), depth - 1)
    otherwise: Block? = if rng.chance(0.5) { block(edit rng, context, depth - 1) } else { none }
    return :each(name, list, filter, parts, row, otherwise)
  }

  machine = rng.choice(context.names_for(:machine(0)))
  if roll is 5 | 6 and context.panels > 0 and machine is some(name) {
    return :panel(Size(rng.below(context.panels)), name, formula(edit rng, context, :number, 1))
  }

  :line(pieces(edit rng, context, 1))
}

fn order(edit rng: Rng, outer: Context, machine: Str, list: Size) -> Order {
  row = outer.with_name(machine, :machine(list))
  name = one_of(edit rng, inner_names)
  number: Text? = if name != machine and rng.chance(0.6) { name } else { none }
  count = Size(rng.below(4))
  keys = List.filled_by(count, _ => {
    kind = any_kind(edit rng)
    (formula(edit rng, row, kind, 1), rng.chance(0.5))
  })

  if rng.chance(0.5) { return Order { number, keys } }
  spare = Formula.constant(:number(pick(edit rng, [0, one, 2 * one, 12 * one])))
  Order { number, keys, limit: :binary(formula(edit rng, outer, :number, 1), "+", spare) }
}

fn pieces(edit rng: Rng, context: Context, depth: Int) -> List<Piece> {
  count = rng.below(6)
  List.filled_by(Size(count), _ => {
    if rng.chance(0.4) { return Piece.fixed(pick(edit rng, texts)) }
    kind = any_kind(edit rng)
    Piece.field(formula(edit rng, context, kind, depth), style(edit rng, kind))
  })
}

fn style(edit rng: Rng, kind: Kind) -> Style {
  if rng.chance(0.6) { return Style {} }
  places: Int? = if kind is :number and rng.chance(0.6) { rng.below(7) } else { none }
  if kind is :number and rng.chance(0.4) {
    return Style { has_zeros: true, width: rng.below(12), places }
  }

  Style { is_left: rng.chance(0.5), width: rng.below(7), places }
}

// Joins two to four operands. Each one after the first goes on either side of those so far.
fn chain(edit rng: Rng, words: Str, operand: fn(edit Rng) -> Formula) -> Formula {
  var made = operand(edit rng)
  for _ in 0..rng.between(1, 3) {
    (word, next) = (one_of(edit rng, words), operand(edit rng))
    made = if rng.chance(0.8) { :binary(made, word, next) } else { :binary(next, word, made) }
    if rng.chance(0.1) { made = :bracketed(made) }
  }

  made
}

fn formula(edit rng: Rng, context: Context, kind: Kind, depth: Int) -> Formula {
  if not context.barred.is_empty() and rng.chance(0.25) {
    return with_ruled_out_part(edit rng, context, kind, depth)
  }

  if depth <= 0 or rng.chance(0.4) {
    return if kind is :bool and rng.chance(0.6) {
      comparison(edit rng, context, 0)
    } else {
      leaf(edit rng, context, kind)
    }
  }

  below = depth - 1
  match (kind, rng.below(7)) {
    (_, 0) => :pick(
      formula(edit rng, context, :bool, below),
      formula(edit rng, context, kind, below),
      formula(edit rng, context, kind, below),
    )
    (:text, _) => :quoted(pieces(edit rng, context, below))
    (:number, 1) => :unary(one_of(edit rng, "abs -"), formula(edit rng, context, kind, below))
    (:number, 2 | 3) => total(edit rng, context, "count sum average min max", kind, below)
    (:number, _) =>
      chain(edit rng, "+ - * /", (edit inner) => formula(edit inner, context, kind, below))
    (:bool, 1) => :unary("not", formula(edit rng, context, kind, below))
    (:bool, 2) => total(edit rng, context, "any all", kind, below)
    (:bool, 3) => chain(
      edit rng,
      "and or and or == !=",
      (edit inner) => formula(edit inner, context, kind, below),
    )
    (:bool, _) => comparison(edit rng, context, depth)
  }
}

// A constant, a name or a machine's field.
fn leaf(edit rng: Rng, context: Context, kind: Kind) -> Formula {
  if rng.chance(0.25) { return :constant(constant(edit rng, kind)) }
  machine = rng.choice(context.names_for(:machine(0)) + context.names_for(:machine(1)))
  if machine is some(name) and rng.chance(0.55) {
    return :field(name, one_of(edit rng, match kind {
      :number => "x y"
      :bool => "on"
      :text => "id tag"
    }))
  }

  name = rng.choice(context.names_for(:value(kind))) else return :constant(constant(edit rng, kind))
  :name(name)
}

fn comparison(edit rng: Rng, context: Context, depth: Int) -> Formula {
  kind = pick(edit rng, [Kind.number, :number, :text])
  left = formula(edit rng, context, kind, depth)
  if context.may_use_known and rng.chance(0.2) { return :unary("known", left) }
  word = one_of(edit rng, if kind is :number { "< <= == != >= >" } else { "== !=" })
  :binary(left, word, leaf(edit rng, context, kind))
}

fn total(edit rng: Rng, context: Context, words: Str, kind: Kind, depth: Int) -> Formula {
  (name, list) = (one_of(edit rng, inner_names), Size(rng.below(2)))
  inner = context.with_name(name, :machine(list))
  amount = formula(edit rng, inner, kind, depth)
  :total(one_of(edit rng, words), amount, name, list, formula(edit rng, inner, :bool, 0))
}

// A list whose formulas mention its machine `row`, or `mine`, which depends on that, only where a
// constant rules them out. Its switches are `yes` and `no`, and it shows all its derived values.
pub fn switched(edit rng: Rng) -> Design {
  var context = Context {
    barred: Map.of_pairs([("row", Meaning.machine(0)), ("mine", :value(:number))]),
  }

  var made: List<(Text, Formula)> = [("mine", :unary("-", :field("row", "x")))]
  made.append(lets(edit rng, edit context, global_names))
  shown = Node.line(made.map(((name, _)) => Piece.field(:name(name), Style {})))
  nodes = List.filled_by(3, _ => Node.line(pieces(edit rng, context, 2))) + [shown]
  switches: List<(Text, Formula)> = [
    ("yes", :constant(:bool(true))),
    ("no", :unary("not", :name("yes"))),
  ]
  rows = Node.each("row", 0, none, Order {}, Block { lets: made, nodes }, none)
  Design { panels: [], top: Block { lets: switches, nodes: [rows] } }
}

fn with_ruled_out_part(edit rng: Rng, context: Context, kind: Kind, depth: Int) -> Formula {
  truth = rng.chance(0.5)
  condition = switch(edit rng, context, truth)
  kept = formula(edit rng, context, kind, depth - 1)
  dropped = ruled_out(edit rng, context, kind)
  match (kind, rng.below(8)) {
    (_, 0) => {
      no_answer = Formula.binary(:constant(:number(one)), "/", :constant(:number(0)))
      :pick(:binary(no_answer, ">", no_answer), dropped, dropped)
    }
    (:bool, 1..=3) => :binary(condition, if truth { "and" } else { "or" }, kept)
    else => if truth { :pick(condition, kept, dropped) } else { :pick(condition, dropped, kept) }
  }
}

// A formula that a constant makes true, or false, whatever the readings are.
fn switch(edit rng: Rng, context: Context, truth: Bool) -> Formula {
  settles = if truth { "or" } else { "and" }
  match rng.below(7) {
    0 => :constant(:bool(truth))
    1 => :binary(:constant(:number(0)), if truth { "<" } else { ">" }, :constant(:number(one)))
    2 => :unary("not", switch(edit rng, context, not truth))
    3 => :binary(switch(edit rng, context, truth), settles, ruled_out(edit rng, context, :bool))
    4 => :binary(ruled_out(edit rng, context, :bool), settles, switch(edit rng, context, truth))
    else => :name(if truth { "yes" } else { "no" })
  }
}

// Any formula, which may use the barred names too.
fn ruled_out(edit rng: Rng, context: Context, kind: Kind) -> Formula {
  var open = Context { ..context, barred: Map() }
  for name, meaning in context.barred { open.names[name] = meaning }
  formula(edit rng, open, kind, 1)
}

// A screen for long lists, whose rows come and go and change in height. No list is inside another,
// so that the model stays quick.
pub fn flat(edit rng: Rng) -> Design {
  row = Context {}.with_name("m", :machine(0))
  var nodes = List<Node>()
  for word in ["min", "max", "average"] {
    figure = Formula.total(word, :field("m", "x"), "m", 0, :unary("known", :field("m", "x")))
    nodes.push(:line([:field(figure, Style {})]))
  }

  for _ in 0..2 {
    details = Block { nodes: List.filled_by(2, _ => Node.line(pieces(edit rng, row, 0))) }
    lines: List<Node> = [
      :line([:field(:field("m", "id"), Style {})] + pieces(edit rng, row, 0)),
      :when([(formula(edit rng, row, :bool, 0), details)], Block {}),
    ]
    filter: Formula? = if rng.chance(0.5) { formula(edit rng, row, :bool, 0) } else { none }
    nodes.push(
      :each("m", 0, filter, Order {}, Block { nodes: lines }, maybe_else(edit rng, Context {}))
    )
  }

  Design { panels: [], top: Block { nodes } }
}

// Ordered lists whose rows often change places, gain their first line or lose their last. They're
// `depth` deep, with lines that come and go around each.
pub fn ordered(edit rng: Rng, depth: Int) -> Design {
  Design { panels: [], top: Block { nodes: ordered_nodes(edit rng, Context {}, depth) } }
}

fn ordered_nodes(edit rng: Rng, context: Context, depth: Int) -> List<Node> {
  if depth == 0 { return [passing_lines(edit rng, context)] }
  (name, list) = ("row{depth}", Size(rng.below(2)))
  inner = context.with_name(name, :machine(list))
  filter: Formula? = if rng.chance(0.3) { formula(edit rng, inner, :bool, 0) } else { none }
  var parts = order(edit rng, context, name, list)
  parts.keys.insert(
    rng.below(parts.keys.size + 1),
    (:field(name, one_of(edit rng, "x y on tag")), rng.chance(0.5)),
  )
  if depth > 1 and rng.chance(0.2) { parts = Order {} }

  var nodes = ordered_nodes(edit rng, inner.with_number(parts), depth - 1)
  if rng.chance(0.5) { nodes.push(:line([:field(:field(name, "id"), Style {})])) }
  [
    passing_lines(edit rng, context),
    :each(name, list, filter, parts, Block { nodes }, maybe_else(edit rng, context)),
    passing_lines(edit rng, context),
  ]
}

// Numbered lists, `depth` deep, whose rows often start or stop reading their numbers.
pub fn numbered(edit rng: Rng, depth: Int) -> Design {
  var context = Context {}
  inner = context.with_name("m1", :machine(0)).with_name("given", :value(:number))
  panel = Block { nodes: [passing_number(edit rng, inner, ["given"])] }
  Design { panels: [panel], top: Block { nodes: [numbered_list(edit rng, context, [], depth)] } }
}

// `numbers` has the names of the rows' numbers, and of the values that depend on them.
fn numbered_list(edit rng: Rng, outer: Context, numbers: [Text], depth: Int) -> Node {
  (name, number) = ("row{depth}", "n{depth}")
  row = outer.with_name(name, :machine(0))
  key = if numbers.is_empty() or rng.chance(0.7) {
    Formula.field(name, "x")
  } else {
    :binary(:field(name, "x"), "*", maybe_number(edit rng, row, numbers))
  }

  limit: Formula? = if rng.chance(0.2) { formula(edit rng, outer, :number, 0) } else { none }
  var names = numbers + [number], body = Block {}
  for at in 0..rng.below(3) {
    body.lets.push(("r{depth}_{at}", maybe_number(edit rng, row, names)))
    names.push("r{depth}_{at}")
  }

  // This moves out of the list, and may be what makes a row read its number.
  body.lets.push(("same{depth}", formula(edit rng, outer, :bool, 1)))
  inner = row.with_name("same{depth}", :value(:bool))
  body.nodes = [
    :line([:field(:field(name, "id"), Style {})]),
    passing_number(edit rng, inner, names),
  ]
  if rng.chance(0.3) {
    body.nodes.push(:panel(0, name, maybe_number(edit rng, inner, names)))
  }

  if depth > 1 {
    body.nodes.push(numbered_list(edit rng, inner, names, depth - 1))
  }

  :each(name, 0, none, Order { number, keys: [(key, false)], limit }, body, none)
}

// A line that may need one of the numbers, often in a section that may need one too.
fn passing_number(edit rng: Rng, context: Context, numbers: [Text]) -> Node {
  line = Node.line([:field(maybe_number(edit rng, context, numbers), Style {})])
  if rng.chance(0.2) { return line }
  var arms = List<(Formula, Block)>()
  for _ in 0..rng.between(1, 2) {
    var condition = formula(edit rng, context, :bool, 0)
    if rng.chance(0.3) {
      is_near_top = Formula.binary(:name(pick(edit rng, numbers)), "<", :constant(:number(3 * one)))
      condition = :binary(condition, one_of(edit rng, "and or"), is_near_top)
    }

    arms.push((condition, Block { nodes: [line] }))
  }

  :when(arms, Block {})
}

fn maybe_number(edit rng: Rng, context: Context, numbers: [Text]) -> Formula {
  (number, other) = (Formula.name(pick(edit rng, numbers)), leaf(edit rng, context, :number))
  match rng.below(7) {
    0 => number
    1 => :binary(number, "+", other)
    2 => :total("count", other, "each", 1, :binary(:field("each", "x"), "<", number))
    3 => {
      term = context.with_name("each", :machine(1))
      amount = maybe_number(edit rng, term, numbers)
      :total("sum", amount, "each", 1, formula(edit rng, term, :bool, 0))
    }
    else => :pick(formula(edit rng, context, :bool, 0), number, other)
  }
}

fn maybe_else(edit rng: Rng, context: Context) -> Block? {
  if rng.chance(0.5) { return none }
  Block { nodes: [:line(pieces(edit rng, context, 0)), passing_lines(edit rng, context)] }
}

fn passing_lines(edit rng: Rng, context: Context) -> Node {
  blocks = List.filled_by(2, _ => {
    count = Size(rng.below(3))
    Block { nodes: List.filled_by(count, _ => Node.line(pieces(edit rng, context, 0))) }
  })

  :when([(formula(edit rng, context, :bool, 0), blocks[0])], blocks[1])
}

// Lists that each have a `where` and an `else`, with more of them in their rows, in their `else`
// and in a panel that's used more than once.
pub fn often_empty(edit rng: Rng, may_use_known: Bool = true, may_order: Bool = true) -> Design {
  context = Context { may_use_known, may_order }
  inner = context.with_name("m1", :machine(0)).with_name("given", :value(:number))
  panel = often_empty_block(edit rng, inner, 1)
  Design { panels: [panel], top: often_empty_block(edit rng, Context { ..context, panels: 1 }, 2) }
}

fn often_empty_block(edit rng: Rng, context: Context, depth: Int) -> Block {
  var nodes: List<Node> = [:line(pieces(edit rng, context, 0))]
  if depth == 0 { return Block { nodes } }
  (name, list) = ("row{depth}", Size(rng.below(2)))
  inner = context.with_name(name, :machine(list))
  filter = formula(edit rng, inner, :bool, 1)
  parts = if context.may_order and rng.chance(0.5) {
    order(edit rng, context, name, list)
  } else {
    Order {}
  }

  var row = often_empty_block(edit rng, inner.with_number(parts), depth - 1)
  if list == 0 and context.panels > 0 {
    row.nodes.push(:panel(0, name, formula(edit rng, inner.with_number(parts), :number, 0)))
  }

  nodes.push(:each(name, list, filter, parts, row, often_empty_block(edit rng, context, depth - 1)))
  Block { nodes }
}

// Changes one thing in the plant, and returns the reading that says so.
pub fn reading(edit rng: Rng, edit plant: Plant, max_machines: Int = 4) -> Text {
  if rng.chance(0.25) { return assignment(edit rng, edit plant.inputs) }
  list = rng.below(2)
  id = (10 + rng.below(max_machines)).to_radix(36, 1)
  edit machines = plant.lists[list]
  at = machines.find_where(machine => machine.id == id) else {
    plant.arrivals += 1
    machines.push(Sensors { id, arrival: plant.arrivals })
    return "add list{list} {id}"
  }

  if rng.chance(0.75) {
    return "list{list}[{id}].{assignment(edit rng, edit machines[at])}"
  }

  _ = machines.remove(at)
  "remove list{list} {id}"
}

fn assignment(edit rng: Rng, edit target: Sensors) -> Text {
  (name, kind) = pick(edit rng, sensors)
  datum: Datum = match constant(edit rng, kind) {
    _ if rng.chance(0.08) => :unknown
    _ if rng.chance(0.1) => target.values[name]
    :number(amount) if rng.chance(0.2) => :number(-amount)
    other => other
  }

  target.values[name] = datum
  "{name} = {datum.source()}"
}
