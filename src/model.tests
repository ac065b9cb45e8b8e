// A slow, plain model of a screen, which shares no code with the program. It has its own tree,
// which it can write as source, and it renders everything from scratch each time.

// A number is in millionths, a bool is 1 or 0, and none is unknown.
pub type Amount = Int?

pub const one = 1_000_000

pub type Formula =
  | constant(millionths: Int)
  | name(Text)
  | field(machine: Text, field: Text)
  | same_id(Text, Text)
  | bracketed(Formula)
  | unary(Text, Formula)
  | binary(Formula, Text, Formula)
  | pick(Formula, Formula, Formula)
  | total(word: Text, amount: Formula, machine: Text, list: Size, filter: Formula)

// A line starts with the id of `machine`, if it has one.
pub type Node =
  | line(machine: Text?, numbers: List<Formula>)
  | when(arms: List<(Formula, Block)>, otherwise: Block)
  | each(machine: Text, list: Size, Block)
  | panel(Size, machine: Text, Formula)

// Each derived value may read the earlier ones.
pub data Block { lets: List<(Text, Formula)> = [], nodes: List<Node> = [] }

// Every panel takes `m1 in list0` and `given: number`. The lets of `top` are global.
pub data Design { panels: List<Block>, top: Block }

// The inputs, and each machine's fields, are the numbers x and y and the bool on.
pub data Sensors {
  id: Text = "",
  values: Map<Text, Amount> = Map.of_pairs([("x", some(one)), ("y", 0), ("on", none)]),
}

pub data Plant { inputs: Sensors = Sensors {}, lists: List<List<Sensors>> = [[], []] }

pub fn Design.source(self) -> Text {
  var text = "input x: number = 1 input y: number = 0 input on: bool\n"
  for list in 0..2 {
    text.add("list list{list} \{ x: number = 1, y: number = 0, on: bool }\n")
  }

  for at, panel in @panels {
    text.add("panel p{at}(m1 in list0, given: number) {panel.source()}\n")
  }

  "{text}screen {Block { nodes: @top.nodes }.source()}\n{@top.lets_source()}"
}

// Writes them backward, so that the compiler has to find their order.
fn Block.lets_source(self) -> Text {
  @lets.reversed().map(((name, formula)) => "let {name} = {formula.source()}\n").join("")
}

fn Block.source(self) -> Text {
  "\{\n{@nodes.map(node => "{node.source()}\n").join("")}{@lets_source()}}"
}

fn Node.source(self) -> Text {
  match self {
    :line(machine, numbers) => {
      label = if machine is some(name) { "\{{name}.id:<2}" } else { "" }
      "\"{label}°{numbers.map(number => " \{{number.source()}}").join("")}\""
    }
    :when(arms, otherwise) => {
      arms.map(((condition, block)) => "if {condition.source()} {block.source()} else ").join("")
        + otherwise.source()
    }
    :each(machine, list, block) => "for {machine} in list{list} {block.source()}"
    :panel(at, machine, given) => "p{at}({machine}, {given.source()})"
  }
}

// A formula on a higher level binds more tightly.
fn Formula.level(self) -> Int {
  match self {
    :pick(_, _, _) => 0
    :binary(_, "or", _) => 1
    :binary(_, "and", _) => 2
    :unary("not", _) => 3
    :binary(_, "+" | "-", _) => 5
    :binary(_, "*" | "/", _) => 6
    :binary(_, _, _) | :same_id(_, _) => 4
    else => 7
  }
}

// Writes only the brackets that are needed, so that `(a / b) * c` comes out as one chain.
fn Formula.source(self, min_level: Int = 0) -> Text {
  level = @level()
  if level < min_level { return "({@source()})" }
  match self {
    :constant(millionths) => shown(millionths)
    :name(name) => name
    :field(machine, field) => "{machine}.{field}"
    :same_id(a, b) => "{a}.id == {b}.id"
    :bracketed(inner) => "({inner.source()})"
    :unary("not", operand) => "not {operand.source(level)}"
    :unary("-", operand) => "-{operand.source(level)}"
    :unary(word, operand) => "{word}({operand.source()})"
    :binary(left, word, right) => "{left.source(level)} {word} {right.source(level + 1)}"
    :pick(condition, a, b) => "if {condition.source()} then {a.source()} else {b.source()}"
    :total(word, amount, machine, list, filter) => {
      start = if word == "count" { "" } else { "{amount.source()} for " }
      "{word}({start}{machine} in list{list} where {filter.source()})"
    }
  }
}

data Names { values: Map<Text, Amount>, machines: Map<Text, Sensors> = Map() }

fn Names.with_machine(self, name: Str, machine: Sensors) -> Names {
  var names = self
  names.machines[name] = machine
  names
}

fn Names.with_lets(self, plant: Plant, block: Block) -> Names {
  var names = self
  for (name, formula) in block.lets { names.values[name] = formula.amount(plant, names) }
  names
}

pub fn Design.render(self, plant: Plant) -> List<Text> {
  globals = Names { values: plant.inputs.values }.with_lets(plant, @top)
  @lines_of(Block { nodes: @top.nodes }, plant, globals, globals)
}

fn Design.lines_of(self, block: Block, plant: Plant, globals: Names, outer: Names) -> List<Text> {
  names = outer.with_lets(plant, block)
  block.nodes.flat_map(node => match node {
    :line(machine, numbers) => {
      label = if machine is some(name) { "{names.machines[name].id} " } else { "" }
      ["{label}°{numbers.map(number => " {shown(number.amount(plant, names))}").join("")}"].map(
        line => line
      )
    }
    :when(arms, otherwise) => match arms.first_where(
      ((condition, _)) => condition.amount(plant, names) != 0
    ) {
      none => @lines_of(otherwise, plant, globals, names)
      some((condition, _)) if condition.amount(plant, names) is none => List<Text>()
      some((_, chosen)) => @lines_of(chosen, plant, globals, names)
    }
    :each(name, list, row) => plant.lists[list].flat_map(machine => {
      @lines_of(row, plant, globals, names.with_machine(name, machine))
    })
    :panel(at, machine, given) => {
      var inner = globals.with_machine("m1", names.machines[machine])
      inner.values["given"] = given.amount(plant, names)
      @lines_of(@panels[at], plant, globals, inner)
    }
  })
}

pub fn shown(amount: Amount) -> Text {
  millionths = amount else return "?"
  var text = "{millionths.abs() / one}.{(millionths.abs() % one).zero_pad(6)}"
  while text.ends_with("0") { _ = text.pop() }
  "{if millionths < 0 { "-" } else { "" }}{text.trim_suffix(".")}"
}

// Rounds half away from zero. The answer is unknown if it has over 12 digits before its point.
fn fraction(top: i128, bottom: i128) -> Amount {
  if bottom == 0 { return none }
  (over, under) = (max(top, -top), max(bottom, -bottom))
  size = over / under + if over % under * 2 >= under { 1 } else { 0 }
  if size >= 1_000_000_000_000 * one { return none }
  Int(if (top < 0) == (bottom < 0) { size } else { -size })
}

fn truth(holds: Bool) -> Amount {
  if holds { 1 } else { 0 }
}

fn any_true(amounts: [Amount]) -> Amount {
  if amounts.has(1) { 1 } else if amounts.has(none) { none } else { 0 }
}

fn inverted(amount: Amount) -> Amount { 1 - try amount }

fn both(a: Amount, b: Amount) -> Amount { inverted(any_true([inverted(a), inverted(b)])) }

fn Formula.amount(self, plant: Plant, names: Names) -> Amount {
  match self {
    :constant(millionths) => millionths
    :name(name) => names.values[name]
    :field(machine, field) => names.machines[machine].values[field]
    :same_id(a, b) => truth(names.machines[a].id == names.machines[b].id)
    :bracketed(inner) => inner.amount(plant, names)
    :unary(word, operand) => unary(word, operand.amount(plant, names))
    :binary(left, word, right) =>
      binary(left.amount(plant, names), word, right.amount(plant, names))
    :pick(condition, a, b) => if (try condition.amount(plant, names)) == 1 {
      a.amount(plant, names)
    } else {
      b.amount(plant, names)
    }
    :total(word, amount, name, list, filter) => total(word, plant.lists[list].map(machine => {
      inner = names.with_machine(name, machine)
      (
        filter.amount(plant, inner),
        if word == "count" { some(one) } else { amount.amount(plant, inner) },
      )
    }))
  }
}

fn unary(word: Str, operand: Amount) -> Amount {
  match word {
    "known" => truth(operand is not none)
    "not" => inverted(operand)
    "abs" => (try operand).abs()
    else => -(try operand)
  }
}

fn binary(left: Amount, word: Str, right: Amount) -> Amount {
  match word {
    "or" => any_true([left, right])
    "and" => both(left, right)
    "+" => fraction((try left) + (try right), 1)
    "-" => fraction((try left) - (try right), 1)
    "*" => fraction(i128(try left) * (try right), one)
    "/" => fraction(i128(try left) * one, try right)
    ">" => truth((try left) > (try right))
    "<" => truth((try left) < (try right))
    ">=" => truth((try left) >= (try right))
    "<=" => truth((try left) <= (try right))
    "!=" => truth((try left) != (try right))
    else => truth((try left) == (try right))
  }
}

// Each row has a machine's filter and its amount.
fn total(word: Str, rows: [(Amount, Amount)]) -> Amount {
  if word == "any" {
    return any_true(rows.map(((filter, amount)) => both(filter, amount)))
  }

  if word == "all" {
    return inverted(any_true(rows.map(((filter, amount)) => both(filter, inverted(amount)))))
  }

  var amounts = List<Int>()
  for (filter, amount) in rows {
    if (try filter) == 1 { amounts.push(try amount) }
  }

  match word {
    "min" => amounts.min()
    "max" => amounts.max()
    "average" => fraction(amounts.sum(), amounts.size)
    else => fraction(amounts.sum(), 1)
  }
}
