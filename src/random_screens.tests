// Makes up screens and readings for the model. There are few names and values, so that they meet.

import random { Rng }
import ./model { Amount, Block, Design, Formula, Node, Plant, Sensors, one }

// What a formula or a block may use.
data Context {
  numbers: List<Text>,
  machines: List<(Text, Size)> = [],
  panels: Size = 0,
  level: Int = 0,
}

fn Context.with_machine(self, list: Size) -> (Text, Context) {
  name = "m{@machines.size + 1}"
  (name, Context { ..self, machines: @machines + [(name, list)] })
}

fn one_of(edit rng: Rng, words: Str) -> Text {
  rng.choice(words.words().list()) else panic("no words")
}

// Most are small and whole. The others make a result round, or go out of range.
fn millionths(edit rng: Rng) -> Int {
  if rng.chance(0.8) { return rng.below(4) * one }
  odd = [1, 5_000, 250_000, 500_000, 2_449_999, 7 * one, 300 * one, 1_000_000_000_000 * one - 1]
  odd[rng.below(odd.size)]
}

// A screen that's all formulas, which go deeper than those of `design`.
pub fn formulas(edit rng: Rng) -> Design {
  var context = Context { numbers: ["x", "y"] }
  globals = lets(edit rng, edit context)
  nodes = List.filled_by(10, _ => Node.line(none, [number(edit rng, context, rng.between(1, 3))]))
  Design { panels: [], top: Block { lets: globals, nodes } }
}

pub fn design(edit rng: Rng) -> Design {
  var context = Context { numbers: ["x", "y"] }
  globals = lets(edit rng, edit context)
  var panels = List<Block>()
  for _ in 0..2 {
    (_, inner) = Context { ..context, numbers: context.numbers + ["given"] }.with_machine(0)
    panels.push(block(edit rng, inner, 1))
    context.panels += 1
  }

  Design {
    panels,
    top: Block { lets: globals, nodes: List.filled_by(3, _ => node(edit rng, context, 3)) },
  }
}

fn lets(edit rng: Rng, edit context: Context) -> List<(Text, Formula)> {
  var made = List<(Text, Formula)>()
  for at in 0..rng.below(3) {
    name = "v{context.level}_{at}"
    made.push((name, number(edit rng, context, 2)))
    context.numbers.push(name)
  }

  context.level += 1
  made
}

fn block(edit rng: Rng, outer: Context, depth: Int) -> Block {
  var context = outer
  made = lets(edit rng, edit context)
  count = rng.below(4)
  Block { lets: made, nodes: List.filled_by(Size(count), _ => node(edit rng, context, depth)) }
}

fn node(edit rng: Rng, context: Context, depth: Int) -> Node {
  roll = if depth > 0 { rng.below(7) } else { 0 }
  if roll is 1 | 2 {
    count = rng.between(1, 2)
    arms = List.filled_by(
      Size(count),
      _ => (condition(edit rng, context, 1), block(edit rng, context, depth - 1)),
    )
    return :when(arms, block(edit rng, context, depth - 1))
  }

  if roll is 3 | 4 {
    list = Size(rng.below(2))
    (name, inner) = context.with_machine(list)
    return :each(name, list, block(edit rng, inner, depth - 1))
  }

  machine = rng.choice(context.machines)
  if roll is 5 | 6 and context.panels > 0 and machine is some((name, 0)) {
    return :panel(Size(rng.below(context.panels)), name, number(edit rng, context, 1))
  }

  count = rng.below(3)
  :line(machine?.0, List.filled_by(Size(count), _ => number(edit rng, context, 1)))
}

// Joins two to four operands. Each one after the first goes on either side of those so far.
fn chain(edit rng: Rng, words: Str, operand: fn(edit Rng) -> Formula) -> Formula {
  var made = operand(edit rng)
  for _ in 0..rng.between(1, 3) {
    (word, next) = (one_of(edit rng, words), operand(edit rng))
    made = if rng.chance(0.8) { :binary(made, word, next) } else { :binary(next, word, made) }
    if rng.chance(0.1) { made = :bracketed(made) }
  }

  made
}

fn number(edit rng: Rng, context: Context, depth: Int) -> Formula {
  match rng.below(if depth > 0 { 12 } else { 5 }) {
    0 => :constant(millionths(edit rng))
    1 | 2 if rng.choice(context.machines) is some((name, _)) =>
      :field(name, one_of(edit rng, "x y"))
    5 => :unary(one_of(edit rng, "abs -"), number(edit rng, context, depth - 1))
    6 | 10 | 11 => chain(edit rng, "+ - * /", (edit inner) => {
      if inner.chance(0.3) {
        :constant(millionths(edit inner))
      } else {
        number(edit inner, context, depth - 1)
      }
    })
    7 => :pick(
      condition(edit rng, context, 0),
      number(edit rng, context, depth - 1),
      number(edit rng, context, depth - 1),
    )
    8 | 9 => {
      list = Size(rng.below(2))
      (name, inner) = context.with_machine(list)
      word = one_of(edit rng, "count sum average min max")
      :total(word, number(edit rng, inner, depth - 1), name, list, condition(edit rng, inner, 0))
    }
    else => :name(rng.choice(context.numbers) else panic("x is always there"))
  }
}

fn condition(edit rng: Rng, context: Context, depth: Int) -> Formula {
  match rng.below(if depth > 0 { 10 } else { 6 }) {
    0 => if rng.choice(context.machines) is some((name, _)) {
      :field(name, "on")
    } else {
      :name("on")
    }
    1 => :unary("known", number(edit rng, context, 0))
    2 if context.machines is [(first, _), .., (last, _)] => :same_id(first, last)
    6 => :unary("not", condition(edit rng, context, depth - 1))
    7 => chain(
      edit rng,
      "and or and or == !=",
      (edit inner) => condition(edit inner, context, depth - 1),
    )
    8 => {
      list = Size(rng.below(2))
      (name, inner) = context.with_machine(list)
      :total(
        one_of(edit rng, "any all"),
        condition(edit rng, inner, 0),
        name,
        list,
        condition(edit rng, inner, 0),
      )
    }
    else => :binary(
      number(edit rng, context, depth),
      one_of(edit rng, "< <= == != >= >"),
      number(edit rng, context, 0),
    )
  }
}

// Changes one thing in the plant, and returns the reading that says so.
pub fn reading(edit rng: Rng, edit plant: Plant) -> Text {
  if rng.chance(0.25) { return assignment(edit rng, edit plant.inputs) }
  list = rng.below(2)
  id = one_of(edit rng, "a b c d")
  edit machines = plant.lists[list]
  at = machines.find_where(machine => machine.id == id) else {
    machines.push(Sensors { id })
    return "add list{list} {id}"
  }

  if rng.chance(0.75) {
    return "list{list}[{id}].{assignment(edit rng, edit machines[at])}"
  }

  _ = machines.remove(at)
  "remove list{list} {id}"
}

fn assignment(edit rng: Rng, edit sensors: Sensors) -> Text {
  name = one_of(edit rng, "x y on")
  amount: Amount = if rng.chance(0.08) {
    none
  } else if name == "on" {
    rng.below(2)
  } else {
    millionths(edit rng) * if rng.chance(0.2) { -1 } else { 1 }
  }

  sensors.values[name] = amount
  text = if name == "on" and amount is some(bit) { "{bit == 1}" } else { model.shown(amount) }
  "{name} = {text}"
}
