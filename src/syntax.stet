// A screen description, as its author wrote it. Each `at` is a byte offset in the source.

import ./totals { Fold }
import ./value { Binary, Format, Kind, Unary, Value }

// What's wrong with a screen description or a reading.
pub data Mistake { at: Size, message: Text }

pub fn wrong_kind(at: Size, wanted: Kind, found: Kind) -> Mistake {
  Mistake { at, message: "expected {wanted.name}, but this is {found.name}" }
}

pub data Name { text: Text, at: Size }
pub data Expr { at: Size, form: Form }

// A chain is worked out from left to right. It's a list, so that a long sum isn't a deep tree.
pub type Form =
  | literal(Value)
  | name(Text)
  | member(machine: Text, field: Name)
  | unary(Unary, Expr)
  | chain(first: Expr, links: List<Link>)
  | choice(condition: Expr, if_true: Expr, if_false: Expr)
  | template(List<Piece>)
  | total(Total)

// `fold(amount for machine in list where filter)`. A part that's left out is `true`.
pub data Total { fold: Fold, amount: Expr, each: Each, filter: Expr }

pub data Link { operator: Binary, operand: Expr }
pub type Piece = fixed(Text) | field(Expr, Format)

pub data Input { name: Name, kind: Kind, initial: Value }

// Every machine in the list has these fields, and also an `id`.
pub data MachineList { name: Name, fields: List<Input> }

pub data Let { name: Name, formula: Expr }

pub type Item =
  | line(at: Size, List<Piece>)
  | conditional(List<Arm>)
  | repeat(Each, Body)
  | ordered(Ordering, Body)
  | panel(Name, arguments: List<Expr>)

// `machine in list`
pub data Each { machine: Name, list: Name }

// `for number, machine in list where filter order by keys first limit`. A `where` that's left out
// is `true`.
pub data Ordering { number: Name?, each: Each, filter: Expr, keys: List<Key>, limit: Expr? }

pub data Key { formula: Expr, is_descending: Bool }

// One branch of an `if`. The condition of a last `else` is `true`.
pub data Arm { condition: Expr, body: Body }

pub data Body { lets: List<Let> = [], items: List<Item> = [] }

pub type Takes = value(Kind) | machine(list: Name)
pub data Parameter { name: Name, takes: Takes }
pub data Panel { name: Name, parameters: List<Parameter>, body: Body }

pub data Source {
  inputs: List<Input> = [],
  lists: List<MachineList> = [],
  lets: List<Let> = [],
  panels: List<Panel> = [],
  screen: Body = Body {},
}

// Returns the names that a formula takes from its surroundings, once for each use.
pub fn Expr.free_names(self) -> List<Text> {
  match @form {
    :literal(_) => []
    :name(name) | :member(name, _) => [name]
    :unary(_, operand) => operand.free_names()
    :chain(first, links) => first.free_names() + links.flat_map(link => link.operand.free_names())
    :choice(condition, a, b) => condition.free_names() + a.free_names() + b.free_names()
    :template(pieces) => pieces.flat_map(piece => piece.free_names())
    :total(total) => total.free_names()
  }
}

fn Total.free_names(self) -> List<Text> {
  (@amount.free_names() + @filter.free_names()).filter(name => name != @each.machine.text)
}

fn Piece.free_names(self) -> List<Text> {
  if self is :field(formula, _) { formula.free_names() } else { [] }
}

pub fn Body.panels_used(self) -> List<Text> { @items.flat_map(item => item.panels_used()) }

fn Item.panels_used(self) -> List<Text> {
  match self {
    :line(_, _) => []
    :conditional(arms) => arms.flat_map(arm => arm.body.panels_used())
    :repeat(_, body) | :ordered(_, body) => body.panels_used()
    :panel(name, _) => [name.text]
  }
}
