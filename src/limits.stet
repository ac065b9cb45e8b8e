// How large a screen may grow, once its panels and texts are written out in full.
//
// The compiler counts as it goes, so it stops soon after it has passed a limit, and what a constant
// rules out costs nothing.

import ./program { Program, RoutineId }
import ./syntax { Each, Expr, Input, Item, Mistake }
import ./value { Format }

const max_parts = 5_000_000
const max_characters = 250_000_000
const max_text_length = 1_000_000

// How many bodies a use of a panel may be inside: those of the screen, panels, branches and rows.
// This keeps the compiler and the station well inside their stacks.
const max_open_bodies = 200

// The characters in the longest number. Text that a reading brings is taken to have as many.
const plain_length = 20

// How many characters a value counts for.
pub type Length { characters: Int }

// What a screen has used so far.
pub type Tally { pub readonly parts: Parts = 0, pub readonly characters: Characters = 0 }

type Parts = Int where 0 <= it <= max_parts
type Characters = Int where 0 <= it <= max_characters

// A tally has passed a limit. Unlike a Mistake's, its place isn't final.
pub data Excess { at: Size, message: Text }

pub fn Tally.new() -> Tally { Tally {} }

fn Tally.add(edit self, at: Size, parts: Int = 0, characters: Int = 0) {
  @parts = Parts.of(@parts + parts) else fail excess(at, max_parts, "parts")
  @characters =
    Characters.of(@characters + characters) else fail excess(at, max_characters, "characters")
}

fn excess(at: Size, limit: Int, what: Str) -> Excess {
  Excess {
    at,
    message: "written out in full, the screen has more than {limit.with_commas()} {what}",
  }
}

// Each use of a panel takes the blame for an excess inside it. So that ends with the screen's own
// use, and not with whichever part happened to come last.
pub fn Excess.blamed_on(self, panel_use: Size) -> Excess { Excess { ..self, at: panel_use } }

pub fn Excess.mistake(self) -> Mistake { Mistake { at: @at, message: @message } }

// Counts the item, but not the formulas, text or other items inside it.
pub fn Tally.add_item(edit self, item: Item) {
  (at, names): (Size, Int) = match item {
    :line(start, _) => (start, 0)
    :conditional(arms) => (arms[0].condition.at, 0)
    :repeat(each, _) => (each.machine.at, names_in(each))
    :ordered(ordering, _) =>
      (ordering.each.machine.at, names_in(ordering.each) + (ordering.number?.text.size else 0))
    :panel(name, _) => (name.at, name.text.size)
  }

  @add(at, parts: 1, characters: names)
}

// Counts a formula whose value has that length, but not the formulas inside it. A formula is
// counted again for each total that it's inside, by `Compiler.count_trial_draft`.
pub fn Tally.add_formula(edit self, formula: Expr, length: Length) {
  names: Int = match formula.form {
    :name(name) => name.size
    :member(machine, field) => machine.size + field.text.size
    :total(total) => names_in(total.each)
    :literal(_) | :unary(_, _) | :chain(_, _) | :choice(_, _, _) | :template(_) => 0
  }

  @add(formula.at, parts: 1, characters: names + length.characters)
}

pub fn Tally.add_line_text(edit self, at: Size, length: Length) {
  @add(at, characters: length.characters)
}

// Counts the name that a derived value or a panel's argument is given.
pub fn Tally.add_name(edit self, at: Size, name: Str) { @add(at, characters: name.size) }

// A machine that's passed to a panel counts as a number would.
pub fn Tally.add_machine_argument(edit self, name: Str, argument: Expr) {
  @add_name(argument.at, name)
  @add_formula(argument, Length.plain())
}

// A routine counts once for each that it's inside, since all of their frames keep track of its own.
pub fn Tally.add_routine(edit self, at: Size, compiled: Program, routine: RoutineId) {
  var inner = routine
  while compiled.routines[inner].parent is some(outer) {
    @add(at, parts: 1)
    inner = outer
  }
}

fn names_in(each: Each) -> Int { each.machine.text.size + each.list.text.size }

pub fn Length.plain() -> Length { Length { characters: plain_length } }

pub fn Length.of_sensor(sensor: Input) -> Length {
  :text(initial) = sensor.initial else return Length.plain()
  Length { characters: max(initial.char_count(), plain_length) }
}

pub fn Length.of_choice(if_true: Length, if_false: Length) -> Length {
  Length { characters: max(if_true.characters, if_false.characters) }
}

// A quoted text or a line starts empty, and then has each of its pieces added.
pub fn Length.empty() -> Length { Length { characters: 0 } }

pub fn Length.add_fixed(edit self, text: Str) { @characters += text.char_count() }

pub fn Length.add_field(edit self, field: Length, format: Format) {
  @characters += max(field.characters, format.width)
}

// This also limits how many times over one text can repeat a long reading.
pub fn check_text(at: Size, length: Length) {
  if length.characters <= max_text_length { return }
  fail Mistake {
    at,
    message: "this text could have more than {max_text_length.with_commas()} characters",
  }
}

pub fn check_nesting(panel_use: Size, open_bodies: Int) {
  if open_bodies <= max_open_bodies { return }
  fail Mistake { at: panel_use, message: "this is nested too deeply" }
}
