// How large a screen may grow, once its panels and texts are written out in full.
//
// The compiler counts as it goes, so it stops soon after it has passed a limit, and what a constant
// rules out costs nothing.

import ./syntax { Each, Expr, Input, Item, Mistake }

const max_parts = 5_000_000
const max_characters = 250_000_000
const max_text_length = 1_000_000

// The characters in the longest number. Text that a reading brings is taken to have as many.
pub const plain_length = 20

// What a screen has used so far. Inside a panel, `panel_use` is where the screen itself uses one.
// That's blamed for any excess, and not whichever part happens to come last.
pub type Tally {
  pub readonly parts: Parts = 0,
  pub readonly characters: Characters = 0,
  pub panel_use: Size? = none,
}

type Parts = Int where 0 <= it <= max_parts
type Characters = Int where 0 <= it <= max_characters

pub fn Tally.new() -> Tally { Tally {} }

pub fn Tally.add(edit self, at: Size, parts: Int = 0, characters: Int = 0) {
  @parts = Parts.of(@parts + parts) else fail @excess(at, max_parts, "parts")
  @characters =
    Characters.of(@characters + characters) else fail @excess(at, max_characters, "characters")
}

fn Tally.excess(self, at: Size, limit: Int, what: Str) -> Mistake {
  Mistake {
    at: @panel_use else at,
    message: "written out in full, the screen has more than {limit.with_commas()} {what}",
  }
}

// Counts the item, but not the formulas, text or other items inside it.
pub fn Tally.add_item(edit self, item: Item) {
  (at, names): (Size, Int) = match item {
    :line(start, _) => (start, 0)
    :conditional(arms) => (arms[0].condition.at, 0)
    :repeat(each, _) => (each.machine.at, names_in(each))
    :ordered(ordering, _) =>
      (ordering.each.machine.at, names_in(ordering.each) + (ordering.number?.text.size else 0))
    :panel(name, _) => (name.at, name.text.size)
  }

  @add(at, parts: 1, characters: names)
}

// Counts a formula whose value has that length, but not the formulas inside it.
pub fn Tally.add_formula(edit self, formula: Expr, length: Int) {
  names: Int = match formula.form {
    :name(name) => name.size
    :member(machine, field) => machine.size + field.text.size
    :total(total) => names_in(total.each)
    :literal(_) | :unary(_, _) | :chain(_, _) | :choice(_, _, _) | :template(_) => 0
  }

  @add(formula.at, parts: 1, characters: names + length)
}

fn names_in(each: Each) -> Int { each.machine.text.size + each.list.text.size }

pub fn sensor_length(sensor: Input) -> Int {
  if sensor.initial is :text(words) { max(words.char_count(), plain_length) } else { plain_length }
}

// This also limits how many times over one text can repeat a long reading.
pub fn check_text(at: Size, length: Int) {
  if length <= max_text_length { return }
  fail Mistake {
    at,
    message: "this text could have more than {max_text_length.with_commas()} characters",
  }
}
