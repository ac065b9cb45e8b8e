import random
import ./compile
import ./model
import ./random_screens

fn listing(source: Str) -> Text { text_of(compile.compile(source)) }

// Returns just the lines of a listing that are steps, without their indent.
pub fn steps_in(text: Str) -> Text {
  text.lines().filter(line => line.starts_with("    #")).map(line => line.trim()).join("\n")
}

test "formulas are listed with their grouping and their escapes" {
  text = listing(`
    input a: number
    input t: text
    let x = -(a + 1) * (2 - 3) - abs(a) / (a - 4)
    let y = if (not x > 0) == known(t) then "\{{t:<4}\"" else "no"
    screen { "\\ \{{y}{x:.2}" }
    `)
  expect text == `
    readings
      a  -> mark #0
      t  -> mark #1

    routine 0
      fixed
        "\\ \{{#2}{#3}"
      update
        #0 x = -(a + 1) * -1 - (abs(a) / (a - 4))  -> mark #1 #3
        #1 y = if (not (x#0 > 0)) == known(t) then "\{{t:<4}\"" else "no"  -> mark #2
        #2 write {y#1}
        #3 write {x#0:.2}
    `
}

test "each branch that can show has a routine" {
  text = listing(`
    input a: number
    screen {
      if false { "never" } else { "always" }
      if 1 / 0 > 1 { "never" } else { "nor this" }
      if a > 9 { "high {a}" } else if 1 > 2 { "never" } else if true { "low" } else { "never" }
    }
    `)
  expect text == `
    readings
      a  -> mark #0 #1

    routine 0
      fixed
        "always"
        section #0
      update
        #0 show routine 1 if (a > 9), else routine 2

    routine 1
      fixed
        "high {#1}"
      update
        #1 write {a}

    routine 2
      fixed
        "low"
    `
}

test "a panel's constant arguments become fixed, and the others are calculated once" {
  text = listing(`
    input a: number
    panel gauge(label: text, value: number, is_wide: bool,) {
      if is_wide { "{label} {value} {-value}" } else { "{label} {value} {a}" }
    }
    screen { let a = 5 gauge("A", a, false) twice() }
    panel twice() { gauge("B", a * 2, true) }
    `)
  expect text == `
    readings
      a  -> mark #0 #1

    routine 0
      fixed
        "A 5 {#0}"
        "B {#2} {#3}"
      update
        #0 write {a}
        #1 gauge.value = a * 2  -> mark #2 #3
        #2 write {gauge.value#1}
        #3 write {-gauge.value#1}
    `
}

test "a list's rows have a routine" {
  text = listing(`
    list ovens { on: bool, heat: number }
    panel row(oven in ovens) { "{oven.id} {oven.heat}" }
    screen { for o in ovens { row(o) } }
    `)
  expect text == `
    readings
      add or remove ovens  -> mark #0
      ovens[].on
      ovens[].heat  -> mark #2

    routine 0
      fixed
        section #0
      update
        #0 show routine 1 for o in ovens

    routine 1
      fixed
        "{#1} {#2}"
      update
        #1 write {o.id}
        #2 write {o.heat}
    `
}

test "an ordered list ranks each machine in one routine, and shows its rows in another" {
  text = listing(`
    input room: number
    list ovens { on: bool, heat: number }
    screen {
      for n, o in ovens where o.on order by o.heat descending, o.id first room - 1 { "{n} {o.heat}" }
      for o in ovens first 3 {}
    }
    `)
  expect text == `
    readings
      room  -> mark #2
      add or remove ovens  -> mark #0 #2 #5 #7
      ovens[].on  -> mark #1
      ovens[].heat  -> mark #1 #4

    routine 0
      fixed
        section #2
        section #7
      update
        #0 survey routine 1 for o in ovens
        #2 show routine 2 for n, o in ovens in the order of #1, first room - 1  -> mark #3
        #5 survey routine 3 for o in ovens
        #7 show routine 4 for o in ovens in the order of #6, first 3

    routine 1
      update
        #1 rank where o.on by o.heat descending, o.id  -> mark #2

    routine 2
      fixed
        "{#3} {#4}"
      update
        #3 write {n#2}
        #4 write {o.heat}

    routine 3
      update
        #6 rank as added  -> mark #7

    routine 4
    `
}

test "a list that derives a value from its number comes after all that's outside its rows" {
  text = listing(`
    input limit: number
    list ovens { heat: number }
    screen {
      for n, o in ovens { let r = n + 1 let high = limit + 10 if o.heat > high { "{r}" } }
      "{limit}"
    }
    `)
  expect steps_in(text) == `
      #0 survey routine 1 for o in ovens
      #2 high = limit + 10  -> mark #6
      #3 write {limit}
      #4 show routine 2 for n, o in ovens in the order of #1  -> mark #5
      #1 rank as added  -> mark #4
      #5 r = n#4 + 1  -> mark #7
      #6 show routine 3 if (o.heat > high#2)
      #7 write {r#5}
      `
}

test "a total gathers a term from each machine" {
  text = listing(`list ovens { heat: number } screen { "{count(o in ovens where o.heat > 9)}" }`)
  expect text == `
    readings
      add or remove ovens  -> mark #0
      ovens[].heat  -> mark #1

    routine 0
      fixed
        "{#3}"
      update
        #0 gather routine 1 for o in ovens  -> mark #2
        #2 count of #1  -> mark #3
        #3 write {#2}

    routine 1
      update
        #1 contribute 1 where o.heat > 9  -> mark #2
    `
}

test "a total that has a name is listed by it" {
  text = listing(`list ovens {} let size = count(o in ovens) screen { "{size}" }`)
  expect text.contains("#2 size = count of #1  -> mark #3\n    #3 write \{size#2}")
}

test "a panel's machine isn't confused with an inner one that has its caller's name for it" {
  text = listing(`
    list ovens { temp: number }
    panel rank(me in ovens) { "{count(o in ovens where o.temp > me.temp)} are hotter" }
    screen { for o in ovens { rank(o) } }
    `)
  expect text.contains("#1 gather routine 2 for o' in ovens")
  expect text.contains("#2 contribute 1 where o'.temp > o.temp")
}

test "a brace in constant text isn't listed as a field" {
  text = listing(`input a: number screen { "{if a > 0 then "\{a}" else "{a}"}" }`)
  expect text.contains(`#0 write {if a > 0 then "\{a}" else "{a}"}`)
}

test "constant text that quotes an unknown value isn't listed as known text" {
  text = listing(`input t: text screen { "{t == "{1 / 0}" or t == "?"}" }`)
  expect text.contains(`#0 write {t == ?"?" or (t == "?")}`)
}

// Returns the signals of a routine and of those around it, which are all that its steps can read.
fn signals_around(compiled: Program, id: RoutineId) -> List<Signal> {
  routine = compiled.routines[id]
  var signals = routine.steps.map(step => Signal.step(step))
  for step, each in compiled.steps {
    if each.action is :arrange(_, list) and list.rows.routine == id and list.number is not none {
      signals.push(:row_number(step))
    }
  }

  if routine.machine is some(machine) {
    signals.push(:machine_id(id))
    for at in 0..compiled.lists[machine.list].fields.size { signals.push(:machine_field(id, at)) }
  }

  if routine.parent is some(parent) { return signals + signals_around(compiled, parent) }
  signals + List.filled_by(compiled.inputs.size, at => Signal.input(at))
}

test "within a routine, no two things that a step can read are listed by one name" (seed: u64) {
  set_time_limit(120s)
  var rng = random.new(seed)
  compiled = compile.compile(random_screens.design(edit rng).source())
  for id in 0..compiled.routines.size {
    names = signals_around(compiled, id).map(signal => signal_text(compiled, signal))
    expect Set.of(names).keys() == names
  }
}

fn with_unknown_constant(design: model.Design) -> Text {
  design.source().replace("input y: number = 0", "let y = 1 / 0")
}

test "a listed field that reads only inputs compiles to the same field again" (seed: u64) {
  set_time_limit(120s)
  var rng = random.new(seed)
  compiled = compile.compile(with_unknown_constant(random_screens.formulas(edit rng)))
  blank = with_unknown_constant(model.Design { panels: [], top: model.Block {} })
  for step in compiled.steps.filter(step => step.reads.all(signal => signal is :input(_))) {
    :write(_, code, format) = step.action else continue
    source = blank.replace("screen \{", "screen \{ \"{field_text(compiled, code, format)}\"")
    again = compile.compile(source) catch mistake {
      // A screen has no way to write a constant that's unknown.
      expect source[mistake.at..].starts_with("?")
      continue
    }

    expect again.steps.map(each => each.action) == [:write(0, code, format)]
  }
}
