import random
import ./model
import ./picking { pick }
import ./random_screens
import ./syntax { Mistake }

test "what no reading can change becomes fixed text" {
  compiled = compile(`
    let limit = 2 * 40
    let unit = if limit > 50 then "°{"C"}" else "K"
    screen { "Limit {limit:5.1} {unit}, {not true}, {if 1 / 0 > 1 then 1 else 2}" "" }
    `)
  expect compiled.steps.is_empty()
  expect compiled.routines[0].layout == [:line([:fixed("Limit  80.0 °C, false, ?")]), :line([])]
}

test "each signal marks just the steps that read it, once" {
  compiled = compile(`
    input a: number
    input b: number
    input spare: number
    let twice = same + a
    let same = a
    screen { "{twice} and {b}" "{twice * b}" }
    `)
  expect compiled.routines[0].layout
    == [:line([:field(1), :fixed(" and "), :field(2)]), :line([:field(3)])]
  expect compiled.marks_of(:input(0)) == [0]
  expect compiled.marks_of(:input(1)) == [2, 3]
  expect compiled.marks_of(:input(2)).is_empty()
  expect compiled.marks_of(:step(0)) == [1, 3]
}

test "panels that are nested too deeply are refused" {
  panels = List.filled_by(5000, at => "panel p{at}() \{ p{at + 1}() }").join("\n")
  expect compile("{panels} panel p5000() \{} screen \{ p0() }") fails Mistake {
    message: "this is nested too deeply",
    ..,
  }

  expect compile("{panels} panel p5000() \{} screen \{ p4900() }").steps.is_empty()
}

fn parts_and_characters(source: Str) -> (Int, Int) {
  tally = write_out(check.check(parse.parse(source)).source).tally
  (tally.parts, tally.characters)
}

// A total's `where` is `true` if it's left out, and that's a formula too.
test parts_and_characters {
  `screen { "°C" }`                               => (1, 2)
  `input a: number screen { "{a:30}" }`           => (2, 51)
  `input a: bool screen { if a { if a {} } }`     => (7, 42)
  `list l {} panel p(m in l) {} screen { for o in l { p(o) } }` => (4, 27)
  `list l {} let s = sum(1 for o in l) screen {}` => (6, 103)
  `list l {} let s = sum(sum(1 for p in l) for o in l) screen {}` => (13, 227)
}

// Returns a formula that quotes `T` a few times, and how long it can get if `T` has that length.
fn quoting(edit rng: random.Rng, length: Int) -> (Text, Int) {
  var text = "", total = 0
  for _ in 0..rng.between(2, 4) {
    pieces: List<(Text, Int)> = [
      (`{T}`, length),
      (`°C {T}`, 3 + length),
      (`{T:<900}`, max(900, length)),
      (`{"({T})"}`, length + 2),
      (`{if on then T else ""}`, length),
      (`{if on then "" else T}`, length),
    ]
    (piece, size) = pick(edit rng, pieces)
    text.add(piece)
    total += size
  }

  ("\"{text}\"", total)
}

test "however texts grow, the first with over a million characters is refused" (seed: u64) {
  set_time_limit(120s)
  var rng = random.new(seed)

  // A number counts as 20 characters. So does text from a reading, unless it starts longer.
  firsts: List<(Text, Int)> = [
    (`"é"`, 1),
    (`"{1 / 0}"`, 20),
    ("empty", 20),
    ("dead", 20),
    ("long", 50),
    ("m.id", 20),
    ("m.long", 50),
    (`"{n}"`, 20),
    (`"{count(o in mills)}"`, 20),
  ]
  (first, first_length) = pick(edit rng, firsts)
  long = "long: text = \"{"é".repeat(50)}\""
  var source = `input on: bool input empty: text = "" input dead: text`
    + " input {long} list mills \{ {long} } screen \{ for n, m in mills \{ p0({first}) } }"
    + " panel p0(t0: text) \{"

  // Each text is a derived value, or else the argument of another panel.
  var length = first_length, count = 0, last_start = 0
  while length <= 1_000_000 {
    (quoted, longer) = quoting(edit rng, length)
    formula = quoted.replace("T", "t{count}")
    length = longer
    count += 1
    last_start = source.size
    source.add(
      if rng.chance(0.5) {
        " let t{count} = {formula}"
      } else {
        " p{count}({formula}) } panel p{count}(t{count}: text) \{"
      }
    )
  }

  _ = compile("{source[..last_start]} }")
  mistake = mistake_in("{source} }")
  expect mistake?.message == "this text could have more than 1,000,000 characters"
  expect (mistake?.at else 0) > last_start
}

test "too large a screen is refused at its own use of a panel, or else where it passes the limit" {
  wide = "\"{`{a:9999}`.repeat(10_000)}\""
  panels = "input a: number panel inner() \{ {wide} } panel outer() \{ inner() }"
  last = each("outer()"[..], wide[..])
  before = "{panels} screen \{ outer() inner()  "
  expect mistake_in("{before}}") is none
  expect mistake_in("{before}{last} outer() }") == Mistake {
    at: before.size,
    message: "written out in full, the screen has more than 250,000,000 characters",
  }
}

test "a text that's too long is refused at its own place, even inside a panel" {
  before = "panel p() \{ let t = "
  expect mistake_in("{before}\"{`{1:9999}`.repeat(101)}\" } screen \{ p() }")?.at == before.size
}

test "what a constant rules out doesn't count toward the limits" {
  panels = List.filled_by(40, at => {
    use = "p{at}(on, if on then t else \"\{t}\{t}\")"
    "panel p{at + 1}(on: bool, t: text) \{ if on \{ {use} } else \{ {use} {use} } }"
  })

  compiled =
    compile(panels.join("\n") + ` panel p0(on: bool, t: text) { "{t}" } screen { p40(true, "x") }`)
  expect compiled.routines[0].layout == [:line([:fixed("x")])]
}

fn mistake_in(source: Str) -> Mistake? {
  _ = compile(source) catch mistake { return mistake }
  none
}

// Returns the innermost row of a list that a routine is, or is inside.
fn row_around(compiled: Program, routine: RoutineId) -> RoutineId? {
  if compiled.routines[routine].machine is not none { return routine }
  row_around(compiled, try compiled.routines[routine].parent)
}

test "a derived value is calculated for each row only if it reads something of that row" (
  seed: u64,
) {
  set_time_limit(120s)
  var rng = random.new(seed)
  compiled = compile(random_screens.design(edit rng).source())
  for step in compiled.steps.filter(step => step.action is :derive(_, _)) {
    row = row_around(compiled, step.routine) else continue
    expect step.reads.any(signal => match signal {
      :step(id) => row_around(compiled, compiled.steps[id].routine) == row
      :machine_field(owner, _) | :machine_id(owner) => owner == row
      :row_number(arrange) => compiled.arrangement(arrange).rows.routine == row
      :input(_) | :members(_) | :pending_total(_) => false
    })
  }
}

// The formulas are made up before they're put in a list, so they can't mention its machine.
test "a total that doesn't mention a row's machine is calculated outside its list" (seed: u64) {
  set_time_limit(120s)
  var rng = random.new(seed)
  rows = model.Node.each(
    "row",
    0,
    :field("row", "on"),
    model.Order {},
    random_screens.formulas(edit rng).top,
    none,
  )
  compiled = compile(model.Design { panels: [], top: model.Block { nodes: [rows] } }.source())
  for step in compiled.steps {
    row = row_around(compiled, step.routine) else continue
    if compiled.routines[row].machine?.name == "row" {
      expect step.action is :choose(_, _) | :write(_, _, _)
    }
  }
}

test "a value that mentions a row only where that's ruled out is calculated outside its list" (
  seed: u64,
) {
  set_time_limit(120s)
  var rng = random.new(seed)
  compiled = compile(random_screens.switched(edit rng).source())
  for step in compiled.steps {
    row = row_around(compiled, step.routine) else continue
    if compiled.routines[row].machine?.name == "row" {
      expect step.action is :write(_, _, _) | :derive("mine", _)
    }
  }

  // A total that's ruled out isn't calculated at all.
  for id, step in compiled.steps {
    if step.action is :total(_, _, _, _) { expect not compiled.marks_of(:step(id)).is_empty() }
  }
}
