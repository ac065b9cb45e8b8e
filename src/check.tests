import ./parse
import ./totals { Fold }
import ./value { Binary, Unary }

fn mistake_in(text: Str) -> Mistake? {
  _ = check(parse.parse(text)) catch mistake { return mistake }
  none
}

// Returns the mistake's message, after the word that it points to.
fn refusal(text: Str) -> Text {
  mistake = mistake_in(text) else return "accepted"
  "{text[mistake.at..].words().first() else ""} | {mistake.message}"
}

fn formula_refusal(formula: Str) -> Text {
  refusal("input n: number input t: text input b: bool let x = {formula} screen \{}")
}

test "derived values may be written in any order" {
  checked = check(parse.parse(`let c = a + b let b = a * 2 let a = n input n: number screen {}`))
  expect checked.source.lets.map(each => each.name.text) == ["a", "b", "c"]
}

test "a cycle is refused with its path" {
  expect refusal(`let a = b let b = "{c}" let c = known(a) screen {}`)
    == "a | `a` depends on itself: a -> b -> c -> a"
  expect refusal(`screen { let a = a + 1 }`) == "a | `a` depends on itself: a -> a"
}

test "a name is defined once, though an inner one may hide an outer one" {
  expect refusal(`let a = 1 input a: bool screen {}`) == "a: | `a` is already defined"
  expect refusal(`screen { let a = 1 let a = 2 }`) == "a | `a` is already defined"
  expect refusal(`let a = true screen { "{a + 1}" let a = 1 }`) == "accepted"
  expect refusal(`let b = a screen { let a = 1 }`) == "a | nothing is called `a`"
}

test "each operand has to be of the right kind" {
  expect formula_refusal(`if b and not known(t) or t == "x" then abs(-n) else 1`) == "accepted"
  expect formula_refusal("n + t") == "t | expected number, but this is text"
  expect formula_refusal("1 < n < 3") == "1 | expected number, but this is bool"
  expect formula_refusal("t == n") == "n | expected text, but this is number"
  expect formula_refusal("not n") == "n | expected bool, but this is number"
  expect formula_refusal("if n then 1 else 2") == "n | expected bool, but this is number"
  expect formula_refusal("if b then 1 else t") == "t | expected number, but this is text"
  expect formula_refusal(`"{t :.1}"`) == "t | expected number, but this is text"
}

test "zeros are only for a number that's aligned to the right, wherever the field is" {
  (name, align) = (each("n"[..], "t", "b"), each(""[..], "<"))
  (width, has_zeros) =
    each((""[..], false), ("0", false), ("10", false), ("00", true), ("007", true))
  (before, some(after)) = each(surroundings).cut('_') else panic("each has a place for a formula")
  start = declarations + before + `"{`
  place = mistake_in("{start}{name}:{align}{width}}\"{after}")?.at
  if has_zeros and align == "<" {
    expect place == start.size + 2
  } else if has_zeros and name != "n" {
    expect place == start.size
  } else {
    expect place is none
  }
}

// Every way to use an operator, with a name of each kind that it takes, and the kind of its answer.
const signatures: List<(Text, Kind)> = [
  ("b or b", :bool),
  ("b and b", :bool),
  ("n == n", :bool),
  ("t == t", :bool),
  ("b == b", :bool),
  ("n != n", :bool),
  ("t != t", :bool),
  ("b != b", :bool),
  ("n <= n", :bool),
  ("n >= n", :bool),
  ("n < n", :bool),
  ("n > n", :bool),
  ("n + n", :number),
  ("n - n", :number),
  ("n * n", :number),
  ("n / n", :number),
  ("- n", :number),
  ("not b", :bool),
  ("abs(n)", :number),
  ("known(n)", :bool),
  ("known(t)", :bool),
  ("known(b)", :bool),
  ("if b then n else n", :number),
  ("if b then t else t", :text),
  ("if b then b else b", :bool),
  ("count(m in ovens where b)", :number),
  ("sum(n for m in ovens where b)", :number),
  ("average(n for m in ovens where b)", :number),
  ("min(n for m in ovens where b)", :number),
  ("max(n for m in ovens where b)", :number),
  ("any(b for m in ovens where b)", :bool),
  ("all(b for m in ovens where b)", :bool),
]

// Returns every operator that the language has, with `_` for each operand.
fn operator_shapes() -> List<Text> {
  totals = Fold.all.map(fold => {
    "{fold.word}({if fold is :count { "" } else { "_ for " }}m in ovens where _)"
  })

  Binary.all.map(operator => "_ {operator.symbol} _")
    + Unary.all.map(
      operator => operator.symbol + if operator is :negate | :invert { " _" } else { "(_)" }
    )
    + totals
    + ["if _ then _ else _"]
}

// Each has `_` for a formula of any kind. In the last ones, a constant rules that formula out.
const surroundings: List<Text> = [
  "let x = _ screen \{}",
  `screen { for o in ovens { "{_}" } }`,
  `panel unused() { "{"{_}"}" } screen {}`,
  "screen \{ if false \{ let x = _ } }",
  "let x = if true then b else known(_) screen \{}",
  "let x = false and known(_) screen \{}",
  "let x = count(o in ovens where known(_) or true) screen \{}",
]

const declarations = "input n: number input t: text input b: bool list ovens \{} "

fn letter(kind: Kind) -> Text { kind.name[..1] }

test "every operator takes just its own kinds, and any other is refused at the operand" {
  shape = each(operator_shapes()).split('_').list()
  var formula: Text = shape[0], wrong: (Size, Kind, Kind)? = none
  for rest in shape[1..] {
    // An operand is right if some signature goes on with it. Only the first wrong one is reported.
    found = each(Kind.all)
    allowed = Kind.all.filter(kind => signatures.any(((use, _)) => {
      use.starts_with(formula + letter(kind) + rest)
    }))

    if wrong is none and not allowed.has(found) {
      expect allowed.size == 1
      wrong = (formula.size, allowed[0], found)
    }

    formula.add(letter(found) + rest)
  }

  (before, some(after)) = each(surroundings).cut('_') else panic("each has a place for a formula")
  mistake = mistake_in(declarations + before + formula + after)
  if wrong is some((offset, wanted, found)) {
    expect mistake == Mistake {
      at: declarations.size + before.size + offset,
      message: "expected {wanted.name}, but this is {found.name}",
    }
  } else {
    expect mistake is none
  }
}

test "an operator's answer has its own kind, whatever its operands have" {
  (formula, answer) = each(signatures)
  wanted = each(Kind.all)
  expect refusal("{declarations}panel p(x: {wanted.name}) \{} screen \{ p({formula}) }").ends_with(
    if wanted == answer {
      "accepted"
    } else {
      "| expected {wanted.name}, but this is {answer.name}"
    }
  )
}

test "a section's condition is a bool, and its names stay inside it" {
  expect refusal(`screen { if true {} else if 1 {} }`) == "1 | expected bool, but this is number"
  expect refusal(`screen { if true { let a = 1 } else { "{a }" } }`) == "a | nothing is called `a`"
}

test "a panel is checked even if it's never used, and so is each use" {
  expect refusal(`panel p(a: text) { "{-a }" } screen {}`)
    == "a | expected number, but this is text"
  expect refusal(`panel p(a: text, a: bool) {} screen {}`) == "a: | `a` is already defined"
  expect refusal(`panel p() {} panel p() {} screen {}`) == "p() | `p` is already defined"
  expect refusal(`screen { p() }`) == "p() | there's no panel called `p`"
  expect refusal(`panel p(a: text) {} screen { p() }`) == "p() | `p` takes 1 argument, not 0"
  expect refusal(`panel p(a: text) {} screen { p(1) }`) == "1) | expected text, but this is number"
  expect refusal(`panel p() { "{a }" } screen { let a = 1 p() }`) == "a | nothing is called `a`"
  expect refusal(`panel p() { if false { q() } } panel q() { p() } screen {}`)
    == "p() | `p` depends on itself: p -> q -> p"
}

test "a list's name and its fields' names are each defined once" {
  expect refusal(`list a {} input a: bool screen {}`) == "a: | `a` is already defined"
  expect refusal(`list a { b: bool, b: text } screen {}`) == "b: | `b` is already defined"
  expect refusal(`list a { id: text } screen {}`) == "id: | `id` is already defined"
}

fn screen_refusal(body: Str) -> Text {
  refusal("list ovens \{ heat: number } list mills \{} panel p(o in ovens) \{} screen \{ {body} }")
}

test "a machine is used only through its own list's fields" {
  expect screen_refusal(`for o in ovens where o.id != "a" { "{o.heat:.1}" p(o) }`) == "accepted"
  expect screen_refusal(`for o in kilns {}`) == "kilns | there's no list called `kilns`"
  expect screen_refusal(`for m in mills { "{m.heat }" }`)
    == "heat | `mills` has no field called `heat`"
  expect screen_refusal(`for m in mills { "{m }" }`) == "m | expected a field, such as `m.id`"
  expect screen_refusal(`for m in mills { p(m) }`) == "m) | expected a machine in `ovens`"
  expect screen_refusal(`for m in mills {} "{m.id }"`) == "m.id | nothing is called `m`"
  expect screen_refusal(`let a = 1 "{a.id }"`) == "a.id | `a` isn't a machine"
  expect screen_refusal(`"{mills }"`) == "mills | `mills` is a list, so it can only follow `in`"
}

test "a total's parts are checked, and its machine is its own" {
  expect screen_refusal(`let o = max(o.heat for o in ovens where o.heat > p) let p = 1`)
    == "accepted"
  expect screen_refusal(`let a = sum(o.id for o in ovens)`)
    == "o.id | expected number, but this is text"
  expect screen_refusal(`let a = count(o in ovens where 1)`)
    == "1) | expected bool, but this is number"
  expect screen_refusal(`let a = any(a for o in ovens)`) == "a | `a` depends on itself: a -> a"
  expect screen_refusal(`let a = min(1, 2)`) == ", | expected `for`"
}

test "an ordered list's `where` is a bool, and its keys are of any kind" {
  expect screen_refusal(`for o in ovens order by o.heat, o.id descending, true { p(o) }`)
    == "accepted"
  expect screen_refusal(`for o in ovens where o.heat order by 1 {}`)
    == "o.heat | expected bool, but this is number"
  expect screen_refusal(`for o in ovens order by o.id, o {}`)
    == "o | expected a field, such as `o.id`"
  expect screen_refusal(`for o in ovens order by a { let a = 1 }`) == "a | nothing is called `a`"
  expect screen_refusal(`for o in ovens order by 1 {} "{o.id }"`) == "o.id | nothing is called `o`"
  expect refusal(`list a {} panel p() { for m in a order by 1 { p() } } screen {}`)
    == "p() | `p` depends on itself: p -> p"
}

test "a limit is a number, and sees only names from outside the row" {
  expect screen_refusal(`for o in ovens first "2" {}`) == `"2" | expected number, but this is text`
  expect screen_refusal(`for o in ovens first o.heat {}`) == "o.heat | nothing is called `o`"
  expect screen_refusal(`for o in ovens first a { let a = 1 }`) == "a | nothing is called `a`"
  expect screen_refusal(`for o in ovens { for o in mills first o.heat {} }`) == "accepted"
}

test "a row's number has any name but its machine's, and is seen only inside the braces" {
  expect screen_refusal(`for n, o in ovens { "{n:.1}" p(o) }`) == "accepted"
  expect screen_refusal(`for n, o in ovens { let n = true if n {} }`) == "accepted"
  expect screen_refusal(`let n = true for n, o in ovens where n { "{-n}" }`) == "accepted"
  expect screen_refusal(`for o, o in ovens {}`) == "o | `o` is already defined"
  expect screen_refusal(`for n, o in ovens { if n {} }`) == "n | expected bool, but this is number"
  outside = each("where n > 1 \{}"[..], "order by n \{}", "first n \{}", `{} "{n }"`)
  expect screen_refusal("for n, o in ovens {outside}") == "n | nothing is called `n`"
}

test "a list's `else` sees only names from outside the row" {
  name = each("o", "n", "mine")
  source = `list a {} screen { for n, o in a { let mine = 1 } else { "{NAME }" } }`
  expect refusal(source.replace("NAME", name)) == "{name} | nothing is called `{name}`"
}

test "a panel can't use itself in a list's `else`" {
  expect refusal(`list a {} panel p () { for o in a {} else { p() } } screen {}`)
    == "p | `p` depends on itself: p -> p"
}
