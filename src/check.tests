import ./parse

// Returns the mistake's message, after the word that it points to.
fn refusal(text: Str) -> Text {
  _ = check(parse.parse(text)) catch mistake {
    return "{text[mistake.at..].words().first() else ""} | {mistake.message}"
  }

  "accepted"
}

fn formula_refusal(formula: Str) -> Text {
  refusal("input n: number input t: text input b: bool let x = {formula} screen \{}")
}

test "derived values may be written in any order" {
  checked = check(parse.parse(`let c = a + b let b = a * 2 let a = n input n: number screen {}`))
  expect checked.source.lets.map(each => each.name.text) == ["a", "b", "c"]
}

test "a cycle is refused with its path" {
  expect refusal(`let a = b let b = "{c}" let c = known(a) screen {}`)
    == "a | `a` depends on itself: a -> b -> c -> a"
  expect refusal(`screen { let a = a + 1 }`) == "a | `a` depends on itself: a -> a"
}

test "a name is defined once, though an inner one may hide an outer one" {
  expect refusal(`let a = 1 input a: bool screen {}`) == "a: | `a` is already defined"
  expect refusal(`screen { let a = 1 let a = 2 }`) == "a | `a` is already defined"
  expect refusal(`let a = true screen { "{a + 1}" let a = 1 }`) == "accepted"
  expect refusal(`let b = a screen { let a = 1 }`) == "a | nothing is called `a`"
}

test "each operand has to be of the right kind" {
  expect formula_refusal(`if b and not known(t) or t == "x" then abs(-n) else 1`) == "accepted"
  expect formula_refusal("n + t") == "t | expected number, but this is text"
  expect formula_refusal("1 < n < 3") == "1 | expected number, but this is bool"
  expect formula_refusal("t == n") == "n | expected text, but this is number"
  expect formula_refusal("not n") == "n | expected bool, but this is number"
  expect formula_refusal("if n then 1 else 2") == "n | expected bool, but this is number"
  expect formula_refusal("if b then 1 else t") == "t | expected number, but this is text"
  expect formula_refusal(`"{t :.1}"`) == "t | expected number, but this is text"
}

test "a section's condition is a bool, and its names stay inside it" {
  expect refusal(`screen { if true {} else if 1 {} }`) == "1 | expected bool, but this is number"
  expect refusal(`screen { if true { let a = 1 } else { "{a }" } }`) == "a | nothing is called `a`"
}

test "a panel is checked even if it's never used, and so is each use" {
  expect refusal(`panel p(a: text) { "{-a }" } screen {}`)
    == "a | expected number, but this is text"
  expect refusal(`panel p(a: text, a: bool) {} screen {}`) == "a: | `a` is already defined"
  expect refusal(`panel p() {} panel p() {} screen {}`) == "p() | `p` is already defined"
  expect refusal(`screen { p() }`) == "p() | there's no panel called `p`"
  expect refusal(`panel p(a: text) {} screen { p() }`) == "p() | `p` takes 1 argument, not 0"
  expect refusal(`panel p(a: text) {} screen { p(1) }`) == "1) | expected text, but this is number"
  expect refusal(`panel p() { "{a }" } screen { let a = 1 p() }`) == "a | nothing is called `a`"
  expect refusal(`panel p() { if false { q() } } panel q() { p() } screen {}`)
    == "p() | `p` depends on itself: p -> q -> p"
}

test "a list's name and its fields' names are each defined once" {
  expect refusal(`list a {} input a: bool screen {}`) == "a: | `a` is already defined"
  expect refusal(`list a { b: bool, b: text } screen {}`) == "b: | `b` is already defined"
  expect refusal(`list a { id: text } screen {}`) == "id: | `id` is already defined"
}

fn screen_refusal(body: Str) -> Text {
  refusal("list ovens \{ heat: number } list mills \{} panel p(o in ovens) \{} screen \{ {body} }")
}

test "a machine is used only through its own list's fields" {
  expect screen_refusal(`for o in ovens where o.id != "a" { "{o.heat:.1}" p(o) }`) == "accepted"
  expect screen_refusal(`for o in kilns {}`) == "kilns | there's no list called `kilns`"
  expect screen_refusal(`for m in mills { "{m.heat }" }`)
    == "heat | `mills` has no field called `heat`"
  expect screen_refusal(`for m in mills { "{m }" }`) == "m | expected a field, such as `m.id`"
  expect screen_refusal(`for m in mills { p(m) }`) == "m) | expected a machine in `ovens`"
  expect screen_refusal(`for m in mills {} "{m.id }"`) == "m.id | nothing is called `m`"
  expect screen_refusal(`let a = 1 "{a.id }"`) == "a.id | `a` isn't a machine"
  expect screen_refusal(`"{mills }"`) == "mills | `mills` is a list, so it can only follow `in`"
}

test "a total's parts are checked, and its machine is its own" {
  expect screen_refusal(`let o = max(o.heat for o in ovens where o.heat > p) let p = 1`)
    == "accepted"
  expect screen_refusal(`let a = sum(o.id for o in ovens)`)
    == "o.id | expected number, but this is text"
  expect screen_refusal(`let a = count(o in ovens where 1)`)
    == "1) | expected bool, but this is number"
  expect screen_refusal(`let a = any(a for o in ovens)`) == "a | `a` depends on itself: a -> a"
  expect screen_refusal(`let a = min(1, 2)`) == ", | expected `for`"
}
