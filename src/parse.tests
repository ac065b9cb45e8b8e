// Writes a formula with every grouping made plain.
fn grouped(expr: Expr) -> Text {
  match expr.form {
    :literal(constant) => constant.literal()
    :name(name) => name
    :unary(operator, operand) => "({operator.symbol} {grouped(operand)})"
    :chain(first, links) => {
      var text = grouped(first)
      for link in links {
        text = "({text} {link.operator.symbol} {grouped(link.operand)})"
      }

      text
    }
    :choice(condition, a, b) => "(if {grouped(condition)} {grouped(a)} {grouped(b)})"
    else => "..."
  }
}

fn formula(text: Str) -> Text { grouped(parse("let x = {text} screen \{}").lets[0].formula) }

fn refusal(text: Str) -> Text {
  _ = parse(text) catch mistake { return "{mistake.at}: {mistake.message}" }
  "accepted"
}

test "operators group as they do in arithmetic" {
  expect formula("1 - 2 - 3 * -a / (b + 4)") == "((1 - 2) - ((3 * (- a)) / (b + 4)))"
  expect formula("not a <= 1 and order or known(b)") == "(((not (a <= 1)) and order) or (known b))"
  expect formula("if a then 1 else if b then 2 else 3 + 4") == "(if a 1 (if b 2 (3 + 4)))"
}

test "a line has fixed text and fields" {
  source = parse(`input t: number = -4 screen { "T \{{t:<6.1}}" }`)
  expect source.inputs[0].initial == :number(-4)
  expect source.screen.items[0] is :line(_, [:fixed("T \{"), :field(_, format), :fixed("}")])
    and format == Format { padding: :spaces_after, width: 6, places: 1 }
}

test "a mistake says where it is" {
  expect refusal("") == "0: expected a `screen`"
  expect refusal(`screen {} screen {}`) == "10: there can be only one screen"
  expect refusal("input a: float") == "9: expected `number`, `text` or `bool`"
  expect refusal("input a: bool = 1") == "16: expected bool, but this is number"
  expect refusal("let in = 1") == "4: expected a name, but `in` is a reserved word"
  expect refusal("let a = sqrt(2)") == "8: there's no function called `sqrt`"
  expect refusal(`screen { "{a +}" }`) == "14: expected a value"
  expect refusal(`screen { "{a" }`) == "12: expected `}`"
  expect refusal(each(`screen { "{a:10000}" }`, `screen { "{a:.7}" }`, `screen { "{a:3.}" }`))
    == "13: a format has a width of up to 9999, and 0 to 6 decimal places"
}

test "a number in a screen isn't rounded, even as a sensor's initial value" {
  start = each("let a = "[..], "input a: number = ", "list a \{ b: number = ")
  expect refusal("{start}0.1234567")
    == "{start.size}: a number can have up to 12 digits before its point and 6 after"
}

test "deep nesting is refused, and a long sum isn't" {
  opening = each("(", "-", "not ", `"{`, "if ")
  expect refusal("let a = {opening.repeat(5000)}").ends_with("this is nested too deeply")
  expect refusal("let a = 1{" + 1".repeat(5000)} screen \{}") == "accepted"
}

test "`where`, `order by` and `first` come in that order, and the last two only in a list of rows" {
  expect refusal(`screen { for o in a order o.id {} }`) == "26: expected `by`"
  expect refusal(`screen { for o in a order by {} }`) == "29: expected a value"
  expect refusal(`screen { for o in a order by 1, {} }`) == "32: expected a value"
  expect refusal(`screen { for o in a order by 1 where true {} }`) == "31: expected `\{`"
  expect refusal(`screen { for o in a first 1 order by 1 {} }`) == "28: expected `\{`"
  expect refusal(`screen { for o in a first {} }`) == "26: expected a value"
  expect refusal(`let a = count(o in b order by 1)`) == "21: expected `)`"
  expect refusal(`let a = count(o in b first 1)`) == "21: expected `)`"
}

test "a list of rows may name their number, and a total may not" {
  expect parse(`screen { for n, o in a {} }`).screen.items[0] is :ordered(list, _)
    and list.number?.text == "n"
    and list.each.machine.text == "o"
  expect refusal(`screen { for n, in a {} }`) == "16: expected a name, but `in` is a reserved word"
  expect refusal(`screen { for n, o, p in a {} }`) == "17: expected `in`"
  expect refusal(`let a = count(n, o in b)`) == "15: expected `in`"
}

test "a list of rows may end with one `else` in braces, and a total may not" {
  expect refusal(`screen { if a { for o in b {} else {} } else {} }`) == "accepted"
  expect refusal(`screen { for o in a {} else if b {} }`) == "28: expected `\{`"
  expect refusal(`screen { for o in a {} else "none" }`) == "28: expected `\{`"
  expect refusal(`screen { for o in a {} else {} else {} }`)
    == "31: expected a quoted line, a panel, `let`, `if`, `for` or `}`, but `else` is a reserved word"
  expect refusal(`let a = count(o in b else {})`) == "21: expected `)`"
  expect refusal(`screen { "{count(o in b) else {}}" }`) == "25: expected `}`"
  expect refusal("screen \{ {`for o in a {} else { `.repeat(5000)}")
    .ends_with("this is nested too deeply")
}
