// Examples of the edits and the steps that a batch causes in fields, sections, lists and totals.

import ./rig { last_runs, replay }

test "only the fields whose text changes are replaced" {
  source = `
    input a: number = 1
    input b: text
    screen { "fixed" "{a:.0}° {b} {a > 5}" }
    `
  expect replay(source, ["a = 1.2", `b = "on"; a = 10`, "a = ?"]) == [
    `insert 1 "fixed"; insert 2 "1° ? false"`,
    "",
    `replace 2:1 "1" with "10"; replace 2:5 "?" with "on"; replace 2:8 "false" with "true"`,
    `replace 2:1 "10" with "?"; replace 2:7 "true" with "?"`,
  ]
}

test "constants after a reading aren't regrouped, since that would round differently" {
  source = `input x: number = 3 screen { "{1 / x * 300} {1 / 3 * 300 * x} {10 - x - 1}" }`
  expect replay(source, []) == [`insert 1 "99.9999 299.9997 6"`]
}

test "quoted text follows each of its fields" {
  source = `input a: number = 1 input b: number = 1 let t = "{a} of {b}" screen { "{t}" }`
  expect replay(source, ["b = 2"])[1] == `replace 1:1 "1 of 1" with "1 of 2"`
}

test "a value that two paths reach never shows a mix of old and new" {
  source = `
    input a: number = 1
    let gap = high - low
    let high = low + a
    let low = a * 2
    screen { "{gap - a} {gap}" }
    `
  expect replay(source, ["a = 7"]) == [`insert 1 "0 1"`, `replace 1:3 "1" with "7"`]
}

test "a section that was hidden shows current values when it reappears" {
  source = `
    input open: bool = true
    input a: number = 1
    screen {
      if open { let twice = a * 2 "{twice}" if a > 5 { "high" } }
      "end {a}"
    }
    `
  expect replay(source, ["open = false; a = 2", "a = 6", "open = true", "open = false"]) == [
    `insert 1 "2"; insert 2 "end 1"`,
    `delete 1; replace 1:5 "1" with "2"`,
    `replace 1:5 "2" with "6"`,
    `insert 1 "12"; insert 2 "high"`,
    "delete 1-2",
  ]
}

test "an unknown condition shows no branch" {
  source =
    `input t: number = 1 screen { if t > 9 { "hot" } else if t > 5 { "warm" } else { "ok" } }`
  expect replay(source, ["t = 2", "t = ?", "t = 6", "t = 10"])
    == [`insert 1 "ok"`, "", "delete 1", `insert 1 "warm"`, `delete 1; insert 1 "hot"`]
}

test "a dead sensor doesn't pass for a good one by being put in quoted text" {
  source = `
    input state: text
    let code = "L2-{state}"
    screen {
      if code == "L2-fault" { "ALARM" } else { "OK" }
      "{code} {known(code)} {"[{code}]" != "x"}"
    }
    `
  expect replay(source, [`state = "?"`, "state = ?"]) == [
    `insert 1 "L2-? false ?"`,
    `insert 1 "OK"; replace 2:6 "false" with "true"; replace 2:11 "?" with "true"`,
    `delete 1; replace 1:6 "true" with "false"; replace 1:12 "true" with "?"`,
  ]
}

test "a constant that has no answer doesn't pass for a known one by being put in quoted text" {
  source =
    `input a: number = 1 screen { "{"{1 / 0}" == "0"} {"{a}{1 / 0}" != "10"} {"{a}{1 / 0}"}" }`
  expect replay(source, []) == [`insert 1 "? ? 1?"`]
}

test "neighboring deletions are joined, and come before an insertion" {
  source = `input a: bool = true screen { if a { "1" } if not a { "2" } if a {} if a { "3" } }`
  expect replay(source, ["a = false"])[1] == `delete 1; insert 1 "2"; delete 2`
  expect replay(`input a: bool = true screen { if a { "1" } if a { "2" } else { "3" } }`, [
    "a = false",
  ])[1] == `delete 1-2; insert 1 "3"`
}

test "a machine's reading changes only its own row, wherever that has moved" {
  source = `
    input limit: number = 5
    list ovens { heat: number = 0 }
    screen { for o in ovens { "{o.id} {o.heat}" if o.heat > limit { "hot" } } "end" }
    `
  expect replay(source, [
    "add ovens a; add ovens b; add ovens c",
    "ovens[c].heat = 3; ovens[a].heat = 9",
    "limit = 2",
    "ovens[a].heat = 1; remove ovens a; remove ovens b; add ovens a",
    "ovens[a].heat = 1",
  ])
    == [
      `insert 1 "end"`,
      `insert 1 "a 0"; insert 2 "b 0"; insert 3 "c 0"`,
      `replace 1:3 "0" with "9"; insert 2 "hot"; replace 4:3 "0" with "3"`,
      `insert 5 "hot"`,
      `delete 1-3; insert 3 "a 0"`,
      `replace 3:3 "0" with "1"`,
    ]
}

test "a hidden list reappears with the machines that it has now" {
  source =
    `input open: bool = true list ovens {} screen { if open { for o in ovens { "{o.id}" } } }`
  expect replay(source, [
    "add ovens a; add ovens b",
    "open = false",
    "remove ovens a; add ovens c",
    "open = true",
  ])[4] == `insert 1 "b"; insert 2 "c"`
}

test "a machine moves between the groups of nested lists" {
  source = `
    list bays {}
    list ovens { bay: text = "x" }
    screen { for b in bays { "{b.id}:" for o in ovens where o.bay == b.id { "{o.id}" } } }
    `
  expect replay(source, ["add bays x; add bays y; add ovens a", `ovens[a].bay = "y"`])[1..]
    == [`insert 1 "x:"; insert 2 "a"; insert 3 "y:"`, `delete 2; insert 3 "a"`]
}

test "totals follow readings, additions and removals" {
  source = `
    list ovens { heat: number = 4, on: bool = true }
    screen { "{count(o in ovens)} {max(o.heat for o in ovens where o.on)}" }
    `
  expect replay(source, [
    "add ovens a; add ovens b; ovens[a].heat = 9",
    "ovens[b].heat = 5",
    "ovens[a].on = false",
    "ovens[a].heat = ?",
    "ovens[a].on = ?",
    "remove ovens a",
  ])
    == [
      `insert 1 "0 ?"`,
      `replace 1:1 "0" with "2"; replace 1:3 "?" with "9"`,
      "",
      `replace 1:3 "9" with "5"`,
      "",
      `replace 1:3 "5" with "?"`,
      `replace 1:1 "2" with "1"; replace 1:3 "?" with "5"`,
    ]
}

test "a derived value is calculated once, after its inputs, and only if one has changed" {
  source = `
    input a: number = 1
    input b: number = 1
    let gap = high - low
    let high = low + b + a
    let low = abs(a)
    screen { "{gap}" }
    `
  expect last_runs(source, ["a = 2; b = 5; a = 3"]) == "low high gap write"
  expect last_runs(source, ["b = 2"]) == "high gap write"
  expect last_runs(source, ["a = -1; b = 3"]) == "low high"
  expect last_runs(source, ["a = 2; a = 1"]) == ""
}

test "nothing runs in a hidden section, even in the batch that hides it" {
  source = `input on: bool = true input a: number screen { if on { let b = a * 2 "{b}" } }`
  expect last_runs(source, ["a = 1; on = false"]) == "show"
  expect last_runs(source, ["on = false", "a = 2"]) == ""
  expect last_runs(source, ["on = false", "a = 2; on = true"]) == "show b write"
}

test "a machine's reading runs steps for that machine alone" {
  source = `
    list ovens { heat: number = 0, on: bool }
    screen { for o in ovens { "{o.id} {o.heat}" } "{sum(o.heat for o in ovens)}" }
    `
  setup = "add ovens a; add ovens b; add ovens c"
  expect last_runs(source, [setup, "ovens[b].heat = 1"]) == "write[b] contribute[b] sum write"
  expect last_runs(source, [setup, "ovens[b].on = true"]) == ""
  expect last_runs(source, [setup, "remove ovens a"]) == "show gather sum"
}

test "a term that hasn't changed, or a reading that repeats, goes no further" {
  source = `
    list ovens { heat: number = 1, state: text = "on" }
    screen { for o in ovens { "{o.state}" } "{count(o in ovens where o.heat > 0)}" }
    `
  expect last_runs(source, ["add ovens a", "ovens[a].heat = 2"]) == "contribute[a]"
  expect last_runs(source, ["add ovens a", `ovens[a].state = "on"`]) == ""
}

test "a value that's the same in every row is calculated once" {
  source = `
    input scale: number = 1
    list ovens { heat: number = 1 }
    screen {
      for o in ovens where o.heat > 0 {
        let top = scale * max(p.heat for p in ovens)
        let rank = count(p in ovens where p.heat > o.heat)
        "{top} {rank}"
      }
    }
    `
  setup = "add ovens a; add ovens b"
  expect last_runs(source, [setup, "scale = 2"]) == "top write[a] write[b]"
  expect replay(source, [setup, "ovens[b].heat = 3"])[2]
    == `replace 1:1 "1" with "3"; replace 1:3 "0" with "1"; replace 2:1 "1" with "3"`
}

test "a total in a section starts afresh when that appears, unless it's a top-level `let`" {
  source = `
    input open: bool = false
    list ovens {}
    OUTSIDE
    screen { if open { INSIDE "{size}" } }
    `
  total = "let size = count(o in ovens)"
  batches = ["add ovens a; add ovens b"[..], "open = true"]
  expect last_runs(source.replace("OUTSIDE", "").replace("INSIDE", total), batches)
    == "show gather contribute[a] contribute[b] size write"
  expect last_runs(source.replace("OUTSIDE", total).replace("INSIDE", ""), batches) == "show write"
}

test "a row's total takes every pair of machines, unless it's inside the branch that's hidden" {
  source = `
    list ovens { temp: number = 0, open: bool = false }
    screen { for o in ovens { OUTSIDE if o.open { INSIDE "{hotter}" } } }
    `
  total = "let hotter = count(p in ovens where p.temp > o.temp)"
  batches = ["add ovens a; add ovens b; add ovens c"[..]]
  outside = last_runs(source.replace("OUTSIDE", total).replace("INSIDE", ""), batches)
  inside = last_runs(source.replace("OUTSIDE", "").replace("INSIDE", total), batches)
  expect outside.count("contribute") == 9 and inside.count("contribute") == 0
}

test "a total that mentions a row only where a switch rules it out is calculated once" {
  source = `
    input limit: number = 70
    list ovens { temp: number = 60, limit: number = 50 }
    panel row(o in ovens, own: bool) {
      "{o.id} {count(p in ovens where p.temp > (if own then o.limit else limit))}"
    }
    screen { for o in ovens { row(o, false) } }
    `
  batches = ["add ovens a; add ovens b"[..], "ovens[b].temp = 75"]
  expect last_runs(source, batches) == "contribute[b] count write[a] write[b]"
}

test "a value that mentions a row only in an `and` or `or` that a constant settles runs once" {
  settled = each(
    "own and o.on",
    "o.on and own",
    "not own or o.on",
    "o.on or not own",
    "o.temp > 1 and o.on and own and o.on",
    "count(q in ovens where q.temp > o.temp) > 0 and own",
  )
  source = `
    input on: bool = true
    list ovens { temp: number = 0, on: bool = true }
    let own = false
    screen {
      for o in ovens {
        let same = on == (SETTLED)
        "{same} {count(p in ovens where p.on == (SETTLED))}"
      }
    }
    `.replace("SETTLED", settled)
  setup = "add ovens a; add ovens b"
  expect last_runs(source, [setup, "on = false"]) == "same write[a] write[b]"
  expect last_runs(source, [setup, "ovens[b].on = false"])
    == "contribute[b] count write[a] write[b]"
  expect last_runs(source, [setup, "ovens[b].temp = 5"]) == ""
}
