import ./rig { last_runs, machines, replay }

test "only the fields whose text changes are replaced" {
  source = `
    input a: number = 1
    input b: text
    screen { "fixed" "{a:.0}° {b} {a > 5}" }
    `
  expect replay(source, ["a = 1.2", `b = "on"; a = 10`, "a = ?"]) == [
    `insert 1 "fixed"; insert 2 "1° ? false"`,
    "",
    `replace 2:1 "1" with "10"; replace 2:5 "?" with "on"; replace 2:8 "false" with "true"`,
    `replace 2:1 "10" with "?"; replace 2:7 "true" with "?"`,
  ]
}

test "constants after a reading aren't regrouped, since that would round differently" {
  source = `input x: number = 3 screen { "{1 / x * 300} {1 / 3 * 300 * x} {10 - x - 1}" }`
  expect replay(source, []) == [`insert 1 "99.9999 299.9997 6"`]
}

test "quoted text follows each of its fields" {
  source = `input a: number = 1 input b: number = 1 let t = "{a} of {b}" screen { "{t}" }`
  expect replay(source, ["b = 2"])[1] == `replace 1:1 "1 of 1" with "1 of 2"`
}

test "a value that two paths reach never shows a mix of old and new" {
  source = `
    input a: number = 1
    let gap = high - low
    let high = low + a
    let low = a * 2
    screen { "{gap - a} {gap}" }
    `
  expect replay(source, ["a = 7"]) == [`insert 1 "0 1"`, `replace 1:3 "1" with "7"`]
}

test "a section that was hidden shows current values when it reappears" {
  source = `
    input open: bool = true
    input a: number = 1
    screen {
      if open { let twice = a * 2 "{twice}" if a > 5 { "high" } }
      "end {a}"
    }
    `
  expect replay(source, ["open = false; a = 2", "a = 6", "open = true", "open = false"]) == [
    `insert 1 "2"; insert 2 "end 1"`,
    `delete 1; replace 1:5 "1" with "2"`,
    `replace 1:5 "2" with "6"`,
    `insert 1 "12"; insert 2 "high"`,
    "delete 1-2",
  ]
}

test "an unknown condition shows no branch" {
  source =
    `input t: number = 1 screen { if t > 9 { "hot" } else if t > 5 { "warm" } else { "ok" } }`
  expect replay(source, ["t = 2", "t = ?", "t = 6", "t = 10"])
    == [`insert 1 "ok"`, "", "delete 1", `insert 1 "warm"`, `delete 1; insert 1 "hot"`]
}

test "a dead sensor doesn't pass for a good one by being put in quoted text" {
  source = `
    input state: text
    let code = "L2-{state}"
    screen {
      if code == "L2-fault" { "ALARM" } else { "OK" }
      "{code} {known(code)} {"[{code}]" != "x"}"
    }
    `
  expect replay(source, [`state = "?"`, "state = ?"]) == [
    `insert 1 "L2-? false ?"`,
    `insert 1 "OK"; replace 2:6 "false" with "true"; replace 2:11 "?" with "true"`,
    `delete 1; replace 1:6 "true" with "false"; replace 1:12 "true" with "?"`,
  ]
}

test "a constant that has no answer doesn't pass for a known one by being put in quoted text" {
  source =
    `input a: number = 1 screen { "{"{1 / 0}" == "0"} {"{a}{1 / 0}" != "10"} {"{a}{1 / 0}"}" }`
  expect replay(source, []) == [`insert 1 "? ? 1?"`]
}

test "neighboring deletions are joined, and come before an insertion" {
  source = `input a: bool = true screen { if a { "1" } if not a { "2" } if a {} if a { "3" } }`
  expect replay(source, ["a = false"])[1] == `delete 1; insert 1 "2"; delete 2`
  expect replay(`input a: bool = true screen { if a { "1" } if a { "2" } else { "3" } }`, [
    "a = false",
  ])[1] == `delete 1-2; insert 1 "3"`
}

test "a machine's reading changes only its own row, wherever that has moved" {
  source = `
    input limit: number = 5
    list ovens { heat: number = 0 }
    screen { for o in ovens { "{o.id} {o.heat}" if o.heat > limit { "hot" } } "end" }
    `
  expect replay(source, [
    "add ovens a; add ovens b; add ovens c",
    "ovens[c].heat = 3; ovens[a].heat = 9",
    "limit = 2",
    "ovens[a].heat = 1; remove ovens a; remove ovens b; add ovens a",
    "ovens[a].heat = 1",
  ])
    == [
      `insert 1 "end"`,
      `insert 1 "a 0"; insert 2 "b 0"; insert 3 "c 0"`,
      `replace 1:3 "0" with "9"; insert 2 "hot"; replace 4:3 "0" with "3"`,
      `insert 5 "hot"`,
      `delete 1-3; insert 3 "a 0"`,
      `replace 3:3 "0" with "1"`,
    ]
}

test "a hidden list reappears with the machines that it has now" {
  source =
    `input open: bool = true list ovens {} screen { if open { for o in ovens { "{o.id}" } } }`
  expect replay(source, [
    "add ovens a; add ovens b",
    "open = false",
    "remove ovens a; add ovens c",
    "open = true",
  ])[4] == `insert 1 "b"; insert 2 "c"`
}

test "a machine moves between the groups of nested lists" {
  source = `
    list bays {}
    list ovens { bay: text = "x" }
    screen { for b in bays { "{b.id}:" for o in ovens where o.bay == b.id { "{o.id}" } } }
    `
  expect replay(source, ["add bays x; add bays y; add ovens a", `ovens[a].bay = "y"`])[1..]
    == [`insert 1 "x:"; insert 2 "a"; insert 3 "y:"`, `delete 2; insert 3 "a"`]
}

test "totals follow readings, additions and removals" {
  source = `
    list ovens { heat: number = 4, on: bool = true }
    screen { "{count(o in ovens)} {max(o.heat for o in ovens where o.on)}" }
    `
  expect replay(source, [
    "add ovens a; add ovens b; ovens[a].heat = 9",
    "ovens[b].heat = 5",
    "ovens[a].on = false",
    "ovens[a].heat = ?",
    "ovens[a].on = ?",
    "remove ovens a",
  ])
    == [
      `insert 1 "0 ?"`,
      `replace 1:1 "0" with "2"; replace 1:3 "?" with "9"`,
      "",
      `replace 1:3 "9" with "5"`,
      "",
      `replace 1:3 "5" with "?"`,
      `replace 1:1 "2" with "1"; replace 1:3 "?" with "5"`,
    ]
}

test "a derived value is calculated once, after its inputs, and only if one has changed" {
  source = `
    input a: number = 1
    input b: number = 1
    let gap = high - low
    let high = low + b + a
    let low = abs(a)
    screen { "{gap}" }
    `
  expect last_runs(source, ["a = 2; b = 5; a = 3"]) == "low high gap write"
  expect last_runs(source, ["b = 2"]) == "high gap write"
  expect last_runs(source, ["a = -1; b = 3"]) == "low high"
  expect last_runs(source, ["a = 2; a = 1"]) == ""
}

test "nothing runs in a hidden section, even in the batch that hides it" {
  source = `input on: bool = true input a: number screen { if on { let b = a * 2 "{b}" } }`
  expect last_runs(source, ["a = 1; on = false"]) == "show"
  expect last_runs(source, ["on = false", "a = 2"]) == ""
  expect last_runs(source, ["on = false", "a = 2; on = true"]) == "show b write"
}

test "a machine's reading runs steps for that machine alone" {
  source = `
    list ovens { heat: number = 0, on: bool }
    screen { for o in ovens { "{o.id} {o.heat}" } "{sum(o.heat for o in ovens)}" }
    `
  setup = "add ovens a; add ovens b; add ovens c"
  expect last_runs(source, [setup, "ovens[b].heat = 1"]) == "write[b] contribute[b] sum write"
  expect last_runs(source, [setup, "ovens[b].on = true"]) == ""
  expect last_runs(source, [setup, "remove ovens a"]) == "show gather sum"
}

test "a term that hasn't changed, or a reading that repeats, goes no further" {
  source = `
    list ovens { heat: number = 1, state: text = "on" }
    screen { for o in ovens { "{o.state}" } "{count(o in ovens where o.heat > 0)}" }
    `
  expect last_runs(source, ["add ovens a", "ovens[a].heat = 2"]) == "contribute[a]"
  expect last_runs(source, ["add ovens a", `ovens[a].state = "on"`]) == ""
}

test "a value that's the same in every row is calculated once" {
  source = `
    input scale: number = 1
    list ovens { heat: number = 1 }
    screen {
      for o in ovens where o.heat > 0 {
        let top = scale * max(p.heat for p in ovens)
        let rank = count(p in ovens where p.heat > o.heat)
        "{top} {rank}"
      }
    }
    `
  setup = "add ovens a; add ovens b"
  expect last_runs(source, [setup, "scale = 2"]) == "top write[a] write[b]"
  expect replay(source, [setup, "ovens[b].heat = 3"])[2]
    == `replace 1:1 "1" with "3"; replace 1:3 "0" with "1"; replace 2:1 "1" with "3"`
}

test "a total that mentions a row only where a switch rules it out is calculated once" {
  source = `
    input limit: number = 70
    list ovens { temp: number = 60, limit: number = 50 }
    panel row(o in ovens, own: bool) {
      "{o.id} {count(p in ovens where p.temp > (if own then o.limit else limit))}"
    }
    screen { for o in ovens { row(o, false) } }
    `
  batches = ["add ovens a; add ovens b"[..], "ovens[b].temp = 75"]
  expect last_runs(source, batches) == "contribute[b] count write[a] write[b]"
}

test "a value that mentions a row only in an `and` or `or` that a constant settles runs once" {
  settled = each(
    "own and o.on",
    "o.on and own",
    "not own or o.on",
    "o.on or not own",
    "o.temp > 1 and o.on and own and o.on",
    "count(q in ovens where q.temp > o.temp) > 0 and own",
  )
  source = `
    input on: bool = true
    list ovens { temp: number = 0, on: bool = true }
    let own = false
    screen {
      for o in ovens {
        let same = on == (SETTLED)
        "{same} {count(p in ovens where p.on == (SETTLED))}"
      }
    }
    `.replace("SETTLED", settled)
  setup = "add ovens a; add ovens b"
  expect last_runs(source, [setup, "on = false"]) == "same write[a] write[b]"
  expect last_runs(source, [setup, "ovens[b].on = false"])
    == "contribute[b] count write[a] write[b]"
  expect last_runs(source, [setup, "ovens[b].temp = 5"]) == ""
}

test "a row whose key changes is moved, and then edited" {
  source = `
    list ovens { temp: number }
    screen {
      "HOTTEST"
      for o in ovens order by o.temp descending { "{o.id} {o.temp}" }
    }
    `
  expect replay(source, [
    machines("ovens", "temp", "a=60 b=70 c=65 d=50"),
    "ovens[d].temp = 80",
    "ovens[c].temp = 66",
    "ovens[d].temp = 10",
    "ovens[d].temp = 99; ovens[d].temp = 10",
    "ovens[a].temp = ?",
  ])
    == [
      `insert 1 "HOTTEST"`,
      `insert 2 "b 70"; insert 3 "c 65"; insert 4 "a 60"; insert 5 "d 50"`,
      `move 5 to 2; replace 2:3 "50" with "80"`,
      `replace 4:3 "65" with "66"`,
      `move 2 to 5; replace 5:3 "80" with "10"`,
      "",
      `move 4 to 2; replace 2:3 "60" with "?"`,
    ]
}

test "the fewest rows move, each with the lines that it had" {
  source = `
    list jobs { due: number, late: bool = false }
    panel job(j in jobs) {
      "job {j.id}"
      "  ----"
      if j.late { "  LATE" }
    }
    screen {
      "QUEUE"
      for j in jobs order by j.due { job(j) }
    }
    `
  expect replay(source, [
    machines("jobs", "due", "a=10 b=20 c=30 d=40"),
    "jobs[b].due = 1; jobs[c].due = 2; jobs[d].due = 3",
    "jobs[a].due = 0; jobs[a].late = true",
    "jobs[a].due = 2.5; jobs[a].late = false",
  ])[1..]
    == [
      `insert 2 "job a"; insert 3 "  ----"; insert 4 "job b"; insert 5 "  ----"; `
        + `insert 6 "job c"; insert 7 "  ----"; insert 8 "job d"; insert 9 "  ----"`,
      "move 2-3 to 8",
      `move 8-9 to 2; insert 4 "  LATE"`,
      "move 2-4 to 6; delete 8",
    ]
}

test "a row that gains its first line or loses its last isn't moved, and nor is a new machine" {
  source = `
    list jobs { due: number, state: number = 1 }
    screen { for j in jobs order by j.due { if j.state == 1 { "{j.id}" } else if j.state == 2 { "!" } } }
    `
  expect replay(source, [
    machines("jobs", "due", "a=1 b=2 c=3"),
    "jobs[a].due = 9; jobs[a].state = 0",
    "jobs[a].due = 2.5; jobs[a].state = 1",
    "jobs[b].due = 9; jobs[b].state = 2",
    "remove jobs c; add jobs c",
  ])[2..]
    == ["delete 1", `insert 2 "a"`, `move 1 to 3; delete 3; insert 3 "!"`, `insert 1 "c"; delete 3`]
}

test "a row is moved before the rows inside it, and before lines above it come or go" {
  source = `
    input title: bool = true
    list halls { place: number }
    list ovens { temp: number }
    screen {
      if title { "HALLS" }
      for h in halls order by h.place { "{h.id}" for o in ovens order by o.temp * h.place { "{o.id}" } }
    }
    `
  expect replay(source, [
    machines("halls", "place", "x=1 y=2 z=3") + ";" + machines("ovens", "temp", "a=1 b=2 c=3"),
    "title = false; halls[z].place = -1",
  ])[2] == "move 10-13 to 2; move 5 to 3; move 5 to 4; delete 1"
}

test "a row beyond the limit runs only its keys, and comes back with current values" {
  source = `
    list ovens { temp: number, note: text = "ok" }
    screen { for o in ovens order by o.temp descending first 2 { let loud = "{o.note}!" "{loud}" } }
    `
  setup = machines("ovens", "temp", "a=90 b=80 c=70")
  unseen = `ovens[c].note = "door open"; ovens[c].temp = 75`
  expect last_runs(source, [setup, unseen]) == "rank[c] show"
  expect last_runs(source, [setup, `ovens[b].note = "cold"; ovens[b].temp = 1`])
    == "rank[b] show loud[c] write[c]"
  expect replay(source, [setup, unseen, "ovens[c].temp = ?"])[2..]
    == ["", `insert 1 "door open!"; delete 3`]
}

test "the outer and inner lists each have their own order and limit" {
  source = `
    list halls { rows: number = 3 }
    list ovens { hall: text, temp: number }
    screen {
      for h in halls order by max(o.temp for o in ovens where o.hall == h.id) descending {
        "hall {h.id}"
        for o in ovens where o.hall == h.id order by o.temp descending first h.rows { "  {o.id}" }
      }
    }
    `
  setup: List<Text> = [
    "add halls x; add halls y; add halls z; halls[y].rows = 1",
    machines("ovens", "temp", "a=90 b=80 c=70 d=60 e=65 f=50"),
    `ovens[a].hall = "x"; ovens[b].hall = "x"; ovens[c].hall = "x"`,
    `ovens[d].hall = "y"; ovens[e].hall = "y"; ovens[f].hall = "z"`,
  ]
  expect replay(source, [
    setup.join(";"),
    "ovens[c].temp = 91",
    "ovens[f].temp = 99",
    "halls[y].rows = 2",
  ])
    == [
      "",
      `insert 1 "hall x"; insert 2 "  a"; insert 3 "  b"; insert 4 "  c"; `
        + `insert 5 "hall y"; insert 6 "  e"; insert 7 "hall z"; insert 8 "  f"`,
      "move 4 to 2",
      "move 7-8 to 1",
      `insert 9 "  d"`,
    ]
}

test "row numbers follow the rows that come into the limit, leave it and move" {
  source = `
    list ovens { temp: number, note: text = "ok" }
    screen {
      for n, o in ovens order by o.temp descending first 3 { "{n} {o.id} {o.note}" }
      "END"
    }
    `
  expect replay(source, [
    machines("ovens", "temp", "a=90 b=80 c=70 d=60 e=50"),
    `ovens[d].note = "door open"; ovens[e].temp = 65`,
    "ovens[d].temp = 95",
    "remove ovens d",
    "ovens[c].temp = 91",
  ])
    == [
      `insert 1 "END"`,
      `insert 1 "1 a ok"; insert 2 "2 b ok"; insert 3 "3 c ok"`,
      "",
      `insert 1 "1 d door open"; replace 2:1 "1" with "2"; replace 3:1 "2" with "3"; delete 4`,
      `delete 1; replace 1:1 "2" with "1"; replace 2:1 "3" with "2"; insert 3 "3 c ok"`,
      `move 3 to 1; replace 1:1 "3" with "1"; replace 2:1 "1" with "2"; replace 3:1 "2" with "3"`,
    ]
}

test "a row with no lines still has a number, and counts toward a limit that changes" {
  source = `
    input room: number = 2
    list ovens { on: bool = true, quiet: bool = false }
    screen { for n, o in ovens where o.on first room { if not o.quiet { "{n} {o.id}" } } }
    `
  expect replay(source, [
    "add ovens a; add ovens b; add ovens c; add ovens d",
    "room = 3.9",
    "ovens[a].quiet = true",
    "ovens[b].on = ?",
    "room = ?",
    "room = 1000",
    "room = -1",
  ])
    == [
      "",
      `insert 1 "1 a"; insert 2 "2 b"`,
      `insert 3 "3 c"`,
      "delete 1",
      `delete 1; replace 1:1 "3" with "2"; insert 2 "3 d"`,
      "delete 1-2",
      `insert 1 "2 c"; insert 2 "3 d"`,
      "delete 1-2",
    ]
}

test "a value that mentions a row's number belongs to the row, and runs only if that changes" {
  source = `
    input n: number = 0
    list ovens { temp: number }
    screen {
      for n, o in ovens where o.temp > n order by o.temp {
        let above = count(p in ovens where p.temp > 10 * n)
        "{o.id} {above}"
      }
    }
    `
  setup = machines("ovens", "temp", "a=5 b=15 c=25")
  expect replay(source, [setup, "n = 5"])[1..] == [
    `insert 1 "a 2"; insert 2 "b 1"; insert 3 "c 0"`,
    `delete 1; replace 1:3 "1" with "2"; replace 2:3 "0" with "1"`,
  ]
  expect last_runs(source, [setup, "n = 1"]) == "rank[a] rank[b] rank[c]"
}

test "a number that few rows show is written again only in those whose number has changed" {
  source = `
    list ovens { temp: number }
    screen { for n, o in ovens order by o.temp { if o.id == "a" or o.id == "c" or o.id == "g" { "{n}" } } }
    `
  setup = machines("ovens", "temp", "a=1 b=2 c=3 d=4 e=5 f=6 g=7")
  expect last_runs(source, [setup, "ovens[b].temp = 6.5"]) == "rank[b] show write[c]"
  expect replay(source, [setup, "ovens[b].temp = 6.5"])[2] == `replace 2:1 "3" with "2"`
}

test "a row that hid its number while it moved shows the right one later" {
  source = `
    input limit: number = 80
    list ovens { temp: number = 50 }
    screen {
      for n, o in ovens order by o.temp descending {
        if o.temp > limit { "{n} ! {o.id}" } else { "{o.id}" }
      }
    }
    `
  expect replay(source, [
    machines("ovens", "temp", "a=90 b=50 c=50 d=50"),
    "ovens[d].temp = 60",
    "limit = 55",
    "remove ovens a",
  ])[1..]
    == [
      `insert 1 "1 ! a"; insert 2 "b"; insert 3 "c"; insert 4 "d"`,
      "move 4 to 2",
      `delete 2; insert 2 "2 ! d"`,
      `delete 1; replace 1:1 "2" with "1"`,
    ]
}

test "a value that's derived from a row's number costs nothing where it doesn't show" {
  source = `
    input offset: number = 10
    list ovens { temp: number = 0 }
    panel row(o in ovens, place: number, numbered: bool) {
      if numbered { "{place} {o.id}" } else { "{o.id}" }
    }
    screen {
      for n, o in ovens order by o.temp descending { row(o, n + offset, false) }
      for n, o in ovens order by o.temp descending { row(o, n + offset, true) }
    }
    `
  batches = ["add ovens a; add ovens b; add ovens c"[..], "ovens[c].temp = 90", "offset = 0"]
  expect replay(source, batches)[2..] == [
    `move 3 to 1; move 6 to 4; `
      + `replace 4:1 "13" with "11"; replace 5:1 "11" with "12"; replace 6:1 "12" with "13"`,
    `replace 4:1 "11" with "1"; replace 5:1 "12" with "2"; replace 6:1 "13" with "3"`,
  ]
  expect last_runs(source, batches[..2]).count("row.place") == 3
}

test "a list's `else` comes and goes below its rows, and only the end of a batch counts" {
  source = `
    input limit: number = 80
    list ovens { temp: number = 60 }
    screen {
      "ALARMS"
      for o in ovens where o.temp > limit { "! {o.id}" } else { "No alarms" }
      "end"
    }
    `
  expect replay(source, [
    "add ovens a; add ovens b",
    "ovens[a].temp = 90",
    "ovens[a].temp = 70; ovens[b].temp = 85",
    "limit = 85",
    "limit = 65",
    "remove ovens a; remove ovens b",
  ])
    == [
      `insert 1 "ALARMS"; insert 2 "No alarms"; insert 3 "end"`,
      "",
      `insert 2 "! a"; delete 3`,
      `delete 2; insert 2 "! b"`,
      `delete 2; insert 2 "No alarms"`,
      `insert 2 "! a"; insert 3 "! b"; delete 4`,
      `delete 2-3; insert 2 "No alarms"`,
    ]
}

test "a machine beyond the limit keeps the `else` away" {
  source = `
    input room: number = 1
    list ovens { temp: number = 60 }
    screen {
      for n, o in ovens where o.temp > 80 order by o.temp descending first room {
        "{n} {o.id}"
      } else {
        "No alarms"
      }
    }
    `
  expect replay(source, [
    machines("ovens", "temp", "a=90 b=95"),
    each("room = 0", "room = ?"),
    "ovens[a].temp = 60; ovens[b].temp = 60",
    "room = 2",
  ]) == [`insert 1 "No alarms"`, `insert 1 "1 b"; delete 2`, "delete 1", `insert 1 "No alarms"`, ""]
}

test "a machine whose row has no lines keeps the `else` away" {
  source = `
    list ovens { on: bool = false }
    screen { for o in ovens { if o.on { "{o.id} is on" } } else { "No ovens" } }
    `
  expect replay(source, [
    "add ovens a",
    "ovens[a].on = true",
    "remove ovens a; add ovens a",
    "remove ovens a",
    "add ovens b; remove ovens b",
  ])
    == [
      `insert 1 "No ovens"`,
      "delete 1",
      `insert 1 "a is on"`,
      "delete 1",
      `insert 1 "No ovens"`,
      "",
    ]
}

test "a dead sensor never passes for no alarms, unless the `where` rules it out" {
  source = `
    list ovens { temp: number }
    screen { for o in ovens where o.temp > 80 ORDER { "! {o.id}" } else { "No alarms" } }
    `.replace("ORDER", each("", "order by o.temp"))
  setup = machines("ovens", "temp", "a=90 b=60")
  dies = "ovens[a].temp = ?"
  expect replay(source, [setup, dies, "ovens[a].temp = 70", dies, "remove ovens a"])[2..]
    == ["delete 1", `insert 1 "No alarms"`, "delete 1", `insert 1 "No alarms"`]
  expect replay(source.replace("where", "where known(o.temp) and"), [setup, dies])[2]
    == `delete 1; insert 1 "No alarms"`
}

test "a constant `where` decides the `else` as any other does" {
  source = `
    list ovens {}
    screen {
      for o in ovens where false { "row" } else { "false" }
      for o in ovens where 1 / 0 > 1 { "row" } else { "unknown" }
      for o in ovens where true {} else { "true" }
    }
    `
  expect replay(source, ["add ovens a"])
    == [`insert 1 "false"; insert 2 "unknown"; insert 3 "true"`, "delete 2-3"]
}

test "an `else` runs nothing while it's hidden, and comes back with current values" {
  source = `
    input limit: number = 80
    list ovens { temp: number = 60 }
    panel note(words: text) { "({words})" }
    screen {
      for o in ovens where o.temp > limit { "! {o.id}" } else {
        let next = limit + 5
        "None above {limit}"
        note("next step {next}")
      }
    }
    `
  batches = ["add ovens a; limit = 70"[..], "limit = 50", "limit = 55", "limit = 90"]
  expect replay(source, batches) == [
    `insert 1 "None above 80"; insert 2 "(next step 85)"`,
    `replace 1:12 "80" with "70"; replace 2:2 "next step 85" with "next step 75"`,
    `insert 1 "! a"; delete 2-3`,
    "",
    `delete 1; insert 1 "None above 90"; insert 2 "(next step 95)"`,
  ]
  expect last_runs(source, batches[..3]) == "show[a] contribute[a]"
}

test "an inner list's `else` belongs to the outer row, and moves with it" {
  source = `
    list halls { rank: number = 0 }
    list ovens { hall: text = "" }
    screen {
      for h in halls order by h.rank {
        "{h.id}"
        for o in ovens where o.hall == h.id { "  {o.id}" } else { "  nothing in {h.id}" }
      } else { "No halls" }
    }
    `
  expect replay(source, [
    `add halls north; add halls south; add halls west; add ovens a; ovens[a].hall = "north"`,
    "halls[west].rank = -1",
    `ovens[a].hall = "south"`,
  ])
    == [
      `insert 1 "No halls"`,
      `insert 1 "north"; insert 2 "  a"; insert 3 "south"; insert 4 "  nothing in south"; `
        + `insert 5 "west"; insert 6 "  nothing in west"; delete 7`,
      "move 5-6 to 1",
      `delete 4; insert 4 "  nothing in north"; insert 6 "  a"; delete 7`,
    ]
}

test "a total in a `where` is calculated once for the rows and the `else`, in each use of a panel" {
  source = `
    list ovens { temp: number }
    panel above(floor: number) {
      for o in ovens where o.temp > min(p.temp for p in ovens where p.temp > floor) ORDER {
        "{floor}: {o.id}"
      } else { "{floor}: none" }
    }
    screen { above(0) above(5) }
    `.replace("ORDER", each("", "order by o.temp"))
  setup = machines("ovens", "temp", "a=1 b=9")
  batches = [setup[..], "ovens[a].temp = 6"]
  expect replay(source, batches)[1..] == [`insert 1 "0: b"; delete 2`, `insert 2 "5: b"; delete 3`]
  expect last_runs(source, batches).count("min") == 2
}
