// Examples of a list's `else`.

import ./rig { last_runs, machines, replay }

test "a list's `else` comes and goes below its rows, and only the end of a batch counts" {
  source = `
    input limit: number = 80
    list ovens { temp: number = 60 }
    screen {
      "ALARMS"
      for o in ovens where o.temp > limit { "! {o.id}" } else { "No alarms" }
      "end"
    }
    `
  expect replay(source, [
    "add ovens a; add ovens b",
    "ovens[a].temp = 90",
    "ovens[a].temp = 70; ovens[b].temp = 85",
    "limit = 85",
    "limit = 65",
    "remove ovens a; remove ovens b",
  ])
    == [
      `insert 1 "ALARMS"; insert 2 "No alarms"; insert 3 "end"`,
      "",
      `insert 2 "! a"; delete 3`,
      `delete 2; insert 2 "! b"`,
      `delete 2; insert 2 "No alarms"`,
      `insert 2 "! a"; insert 3 "! b"; delete 4`,
      `delete 2-3; insert 2 "No alarms"`,
    ]
}

test "a machine beyond the limit keeps the `else` away" {
  source = `
    input room: number = 1
    list ovens { temp: number = 60 }
    screen {
      for n, o in ovens where o.temp > 80 order by o.temp descending first room {
        "{n} {o.id}"
      } else {
        "No alarms"
      }
    }
    `
  expect replay(source, [
    machines("ovens", "temp", "a=90 b=95"),
    each("room = 0", "room = ?"),
    "ovens[a].temp = 60; ovens[b].temp = 60",
    "room = 2",
  ]) == [`insert 1 "No alarms"`, `insert 1 "1 b"; delete 2`, "delete 1", `insert 1 "No alarms"`, ""]
}

test "a machine whose row has no lines keeps the `else` away" {
  source = `
    list ovens { on: bool = false }
    screen { for o in ovens { if o.on { "{o.id} is on" } } else { "No ovens" } }
    `
  expect replay(source, [
    "add ovens a",
    "ovens[a].on = true",
    "remove ovens a; add ovens a",
    "remove ovens a",
    "add ovens b; remove ovens b",
  ])
    == [
      `insert 1 "No ovens"`,
      "delete 1",
      `insert 1 "a is on"`,
      "delete 1",
      `insert 1 "No ovens"`,
      "",
    ]
}

test "a dead sensor never passes for no alarms, unless the `where` rules it out" {
  source = `
    list ovens { temp: number }
    screen { for o in ovens where o.temp > 80 ORDER { "! {o.id}" } else { "No alarms" } }
    `.replace("ORDER", each("", "order by o.temp"))
  setup = machines("ovens", "temp", "a=90 b=60")
  dies = "ovens[a].temp = ?"
  expect replay(source, [setup, dies, "ovens[a].temp = 70", dies, "remove ovens a"])[2..]
    == ["delete 1", `insert 1 "No alarms"`, "delete 1", `insert 1 "No alarms"`]
  expect replay(source.replace("where", "where known(o.temp) and"), [setup, dies])[2]
    == `delete 1; insert 1 "No alarms"`
}

test "a constant `where` decides the `else` as any other does" {
  source = `
    list ovens {}
    screen {
      for o in ovens where false { "row" } else { "false" }
      for o in ovens where 1 / 0 > 1 { "row" } else { "unknown" }
      for o in ovens where true {} else { "true" }
    }
    `
  expect replay(source, ["add ovens a"])
    == [`insert 1 "false"; insert 2 "unknown"; insert 3 "true"`, "delete 2-3"]
}

test "an `else` runs nothing while it's hidden, and comes back with current values" {
  source = `
    input limit: number = 80
    list ovens { temp: number = 60 }
    panel note(words: text) { "({words})" }
    screen {
      for o in ovens where o.temp > limit { "! {o.id}" } else {
        let next = limit + 5
        "None above {limit}"
        note("next step {next}")
      }
    }
    `
  batches = ["add ovens a; limit = 70"[..], "limit = 50", "limit = 55", "limit = 90"]
  expect replay(source, batches) == [
    `insert 1 "None above 80"; insert 2 "(next step 85)"`,
    `replace 1:12 "80" with "70"; replace 2:2 "next step 85" with "next step 75"`,
    `insert 1 "! a"; delete 2-3`,
    "",
    `delete 1; insert 1 "None above 90"; insert 2 "(next step 95)"`,
  ]
  expect last_runs(source, batches[..3]) == "show[a] contribute[a]"
}

test "an inner list's `else` belongs to the outer row, and moves with it" {
  source = `
    list halls { rank: number = 0 }
    list ovens { hall: text = "" }
    screen {
      for h in halls order by h.rank {
        "{h.id}"
        for o in ovens where o.hall == h.id { "  {o.id}" } else { "  nothing in {h.id}" }
      } else { "No halls" }
    }
    `
  expect replay(source, [
    `add halls north; add halls south; add halls west; add ovens a; ovens[a].hall = "north"`,
    "halls[west].rank = -1",
    `ovens[a].hall = "south"`,
  ])
    == [
      `insert 1 "No halls"`,
      `insert 1 "north"; insert 2 "  a"; insert 3 "south"; insert 4 "  nothing in south"; `
        + `insert 5 "west"; insert 6 "  nothing in west"; delete 7`,
      "move 5-6 to 1",
      `delete 4; insert 4 "  nothing in north"; insert 6 "  a"; delete 7`,
    ]
}

test "a total in a `where` is calculated once for the rows and the `else`, in each use of a panel" {
  source = `
    list ovens { temp: number }
    panel above(floor: number) {
      for o in ovens where o.temp > min(p.temp for p in ovens where p.temp > floor) ORDER {
        "{floor}: {o.id}"
      } else { "{floor}: none" }
    }
    screen { above(0) above(5) }
    `.replace("ORDER", each("", "order by o.temp"))
  setup = machines("ovens", "temp", "a=1 b=9")
  batches = [setup[..], "ovens[a].temp = 6"]
  expect replay(source, batches)[1..] == [`insert 1 "0: b"; delete 2`, `insert 2 "5: b"; delete 3`]
  expect last_runs(source, batches).count("min") == 2
}
