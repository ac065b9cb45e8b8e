// Examples of lists that have an order or a limit.

import ./rig { last_runs, machines, replay }

test "a row whose key changes is moved, and then edited" {
  source = `
    list ovens { temp: number }
    screen {
      "HOTTEST"
      for o in ovens order by o.temp descending { "{o.id} {o.temp}" }
    }
    `
  expect replay(source, [
    machines("ovens", "temp", "a=60 b=70 c=65 d=50"),
    "ovens[d].temp = 80",
    "ovens[c].temp = 66",
    "ovens[d].temp = 10",
    "ovens[d].temp = 99; ovens[d].temp = 10",
    "ovens[a].temp = ?",
  ])
    == [
      `insert 1 "HOTTEST"`,
      `insert 2 "b 70"; insert 3 "c 65"; insert 4 "a 60"; insert 5 "d 50"`,
      `move 5 to 2; replace 2:3 "50" with "80"`,
      `replace 4:3 "65" with "66"`,
      `move 2 to 5; replace 5:3 "80" with "10"`,
      "",
      `move 4 to 2; replace 2:3 "60" with "?"`,
    ]
}

test "the fewest rows move, each with the lines that it had" {
  source = `
    list jobs { due: number, late: bool = false }
    panel job(j in jobs) {
      "job {j.id}"
      "  ----"
      if j.late { "  LATE" }
    }
    screen {
      "QUEUE"
      for j in jobs order by j.due { job(j) }
    }
    `
  expect replay(source, [
    machines("jobs", "due", "a=10 b=20 c=30 d=40"),
    "jobs[b].due = 1; jobs[c].due = 2; jobs[d].due = 3",
    "jobs[a].due = 0; jobs[a].late = true",
    "jobs[a].due = 2.5; jobs[a].late = false",
  ])[1..]
    == [
      `insert 2 "job a"; insert 3 "  ----"; insert 4 "job b"; insert 5 "  ----"; `
        + `insert 6 "job c"; insert 7 "  ----"; insert 8 "job d"; insert 9 "  ----"`,
      "move 2-3 to 8",
      `move 8-9 to 2; insert 4 "  LATE"`,
      "move 2-4 to 6; delete 8",
    ]
}

test "a row that gains its first line or loses its last isn't moved, and nor is a new machine" {
  source = `
    list jobs { due: number, state: number = 1 }
    screen { for j in jobs order by j.due { if j.state == 1 { "{j.id}" } else if j.state == 2 { "!" } } }
    `
  expect replay(source, [
    machines("jobs", "due", "a=1 b=2 c=3"),
    "jobs[a].due = 9; jobs[a].state = 0",
    "jobs[a].due = 2.5; jobs[a].state = 1",
    "jobs[b].due = 9; jobs[b].state = 2",
    "remove jobs c; add jobs c",
  ])[2..]
    == ["delete 1", `insert 2 "a"`, `move 1 to 3; delete 3; insert 3 "!"`, `insert 1 "c"; delete 3`]
}

test "a row is moved before the rows inside it, and before lines above it come or go" {
  source = `
    input title: bool = true
    list halls { place: number }
    list ovens { temp: number }
    screen {
      if title { "HALLS" }
      for h in halls order by h.place { "{h.id}" for o in ovens order by o.temp * h.place { "{o.id}" } }
    }
    `
  expect replay(source, [
    machines("halls", "place", "x=1 y=2 z=3") + ";" + machines("ovens", "temp", "a=1 b=2 c=3"),
    "title = false; halls[z].place = -1",
  ])[2] == "move 10-13 to 2; move 5 to 3; move 5 to 4; delete 1"
}

test "a row beyond the limit runs only its keys, and comes back with current values" {
  source = `
    list ovens { temp: number, note: text = "ok" }
    screen { for o in ovens order by o.temp descending first 2 { let loud = "{o.note}!" "{loud}" } }
    `
  setup = machines("ovens", "temp", "a=90 b=80 c=70")
  unseen = `ovens[c].note = "door open"; ovens[c].temp = 75`
  expect last_runs(source, [setup, unseen]) == "rank[c] show"
  expect last_runs(source, [setup, `ovens[b].note = "cold"; ovens[b].temp = 1`])
    == "rank[b] show loud[c] write[c]"
  expect replay(source, [setup, unseen, "ovens[c].temp = ?"])[2..]
    == ["", `insert 1 "door open!"; delete 3`]
}

test "the outer and inner lists each have their own order and limit" {
  source = `
    list halls { rows: number = 3 }
    list ovens { hall: text, temp: number }
    screen {
      for h in halls order by max(o.temp for o in ovens where o.hall == h.id) descending {
        "hall {h.id}"
        for o in ovens where o.hall == h.id order by o.temp descending first h.rows { "  {o.id}" }
      }
    }
    `
  setup: List<Text> = [
    "add halls x; add halls y; add halls z; halls[y].rows = 1",
    machines("ovens", "temp", "a=90 b=80 c=70 d=60 e=65 f=50"),
    `ovens[a].hall = "x"; ovens[b].hall = "x"; ovens[c].hall = "x"`,
    `ovens[d].hall = "y"; ovens[e].hall = "y"; ovens[f].hall = "z"`,
  ]
  expect replay(source, [
    setup.join(";"),
    "ovens[c].temp = 91",
    "ovens[f].temp = 99",
    "halls[y].rows = 2",
  ])
    == [
      "",
      `insert 1 "hall x"; insert 2 "  a"; insert 3 "  b"; insert 4 "  c"; `
        + `insert 5 "hall y"; insert 6 "  e"; insert 7 "hall z"; insert 8 "  f"`,
      "move 4 to 2",
      "move 7-8 to 1",
      `insert 9 "  d"`,
    ]
}
