// Examples of rows that show their numbers, hide them or derive values from them.

import ./rig { last_runs, machines, replay }

test "row numbers follow the rows that come into the limit, leave it and move" {
  source = `
    list ovens { temp: number, note: text = "ok" }
    screen {
      for n, o in ovens order by o.temp descending first 3 { "{n} {o.id} {o.note}" }
      "END"
    }
    `
  expect replay(source, [
    machines("ovens", "temp", "a=90 b=80 c=70 d=60 e=50"),
    `ovens[d].note = "door open"; ovens[e].temp = 65`,
    "ovens[d].temp = 95",
    "remove ovens d",
    "ovens[c].temp = 91",
  ])
    == [
      `insert 1 "END"`,
      `insert 1 "1 a ok"; insert 2 "2 b ok"; insert 3 "3 c ok"`,
      "",
      `insert 1 "1 d door open"; replace 2:1 "1" with "2"; replace 3:1 "2" with "3"; delete 4`,
      `delete 1; replace 1:1 "2" with "1"; replace 2:1 "3" with "2"; insert 3 "3 c ok"`,
      `move 3 to 1; replace 1:1 "3" with "1"; replace 2:1 "1" with "2"; replace 3:1 "2" with "3"`,
    ]
}

test "a row with no lines still has a number, and counts toward a limit that changes" {
  source = `
    input room: number = 2
    list ovens { on: bool = true, quiet: bool = false }
    screen { for n, o in ovens where o.on first room { if not o.quiet { "{n} {o.id}" } } }
    `
  expect replay(source, [
    "add ovens a; add ovens b; add ovens c; add ovens d",
    "room = 3.9",
    "ovens[a].quiet = true",
    "ovens[b].on = ?",
    "room = ?",
    "room = 1000",
    "room = -1",
  ])
    == [
      "",
      `insert 1 "1 a"; insert 2 "2 b"`,
      `insert 3 "3 c"`,
      "delete 1",
      `delete 1; replace 1:1 "3" with "2"; insert 2 "3 d"`,
      "delete 1-2",
      `insert 1 "2 c"; insert 2 "3 d"`,
      "delete 1-2",
    ]
}

test "a value that mentions a row's number belongs to the row, and runs only if that changes" {
  source = `
    input n: number = 0
    list ovens { temp: number }
    screen {
      for n, o in ovens where o.temp > n order by o.temp {
        let above = count(p in ovens where p.temp > 10 * n)
        "{o.id} {above}"
      }
    }
    `
  setup = machines("ovens", "temp", "a=5 b=15 c=25")
  expect replay(source, [setup, "n = 5"])[1..] == [
    `insert 1 "a 2"; insert 2 "b 1"; insert 3 "c 0"`,
    `delete 1; replace 1:3 "1" with "2"; replace 2:3 "0" with "1"`,
  ]
  expect last_runs(source, [setup, "n = 1"]) == "rank[a] rank[b] rank[c]"
}

test "a number that few rows show is written again only in those whose number has changed" {
  source = `
    list ovens { temp: number }
    screen { for n, o in ovens order by o.temp { if o.id == "a" or o.id == "c" or o.id == "g" { "{n}" } } }
    `
  setup = machines("ovens", "temp", "a=1 b=2 c=3 d=4 e=5 f=6 g=7")
  expect last_runs(source, [setup, "ovens[b].temp = 6.5"]) == "rank[b] show write[c]"
  expect replay(source, [setup, "ovens[b].temp = 6.5"])[2] == `replace 2:1 "3" with "2"`
}

test "a row that hid its number while it moved shows the right one later" {
  source = `
    input limit: number = 80
    list ovens { temp: number = 50 }
    screen {
      for n, o in ovens order by o.temp descending {
        if o.temp > limit { "{n} ! {o.id}" } else { "{o.id}" }
      }
    }
    `
  expect replay(source, [
    machines("ovens", "temp", "a=90 b=50 c=50 d=50"),
    "ovens[d].temp = 60",
    "limit = 55",
    "remove ovens a",
  ])[1..]
    == [
      `insert 1 "1 ! a"; insert 2 "b"; insert 3 "c"; insert 4 "d"`,
      "move 4 to 2",
      `delete 2; insert 2 "2 ! d"`,
      `delete 1; replace 1:1 "2" with "1"`,
    ]
}

test "a value that's derived from a row's number costs nothing where it doesn't show" {
  source = `
    input offset: number = 10
    list ovens { temp: number = 0 }
    panel row(o in ovens, place: number, numbered: bool) {
      if numbered { "{place} {o.id}" } else { "{o.id}" }
    }
    screen {
      for n, o in ovens order by o.temp descending { row(o, n + offset, false) }
      for n, o in ovens order by o.temp descending { row(o, n + offset, true) }
    }
    `
  batches = ["add ovens a; add ovens b; add ovens c"[..], "ovens[c].temp = 90", "offset = 0"]
  expect replay(source, batches)[2..] == [
    `move 3 to 1; move 6 to 4; `
      + `replace 4:1 "13" with "11"; replace 5:1 "11" with "12"; replace 6:1 "12" with "13"`,
    `replace 4:1 "11" with "1"; replace 5:1 "12" with "2"; replace 6:1 "13" with "3"`,
  ]
  expect last_runs(source, batches[..2]).count("row.place") == 3
}

test "a value that fell behind its row's number is current when it comes to be shown" {
  source = `
    input selected: text = ""
    list jobs { due: number = 10 }
    screen {
      for n, j in jobs order by j.due {
        let wait = (n - 1) * 15
        "{j.id}"
        if j.id == selected { "  waits {wait} min" }
      }
    }
    `
  expect replay(source, [
    "add jobs a; add jobs b; add jobs c",
    "jobs[c].due = 5",
    `selected = "b"`,
    `remove jobs c; selected = "a"`,
  ])
    == [
      "",
      `insert 1 "a"; insert 2 "b"; insert 3 "c"`,
      "move 3 to 1",
      `insert 4 "  waits 30 min"`,
      `delete 1; insert 2 "  waits 0 min"; delete 4`,
    ]
}
