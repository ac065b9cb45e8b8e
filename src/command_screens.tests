// What the commands make of screens: first those that they show, and then those that they refuse.

import server/scenarios { CommandResult, run_command, write_file }
import ./main { printed, with_tool }

test "each total has its answer for no machines, good ones and a dead sensor" with scenarios {
  with_tool(() => {
    write_file(
      "totals",
      `
        list empty { t: number }
        list good { t: number = 2 }
        list dead { t: number = 2 }
        screen {
          "empty {count(m in empty)} {sum(m.t for m in empty)} {average(m.t for m in empty)} {min(m.t for m in empty)} {max(m.t for m in empty)} {any(m.t > 1 for m in empty)} {all(m.t > 1 for m in empty)}"
          "good {count(m in good)} {sum(m.t for m in good)} {average(m.t for m in good)} {min(m.t for m in good)} {max(m.t for m in good)} {any(m.t > 1 for m in good)} {all(m.t > 1 for m in good)}"
          "dead {count(m in dead)} {sum(m.t for m in dead)} {average(m.t for m in dead)} {min(m.t for m in dead)} {max(m.t for m in dead)} {any(m.t > 1 for m in dead)} {all(m.t > 1 for m in dead)}"
        }
        `,
    )
    readings = `
      add good a
      add good b
      add good c
      good[c].t = 1
      add dead a
      add dead b
      dead[b].t = ?
      `
    expect run_command("render totals -", input: "{readings}\n") == printed(`
      empty 0 0 ? ? ? false true
      good 3 5 1.666667 1 2 true false
      dead 2 ? ? ? ? true ?
      `)
  })
}

test "quoted text is known once its fields are, and a division by zero is unknown" with scenarios {
  with_tool(() => {
    write_file(
      "code",
      `
        input state: text
        input x: number = 3
        let code = "L2-{state}"
        screen {
          "°{code} {known(code)} {1 / x * 300}"
          if code == "L2-fault" { "ALARM" } else { "OK" }
        }
        `,
    )
    readings = "state = \"on\"\nx = 0\n"
    expect run_command("replay code -", input: readings) == printed(`
      batch 0
        insert 1 "°L2-? false 99.9999"
      batch 1
        replace 1:2 "L2-?" with "L2-on"
        replace 1:8 "false" with "true"
        replace 1:13 "99.9999" with "?"
        insert 2 "OK"
      `)
  })
}

test "a width that begins with 0 pads a number with zeros, and a `?` with spaces" with scenarios {
  with_tool(() => {
    write_file(
      "clock",
      `
        input h: number = 7
        input m: number = 5
        input x: number = -7.25
        let clock = "{h:02}:{m:02}"
        screen {
          "{h:02}:{m:02}"
          "{x:06.1} {m:0.1} {m:10}"
          "at {clock}"
        }
        `,
    )
    readings = "x = -0.04\n\nh = ?\nx = 123456.78\n\nh = 12\nx = ?\n"
    expect run_command("replay clock -", input: readings) == printed(`
      batch 0
        insert 1 "07:05"
        insert 2 "-007.3 5.0          5"
        insert 3 "at 07:05"
      batch 1
        replace 2:1 "-007.3" with "0000.0"
      batch 2
        replace 1:1 "07" with " ?"
        replace 2:1 "0000.0" with "123456.8"
        replace 3:4 "07:05" with " ?:05"
      batch 3
        replace 1:1 " ?" with "12"
        replace 2:1 "123456.8" with "     ?"
        replace 3:4 " ?:05" with "12:05"
      `)
    listed = run_command("compile clock").stdout
    expect listed.contains(`#0 clock = "{h:02}:{m:02}"`) and listed.contains(`#3 write {x:06.1}`)
  })
}

test "keys of every kind put a list in order, with unknown ones first" with scenarios {
  with_tool(() => {
    write_file(
      "ovens",
      `
        list ovens { area: text, temp: number, on: bool = true }
        screen {
          "area, then hottest"
          for o in ovens order by o.area, o.temp descending { "{o.id}" }
          "on first"
          for o in ovens order by o.on descending first 5 { "{o.id}" }
          "label"
          for o in ovens order by "{o.area}{o.temp}" descending first 4 { "{o.id} {o.area}{o.temp}" }
        }
        `,
    )
    readings = `
      add ovens p; ovens[p].area = "a"; ovens[p].temp = 9; ovens[p].on = false
      add ovens q; ovens[q].area = "a"; ovens[q].temp = 10
      add ovens r; ovens[r].area = "Z"; ovens[r].temp = -5
      add ovens s; ovens[s].area = "a"
      add ovens t; ovens[t].temp = 1; ovens[t].on = ?
      add ovens u; ovens[u].area = "a"; ovens[u].temp = 10
      `.replace("; ", "\n")
    screen = "area, then hottest|t|r|s|q|u|p|on first|t|q|r|s|u|label|s a?|t ?1|p a9|q a10"
    expect run_command("render ovens -", input: "{readings}\n")
      == printed(screen.replace("|", "\n"))
  })
}

test "the words of an ordered list are still good names" with scenarios {
  with_tool(() => {
    write_file(
      "words",
      `
        input first: number = 2
        input descending: number = -1
        list order { by: number }
        screen {
          for by in order where by.by > first order by by.by * descending descending first first {
            "{by.id} {by.by}"
          }
        }
        `,
    )
    readings = [("a", 5), ("b", 1), ("c", 4), ("d", 3)]
      .map(((id, by)) => "add order {id}\norder[{id}].by = {by}\n")
      .join("")
    expect run_command("render words -", input: readings) == printed("d 3\nc 4")
  })
}

test "a list's `else` may hold another list, and use a name that the row hides" with scenarios {
  with_tool(() => {
    write_file(
      "ovens",
      `
        input n: number = 7
        list ovens { on: bool = false }
        screen {
          for n, o in ovens where o.on { "{n} {o.id}" } else {
            "None of {n} running"
            for o in ovens { "{o.id} is off" } else { "No ovens" }
          }
        }
        `,
    )
    expect run_command("render ovens -", input: "add ovens a\nadd ovens b\n")
      == printed("None of 7 running\na is off\nb is off")
  })
}

test "a panel's switch decides what its totals count, and hides no mistake" with scenarios {
  with_tool(() => {
    write_file(
      "rows",
      `
        input limit: number = 70
        list ovens { temp: number = 60, limit: number = 50 }
        panel row(o in ovens, own: bool) {
          "{o.id} {count(p in ovens where p.temp > (if own then o.limit else limit))} {
            count(p in ovens where p.temp > o.temp or not own)
          }"
        }
        screen {
          for o in ovens { row(o, false) }
          for o in ovens { row(o, true) }
        }
        `,
    )
    readings = "add ovens a\nadd ovens b\nadd ovens c\n\n"
      + "ovens[b].temp = 75\novens[c].temp = ?\novens[a].limit = 65\n\n"
      + "limit = 55\novens[c].temp = 52\n"
    expect run_command("render rows -", input: readings)
      == printed("a 2 3\nb 2 3\nc 2 3\na 1 1\nb 3 0\nc 3 2")

    write_file(
      "slip",
      `
        list ovens { temp: number }
        screen {
          for o in ovens { "{count(p in ovens where false and p.temp > o.heat)}" }
        }
        `,
    )
    expect run_command("compile slip")
      == CommandResult { exit_code: 1, stderr: "slip:3:66: `ovens` has no field called `heat`\n" }
  })
}

test "a screen that gives an operator the wrong kind of value is refused with its place"
    with scenarios {
  with_tool(() => {
    write_file(
      "flow",
      `
        input flow: number = 0
        input level: number = 0
        screen { if flow and level { "running" } else { "stopped" } }
        `,
    )
    expect run_command("render flow -")
      == CommandResult { exit_code: 1, stderr: "flow:3:13: expected bool, but this is number\n" }

    write_file(
      "bay",
      `
        input area: text = "A"
        input bay: text = "7"
        screen { "Bay {area + bay}" }
        `,
    )
    expect run_command("render bay -")
      == CommandResult { exit_code: 1, stderr: "bay:3:16: expected number, but this is text\n" }
  })
}

test "a width that begins with 0 is refused on text, with its place" with scenarios {
  with_tool(() => {
    write_file(
      "ids",
      `list ovens { temp: number = 0 }` + "\n" + `screen { for o in ovens { "{o.id:04}" } }`,
    )
    expect run_command("compile ids")
      == CommandResult { exit_code: 1, stderr: "ids:2:29: expected number, but this is text\n" }
  })
}

test "a limit that mentions its row is refused with its place" with scenarios {
  with_tool(() => {
    write_file(
      "ovens",
      `
        list ovens { temp: number }
        screen {
          for o in ovens order by o.temp first o.temp { "{o.id}" }
        }
        `,
    )
    expect run_command("replay ovens -", input: "add ovens a\n")
      == CommandResult { exit_code: 1, stderr: "ovens:3:40: nothing is called `o`\n" }
  })
}

test "an `else` that mentions its list's row, or has no braces, is refused with its place"
    with scenarios {
  with_tool(() => {
    write_file(
      "gone",
      `
        list ovens { temp: number = 60 }
        screen {
          for o in ovens { "{o.id}" } else {
            "{o.id} is gone"
          }
        }
        `,
    )
    expect run_command("compile gone")
      == CommandResult { exit_code: 1, stderr: "gone:4:7: nothing is called `o`\n" }

    write_file(
      "quiet",
      `
        input quiet: bool = false
        list ovens { temp: number = 60 }
        screen {
          for o in ovens { "{o.id}" } else if quiet { "No ovens" }
        }
        `,
    )
    expect run_command("compile quiet")
      == CommandResult { exit_code: 1, stderr: "quiet:4:36: expected `\{`\n" }
  })
}

test "forty texts that each quote the one before twice are refused with a place" with scenarios {
  first = each(`input t0: text = "x"`[..], `let t0 = "x"`)
  texts = List.filled_by(40, at => "let t{at + 1} = \"\{t{at}}\{t{at}}\"\n").join("")
  with_tool(() => {
    write_file("s.screen", "{first}\n{texts}screen \{ \"\{t40}\" }\n")
    refused = run_command("render s.screen -")
    expect refused.exit_code == 1 and refused.stdout.is_empty()
    expect refused.stderr.starts_with("s.screen:")
  })
}
