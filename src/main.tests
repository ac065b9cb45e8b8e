// The commands and their options. These tests run the real main on a simulated machine.

import server/scenarios { CommandResult, run_command, write_file }

const tank = `
  input level: number = 50  # percent
  let low = level < 20
  screen {
    "TANK {3 + 4}"
    "Level {level:3}% {if low then "LOW" else "ok"}"
  }
  `

const gauges = `
  input level: number = 50
  input details: bool = true
  let space = full - litres
  let litres = level * 4
  let full = 2 * 200
  panel gauge(label: text, value: number) { "{label:<7}{value:4} of {full}" }
  screen {
    gauge("Tank", litres)
    if details { gauge("Space", space) }
  }
  `

pub const alarms = `
  list ovens { temp: number = 60 }
  screen {
    "ALARMS"
    for o in ovens where o.temp > 80 { "! {o.id}" } else { "No alarms" }
  }
  `

// Runs a scene on a machine that has the tool, and the screen above in a file called tank.
pub fn with_tool(scene: fn()) {
  files: [(Str, [u8])] = [("tank", tank)]
  scenarios.run(main, autostart: false, files: files, scene)
}

pub fn printed(lines: Str) -> CommandResult { CommandResult { stdout: "{lines}\n" } }

test "compile prints the routines" with scenarios {
  with_tool(() => {
    expect run_command("compile tank") == printed(`
      readings
        level  -> mark #0 #1

      routine 0
        fixed
          "TANK 7"
          "Level {#1}% {#2}"
        update
          #0 low = level < 20  -> mark #2
          #1 write {level:3}
          #2 write {if low#0 then "LOW" else "ok"}
      `)
  })
}

test "compile lists derived values after their inputs, and a panel at each use" with scenarios {
  with_tool(() => {
    write_file("gauges", gauges)
    expect run_command("compile gauges") == printed(`
      readings
        level  -> mark #0
        details  -> mark #3

      routine 0
        fixed
          "Tank   {#2} of 400"
          section #3
        update
          #0 litres = level * 4  -> mark #1 #2
          #1 space = 400 - litres#0  -> mark #4
          #2 write {litres#0:4}
          #3 show routine 1 if details

      routine 1
        fixed
          "Space  {#4} of 400"
        update
          #4 write {space#1:4}
      `)
  })
}

test "a faulty screen or command line is refused" with scenarios {
  with_tool(() => {
    write_file("typo", "\u{feff}screen \{\r\n  \"°C \{levle}\"\r\n}")
    expect run_command("compile typo")
      == CommandResult { exit_code: 1, stderr: "typo:2:8: nothing is called `levle`\n" }
    expect run_command("compile absent")
      == CommandResult { exit_code: 2, stderr: "screens: absent: no such file or folder\n" }
    expect run_command("compile").exit_code == 2
    expect run_command("--help").exit_code == 0
  })
}

test "readings that can't be opened are refused before the first drawing" with scenarios {
  with_tool(() => {
    write_file("alarms", alarms)
    expect run_command("replay alarms absent.readings") == CommandResult {
      exit_code: 2,
      stderr: "screens: absent.readings: no such file or folder\n",
    }
  })
}

test "replay lists the edits of each batch" with scenarios {
  with_tool(() => {
    write_file(
      "log",
      "# Monday\n\nlevel = 15\n# noise\nlevel = 16\r\n \r\n\nlevel = 16\n\nlevel = 17\n",
    )
    expect run_command("replay tank log") == printed(`
      batch 0
        insert 1 "TANK 7"
        insert 2 "Level  50% ok"
      batch 1
        replace 2:7 " 50" with " 16"
        replace 2:12 "ok" with "LOW"
      batch 2
      batch 3
        replace 2:7 " 16" with " 17"
      `)
    expect run_command("render tank log") == printed("TANK 7\nLevel  17% LOW")
  })
}

test "--screen shows what the edits leave" with scenarios {
  with_tool(() => {
    expect run_command("replay tank - --screen", input: "level = ?\n") == printed(`
      batch 0
        insert 1 "TANK 7"
        insert 2 "Level  50% ok"
        |TANK 7
        |Level  50% ok
      batch 1
        replace 2:7 " 50" with "  ?"
        replace 2:12 "ok" with "?"
        |TANK 7
        |Level   ?% ?
      `)
  })
}

test "--screen shows neither rows nor `else` while the only alarm's sensor is dead" with scenarios {
  with_tool(() => {
    write_file("alarms", alarms)
    readings = `
      add ovens a
      add ovens b
      ovens[a].temp = 95

      ovens[a].temp = ?

      ovens[a].temp = 80
      `
    expect run_command("replay alarms - --screen", input: "{readings}\n") == printed(`
      batch 0
        insert 1 "ALARMS"
        insert 2 "No alarms"
        |ALARMS
        |No alarms
      batch 1
        insert 2 "! a"
        delete 3
        |ALARMS
        |! a
      batch 2
        delete 2
        |ALARMS
      batch 3
        insert 2 "No alarms"
        |ALARMS
        |No alarms
      `)
  })
}

test "--trace lists the steps that run" with scenarios {
  with_tool(() => {
    write_file("ovens", `list ovens { heat: number } screen { for o in ovens { "{o.heat:.0}" } }`)
    readings = "add ovens a\novens[a].heat = 1\n\novens[a].heat = 1.1\n"
    expect run_command("replay ovens - --trace", input: readings) == printed(`
      batch 0
        run #0 show routine 1 for o in ovens
      batch 1
        run #0 show routine 1 for o in ovens
        run [a] #1 write {o.heat:.0}
        insert 1 "1"
      batch 2
        run [a] #1 write {o.heat:.0}
      `)
  })
}

test "--trace lists no step for a hidden section, or for a batch that changes nothing"
    with scenarios {
  with_tool(() => {
    write_file("gauges", gauges)
    readings = `
      level = 10
      details = false
      level = 60

      level = 1
      level = 60

      details = true
      `
    expect run_command("replay gauges - --trace", input: "{readings}\n") == printed(`
      batch 0
        run #0 litres = level * 4
        run #1 space = 400 - litres#0
        run #2 write {litres#0:4}
        run #3 show routine 1 if details
        run #4 write {space#1:4}
        insert 1 "Tank    200 of 400"
        insert 2 "Space   200 of 400"
      batch 1
        run #0 litres = level * 4
        run #1 space = 400 - litres#0
        run #2 write {litres#0:4}
        run #3 show routine 1 if details
        replace 1:8 " 200" with " 240"
        delete 2
      batch 2
      batch 3
        run #3 show routine 1 if details
        run #4 write {space#1:4}
        insert 2 "Space   160 of 400"
      `)
  })
}

test "--trace lists an ordered list's steps, and --screen makes its moves" with scenarios {
  with_tool(() => {
    write_file(
      "ovens",
      `
        list ovens { temp: number = 0 }
        screen { for n, o in ovens order by o.temp descending first 2 { "{n} {o.id}" "--" } }
        `,
    )
    readings = "add ovens a\nadd ovens b\nadd ovens c\n\novens[b].temp = 1\n"
    replayed = run_command("replay ovens - --trace --screen", input: readings).stdout
    expect replayed.cut_text("batch 2\n").1
      == `
        run [b] #1 rank by o.temp descending
        run #2 show routine 2 for n, o in ovens in the order of #1, first 2
        run [a] #3 write {n#2}
        run [b] #3 write {n#2}
        move 3-4 to 1
        replace 1:1 "2" with "1"
        replace 3:1 "1" with "2"
        |1 b
        |--
        |2 a
        |--
        `.lines()
        .map(line => "  {line}\n")
        .join("")
  })
}

test "compile and --trace list the steps of a list's `else`, and --screen shows it" with scenarios {
  with_tool(() => {
    write_file(
      "ovens",
      `
        list ovens { on: bool = true }
        screen { for o in ovens where o.on { "{o.id}" } else { "All off" } }
        `,
    )
    expect listing.steps_in(run_command("compile ovens").stdout) == `
      #0 show routine 1 for o in ovens
      #3 gather routine 3 for o in ovens  -> mark #5
      #5 any of #4  -> mark #6
      #6 show routine 4 if (not #5)
      #1 show routine 2 if o.on
      #2 write {o.id}
      #4 contribute o.on  -> mark #5
      `

    readings = "add ovens a\n\novens[a].on = false\n"
    replayed = run_command("replay ovens - --trace --screen", input: readings).stdout
    expect replayed.cut_text("batch 2\n").1
      == `
        run [a] #1 show routine 2 if o.on
        run [a] #4 contribute o.on
        run #5 any of #4
        run #6 show routine 4 if (not #5)
        delete 1
        insert 1 "All off"
        |All off
        `.lines()
        .map(line => "  {line}\n")
        .join("")
  })
}

const readme: [u8] = embed "../README.md"
const ovens: [u8] = embed "../examples/ovens.screen"
const ovens_readings: [u8] = embed "../examples/ovens.readings"

// Whether the text is the whole of one of README.md's indented blocks.
fn is_in_readme(text: Str) -> Bool {
  block = text.lines().map(line => if line.is_empty() { "" } else { "    {line}" }).join("\n")
  readme.contains("\n\n{block}\n\n")
}

test "README.md's first example runs as it's shown" with scenarios {
  (screen, log) = ("examples/ovens.screen", "examples/ovens.readings")
  files: [(Str, [u8])] = [(screen, ovens), (log, ovens_readings)]
  for (_, content) in files { expect is_in_readme(content.utf8_lossy()) }
  scenarios.run(main, autostart: false, files: files, () => {
    for command in ["replay {screen} {log}", "render {screen} {log}", "compile {screen}"] {
      expect is_in_readme("$ tmp/screens {command}\n{run_command(command).stdout}")
    }
  })
}

const bottling: [u8] = embed "../examples/bottling.screen"
const bottling_readings: [u8] = embed "../examples/bottling.readings"

test "the bottling example ends with the same screen, whether edited or drawn afresh"
    with scenarios {
  files: [(Str, [u8])] = [("screen", bottling), ("readings", bottling_readings)]
  scenarios.run(main, autostart: false, files: files, () => {
    screen = `
      BOTTLING LINE 2, early shift
      Tank       80.0 %
      Output      5.0 bottles/s
      Fillers: 1 of 1 running
        north running   66.0 °C
      Hottest    66.0 °C
      `
    expect run_command("render screen readings") == printed(screen)
    edited = screen.lines().map(line => "  |{line}\n").join("")
    expect run_command("replay screen readings --screen --trace").stdout.ends_with(edited)
    expect run_command("compile screen").stdout.contains("#5 gauge.value = output#2 / 60")
  })
}
