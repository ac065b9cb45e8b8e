// These tests run the real main on a simulated machine.
import server/scenarios { CommandResult, run_command, write_file }

const tank = `
  input level: number = 50  # percent
  let low = level < 20
  screen {
    "TANK {3 + 4}"
    "Level {level:3}% {if low then "LOW" else "ok"}"
  }
  `

fn with_tool(scene: fn()) {
  files: [(Str, [u8])] = [("tank", tank)]
  scenarios.run(main, autostart: false, files: files, scene)
}

fn printed(lines: Str) -> CommandResult { CommandResult { stdout: "{lines}\n" } }

test "compile prints the routines" with scenarios {
  with_tool(() => {
    expect run_command("compile tank") == printed(`
      readings
        level  -> mark #0 #1

      routine 0
        fixed
          "TANK 7"
          "Level {#1}% {#2}"
        update
          #0 low = level < 20  -> mark #2
          #1 write {level:3}
          #2 write {if low#0 then "LOW" else "ok"}
      `)
  })
}

test "a faulty screen or command line is refused" with scenarios {
  with_tool(() => {
    write_file("typo", "\u{feff}screen \{\r\n  \"°C \{levle}\"\r\n}")
    expect run_command("compile typo")
      == CommandResult { exit_code: 1, stderr: "typo:2:8: nothing is called `levle`\n" }
    expect run_command("compile absent")
      == CommandResult { exit_code: 2, stderr: "screens: absent: no such file or folder\n" }
    expect run_command("compile").exit_code == 2
    expect run_command("--help").exit_code == 0
  })
}
