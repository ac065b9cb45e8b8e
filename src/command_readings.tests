// How the commands take their readings: faults, line endings, feeds that die and long numbers.

import random
import server/scenarios { CommandResult, run_command, write_file }
import ./main { alarms, printed, with_tool }
import ./model
import ./picking { pick }
import ./random_screens

fn cut_off(file: Str, line: Int) -> Text {
  "{file}:{line}:1: this line has no line break, so it may have been cut off\n"
}

test "a faulty batch stops the replay, and none of it is shown" with scenarios {
  with_tool(() => {
    write_file("log", "level = 51\n\nlevel = 52\nlevel = high\n\nlevel = 53\n")
    refusal = "log:4:9: expected a number, quoted text, true, false or ?\n"
    good = run_command("replay tank -", input: "level = 51\n").stdout
    expect run_command("replay tank log")
      == CommandResult { exit_code: 1, stdout: good, stderr: refusal }
    expect run_command("render tank log") == CommandResult { exit_code: 1, stderr: refusal }

    write_file("log", [u8('l'), 0xff, '\n'])
    expect run_command("render tank log")
      == CommandResult { exit_code: 1, stderr: "log:1:1: this line isn't UTF-8\n" }
    write_file("log", "# °".bytes[..3])
    expect run_command("render tank log")
      == CommandResult { exit_code: 1, stderr: cut_off("log", 1) }
    expect run_command("replay tank absent")
      == CommandResult { exit_code: 2, stderr: "screens: absent: no such file or folder\n" }
  })
}

test "a late reading for a machine that was removed ends the replay" with scenarios {
  with_tool(() => {
    write_file("alarms", alarms)
    readings = `
      add ovens a
      add ovens b

      remove ovens a

      ovens[b].temp = 95
      ovens[a].temp = 70

      ovens[b].temp = 99
      `
    replayed = run_command("replay alarms -", input: "{readings}\n")
    expect replayed.exit_code == 1 and replayed.stderr.starts_with("-:7:7: ")
    expect replayed.stdout
      == printed(`
        batch 0
          insert 1 "ALARMS"
          insert 2 "No alarms"
        batch 1
        batch 2
        `).stdout
  })
}

// Each has the column at which it goes wrong.
const faulty_readings: List<(Text, Int)> = [
  ("x = true", 5),
  ("x = 1 2", 7),
  ("y = 999999999999.9999995", 5),
  ("y = 1e3", 5),
  ("y = -1000000000000", 6),
  (`tag = "°C`, 10),
  ("z = 1", 1),
  ("add list2 a", 5),
  ("remove list0 e", 14),
  ("list1[e].on = true", 7),
]

test "the commands show the model's screen, and nothing of a faulty batch after it" (seed: u64)
    with scenarios {
  set_time_limit(120s)
  var rng = random.new(seed), plant = model.Plant {}, good = ""
  design = random_screens.design(edit rng)
  for _ in 0..6 {
    for _ in 0..4 { good.add("{random_screens.reading(edit rng, edit plant)}\n") }
    good.add("\n")
  }

  screen = design.render(plant).map(line => line.text)
  var bad = copy good
  for _ in 0..rng.below(4) { bad.add("{random_screens.reading(edit rng, edit plant)}\n") }
  (fault, column) = pick(edit rng, faulty_readings)
  place = "bad:{bad.count("\n") + 1}:{column}: "
  bad.add("{fault}\n{if rng.chance(0.5) { "\nx = 9\n" } else { "" }}")

  with_tool(() => {
    for (name, text) in [("screen", design.source()), ("good", good), ("bad", bad)] {
      write_file(name, text)
    }

    expect run_command("render screen good")
      == CommandResult { stdout: screen.map(line => "{line}\n").join("") }
    replayed = run_command("replay screen good --screen").stdout
    (_, some(last_batch)) = replayed.cut_text("batch 6\n") else panic("a batch is missing")
    expect last_batch.lines().filter(line => line.starts_with("  |")).map(line => "{line[3..]}")
      == screen

    refused = run_command("replay screen bad --screen")
    expect refused.exit_code == 1 and refused.stdout == replayed
    expect refused.stderr.starts_with(place)
    expect run_command("render screen bad")
      == CommandResult { exit_code: 1, stderr: refused.stderr }
  })
}

test "a comment doesn't swallow the lines after a bare carriage return" with scenarios {
  with_tool(() => {
    write_file("log", "# Monday\rlevel = 15\r\n")
    expect run_command("render tank log")
      == CommandResult { exit_code: 1, stderr: "log:1:9: a line has to end with LF or CR LF\n" }
    write_file("log", "# Monday\rlevel = 15\r")
    expect run_command("render tank log")
      == CommandResult { exit_code: 1, stderr: cut_off("log", 1) }

    write_file("mixed", "screen \{\n\"TANK\" # the title\r\"ALARM\"\n}")
    expect run_command("render mixed -", input: "") == printed("TANK\nALARM")
  })
}

test "a byte-order mark isn't a line, or a part of the first" with scenarios {
  with_tool(() => {
    for empty in [""[..], "\u{feff}"] {
      expect run_command("render tank -", input: empty) == printed("TANK 7\nLevel  50% ok")
    }

    expect run_command("render tank -", input: "\u{feff}level = 15\n")
      == printed("TANK 7\nLevel  15% LOW")
    expect run_command("render tank -", input: "\u{feff}level = 15")
      == CommandResult { exit_code: 1, stderr: cut_off("-", 1) }
  })
}

// Gives each line one of the endings, and some of them a comment.
fn with_comments(text: Str, endings: [Str], edit rng: random.Rng) -> Text {
  var noted = ""
  for line in text.lines() {
    comment = if rng.chance(0.5) { " # a note" } else { "" }
    noted.add("{line}{comment}{pick(edit rng, endings)}")
  }

  noted
}

test "no comment or line ending loses a line of a screen, or a reading" (seed: u64) with scenarios {
  set_time_limit(120s)
  var rng = random.new(seed), plant = model.Plant {}
  design = random_screens.design(edit rng)
  lines = List.filled_by(4, _ => random_screens.reading(edit rng, edit plant)).join("\n")
  screen = design.render(plant).map(line => "{line.text}\n").join("")
  source = with_comments(design.source(), ["\n", "\r\n", "\r"], edit rng)
  log = with_comments(lines, ["\n", "\n", "\r\n", "\r\n", "\r"], edit rng)

  with_tool(() => {
    write_file("screen", source)
    rendered = run_command("render screen -", input: log)
    whole_lines = log[..log.find_last('\n') else 0]
    if whole_lines.trim_end().replace("\r\n", "\n").has('\r') {
      expect rendered.exit_code == 1 and rendered.stdout == ""
      expect rendered.stderr.ends_with("a line has to end with LF or CR LF\n")
    } else if log.ends_with("\r") {
      expect rendered == CommandResult { exit_code: 1, stderr: cut_off("-", log.count("\n") + 1) }
    } else {
      expect rendered == CommandResult { stdout: screen }
    }
  })
}

const pump = `
  input level: number = 100
  input pump: bool = false
  screen {
    "Level {level}"
    if level < 20 { "LOW LEVEL" }
    "Pump {pump}"
  }
  `

test "a line that's cut off is refused, and so is the rest of its batch" with scenarios {
  with_tool(() => {
    write_file("pump", pump)
    ended = printed(`
      batch 0
        insert 1 "Level 100"
        insert 2 "Pump false"
      batch 1
        replace 1:7 "100" with "120"
      `).stdout
    for rest in ["level = 12"[..], "# the level follo", "  ", "\r", "level = 125\r"] {
      for ending in ["\n"[..], "\r\n"] {
        log = "level = 120\n\npump = true\n".replace("\n", ending) + rest
        expect run_command("replay pump -", input: log)
          == CommandResult { exit_code: 1, stdout: ended, stderr: cut_off("-", 4) }
      }
    }

    expect run_command("replay pump -", input: "level = 120\n\npump = true\nlevel = 125\r\n")
      == printed(
        ended + `
          batch 2
            replace 1:7 "120" with "125"
            replace 2:6 "false" with "true"
          `
      )
  })
}

test "a removal that's cut off doesn't take another machine" with scenarios {
  with_tool(() => {
    write_file("ovens", `list ovens { temp: number = 0 } screen { for o in ovens { "{o.id}" } }`)
    write_file("day", "add ovens a1\nadd ovens a12\n\nremove ovens a1")
    expect run_command("render ovens day")
      == CommandResult { exit_code: 1, stderr: cut_off("day", 4) }
  })
}

// Returns a log of random batches, and the plant as it is after each number of lines.
fn random_log(edit rng: random.Rng) -> (List<u8>, List<model.Plant>) {
  var log = "", plant = model.Plant {}, plants: List<model.Plant> = [model.Plant {}]
  for _ in 0..12 {
    line: Text = match rng.below(8) {
      0 | 1 => " ".repeat(rng.below(3))
      2 => "# 20 °C"
      else => random_screens.reading(edit rng, edit plant)
    }

    log.add(line + if rng.chance(0.5) { "\n" } else { "\r\n" })
    plants.push(plant)
  }

  (log.into_bytes(), plants)
}

test "wherever the readings are cut, only their whole lines reach the screen" (seed: u64)
    with scenarios {
  set_time_limit(120s)
  var rng = random.new(seed)
  design = random_screens.formulas(edit rng)
  (log, plants) = random_log(edit rng)
  cuts = List.filled_by(6, _ => rng.below(log.size + 1))

  with_tool(() => {
    write_file("screen", design.source())
    for cut in cuts {
      arrived = log[..cut]
      write_file("log", arrived)
      lines = arrived.split('\n').list()
      whole = lines[..lines.size - 1]
      if lines[whole.size].is_empty() {
        screen = design.render(plants[whole.size]).map(line => "{line.text}\n").join("")
        expect run_command("render screen log") == CommandResult { stdout: screen }
        continue
      }

      // The batches that had ended are those above the last blank line.
      ended = whole[..whole.find_last_where(line => line.trim().is_empty()) else 0]
      listed = run_command("replay screen -", input: ended.flat_map(line => concat([line, "\n"])))
      expect listed.exit_code == 0
      for file in ["log"[..], "-"] {
        refused = CommandResult { exit_code: 1, stderr: cut_off(file, lines.size) }
        expect run_command("render screen {file}", input: arrived) == refused
        expect run_command("replay screen {file}", input: arrived)
          == CommandResult { ..refused, stdout: listed.stdout }
      }
    }
  })
}

test "a reading with many decimal places doesn't end a replay" with scenarios {
  with_tool(() => {
    write_file(
      "ovens",
      `
        list ovens { temp: number = 20 }
        screen { for o in ovens where o.temp > 80 { "! {o.id} {o.temp}" } else { "No alarms" } }
        `,
    )
    readings = ["95.1234567"[..], "99", "80.0000004"].map(temp => "\novens[a].temp = {temp}\n")
    expect run_command("replay ovens -", input: "add ovens a\n" + readings.join("")) == printed(`
      batch 0
        insert 1 "No alarms"
      batch 1
      batch 2
        insert 1 "! a 95.123457"
        delete 2
      batch 3
        replace 1:5 "95.123457" with "99"
      batch 4
        delete 1
        insert 1 "No alarms"
      `)
  })
}

test "a reading is rounded once, and refused only if it's then too large" with scenarios {
  with_tool(() => {
    write_file("x", `input x: number = 1 screen { "{x}" }`)
    readings = [
      "21.700000762939453"[..],
      "21.7000005",
      "-0.000000499999999999999999999999999999999999999",
      "-2.0000005",
      "9.9999995",
      "999999999999.9999994",
      "999999999999.9999995",
    ].map(x => "x = {x}\n")
    replayed = run_command("replay x -", input: readings.join("\n"))
    expect replayed.exit_code == 1 and replayed.stderr.starts_with("-:13:5: ")
    expect replayed.stdout
      == printed(`
        batch 0
          insert 1 "1"
        batch 1
          replace 1:1 "1" with "21.700001"
        batch 2
        batch 3
          replace 1:1 "21.700001" with "0"
        batch 4
          replace 1:1 "0" with "-2.000001"
        batch 5
          replace 1:1 "-2.000001" with "10"
        batch 6
          replace 1:1 "10" with "999999999999.999999"
        `).stdout
  })
}
