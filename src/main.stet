// The `screens` command. It exits with 1 for a mistake in a screen or a reading, and with 2 for a
// wrong command line or a file that can't be read.

import cli
import io
import scan
import ./compile
import ./listing
import ./program { Program }
import ./readings { Changes, Readings }
import ./station { Update }
import ./syntax { Mistake }

const byte_order_mark = "\u{feff}"

// Compiles operator screens into update routines, and replays readings through them.
data Options { command: Command }

type Command =
  | compile(screen: cli.File)  // print the fixed content and the update routines
  | replay(screen: cli.File, readings: cli.FileOrDash, Replay)  // list each batch's edits
  | render(screen: cli.File, readings: cli.FileOrDash)  // draw the screen afresh after the readings

data Replay {
  screen: Bool,  // also print the edited screen after each batch
  trace: Bool,   // also list the steps that each batch runs
}

Options is cli.Cli { command as "COMMAND" }
Replay is cli.Cli

// A mistake, and where it is in one of the user's files.
data Refusal { file: Text, line: Int, column: Int, message: Text }

fn main() -> u8 {
  options = cli.read<Options>("screens") catch e { return cli.report(e) }
  perform(options.command) catch e {
    return match e {
      Refusal(refusal) => {
        io.print_error("{refusal.file}:{refusal.line}:{refusal.column}: {refusal.message}")
        1
      }
      io.Error(cause) => {
        io.print_error("screens: {cause.unquoted()}")
        2
      }
    }
  }

  0
}

fn perform(command: Command) {
  match command {
    :compile(screen) => Console.print(listing.text_of(compile_file(screen)))
    :replay(screen, file, options) => replay(compile_file(screen), file, options)
    :render(screen, file) => render(compile_file(screen), file)
  }
}

fn replay(compiled: Program, file: cli.FileOrDash, options: Replay) {
  input = io.reader_or_stdin(file.path())
  var latest = Readings.new(compiled.inputs, compiled.lists), report = Report { options }
  (started, first) = station.start(compiled, latest, options.trace)
  var running = started
  report.add_batch(compiled, first)
  each_batch(input, "{file}", edit latest, (now, changes) => {
    report.add_batch(compiled, running.update(compiled, now, changes))
  })
}

fn render(compiled: Program, file: cli.FileOrDash) {
  var latest = Readings.new(compiled.inputs, compiled.lists), screen = List<Text>()
  each_batch(io.reader_or_stdin(file.path()), "{file}", edit latest, (_, _) => {})
  (_, drawing) = station.start(compiled, latest)
  for each in drawing.edits { each.apply(edit screen) }
  for line in screen { Console.print(line) }
}

// What a replay has printed so far. `screen` is kept only if the options ask for it.
type Report { options: Replay, batch: Size = 0, screen: List<Text> = [] }

fn Report.add_batch(edit self, compiled: Program, update: Update) {
  Console.print("batch {@batch}")
  @batch += 1
  for run in update.runs {
    rows = if run.machines.is_empty() { "" } else { "[{run.machines.join(", ")}] " }
    Console.print("  run {rows}{listing.step_text(compiled, run.step)}")
  }

  for each in update.edits { Console.print("  {each.describe()}") }
  if not @options.screen { return }
  for each in update.edits { each.apply(edit @screen) }
  for line in @screen { Console.print("  |{line}") }
}

// Calls `handle` as soon as each batch ends, which is at a blank line or the end of the input.
fn each_batch(
  take input: io.Reader,
  file: Str,
  edit latest: Readings,
  handle: fn(Readings, Changes),
) {
  var is_in_batch = false
  each_whole_line(input, file, (line_number, line) => {
    if line.is_blank() {
      if replace(edit is_in_batch, false) {
        changes = latest.end_batch()
        handle(latest, changes)
      }
    } else {
      {
        refuse_second_line(line)
        if not line.trim_start().starts_with("#") {
          is_in_batch = true
          latest.add_line(line)
        }
      } catch mistake {
        column = scan.position(line, mistake.at).column
        fail Refusal { file, line: line_number, column, message: mistake.message }
      }
    }
  })

  if is_in_batch {
    changes = latest.end_batch()
    handle(latest, changes)
  }
}

// Calls `handle` with each line and its number. Whatever follows the last LF is refused unread,
// since a feed that dies partway through `level = 125` leaves what looks like a good reading.
fn each_whole_line<E>(take input: io.Reader, file: Str, handle: fn(Int, Str) fails E) {
  var number = 0
  loop {
    start = input.position()
    raw = input.read_until('\n') else return
    has_line_break = input.position() > start + raw.size
    bytes = if start == 0 { raw.strip_prefix(byte_order_mark) else raw } else { raw }
    number += 1
    if not has_line_break {
      if bytes.is_empty() { return }
      message = "this line has no line break, so it may have been cut off"
      fail Refusal { file, line: number, column: 1, message }
    }

    line = bytes.utf8()
      else fail Refusal { file, line: number, column: 1, message: "this line isn't UTF-8" }
    handle(number, line.trim_suffix("\r"))
  }
}

// The input isn't split at a bare CR, so a comment before one would hide the readings after it.
fn refuse_second_line(line: Str) {
  indent = line.size - line.trim_start().size
  if line.trim().find('\r') is some(at) {
    fail Mistake { at: indent + at, message: "a line has to end with LF or CR LF" }
  }
}

fn compile_file(file: cli.File) -> Program {
  written = io.read_text(file.path())
  text = written.trim_prefix(byte_order_mark).replace("\r\n", "\n").replace("\r", "\n")
  compile.compile(text) catch mistake {
    place = scan.position(text, mistake.at)
    fail Refusal {
      file: "{file}",
      line: place.line,
      column: place.column,
      message: mistake.message,
    }
  }
}
