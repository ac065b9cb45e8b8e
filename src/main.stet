// The `screens` command. It exits with 1 for a mistake in a screen or a reading, and with 2 for a
// wrong command line or a file that can't be read.

import cli
import io
import scan
import ./compile
import ./listing
import ./program { Program }

// Compiles operator screens into update routines, and replays readings through them.
data Options { command: Command }

type Command =
  | compile(screen: cli.File)  // print the fixed content and the update routines

Options is cli.Cli { command as "COMMAND" }

// A mistake, and where it is in one of the user's files.
data Refusal { file: Text, line: Int, column: Int, message: Text }

fn main() -> u8 {
  options = cli.read<Options>("screens") catch e { return cli.report(e) }
  run(options.command) catch e {
    return match e {
      Refusal(refusal) => {
        io.print_error("{refusal.file}:{refusal.line}:{refusal.column}: {refusal.message}")
        1
      }
      io.Error(cause) => {
        io.print_error("screens: {cause.unquoted()}")
        2
      }
    }
  }

  0
}

fn run(command: Command) {
  match command {
    :compile(screen) => Console.print(listing.text_of(compile_file(screen)))
  }
}

fn compile_file(file: cli.File) -> Program {
  text = io.read_text(file.path()).trim_prefix("\u{feff}")
  compile.compile(text) catch mistake {
    place = scan.position(text, mistake.at)
    fail Refusal {
      file: "{file}",
      line: place.line,
      column: place.column,
      message: mistake.message,
    }
  }
}
