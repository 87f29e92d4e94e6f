// The visframes command: its arguments, files and streams, and the exit codes of their failures.
import cli
import io
import system
import ./clips { Frame }
import ./commands { Input, Outcome }
import ./drawing
import ./sheets
import ./stretches { Stretch }
import ./syntax { BadText }

// Works out which source frames of an edit reach the screen.
data Options {
  spare: Frame = 8,  // frames to add at each end of what's seen
  during: Stretch?,  // for list and compare: report on these frames of the timeline
  least: Frame?,     // for todo: top up ends with fewer than K spare frames done
  as_done: Bool,     // for todo: print the new work as lines for the sheet
  command: Command,
}
  where least is none or command is :todo(_, _), "--least is only for todo",
    not as_done or command is :todo(_, _), "--as-done is only for todo",
    during is none or command is not :todo(_, _), "--during is only for list and compare",
    (least else 0) <= spare, "--least is above --spare",
    not (command is :compare(earlier, later) and are_both_stdin(earlier, later)),
    "only one timeline can come from standard input",
    not (command is :todo(cut, sheet) and are_both_stdin(cut, sheet)),
    "only one file can come from standard input"

type Command =
  | list(timeline: cli.FileOrDash)  // list each shot's frames
  // list new work, and frames no longer needed
  | compare(earlier: cli.FileOrDash, later: cli.FileOrDash)
  // list new work against a sheet of what's filmed and done
  | todo(timeline: cli.FileOrDash, sheet: cli.FileOrDash)

Options is cli.Cli {
  spare as "-s --spare N", during as "--during A-B", least as "--least K", command as "COMMAND"
}

fn are_both_stdin(first: cli.FileOrDash, second: cli.FileOrDash) -> Bool {
  first.file() is none and second.file() is none
}

type BadFile { message: Text }

fn read_file<T: Owned>(file: cli.FileOrDash, parse: fn(Str) -> T fails BadText) -> Input<T> {
  bytes = io.reader_or_stdin(file.path()).read_all()
  text = bytes.utf8() else fail BadFile { message: "{file.text()}: this isn't UTF-8 text" }
  contents = parse(text) catch e {
    fail BadFile { message: "{file.text()}:{e.line}:{e.column}: {e.message}" }
  }

  Input { name: file.text(), contents }
}

// Files are read in the command line's order, so a mistake in the first is the one that's reported.
fn run(options: Options) -> Outcome {
  match options.command {
    :list(file) => commands.run_list(read_file(file, drawing.read), options.spare, options.during)
    :compare(earlier_file, later_file) => {
      earlier = read_file(earlier_file, drawing.read)
      later = read_file(later_file, drawing.read)
      commands.run_compare(earlier, later, options.spare, options.during)
    }
    :todo(timeline_file, sheet_file) => {
      cut = read_file(timeline_file, drawing.read)
      sheet = read_file(sheet_file, sheets.read)
      commands.run_todo(cut, sheet, options.spare, options.least else 0, options.as_done)
    }
  }
}

fn main() -> u8 {
  options = cli.read<Options>("visframes") catch e { return cli.report(e) }
  outcome = run(options) catch e {
    return match e {
      BadFile(bad) => io.report(1, "visframes: {system.unquoted_line(bad.message)}")
      io.Error(reason) => io.report(2, "visframes: {reason}")
    }
  }

  io.with_stdout(add => add(outcome.output)) catch e {
    return io.report(3, "visframes: the output is incomplete: {e}")
  }

  // These come last, so that a run whose report was lost prints no warning.
  for message in outcome.messages { Log.line(message) }
  outcome.exit_code
}
