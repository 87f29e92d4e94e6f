// The visframes command: its arguments, files and exit codes.
import cli
import io
import system
import ./changes
import ./clips { Frame }
import ./drawing
import ./orders { Order }
import ./report
import ./sheets { Sheet }
import ./stretches { Stretch }
import ./timeline { Timeline }
import ./tokens { BadText }

// Works out which source frames of an edit reach the screen.
data Options {
  spare: Frame = 8,  // frames to add at each end of what's seen
  during: Stretch?,  // for list and compare: report on these frames of the timeline
  least: Frame?,     // for todo: top up ends with fewer than K spare frames done
  as_done: Bool,     // for todo: print the new work as lines for the sheet
  command: Command,
}
  where least is none or command is :todo(_, _), "--least is only for todo",
    not as_done or command is :todo(_, _), "--as-done is only for todo",
    during is none or command is not :todo(_, _), "--during is only for list and compare",
    (least else 0) <= spare, "--least is above --spare",
    not (command is :compare(earlier, later) and are_both_stdin(earlier, later)),
    "only one timeline can come from standard input",
    not (command is :todo(cut, sheet) and are_both_stdin(cut, sheet)),
    "only one file can come from standard input"

type Command =
  | list(timeline: cli.FileOrDash)  // list each shot's frames
  // list new work, and frames no longer needed
  | compare(earlier: cli.FileOrDash, later: cli.FileOrDash)
  // list new work against a sheet of what's filmed and done
  | todo(timeline: cli.FileOrDash, sheet: cli.FileOrDash)

Options is cli.Cli {
  spare as "-s --spare N", during as "--during A-B", least as "--least K", command as "COMMAND"
}

fn are_both_stdin(first: cli.FileOrDash, second: cli.FileOrDash) -> Bool {
  first.file() is none and second.file() is none
}

fn read_file<T: Owned>(file: cli.FileOrDash, parse: fn(Str) -> T fails BadText) -> T {
  bytes = io.reader_or_stdin(file.path()).read_all()
  text = bytes.utf8() else fail BadFile { message: "{file.text()}: this isn't UTF-8 text" }
  parse(text) catch e {
    fail BadFile { message: "{file.text()}:{e.line}:{e.column}: {e.message}" }
  }
}

// A file with nothing in it is valid, but may have been cut short, or come from a pipe that failed.
fn read_timeline(file: cli.FileOrDash, edit warnings: List<Text>) -> Timeline {
  cut = read_file(file, drawing.read)
  if cut.is_empty() { warnings.push("{file.text()} has no clips") }
  cut
}

fn read_sheet(file: cli.FileOrDash, edit warnings: List<Text>) -> Sheet {
  sheet = read_file(file, sheets.read)
  if sheet.is_empty() {
    warnings.push("{file.text()} has no 'filmed' or 'done' lines")
  }

  sheet
}

type BadFile { message: Text }

// `footnote` is a line of the report that goes to standard error, after any warnings.
data Outcome { output: Text, footnote: Text? = none, exit_code: u8 = 0 }

fn run(options: Options, edit warnings: List<Text>) -> Outcome {
  match options.command {
    :list(file) => {
      cut = read_timeline(file, edit warnings)
      seen = match options.during {
        some(stretch) => cut.seen_during(stretch.times())
        none => cut.seen()
      }

      Outcome { output: report.listing(seen, options.spare) }
    }
    :compare(earlier_file, later_file) => {
      earlier = read_timeline(earlier_file, edit warnings)
      later = read_timeline(later_file, edit warnings)
      found = match options.during {
        some(stretch) => changes.compare_during(earlier, later, options.spare, stretch.times())
        none => changes.compare(earlier, later, options.spare)
      }

      Outcome { output: report.comparison(found) }
    }
    :todo(timeline_file, sheet_file) => {
      cut = read_timeline(timeline_file, edit warnings)  // Its mistakes come first.
      sheet = read_sheet(sheet_file, edit warnings)
      order = Order.of(cut, sheet, options.spare, options.least else 0)
      for shot in order.unchecked {
        warnings.push("{shot} has no 'filmed' line, so its new work wasn't checked")
      }

      footnote = report.unfilmed_warning(order)
      exit_code: u8 = if footnote is none { 0 } else { 4 }
      if options.as_done {
        return Outcome { output: report.done_lines(order, sheet), footnote, exit_code }
      }

      Outcome { output: report.work_order(order), exit_code }
    }
  }
}

fn main() -> u8 {
  options = cli.read<Options>("visframes") catch e { return cli.report(e) }
  var warnings = List<Text>()  // They're held back until the report has been written.
  outcome = run(options, edit warnings) catch e {
    return match e {
      BadFile(bad) => io.report(1, "visframes: {system.unquoted_line(bad.message)}")
      io.Error(reason) => io.report(2, "visframes: {reason}")
    }
  }

  io.with_stdout(add => add(outcome.output)) catch e {
    return io.report(3, "visframes: the output is incomplete: {e}")
  }

  for warning in warnings { Log.line("visframes: {system.unquoted_line(warning)}") }
  if outcome.footnote is some(footnote) { io.print_error(footnote) }
  outcome.exit_code
}
