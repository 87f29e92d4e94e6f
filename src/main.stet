// The visframes command: its arguments, files and exit codes.
import cli
import io
import system
import ./changes
import ./clips { Frame }
import ./drawing
import ./report
import ./timeline { Timeline }

// Works out which source frames of an edit reach the screen.
data Options {
  spare: Frame = 8,  // frames to add at each end of what's seen
  command: Command,
}

type Command =
  | list(timeline: cli.FileOrDash)  // list each shot's frames
  // list new work, and frames no longer needed
  | compare(earlier: cli.FileOrDash, later: cli.FileOrDash)

Options is cli.Cli { spare as "-s --spare N", command as "COMMAND" }

fn read_timeline(file: cli.FileOrDash) -> Timeline {
  bytes = io.reader_or_stdin(file.path()).read_all()
  text = bytes.utf8() else fail BadTimeline { message: "{file.text()}: this isn't UTF-8 text" }
  drawing.read(text) catch e {
    fail BadTimeline { message: "{file.text()}:{e.line}:{e.column}: {e.message}" }
  }
}

type BadTimeline { message: Text }

fn run(options: Options) -> Text {
  match options.command {
    :list(file) => report.listing(read_timeline(file).seen(), options.spare)
    :compare(earlier, later) => report.comparison(
      changes.compare(read_timeline(earlier), read_timeline(later), options.spare)
    )
  }
}

fn main() -> u8 {
  options = cli.read<Options>("visframes") catch e { return cli.report(e) }
  if options.command is :compare(earlier, later)
      and earlier.file() is none
      and later.file() is none {
    return cli.report(cli.invalid("visframes", "only one timeline can come from standard input"))
  }

  output = run(options) catch e {
    return match e {
      BadTimeline(bad) => io.report(1, "visframes: {system.unquoted_line(bad.message)}")
      io.Error(reason) => io.report(2, "visframes: {reason}")
    }
  }

  io.with_stdout(add => add(output)) catch e {
    return io.report(3, "visframes: the output is incomplete: {e}")
  }

  0
}
