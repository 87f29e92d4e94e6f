// What each command prints, warns of and exits with, once its files have been read.
import system
import ./changes
import ./orders { Order }
import ./report
import ./sheets { Sheet }
import ./stretches { Stretch }
import ./timeline { Timeline }

// What a file holds, with the name that the command line gave it.
pub data Input<T> { name: Text, contents: T }

// `messages` are all the lines for standard error, in order.
pub data Outcome { output: Text, messages: List<LogLine>, exit_code: u8 = 0 }

// Each command drops its inputs before it builds a table, which saves about a sixth of the memory
// on a large edit.
pub fn run_list(take cut: Input<Timeline>, spare: Size, during: Stretch?) -> Outcome {
  messages = timeline_warnings(cut)
  seen = match during {
    some(stretch) => cut.contents.seen_during(stretch.times())
    none => cut.contents.seen()
  }

  _ = take cut
  Outcome { output: report.listing(seen, spare), messages }
}

pub fn run_compare(
  take earlier: Input<Timeline>,
  take later: Input<Timeline>,
  spare: Size,
  during: Stretch?,
) -> Outcome {
  messages = timeline_warnings(earlier) + timeline_warnings(later)
  found = match during {
    some(stretch) =>
      changes.compare_during(earlier.contents, later.contents, spare, stretch.times())
    none => changes.compare(earlier.contents, later.contents, spare)
  }

  _ = take earlier
  _ = take later
  Outcome { output: report.comparison(found), messages }
}

pub fn run_todo(
  take cut: Input<Timeline>,
  take sheet: Input<Sheet>,
  spare: Size,
  least: Size,
  as_done: Bool,
) -> Outcome {
  require least <= spare

  order = Order.of(cut.contents, sheet.contents, spare, least)
  var messages = timeline_warnings(cut) + sheet_warnings(sheet) + shot_warnings(order)
  exit_code: u8 = if order.has_unfilmed_frames() { 4 } else { 0 }
  _ = take cut
  if not as_done {
    _ = take sheet
    return Outcome { output: report.work_order(order), messages, exit_code }
  }

  // The line on unfilmed frames is part of the report, but mustn't end up in a sheet.
  if order.has_unfilmed_frames() {
    messages.push(system.unquoted_line(report.unfilmed_line(order)))
  }

  Outcome { output: report.done_lines(order, sheet.contents), messages, exit_code }
}

// A file with nothing in it is valid, but may have been cut short, or come from a pipe that failed.
fn timeline_warnings(cut: Input<Timeline>) -> List<LogLine> {
  if cut.contents.is_empty() { [warning("{cut.name} has no clips")] } else { [] }
}

fn sheet_warnings(sheet: Input<Sheet>) -> List<LogLine> {
  if not sheet.contents.is_empty() { return [] }
  [warning("{sheet.name} has no 'filmed' or 'done' lines")]
}

fn shot_warnings(order: Order) -> List<LogLine> {
  order.unchecked.map(
    shot => warning("{shot} has no 'filmed' line, so its new work wasn't checked")
  )
}

fn warning(message: Str) -> LogLine { "visframes: {system.unquoted_line(message)}" }
