// The tables that the command prints.
import unicode
import ./changes { Changes }
import ./frames { FrameSet, Span }
import ./orders { Order }
import ./sheets { Sheet }
import ./shots { ShotFrames }

pub fn listing(seen: ShotFrames, spare: Size) -> Text {
  needed = seen.with_spare(spare)
  var rows = List<List<Text>>()
  for shot in seen.names() {
    rows.push(row(shot, "seen", seen.by_shot[shot]))
    rows.push(row(shot, "needed", needed.by_shot[shot]))
  }

  totals = "{seen.count().with_noun("frame")} seen, {needed.count().with_commas()} needed"
  "{table_of(rows)}\n{totals} with {spare} spare at each end.\n"
}

pub fn comparison(changes: Changes) -> Text { work_table(changes, ShotFrames { by_shot: Map() }) }

pub fn work_order(order: Order) -> Text {
  work = work_table(order.changes, order.unfilmed)
  if order.has_unfilmed_frames() { "{work}{unfilmed_line(order)}\n" } else { work }
}

// Writes what to add to the end of the sheet once the new work is finished.
pub fn done_lines(order: Order, sheet: Sheet) -> Text {
  var lines = ""
  for shot in order.changes.new_work.names() {
    set = order.changes.new_work.by_shot[shot]
    if not set.runs.is_empty() { lines.add("done {shot} {frame_list(set)}\n") }
  }

  if sheet.ends_mid_line and not lines.is_empty() { "\n{lines}" } else { lines }
}

pub fn unfilmed_line(order: Order) -> Text {
  "{order.unfilmed.count().with_noun("frame")} seen but never filmed."
}

// Only a status that has frames gets a row.
fn work_table(changes: Changes, unfilmed: ShotFrames) -> Text {
  var rows = List<List<Text>>()
  add_rows(edit rows, "new", changes.new_work)
  add_rows(edit rows, "new+seen", changes.new_and_seen)
  add_rows(edit rows, "unneeded", changes.unneeded)
  add_rows(edit rows, "unfilmed", unfilmed)
  if rows.is_empty() { return "No new work, and every frame is still needed.\n" }

  rows.sort_by(cells => cells[0][..])  // It's stable, so a shot's rows stay in the order above.
  new_work = changes.new_work.count().with_noun("frame")
  seen = changes.new_and_seen.count().with_commas()
  unneeded = changes.unneeded.count().with_commas()
  "{table_of(rows)}\n{new_work} of new work ({seen} seen), {unneeded} no longer needed.\n"
}

fn add_rows(edit rows: List<List<Text>>, status: Str, shots: ShotFrames) {
  for shot, set in shots.by_shot {
    if not set.runs.is_empty() { rows.push(row(shot, status, set)) }
  }
}

fn row(shot: Str, status: Str, set: FrameSet) -> List<Text> {
  [shot, status, "{set.count()}", frame_list(set)]
}

// The frames come last, so that one long list doesn't widen every row.
fn table_of(rows: [List<Text>]) -> Text {
  heading: List<List<Text>> = [["shot", "status", "count", "frames"]]
  unicode.format_table(heading + rows, [:left, :left, :right, :left])
}

// Writes frames as render tools do, with both ends included: 1-5,9,20-26x2.
fn frame_list(set: FrameSet) -> Text {
  if set.runs.is_empty() { return "none" }

  var text = "", at = 0
  while set.runs.get(at) is some(run) {
    if at > 0 { text.push(',') }
    series = evenly_spaced(set.runs[at..])
    if series.size >= 3 {
      text.add("{run.start}-{series[series.size - 1].start}x{series[1].start - run.start}")
      at += series.size
    } else {
      text.add(if run.size() == 1 { "{run.start}" } else { "{run.start}-{run.end - 1}" })
      at += 1
    }
  }

  text
}

// Returns the runs at the front that are single frames, each the same step from the one before.
fn evenly_spaced(runs: [Span]) -> [Span] {
  for at, run in runs {
    is_in_step = at < 2 or run.start - runs[at - 1].start == runs[1].start - runs[0].start
    if run.size() > 1 or not is_in_step { return runs[..at] }
  }

  runs
}
