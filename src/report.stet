// The tables that the command prints.
import unicode
import ./changes { Changes }
import ./frames { FrameSet, Span }
import ./orders { Order }
import ./sheets { Sheet }
import ./shots { ShotFrames }

pub fn listing(seen: ShotFrames, spare: Size) -> Text {
  needed = seen.with_spare(spare)
  var rows = List<List<Text>>()
  for shot in seen.names() {
    rows.push(row(shot, "seen", seen.by_shot[shot]))
    rows.push(row(shot, "needed", needed.by_shot[shot]))
  }

  totals = "{seen.count().with_noun("frame")} seen, {needed.count().with_commas()} needed"
  "{table_of(rows)}\n{totals} with {spare} spare at each end.\n"
}

pub fn comparison(changes: Changes) -> Text { work_table(change_rows(changes), changes) }

pub fn work_order(order: Order) -> Text {
  rows = change_rows(order.changes) + status_rows("unfilmed", order.unfilmed)
  work = work_table(rows, order.changes)
  if order.has_unfilmed_frames() { "{work}{unfilmed_line(order)}\n" } else { work }
}

// Writes what to add to the end of the sheet once the new work is finished.
pub fn done_lines(order: Order, sheet: Sheet) -> Text {
  var lines = ""
  work = order.changes.new_work
  for shot in work.names_with_frames() {
    lines.add("done {shot} {frame_list(work.by_shot[shot])}\n")
  }

  if sheet.ends_mid_line and not lines.is_empty() { "\n{lines}" } else { lines }
}

pub fn unfilmed_line(order: Order) -> Text {
  "{order.unfilmed.count().with_noun("frame")} seen but never filmed."
}

fn change_rows(changes: Changes) -> List<List<Text>> {
  status_rows("new", changes.new_work)
    + status_rows("new+seen", changes.new_and_seen)
    + status_rows("unneeded", changes.unneeded)
}

fn status_rows(status: Str, shots: ShotFrames) -> List<List<Text>> {
  shots.map_with_frames((shot, set) => row(shot, status, set))
}

fn work_table(take rows: List<List<Text>>, changes: Changes) -> Text {
  if rows.is_empty() { return "No new work, and every frame is still needed.\n" }

  rows.sort_by(cells => cells[0][..])  // It's stable, so a shot's rows keep their order.
  new_work = changes.new_work.count().with_noun("frame")
  seen = changes.new_and_seen.count().with_commas()
  unneeded = changes.unneeded.count().with_commas()
  "{table_of(rows)}\n{new_work} of new work ({seen} seen), {unneeded} no longer needed.\n"
}

fn row(shot: Str, status: Str, set: FrameSet) -> List<Text> {
  [shot, status, "{set.count()}", frame_list(set)]
}

// The frames come last, so that one long list doesn't widen every row.
fn table_of(rows: [List<Text>]) -> Text {
  heading: List<List<Text>> = [["shot", "status", "count", "frames"]]
  unicode.format_table(heading + rows, [:left, :left, :right, :left])
}

// Writes frames as render tools do, with both ends included: 1-5,9,20-26x2.
fn frame_list(set: FrameSet) -> Text {
  if set.is_empty() { return "none" }

  var text = "", at = 0
  while set.runs.get(at) is some(run) {
    if at > 0 { text.push(',') }
    series = evenly_spaced(set.runs[at..])
    if series.size >= 3 {
      text.add("{run.start}-{series[series.size - 1].start}x{series[1].start - run.start}")
      at += series.size
    } else {
      text.add(if run.size() == 1 { "{run.start}" } else { "{run.start}-{run.end - 1}" })
      at += 1
    }
  }

  text
}

// Returns the runs at the front that are single frames, each the same step from the one before.
fn evenly_spaced(runs: [Span]) -> [Span] {
  for at, run in runs {
    is_in_step = at < 2 or run.start - runs[at - 1].start == runs[1].start - runs[0].start
    if run.size() > 1 or not is_in_step { return runs[..at] }
  }

  runs
}
