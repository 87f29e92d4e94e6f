// A slow, plain model of todo's rules, which writes a sheet and goes through it a frame at a time.
// It uses none of the program's code.
import ./model { Frames, Shot }

type Pick = Int where 0 <= it <= 11
type Shift = Int where -12 <= it <= 12
type Stride = Int where 1 <= it <= 3

// A range from near the start of a run of seen frames to near the end of one, since that's where
// the rules differ. It may be cut down to one frame.
data Guess { from: Pick, to: Pick, before: Shift, after: Shift }

// Random choices for a sheet. `filmed` has an entry for each shot.
pub data Plan {
  filmed: [Guess?; 3],
  done: List<(Shot, (Guess, Stride), (Guess, Stride)?)>,
  is_filmed_last: Bool,
}

fn Guess.run(self, seen: Frames, shot: Shot, stride: Int) -> Run {
  shown = seen.keys().filter(frame => frame.0 == shot).map(frame => frame.1).sorted()
  starts = shown.filter(frame => not seen.has((shot, frame - 1))) + [1000]
  ends = shown.reversed().filter(frame => not seen.has((shot, frame + 1))) + [1020]
  first = max(starts[@from % starts.size] - @before, 0)
  last = max(ends[@to % ends.size] + @after, first)
  Run { first, last: last - (last - first) % stride, stride }
}

pub fn Plan.draft(self, seen: Frames) -> Draft {
  done = @done.map(((shot, first, second)) => {
    var runs: List<Run> = [first.0.run(seen, shot, first.1)]
    if second is some((guess, stride)) { runs.push(guess.run(seen, shot, stride)) }
    DoneLine { shot, runs }
  })

  filmed = Shot.all.map(shot => @filmed[Int(shot)].map(guess => guess.run(seen, shot, 1)))
  Draft { filmed, done, is_filmed_last: @is_filmed_last }
}

data Run { first: Int, last: Int, stride: Int }

fn Run.text(self) -> Text {
  if @first == @last { return "{@first}" }
  if @stride == 1 { "{@first}-{@last}" } else { "{@first}-{@last}x{@stride}" }
}

data DoneLine { shot: Shot, runs: List<Run> }

fn DoneLine.list(self) -> Text { @runs.map(run => run.text()).join(",") }

// A sheet whose `done` lines may name frames that weren't filmed.
pub data Draft { filmed: List<Run?>, done: List<DoneLine>, is_filmed_last: Bool }

fn Draft.lines(self) -> List<Text> {
  filmed =
    Shot.all.filter_map(shot => @filmed[Int(shot)].map(run => "filmed {shot.name} {run.text()}"))
  done = @done.map(line => "done {line.shot.name} {line.list()}")
  if @is_filmed_last { done + filmed } else { filmed + done }
}

pub fn Draft.text(self) -> Text { @lines().map(line => "{line}\n").join("") }

// What may stand in place of a sheet's last LF. A sheet with no lines then has nothing else.
pub table Ending | text: Str {
  lf             | "\n"
  nothing        | ""
  cr_lf          | "\r\n"
  spaces         | "  "
  blank_line     | "\n \t"
  lone_cr        | "\n\r"
  order_mark     | "\n\u{feff}"
  comment        | "\n# end"
  comment_cr     | "\n# end\r"
  comment_break  | "\n# end\u{2028}"
  comment_lf     | "\n# end\n"
}

pub fn Draft.text_ending(self, ending: Ending) -> Text {
  if @lines().is_empty() { return ending.text.trim_prefix("\n") }
  @lines().join("\n") + ending.text
}

fn Draft.is_filmed(self, shot: Shot, frame: Int) -> Bool {
  run = @filmed[Int(shot)] else return frame >= 0
  run.first <= frame <= run.last
}

fn Draft.allows(self, line: DoneLine) -> Bool {
  model.expand(line.list()).all(frame => @is_filmed(line.shot, frame))
}

// Returns the number of the first line with a done frame that wasn't filmed.
pub fn Draft.bad_line(self) -> Int? {
  at = try @done.find_where(line => not @allows(line))
  1 + at + if @is_filmed_last { 0 } else { @filmed.count(run => run is not none) }
}

pub fn Draft.without_bad_lines(self) -> Draft {
  Draft { ..self, done: @done.filter(line => @allows(line)) }
}

pub fn Draft.done_frames(self) -> Frames {
  Set.of(@done.flat_map(line => model.expand(line.list()).map(frame => (line.shot, frame))))
}

pub data Todo { change: model.Change, unfilmed: Frames }

pub fn Draft.work_for(self, seen: Frames, spare: Int, least: Int) -> Todo {
  done = @done_frames()
  var unfilmed = Frames(), new = Frames(), kept = Frames()
  for (shot, frame) in seen {
    if not @is_filmed(shot, frame) {
      unfilmed.add((shot, frame))
      continue
    }

    is_short = any near in frame - least..=frame + least {
      @is_filmed(shot, near) and not done.has((shot, near))
    }

    for near in frame - spare..=frame + spare {
      kept.add((shot, near))
      if is_short and @is_filmed(shot, near) and not done.has((shot, near)) {
        new.add((shot, near))
      }
    }
  }

  Todo {
    change: model.Change {
      new,
      new_and_seen: new.intersection(seen),
      unneeded: done.difference(kept),
    },
    unfilmed,
  }
}

pub fn Todo.row_names(self) -> List<Text> {
  Shot.all.flat_map(shot => {
    var names = @change.row_names().filter(name => name.starts_with(shot.name))
    if @unfilmed.any(frame => frame.0 == shot) { names.push("{shot.name} unfilmed") }
    names
  })
}

pub fn Draft.file_warning(self, file: Str) -> Text {
  if @lines().is_empty() { "visframes: {file} has no 'filmed' or 'done' lines\n" } else { "" }
}

// Returns the warnings about shots. `ordered` is the new work.
pub fn Draft.shot_warnings(self, ordered: Frames) -> Text {
  if @filmed.all(run => run is none) { return "" }
  Shot.all
    .filter(shot => @filmed[Int(shot)] is none and ordered.any(frame => frame.0 == shot))
    .map(shot => "visframes: {shot.name} has no 'filmed' line, so its new work wasn't checked\n")
    .join("")
}

// Returns the line about unfilmed frames, or "" if there are none.
pub fn Todo.unfilmed_line(self) -> Text {
  if @unfilmed.is_empty() { "" } else { "{model.how_many(@unfilmed)} seen but never filmed.\n" }
}

pub fn Todo.totals(self) -> Text {
  if @unfilmed.is_empty() or not @change.row_names().is_empty() { return @change.totals() }
  "0 frames of new work (0 seen), 0 no longer needed."
}

// Reads the frames back from the lines of --as-done.
pub fn listed_as_done(output: Str) -> Frames {
  var frames = Frames()
  for line in output.lines() {
    ["done", name, list] = line.split(' ').list() else panic("this isn't a done line")
    shot = Shot.from_name(name) else panic("there's no such shot")
    for frame in model.expand(list) { frames.add((shot, frame)) }
  }

  frames
}
