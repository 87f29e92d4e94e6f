// A slow, plain model of todo's rules, which writes a sheet and goes through it a frame at a time.
// It uses none of the program's code.
import ./model { Frames, Shot }

type Offset = Int where 0 <= it <= 70
type Steps = Int where 0 <= it <= 60
type Stride = Int where 1 <= it <= 3

// The model's clips start near frame 0 or near frame 1000, and so do these.
data Run { is_near_zero: Bool, offset: Offset, steps: Steps }

fn Run.first(self) -> Int {
  @offset + if @is_near_zero { 0 } else { 970 }
}

fn Run.text(self, stride: Int) -> Text {
  if @steps == 0 { return "{@first()}" }
  range = "{@first()}-{@first() + @steps * stride}"
  if stride == 1 { range } else { "{range}x{stride}" }
}

data DoneLine { shot: Shot, first: (Run, Stride), second: (Run, Stride)? }

fn DoneLine.list(self) -> Text {
  first = @first.0.text(@first.1)
  if @second is some((run, stride)) { "{first},{run.text(stride)}" } else { first }
}

// `filmed` has an entry for each shot. The `done` lines may name frames that weren't filmed.
pub data Draft { filmed: [Run?; 3], done: List<DoneLine>, is_filmed_last: Bool }

fn Draft.lines(self) -> List<Text> {
  filmed =
    Shot.all.filter_map(shot => @filmed[Int(shot)].map(run => "filmed {shot.name} {run.text(1)}"))
  done = @done.map(line => "done {line.shot.name} {line.list()}")
  if @is_filmed_last { done + filmed } else { filmed + done }
}

pub fn Draft.text(self) -> Text { @lines().map(line => "{line}\n").join("") }

fn Draft.is_filmed(self, shot: Shot, frame: Int) -> Bool {
  run = @filmed[Int(shot)] else return frame >= 0
  run.first() <= frame <= run.first() + run.steps
}

fn Draft.allows(self, line: DoneLine) -> Bool {
  model.expand(line.list()).all(frame => @is_filmed(line.shot, frame))
}

// Returns the number of the first line with a done frame that wasn't filmed.
pub fn Draft.bad_line(self) -> Int? {
  at = try @done.find_where(line => not @allows(line))
  1 + at + if @is_filmed_last { 0 } else { @filmed.count(run => run is not none) }
}

pub fn Draft.without_bad_lines(self) -> Draft {
  Draft { ..self, done: @done.filter(line => @allows(line)) }
}

pub fn Draft.done_frames(self) -> Frames {
  Set.of(@done.flat_map(line => model.expand(line.list()).map(frame => (line.shot, frame))))
}

pub data Todo { change: model.Change, unfilmed: Frames }

pub fn Draft.work_for(self, seen: Frames, spare: Int, least: Int) -> Todo {
  done = @done_frames()
  var unfilmed = Frames(), new = Frames(), kept = Frames()
  for (shot, frame) in seen {
    if not @is_filmed(shot, frame) {
      unfilmed.add((shot, frame))
      continue
    }

    is_short = any near in frame - least..=frame + least {
      @is_filmed(shot, near) and not done.has((shot, near))
    }

    for near in frame - spare..=frame + spare {
      kept.add((shot, near))
      if is_short and @is_filmed(shot, near) and not done.has((shot, near)) {
        new.add((shot, near))
      }
    }
  }

  Todo {
    change: model.Change {
      new,
      new_and_seen: new.intersection(seen),
      unneeded: done.difference(kept),
    },
    unfilmed,
  }
}

pub fn Todo.row_names(self) -> List<Text> {
  Shot.all.flat_map(shot => {
    var names = @change.row_names().filter(name => name.starts_with(shot.name))
    if @unfilmed.any(frame => frame.0 == shot) { names.push("{shot.name} unfilmed") }
    names
  })
}

// Returns the line about unfilmed frames, or "" if there are none.
pub fn Todo.warning(self) -> Text {
  if @unfilmed.is_empty() { "" } else { "{model.how_many(@unfilmed)} seen but never filmed.\n" }
}

pub fn Todo.totals(self) -> Text {
  if @unfilmed.is_empty() or not @change.row_names().is_empty() { return @change.totals() }
  "0 frames of new work (0 seen), 0 no longer needed."
}

// Reads the frames back from the lines of --as-done.
pub fn listed_as_done(output: Str) -> Frames {
  var frames = Frames()
  for line in output.lines() {
    ["done", name, list] = line.split(' ').list() else panic("this isn't a done line")
    shot = Shot.from_name(name) else panic("there's no such shot")
    for frame in model.expand(list) { frames.add((shot, frame)) }
  }

  frames
}
