// A slow, plain model of the spec, which draws an edit and plays it one frame at a time. It uses
// none of the program's code.

pub type Shot = a | b | c
type Few = Int where 0 <= it <= 3
type Scale = Int where 1 <= it <= 3
type Length = Int where 1 <= it <= 40
type Percent = Int where -300 <= it <= 300
type Decimals = Int where 0 <= it <= 9999
type Thirds = Int where -8 <= it <= 8

// In a short clip, the last decimal only matters beside a fraction, as in 33.3333% and 33.3334%.
type Speed = whole(Percent) | decimal(Percent, Decimals) | beside(Thirds, is_above: Bool)

fn Speed.millionths(self) -> Int {
  match self {
    :whole(percent) => percent * 10_000
    :decimal(percent, decimals) => percent * 10_000 + decimals
    :beside(thirds, true) => (thirds * 1_000_000).floor_div(3) + 1
    :beside(thirds, false) => (thirds * 1_000_000).ceil_div(3) - 1
  }
}

fn Speed.text(self) -> Text {
  size = @millionths().abs()
  var digits = "{size / 10_000}.{(size % 10_000).zero_pad(4)}"
  while digits.ends_with("0") { _ = digits.pop() }
  "{if @millionths() < 0 { "-" } else { "" }}{digits.trim_suffix(".")}%"
}

// Lengths are in columns. The first clip of a bar fades in over `lead`, and any other dissolves in.
pub data Piece {
  shot: Shot,
  source: Few,
  is_near_zero: Bool,
  speed: Speed,
  is_transparent: Bool,
  lead: Few,
  extra: Few,
}

pub data Bar { gap: Few, first: Piece, rest: Short<Piece>, fade_out: Few }

// The columns from one number on a ruler to the next. They're drawn to scale, unless they have a
// `length` in frames and no edge falls among them.
data Segment { extra: Few, ends_at_edge: Bool, frames_per_column: Scale, length: Length? }

// A ruler and the tracks under it. The ruler's segments are used in turn, over and over.
pub data Section {
  gap: Few,
  segments: [Segment; 3],
  has_ticks: Bool,
  tracks: Short<Short<Bar>>,
  names: [Few; 3],
}

pub data Edit { start: Few, first: Section, rest: Short<Section> }
type Short<T> = List<T> where it.size <= 3

// A clip as one column of a track shows it.
data Cell { piece: Piece, first_column: Int, is_fading: Bool }

// A track's drawing, with the clips that are in each of its columns.
data Line { text: Text = "", columns: List<List<Cell>> = [] }

fn Line.draw(edit self, text: Str, cells: List<Cell>) {
  @text.add(text)
  for _ in text.bytes { @columns.push(cells) }
}

// A clip that plays backward starts high enough that it doesn't pass frame 0.
fn Piece.first_frame(self) -> Int {
  @source * 7 + if @is_near_zero and @speed.millionths() >= 0 { 0 } else { 1000 }
}

fn Piece.frame_after(self, elapsed: Int) -> Int {
  speed = @speed.millionths()
  @first_frame() + (elapsed * speed.abs()).floor_div(1_000_000) * speed.sign()
}

fn Piece.label(self) -> Text {
  speed = if @speed == :whole(100) { "" } else { " {@speed.text()}" }
  mark = if @is_transparent { " transparent" } else { "" }
  "{@shot.name} {@first_frame()}{speed}{mark}{"=".repeat(@extra)}"
}

fn line_of(bars: [Bar]) -> Line {
  var line = Line {}
  for bar in bars {
    line.draw(" ".repeat(bar.gap), [])
    var cell = Cell { piece: bar.first, first_column: line.text.size, is_fading: false }
    line.draw("[" + "/".repeat(bar.first.lead), [Cell { ..cell, is_fading: bar.first.lead > 0 }])
    line.draw(bar.first.label(), [cell])
    for piece in bar.rest {
      next = Cell { piece, first_column: line.text.size, is_fading: false }
      line.draw("/".repeat(piece.lead + 1), [cell, next])
      line.draw(piece.label(), [next])
      cell = next
    }

    line.draw("/".repeat(bar.fade_out) + "]", [Cell { ..cell, is_fading: bar.fade_out > 0 }])
  }

  line
}

// It's an edge if the column holds other clips than the one before, or a fade begins or ends.
fn Line.has_edge(self, column: Int) -> Bool {
  (@columns.get(column) else []) != (@columns.get(column - 1) else [])
}

// A section as it's drawn. `times` has the frame that each column begins at, and one for the end.
data DrawnSection { numbers: Text, ticks: Text, lines: List<Line>, times: List<Int> }

fn Section.draw(self, start: Int) -> DrawnSection {
  lines = @tracks.map(bars => line_of(bars))
  width = lines.map(line => line.text.size).max() else 0
  var numbers = "", ticks = "", times: List<Int> = [start], turn = 0
  while numbers.size < max(width, 1) {
    segment = @segments[turn % 3]
    left = numbers.size
    var right = left + 7 + segment.extra
    while segment.ends_at_edge and right < width and not lines.any(line => line.has_edge(right)) {
      right += 1
    }

    numbers.add("{times[left]}".pad_end(right - left))
    ticks.add("|".pad_end(right - left, '.'))
    has_edge = any column in left + 1..right { lines.any(line => line.has_edge(column)) }
    for column in left + 1..=right {
      // Columns that all hold the same clips can leave all their frames to the first.
      times.push(
        times[left] + match segment.length {
          some(length) if not has_edge => length
          else => (column - left) * segment.frames_per_column
        }
      )
    }

    turn += 1
  }

  DrawnSection { numbers: "{numbers}{times[numbers.size]}", ticks: "{ticks}|", lines, times }
}

// Returns "" for a track with no name, which is also what a name that's taken gives way to.
fn Section.track_name(self, level: Int) -> Text {
  if @names[..level].has(@names[level]) { "" } else { ["V1", "V2", "v1", ""][@names[level]] }
}

fn Edit.sections(self) -> List<Section> { [@first] + @rest }

fn Edit.drawn_sections(self) -> List<DrawnSection> {
  var all = List<DrawnSection>(), time = @start * 1001
  for section in @sections() {
    drawn = section.draw(time + section.gap)
    time = drawn.times[drawn.times.size - 1]
    all.push(drawn)
  }

  all
}

pub fn Edit.drawing(self) -> Text {
  var lines = List<Text>()
  sections = @sections()
  for at, drawn in @drawn_sections() {
    lines.push("frame {drawn.numbers}")
    if sections[at].has_ticks { lines.push("      {drawn.ticks}") }
    for level, line in drawn.lines {
      track = sections[at].track_name(level).pad_end(6) + line.text
      if not track.is_blank() { lines.push(track) }  // A track needs a name or a bar.
    }
  }

  lines.join("\n")
}

pub type Frames = Set<(Shot, Int)>

// The frames of the timeline that a report covers, with both ends included.
pub data Stretch { first: Int, last: Int }

pub const all_time = Stretch { first: 0, last: 999_999_999 }

fn Stretch.has(self, time: Int) -> Bool { @first <= time <= @last }

pub fn Stretch.option(self) -> Text { "--during {@first}-{@last}" }

type Pick = Int where 0 <= it <= 59
type Nudge = Int where -6 <= it <= 6

// A frame at or near an edge of a clip or a ruler, since that's where a stretch could go wrong.
pub data Spot { edge: Pick, nudge: Nudge }

fn DrawnSection.edges(self) -> List<Int> {
  columns = List.filled_by(@times.size, column => column).filter(column => {
    column == 0 or column == @times.size - 1 or @lines.any(line => line.has_edge(column))
  })

  columns.map(column => @times[column])
}

fn edges_of(edits: [Edit]) -> List<Int> {
  edits.flat_map(cut => cut.drawn_sections()).flat_map(drawn => drawn.edges())
}

pub fn stretch_between(edits: [Edit], spots: (Spot, Spot)) -> Stretch {
  edges = edges_of(edits)
  ends = [spots.0, spots.1].map(spot => max(edges[spot.edge % edges.size] + spot.nudge, 0)).sorted()
  Stretch { first: ends[0], last: ends[1] }
}

// Returns the shortest stretch that takes in every ruler of the edits.
pub fn stretch_around(edits: [Edit]) -> Stretch {
  edges = edges_of(edits).sorted()
  Stretch { first: edges[0], last: edges[edges.size - 1] - 1 }
}

// Each section is played by itself, since no track hides one that's under another ruler.
pub fn Edit.seen(self, stretch: Stretch = all_time) -> Frames {
  var seen = Frames()
  for drawn in @drawn_sections() { seen.add_all(drawn.seen(stretch)) }
  seen
}

fn DrawnSection.seen(self, stretch: Stretch) -> Frames {
  var seen = Frames(), covered = Set<Int>()
  for line in @lines {
    for column, cells in line.columns {
      if covered.has(column) { continue }
      for cell in cells {
        for time in @times[column]..@times[column + 1] {
          if not stretch.has(time) { continue }
          seen.add((cell.piece.shot, cell.piece.frame_after(time - @times[cell.first_column])))
        }
      }

      is_solid = cells.all(cell => not cell.is_fading and not cell.piece.is_transparent)
      if is_solid and not cells.is_empty() { covered.add(column) }
    }
  }

  seen
}

pub fn Edit.needed(self, spare: Int, stretch: Stretch = all_time) -> Frames {
  var needed = Frames()
  for (shot, frame) in @seen(stretch) {
    for near in frame - spare..=frame + spare {
      if near >= 0 { needed.add((shot, near)) }
    }
  }

  needed
}

// Returns the shots that are drawn in the stretch, whether they're seen or not.
pub fn Edit.shots(self, stretch: Stretch = all_time) -> List<Shot> {
  var shots = Set<Shot>()
  for drawn in @drawn_sections() {
    for line in drawn.lines {
      for column, cells in line.columns {
        if any time in drawn.times[column]..drawn.times[column + 1] { stretch.has(time) } {
          for cell in cells { shots.add(cell.piece.shot) }
        }
      }
    }
  }

  Shot.all.filter(shot => shots.has(shot))
}

// Returns what every command has to say of the edit when it's in that file, which is usually "".
pub fn Edit.file_warning(self, file: Str) -> Text {
  if @shots().is_empty() { "visframes: {file} has no clips\n" } else { "" }
}

pub fn list_totals(seen: Frames, needed: Frames, spare: Int) -> Text {
  "{how_many(seen)} seen, {needed.size.with_commas()} needed with {spare} spare at each end."
}

pub fn how_many(frames: Frames) -> Text {
  if frames.size == 1 { "1 frame" } else { "{frames.size.with_commas()} frames" }
}

pub data Change { new: Frames, new_and_seen: Frames, unneeded: Frames }

pub fn Change.totals(self) -> Text {
  if @new.is_empty() and @unneeded.is_empty() {
    return "No new work, and every frame is still needed."
  }

  seen = @new_and_seen.size.with_commas()
  "{how_many(@new)} of new work ({seen} seen), {@unneeded.size.with_commas()} no longer needed."
}

pub fn Change.row_names(self) -> List<Text> {
  var names = List<Text>()
  for shot in Shot.all {
    if @new.any(frame => frame.0 == shot) { names.push("{shot.name} new") }
    if @new_and_seen.any(frame => frame.0 == shot) { names.push("{shot.name} new+seen") }
    if @unneeded.any(frame => frame.0 == shot) { names.push("{shot.name} unneeded") }
  }

  names
}

pub fn last_line(output: Str) -> Text { output.lines().last() else "" }

// Returns the shot and status of each line between a table's heading and its totals.
pub fn row_names(output: Str) -> List<Text> {
  lines = output.lines()
  if lines.size == 1 { return [] }
  lines[1..lines.size - 2].map(line => line.words().list()[..2].join(" "))
}

// Reads the frames of one status back from a printed table, and checks each row's count.
pub fn printed(output: Str, status: Str) -> Frames {
  var frames = Frames()
  for line in output.lines() {
    cells = line.words().list()
    if cells.size != 4 or cells[1] != status { continue }
    shot = Shot.from_name(cells[0]) else panic("there's no such shot")
    listed = expand(cells[3])
    expect listed.size == number(cells[2])
    for frame in listed { frames.add((shot, frame)) }
  }

  frames
}

pub fn expand(list: Str) -> List<Int> {
  var frames = List<Int>()
  for item in list.split(',').filter(item => item != "none") {
    (range, step) = item.cut('x')
    (first, last) = range.cut('-')
    for frame in number(first)..=number(last else first) {
      if (frame - number(first)) % number(step else "1") == 0 { frames.push(frame) }
    }
  }

  frames
}

fn number(digits: Str) -> Int {
  digits.parse_digits(10) else panic("'{digits}' isn't a number")
}
