// A slow, plain model of the spec, which draws an edit and plays it one frame at a time. It uses
// none of the program's code.

pub type Shot = a | b | c
type Few = Int where 0 <= it <= 3
type Scale = Int where 1 <= it <= 3
type Percent = Int where -300 <= it <= 300

// Lengths are in columns. The first clip of a bar fades in over `lead`, and any other dissolves in.
pub data Piece {
  shot: Shot,
  source: Few,
  percent: Percent,
  is_transparent: Bool,
  lead: Few,
  extra: Few,
}

pub data Bar { gap: Few, first: Piece, rest: Short<Piece>, fade_out: Few }
pub data Edit { start: Few, frames_per_column: Scale, tracks: Short<Short<Bar>> }
type Short<T> = List<T> where it.size <= 3

// A clip as one column of a track shows it.
data Cell { piece: Piece, first_column: Int, is_fading: Bool }

// A track's drawing, with the clips that are in each of its columns.
data Line { text: Text = "", columns: List<List<Cell>> = [] }

fn Line.draw(edit self, text: Str, cells: List<Cell>) {
  @text.add(text)
  for _ in text.bytes { @columns.push(cells) }
}

// It's high enough that no clip plays back past frame 0.
fn Piece.first_frame(self) -> Int { 1000 + @source * 7 }

fn Piece.label(self) -> Text {
  speed = if @percent == 100 { "" } else { " {@percent}%" }
  mark = if @is_transparent { " transparent" } else { "" }
  "{@shot.name} {@first_frame()}{speed}{mark}{"=".repeat(@extra)}"
}

fn line_of(bars: [Bar]) -> Line {
  var line = Line {}
  for bar in bars {
    line.draw(" ".repeat(bar.gap), [])
    var cell = Cell { piece: bar.first, first_column: line.text.size, is_fading: false }
    line.draw("[" + "/".repeat(bar.first.lead), [Cell { ..cell, is_fading: bar.first.lead > 0 }])
    line.draw(bar.first.label(), [cell])
    for piece in bar.rest {
      next = Cell { piece, first_column: line.text.size, is_fading: false }
      line.draw("/".repeat(piece.lead + 1), [cell, next])
      line.draw(piece.label(), [next])
      cell = next
    }

    line.draw("/".repeat(bar.fade_out) + "]", [Cell { ..cell, is_fading: bar.fade_out > 0 }])
  }

  line
}

pub fn Edit.drawing(self) -> Text {
  lines = @tracks.map(bars => line_of(bars).text)
  width = lines.map(line => line.size).max() else 0
  var text = "frame "
  for mark in 0..width / 10 + 2 {
    text.add("{@start * 1001 + mark * 10 * @frames_per_column}".pad_end(10))
  }

  for line in lines { text.add("\ntrack {line}") }
  text
}

pub type Frames = Set<(Shot, Int)>

pub fn Edit.seen(self) -> Frames {
  var seen = Frames(), covered = Set<Int>()
  for bars in @tracks {
    for column, cells in line_of(bars).columns {
      if covered.has(column) { continue }
      for cell in cells {
        for within in 0..@frames_per_column {
          elapsed = (column - cell.first_column) * @frames_per_column + within
          played = (elapsed * cell.piece.percent.abs()).floor_div(100)
          seen.add((cell.piece.shot, cell.piece.first_frame() + played * cell.piece.percent.sign()))
        }
      }

      is_solid = cells.all(cell => not cell.is_fading and not cell.piece.is_transparent)
      if is_solid and not cells.is_empty() { covered.add(column) }
    }
  }

  seen
}

pub fn Edit.needed(self, spare: Int) -> Frames {
  var needed = Frames()
  for (shot, frame) in @seen() {
    for near in frame - spare..=frame + spare { needed.add((shot, near)) }
  }

  needed
}

// Returns the shots that are drawn, whether they're seen or not.
pub fn Edit.shots(self) -> List<Shot> {
  cells = @tracks.flat_map(bars => line_of(bars).columns).flat_map(column => column)
  Shot.all.filter(shot => cells.any(cell => cell.piece.shot == shot))
}

pub fn list_totals(seen: Frames, needed: Frames, spare: Int) -> Text {
  "{how_many(seen)} seen, {needed.size.with_commas()} needed with {spare} spare at each end."
}

fn how_many(frames: Frames) -> Text {
  if frames.size == 1 { "1 frame" } else { "{frames.size.with_commas()} frames" }
}

pub data Change { new: Frames, new_and_seen: Frames, unneeded: Frames }

pub fn Change.totals(self) -> Text {
  if @new.is_empty() and @unneeded.is_empty() {
    return "No new work, and every frame is still needed."
  }

  seen = @new_and_seen.size.with_commas()
  "{how_many(@new)} of new work ({seen} seen), {@unneeded.size.with_commas()} no longer needed."
}

pub fn Change.row_names(self) -> List<Text> {
  var names = List<Text>()
  for shot in Shot.all {
    if @new.any(frame => frame.0 == shot) { names.push("{shot.name} new") }
    if @new_and_seen.any(frame => frame.0 == shot) { names.push("{shot.name} new+seen") }
    if @unneeded.any(frame => frame.0 == shot) { names.push("{shot.name} unneeded") }
  }

  names
}

pub fn last_line(output: Str) -> Text { output.lines().last() else "" }

// Returns the shot and status of each line between a table's heading and its totals.
pub fn row_names(output: Str) -> List<Text> {
  lines = output.lines()
  if lines.size == 1 { return [] }
  lines[1..lines.size - 2].map(line => line.words().list()[..2].join(" "))
}

// Reads the frames of one status back from a printed table, and checks each row's count.
pub fn printed(output: Str, status: Str) -> Frames {
  var frames = Frames()
  for line in output.lines() {
    cells = line.words().list()
    if cells.size != 4 or cells[1] != status { continue }
    shot = Shot.from_name(cells[0]) else panic("there's no such shot")
    listed = expand(cells[3])
    expect listed.size == number(cells[2])
    for frame in listed { frames.add((shot, frame)) }
  }

  frames
}

pub fn expand(list: Str) -> List<Int> {
  var frames = List<Int>()
  for item in list.split(',').filter(item => item != "none") {
    (range, step) = item.cut('x')
    (first, last) = range.cut('-')
    for frame in number(first)..=number(last else first) {
      if (frame - number(first)) % number(step else "1") == 0 { frames.push(frame) }
    }
  }

  frames
}

fn number(digits: Str) -> Int {
  digits.parse_digits(10) else panic("'{digits}' isn't a number")
}
