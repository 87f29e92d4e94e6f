// A sheet, which says what frames of each shot were filmed and which of those are done.
import unicode
import ./clips { max_frame }
import ./frames { FrameSet, Span }
import ./ranges { Range }
import ./shots { ShotFrames }
import ./tokens { BadText, Token }

pub type Sheet { pub readonly filmed: Map<Text, Span>, pub readonly done: ShotFrames }

// One range of a `done` line.
data Done { line: Int, shot: Text, range: Range }

type Reader { filmed: Map<Text, Span> = Map(), done: List<Done> = [] }

pub fn read(text: Str) -> Sheet {
  var reader = Reader {}
  tokens.each_line(text, (number, line) => reader.read_line(number, tokens.split_words(line)))
  Sheet.of(reader.filmed, reader.done)
}

fn Reader.read_line(edit self, line: Int, words: [Token]) {
  heading = words[0]
  if heading.text != "filmed" and heading.text != "done" {
    fail heading.mistake("expected 'filmed' or 'done', but found '{heading.text}'")
  }

  [_, name, listed, ..] =
    words else fail heading.mistake("expected a shot and frames, as in '{heading.text} sh010 1-9'")
  if words.get(3) is some(extra) {
    fail extra.mistake("expected the line to end after its frames, but found '{extra.text}'")
  }

  shot = unicode.nfc(name.text)  // As in a label, both ways of typing an accent name one shot.
  if heading.text == "done" {
    for range in ranges.read_list(listed) { @done.push(Done { line, shot, range }) }
    return
  }

  if @filmed.has(shot) { fail name.mistake("this shot already has a 'filmed' line") }
  range = ranges.read_plain(listed)
  @filmed[shot] = Span { start: range.first, end: range.last + 1 }
}

// A shot's `filmed` line may come after its `done` lines, so those are checked at the end.
fn Sheet.of(take filmed: Map<Text, Span>, done: [Done]) -> Sheet {
  for entry in done { entry.check_filmed(filmed_span(filmed, entry.shot)) }

  var spans = Map<Text, List<Span>>()
  for entry in done {
    spans.get_or_insert(entry.shot, []).append(entry.range.spans())
  }

  Sheet { filmed, done: ShotFrames.of(spans) }
}

fn Done.check_filmed(self, filmed: Span) {
  if filmed.start <= @range.first and @range.last < filmed.end { return }
  frame = if @range.first < filmed.start { @range.first } else { @range.last }
  fail BadText {
    line: @line,
    column: @range.column + 1,
    message: "frame {frame} is done, but only {filmed.start}-{filmed.end - 1} were filmed",
  }
}

pub fn Sheet.filmed_part(self, shots: ShotFrames) -> ShotFrames {
  var by_shot = Map<Text, FrameSet>()
  for shot, set in shots.by_shot { by_shot[shot] = set.clipped(filmed_span(@filmed, shot)) }
  ShotFrames { by_shot }
}

// With no `filmed` line, it's every frame that a sheet can name. Work on a later one could never be
// recorded as done.
fn filmed_span(filmed: Map<Text, Span>, shot: Text) -> Span {
  filmed.get(shot) else Span { start: 0, end: max_frame + 1 }
}
