// A sheet, which says what frames of each shot were filmed and which of those are done.
import unicode
import ./clips { max_frame }
import ./frames { FrameSet, Span }
import ./ranges { Range }
import ./shots { ShotFrames, lists }
import ./syntax { BadText }
import ./tokens { Mistake, Token, is_word_char }

pub type Sheet {
  pub readonly filmed: Map<Text, Range>,
  pub readonly done: ShotFrames,
  pub readonly ends_mid_line: Bool = false,  // Text that's added to it would join its last line.
}
  claim every shot: Text, frame: Int {
    if @done.has(shot, frame) { is_filmed(@filmed, shot, frame) }
  }

pub spec fn is_filmed(filmed: Map<Text, Range>, shot: Text, frame: Int) -> Bool {
  if filmed.get(shot) is some(range) {
    range.first <= frame <= range.last
  } else {
    0 <= frame <= 999_999_999
  }
}

// One range of a `done` line.
data Done { line: Int, shot: Text, range: Range }

spec fn is_marked_done(done: [Done], shot: Text, frame: Int) -> Bool {
  any entry in done { entry.shot == shot and entry.range.has(frame) }
}

type Reader { filmed: Map<Text, Range> = Map(), done: List<Done> = [] }

pub fn read(text: Str) -> Sheet {
  var reader = Reader {}
  syntax.each_line(text, (number, line) => reader.read_line(number, split_words(line)))
  ends_mid_line = not text.is_empty() and not text.ends_with("\n")
  Sheet { ..Sheet.of(reader.filmed, reader.done), ends_mid_line }
}

// A sheet has no bars, so its lines have nothing but words and spaces.
fn split_words(line: Str) -> List<Token> {
  words = tokens.split(line)
  (before, rest) = unicode.split_prefix_where(line, char => char == ' ' or is_word_char(char))
  if rest.is_empty() { return words }
  fail Mistake {
    column: unicode.display_width(before),
    message: "a word can't hold a bracket, a slash or '='",
  }
}

fn Reader.read_line(edit self, line: Int, words: [Token]) {
  heading = words[0]
  if heading.text != "filmed" and heading.text != "done" {
    fail heading.mistake("expected 'filmed' or 'done', but found '{heading.text}'")
  }

  [_, name, listed, ..] =
    words else fail heading.mistake("expected a shot and frames, as in '{heading.text} sh010 1-9'")
  if words.get(3) is some(extra) {
    fail extra.mistake("expected the line to end after its frames, but found '{extra.text}'")
  }

  shot = syntax.read_name(name)
  if heading.text == "done" {
    for range in ranges.read_list(listed) { @done.push(Done { line, shot, range }) }
    return
  }

  if @filmed.has(shot) { fail name.mistake("this shot already has a 'filmed' line") }
  @filmed[shot] = ranges.read_plain(listed)
}

// A shot's `filmed` line may come after its `done` lines, so those are checked at the end.
fn Sheet.of(take filmed: Map<Text, Range>, done: [Done]) -> Sheet {
  claim succeeds == every entry in done {
    every frame: Int {
      if entry.range.has(frame) { is_filmed(old filmed, entry.shot, frame) }
    }
  }

  claim if succeeds {
    result.filmed == old filmed and every shot: Text, frame: Int {
      result.done.has(shot, frame) == is_marked_done(done, shot, frame)
    }
  }

  for entry in done { entry.check_filmed(filmed_span(filmed, entry.shot)) }

  var spans = Map<Text, List<Span>>()
  for at, entry in done {
    invariant every shot: Text, frame: Int {
      lists(spans, shot, frame) == is_marked_done(done[..at], shot, frame)
    }

    spans.get_or_insert(entry.shot, []).append(entry.range.spans())
  }

  Sheet { filmed, done: ShotFrames.of(spans) }
}

fn Done.check_filmed(self, filmed: Span) {
  claim succeeds == every frame: Int {
    if @range.has(frame) { filmed.has(frame) }
  }

  prove @range.has(@range.first) and @range.has(@range.last)
  if filmed.start <= @range.first and @range.last < filmed.end { return }
  frame = if @range.first < filmed.start { @range.first } else { @range.last }
  fail BadText {
    line: @line,
    column: @range.column + 1,
    message: "frame {frame} is done, but only {filmed.start}-{filmed.end - 1} were filmed",
  }
}

pub fn Sheet.is_empty(self) -> Bool { @filmed.is_empty() and @done.by_shot.is_empty() }

pub fn Sheet.filmed_part(self, shots: ShotFrames) -> ShotFrames {
  claim every shot: Text, frame: Int {
    result.has(shot, frame) == (shots.has(shot, frame) and is_filmed(@filmed, shot, frame))
  }

  var by_shot = Map<Text, FrameSet>()
  for shot, set in shots.by_shot { by_shot[shot] = set.clipped(filmed_span(@filmed, shot)) }
  ShotFrames { by_shot }
}

// Returns the shots with work but no `filmed` line, by name. In a sheet that has such lines for
// other shots, that may be a misspelling.
pub fn Sheet.unchecked_shots(self, work: ShotFrames) -> List<Text> {
  claim every shot: Text {
    result.has(shot)
      == (@filmed.size > 0 and not @filmed.has(shot) and any frame: Int { work.has(shot, frame) })
  }

  if @filmed.is_empty() { return [] }
  work.names_with_frames().filter(shot => not @filmed.has(shot))
}

// With no `filmed` line, it's every frame that a sheet can name. Work on a later one could never be
// recorded as done.
fn filmed_span(filmed: Map<Text, Range>, shot: Text) -> Span {
  claim every frame: Int { result.has(frame) == is_filmed(filmed, shot, frame) }

  range = filmed.get(shot) else return Span { start: 0, end: max_frame + 1 }
  Span { start: range.first, end: range.last + 1 }
}
