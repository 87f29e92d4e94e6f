// Reads frames as a report writes them: 1-5,9,20-26x2.
import ./clips { Frame, max_frame }
import ./frames { Span, covers }
import ./syntax { read_frame }
import ./tokens { Token }

type Step = Int where 1 <= it <= max_frame

// Both ends are included.
pub data Range { column: Int, first: Frame, last: Frame, step: Step }
  where first <= last and (last - first) % step == 0

pub spec fn Range.has(self, frame: Int) -> Bool {
  @first <= frame <= @last and (frame - @first) % @step == 0
}

pub fn read_list(word: Token) -> List<Range> {
  var ranges = List<Range>(), at = 0
  for item in word.text.split(',') {
    listed = part(word, at, item)
    if at > 0 { refuse_thousands(listed) }
    ranges.push(read_range(listed))
    at += item.size + 1
  }

  ranges
}

const digit = ascii_set("0123456789")

// The item follows a comma. Taken as a list, 1,040 would be frames 1 and 40.
fn refuse_thousands(item: Token) {
  if item.text.starts_with("0") and item.text.bytes.skip(0, digit) == 3 {
    found = ",{item.text[..3]}"
    fail item.mistake(
      "frames are written without separators, but '{found}' looks like part of a larger number"
    )
  }
}

pub fn read_plain(word: Token) -> Range {
  if word.text.has(',') or word.text.has('x') {
    fail word.mistake("expected one frame or one range such as 1001-1100, but found '{word.text}'")
  }

  read_range(word)
}

fn read_range(word: Token) -> Range {
  (start, rest) = word.text.cut('-')
  first = read_frame(part(word, 0, start))
  after_dash = rest else return Range { column: word.column, first, last: first, step: 1 }
  (end, stride) = after_dash.cut('x')
  last = read_frame(part(word, start.size + 1, end))
  if last < first {
    fail word.mistake("this range runs backward, from {first} to {last}")
  }

  digits = stride else return Range { column: word.column, first, last, step: 1 }
  step = read_step(part(word, word.text.size - digits.size, digits))
  if (last - first) % step != 0 {
    fail word.mistake("steps of {step} from {first} miss this range's end, {last}")
  }

  Range { column: word.column, first, last, step }
}

fn read_step(word: Token) -> Step {
  if word.text.parse_digits(10) is some(number) and Step.of(number) is some(step) { return step }
  fail word.mistake("expected a step from 1 to {max_frame}, but found '{word.text}'")
}

// What comes before the part has been accepted, so it's ASCII, and each byte takes one column.
fn part(word: Token, at: Int, text: Str) -> Token {
  Token { column: word.column + at, kind: :word, text }
}

// A plain range is one span, however long it is. A stepped one is listed frame by frame.
pub fn Range.spans(self) -> List<Span> {
  claim every frame: Int { covers(result, frame) == @has(frame) }

  if @step == 1 { return [Span { start: @first, end: @last + 1 }] }
  spans = List.filled_by((@last - @first) / @step + 1, at => {
    frame = @first + at * @step
    Span { start: frame, end: frame + 1 }
  })

  prove every frame: Int {
    if @has(frame) { spans[(frame - @first) / @step].has(frame) }
  }

  spans
}
