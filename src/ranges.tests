import ./model
import ./tokens { Mistake }

fn word(text: Str) -> Token { Token { column: 0, kind: :word, text } }

fn frames_in(text: Str) -> List<Int> {
  spans = read_list(word(text)).flat_map(range => range.spans())
  spans.flat_map(span => List.filled_by(span.size(), at => span.start + at))
}

fn complaint(text: Str) -> Text {
  _ = read_list(word(text)) catch e { return "{e.column}: {e.message}" }
  "nothing"
}

expect frames_in("1-3,9,20-26x3") == [1, 2, 3, 9, 20, 23, 26]
expect frames_in("7,5-5,5-5x9,0007,1-2x1") == [7, 5, 5, 7, 1, 2]
expect frames_in("0-999999999x999999999") == [0, 999_999_999]

test "a plain range is one span, however long it is" {
  expect read_list(word(each("0-999999999", "0-999999999x1")))[0].spans()
    == [Span { start: 0, end: 1_000_000_000 }]
}

test "a mistake is pointed at" {
  expect complaint("1,9-8") == "2: this range runs backward, from 9 to 8"
  expect complaint("1,2-9x2") == "2: steps of 2 from 2 miss this range's end, 9"
  expect complaint("1,2-9x0") == "6: expected a step from 1 to 999999999, but found '0'"
  expect complaint("1,2-1000000000")
    == "4: expected a frame from 0 to 999999999, but found '1000000000'"
  expect complaint("1,2,") == "4: expected a frame from 0 to 999999999, but found ''"
}

test "nothing else passes for frames" {
  text = each("none", ",1", "1,,2", "-1", "1-", "+1", "1-2-3", "5x2", "1-3x", "1-3X2", "1-3x-2")
  expect read_list(word(text)) fails Mistake { .. }
  expect read_list(word(each("1-5x2x2", "1.0", "1_0", "١", "1–2", "9".repeat(30)))) fails Mistake {
    ..,
  }
}

test "a plain range has no list and no step" {
  expect read_plain(word("4-9")) == Range { column: 0, first: 4, last: 9, step: 1 }
  expect read_plain(word("4")) == Range { column: 0, first: 4, last: 4, step: 1 }
  expect read_plain(word(each("1,2", "1-3x2", "1-3x1", "3-1"))) fails Mistake { column: 0, .. }
}

type Small = Int where 0 <= it <= 12

test "a range is accepted just when its steps land on its end" (
  first: Small,
  last: Small,
  step: Small,
) {
  text = "{first}-{last}x{step}"
  if step > 0 and any steps in 0..=12 { first + steps * step == last } {
    expect frames_in(text) == model.expand(text)
  } else {
    expect frames_in(text) fails Mistake { .. }
  }
}

type Number = Int where 0 <= it <= 120
type Width = Int where 1 <= it <= 4

// A frame or a range, whose numbers are all padded with zeros to `width`.
data Item { first: Number, steps: Small?, step: Width?, width: Width }

fn Item.text(self) -> Text {
  start = @first.zero_pad(@width)
  steps = @steps else return start
  range = "{start}-{(@first + steps * (@step else 1)).zero_pad(@width)}"
  if @step is some(step) { "{range}x{step.zero_pad(@width)}" } else { range }
}

test "padding is refused just where it makes three digits after a comma" (
  first: Item,
  rest: List<Item>,
) {
  items = ([first] + rest).map(item => item.text())
  text = items.join(",")
  if rest.find_where(item => item.width == 3 and item.first < 100) is some(at) {
    column = items[..at + 1].join(",").size + 1
    expect complaint(text).starts_with("{column}: frames are written without separators")
  } else {
    expect frames_in(text) == model.expand(text)
  }
}

type Group = Int where 0 <= it <= 999

// Only a number such as 1,100, in which no group begins with 0, can pass for a list.
test "a frame with separators is refused if any later group is below 100" (
  millions: Small,
  thousands: Group,
  units: Group,
) {
  frame = millions * 1_000_000 + thousands * 1000 + units
  if (frame >= 1000 and units < 100) or (millions > 0 and thousands < 100) {
    written = frame.with_commas()
    for text in [
      written,
      "{written}-{(frame + 40).with_commas()}",
      "1-5,{written}",
      "0-{written}",
    ] {
      expect (text, complaint(text).contains("without separators")) == (text, true)
    }
  }
}

test "a list's first mistake is reported, even if a separator comes after it" {
  expect complaint("993-1,040") == "0: this range runs backward, from 993 to 1"
  expect complaint(each("1,040-1", "1,040x2", "1,040-")).starts_with("2: frames are written")
}
