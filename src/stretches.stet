// A stretch of the timeline, as --during names it.
import ./clips { Frame }
import ./frames { Span }
import ./ranges
import ./tokens { Token }

// Both ends are included.
pub data Stretch { first: Frame, last: Frame } where first <= last

pub fn Stretch.times(self) -> Span {
  claim every time: Int { result.has(time) == (@first <= time <= @last) }

  Span { start: @first, end: @last + 1 }
}

pub Stretch is Shown {
  fn text(self) -> Text { "{@first}-{@last}" }
}

pub Stretch is FromText {
  misfit = "must be one frame or a forward range such as 1200-2399, from 0 to 999999999"

  fn read(text: Str) -> Stretch? {
    // The argument is read as the only word on a line. Its column is never shown, since `misfit` is
    // printed in place of any mistake.
    word = Token { column: 0, kind: :word, text }
    range = ranges.read_plain(word) catch _ { return none }
    Stretch { first: range.first, last: range.last }
  }
}
