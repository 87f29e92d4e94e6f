// The frame ruler, which says what frame each column of a drawing begins at.
import ./clips { Frame }
import ./syntax { read_frame }
import ./tokens { Mistake, Token }

// The column that a number's first digit is in begins at that frame.
pub data Mark { column: Size, frame: Frame }

pub type Ruler { pub readonly marks: List<Mark> }
  claim @marks.size >= 2, rises(@marks)

pub spec fn rises(marks: [Mark]) -> Bool {
  every later in 0..marks.size {
    every earlier in 0..later {
      marks[earlier].column < marks[later].column and marks[earlier].frame < marks[later].frame
    }
  }
}

// There are two or more numbers. Each is a frame, and is higher than the one before it.
spec fn are_rising_frames(numbers: [Token]) -> Bool {
  numbers.size >= 2 and every at, number in numbers {
    number.text.parse_digits(10) is some(frame)
      and frame <= 999_999_999
      and (at == 0 or (numbers[at - 1].text.parse_digits(10) is some(before) and before < frame))
  }
}

pub fn Ruler.read(heading: Token, numbers: [Token]) -> Ruler {
  claim succeeds == are_rising_frames(numbers)
  claim if succeeds {
    result.marks.size == numbers.size and every at, mark in result.marks {
      mark.column == numbers[at].column and numbers[at].text.parse_digits(10) == mark.frame
    }
  }

  var marks = List<Mark>()
  for number in numbers {
    mark = Mark { column: number.column, frame: read_frame(number) }
    if marks.last() is some(last) {
      if mark.column <= last.column { panic("tokens come from left to right") }
      if mark.frame <= last.frame {
        fail number.mistake("the ruler's numbers must rise, but {mark.frame} follows {last.frame}")
      }
    }

    marks.push(mark)
  }

  if marks.size < 2 { fail heading.mistake("a ruler needs at least two numbers") }
  Ruler { marks }
}

// The frame is just as far from one mark to the other as the column is.
pub spec fn is_in_proportion(left: Mark, right: Mark, column: Int, frame: Int) -> Bool {
  left.column <= column <= right.column
    and (frame - left.frame) * (right.column - left.column)
      == (column - left.column) * (right.frame - left.frame)
}

// Each column between the two marks holds the same whole number of frames.
pub spec fn is_to_scale(left: Mark, right: Mark) -> Bool {
  left.column < right.column and (right.frame - left.frame) % (right.column - left.column) == 0
}

// An edge may be drawn at a number, or between two where the drawing is to scale.
pub spec fn Ruler.is_exact(self, column: Int) -> Bool {
  (any mark in @marks { mark.column == column }) or any at in 1..@marks.size {
    @marks[at - 1].column < column < @marks[at].column and is_to_scale(@marks[at - 1], @marks[at])
  }
}

// An edge may be drawn at the column, and stands for this frame.
pub spec fn Ruler.has_edge(self, column: Int, frame: Int) -> Bool {
  opaque
  @is_exact(column)
    and any at in 1..@marks.size { is_in_proportion(@marks[at - 1], @marks[at], column, frame) }
}

// One column has one frame, and a column that's further right has a later one.
pub proof fn edges_rise(
  ruler: Ruler,
  column: Int,
  frame: Int,
  other_column: Int,
  other_frame: Int,
) {
  require ruler.has_edge(column, frame), ruler.has_edge(other_column, other_frame)
  claim (column < other_column) == (frame < other_frame)
  claim (column == other_column) == (frame == other_frame)

  spec marks = ruler.marks
  prove every at in 1..marks.size, other in 1..marks.size {
    if is_in_proportion(marks[at - 1], marks[at], column, frame)
        and is_in_proportion(marks[other - 1], marks[other], other_column, other_frame) {
      is_same_order(column, other_column, frame, other_frame)
    }
  } by {
    keeps_order(marks[at - 1], marks[at], column, frame, marks[at - 1].column, marks[at - 1].frame)
  }
}

pub spec fn Ruler.start(self) -> Int { @marks[0].frame }
pub spec fn Ruler.end(self) -> Int { @marks[@marks.size - 1].frame }

pub proof fn edge_is_on_the_ruler(ruler: Ruler, column: Int, frame: Int) {
  require ruler.has_edge(column, frame)
  claim ruler.start() <= frame <= ruler.end()
}

spec fn is_same_order(column: Int, other_column: Int, frame: Int, other_frame: Int) -> Bool {
  (column < other_column) == (frame < other_frame)
    and (column == other_column) == (frame == other_frame)
}

proof fn keeps_order(
  left: Mark,
  right: Mark,
  column: Int,
  frame: Int,
  other_column: Int,
  other_frame: Int,
) {
  require left.column < right.column, left.frame < right.frame
  require is_in_proportion(left, right, column, frame),
    is_in_proportion(left, right, other_column, other_frame)
  claim is_same_order(column, other_column, frame, other_frame)
}

// Returns the frame that begins at the left side of a column. An edge between two marks is only
// accepted where the drawing is to scale, since elsewhere it's likelier to be a slip.
pub fn Ruler.frame_at(self, column: Int) -> Frame {
  claim succeeds == @is_exact(column)
  claim if succeeds { @has_edge(column, result) }
  claim every mark in @marks {
    if mark.column == column { succeeds and result == mark.frame }
  }

  claim if succeeds {
    any at in 1..@marks.size { is_in_proportion(@marks[at - 1], @marks[at], column, result) }
  }

  at = @marks.partition_point(mark => mark.column < column)
  right = @marks.get(at)
    else fail Mistake { column, message: "this edge is after the ruler's last number" }
  if right.column == column { return right.frame }
  if at == 0 {
    fail Mistake { column, message: "this edge is before the ruler's first number" }
  }

  left = @marks[at - 1]
  length = right.frame - left.frame
  width = right.column - left.column
  if length % width != 0 {
    fail Mistake {
      column,
      message: "this edge isn't on an exact frame, as the {width} columns from {left.frame} to {right.frame} don't each hold a whole number of frames",
    }
  }

  left.frame + (column - left.column) * (length / width)
}

// A line of ticks is only for the eye, but a `|` away from a number would mislead it.
pub fn Ruler.check_ticks(self, line: Str) {
  require is_ticks(line)

  numbered = Set.of(@marks.map(mark => mark.column))
  for column, byte in line.bytes {
    if byte == '|' and not numbered.has(column) {
      fail Mistake {
        column,
        message: "a '|' belongs under the first digit of a number on the ruler",
      }
    }
  }
}

pub fn is_ticks(line: Str) -> Bool { line.bytes.all(byte => byte is ' ' | '|' | '.' | '-') }
