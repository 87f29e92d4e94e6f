fn ruler(line: Str) -> Ruler {
  words = tokens.split(line)
  Ruler.read(words[0], words[1..])
}

test "each segment of a ruler has its own scale" {
  drawn = ruler("frame 100  105  125")
  expect [6, 7, 11, 12, 15, 16].map(column => drawn.frame_at(column))
    == [100, 101, 105, 109, 121, 125]
}

test "where a segment isn't to scale, only its ends have a frame" {
  drawn = ruler("frame 0   6")
  expect drawn.frame_at(6) == 0 and drawn.frame_at(10) == 6
  expect drawn.frame_at(each(7..10)) fails Mistake { .. }
}

test "nothing is guessed beyond the ends of a ruler" {
  expect ruler("frame 10   15").frame_at(each(5, 12)) fails Mistake { .. }
}

test "a ruler has two or more frames, which rise" {
  expect ruler(each("frame", "frame 5")) fails Mistake { column: 0, .. }
  expect ruler("frame 5 {each("5", "4", "x", "-6", "6.5", "1000000000")}") fails Mistake {
    column: 8,
    ..,
  }
}

test "a tick has to be under a number's first digit" {
  drawn = ruler("frame 100  105")
  drawn.check_ticks("      |....|--")
  expect drawn.check_ticks("      |.....|") fails Mistake { column: 12, .. }
}
