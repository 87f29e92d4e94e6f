import ./model

fn written(numbers: [Int]) -> Text {
  frame_list(FrameSet.of(numbers.map(start => Span { start, end: start + 1 })))
}

expect written([]) == "none"
expect written([1, 2, 3, 9, 11]) == "1-3,9,11"
expect written([1, 3, 5, 8, 11, 14, 17, 18]) == "1-5x2,8-14x3,17-18"

test "a list of frames reads back as just those frames, once each" (is_in: [Bool; 24]) {
  numbers = List.filled_by(24, frame => frame).filter(frame => is_in[frame])
  expect model.expand(written(numbers)) == numbers
}
