import ./frames { FrameSet }
import ./runs { runs_of }

// Returns what a clip at 10, starting from source 100, shows from start up to end.
fn shown(percent: Int, start: Int, end: Int) -> FrameSet {
  clip = Clip { shot: "a", start: 10, end: 20, source: 100, speed: percent * 10_000 }
  FrameSet.of(clip.source_during(Span { start, end }))
}

expect runs_of(shown(100, 10, 20)) == "100-109"
expect runs_of(shown(-100, 10, 20)) == "91-100"
expect runs_of(shown(0, 12, 20)) == "100-100"
expect runs_of(shown(100, 15, 15)) == "none"

test "slow motion holds each frame for the same time, forward or backward" {
  expect runs_of(shown(50, 10, 12)) == "100-100"
  expect runs_of(shown(-50, 10, 12)) == "100-100"
  expect runs_of(shown(50, 11, 15)) == "100-102"
  expect runs_of(shown(-50, 11, 15)) == "98-100"
}

test "a fast clip skips frames" {
  expect runs_of(shown(200, 10, 13)) == "100-100,102-102,104-104"
  expect runs_of(shown(150, 10, 15)) == "100-101,103-104,106-106"
  expect runs_of(shown(-300, 11, 13)) == "94-94,97-97"
}

test "the longest and fastest clip is exact" {
  clip = Clip { shot: "a", start: 0, end: max_frame, source: max_frame, speed: max_speed - 1 }
  expect clip.source_at(max_frame - 1) == 1_000_999_996_999
}
