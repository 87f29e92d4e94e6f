// Returns the first and last frame of each run that a clip at 10 shows, starting from source 100.
fn shown(percent: Int, start: Int, end: Int) -> List<(Int, Int)> {
  clip = Clip { shot: "a", start: 10, end: 20, source: 100, speed: percent * 10_000 }
  frames.FrameSet.of(clip.source_during(Span { start, end })).runs
    .map(run => (run.start, run.end - 1))
}

expect shown(100, 10, 20) == [(100, 109)]
expect shown(-100, 10, 20) == [(91, 100)]
expect shown(0, 12, 20) == [(100, 100)]
expect shown(100, 15, 15) == []

test "slow motion holds each frame for the same time, forward or backward" {
  expect shown(50, 10, 12) == [(100, 100)]
  expect shown(-50, 10, 12) == [(100, 100)]
  expect shown(50, 11, 15) == [(100, 102)]
  expect shown(-50, 11, 15) == [(98, 100)]
}

test "a fast clip skips frames" {
  expect shown(200, 10, 13) == [(100, 100), (102, 102), (104, 104)]
  expect shown(150, 10, 15) == [(100, 101), (103, 104), (106, 106)]
  expect shown(-300, 11, 13) == [(94, 94), (97, 97)]
}

test "the longest and fastest clip is exact" {
  clip = Clip { shot: "a", start: 0, end: max_frame, source: max_frame, speed: max_speed - 1 }
  expect clip.source_at(max_frame - 1) == 1_000_999_996_999
}
