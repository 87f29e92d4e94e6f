fn clip(shot: Str, start: Int, end: Int) -> Clip { Clip { shot, start, end, source: 100 } }

// Returns the first and last frame of each run of the shot that's seen.
fn seen_runs(tracks: [List<Clip>], shot: Str) -> List<(Int, Int)> {
  seen = Timeline { tracks: tracks.map(clips => Track { clips }) }.seen()
  seen.by_shot[shot].runs.map(run => (run.start, run.end - 1))
}

test "an upper clip hides the middle of a lower one" {
  tracks: List<List<Clip>> = [[clip("top", 3, 6)], [clip("low", 0, 10)]]
  expect seen_runs(tracks, "top") == [(100, 102)]
  expect seen_runs(tracks, "low") == [(100, 102), (106, 109)]
}

test "a transparent clip hides nothing, but can be hidden" {
  smoke = Clip { ..clip("smoke", 0, 10), is_transparent: true }
  expect seen_runs([[smoke], [clip("low", 0, 10)]], "low") == [(100, 109)]
  expect seen_runs([[clip("top", 0, 4)], [smoke]], "smoke") == [(104, 109)]
}

test "two tracks together can hide a whole shot" {
  expect seen_runs([[clip("a", 0, 5)], [clip("b", 5, 10)], [clip("low", 0, 10)]], "low") == []
}

test "a frame that's used twice is listed once" {
  expect seen_runs([[clip("a", 0, 5), clip("a", 20, 28)]], "a") == [(100, 107)]
}
