fn clip(shot: Str, start: Int, end: Int) -> Clip { Clip { shot, start, end, source: 100 } }

// Returns the first and last frame of each run of the shot that's seen.
fn seen_runs(tracks: [List<Clip>], shot: Str) -> List<(Int, Int)> {
  seen = Timeline { tracks: tracks.map(clips => Track { clips }) }.seen()
  seen.by_shot[shot].runs.map(run => (run.start, run.end - 1))
}

test "an upper clip hides the middle of a lower one" {
  tracks: List<List<Clip>> = [[clip("top", 3, 6)], [clip("low", 0, 10)]]
  expect seen_runs(tracks, "top") == [(100, 102)]
  expect seen_runs(tracks, "low") == [(100, 102), (106, 109)]
}

test "a transparent clip hides nothing, but can be hidden" {
  smoke = Clip { ..clip("smoke", 0, 10), is_transparent: true }
  expect seen_runs([[smoke], [clip("low", 0, 10)]], "low") == [(100, 109)]
  expect seen_runs([[clip("top", 0, 4)], [smoke]], "smoke") == [(104, 109)]
}

test "two tracks together can hide a whole shot" {
  expect seen_runs([[clip("a", 0, 5)], [clip("b", 5, 10)], [clip("low", 0, 10)]], "low") == []
}

test "a frame that's used twice is listed once" {
  expect seen_runs([[clip("a", 0, 5), clip("a", 20, 28)]], "a") == [(100, 107)]
}

// Returns each shot that's listed for those times, with the first and last frame of its runs.
fn seen_between(tracks: [List<Clip>], start: Int, end: Int) -> List<(Text, List<(Int, Int)>)> {
  timeline = Timeline { tracks: tracks.map(clips => Track { clips }) }
  seen = timeline.seen_during(Span { start, end })
  seen.names().map(shot => (shot, seen.by_shot[shot].runs.map(run => (run.start, run.end - 1))))
}

test "a stretch has the shots with a clip in it, even hidden ones" {
  tracks: List<List<Clip>> = [[clip("top", 3, 6)], [clip("low", 0, 10), clip("next", 10, 20)]]
  expect seen_between(tracks, 0, 3) == [("low", [(100, 102)])]
  expect seen_between(tracks, 4, 6) == [("low", []), ("top", [(101, 102)])]
  expect seen_between(tracks, 6, 11) == [("low", [(106, 109)]), ("next", [(100, 100)])]
  expect seen_between(tracks, 20, 30) == []
}

test "a clip that begins before a stretch keeps its rhythm" {
  slow = Clip { ..clip("a", 0, 10), speed: 500_000 }
  expect seen_between([[slow]], 1, 3) == [("a", [(100, 101)])]
  fast = Clip { ..clip("a", 0, 10), speed: -1_500_000 }
  expect seen_between([[fast]], 1, 4) == [("a", [(96, 97), (99, 99)])]
}

test "a fade that begins before a stretch ends where it did" {
  fading = Clip { ..clip("top", 0, 10), fade_in: 4 }
  expect seen_between([[fading], [clip("low", 0, 10)]], 2, 8)
    == [("low", [(102, 103)]), ("top", [(102, 107)])]
}

test "only the stretch's part of a fast clip is worked out" {
  fast = Clip { ..clip("a", 0, max_frame), speed: 2_000_000 }
  expect seen_between([[fast]], 500_000_000, 500_000_001)
    == [("a", [(1_000_000_100, 1_000_000_100)])]
}
