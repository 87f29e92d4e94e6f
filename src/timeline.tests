import ./runs { runs_by_shot, runs_of }

fn clip(shot: Str, start: Int, end: Int) -> Clip { Clip { shot, start, end, source: 100 } }

fn stack(tracks: [List<Clip>]) -> Timeline {
  Timeline { tracks: tracks.map(clips => Track { clips }) }
}

test "an upper clip hides the middle of a lower one" {
  tracks: List<List<Clip>> = [[clip("top", 3, 6)], [clip("low", 0, 10)]]
  expect runs_of(stack(tracks).seen().by_shot["top"]) == "100-102"
  expect runs_of(stack(tracks).seen().by_shot["low"]) == "100-102,106-109"
}

test "a transparent clip hides nothing, but can be hidden" {
  smoke = Clip { ..clip("smoke", 0, 10), is_transparent: true }
  expect runs_of(stack([[smoke], [clip("low", 0, 10)]]).seen().by_shot["low"]) == "100-109"
  expect runs_of(stack([[clip("top", 0, 4)], [smoke]]).seen().by_shot["smoke"]) == "104-109"
}

test "two tracks together can hide a whole shot" {
  seen = stack([[clip("a", 0, 5)], [clip("b", 5, 10)], [clip("low", 0, 10)]]).seen()
  expect runs_of(seen.by_shot["low"]) == "none"
}

test "a frame that's used twice is listed once" {
  expect runs_of(stack([[clip("a", 0, 5), clip("a", 20, 28)]]).seen().by_shot["a"]) == "100-107"
}

fn seen_during(tracks: [List<Clip>], start: Int, end: Int) -> ShotFrames {
  stack(tracks).seen_during(Span { start, end })
}

test "a stretch has the shots with a clip in it, even hidden ones" {
  tracks: List<List<Clip>> = [[clip("top", 3, 6)], [clip("low", 0, 10), clip("next", 10, 20)]]
  expect runs_by_shot(seen_during(tracks, 0, 3)) == "low 100-102"
  expect runs_by_shot(seen_during(tracks, 4, 6)) == "low none; top 101-102"
  expect runs_by_shot(seen_during(tracks, 6, 11)) == "low 106-109; next 100-100"
  expect runs_by_shot(seen_during(tracks, 20, 30)) == "none"
}

test "a clip that begins before a stretch keeps its rhythm" {
  slow = Clip { ..clip("a", 0, 10), speed: 500_000 }
  expect runs_by_shot(seen_during([[slow]], 1, 3)) == "a 100-101"
  fast = Clip { ..clip("a", 0, 10), speed: -1_500_000 }
  expect runs_by_shot(seen_during([[fast]], 1, 4)) == "a 96-97,99-99"
}

test "a fade that begins before a stretch ends where it did" {
  fading = Clip { ..clip("top", 0, 10), fade_in: 4 }
  expect runs_by_shot(seen_during([[fading], [clip("low", 0, 10)]], 2, 8))
    == "low 102-103; top 102-107"
}

test "only the stretch's part of a fast clip is worked out" {
  fast = Clip { ..clip("a", 0, max_frame), speed: 2_000_000 }
  expect runs_by_shot(seen_during([[fast]], 500_000_000, 500_000_001)) == "a 1000000100-1000000100"
}
