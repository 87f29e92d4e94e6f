import ./clips { Clip }
import ./runs { runs_by_shot }
import ./timeline { Track }

// Cuts from one shot to the next every ten frames. Each comes with its first source frame.
fn cuts(shots: [(Str, Int)]) -> Timeline {
  clips = List.filled_by(shots.size, at => {
    Clip { shot: shots[at].0, start: at * 10, end: at * 10 + 10, source: shots[at].1 }
  })

  Timeline { tracks: [Track { clips }] }
}

// Compares two edits from start up to end, with two spare frames. Returns the new, new and seen,
// and unneeded frames.
fn changed(earlier: [(Str, Int)], later: [(Str, Int)], start: Int, end: Int) -> List<Text> {
  found = compare_during(cuts(earlier), cuts(later), 2, Span { start, end })
  statuses = [found.new_work, found.new_and_seen, found.unneeded]
  statuses.map(frames => runs_by_shot(frames, skips_empty: true))
}

test "a stretch has its own changes, and no others" {
  expect changed([("a", 100), ("b", 200)], [("c", 300), ("b", 205)], 10, 20)
    == ["b 212-216", "b 212-214", "b 198-202"]
  expect changed([("a", 100), ("b", 200)], [("c", 300), ("b", 200)], 10, 20)
    == ["none", "none", "none"]
}

test "a new frame that's seen only outside the stretch is just spare in it" {
  expect changed([("a", 100)], [("b", 200)], 4, 6) == ["b 202-207", "b 204-205", "a 102-107"]
}

test "a shot that moves into a stretch isn't new, and one that moves out is still needed" {
  expect changed([("a", 100), ("b", 200)], [("b", 200), ("a", 100)], 0, each(1..=20))
    == ["none", "none", "none"]
}

test "a shot that moves and slips has only the frames that the whole edit gains and loses" {
  expect changed([("a", 100), ("b", 200)], [("b", 203), ("a", 103)], 0, 10)
    == ["b 212-214", "b 212-212", "a 98-100"]
}
