import ./clips { Clip }
import ./timeline { Track }

// Cuts from one shot to the next every ten frames. Each comes with its first source frame.
fn cuts(shots: [(Str, Int)]) -> Timeline {
  clips = List.filled_by(shots.size, at => {
    Clip { shot: shots[at].0, start: at * 10, end: at * 10 + 10, source: shots[at].1 }
  })

  Timeline { tracks: [Track { clips }] }
}

fn runs(status: Str, shots: ShotFrames) -> List<Text> {
  shots.names().flat_map(shot => {
    shots.by_shot[shot].runs.map(run => "{shot} {status} {run.start}-{run.end - 1}")
  })
}

// Compares two edits from start up to end, with two spare frames.
fn changed(earlier: [(Str, Int)], later: [(Str, Int)], start: Int, end: Int) -> List<Text> {
  found = compare_during(cuts(earlier), cuts(later), 2, Span { start, end })
  runs("new", found.new_work)
    + runs("new+seen", found.new_and_seen)
    + runs("unneeded", found.unneeded)
}

test "a stretch has its own changes, and no others" {
  expect changed([("a", 100), ("b", 200)], [("c", 300), ("b", 205)], 10, 20)
    == ["b new 212-216", "b new+seen 212-214", "b unneeded 198-202"]
  expect changed([("a", 100), ("b", 200)], [("c", 300), ("b", 200)], 10, 20) == []
}

test "a new frame that's seen only outside the stretch is just spare in it" {
  expect changed([("a", 100)], [("b", 200)], 4, 6)
    == ["b new 202-207", "b new+seen 204-205", "a unneeded 102-107"]
}

test "a shot that moves into a stretch isn't new, and one that moves out is still needed" {
  expect changed([("a", 100), ("b", 200)], [("b", 200), ("a", 100)], 0, each(1..=20)) == []
}

test "a shot that moves and slips has only the frames that the whole edit gains and loses" {
  expect changed([("a", 100), ("b", 200)], [("b", 203), ("a", 103)], 0, 10)
    == ["b new 212-214", "b new+seen 212-212", "a unneeded 98-100"]
}
