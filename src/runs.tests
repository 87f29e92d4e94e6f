// How tests say which frames a set holds. It doesn't use the report's way of writing them, which is
// itself under test.
import ./frames { FrameSet }
import ./shots { ShotFrames }

// Writes each run as its first and last frame, both included, as in "1-5,9-9". An empty set is
// written as "none".
pub fn runs_of(set: FrameSet) -> Text {
  if set.runs.is_empty() { return "none" }
  set.runs.map(run => "{run.start}-{run.end - 1}").join(",")
}

// Does that for each shot, as in "a 1-5,9-9; b none". With no shot to write, it's just "none".
pub fn runs_by_shot(shots: ShotFrames, skips_empty: Bool = false) -> Text {
  names = shots.names().filter(shot => not (skips_empty and shots.by_shot[shot].runs.is_empty()))
  if names.is_empty() { return "none" }
  names.map(shot => "{shot} {runs_of(shots.by_shot[shot])}").join("; ")
}
