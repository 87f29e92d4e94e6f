// What a new edit changes for the effects artists.
import ./frames { Span }
import ./shots { ShotFrames }
import ./timeline { Timeline }

pub data Changes {
  new_work: ShotFrames,
  new_and_seen: ShotFrames,  // The part of the new work that isn't just spare frames.
  unneeded: ShotFrames,
}

pub spec fn is_needed(timeline: Timeline, spare: Int, shot: Text, frame: Int) -> Bool {
  frame >= 0 and any near in frame - spare..=frame + spare { timeline.reaches_screen(shot, near) }
}

pub fn compare(earlier: Timeline, later: Timeline, spare: Size) -> Changes {
  claim every shot: Text {
    every frame: Int {
      result.new_work.has(shot, frame)
        == (is_needed(later, spare, shot, frame) and not is_needed(earlier, spare, shot, frame))
    }
  }

  claim every shot: Text {
    every frame: Int {
      result.unneeded.has(shot, frame)
        == (is_needed(earlier, spare, shot, frame) and not is_needed(later, spare, shot, frame))
    }
  }

  claim every shot: Text {
    every frame: Int {
      result.new_and_seen.has(shot, frame)
        == (later.reaches_screen(shot, frame) and not is_needed(earlier, spare, shot, frame))
    }
  }

  // A shot that shows no frame it didn't show before has no new work, wherever it has moved to and
  // whatever has happened to the other shots.
  claim every shot: Text {
    if every frame: Int {
      earlier.reaches_screen(shot, frame) or not later.reaches_screen(shot, frame)
    } {
      every frame: Int { not result.new_work.has(shot, frame) }
    }
  }

  // Nobody is told to drop a frame that's on screen, and none gets there without being ordered.
  claim every shot: Text {
    every frame: Int {
      if frame >= 0 and later.reaches_screen(shot, frame) {
        not result.unneeded.has(shot, frame)
          and (is_needed(earlier, spare, shot, frame) or result.new_work.has(shot, frame))
      }
    }
  }

  seen = later.seen()
  needed = seen.with_spare(spare)
  needed_before = earlier.seen().with_spare(spare)
  Changes {
    new_work: needed.without(needed_before),
    new_and_seen: seen.without(needed_before),
    unneeded: needed_before.without(needed),
  }
}

spec fn is_needed_during(
  timeline: Timeline,
  spare: Int,
  times: Span,
  shot: Text,
  frame: Int,
) -> Bool {
  frame >= 0 and any near in frame - spare..=frame + spare {
    timeline.reaches_screen_during(times, shot, near)
  }
}

// A stretch needs nothing that the whole edit doesn't, and no less if it takes in every clip.
proof fn needs_of_a_stretch(cut: Timeline, spare: Int, times: Span) {
  claim every shot: Text, frame: Int {
    if is_needed_during(cut, spare, times, shot, frame) { is_needed(cut, spare, shot, frame) }
  }

  claim every shot: Text, frame: Int {
    if cut.lies_within(times) and is_needed(cut, spare, shot, frame) {
      is_needed_during(cut, spare, times, shot, frame)
    }
  }
}

// The part of the changes that belongs to a stretch. Comparing only the two stretches would take a
// shot that has moved into it for new work, and one that has moved out for unneeded.
pub fn compare_during(earlier: Timeline, later: Timeline, spare: Size, times: Span) -> Changes {
  claim every shot: Text, frame: Int {
    result.new_work.has(shot, frame)
      == (is_needed_during(later, spare, times, shot, frame)
        and not is_needed(earlier, spare, shot, frame))
  }

  claim every shot: Text, frame: Int {
    result.unneeded.has(shot, frame)
      == (is_needed_during(earlier, spare, times, shot, frame)
        and not is_needed(later, spare, shot, frame))
  }

  claim every shot: Text, frame: Int {
    result.new_and_seen.has(shot, frame)
      == (later.reaches_screen_during(times, shot, frame)
        and not is_needed(earlier, spare, shot, frame))
  }

  // Moving a shot creates no new work, even if it moves into the stretch.
  claim every shot: Text {
    if every frame: Int {
      earlier.reaches_screen(shot, frame) or not later.reaches_screen(shot, frame)
    } {
      every frame: Int { not result.new_work.has(shot, frame) }
    }
  }

  // Nobody is told to drop a frame that's on screen anywhere in the edit.
  claim every shot: Text, frame: Int {
    if later.reaches_screen(shot, frame) { not result.unneeded.has(shot, frame) }
  }

  // A stretch that takes in both edits has the very changes that `compare` claims.
  claim if earlier.lies_within(times) and later.lies_within(times) {
    every shot: Text, frame: Int {
      was_needed = is_needed(earlier, spare, shot, frame)
      is_needed_now = is_needed(later, spare, shot, frame)
      result.new_work.has(shot, frame) == (is_needed_now and not was_needed)
        and result.new_and_seen.has(shot, frame)
          == (later.reaches_screen(shot, frame) and not was_needed)
        and result.unneeded.has(shot, frame) == (was_needed and not is_needed_now)
    }
  }

  proof needs_of_a_stretch(earlier, spare, times)
  proof needs_of_a_stretch(later, spare, times)
  whole = compare(earlier, later, spare)
  seen = later.seen_during(times)
  Changes {
    new_work: whole.new_work.within(seen.with_spare(spare)),
    new_and_seen: whole.new_and_seen.within(seen),
    unneeded: whole.unneeded.within(earlier.seen_during(times).with_spare(spare)),
  }
}
