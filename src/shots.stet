// A set of source frames for each shot.
import ./frames { FrameSet, Span, are_between, count_between, covers }

// A shot's set may be empty. That's how `list` knows of a shot that's drawn but wholly hidden. The
// methods that add or take away frames keep each shot too, even if it's left with none. To pass
// over such shots, use `map_with_frames` or `names_with_frames`.
pub data ShotFrames { by_shot: Map<Text, FrameSet> }

pub spec fn ShotFrames.has(self, shot: Text, frame: Int) -> Bool {
  @by_shot.get(shot) is some(set) and set.has(frame)
}

pub spec fn lists(spans: Map<Text, List<Span>>, shot: Text, frame: Int) -> Bool {
  spans.get(shot) is some(listed) and covers(listed, frame)
}

pub fn ShotFrames.of(spans: Map<Text, List<Span>>) -> ShotFrames {
  claim every shot: Text {
    every frame: Int { result.has(shot, frame) == lists(spans, shot, frame) }
  }

  claim every shot: Text { result.by_shot.has(shot) == spans.has(shot) }

  var by_shot = Map<Text, FrameSet>()
  for shot, listed in spans { by_shot[shot] = FrameSet.of(listed) }
  ShotFrames { by_shot }
}

pub fn ShotFrames.names(self) -> List<Text> { @by_shot.keys().sorted() }

// The shots aren't sorted, which saves time for a caller that sorts what it makes of them.
pub fn ShotFrames.map_with_frames<T: Owned>(self, make: fn(Str, FrameSet) -> T) -> List<T> {
  @by_shot.filter_map((shot, set) => if set.is_empty() { none } else { make(shot, set) })
}

pub fn ShotFrames.names_with_frames(self) -> List<Text> {
  claim every shot: Text {
    result.has(shot) == any frame: Int { @has(shot, frame) }
  }

  @map_with_frames((shot, _) => copy shot).sorted()
}

pub fn ShotFrames.count(self) -> Int {
  claim every start: Int, end: Int {
    if every _, set in @by_shot { are_between(set.runs, start, end) } {
      result == @by_shot.values().sum(set => count_between(set.runs, start, end))
    }
  }

  @by_shot.map((_, set) => set.count()).sum()
}

// Spare frames go by which source frames are seen, and not by where the bars end. Otherwise moving
// a shot, or cutting it in two, could change them.
pub fn ShotFrames.with_spare(self, spare: Size) -> ShotFrames {
  claim every shot: Text {
    every frame: Int {
      result.has(shot, frame)
        == (frame >= 0 and any near in frame - spare..=frame + spare { @has(shot, near) })
    }
  }

  var by_shot = Map<Text, FrameSet>()
  for shot, set in @by_shot { by_shot[shot] = set.widened(spare) }
  ShotFrames { by_shot }
}

pub fn ShotFrames.without(self, other: ShotFrames) -> ShotFrames {
  claim every shot: Text {
    every frame: Int {
      result.has(shot, frame) == (@has(shot, frame) and not other.has(shot, frame))
    }
  }

  var by_shot = Map<Text, FrameSet>()
  for shot, set in @by_shot {
    by_shot[shot] = if other.by_shot.get(shot) is some(taken) { set.without(taken) } else { set }
  }

  ShotFrames { by_shot }
}

pub fn ShotFrames.within(self, other: ShotFrames) -> ShotFrames {
  claim every shot: Text {
    every frame: Int {
      result.has(shot, frame) == (@has(shot, frame) and other.has(shot, frame))
    }
  }

  // Taking away the frames that `other` lacks leaves those that both have.
  only_here = @without(other)
  @without(only_here)
}
