// Stacked tracks of clips, and which source frames reach the screen.
import ./clips { Clip, max_frame }
import ./frames { FrameSet, Span, covers }
import ./shots { ShotFrames, lists }

// Two clips on a track overlap where one dissolves into the other.
pub data Track { clips: List<Clip> }

// The top track comes first.
pub data Timeline { tracks: List<Track> }

pub fn Timeline.is_empty(self) -> Bool { @tracks.all(track => track.clips.is_empty()) }

// A track hides those below it where it has a clip, and nothing there can be seen through.
pub spec fn Track.hides(self, time: Int) -> Bool {
  (any clip in @clips { clip.start <= time < clip.end })
    and not any clip in @clips { clip.lets_through(time) }
}

pub spec fn is_hidden(above: [Track], time: Int) -> Bool {
  any track in above { track.hides(time) }
}

pub spec fn shows(clip: Clip, above: [Track], shot: Text, frame: Int) -> Bool {
  clip.shot == shot and any time in clip.start..clip.end {
    clip.shown_at(time) == frame and not is_hidden(above, time)
  }
}

pub spec fn Timeline.reaches_screen(self, shot: Text, frame: Int) -> Bool {
  any level in 0..@tracks.size {
    any clip in @tracks[level].clips { shows(clip, @tracks[..level], shot, frame) }
  }
}

pub spec fn shows_during(clip: Clip, above: [Track], times: Span, shot: Text, frame: Int) -> Bool {
  clip.shot == shot and any time in clip.start..clip.end {
    times.has(time) and clip.shown_at(time) == frame and not is_hidden(above, time)
  }
}

pub spec fn Timeline.reaches_screen_during(self, times: Span, shot: Text, frame: Int) -> Bool {
  any level in 0..@tracks.size {
    any clip in @tracks[level].clips { shows_during(clip, @tracks[..level], times, shot, frame) }
  }
}

spec fn Track.has_clip_during(self, times: Span, shot: Text) -> Bool {
  any clip in @clips {
    clip.shot == shot and max(clip.start, times.start) < min(clip.end, times.end)
  }
}

pub spec fn Timeline.lies_within(self, times: Span) -> Bool {
  every track in @tracks {
    every clip in track.clips { times.start <= clip.start and clip.end <= times.end }
  }
}

// A shot that's wholly hidden is in the result too, with no frames.
pub fn Timeline.seen(self) -> ShotFrames {
  claim every shot: Text {
    every frame: Int { result.has(shot, frame) == @reaches_screen(shot, frame) }
  }

  @seen_during(Span { start: 0, end: max_frame + 1 })
}

// The result has each shot with a clip at those times, even if it's hidden throughout.
pub fn Timeline.seen_during(self, times: Span) -> ShotFrames {
  claim every shot: Text {
    every frame: Int {
      result.has(shot, frame) == @reaches_screen_during(times, shot, frame)
    }
  }

  var seen = Map<Text, List<Span>>(), hidden = FrameSet.of([])
  for level, track in @tracks {
    invariant every time: Int { hidden.has(time) == is_hidden(@tracks[..level], time) }
    invariant every shot: Text {
      every frame: Int {
        lists(seen, shot, frame) == any done in 0..level {
          any clip in @tracks[done].clips {
            shows_during(clip, @tracks[..done], times, shot, frame)
          }
        }
      }
    }

    track.add_seen(edit seen, hidden, times)
    hidden.add_all(track.opaque_times())
  }

  ShotFrames.of(seen)
}

pub proof fn stretches_that_meet_lose_nothing(
  timeline: Timeline,
  start: Int,
  middle: Int,
  end: Int,
) {
  require start <= middle <= end
  claim every shot: Text, frame: Int {
    timeline.reaches_screen_during(Span { start, end }, shot, frame)
      == (timeline.reaches_screen_during(Span { start, end: middle }, shot, frame)
        or timeline.reaches_screen_during(Span { start: middle, end }, shot, frame))
  }
}

pub proof fn a_whole_stretch_sees_everything(timeline: Timeline, times: Span) {
  require timeline.lies_within(times)
  claim every shot: Text, frame: Int {
    timeline.reaches_screen_during(times, shot, frame) == timeline.reaches_screen(shot, frame)
  }
}

// A clip loses frames only to higher tracks, so neither shot of a dissolve can hide the other.
pub proof fn both_shots_of_a_dissolve_are_seen(
  timeline: Timeline,
  level: Size,
  outgoing: Clip,
  incoming: Clip,
  time: Int,
) {
  require level < timeline.tracks.size, not is_hidden(timeline.tracks[..level], time)
  require timeline.tracks[level].clips.has(outgoing), timeline.tracks[level].clips.has(incoming)
  require outgoing.start <= incoming.start <= time < outgoing.end <= incoming.end
  claim timeline.reaches_screen(outgoing.shot, outgoing.shown_at(time))
  claim timeline.reaches_screen(incoming.shot, incoming.shown_at(time))
}

fn Track.opaque_times(self) -> FrameSet {
  claim every time: Int { result.has(time) == @hides(time) }

  filled = FrameSet.of(@clips.map(clip => clip.span()))
  filled.without(FrameSet.of(@clips.flat_map(clip => clip.see_through())))
}

spec fn shows_outside(clip: Clip, hidden: FrameSet, times: Span, frame: Int) -> Bool {
  any time in clip.start..clip.end {
    times.has(time) and clip.shown_at(time) == frame and not hidden.has(time)
  }
}

fn Track.add_seen(self, edit seen: Map<Text, List<Span>>, hidden: FrameSet, times: Span) {
  claim every shot: Text {
    every frame: Int {
      lists(seen, shot, frame)
        == (lists(old seen, shot, frame) or any clip in @clips {
          clip.shot == shot and shows_outside(clip, hidden, times, frame)
        })
    }
  }

  claim every shot: Text {
    seen.has(shot) == ((old seen).has(shot) or @has_clip_during(times, shot))
  }

  for clip in @clips {
    if clip.span().overlap(times).size() > 0 {
      seen.get_or_insert(clip.shot, []).append(visible_source(clip, hidden, times))
    }
  }
}

// The clip isn't trimmed to the times, since a new start would round its speed differently.
fn visible_source(clip: Clip, hidden: FrameSet, times: Span) -> List<Span> {
  claim every frame: Int {
    covers(result, frame) == shows_outside(clip, hidden, times, frame)
  }

  hidden.gaps_in(clip.span().overlap(times)).flat_map(part => clip.source_during(part))
}
