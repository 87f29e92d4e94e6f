// The brief's rules about cuts and dissolves. They hold for any `is_reading` of a line, which is
// what bars.read_track is proved to return.
import ./clips { Clip }
import ./notation {
  fits, is_drawn, is_label, is_reading, label_start, label_stop, left_edge, right_edge,
}
import ./ruler { Ruler, edges_rise }
import ./timeline { Timeline, both_shots_of_a_dissolve_are_seen, is_hidden }
import ./tokens { Token, are_in_order }

// The token is the '[' of a '][', with no space between them.
pub spec fn is_cut(line: [Token], at: Int) -> Bool {
  0 < at < line.size
    and line[at - 1].kind is :close
    and line[at].kind is :open
    and line[at].column == line[at - 1].column + 1
}

pub spec fn is_only_clip(clips: [Clip], only: Int, time: Int) -> Bool {
  every at, clip in clips { (clip.start <= time < clip.end) == (at == only) }
}

// One clip has the frame before a cut, and another has the frame after it. Neither frame is left
// empty, and neither is in two clips.
pub proof fn a_straight_cut_never_drops_or_doubles(
  line: [Token],
  ruler: Ruler,
  clips: [Clip],
  at: Int,
) {
  require are_in_order(line), is_reading(clips, line, ruler), is_cut(line, at)
  claim any before in 0..clips.size, after in 0..clips.size {
    before != after
      and ruler.has_edge(line[at].column, clips[after].start)
      and is_only_clip(clips, before, clips[after].start - 1)
      and is_only_clip(clips, after, clips[after].start)
  }

  before_stop = at - if line[at - 2].kind is :slashes { 2 } else { 1 }
  before_first = label_start(line, before_stop)
  after_first = at + if line[at + 1].kind is :slashes { 2 } else { 1 }
  after_stop = label_stop(line, after_first)
  prove is_label(line, before_first, before_stop), is_label(line, after_first, after_stop)
  before = clip_of(line, ruler, clips, before_first, before_stop)
  after = clip_of(line, ruler, clips, after_first, after_stop)
  cut = clips[after].start
  edges_rise(ruler, line[at].column, cut, line[at].column, clips[before].end)
  prove clips[before].end == cut  // The right side of the ']' is the left side of the '['.
  has_frames(line, ruler, clips[before], before_first, before_stop)
  has_frames(line, ruler, clips[after], after_first, after_stop)

  // Every other clip keeps clear of the cut.
  prove every other in 0..clips.size {
    (other == before or other == after or clips[other].end < cut or cut < clips[other].start)
  } by {
    prove every first in 0..line.size, stop in first..line.size {
      if is_drawn(clips[other], line, ruler, first, stop) {
        other == before or other == after or clips[other].end < cut or cut < clips[other].start
      }
    } by {
      if first < before_first {
        edges_rise(ruler, right_edge(line, stop), clips[other].end, line[at].column, cut)
      } else if first > after_first {
        notation.starts_rise(
          line,
          ruler,
          clips[after],
          after_first,
          after_stop,
          clips[other],
          first,
          stop,
        )
      } else {
        same = if first == before_first { before } else { after }
        edges_rise(
          ruler,
          left_edge(line, first),
          clips[other].start,
          left_edge(line, first),
          clips[same].start,
        )
      }
    }
  }

  prove is_only_clip(clips, before, cut - 1), is_only_clip(clips, after, cut)
}

spec fn clip_of(line: [Token], ruler: Ruler, clips: [Clip], first: Int, stop: Int) -> Int {
  claim if is_reading(clips, line, ruler) and is_label(line, first, stop) {
    0 <= result < clips.size and is_drawn(clips[result], line, ruler, first, stop)
  }

  clips.find_where(clip => is_drawn(clip, line, ruler, first, stop)) else 0
}

proof fn has_frames(line: [Token], ruler: Ruler, clip: Clip, first: Int, stop: Int) {
  require are_in_order(line), is_drawn(clip, line, ruler, first, stop)
  claim clip.start < clip.end

  edges_rise(ruler, left_edge(line, first), clip.start, right_edge(line, stop), clip.end)
}

// Two labels have slashes between them. At any time under those slashes that a higher track doesn't
// hide, the clips of both labels reach the screen.
pub proof fn a_drawn_dissolve_shows_both_shots(
  line: [Token],
  ruler: Ruler,
  clips: [Clip],
  first: Int,
  slashes: Int,
  stop: Int,
  timeline: Timeline,
  level: Size,
) {
  require are_in_order(line), is_reading(clips, line, ruler)
  require is_label(line, first, slashes), is_label(line, slashes + 1, stop)
  require level < timeline.tracks.size,
    every clip in clips { timeline.tracks[level].clips.has(clip) }
  claim any outgoing in clips, incoming in clips {
    is_drawn(outgoing, line, ruler, first, slashes)
      and is_drawn(incoming, line, ruler, slashes + 1, stop)
      and ruler.has_edge(line[slashes].column, incoming.start)
      and ruler.has_edge(line[slashes].right(), outgoing.end)
      and outgoing.start < incoming.start < outgoing.end < incoming.end
      and are_both_seen(timeline, level, outgoing, incoming)
  }

  outgoing = clips[clip_of(line, ruler, clips, first, slashes)]
  incoming = clips[clip_of(line, ruler, clips, slashes + 1, stop)]
  notation.starts_rise(line, ruler, outgoing, first, slashes, incoming, slashes + 1, stop)
  edges_rise(ruler, line[slashes].column, incoming.start, line[slashes].right(), outgoing.end)
  edges_rise(ruler, line[slashes].right(), outgoing.end, right_edge(line, stop), incoming.end)
  prove every time in incoming.start..outgoing.end {
    if not is_hidden(timeline.tracks[..level], time) {
      timeline.reaches_screen(outgoing.shot, outgoing.shown_at(time))
        and timeline.reaches_screen(incoming.shot, incoming.shown_at(time))
    }
  } by {
    both_shots_of_a_dissolve_are_seen(timeline, level, outgoing, incoming, time)
  }
}

pub spec fn are_both_seen(timeline: Timeline, level: Int, outgoing: Clip, incoming: Clip) -> Bool {
  0 <= level < timeline.tracks.size and every time in incoming.start..outgoing.end {
    if not is_hidden(timeline.tracks[..level], time) {
      timeline.reaches_screen(outgoing.shot, outgoing.shown_at(time))
        and timeline.reaches_screen(incoming.shot, incoming.shown_at(time))
    }
  }
}
