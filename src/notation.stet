// What the line of a track means, as README.md describes it. Only claims use this module.
import ./clips { Clip }
import ./labels
import ./ruler { Ruler, edge_is_on_the_ruler, edges_rise }
import ./tokens { Token, are_in_order }

// Slashes beside a bracket have to touch it.
pub spec fn may_follow(before: Token, after: Token) -> Bool {
  is_touching = before.right() == after.column
  match before.kind {
    :open => after.kind is :word or (after.kind is :slashes and is_touching)
    :word => after.kind is not :open
    :slashes => after.kind is :word or (after.kind is :close and is_touching)
    :close => after.kind is :open
  }
}

// The line is a name, which may be left out, and then whole bars.
pub spec fn is_well_formed(line: [Token]) -> Bool {
  first = if line.size > 0 and line[0].kind is :word { 1 } else { 0 }
  first == line.size or are_bars(line, first, line.size)
}

pub spec fn are_bars(line: [Token], first: Int, stop: Int) -> Bool {
  0 <= first < stop <= line.size
    and line[first].kind is :open
    and line[stop - 1].kind is :close
    and every at in first + 1..stop { fits(line, at) }
}

// The token may follow the one before it, and slashes don't fill a whole bar.
pub spec fn fits(line: [Token], at: Int) -> Bool {
  1 <= at < line.size
    and may_follow(line[at - 1], line[at])
    and not (line[at].kind is :close and fades_in(line, at))
}

// The words from `first` up to `stop` are the whole label of one clip.
pub spec fn is_label(line: [Token], first: Int, stop: Int) -> Bool {
  0 < first < stop < line.size
    and line[first - 1].kind is not :word
    and line[stop].kind is not :word
    and every at in first..stop { line[at].kind is :word }
}

pub spec fn fades_in(line: [Token], first: Int) -> Bool {
  2 <= first <= line.size and line[first - 2].kind is :open and line[first - 1].kind is :slashes
}

pub spec fn fades_out(line: [Token], stop: Int) -> Bool {
  0 <= stop < line.size - 1 and line[stop].kind is :slashes and line[stop + 1].kind is :close
}

// A clip takes in the columns of the bracket or the slashes on each side of its label. Slashes
// against a bracket are a fade, and then it takes in both.
pub spec fn starts_as_drawn(
  line: [Token],
  ruler: Ruler,
  first: Int,
  start: Int,
  fade: Int,
) -> Bool {
  0 < first <= line.size
    and if fades_in(line, first) {
      ruler.has_edge(line[first - 2].column, start)
        and ruler.has_edge(line[first - 1].right(), start + fade)
    } else {
      ruler.has_edge(line[first - 1].column, start) and fade == 0
    }
}

pub spec fn ends_as_drawn(line: [Token], ruler: Ruler, stop: Int, end: Int, fade: Int) -> Bool {
  0 <= stop < line.size
    and if fades_out(line, stop) {
      ruler.has_edge(line[stop + 1].right(), end) and ruler.has_edge(line[stop].column, end - fade)
    } else {
      ruler.has_edge(line[stop].right(), end) and fade == 0
    }
}

pub spec fn is_drawn(clip: Clip, line: [Token], ruler: Ruler, first: Int, stop: Int) -> Bool {
  opaque
  is_label(line, first, stop)
    and labels.describes(line[first..stop], clip)
    and starts_as_drawn(line, ruler, first, clip.start, clip.fade_in)
    and ends_as_drawn(line, ruler, stop, clip.end, clip.fade_out)
}

// There's a clip for each label, from left to right, and no other.
pub spec fn is_reading(clips: [Clip], line: [Token], ruler: Ruler) -> Bool {
  is_well_formed(line) and reads_part(clips, line, ruler, 0, line.size)
}

pub spec fn reads_part(clips: [Clip], line: [Token], ruler: Ruler, from: Int, to: Int) -> Bool {
  opaque
  (every first in from..to, stop in first..to {
    if is_label(line, first, stop) {
      any clip in clips { is_drawn(clip, line, ruler, first, stop) }
    }
  })
    and (every clip in clips {
      any first in from..to, stop in first..to { is_drawn(clip, line, ruler, first, stop) }
    })
    and every later in 0..clips.size, earlier in 0..later {
      clips[earlier].start < clips[later].start
    }
}

// The line has to be accepted: its bars are whole, and each label and its edges give an exact clip.
pub spec fn is_readable(line: [Token], ruler: Ruler) -> Bool {
  is_well_formed(line) and every first in 0..line.size, stop in first..line.size {
    if is_label(line, first, stop) {
      any clip: Clip { is_drawn(clip, line, ruler, first, stop) }
    }
  }
}

// The rest of this module is steps for the proofs in bars.stet, joins.stet and drawing.stet.

pub spec fn left_edge(line: [Token], first: Int) -> Int {
  line.get(first - if fades_in(line, first) { 2 } else { 1 })?.column else 0
}

pub spec fn right_edge(line: [Token], stop: Int) -> Int {
  line.get(stop + if fades_out(line, stop) { 1 } else { 0 })?.right() else 0
}

pub spec fn label_start(line: [Token], stop: Int) -> Int {
  claim if 0 <= stop <= line.size {
    0 <= result <= stop
      and (result == 0 or line[result - 1].kind is not :word)
      and every at in result..stop { line[at].kind is :word }
  }

  if 0 < stop <= line.size and line[stop - 1].kind is :word {
    label_start(line, stop - 1)
  } else {
    stop
  }
}

pub spec fn label_stop(line: [Token], first: Int) -> Int {
  claim if 0 <= first <= line.size {
    first <= result <= line.size
      and (result == line.size or line[result].kind is not :word)
      and every at in first..result { line[at].kind is :word }
  }

  decreases line.size - first

  if 0 <= first < line.size and line[first].kind is :word {
    label_stop(line, first + 1)
  } else {
    first
  }
}

// In a line that has to be accepted, the ruler has a frame for each edge of a bracket or of slashes
// that a clip uses.
pub proof fn edges_are_exact(line: [Token], ruler: Ruler, at: Int) {
  require 0 <= at < line.size
  claim if is_readable(line, ruler)
      and (line[at].kind is :open or (line[at].kind is :slashes and not fades_in(line, at + 1))) {
    ruler.is_exact(line[at].column)
  }

  claim if is_readable(line, ruler)
      and (line[at].kind is :close or (line[at].kind is :slashes and not fades_out(line, at))) {
    ruler.is_exact(line[at].right())
  }

  if is_readable(line, ruler) and line[at].kind is not :word {
    if line[at].kind is not :close {
      if not fades_out(line, at) {
        first = at + if line[at + 1].kind is :slashes { 2 } else { 1 }
        prove is_label(line, first, label_stop(line, first))
      }
    }

    if line[at].kind is not :open {
      if not fades_in(line, at + 1) {
        stop = at - if line[at - 1].kind is :slashes { 1 } else { 0 }
        prove is_label(line, label_start(line, stop), stop)
      }
    }
  }
}

// In such a line, a label describes some clip between the frames that the ruler gives its edges.
pub proof fn label_is_valid(
  line: [Token],
  ruler: Ruler,
  first: Int,
  stop: Int,
  start: Int,
  fade_in: Int,
  end: Int,
  fade_out: Int,
) {
  claim if is_readable(line, ruler)
      and is_label(line, first, stop)
      and starts_as_drawn(line, ruler, first, start, fade_in)
      and ends_as_drawn(line, ruler, stop, end, fade_out) {
    any clip: Clip {
      clip.start == start and clip.end == end and labels.describes(line[first..stop], clip)
    }
  }

  if is_label(line, first, stop)
      and starts_as_drawn(line, ruler, first, start, fade_in)
      and ends_as_drawn(line, ruler, stop, end, fade_out) {
    left = left_edge(line, first)
    right = right_edge(line, stop)
    prove if is_readable(line, ruler) {
      any clip: Clip { is_drawn(clip, line, ruler, first, stop) }
    }

    prove every clip: Clip {
      if is_drawn(clip, line, ruler, first, stop) {
        clip.start == start and clip.end == end and labels.describes(line[first..stop], clip)
      }
    } by {
      edges_rise(ruler, left, start, left, clip.start)
      edges_rise(ruler, right, end, right, clip.end)
    }
  }
}

pub proof fn starts_rise(
  line: [Token],
  ruler: Ruler,
  a: Clip,
  a_first: Int,
  a_stop: Int,
  b: Clip,
  b_first: Int,
  b_stop: Int,
) {
  require are_in_order(line), a_first < b_first
  require is_drawn(a, line, ruler, a_first, a_stop), is_drawn(b, line, ruler, b_first, b_stop)
  claim a.start < b.start

  edges_rise(ruler, left_edge(line, a_first), a.start, left_edge(line, b_first), b.start)
}

// Two parts of a line that are read one after the other make one part.
pub proof fn parts_join(
  line: [Token],
  ruler: Ruler,
  left: [Clip],
  right: [Clip],
  from: Int,
  middle: Int,
  to: Int,
) {
  require are_in_order(line), 0 <= from <= middle <= to <= line.size
  require from == middle or middle == to or line[middle - 1].kind is not :word
  require reads_part(left, line, ruler, from, middle), reads_part(right, line, ruler, middle, to)
  claim reads_part(left + right, line, ruler, from, to)

  prove every a in left, b in right { a.start < b.start } by {
    prove every a_first in from..middle, a_stop in a_first..middle, b_first in middle..to, b_stop in b_first..to {
      if is_drawn(a, line, ruler, a_first, a_stop) and is_drawn(b, line, ruler, b_first, b_stop) {
        a.start < b.start
      }
    } by {
      starts_rise(line, ruler, a, a_first, a_stop, b, b_first, b_stop)
    }
  }
}

pub proof fn one_label(line: [Token], ruler: Ruler, clip: Clip, first: Int, stop: Int) {
  require is_drawn(clip, line, ruler, first, stop)
  claim reads_part([clip], line, ruler, first, stop + 1)
}

pub proof fn clips_are_on_the_ruler(line: [Token], ruler: Ruler, clips: [Clip]) {
  require is_reading(clips, line, ruler)
  claim every clip in clips { ruler.start() <= clip.start and clip.end <= ruler.end() }

  prove every clip in clips, first in 0..line.size, stop in first..line.size {
    if is_drawn(clip, line, ruler, first, stop) {
      ruler.start() <= clip.start and clip.end <= ruler.end()
    }
  } by {
    edge_is_on_the_ruler(ruler, left_edge(line, first), clip.start)
  }
}
