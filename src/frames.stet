// Sets of frame numbers, kept as runs of consecutive frames.

// The frames from start up to, but not including, end. So two spans that meet share a number and
// not a frame. A span that ends at or before its start is empty.
pub data Span { start: Int, end: Int }

pub spec fn Span.has(self, frame: Int) -> Bool { @start <= frame < @end }

pub fn Span.size(self) -> Int { max(@end - @start, 0) }

pub fn Span.overlap(self, other: Span) -> Span {
  Span { start: max(@start, other.start), end: min(@end, other.end) }
}

pub spec fn covers(spans: [Span], frame: Int) -> Bool {
  any span in spans { span.has(frame) }
}

// No span is empty, and each ends before the next begins, with a frame or more between them.
pub spec fn are_runs(spans: [Span]) -> Bool {
  (every span in spans { span.start < span.end }) and every later in 0..spans.size {
    every earlier in 0..later { spans[earlier].end < spans[later].start }
  }
}

pub type FrameSet { pub readonly runs: List<Span> = [] }
  claim are_runs(@runs)

pub spec fn FrameSet.has(self, frame: Int) -> Bool { covers(@runs, frame) }

pub fn FrameSet.is_empty(self) -> Bool {
  claim result == every frame: Int { not @has(frame) }

  // A set that has a run has that run's first frame.
  prove if @runs.first() is some(run) { @has(run.start) }
  @runs.is_empty()
}

// The spans may be empty, overlap and come in any order.
pub fn FrameSet.of(spans: [Span]) -> FrameSet {
  claim every frame: Int { result.has(frame) == covers(spans, frame) }

  var sorted = copy spans
  sorted.sort_by_int(span => span.start)
  var runs = List<Span>()
  for at, span in sorted {
    invariant every frame: Int { covers(runs, frame) == covers(sorted[..at], frame) }

    add_span(edit runs, span)
  }

  FrameSet { runs }
}

fn add_span(edit runs: List<Span>, span: Span) {
  proved require are_runs(runs), every run in runs { run.start <= span.start }
  claim are_runs(runs), every run in runs { run.start <= span.start }
  claim every frame: Int {
    covers(runs, frame) == (covers(old runs, frame) or span.has(frame))
  }

  if span.end <= span.start { return }
  if runs.last() is some(last) and span.start <= last.end {
    runs[runs.size - 1].end = max(last.end, span.end)
  } else {
    runs.push(span)
  }
}

// Counts the frames one at a time.
pub spec fn count_between(spans: [Span], start: Int, end: Int) -> Int {
  range_list(start, max(start, end)).count(frame => covers(spans, frame))
}

pub spec fn are_between(spans: [Span], start: Int, end: Int) -> Bool {
  every span in spans { start <= span.start and span.end <= end }
}

pub fn FrameSet.count(self) -> Int {
  claim every start: Int, end: Int {
    if are_between(@runs, start, end) { result == count_between(@runs, start, end) }
  } by {
    sizes_add_up(@runs, start, end)
  }

  @runs.sum(run => run.size())
}

proof fn sizes_add_up(runs: [Span], start: Int, end: Int) {
  require are_runs(runs), are_between(runs, start, end)
  claim count_between(runs, start, end) == runs.sum(run => run.end - run.start)
  decreases runs.size

  if runs.last() is some(last) {
    rest = runs[..runs.size - 1]
    sizes_add_up(rest, start, last.start)
    count_same(
      range_list(start, last.start),
      frame => covers(runs, frame),
      frame => covers(rest, frame),
    )
    prove count_between(runs, last.start, last.end) == last.end - last.start
    prove count_between(runs, last.end, end) == 0
    prove count_between(runs, start, last.end)
      == count_between(runs, start, last.start) + count_between(runs, last.start, last.end)
    prove count_between(runs, start, end)
      == count_between(runs, start, last.end) + count_between(runs, last.end, end)
  }
}

// Returns the parts of the span that aren't in the set.
pub fn FrameSet.gaps_in(self, span: Span) -> List<Span> {
  claim every frame: Int {
    covers(result, frame) == (span.has(frame) and not @has(frame))
  }

  var gaps = List<Span>(), start = span.start
  var at = @runs.partition_point(run => run.end <= span.start)
  while at < @runs.size and @runs[at].start < span.end {
    invariant span.start <= start
    invariant every done in 0..at { @runs[done].end <= start }
    invariant every left in at..@runs.size { start < @runs[left].end }
    invariant every frame: Int {
      covers(gaps, frame) == (span.has(frame) and frame < start and not @has(frame))
    }

    run = @runs[at]
    gaps.push(Span { start, end: run.start })
    start = run.end
    at += 1
  }

  gaps.push(Span { start, end: span.end })
  gaps
}

pub fn FrameSet.without(self, other: FrameSet) -> FrameSet {
  claim every frame: Int { result.has(frame) == (@has(frame) and not other.has(frame)) }

  FrameSet.of(@runs.flat_map(run => other.gaps_in(run)))
}

pub fn FrameSet.clipped(self, span: Span) -> FrameSet {
  claim every frame: Int { result.has(frame) == (@has(frame) and span.has(frame)) }

  FrameSet.of(@runs.map(run => run.overlap(span)))
}

pub fn FrameSet.add_all(edit self, other: FrameSet) {
  claim every frame: Int { @has(frame) == ((old self).has(frame) or other.has(frame)) }

  self = FrameSet.of(other.runs + @runs)
}

pub spec fn FrameSet.is_near(self, frame: Int, distance: Int) -> Bool {
  any member in frame - distance..=frame + distance { @has(member) }
}

// Adds frames at both ends of each run. There are none before frame 0.
pub fn FrameSet.widened(self, spare: Size) -> FrameSet {
  claim every frame: Int { result.has(frame) == (frame >= 0 and @is_near(frame, spare)) }

  wide = @runs.map(run => Span { start: max(run.start - spare, 0), end: run.end + spare })
  prove every frame: Int {
    if covers(wide, frame) { @is_near(frame, spare) }
  } by {
    prove every run in @runs {
      if run.start - spare <= frame < run.end + spare { @has(max(run.start, frame - spare)) }
    }
  }

  FrameSet.of(wide)
}
