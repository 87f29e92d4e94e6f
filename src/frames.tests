type Small = Int where 0 <= it <= 24

fn set_of(pairs: [(Small, Small)]) -> FrameSet {
  FrameSet.of(pairs.map(((start, end)) => Span { start, end }))
}

fn holds(pairs: [(Small, Small)], frame: Int) -> Bool {
  pairs.any(((start, end)) => start <= frame < end)
}

test "spans that touch or overlap become one run, and empty ones vanish" {
  set = set_of([(9, 12), (0, 3), (3, 5), (7, 7), (10, 11), (20, 15)])
  expect set.runs == [Span { start: 0, end: 5 }, Span { start: 9, end: 12 }]
  expect set.count() == 8
}

test "counts agree with counting frame by frame" (
  a: List<(Small, Small)>,
  b: List<(Small, Small)>,
) {
  frames = List.filled_by(25, frame => frame)
  var both = set_of(a)
  both.add_all(set_of(b))
  expect both.count() == frames.count(f => holds(a, f) or holds(b, f))
  expect set_of(a).without(set_of(b)).count() == frames.count(f => holds(a, f) and not holds(b, f))
}

test "widening joins runs that come to touch, and stops at frame 0" {
  expect set_of([(1, 3), (7, 8), (13, 14)]).widened(2).runs
    == [Span { start: 0, end: 10 }, Span { start: 11, end: 16 }]
}
