// A clip, and which source frame it shows at each frame of the timeline.
import ./frames { Span, covers }

// The two limits keep a clip's length times its speed within an Int, so nothing is approximated.
pub const max_frame = 999_999_999
pub const max_speed = 1000 * normal_speed

pub type Frame = Int where 0 <= it <= max_frame

// Millionths of a source frame for each frame of the timeline. A negative speed plays backward.
pub type Speed = Int where -max_speed <= it <= max_speed
pub const normal_speed = 1_000_000

// It fills the timeline from start up to, but not including, end, and shows `source` at start.
pub data Clip {
  shot: Text,
  start: Frame,
  end: Frame,
  source: Frame,
  speed: Speed = normal_speed,
  is_transparent: Bool = false,

  // How many frames at each end dissolve from or to the tracks below.
  fade_in: Frame = 0,
  fade_out: Frame = 0,
}

pub fn Clip.span(self) -> Span { Span { start: @start, end: @end } }

pub spec fn Clip.lets_through(self, time: Int) -> Bool {
  @start <= time < @end
    and (@is_transparent or time < @start + @fade_in or time >= @end - @fade_out)
}

// Returns the times at which lower tracks show through the clip.
pub fn Clip.see_through(self) -> List<Span> {
  claim every time: Int { covers(result, time) == @lets_through(time) }

  if @is_transparent or @fade_in + @fade_out >= @end - @start { return [@span()] }
  [Span { start: @start, end: @start + @fade_in }, Span { start: @end - @fade_out, end: @end }]
}

// Division rounds toward 0, so a slow clip holds its first frame for as long in either direction.
pub spec fn Clip.shown_at(self, time: Int) -> Int { @source + (time - @start) * @speed / 1_000_000 }

pub fn Clip.source_at(self, time: Frame) -> Int {
  claim result == @shown_at(time)

  @source + (time - @start) * @speed / normal_speed
}

// Returns the source frames that the clip shows during a part of its time.
pub fn Clip.source_during(self, part: Span) -> List<Span> {
  require part.end <= part.start or (@start <= part.start and part.end <= @end)
  claim every frame: Int {
    covers(result, frame) == any time in part.start..part.end { @shown_at(time) == frame }
  }

  if part.end <= part.start { return [] }
  if @speed.abs() <= normal_speed {
    first = @source_at(part.start)
    last = @source_at(part.end - 1)

    prove every frame in min(first, last)..=max(first, last) {
      any time in part.start..part.end { @shown_at(time) == frame }
    } by {
      skips_nothing(self, part.start, part.end - 1, frame)
    }

    return [Span { start: min(first, last), end: max(first, last) + 1 }]
  }

  // A fast clip skips frames, so the ones that it shows are listed one by one.
  var shown = List<Span>()
  for time in part.start..part.end {
    frame = @source_at(time)
    shown.push(Span { start: frame, end: frame + 1 })
  }

  shown
}

// At normal speed or slower, a clip shows every frame between any two that it shows.
proof fn skips_nothing(clip: Clip, first: Int, last: Int, frame: Int) {
  require clip.speed.abs() <= normal_speed, clip.start <= first <= last
  require min(clip.shown_at(first), clip.shown_at(last))
    <= frame
    <= max(clip.shown_at(first), clip.shown_at(last))
  claim any time in first..=last { clip.shown_at(time) == frame }
  decreases last - first

  if clip.shown_at(last) != frame { skips_nothing(clip, first, last - 1, frame) }
}
