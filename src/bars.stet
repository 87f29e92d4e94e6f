// Reads the line of one track: its name, and then its bars.
import ./clips { Clip, Frame }
import ./labels
import ./notation {
  are_bars, edges_are_exact, fits, is_drawn, is_label, is_readable, is_reading, label_is_valid,
  one_label, parts_join, reads_part, starts_as_drawn,
}
import ./ruler { Ruler }
import ./timeline { Track }
import ./tokens { Token, are_in_order }

pub fn read_track(line: [Token], ruler: Ruler) -> Track {
  proved require are_in_order(line)
  claim succeeds == is_readable(line, ruler)
  claim if succeeds { is_reading(result.clips, line, ruler) }

  var clips = List<Clip>()
  var at = if line.first()?.kind == :word { 1 } else { 0 }  // The name is only for people.
  spec first = at
  while line.get(at) is some(open) {
    invariant first <= at <= line.size, at == first or are_bars(line, first, at)
    invariant reads_part(clips, line, ruler, first, at)  // Each label so far has its clip.

    if open.kind is not :open { fail open.mistake("expected '[', but found '{open.text}'") }
    size = line[at + 1..].find_where(token => token.kind is :open | :close) else fail unclosed(open)
    close = at + 1 + size
    if line[close].kind is :open { fail unclosed(open) }
    bar = read_bar(line, at, close, ruler)
    proof parts_join(line, ruler, clips, bar, first, at, close + 1)
    clips.append(bar)
    at = close + 1
  }

  Track { clips }
}

fn unclosed(open: Token) -> tokens.Mistake { open.mistake("this '[' has no ']'") }

// Reads the bar between the brackets at `open` and `close`, whose own columns it takes in. So in
// `][`, one clip ends at the very edge where the next begins.
fn read_bar(line: [Token], open: Size, close: Size, ruler: Ruler) -> List<Clip> {
  proved require are_in_order(line), open < close < line.size
  proved require line[open].kind is :open, line[close].kind is :close
  proved require every at in open + 1..close { line[at].kind is :word | :slashes }
  claim if succeeds { are_bars(line, open, close + 1) }
  claim if succeeds { reads_part(result, line, ruler, open, close + 1) }
  claim if is_readable(line, ruler) { succeeds }

  prove if is_readable(line, ruler) {
    every at in open + 1..=close { fits(line, at) }
  }

  proof edges_are_exact(line, ruler, open)
  proof edges_are_exact(line, ruler, open + 1)
  proof edges_are_exact(line, ruler, close - 1)
  proof edges_are_exact(line, ruler, close)
  var start = ruler.frame_at(line[open].column)
  end = end_of_bar(line[close], ruler)

  // Slashes that touch a bracket are a fade, which takes in the bracket's column too.
  var first = open + 1, stop = close, fade_in = 0, fade_out = 0
  if line[first].kind is :slashes and line[first].column == line[open].column + 1 {
    fade_in = ruler.frame_at(after(line[first])) - start
    first += 1
  }

  if first < stop
      and line[stop - 1].kind is :slashes
      and after(line[stop - 1]) == line[close].column {
    stop -= 1
    fade_out = end - ruler.frame_at(line[stop].column)
  }

  // Any others are a dissolve, whose columns belong to the clips on both sides.
  var clips = List<Clip>(), edge = open
  spec from = first
  while line[first..stop].find_where(token => token.kind is :slashes) is some(size) {
    invariant from <= first <= stop, open <= edge < first, line[first - 1].kind is not :word
    invariant every at in open + 1..first { fits(line, at) }

    // Each label so far has its clip, and the next one's left edge has been read.
    invariant reads_part(clips, line, ruler, from, first),
      starts_as_drawn(line, ruler, first, start, fade_in)

    at = first + size
    slashes = line[at]
    if at == first or at == stop - 1 {
      fail slashes.mistake("slashes go between two labels, or right against a bracket")
    }

    proof edges_are_exact(line, ruler, at)
    dissolved = ruler.frame_at(after(slashes))
    proof label_is_valid(line, ruler, first, at, start, fade_in, dissolved, 0)
    clip = Clip { ..labels.read_clip(line[edge], line[first..at], start, dissolved), fade_in }
    proof one_label(line, ruler, clip, first, at)
    proof parts_join(line, ruler, clips, [clip], from, first, at + 1)
    clips.push(clip)
    start = ruler.frame_at(slashes.column)
    fade_in = 0
    edge = at
    first = at + 1
  }

  prove if is_readable(line, ruler) { is_label(line, first, stop) }
  proof label_is_valid(line, ruler, first, stop, start, fade_in, end, fade_out)
  clip = Clip { ..labels.read_clip(line[edge], line[first..stop], start, end), fade_in, fade_out }
  prove is_drawn(clip, line, ruler, first, stop)
  proof parts_join(line, ruler, clips, [clip], from, first, stop + 1)
  clips.push(clip)
  clips
}

fn end_of_bar(close: Token, ruler: Ruler) -> Frame {
  ruler.frame_at(close.column + 1) catch e {
    // It's an easy slip to draw the bracket under the number where the clip should stop.
    mark = ruler.marks.first_where(each => each.column == close.column)
      else fail close.mistake(e.message)
    fail close.mistake("{e.message}. To stop at {mark.frame}, move the ']' one column left")
  }
}

fn after(slashes: Token) -> Int { slashes.column + slashes.text.size }
