// Reads the line of one track: its name, and then its bars.
import ./clips { Clip, Frame }
import ./labels
import ./ruler { Ruler }
import ./timeline { Track }
import ./tokens { Token }

pub fn read_track(line: [Token], ruler: Ruler) -> Track {
  var clips = List<Clip>()
  var at = if line.first()?.kind == :word { 1 } else { 0 }  // The name is only for people.
  while line.get(at) is some(open) {
    if open.kind is not :open { fail open.mistake("expected '[', but found '{open.text}'") }
    rest = line[at + 1..]
    size = rest.find_where(token => token.kind is :open | :close) else fail unclosed(open)
    if rest[size].kind is :open { fail unclosed(open) }
    clips.append(read_bar(open, rest[..size], rest[size], ruler))
    at += size + 2
  }

  Track { clips }
}

fn unclosed(open: Token) -> tokens.Mistake { open.mistake("this '[' has no ']'") }

// A bar takes in the columns of both its brackets. So in `][`, one clip ends at the very edge where
// the next begins, and the cut can't drop or double a frame.
fn read_bar(open: Token, inside: [Token], close: Token, ruler: Ruler) -> List<Clip> {
  var start = ruler.frame_at(open.column)
  end = end_of_bar(close, ruler)

  // Slashes that touch a bracket are a fade, which takes in the bracket's column too.
  var rest = inside, fade_in = 0, fade_out = 0
  if rest.first() is some(first) and first.kind is :slashes and first.column == open.column + 1 {
    fade_in = ruler.frame_at(after(first)) - start
    rest = rest[1..]
  }

  if rest.last() is some(last) and last.kind is :slashes and after(last) == close.column {
    fade_out = end - ruler.frame_at(last.column)
    rest = rest[..rest.size - 1]
  }

  // Any others are a dissolve, whose columns belong to the clips on both sides.
  var clips = List<Clip>(), edge = open
  while rest.find_where(token => token.kind is :slashes) is some(at) {
    slashes = rest[at]
    if at == 0 or at == rest.size - 1 {
      fail slashes.mistake("slashes go between two labels, or right against a bracket")
    }

    clips.push(labels.read_clip(edge, rest[..at], start, ruler.frame_at(after(slashes))))
    start = ruler.frame_at(slashes.column)
    edge = slashes
    rest = rest[at + 1..]
  }

  clips.push(labels.read_clip(edge, rest, start, end))
  clips[0].fade_in = fade_in
  clips[clips.size - 1].fade_out = fade_out
  clips
}

fn end_of_bar(close: Token, ruler: Ruler) -> Frame {
  ruler.frame_at(close.column + 1) catch e {
    // It's an easy slip to draw the bracket under the number where the clip should stop.
    mark = ruler.marks.first_where(each => each.column == close.column)
      else fail close.mistake(e.message)
    fail close.mistake("{e.message}. To stop at {mark.frame}, move the ']' one column left")
  }
}

fn after(slashes: Token) -> Int { slashes.column + slashes.text.size }
