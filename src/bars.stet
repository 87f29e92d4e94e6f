// Reads the line of one track: its name, and then its bars.
import ./clips { Clip }
import ./labels
import ./ruler { Ruler }
import ./timeline { Track }
import ./tokens { Token }

pub fn read_track(line: [Token], ruler: Ruler) -> Track {
  var clips = List<Clip>()
  var at = if line.first()?.kind == :word { 1 } else { 0 }  // The name is only for people.
  while line.get(at) is some(open) {
    if open.kind is not :open { fail open.mistake("expected '[', but found '{open.text}'") }
    rest = line[at + 1..]
    size = rest.find_where(token => token.kind is :open | :close) else fail unclosed(open)
    if rest[size].kind is :open { fail unclosed(open) }
    clips.push(read_bar(open, rest[..size], rest[size], ruler))
    at += size + 2
  }

  Track { clips }
}

fn unclosed(open: Token) -> tokens.Mistake { open.mistake("this '[' has no ']'") }

// A bar takes in the columns of both its brackets. So in `][`, one clip ends at the very edge where
// the next begins, and the cut can't drop or double a frame.
fn read_bar(open: Token, inside: [Token], close: Token, ruler: Ruler) -> Clip {
  labels.read_clip(open, inside, ruler.frame_at(open.column), ruler.frame_at(close.column + 1))
}
