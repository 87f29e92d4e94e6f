// Reads a timeline from the text that it's drawn in.
import ./bars
import ./ruler { Ruler, is_ticks }
import ./timeline { Timeline, Track }
import ./tokens { Mistake }

// Lines and columns count from 1 here, as they do in an editor.
pub data BadDrawing { line: Int, column: Int, message: Text }

type Reader { ruler: Ruler? = none, tracks: List<Track> = [] }

pub fn read(text: Str) -> Timeline {
  var reader = Reader {}
  for index, line in text.lines() {
    reader.read_line(line) catch e {
      fail BadDrawing { line: index + 1, column: e.column + 1, message: e.message }
    }
  }

  // An empty file mustn't pass for an edit that has dropped every shot.
  if reader.ruler is none { fail BadDrawing { line: 1, column: 1, message: no_ruler } }
  Timeline { tracks: reader.tracks }
}

const no_ruler = "expected a ruler first, such as 'frame 0    24    48'"

fn Reader.read_line(edit self, line: Str) {
  if line.is_blank() or line.trim().starts_with("#") { return }
  words = tokens.split(line)
  first = words.first() else return  // A row of equals signs is only decoration.
  if first.text == "frame" {
    if @ruler is not none { fail first.mistake("this timeline already has a ruler") }
    @ruler = Ruler.read(first, words[1..])
    return
  }

  ruler = @ruler else fail first.mistake(no_ruler)
  if is_ticks(line) { ruler.check_ticks(line) } else { @tracks.push(bars.read_track(words, ruler)) }
}
