// Reads a timeline from the text that it's drawn in.
import ./bars
import ./ruler { Ruler, is_ticks }
import ./timeline { Timeline, Track }
import ./tokens { Mistake }

// Lines and columns count from 1 here, as they do in an editor.
pub data BadDrawing { line: Int, column: Int, message: Text }

type Reader {
  ruler: Ruler? = none,
  tracks: List<Track> = [],
  level: Size = 0,  // How many tracks have been drawn under the latest ruler.
}

pub fn read(text: Str) -> Timeline {
  var reader = Reader {}
  for index, line in text.lines() {
    reader.read_line(line) catch e {
      fail BadDrawing { line: index + 1, column: e.column + 1, message: e.message }
    }
  }

  // An empty file mustn't pass for an edit that has dropped every shot.
  if reader.ruler is none { fail BadDrawing { line: 1, column: 1, message: no_ruler } }
  Timeline { tracks: reader.tracks }
}

const no_ruler = "expected a ruler first, such as 'frame 0    24    48'"

fn Reader.read_line(edit self, line: Str) {
  if line.is_blank() or line.trim().starts_with("#") { return }
  words = tokens.split(line)
  first = words.first() else return  // A row of equals signs is only decoration.
  if first.text == "frame" {
    @start_section(Ruler.read(first, words[1..]))
    return
  }

  ruler = @ruler else fail first.mistake(no_ruler)
  if is_ticks(line) { ruler.check_ticks(line) } else { @add_track(bars.read_track(words, ruler)) }
}

// A long edit is drawn in sections, one below another, each with its own ruler.
fn Reader.start_section(edit self, take ruler: Ruler) {
  first = ruler.marks[0]
  if @ruler is some(above) and above.marks.last() is some(last) and first.frame < last.frame {
    fail Mistake {
      column: first.column,
      message: "this ruler starts at {first.frame}, before the one above ends at {last.frame}",
    }
  }

  @ruler = ruler
  @level = 0
}

// Sections never share a frame, so their tracks can be joined by position, whatever their names.
fn Reader.add_track(edit self, take track: Track) {
  if @level < @tracks.size {
    @tracks[@level].clips.append(track.clips)
  } else {
    @tracks.push(track)
  }

  @level += 1
}
