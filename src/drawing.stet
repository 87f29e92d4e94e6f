// Reads a timeline from the text that it's drawn in.
import ./bars
import ./notation
import ./ruler { Ruler, is_ticks }
import ./sections { is_joined, joining_keeps_sections_apart }
import ./syntax { BadText }
import ./timeline { Timeline, Track, shows }
import ./tokens { Mistake, Token }

type Reader {
  ruler: Ruler? = none,
  tracks: List<Track> = [],
  level: Size = 0,  // How many tracks have been drawn under the latest ruler.
  section: ProofOnly<List<Track>> = proof_only([]),  // Those tracks, as they were drawn.
  names: Set<Text> = Set(),  // The names that they were given.
}
  claim @section.size == @level and @level <= @tracks.size
  claim if @ruler is some(ruler) { is_joined(@tracks, @section, ruler) } else { @tracks.size == 0 }

pub fn read(text: Str) -> Timeline {
  var reader = Reader {}
  syntax.each_line(text, (_, line) => reader.read_line(line))

  // An empty file mustn't pass for an edit that has dropped every shot.
  if reader.ruler is none { fail BadText { line: 1, column: 1, message: no_ruler } }
  Timeline { tracks: reader.tracks }
}

const no_ruler = "expected a ruler first, such as 'frame 0    24    48'"

fn Reader.read_line(edit self, line: Str) {
  words = tokens.split(line)
  first = words.first() else return  // A row of equals signs is only decoration.
  if first.text == "frame" {
    @start_section(Ruler.read(first, words[1..]))
    return
  }

  ruler = @ruler else fail first.mistake(no_ruler)
  if is_ticks(line) {
    ruler.check_ticks(line)
    return
  }

  // A word by itself names a track with no bars, unless it looks like a bar or ticks of some kind.
  is_alone = words.size == 1 and first.kind is :word
  if is_alone and (first.column >= ruler.marks[0].column or first.text.has('|')) {
    fail first.mistake("expected a bar such as [sh010 1001], or ticks made of '|', '.' and '-'")
  }

  if first.kind is :word { @add_name(first) }
  track = bars.read_track(words, ruler)
  proof notation.clips_are_on_the_ruler(words, ruler, track.clips)
  @add_track(track)
}

// A long edit is drawn in sections, one below another, each with its own ruler.
fn Reader.start_section(edit self, take ruler: Ruler) {
  claim @tracks == old @tracks
  claim fails == (old @ruler is some(above) and (old ruler).start() < above.end())
  claim if succeeds { @section.size == 0 and @ruler == old ruler }

  first = ruler.marks[0]
  if @ruler is some(above) and above.marks.last() is some(last) and first.frame < last.frame {
    fail Mistake {
      column: first.column,
      message: "this ruler starts at {first.frame}, before the one above ends at {last.frame}",
    }
  }

  @ruler = ruler
  @level = 0
  @section = proof_only([])
  @names = Set()
}

// If a ruler's line is lost, a repeated name may be the only sign that a new section has begun.
fn Reader.add_name(edit self, word: Token) {
  name = syntax.read_name(word)
  if @names.has(name) {
    fail word.mistake(
      "there's already a track named '{name}' under this ruler, so a ruler may be missing"
    )
  }

  @names.add(name)
}

// Sections never share a frame, so their tracks can be joined by position, whatever their names.
fn Reader.add_track(edit self, take track: Track) {
  proved require @ruler is some(ruler)
    and every clip in track.clips { ruler.start() <= clip.start and clip.end <= ruler.end() }
  claim @section == old @section + [old track]

  // Only the tracks above it in its own section hide the new one, and it hides nothing that was
  // seen.
  claim every shot: Text, frame: Int {
    Timeline { tracks: @tracks }.reaches_screen(shot, frame)
      == (Timeline { tracks: old @tracks }.reaches_screen(shot, frame)
        or any clip in (old track).clips { shows(clip, old @section, shot, frame) })
  }

  spec before = @tracks
  spec added = track
  spec above = @section
  @section = proof_only(@section + [track])
  if @level < @tracks.size {
    @tracks[@level].clips.append(track.clips)
  } else {
    @tracks.push(track)
  }

  proof if @ruler is some(ruler) {
    joining_keeps_sections_apart(before, @tracks, above, added, ruler)
  }

  @level += 1
}
