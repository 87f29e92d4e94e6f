// A second reader of drawings, written from README.md and NOTES.md. It cuts lines up as plain text,
// and uses none of the program's code. So it says which drawings have to be refused.
import unicode

pub data Drawn {
  level: Int,
  shot: Text,
  times: (Int, Int),
  fades: (Int, Int),
  source: Int,
  speed: Int,
  is_transparent: Bool,
}

pub type Reading = clips(List<Drawn>) | refused(line: Int)

type Refusal {}

fn insist(condition: Bool) {
  if not condition { fail Refusal {} }
}

const blanks = "\u{2800}\u{303f}\u{fffc}\u{13441}\u{13442}\u{16fe4}\u{1d159}"

// The clips come in the order that they're written in.
pub fn read(text: Str) -> Reading {
  var clips = List<Drawn>(), ruler = Ruler {}, level = 0, names = List<Text>()
  for index, line in text.lines() {
    if line.is_blank() or line.trim().starts_with("#") { continue }
    plain = line.replace("=", " ").replace("\\", "/")
    {
      insist(line.chars.all(c => unicode.is_printable(c) and not unicode.is_default_ignorable(c)))
      insist(not line.chars.any(c => "🏻🏼🏽🏾🏿".contains("{c}")))
      insist(not line.chars.any(c => blanks.contains("{c}")))
      if plain.is_blank() { continue }
      if plain.replace("[", " [").words().first() == "frame" {
        next = read_ruler(plain)
        insist(ruler.frames.all((_, above) => next.frames.all((_, below) => above <= below)))
        ruler = next
        level = 0
        names = []
      } else if line.chars.all(c => " |.-".contains("{c}")) {
        insist(not ruler.numbered.is_empty())
        for column, c in line.bytes { insist(c != '|' or ruler.numbered.has(column)) }
      } else {
        insist(not ruler.numbered.is_empty())
        if not plain.has('[') {
          insist(not plain.has('|') and not plain.starts_with(" ".repeat(ruler.numbered[0])))
        }

        name = unicode.nfc(plain.cut('[').0.trim())
        insist(name == "" or not names.has(name))
        names.push(name)
        clips.append(read_track(plain, ruler, level))
        level += 1
      }
    } catch _ {
      return :refused(index + 1)
    }
  }

  if ruler.numbered.is_empty() { :refused(1) } else { :clips(clips) }
}

// `frames` has every column that an edge may be at.
data Ruler { numbered: List<Int> = [], frames: Map<Int, Int> = Map() }

fn read_ruler(line: Str) -> Ruler {
  insist(line.words().first() == "frame")
  var ruler = Ruler {}
  for column in 1..line.size {
    is_word = line[column - 1] == ' ' and line[column] != ' '
    if not is_word or line[..column].is_blank() { continue }
    frame = read_frame(line[column..].cut(' ').0)
    if ruler.numbered.last() is some(left) {
      length = frame - ruler.frames[left]
      insist(length > 0)
      scale = length / (column - left)
      if scale * (column - left) == length {
        for inner in left + 1..column { ruler.frames[inner] = ruler.frames[inner - 1] + scale }
      }
    }

    ruler.numbered.push(column)
    ruler.frames[column] = frame
  }

  insist(ruler.numbered.size >= 2)
  ruler
}

fn read_frame(word: Str) -> Int {
  frame = word.parse_digits(10) else fail Refusal {}
  insist(frame < 1_000_000_000)
  frame
}

// Returns the frame that begins where this much of a line ends.
fn Ruler.frame_after(self, text: Str) -> Int {
  column = text.char_list().sum(c => unicode.char_width(c))
  @frames.get(column) else fail Refusal {}
}

fn read_track(line: Str, ruler: Ruler, level: Int) -> List<Drawn> {
  parts = line.split('[').list()
  name = parts[0]
  insist(name.words().count() <= 1 and not name.has(']') and not name.has('/'))
  var clips = List<Drawn>(), before = "{name}"
  for part in parts[1..] {
    (inside, some(gap)) = part.cut(']') else fail Refusal {}
    insist(gap.is_blank())
    clips.append(read_bar(before, "[{inside}]", ruler, level))
    before.add("[{part}")
  }

  clips
}

fn read_bar(before: Str, bar: Str, ruler: Ruler, level: Int) -> List<Drawn> {
  var clips = List<Drawn>()

  // A label runs from one bracket or slash to the next.
  for from in 1..bar.size {
    if bar[from - 1] is not '[' | '/' or bar[from] is '/' | ']' { continue }
    var to = from
    while bar[to] is not '/' | ']' { to += 1 }
    var left = from, right = to
    while bar[left - 1] == '/' { left -= 1 }
    while bar[right] == '/' { right += 1 }

    // The clip takes in the slashes on both sides, and any bracket that it then touches.
    is_first = bar[left - 1] == '['
    is_last = bar[right] == ']'
    start = ruler.frame_after(before + bar[..if is_first { 0 } else { left }])
    end = ruler.frame_after(before + bar[..if is_last { bar.size } else { right }])
    var clip = read_label(bar[from..to], level, (start, end))
    if is_first and left < from {
      clip.fades.0 = ruler.frame_after(before + bar[..from]) - start
    }

    if is_last and to < right { clip.fades.1 = end - ruler.frame_after(before + bar[..to]) }
    clips.push(clip)
  }

  insist(not clips.is_empty())
  clips
}

fn read_label(label: Str, level: Int, times: (Int, Int)) -> Drawn {
  words = label.words().list()
  insist(words.size >= 2)
  speeds = words[2..].filter(word => word != "transparent")
  insist(speeds.size <= 1)
  speed = read_speed(speeds.first() else "100%")
  source = read_frame(words[1])
  insist((times.1 - times.0 - 1) * -speed < (source + 1) * 1_000_000)
  is_transparent = speeds.size < words.size - 2
  Drawn { level, shot: unicode.nfc(words[0]), times, fades: (0, 0), source, speed, is_transparent }
}

// Returns millionths of normal speed.
fn read_speed(word: Str) -> Int {
  number = word.strip_suffix("%") else fail Refusal {}
  digits = number.strip_prefix("-") else number.trim_prefix("+")
  (whole, after_point) = digits.cut('.')
  decimals = (after_point else "").pad_end(4, '0')
  insist(digits is not "" | "." and decimals.is_ascii() and decimals[4..].chars.all(c => c == '0'))
  size = "{whole}{decimals[..4]}".parse_digits(10) else fail Refusal {}
  insist(size <= 1_000_000_000)
  if number.starts_with("-") { -size } else { size }
}
