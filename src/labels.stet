// Reads a clip's label: SHOT FRAME, and then a speed or `transparent` or both.
import unicode
import ./clips { Clip, Frame, Speed, max_speed, normal_speed }
import ./ruler
import ./tokens { Token }

// Its smallest step is a millionth of normal speed, so its units are a Speed's.
type Percent = Decimal(4)

// `edge` is the token before the label, which is pointed at if the label is missing.
pub fn read_clip(edge: Token, words: [Token], start: Frame, end: Frame) -> Clip {
  [name, source, ..] =
    words else fail edge.mistake("a clip needs a shot and a source frame, as in [sh010 1001]")

  // An accent can be typed in two ways that look alike, and both have to name the same shot.
  var clip = Clip { shot: unicode.nfc(name.text), start, end, source: ruler.read_frame(source) }
  var has_speed = false
  for word in words[2..] {
    if word.text == "transparent" {
      clip.is_transparent = true
    } else if word.text.ends_with("%") {
      if has_speed { fail word.mistake("this clip already has a speed") }
      clip.speed = read_speed(word)
      has_speed = true
    } else {
      fail word.mistake("expected 'transparent' or a speed such as 50%, but found '{word.text}'")
    }
  }

  last = clip.source_at(end - 1)
  if last < 0 {
    fail source.mistake("this clip plays back past frame 0, to {last}")
  }

  clip
}

fn read_speed(word: Token) -> Speed {
  if Percent.read(word.text.trim_suffix("%")) is some(percent)
      and Speed.of(percent.units) is some(speed) {
    return speed
  }

  limit = max_speed / normal_speed * 100
  fail word.mistake(
    "expected a speed from -{limit}% to {limit}% with at most 4 decimals, but found '{word.text}'"
  )
}
