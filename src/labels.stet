// Reads a clip's label: SHOT FRAME, and then a speed or `transparent` or both.
import unicode
import ./clips { Clip, Frame, Speed, max_speed, normal_speed }
import ./syntax { read_frame, read_name }
import ./tokens { Token }

// Its smallest step is a millionth of normal speed, so its units are a Speed's.
type Percent = Decimal(4)

// The clip has the shot, source frame, speed and transparency that the words give, and they say
// nothing else. It doesn't play back past frame 0.
pub spec fn describes(words: [Token], clip: Clip) -> Bool {
  words.size >= 2
    and (if unicode.nfc(words[0].text) returns name { name == clip.shot })
    and words[1].text.parse_digits(10) == clip.source
    and clip.is_transparent == (any at in 2..words.size { words[at].text == "transparent" })
    and gives_speed(words, clip.speed)
    and clip.shown_at(clip.end - 1) >= 0
}

// Apart from `transparent`, there's one more word with the speed, or else it's 100%.
pub spec fn gives_speed(words: [Token], speed: Int) -> Bool {
  (speed == 1_000_000 or any at in 2..words.size { words[at].text != "transparent" })
    and every at in 2..words.size {
      if words[at].text != "transparent" {
        is_speed(words[at], speed) and every before in 2..at { words[before].text == "transparent" }
      }
    }
}

pub spec fn is_speed(word: Token, speed: Int) -> Bool {
  opaque
  word.text.ends_with("%")
    and Percent.read(word.text.trim_suffix("%")) is some(percent)
    and percent.units == speed
}

// `edge` is the token before the label, which is pointed at if the label is missing.
pub fn read_clip(edge: Token, words: [Token], start: Frame, end: Frame) -> Clip {
  claim if succeeds { describes(words, result) }
  claim if succeeds {
    result.start == start and result.end == end and result.fade_in == 0 and result.fade_out == 0
  }

  claim if succeeds {
    every time in start..end { result.shown_at(time) >= 0 }
  }

  claim every clip: Clip {
    if clip.start == start and clip.end == end and describes(words, clip) { succeeds }
  }

  [name, source, ..] =
    words else fail edge.mistake("a clip needs a shot and a source frame, as in [sh010 1001]")

  var clip = Clip { shot: read_name(name), start, end, source: read_frame(source) }
  var has_speed = false
  for at, word in words[2..] {
    invariant has_speed == any done in 2..at + 2 { words[done].text != "transparent" }
    invariant has_speed or clip.speed == normal_speed
    invariant every done in 2..at + 2 {
      if words[done].text != "transparent" {
        is_speed(words[done], clip.speed)
          and every before in 2..done { words[before].text == "transparent" }
      }
    }

    if word.text == "transparent" {
      clip.is_transparent = true
    } else if word.text.ends_with("%") {
      if has_speed { fail word.mistake("this clip already has a speed") }
      clip.speed = read_speed(word)
      has_speed = true
    } else {
      fail word.mistake("expected 'transparent' or a speed such as 50%, but found '{word.text}'")
    }
  }

  last = clip.source_at(end - 1)
  if last < 0 {
    fail source.mistake("this clip plays back past frame 0, to {last}")
  }

  clip
}

fn read_speed(word: Token) -> Speed {
  claim if succeeds and word.text.ends_with("%") { is_speed(word, result) }
  claim every speed: Speed {
    if is_speed(word, speed) { succeeds and result == speed }
  }

  if Percent.read(word.text.trim_suffix("%")) is some(percent)
      and Speed.of(percent.units) is some(speed) {
    return speed
  }

  limit = max_speed / normal_speed * 100
  fail word.mistake(
    "expected a speed from -{limit}% to {limit}% with at most 4 decimals, but found '{word.text}'"
  )
}
