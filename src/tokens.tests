fn columns(line: Str) -> List<Text> { split(line).map(token => "{token.column}:{token.text}") }

expect columns("V1 [a 10==][b]").join(" ") == "0:V1 3:[ 4:a 6:10 10:] 11:[ 12:b 13:]"
expect columns("[[").join(" ") == "0:[ 1:["
expect columns("  ").is_empty()

test "columns go by width on screen" {
  expect split("[雨 1]").map(token => token.column) == [0, 1, 4, 5]
  expect split("[e\u{301} 1]").map(token => token.column) == [0, 1, 3, 4]
}

test "tabs and invisible characters are refused" {
  expect split("ab{each("\t", "\u{a0}", "\u{200b}", "\u{1b}", "\r", "\u{3000}")}c") fails Mistake {
    column: 2,
    ..,
  }
}

// No property of Unicode's marks these out, so they were picked from its list of names.
const named_as_blank = [
  0x2800,   // BRAILLE PATTERN BLANK
  0x303f,   // IDEOGRAPHIC HALF FILL SPACE
  0xfffc,   // OBJECT REPLACEMENT CHARACTER
  0x13441,  // EGYPTIAN HIEROGLYPH FULL BLANK
  0x13442,  // EGYPTIAN HIEROGLYPH HALF BLANK
  0x16fe4,  // KHITAN SMALL SCRIPT FILLER
  0x1d159,  // MUSICAL SYMBOL NULL NOTEHEAD
]

test "no character that's drawn as nothing gets into a name" {
  for code in 0..0x110000 {
    char = Char.of(u32(code)) else continue
    is_blank = char.is_space()
      or unicode.category(char) is :control | :format
      or unicode.is_default_ignorable(char)
      or named_as_blank.has(code)
    if not is_blank { continue }
    tokens = split("a{char}") catch _ { continue }
    expect (code, tokens.map(token => token.text).join("")) == (code, "a")
  }
}

test "a blank Braille pattern can't make a second shot of one name" {
  expect split("[sh010\u{2800} 1001]") fails Mistake { column: 6, .. }
}

expect columns(`[a 1///b 2\\]`).join(" ") == `0:[ 1:a 3:1 4:/// 7:b 9:2 10:\\ 12:]`

// Some screens draw a thumb with a skin tone in two columns, and some in four.
test "a character that may join the one before it in one picture is refused" {
  before = each("a", "👍", "☝", "🇫")
  for code in 0..0x20000 {
    char = Char.of(u32(code)) else continue
    text = "{before}{char}"
    tokens = split("{text}]") catch _ { continue }
    expect (code, tokens[tokens.size - 1].column) == (code, unicode.display_width(text))
  }
}
