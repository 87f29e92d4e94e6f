import unicode
import ./model { Edit }
import ./reference { Drawn, Reading }
import ./report
import ./runs { runs_by_shot, runs_of }

// Lists each clip's shot and the times of its first and last frames, a track at a time.
fn outline(text: Str) -> Text {
  read(text).tracks
    .map(track => track.clips.map(clip => "{clip.shot} {clip.start}-{clip.end - 1}").join(", "))
    .join("; ")
}

// Returns what's wrong with a track that's drawn at one frame to a column.
fn complaint(track: Str) -> Text {
  _ = read("frame 0                   20\n{track}") catch e {
    return "{e.line}:{e.column}: {e.message}"
  }

  "nothing"
}

test "bars are measured against the ruler" {
  text = """
    # A comment may hold [anything.
    frame 100       110       130
          |.........|.........|

    V3
    V2       [c 1====]
          [a 1     ][b 1   ]
    """
  expect outline(text) == "; c 103-113; a 100-109, b 110-125"
  expect outline("\u{feff}" + text.replace("\n", "\r\n")) == outline(text)
}

test "a clip of one frame can be drawn as wide as its label" {
  expect outline("""
    frame 0      500    501    9000
    V1    [a 1  ][b 1  ][c 1  ]
    """)
    == "a 0-499, b 500-500, c 501-8999"
}

test "a long edit carries on under another ruler" {
  expect outline("""
    frame 0     10
    V1    [a 1 ]

    frame 10    20    30
    V2          [c 1 ]
    V1    [b 1       ]
    """)
    == "a 0-9, c 20-29; b 10-29"
}

test "every track of a tall stack is read, and hidden by all those above it" {
  height = each(4, 10, 300)

  // Each bar reaches one frame further than the one above, so only its last frame is seen.
  var text = "frame 0{" ".repeat(height + 9)}{height + 10}"
  for level in 1..=height {
    text.add("\n{"V{level}".pad_end(6)}{"[s{level} 0".pad_end(level + 9)}]")
  }

  seen = read(text).seen()
  expect seen.names().size == height
  for level in 1..=height {
    first = if level == 1 { 0 } else { level + 9 }
    expect runs_of(seen.by_shot["s{level}"]) == "{first}-{level + 9}"
  }
}

test "sections can't overlap in time" {
  expect complaint("frame 19 30") == "2:7: this ruler starts at 19, before the one above ends at 20"
  expect complaint("frame {each(20, 25)} 30") == "nothing"
}

test "a mistake is reported with its line and column" {
  expect complaint("V1    [a 1    ") == "2:7: this '[' has no ']'"
  expect complaint("V1    [a 1  [b 1  ]") == "2:7: this '[' has no ']'"
  expect complaint("V1    a 1  ]") == "2:7: expected '[', but found 'a'"
  expect complaint("V1    [a 1 ]]") == "2:13: expected '[', but found ']'"
  expect complaint("V1   [a 1  ]") == "2:6: this edge is before the ruler's first number"
  expect complaint("V1    [a 1                ]")
    == "2:27: this edge is after the ruler's last number. To stop at 20, move the ']' one column left"
  expect complaint("V1    [a 1                 ]")
    == "2:28: this edge is after the ruler's last number"
  expect complaint("V1\t[a 1  ]") == "2:3: a tab can't be lined up, so use plain spaces"
  expect complaint("V1    [👍🏽 1]")
    == "2:10: an emoji's skin tone can't be lined up, so use plain spaces"
}

test "a comment that ends with a lone CR doesn't swallow the track after it" {
  expect complaint("# insert\rV2    [top 1 ]")
    == "2:9: some screens start a new line at U+000D, so end lines with LF or CR LF"
}

test "a stray line break at either end of a comment is allowed, since it hides nothing" {
  expect complaint("\u{c}# reel 2") == "nothing"
  expect complaint("# insert{each("\r", "\r\r\n", "\u{c}\n", "\u{2028} \n")}") == "nothing"
}

test "a bar or ticks in another style aren't taken for an empty track" {
  expect complaint("      |--top--101--|")
    == "2:7: expected a bar such as [sh010 1001], or ticks made of '|', '.' and '-'"
  expect complaint("       |.........:.........|").starts_with("2:8: expected a bar")
}

test "a track's name may reach under the ruler, or stand beside its first bar" {
  expect complaint(each("Background", "     V2", "          V2 [a 1 ]")) == "nothing"
}

// Spellings with the same `name` are one name.
table Spelling | text: Str  | name: Str {
  unnamed      | ""         | ""
  upper        | "V1"       | "V1"
  indented     | "  V1"     | "V1"
  filled       | "V1===="   | "V1"
  lower        | "v1"       | "v1"
  longer       | "V10"      | "V10"
  composed     | "\u{e9}"   | "\u{e9}"
  decomposed   | "e\u{301}" | "\u{e9}"
}

type Row = ruler | comment | track(Spelling, has_bar: Bool)

test "a drawing is refused just where a track's name repeats under one ruler" (rows: List<Row>) {
  var text = "frame 0    5", names = Set<Text>(), repeats = List<(Int, Int)>()
  for at, row in rows {
    match row {
      :ruler => {
        text.add("\nframe {"{at * 5 + 5}".pad_end(5)}{at * 5 + 10}")
        names = Set()
      }
      :comment => text.add("\n# V1")
      :track(spelling, has_bar) => {
        gap = " ".repeat(6 - unicode.display_width(spelling.text))
        text.add("\n{spelling.text}{gap}{if has_bar { "[a 1]" } else { "" }}")
        if names.has(spelling.name) {
          repeats.push((at + 2, if spelling == :indented { 3 } else { 1 }))
        }

        if spelling != :unnamed { names.add(spelling.name) }
      }
    }
  }

  _ = read(text) catch e {
    expect repeats.first() == (e.line, e.column) and e.message.ends_with("a ruler may be missing")
    return
  }

  expect repeats == []
}

// The sections may be drawn to different scales, so the bars needn't fit the ruler above.
test "an edit that has lost a ruler is refused if a name above it comes again below" (cut: Edit) {
  lines = cut.drawing().lines()
  for at, line in lines {
    if at == 0 or not line.starts_with("frame") { continue }
    text = (lines[..at] + lines[at + 1..]).join("\n")
    expect_same_reading(text)
    if names_before_ruler(lines[..at].reversed()).has_any(names_before_ruler(lines[at + 1..])) {
      expect (text, reading_of(text) is :refused(_)) == (text, true)
    }
  }
}

fn names_before_ruler(lines: [Str]) -> Set<Text> {
  end = lines.find_where(line => line.starts_with("frame")) else lines.size
  Set.of(lines[..end].map(line => "{line[..6].trim()}").filter(name => name != ""))
}

test "a drawing begins with a ruler" {
  expect read(each("", "# nothing", "V1 [a 1]\nframe 0 1")) fails BadText { line: 1, column: 1, .. }
}

// Draws this track above 30 frames of another.
fn over_plate(track: Str) -> Timeline {
  read("frame 0                             30\n{track}\nV1    [plate 0                     ]")
}

test "both shots are seen throughout a dissolve, and together hide what's below" {
  seen = over_plate("V2    [a 0   ////b 0  //c 0  ]").seen()
  expect runs_by_shot(seen) == "a 0-10; b 0-10; c 0-7; plate 24-29"
}

test "the track below is seen throughout a fade" {
  seen = over_plate(`V2      [///a 0      \\]`).seen()
  expect runs_by_shot(seen) == "a 0-15; plate 0-5,15-29"
}

test "the track below is seen throughout a dissolve to a transparent clip" {
  seen = over_plate("V2    [a 0 ///b 0 transparent]").seen()
  expect runs_by_shot(seen) == "a 0-7; b 0-18; plate 5-29"
}

test "an opaque clip above hides both shots of a dissolve" {
  seen = read("""
    frame 0                   20
    V2          [top 0 ]
    V1    [a 0    ////b 0    ]
    """)
    .seen()
  expect runs_of(seen.by_shot["a"]) == "0-5"
  expect runs_of(seen.by_shot["b"]) == "6-11"
}

test "a clip that plays back past frame 0 is refused, even where it's hidden" {
  expect complaint("V2    [top 0     ]\nV1    [a 10 -100%]")
    == "3:10: this clip plays back past frame 0, to -1"
  expect complaint("V2    [top 0     ]\nV1    [a 11 -100%]") == "nothing"
}

test "slashes that are neither a dissolve nor a fade are refused" {
  stray = "slashes go between two labels, or right against a bracket"
  expect complaint("V1    [ //a 1 ]") == "2:9: {stray}"
  expect complaint("V1    [a 1 // ]") == "2:12: {stray}"
  expect complaint("V1    [a 1 / / b 1]") == "2:14: {stray}"
  expect complaint("V1    [a 1 ]//[b 1]") == "2:13: expected '[', but found '//'"
  expect complaint("V1    [////]").starts_with("2:7: a clip needs a shot")
}

type Width = Int where 0 <= it <= 5
type Length = Int where 1 <= it <= 500

test "straight cuts never drop or double a frame, at any scale" (
  first: (Width, Length),
  rest: List<(Width, Length)>,
) {
  var numbers = "frame ", bars = "V1    ", time = 0
  for (width, length) in [first] + rest {
    numbers.add("{time}".pad_end(12 + width))
    bars.add("[a {time}".pad_end(11 + width) + "]")
    time += length
  }

  // Each clip carries on from the last, so the shot plays through once.
  timeline = read("{numbers}{time}\n{bars}")
  expect timeline.tracks[0].clips.sum(clip => clip.end - clip.start) == time
  expect runs_of(timeline.seen().by_shot["a"]) == "0-{time - 1}"
}

table Damage | text: Str {
  deleted    | ""
  space      | " "
  fill       | "="
  open       | "["
  close      | "]"
  slash      | "/"
  backslash  | "\\"
  digit      | "9"
  zero       | "0"
  minus      | "-"
  point      | "."
  percent    | "%"
  letter     | "x"
  tick       | "|"
  comment    | "#"
  newline    | "\n"
  tab        | "\t"
  accent     | "\u{301}"
  wide       | "雨"
  invisible  | "\u{200b}"
  blank      | "\u{2800}"
}

fn damaged(text: Str, at: Int, damage: Damage, is_inserted: Bool) -> Text {
  bytes = text.bytes
  concat([bytes[..at], damage.text, bytes[if is_inserted { at } else { at + 1 }..]]).utf8_lossy()
}

// The program has to refuse the line that the reference refuses, or else read the same clips.
fn expect_same_reading(text: Str) {
  expected: Reading = match reference.read(text) {
    :clips(clips) => :clips(clips.sorted_by(clip => clip.level))
    :refused(line) => :refused(line)
  }

  expect (text, reading_of(text)) == (text, expected)
}

fn reading_of(text: Str) -> Reading {
  timeline = read(text) catch e {
    expect e.column >= 1
    return :refused(e.line)
  }

  _ = report.listing(timeline.seen(), 8)  // Whatever is read mustn't crash the rest.
  var clips = List<Drawn>()
  for level, track in timeline.tracks {
    for clip in track.clips {
      clips.push(Drawn {
        level,
        shot: clip.shot,
        times: (clip.start, clip.end),
        fades: (clip.fade_in, clip.fade_out),
        source: clip.source,
        speed: clip.speed,
        is_transparent: clip.is_transparent,
      })
    }
  }

  :clips(clips)
}

test "a damaged drawing is refused unless it's still exact, and never crashes" (
  cut: Edit,
  changes: List<(u16, Damage, Bool)>,
) {
  var text = cut.drawing()
  expect_same_reading(text)
  for (position, damage, is_inserted) in changes.first_items(3) {
    at = Int(position) * 7919 % text.size  // Small numbers would mostly land on the first ruler.
    text = damaged(text, at, damage, is_inserted)
    expect_same_reading(text)
  }
}

// Many of its edges are only exact where they stand, and its clips only just stay above frame 0.
const whole_format = """
  # Two reels
  frame 10        20      36         37     60
        |.........|.......|..........|------|
  V2    [//a 7 12.5% \\\\]  [雨 0 -0% ]
  ==
  V1      [b 17 -100%//c 1 =========][d 3  ]

  frame 60                      84
        [e 5 transparent 150%/]
  V0
  """

test "every slip of one character is refused unless the drawing is still exact" {
  expect reading_of(whole_format) is :clips(clips) and clips.size == 6
  damage = each(Damage.all)
  is_inserted = each(false, true)
  for at in 0..whole_format.size {
    expect_same_reading(damaged(whole_format, at, damage, is_inserted))
  }
}

// Apart from the tab, any white space that isn't a kind of space starts a new line on some screen.
const line_breaks: List<Text> = List
  .filled_by(0x3001, code => code)
  .filter_map(code => Char.of(u32(code)))
  .filter(char => char.is_space() and char != '\t' and unicode.category(char) != :space_separator)
  .map(char => "{char}")

expect line_breaks.size == 7

test "however a line ends, the drawing is read whole or refused at that line" (
  cut: Edit,
  position: u8,
) {
  lines = cut.drawing().lines()
  at = Int(position) % lines.size
  above = lines[..at].map(line => "{line}\n").join("")
  below = lines[at..].join("\n")
  whole = reading_of(cut.drawing())
  for line in ["#", "  # 雨\tnote ", "==", " "] {
    for ending in line_breaks + ["\r\n"] {
      expected: Reading = if ending.ends_with("\n") { whole } else { :refused(at + 1) }
      expect (line, ending, reading_of("{above}{line}{ending}{below}")) == (line, ending, expected)
    }
  }
}

test "a line that gives no clips has nothing to mislead the eye, or else it's refused" {
  indent = each(0, 5, 6, 7, 11, 12)
  chars = List.filled_by(95, at => "{Char(u8(at + 32))}") + ["…", "│", "雨"]
  for edge in chars {
    for fill in chars {
      line = "{" ".repeat(indent)}{edge}{fill.repeat(4)}{edge}"
      if line.trim().starts_with("#") { continue }
      if reading_of("frame 0    5\n{line}") != :clips([]) { continue }

      // Only ticks and filling are drawn wholly under the ruler, and each '|' is at a number.
      if line.replace("=", " ").starts_with(" ".repeat(6)) {
        expect (line, line.trim_chars(ascii_set(" =|.-"))) == (line, "")
      }

      for column, byte in line.bytes {
        if byte == '|' { expect (line, column is 6 | 11) == (line, true) }
      }
    }
  }
}

test "a repeated name is reported before a bar that doesn't fit the ruler above" {
  expect complaint("V1\n V1   [a 1                          ]").starts_with("3:2: there's already")
}
