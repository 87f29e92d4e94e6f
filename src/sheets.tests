import ./runs { runs_of }

fn complaint(text: Str) -> Text {
  _ = read(text) catch e { return "{e.line}:{e.column}: {e.message}" }
  "nothing"
}

test "an empty sheet is valid" {
  sheet = read(each("", "\n \t\r\n", "  # done a [1]=\t"))
  expect sheet.filmed.is_empty() and sheet.done.by_shot.is_empty()
}

test "a shot's done lines add up, in any order" {
  text = "done a 20-24x2,3-9\r\n  done   b 1  \nfilmed a 1-24\n\ndone a 8-10,1,21"
  expect runs_of(read(text).done.by_shot["a"]) == "1-1,3-10,20-22,24-24"
  expect runs_of(read(text).done.by_shot["b"]) == "1-1"
  expect read(text).filmed
    == Map.of_pairs([("a", Range { column: 9, first: 1, last: 24, step: 1 })])
}

test "shots are named as in a timeline" {
  expect runs_of(read("done e\u{301} 1\ndone \u{e9} 2\ndone \u{c9} 3").done.by_shot["\u{e9}"])
    == "1-2"
  name = each("done", "filmed", "frame", "#1", "1-5", "a,b")
  expect runs_of(read("done {name} 1").done.by_shot[name]) == "1-1"
}

test "brackets, slashes and equals signs are refused, and don't separate words" {
  mark = each("[", "]", "/", "\\", "=")
  expect complaint("done 雨{mark}{each("1", "b 1", " 1")}")
    == "1:8: a word can't hold a bracket, a slash or '='"
  expect complaint(mark.repeat(9)) == "1:1: a word can't hold a bracket, a slash or '='"
}

test "what a timeline refuses as invisible, or as a hidden line, is refused" {
  expect read("done a{each("\t", "\u{a0}", "\u{2800}", "\u{feff}", "\r", "🏽")} 1") fails BadText {
    line: 1,
    column: 7,
    ..,
  }

  expect read("\n# plates{each("\r", "\u{2028}")}filmed a 1-5") fails BadText {
    line: 2,
    column: 9,
    ..,
  }
}

test "a line is 'filmed' or 'done', a shot and its frames" {
  expect complaint("\n Done a 1") == "2:2: expected 'filmed' or 'done', but found 'Done'"
  expect complaint(each("done", "done a"))
    == "1:1: expected a shot and frames, as in 'done sh010 1-9'"
  expect complaint("done a 1 # ok")
    == "1:10: expected the line to end after its frames, but found '#'"
  expect complaint("done 雨 1,5-2") == "1:11: this range runs backward, from 5 to 2"
  expect complaint("filmed a 1-5x2")
    == "1:10: expected one frame or one range such as 1001-1100, but found '1-5x2'"
}

test "a shot has one filmed line at most" {
  expect complaint("filmed \u{e9} 1-5\nfilmed b 1\nfilmed {each("\u{e9}", "e\u{301}")} 1-5")
    == "3:8: this shot already has a 'filmed' line"
}

test "a done frame that wasn't filmed is a mistake in its done line" {
  expect complaint("done b 1\ndone a 5-9,4-6\ndone a 1\nfilmed a 5-9")
    == "2:12: frame 4 is done, but only 5-9 were filmed"
  expect complaint("filmed a 5-9\ndone a 6-10x2")
    == "2:8: frame 10 is done, but only 5-9 were filmed"
}

test "a huge stepped range that wasn't filmed is refused before it's listed" {
  expect read("done a 0-999999998x2\nfilmed a 0-9") fails BadText { line: 1, column: 8, .. }
}

test "a line that can't be read is reported before an unfilmed frame" {
  expect read("filmed a 5\ndone a 4\noops") fails BadText { line: 3, .. }
}

type Piece = done | filmed | space | name | digit | dash | comma | step | line_end | other(Char)

test "no text crashes the reader" (pieces: List<Piece>) {
  text = pieces
    .map(piece => match piece {
      :done => "\ndone a 1"
      :filmed => "\nfilmed a 1"
      :space => " "
      :name => "a"
      :digit => "3"
      :dash => "-"
      :comma => ","
      :step => "x"
      :line_end => "\n"
      :other(char) => "{char}"
    })
    .join("")
  _ = read(text) catch e { expect 1 <= e.line <= text.lines().size and e.column >= 1 }
}

// Such a line is passed on to be read, and so has to be refused or have a first word.
test "a line of any one character is skipped or refused" {
  for code in 0..0x3100 {
    char = Char.of(u32(code)) else continue
    expect (code, complaint("{char}") == "nothing") == (code, char == '#' or "{char}".is_blank())
  }
}

// A report prints a shot's name with its accents composed, and that goes into the sheet.
test "a name that's accepted is still accepted as it's printed, and names the same shot" {
  for code in 0..0x30000 {
    char = Char.of(u32(code)) else continue
    typed = "a{char}"
    if unicode.nfc(typed) == typed { continue }
    sheet = read("done {typed} 1") catch _ { continue }
    expect read("done {sheet.done.names()[0]} 1").done == sheet.done
  }
}
