// Splits a line of a drawing into brackets, slashes and words, and says which column each is in.
import unicode

// Columns count from 0, and go by a character's width on screen, since that's what the person who
// lined up the drawing saw.
pub data Token { column: Int, kind: Kind, text: Text }
pub type Kind = open | close | slashes | word

// Something wrong in a line.
pub data Mistake { column: Int, message: Text }

// Lines and columns count from 1 here, as they do in an editor.
pub data BadText { line: Int, column: Int, message: Text }

pub fn Token.mistake(self, message: Str) -> Mistake { Mistake { column: @column, message } }

// The column after a bracket or some slashes. A word's width is never needed, and may be 0.
pub spec fn Token.right(self) -> Int {
  match @kind {
    :open | :close => @column + 1
    :slashes => @column + @text.size
    :word => @column
  }
}

// The tokens come from left to right, and none is drawn over another.
pub spec fn are_in_order(tokens: [Token]) -> Bool {
  (every token in tokens { token.text.size > 0 }) and every later in 0..tokens.size {
    every earlier in 0..later { tokens[earlier].right() <= tokens[later].column }
  }
}

pub fn split(line: Str) -> List<Token> {
  claim if succeeds { are_in_order(result) }

  var tokens = List<Token>(), column = 0, previous: Kind? = none
  for char in line.chars {
    invariant are_in_order(tokens), every token in tokens { token.right() <= column }
    invariant if previous is some(kind) { tokens.last() is some(last) and last.kind == kind }

    if is_invisible(char) or is_skin_tone(char) {
      fail Mistake { column, message: "{describe(char)} can't be lined up, so use plain spaces" }
    }

    current = kind_of(char)
    if current is some(kind) {
      if current != previous or kind is :open | :close {
        tokens.push(Token { column, kind, text: "" })
      }

      tokens[tokens.size - 1].text.push_char(char)
    }

    previous = current
    column += unicode.char_width(char)
  }

  tokens
}

// Splits a line that has no bars, and so nothing but words and spaces.
pub fn split_words(line: Str) -> List<Token> {
  words = split(line)
  (before, rest) = unicode.split_prefix_where(line, char => char == ' ' or kind_of(char) == :word)
  if rest.is_empty() { return words }
  fail Mistake {
    column: unicode.display_width(before),
    message: "a word can't hold a bracket, a slash or '='",
  }
}

// Passes on each line that isn't blank or a comment, with its number, and says where a mistake is.
pub fn each_line(text: Str, handle: fn(Int, Str) fails Mistake) {
  for index, line in text.lines() {
    if line.is_blank() { continue }
    {
      if line.trim().starts_with("#") { check_comment(line) } else { handle(index + 1, line) }
    } catch e {
      fail BadText { line: index + 1, column: e.column + 1, message: e.message }
    }
  }
}

// A comment may hold anything but what looks like another line, which would be skipped with it.
fn check_comment(line: Str) {
  (_, rest) = unicode.split_prefix_where(line.trim_start(), char => not is_line_break(char))
  if rest.is_blank() { return }
  code = code_of(rest.char_list()[0])
  fail Mistake {
    column: unicode.display_width(line[..line.size - rest.size]),
    message: "some screens start a new line at {code}, so end lines with LF or CR LF",
  }
}

fn is_line_break(char: Char) -> Bool { char is '\n'..='\r' | '\u{85}' | '\u{2028}' | '\u{2029}' }

// Spaces and equals signs only fill out a bar.
table kind_of(char: Char) -> Kind? {
  ' ' or '='  => none
  '['         => :open
  ']'         => :close
  '/' or '\\' => :slashes
  else        => :word
}

// Such a character could shift the columns, or make two shots of what looks like one name.
fn is_invisible(char: Char) -> Bool {
  not unicode.is_printable(char) or unicode.is_default_ignorable(char) or is_blank_symbol(char)
}

// Unicode counts these as printable, though they're drawn as a gap, like Braille with no dots.
fn is_blank_symbol(char: Char) -> Bool {
  Int(char) is 0x2800 | 0x303f | 0xfffc | 0x13441 | 0x13442 | 0x16fe4 | 0x1d159
}

// Some screens draw it as part of the emoji before it and some beside that, so its width is a
// guess.
fn is_skin_tone(char: Char) -> Bool { char is '\u{1f3fb}'..='\u{1f3ff}' }

fn describe(char: Char) -> Text {
  if char == '\t' { return "a tab" }
  if is_skin_tone(char) { return "an emoji's skin tone" }
  "the invisible character {code_of(char)}"
}

fn code_of(char: Char) -> Text { "U+{Int(char).hex(4).upper_ascii()}" }
