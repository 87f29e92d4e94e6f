// Splits one line into brackets, slashes and words, and says which column each is in.
import unicode

// Columns count from 0, and go by a character's width on screen, since that's what the person who
// lined up the drawing saw.
pub data Token { column: Int, kind: Kind, text: Text }
pub type Kind = open | close | slashes | word

// Something wrong in a line.
pub data Mistake { column: Int, message: Text }

pub fn Token.mistake(self, message: Str) -> Mistake { Mistake { column: @column, message } }

// The column after a bracket or some slashes. A word's width is never needed, and may be 0.
pub spec fn Token.right(self) -> Int {
  match @kind {
    :open | :close => @column + 1
    :slashes => @column + @text.size
    :word => @column
  }
}

// The tokens come from left to right, and none is drawn over another.
pub spec fn are_in_order(tokens: [Token]) -> Bool {
  (every token in tokens { token.text.size > 0 }) and every later in 0..tokens.size {
    every earlier in 0..later { tokens[earlier].right() <= tokens[later].column }
  }
}

pub fn split(line: Str) -> List<Token> {
  claim if succeeds { are_in_order(result) }

  var tokens = List<Token>(), column = 0, previous: Kind? = none
  for char in line.chars {
    invariant are_in_order(tokens), every token in tokens { token.right() <= column }
    invariant if previous is some(kind) { tokens.last() is some(last) and last.kind == kind }

    if is_invisible(char) or is_skin_tone(char) {
      fail Mistake { column, message: "{describe(char)} can't be lined up, so use plain spaces" }
    }

    current = kind_of(char)
    if current is some(kind) {
      if current != previous or kind is :open | :close {
        tokens.push(Token { column, kind, text: "" })
      }

      tokens[tokens.size - 1].text.push_char(char)
    }

    previous = current
    column += unicode.char_width(char)
  }

  tokens
}

// Spaces and equals signs only fill out a bar.
table kind_of(char: Char) -> Kind? {
  ' ' or '='  => none
  '['         => :open
  ']'         => :close
  '/' or '\\' => :slashes
  else        => :word
}

pub fn is_word_char(char: Char) -> Bool { kind_of(char) == :word }

// Such a character could shift the columns, or make two shots of what looks like one name.
fn is_invisible(char: Char) -> Bool {
  not unicode.is_printable(char) or unicode.is_default_ignorable(char) or is_blank_symbol(char)
}

// Unicode counts these as printable, though they're drawn as a gap, like Braille with no dots.
fn is_blank_symbol(char: Char) -> Bool {
  Int(char) is 0x2800 | 0x303f | 0xfffc | 0x13441 | 0x13442 | 0x16fe4 | 0x1d159
}

// Some screens draw it as part of the emoji before it and some beside that, so its width is a
// guess.
fn is_skin_tone(char: Char) -> Bool { char is '\u{1f3fb}'..='\u{1f3ff}' }

fn describe(char: Char) -> Text {
  if char == '\t' { return "a tab" }
  if is_skin_tone(char) { return "an emoji's skin tone" }
  "the invisible character {code_of(char)}"
}

pub fn code_of(char: Char) -> Text { "U+{Int(char).hex(4).upper_ascii()}" }
