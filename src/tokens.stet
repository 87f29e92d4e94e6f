// Splits a line of a drawing into brackets, slashes and words, and says which column each is in.
import unicode

// Columns count from 0, and go by a character's width on screen, since that's what the person who
// lined up the drawing saw.
pub data Token { column: Int, kind: Kind, text: Text }
pub type Kind = open | close | slashes | word

// Something wrong in a line of a drawing.
pub data Mistake { column: Int, message: Text }

pub fn Token.mistake(self, message: Str) -> Mistake { Mistake { column: @column, message } }

pub fn split(line: Str) -> List<Token> {
  var tokens = List<Token>(), column = 0, previous: Kind? = none
  for char in line.chars {
    if is_invisible(char) {
      fail Mistake { column, message: "{describe(char)} can't be lined up, so use plain spaces" }
    }

    current = kind_of(char)
    if current is some(kind) {
      if current != previous or kind is :open | :close {
        tokens.push(Token { column, kind, text: "" })
      }

      tokens[tokens.size - 1].text.push_char(char)
    }

    previous = current
    column += unicode.char_width(char)
  }

  tokens
}

// Spaces and equals signs only fill out a bar.
table kind_of(char: Char) -> Kind? {
  ' ' or '='  => none
  '['         => :open
  ']'         => :close
  '/' or '\\' => :slashes
  else        => :word
}

// Such a character could shift the columns, or make two shots of what looks like one name.
fn is_invisible(char: Char) -> Bool {
  not unicode.is_printable(char) or unicode.is_default_ignorable(char)
}

fn describe(char: Char) -> Text {
  if char == '\t' { "a tab" } else { "the invisible character U+{Int(char).hex(4).upper_ascii()}" }
}
