// What timelines and sheets write in the same way: lines, comments, names and frames.
import unicode
import ./clips { Frame, max_frame }
import ./tokens { Mistake, Token, code_of }

// Lines and columns count from 1 here, as they do in an editor.
pub data BadText { line: Int, column: Int, message: Text }

// Passes on each line that isn't blank or a comment, with its number, and says where a mistake is.
pub fn each_line(text: Str, handle: fn(Int, Str) fails Mistake) {
  for index, line in text.lines() {
    if line.is_blank() { continue }
    {
      if line.trim().starts_with("#") { check_comment(line) } else { handle(index + 1, line) }
    } catch e {
      fail BadText { line: index + 1, column: e.column + 1, message: e.message }
    }
  }
}

// A comment may hold anything but what looks like another line, which would be skipped with it.
fn check_comment(line: Str) {
  (_, rest) = unicode.split_prefix_where(line.trim_start(), char => not is_line_break(char))
  if rest.is_blank() { return }
  code = code_of(rest.char_list()[0])
  fail Mistake {
    column: unicode.display_width(line[..line.size - rest.size]),
    message: "some screens start a new line at {code}, so end lines with LF or CR LF",
  }
}

fn is_line_break(char: Char) -> Bool { char is '\n'..='\r' | '\u{85}' | '\u{2028}' | '\u{2029}' }

// Reads the name of a shot or a track. An accent can be typed in two ways that look alike, and both
// have to give the same name.
pub fn read_name(word: Token) -> Text {
  claim if unicode.nfc(word.text) returns name { result == name }

  unicode.nfc(word.text)
}

pub fn read_frame(token: Token) -> Frame {
  if token.text.parse_digits(10) is some(number) and Frame.of(number) is some(frame) {
    return frame
  }

  fail token.mistake("expected a frame from 0 to {max_frame}, but found '{token.text}'")
}
