// Writes a path for a person to read, so that it can't pass for another by what doesn't show.
import unicode

// Unicode counts this as a symbol.
const braille_blank = '\u{2800}'

// Writes each character that's blank, unseen or a control as its code, such as <U+200B>. A space
// shows well enough, except at the end of the path.
pub fn path(part: Str, is_end: Bool = true) -> Text {
  var written = ""
  for (at, char) in unicode.char_indices(part) {
    is_last_space = is_end and char == ' ' and at == part.size - 1

    // With < as a code too, a name can't pass for one that has codes.
    if is_last_space or char == '<' or not is_visible(char) {
      written.add("<U+{Int(char).hex(4).upper_ascii()}>")
    } else {
      written.push_char(char)
    }
  }

  written
}

fn is_visible(char: Char) -> Bool {
  unicode.is_printable(char) and not unicode.is_default_ignorable(char) and char != braille_blank
}
