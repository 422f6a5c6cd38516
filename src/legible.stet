// Writes a path or a line for a person to read, so that it can't pass for another by what doesn't
// show.
import unicode
import ./legible_meaning as meaning

// Unicode counts this as a symbol.
const braille_blank = '\u{2800}'

// Writes each character that's blank, unseen or a control as its code, such as <U+200B>. A space
// shows well enough, except at the end of the path, or in a path that wraps, where any of them may
// end a line.
pub fn path(whole: Str, wraps: Bool = false) -> Text {
  claim meaning.is_plain(result)

  part_of_path(whole, 0, whole.size, wraps)
}

// Writes the path's letters from `start` to `end` just as they are in the whole of it, so that the
// list can give each letter its own style.
pub fn part_of_path(whole: Str, start: Size, end: Size, wraps: Bool = false) -> Text {
  claim meaning.is_plain(result)

  var written = ""
  for (at, char) in unicode.char_indices(whole[start..end]) {
    is_unseen_space = char == ' ' and (wraps or start + at == whole.size - 1)

    // With < as a code too, a name can't pass for one that has codes.
    if is_unseen_space or char == '<' or not is_visible(char) {
      written.add(code(char))
    } else {
      written.push_char(char)
    }
  }

  written
}

// Writes a line of a text in the same way, but keeps its tabs and spaces, and each < that can't be
// taken for the start of a code. A carriage return is ␍, since many files end every line with one.
pub fn line(text: Str) -> Text {
  claim result.bytes == meaning.shown(text)
  claim meaning.is_plain(result)

  // A line that needs no stand-ins is left as it is.
  claim if meaning.needs_no_stand_in(text) { result == text } by {
    meaning.kept_line_is_unchanged(text)
  }

  // Most lines are like this, and it's several times as fast.
  if text.bytes.all(byte => byte is '\t' | ' '..='~') and not text.contains("<U+") {
    proof meaning.ascii_is_kept(text)
    return text
  }

  var written = "", at = 0
  for char in text.chars {
    invariant 0 <= at <= text.size and _rest.bytes == text.bytes[at..]
    invariant written.bytes + meaning.shown(_rest) == meaning.shown(text)
    invariant meaning.is_plain(written)

    prove text.bytes[at..] == "{char}".bytes + text.bytes[at + char.utf8_size()..]
    prove text[at..].chars.remaining().first() == char
    starts_a_code = char == '<' and text[at..].starts_with("<U+")
    prove meaning.shown(text.bytes[at..])
      == meaning.stand_in(char, starts_a_code) + meaning.shown(text.bytes[at + char.utf8_size()..])
    spec before = written.bytes
    if char == '\r' {
      written.push_char('␍')
    } else if starts_a_code or char == '␍' or not (is_visible(char) or char == '\t') {
      written.add(code(char))
    } else {
      written.push_char(char)
    }

    prove written.bytes == before + meaning.stand_in(char, starts_a_code)
    at += char.utf8_size()
  }

  written
}

fn code(char: Char) -> Text {
  claim result.bytes == "<U+".bytes + meaning.hex_digits(Int(char), 4) + ">".bytes
  claim meaning.is_plain(result)

  "<U+{Int(char).hex(4).upper_ascii()}>"
}

// Unicode's tables are too slow to search for each letter of a long text, so the answers for the
// scripts and emoji in common use are worked out when the program is built.
type Visibility { by_code: List<Bool> }
  claim every char: Char {
    if @by_code.get(Int(char)) is some(answer) { answer == meaning.leaves_a_mark(char) }
  }

fn Visibility.new() -> Visibility {
  Visibility {
    by_code: List.filled_by(
      0x20000,
      code => Char.of(u32(code)) is some(char) and look_up_visible(char),
    ),
  }
}

const visibility = Visibility.new()

fn is_visible(char: Char) -> Bool {
  claim result == meaning.leaves_a_mark(char)

  visibility.by_code.get(Int(char)) else look_up_visible(char)
}

fn look_up_visible(char: Char) -> Bool {
  not char.is_unsafe_to_print()
    and unicode.is_printable(char)
    and not unicode.is_default_ignorable(char)
    and char != braille_blank
}
