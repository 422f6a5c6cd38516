// Writes a path or a line for a person to read, so that it can't pass for another by what doesn't
// show.
import unicode

// Unicode counts this as a symbol.
const braille_blank = '\u{2800}'

// Writes each character that's blank, unseen or a control as its code, such as <U+200B>. A space
// shows well enough, except at the end of the path.
pub fn path(part: Str, is_end: Bool = true) -> Text {
  claim is_plain(result)

  var written = ""
  for (at, char) in unicode.char_indices(part) {
    is_last_space = is_end and char == ' ' and at == part.size - 1

    // With < as a code too, a name can't pass for one that has codes.
    if is_last_space or char == '<' or not is_visible(char) {
      written.add(code(char))
    } else {
      written.push_char(char)
    }
  }

  written
}

// Writes a line of a text in the same way, but keeps its tabs and spaces, and each < that can't be
// taken for the start of a code. A carriage return is ␍, since many files end every line with one.
pub fn line(text: Str) -> Text {
  claim result.bytes == shown(text)
  claim is_plain(result)

  // A line that needs no stand-ins is left as it is.
  claim if needs_no_stand_in(text) { result == text } by { kept_line_is_unchanged(text) }

  // Most lines are like this, and it's several times as fast.
  if text.bytes.all(byte => byte is '\t' | ' '..='~') and not text.contains("<U+") {
    proof ascii_is_kept(text)
    return text
  }

  var written = "", at = 0
  for char in text.chars {
    invariant 0 <= at <= text.size and _rest.bytes == text.bytes[at..]
    invariant written.bytes + shown(_rest) == shown(text)
    invariant is_plain(written)

    prove text.bytes[at..] == "{char}".bytes + text.bytes[at + char.utf8_size()..]
    prove text[at..].chars.remaining().first() == char
    starts_a_code = char == '<' and text[at..].starts_with("<U+")
    prove shown(text.bytes[at..])
      == stand_in(char, starts_a_code) + shown(text.bytes[at + char.utf8_size()..])
    spec before = written.bytes
    if char == '\r' {
      written.push_char('␍')
    } else if starts_a_code or char == '␍' or not (is_visible(char) or char == '\t') {
      written.add(code(char))
    } else {
      written.push_char(char)
    }

    prove written.bytes == before + stand_in(char, starts_a_code)
    at += char.utf8_size()
  }

  written
}

fn code(char: Char) -> Text {
  claim is_plain(result)

  "<U+{Int(char).hex(4).upper_ascii()}>"
}

// Unicode's tables are too slow to search for each letter of a long text, so the answers for the
// scripts and emoji in common use are worked out when the program is built.
type Visibility { by_code: List<Bool> }
  claim every char: Char {
    if @by_code.get(Int(char)) is some(answer) { answer == leaves_a_mark(char) }
  }

fn Visibility.new() -> Visibility {
  Visibility {
    by_code: List.filled_by(
      0x20000,
      code => Char.of(u32(code)) is some(char) and look_up_visible(char),
    ),
  }
}

const visibility = Visibility.new()

fn is_visible(char: Char) -> Bool {
  claim result == leaves_a_mark(char)

  visibility.by_code.get(Int(char)) else look_up_visible(char)
}

fn look_up_visible(char: Char) -> Bool {
  not char.is_unsafe_to_print()
    and unicode.is_printable(char)
    and not unicode.is_default_ignorable(char)
    and char != braille_blank
}

// Whether the only control characters are tabs.
pub spec fn is_plain(text: Str) -> Bool {
  every char in text.chars { char == '\t' or not char.is_unsafe_to_print() }
}

// What a line has to become. This repeats `line` on purpose, and shares no code with it, so that a
// slip in that can't change it too.
pub spec fn shown(text: [u8]) -> [u8] {
  valid = text.utf8() else return []
  char = valid.chars.remaining().first() else return []
  stand_in(char, text.starts_with("<U+")) + shown(text[min("{char}".size, text.size)..])
}

spec fn stand_in(char: Char, starts_a_code: Bool) -> [u8] {
  if char == '\r' { return "␍".bytes }
  is_kept = char == '\t' or (leaves_a_mark(char) and char != '␍' and not starts_a_code)
  if is_kept {
    "{char}".bytes
  } else {
    "<U+".bytes + Int(char).hex(4).upper_ascii().bytes + ">".bytes
  }
}

spec fn leaves_a_mark(char: Char) -> Bool {
  not char.is_unsafe_to_print()
    and unicode.is_printable(char)
    and not unicode.is_default_ignorable(char)
    and char != '\u{2800}'
}

proof fn ascii_is_kept(text: [u8]) {
  require every byte in text { byte is '\t' | ' '..='~' }, not text.contains("<U+")
  claim shown(text) == text

  if text.size > 0 {
    ascii_leaves_a_mark(text[0])
    ascii_is_kept(text[1..])
  }
}

proof fn ascii_leaves_a_mark(byte: u8) {
  claim if byte is ' '..='~' { leaves_a_mark(Char(byte)) }
}

spec fn needs_no_stand_in(text: Str) -> Bool {
  not text.contains("<U+")
    and every char in text.chars { char == '\t' or (leaves_a_mark(char) and char != '␍') }
}

proof fn kept_line_is_unchanged(text: Str) {
  claim if needs_no_stand_in(text) { shown(text) == text.bytes }

  if text.chars.remaining().first() is some(char) {
    prove text.bytes == "{char}".bytes + text.bytes[char.utf8_size()..]
    kept_line_is_unchanged(text[char.utf8_size()..])
  }
}
