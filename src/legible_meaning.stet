// How a line has to be written, as README.md describes it. Only claims use this. It repeats
// legible.stet on purpose, and shares no code with it, so that a slip in one can't change both.
import unicode

// Whether the only control characters are tabs.
pub spec fn is_plain(text: Str) -> Bool {
  every char in text.chars { char == '\t' or not char.is_unsafe_to_print() }
}

// Whether the only control characters are tabs and newlines, as on each of the three pages.
pub spec fn is_harmless(text: Str) -> Bool {
  every char in text.chars { char is '\t' | '\n' or not char.is_unsafe_to_print() }
}

// What a line has to become.
pub spec fn shown(text: [u8]) -> [u8] {
  valid = text.utf8() else return []
  char = valid.chars.remaining().first() else return []
  stand_in(char, text.starts_with("<U+")) + shown(text[min("{char}".size, text.size)..])
}

pub spec fn stand_in(char: Char, starts_a_code: Bool) -> [u8] {
  if char == '\r' { return "␍".bytes }
  is_kept = char == '\t' or (leaves_a_mark(char) and char != '␍' and not starts_a_code)
  if is_kept { "{char}".bytes } else { "<U+".bytes + hex_digits(Int(char), 4) + ">".bytes }
}

// At least `width` digits, in upper case.
pub spec fn hex_digits(number: Int, width: Int) -> [u8] {
  decreases max(number, 0) + max(width, 0)
  claim not result.has('>')
  claim if number >= 0 { value_of_digits(result, 16) == number }

  if number <= 0 and width <= 0 { return [] }
  hex_digits(number / 16, width - 1) + ["0123456789ABCDEF".bytes[number.floor_mod(16)]]
}

pub spec fn leaves_a_mark(char: Char) -> Bool {
  not char.is_unsafe_to_print()
    and unicode.is_printable(char)
    and not unicode.is_default_ignorable(char)
    and char != '\u{2800}'
}

pub proof fn ascii_is_kept(text: [u8]) {
  require every byte in text { byte is '\t' | ' '..='~' }, not text.contains("<U+")
  claim shown(text) == text

  if text.size > 0 {
    ascii_leaves_a_mark(text[0])
    ascii_is_kept(text[1..])
  }
}

proof fn ascii_leaves_a_mark(byte: u8) {
  claim if byte is ' '..='~' { leaves_a_mark(Char(byte)) }
}

pub spec fn needs_no_stand_in(text: Str) -> Bool {
  not text.contains("<U+")
    and every char in text.chars { char == '\t' or (leaves_a_mark(char) and char != '␍') }
}

pub proof fn kept_line_is_unchanged(text: Str) {
  claim if needs_no_stand_in(text) { shown(text) == text.bytes }

  if text.chars.remaining().first() is some(char) {
    prove text.bytes == "{char}".bytes + text.bytes[char.utf8_size()..]
    kept_line_is_unchanged(text[char.utf8_size()..])
  }
}

// Rule 8, for one line. A reader can tell what the first character is and where the next begins,
// and so on to the end.
pub proof fn different_lines_are_shown_differently(first: Str, second: Str) {
  claim if shown(first) == shown(second) { first == second }

  if first.chars.remaining().first() is some(a) {
    prove first.bytes == "{a}".bytes + first.bytes[a.utf8_size()..]
    first_is_read(first, a)
    if second.chars.remaining().first() is some(b) {
      prove second.bytes == "{b}".bytes + second.bytes[b.utf8_size()..]
      first_is_read(second, b)
      different_lines_are_shown_differently(first[a.utf8_size()..], second[b.utf8_size()..])
    }
  } else if second.chars.remaining().first() is some(b) {
    first_is_read(second, b)
  }
}

// The code of the first character that a person reads here, and the number of bytes that it takes
// up.
spec fn read_first(written: [u8]) -> (Int, Int) {
  if written.starts_with("␍") { return (13, 3) }
  if written.starts_with("<U+") {
    end = written.find_or_end('>')
    return (value_of_digits(written[min(3, end)..end], 16), end + 1)
  }

  if written.size == 0 or not utf8_whole(written, 0) { return (0, 0) }
  (utf8_point(written, 0), utf8_width(written[0]))
}

proof fn first_is_read(text: Str, char: Char) {
  require text.chars.remaining().first() == char
  claim read_first(shown(text)).0 == Int(char)
  claim 0 < read_first(shown(text)).1 <= shown(text).size
  claim shown(text)[read_first(shown(text)).1..] == shown(text.bytes[char.utf8_size()..])

  prove text.bytes == "{char}".bytes + text.bytes[char.utf8_size()..]

  rest = text[char.utf8_size()..]
  head = stand_in(char, text.starts_with("<U+"))
  prove shown(text) == head + shown(rest)
  if char == '\r' {
    prove read_first(head + shown(rest)) == (13, head.size)
  } else if head == "{char}".bytes {
    u_plus_is_real(rest)
    char_is_read(char, shown(rest))
  } else {
    code_is_read(char, shown(rest))
  }
}

proof fn char_is_read(char: Char, rest: [u8]) {
  require char != '␍', not (char == '<' and rest.starts_with("U+"))
  claim read_first("{char}".bytes + rest) == (Int(char), char.utf8_size())
}

proof fn code_is_read(char: Char, rest: [u8]) {
  claim read_first("<U+".bytes + hex_digits(Int(char), 4) + ">".bytes + rest)
    == (Int(char), hex_digits(Int(char), 4).size + 4)
}

// No stand-in can turn a < that was kept into the start of a code.
proof fn u_plus_is_real(text: Str) {
  claim if shown(text).starts_with("U+") { text.starts_with("U+") }

  first_byte_is_real(text, 'U')
  if text.starts_with("U") { first_byte_is_real(text[1..], '+') }
}

proof fn first_byte_is_real(text: Str, byte: u8) {
  require byte is 'U' | '+'
  claim if shown(text).first() == byte {
    text.bytes.first() == byte and shown(text) == [byte] + shown(text.bytes[1..])
  }
}
