// Lays out the text that the pager shows.

// Returns one version of a file under a heading. Its lines are numbered, so that none of them can
// pass for a heading.
pub fn section(heading: Str, text: Str) -> Text {
  // The page has each of the text's lines, whole and in order.
  claim result.bytes == layout(heading, text)

  // Nothing in a file or a heading can send commands to the terminal.
  claim is_harmless(result)

  var page = "=== {printable(heading)} ===\n"
  if text.is_empty() { return page + "(empty)\n" }
  var number = 0
  spec top = page.bytes
  spec lines = text.trim_suffix("\n").bytes.parts('\n')
  for line in text.trim_suffix("\n").split('\n') {
    invariant 0 <= number <= lines.size and _rest.remaining() == lines[number..]
    invariant page.bytes == top + numbered(lines, number)

    number += 1
    page.add("{"{number}".pad_start(6)}  {printable(line)}\n")
  }

  if not text.ends_with("\n") { page.add("(no newline at the end)\n") }
  page
}

// Keeps tabs, and shows a carriage return, since a file's line endings may be all that changed.
fn printable(line: Str) -> Text {
  claim result.bytes == shown(line)

  // Only a control character is ever changed.
  claim if is_plain(line) { result == line }
  claim is_harmless(result)

  // Most lines are like this, and it's several times as fast.
  if line.bytes.all(byte => byte is '\t' | ' '..='~') { return line }

  var safe = ""
  for char in line.chars {
    invariant safe.bytes + shown(_rest) == shown(line)
    invariant if is_plain(line) { is_plain(_rest) and safe.bytes + _rest.bytes == line.bytes }

    safe.push_char(match char {
      '\t' => char
      '\r' => '␍'
      else => if char.is_unsafe_to_print() { '�' } else { char }
    })
  }

  safe
}

// Whether the only control characters are tabs and newlines.
pub spec fn is_harmless(text: Str) -> Bool {
  every char in text.chars { char is '\t' | '\n' or not char.is_unsafe_to_print() }
}

spec fn is_plain(line: Str) -> Bool {
  every char in line.chars { char == '\t' or not char.is_unsafe_to_print() }
}

// What a page has to be. This repeats `section` and `printable` on purpose, and shares no code with
// them, so that a slip in those can't change it too.
pub spec fn layout(heading: [u8], text: [u8]) -> [u8] {
  "=== ".bytes + shown(heading) + " ===\n".bytes + body(text)
}

spec fn body(text: [u8]) -> [u8] {
  if text.size == 0 { return "(empty)\n".bytes }
  has_newline = text.last() == '\n'
  lines = (if has_newline { text[..text.size - 1] } else { text }).parts('\n')
  numbered(lines, lines.size) + if has_newline { [] } else { "(no newline at the end)\n".bytes }
}

// The first `count` lines, each after its number.
spec fn numbered(lines: [[u8]], count: Int) -> [u8] {
  if not 0 < count <= lines.size { return [] }
  margin = signed_decimal(count).pad_start(6, ' ') + "  ".bytes
  numbered(lines, count - 1) + margin + shown(lines[count - 1]) + ['\n']
}

spec fn shown(line: [u8]) -> [u8] {
  text = line.utf8() else return []
  text.chars.remaining().flat_map(char => "{stand_in(char)}".bytes)
}

spec fn stand_in(char: Char) -> Char {
  if char == '\r' { return '␍' }
  if char != '\t' and char.is_unsafe_to_print() { '�' } else { char }
}
