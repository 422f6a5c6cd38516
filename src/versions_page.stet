// Lays out the page that Enter brings up, which has both versions of a file whole.
import ./legible
import ./legible_meaning { is_harmless, is_plain, shown }

// Says which version of which file follows. `supplier` has a layer's name.
pub fn heading(side: Str, path: Str, supplier: Str) -> Text {
  claim is_plain(result)

  "{legible.line(side)} {legible.path(path)}, from {legible.line(supplier)}"
}

// Returns one version of a file under a heading. Its lines are numbered, so that none of them can
// pass for a heading.
pub fn section(heading: Str, text: Str) -> Text {
  proved require is_plain(heading)

  // The page has each of the text's lines, whole and in order.
  claim result.bytes == layout(heading, text)

  // Nothing in a file or a heading can send commands to the terminal.
  claim is_harmless(result)

  var page = "=== {heading} ===\n"
  if text.is_empty() { return page + "(empty)\n" }
  var number = 0
  spec top = page.bytes
  spec lines = text.trim_suffix("\n").bytes.parts('\n')
  for line in text.trim_suffix("\n").split('\n') {
    invariant 0 <= number <= lines.size and _rest.remaining() == lines[number..]
    invariant page.bytes == top + numbered(lines, number)

    number += 1
    page.add("{"{number}".pad_start(6)}  {legible.line(line)}\n")
  }

  if not text.ends_with("\n") { page.add("(no newline at the end)\n") }
  page
}

// What a page has to be. This repeats `section` on purpose, and shares no code with it, so that a
// slip in that can't change it too.
pub spec fn layout(heading: [u8], text: [u8]) -> [u8] {
  "=== ".bytes + heading + " ===\n".bytes + body(text)
}

spec fn body(text: [u8]) -> [u8] {
  if text.size == 0 { return "(empty)\n".bytes }
  has_newline = text.last() == '\n'
  lines = (if has_newline { text[..text.size - 1] } else { text }).parts('\n')
  numbered(lines, lines.size) + if has_newline { [] } else { "(no newline at the end)\n".bytes }
}

// The first `count` lines, each after its number.
spec fn numbered(lines: [[u8]], count: Int) -> [u8] {
  if not 0 < count <= lines.size { return [] }
  margin = signed_decimal(count).pad_start(6, ' ') + "  ".bytes
  numbered(lines, count - 1) + margin + shown(lines[count - 1]) + ['\n']
}
