// Lays out the text that the pager shows.
import printf

// Returns one version of a file under a heading. Its lines are numbered, so that none of them can
// pass for a heading.
pub fn section(heading: Str, text: Str) -> Text {
  var page = "=== {printable(heading)} ===\n"
  if text.is_empty() { return page + "(empty)\n" }
  var number = 0
  for line in text.trim_suffix("\n").split('\n') {
    number += 1
    page.add("{"{number}".pad_start(6)}  {printable(line)}\n")
  }

  if not text.ends_with("\n") { page.add("(no newline at the end)\n") }
  page
}

// Keeps tabs, and shows a carriage return, since a file's line endings may be all that changed.
fn printable(line: Str) -> Text {
  line.replace("\r", "␍").split('\t').map(part => printf.replace_control_chars(part)).join("\t")
}

expect section("Old", "a\n\n\tb\n") == "=== Old ===\n     1  a\n     2  \n     3  \tb\n"
expect section("Old", "") == "=== Old ===\n(empty)\n"
expect section("Old", "a\r\nb") == "=== Old ===\n     1  a␍\n     2  b\n(no newline at the end)\n"
expect section("\x1b[2J", "\x1b]0;x\x07\n") == "=== �[2J ===\n     1  �]0;x�\n"

test "nothing in a file or a heading can send commands to the terminal" (
  heading: Text,
  text: Text,
) {
  for char in section(heading, text).chars {
    expect char is '\n' | '\t' or not char.is_unsafe_to_print()
  }
}
