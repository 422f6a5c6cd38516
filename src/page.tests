expect section("Old", "a\n\n\tb\n") == "=== Old ===\n     1  a\n     2  \n     3  \tb\n"
expect section("Old", "") == "=== Old ===\n(empty)\n"
expect section("Old", " a \n\t\n") == "=== Old ===\n     1   a \n     2  \t\n"
expect section("Old", "\n") == "=== Old ===\n     1  \n"
expect section("Old", "a\r\nb") == "=== Old ===\n     1  a␍\n     2  b\n(no newline at the end)\n"
expect section("\x1b[2J", "\x1b]0;x\x07\n") == "=== �[2J ===\n     1  �]0;x�\n"

test "nothing in a file or a heading can send commands to the terminal" (
  heading: Text,
  text: Text,
) {
  for char in section(heading, text).chars {
    expect char is '\n' | '\t' or not char.is_unsafe_to_print()
  }
}

// Pieces of text that a careless layout would drop, or mistake for its own.
table Piece       | text: Str {
  letter          | "é"
  space           | " "
  tab             | "\t"
  newline         | "\n"
  carriage_return | "\r"
  byte_order_mark | "\u{feff}"
  heading         | "=== New ==="
  note            | "(no newline at the end)"
}

test "a text can be read back from its page" (pieces: List<Piece>) {
  text = pieces.map(piece => piece.text).join("")
  var read_back = ""
  for line in section("Old", text).trim_suffix("\n").split('\n').list()[1..] {
    match line {
      "(empty)" => {}
      "(no newline at the end)" => _ = read_back.pop()
      else => read_back.add(line[8..].replace("␍", "\r") + "\n")
    }
  }

  expect read_back == text
}
