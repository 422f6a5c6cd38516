import ./reader { read_codes, to_the_eye }

expect section("Old", "a\n\n\tb\n") == "=== Old ===\n     1  a\n     2  \n     3  \tb\n"
expect section("Old", "") == "=== Old ===\n(empty)\n"
expect section("Old", " a \n\t\n") == "=== Old ===\n     1   a \n     2  \t\n"
expect section("Old", "\n") == "=== Old ===\n     1  \n"
expect section("Old", "a\r\nb") == "=== Old ===\n     1  a␍\n     2  b\n(no newline at the end)\n"
expect section("Old", "\x1b]0;x\x07\n") == "=== Old ===\n     1  <U+001B>]0;x<U+0007>\n"

test "a heading has a path as the list does, and a layer's name as a text would" {
  name = "\x1b[2J<b\t\r␍<U+ "
  expect heading("old", name, name)
    == "old <U+001B>[2J<U+003C>b<U+0009><U+000D>␍<U+003C>U+<U+0020>, from "
      + "<U+001B>[2J<b\t␍<U+240D><U+003C>U+ "
}

test "nothing in a file or a heading can send commands to the terminal" (
  path: Text,
  supplier: Text,
  text: Text,
) {
  for char in section(heading("old", path, supplier), text).chars {
    expect char is '\n' | '\t' or not char.is_unsafe_to_print()
  }
}

// Pieces of text that a careless layout would drop, show alike, or mistake for its own.
table Piece        | text: Str {
  letter           | "é"
  space            | " "
  tab              | "\t"
  newline          | "\n"
  carriage_return  | "\r"
  return_symbol    | "␍"
  control          | "\x01"
  escape           | "\x1b"
  replacement      | "�"
  no_break_space   | "\u{a0}"
  braille_blank    | "\u{2800}"
  zero_width_space | "\u{200b}"
  byte_order_mark  | "\u{feff}"
  tag              | "\u{e0041}"
  bracket          | "<"
  capital_u        | "U"
  rest_of_code     | "U+0001>"
  code             | "<U+200B>"
  heading          | "=== New ==="
  note             | "(no newline at the end)"
}

// Returns the text that a person would work out from this page.
fn read_back(page: Str) -> Text {
  var text = ""
  for line in to_the_eye(page).trim_suffix("\n").split('\n').list()[1..] {
    match line {
      "(empty)" => {}
      "(no newline at the end)" => _ = text.pop()
      else => text.add(read_codes(line[8..].replace("␍", "\r")) + "\n")
    }
  }

  text
}

test "a text can be read back from its page" (pieces: List<Piece>) {
  text = pieces.map(piece => piece.text).join("")
  expect read_back(section("Old", text)) == text
}

test "every character can be read back from its page" {
  for block in 0..0x1100 {
    var text = ""
    for code in block * 256..(block + 1) * 256 {
      if Char.of(u32(code)) is some(char) { text.push_char(char) }
    }

    expect read_back(section("Old", text)) == text
  }
}
