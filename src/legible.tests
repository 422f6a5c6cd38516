expect path("/srv/terms of sale/café/日本\\x2d.txt") == "/srv/terms of sale/café/日本\\x2d.txt"
expect path("/a  ") == "/a <U+0020>"
expect part_of_path("/a b", 0, 3) == "/a "
expect part_of_path("/a  ", 3, 4) == "<U+0020>"
expect path("/a  b", wraps: true) == "/a<U+0020><U+0020>b"
expect path("/a\u{200b}\u{e0041}<") == "/a<U+200B><U+E0041><U+003C>"

test "no character is left that the screen would drop or obey" {
  for code in 0..=0x10ffff {
    char = Char.of(u32(code)) else continue
    if char.is_unsafe_to_print() {
      expect path("{char}").is_ascii() and path("{char}").size >= 8
    }
  }
}

test "a line that can be read as it is stays as it is" {
  text = each("<p>a < b</p>", "café 日本 �", "\tx  ", "é\t<U <u+ <U  ", "😀𠀀<")
  expect line(text) == text
}

test line {
  "<U+200B>"               => "<U+003C>U+200B>"
  "é<<U+"                  => "é<<U+003C>U+"
  "<\u{a0}"                => "<<U+00A0>"
  "\r␍"                    => "␍<U+240D>"
  "\u{feff}a\x7f\u{e0041}" => "<U+FEFF>a<U+007F><U+E0041>"
}

test "a line shows a character as a path does, but for the few that it treats differently" {
  for code in 0..=0x10ffff {
    char = Char.of(u32(code)) else continue
    if char is not '\t' | ' ' | '\r' | '␍' | '<' { expect line("{char}") == path("{char}") }
  }
}
