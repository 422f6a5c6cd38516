expect path("/srv/terms of sale/café/日本\\x2d.txt") == "/srv/terms of sale/café/日本\\x2d.txt"
expect path("/a  ") == "/a <U+0020>"
expect path("/a ", is_end: false) == "/a "
expect path("/a\u{200b}\u{e0041}<") == "/a<U+200B><U+E0041><U+003C>"

test "no character is left that the screen would drop or obey" {
  for code in 0..=0x10ffff {
    char = Char.of(u32(code)) else continue
    if char.is_unsafe_to_print() {
      expect path("{char}").is_ascii() and path("{char}").size >= 8
    }
  }
}
