// Stands in for the person who reads a path or a text.

// Returns what a person can make out in this text, given that these characters leave no mark.
pub fn to_the_eye(text: Str) -> Text {
  var seen = text.replace("\u{a0}", " ").replace("\u{3164}", " ").replace("\u{2800}", " ")
  for unseen in ["\u{ad}", "\u{200b}", "\u{fe0f}", "\u{feff}", "\u{e0041}"] {
    seen = seen.replace(unseen, "")
  }

  seen
}

// Takes each code, such as <U+0020>, for its character.
pub fn read_codes(seen: Str) -> Text {
  var text = ""
  for index, piece in seen.split_text("<U+").list() {
    if index == 0 {
      text.add(piece)
      continue
    }

    (digits, some(rest)) = piece.cut('>') else panic("a code isn't closed")
    code = digits.parse_digits(16) else panic("a code isn't hex")
    text.push_char(Char.of(u32(code)) else panic("a code isn't a character"))
    text.add(rest)
  }

  text
}
