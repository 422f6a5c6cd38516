// Which files have been converted, and what their rows have to be, as README.md describes it. Only
// claims use this. It shares no code with endings.stet or converted.stet, so that a slip in one
// can't change both.
import diff

pub spec fn is_lf_to_crlf(before: [u8], after: [u8]) -> Bool { is_lf(before) and is_crlf(after) }

pub spec fn is_crlf_to_lf(before: [u8], after: [u8]) -> Bool { is_crlf(before) and is_lf(after) }

pub spec fn is_crlf(text: [u8]) -> Bool { 2 * crlf_count(text) > newline_count(text) }

pub spec fn is_lf(text: [u8]) -> Bool {
  2 * (newline_count(text) - crlf_count(text)) > newline_count(text)
}

spec fn newline_count(text: [u8]) -> Int { text.count(byte => byte == '\n') }

pub spec fn crlf_count(text: [u8]) -> Int {
  if text.size < 2 { return 0 }
  is_pair = text[text.size - 2] == '\r' and text[text.size - 1] == '\n'
  crlf_count(text[..text.size - 1]) + if is_pair { 1 } else { 0 }
}

// What a reader takes an old line to have become, going by the note.
pub spec fn as_noted(line: [u8], is_to_crlf: Bool) -> [u8] {
  if not line.ends_with("\n") { return line }
  body = line[..line.size - if line.ends_with("\r\n") { 2 } else { 1 }]
  body + if is_to_crlf { "\r\n".bytes } else { "\n".bytes }
}

// The rows that aren't `-` are exactly the new lines, and those that aren't `+` stand for the old
// ones, one for one and with true numbers.
pub spec fn cover(rows: [diff.Row], olds: [Str], news: [Str], is_to_crlf: Bool) -> Bool {
  row = rows.last() else return olds.size == 0 and news.size == 0
  old_count = olds.size - if row.kind is :added { 0 } else { 1 }
  new_count = news.size - if row.kind is :removed { 0 } else { 1 }
  old_count >= 0
    and new_count >= 0
    and (row.old_line, row.new_line) == (old_count + 1, new_count + 1)
    and (row.kind is :added or stands_for(row, olds[old_count], is_to_crlf))
    and (row.kind is :removed or row.text == news[new_count].bytes)
    and cover(rows[..rows.size - 1], olds[..old_count], news[..new_count], is_to_crlf)
}

// Rule 9. The page doesn't have a collapsed row's text, so that has to be just what the note
// implies.
spec fn stands_for(row: diff.Row, old_line: [u8], is_to_crlf: Bool) -> Bool {
  match row.kind {
    :removed => row.text == old_line
    :same => row.text == old_line or row.text == as_noted(old_line, is_to_crlf)
    :collapsed => row.text == as_noted(old_line, is_to_crlf)
    :added => false
  }
}

// With the old text beside it, what's on the page can't stand for two different new texts.
pub proof fn page_settles_new_text(
  olds: [Str],
  is_to_crlf: Bool,
  rows: [diff.Row],
  news: [Str],
  other_rows: [diff.Row],
  other_news: [Str],
) {
  require cover(rows, olds, news, is_to_crlf), cover(other_rows, olds, other_news, is_to_crlf)
  require rows.size == other_rows.size,
    every at, row in rows {
      row.kind == other_rows[at].kind
        and (row.kind is :collapsed or row.text == other_rows[at].text)
    }

  decreases rows.size
  claim news == other_news

  if rows.last() is some(row) {
    old_count = olds.size - if row.kind is :added { 0 } else { 1 }
    new_lines = if row.kind is :removed { 0 } else { 1 }
    page_settles_new_text(
      olds[..old_count],
      is_to_crlf,
      rows[..rows.size - 1],
      news[..news.size - new_lines],
      other_rows[..rows.size - 1],
      other_news[..other_news.size - new_lines],
    )
  }
}
