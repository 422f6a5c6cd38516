// Which files have been converted, and what their rows have to be, as README.md describes it. Only
// claims use this. It shares no code with endings.stet or converted.stet, so that a slip in one
// can't change both.
import diff
import ./change_page_meaning { line_count }

pub spec fn is_lf_to_crlf(before: [u8], after: [u8]) -> Bool { is_lf(before) and is_crlf(after) }

pub spec fn is_crlf_to_lf(before: [u8], after: [u8]) -> Bool { is_crlf(before) and is_lf(after) }

pub spec fn is_crlf(text: [u8]) -> Bool { 2 * crlf_count(text) > newline_count(text) }

pub spec fn is_lf(text: [u8]) -> Bool {
  2 * (newline_count(text) - crlf_count(text)) > newline_count(text)
}

spec fn newline_count(text: [u8]) -> Int { text.count(byte => byte == '\n') }

pub spec fn crlf_count(text: [u8]) -> Int {
  if text.size < 2 { return 0 }
  is_pair = text[text.size - 2] == '\r' and text[text.size - 1] == '\n'
  crlf_count(text[..text.size - 1]) + if is_pair { 1 } else { 0 }
}

// What a reader takes an old line to have become, going by the note.
pub spec fn as_noted(line: [u8], is_to_crlf: Bool) -> [u8] {
  if not line.ends_with("\n") { return line }
  body = line[..line.size - if line.ends_with("\r\n") { 2 } else { 1 }]
  body + if is_to_crlf { "\r\n".bytes } else { "\n".bytes }
}

// The rows that aren't `-` stand for the new lines, and those that aren't `+` for the old ones, in
// order and with true numbers. Each run of lines that are left out has just one row.
pub spec fn cover_as_noted(rows: [diff.Row], olds: [Str], news: [Str], is_to_crlf: Bool) -> Bool {
  row = rows.last() else return olds.size == 0 and news.size == 0
  front = rows[..rows.size - 1]
  old_count = olds.size - if row.kind is :added { 0 } else { lines_in(row) }
  new_count = news.size - if row.kind is :removed { 0 } else { lines_in(row) }
  old_count >= 0
    and new_count >= 0
    and (row.old_line, row.new_line) == (old_count + 1, new_count + 1)
    and stands_for(row, olds[old_count..], news[new_count..], is_to_crlf)
    and not (row.kind is :collapsed and front.last()?.kind is :collapsed)
    and cover_as_noted(front, olds[..old_count], news[..new_count], is_to_crlf)
}

spec fn lines_in(row: diff.Row) -> Int {
  if row.kind is :collapsed { line_count(row.text) } else { 1 }
}

// Rule 9, for a row's own lines. The page only counts a run's, so each has to be just what the note
// implies.
spec fn stands_for(row: diff.Row, olds: [Str], news: [Str], is_to_crlf: Bool) -> Bool {
  require row.kind is :added or olds.size == lines_in(row)
  require row.kind is :removed or news.size == lines_in(row)

  match row.kind {
    :removed => row.text == olds[0].bytes
    :added => row.text == news[0].bytes
    :same => {
      row.text == news[0].bytes
        and (row.text == olds[0].bytes or row.text == as_noted(olds[0], is_to_crlf))
    }
    :collapsed => every at, line in news { line.bytes == as_noted(olds[at], is_to_crlf) }
  }
}

// With the old text beside it, what's on the page can't stand for two different new texts.
pub proof fn page_settles_new_text(
  olds: [Str],
  is_to_crlf: Bool,
  rows: [diff.Row],
  news: [Str],
  other_rows: [diff.Row],
  other_news: [Str],
) {
  require cover_as_noted(rows, olds, news, is_to_crlf)
  require cover_as_noted(other_rows, olds, other_news, is_to_crlf)
  require rows.size == other_rows.size,
    every at, row in rows {
      row.kind == other_rows[at].kind
        and lines_in(row) == lines_in(other_rows[at])
        and (row.kind is :collapsed or row.text == other_rows[at].text)
    }

  decreases rows.size
  claim news == other_news

  if rows.last() is some(row) {
    old_count = olds.size - if row.kind is :added { 0 } else { lines_in(row) }
    new_lines = if row.kind is :removed { 0 } else { lines_in(row) }
    page_settles_new_text(
      olds[..old_count],
      is_to_crlf,
      rows[..rows.size - 1],
      news[..news.size - new_lines],
      other_rows[..rows.size - 1],
      other_news[..other_news.size - new_lines],
    )
  }
}

// The rest of this file is the steps of the proof of `converted.compare`.

// Whether the text's line at this index starts at this offset. Both may be at the end.
pub spec fn starts_line(text: Str, offset: Int, index: Int) -> Bool {
  lines = text.bytes.split_inclusive('\n')
  0 <= offset <= text.size
    and 0 <= index <= lines.size
    and (offset == 0 or offset == text.size or text[offset - 1] == '\n')
    and text.bytes[offset..].split_inclusive('\n') == lines[index..]
}

pub proof fn reading_a_line(text: Str, offset: Int, index: Int) {
  require starts_line(text, offset, index), index < text.split_inclusive('\n').size

  spec line = text.split_inclusive('\n')[index].bytes
  claim starts_line(text, offset + line.size, index + 1)
  claim line.size > 0 and line == text.bytes[offset..offset + line.size] and line_count(line) == 1
}

// The last row, which is a run, may take in one more line if that's just what the note implies.
pub proof fn extending_a_run(
  rows: [diff.Row],
  extended: [diff.Row],
  olds: [Str],
  news: [Str],
  is_to_crlf: Bool,
) {
  require rows.size == extended.size > 0, olds.size > 0, news.size > 0

  spec last = rows.size - 1
  spec line = news[news.size - 1].bytes

  require cover_as_noted(rows, olds[..olds.size - 1], news[..news.size - 1], is_to_crlf)
  require rows[last].kind is :collapsed, rows[last].text.last() == '\n'
  require line.size > 0, line_count(line) == 1, line == as_noted(olds[olds.size - 1], is_to_crlf)
  require extended[..last] == rows[..last], extended[last].kind is :collapsed
  require extended[last].old_line == rows[last].old_line,
    extended[last].new_line == rows[last].new_line
  require extended[last].text == rows[last].text + line

  claim cover_as_noted(extended, olds, news, is_to_crlf)

  counts_add_up(rows[last].text, line)
}

proof fn counts_add_up(first: [u8], second: [u8]) {
  require first.last() == '\n', second.size > 0
  claim line_count(first + second) == line_count(first) + line_count(second)

  parts_join(
    first[..first.size - 1],
    '\n',
    if second.last() == '\n' { second[..second.size - 1] } else { second },
  )
}
