// What the page of changes has to be, as README.md describes it. Only claims use this. It repeats
// change_page.stet on purpose, and shares no code with it, so that a slip in one can't change both.
import diff
import ./converted_meaning { cover_as_noted, is_crlf_to_lf, is_lf_to_crlf }
import ./legible_meaning { shown }

// Whether these are a path's rows, for these two texts.
pub spec fn are_rows(page: [u8], before: Str, after: Str) -> Bool {
  if before.size == 0 and after.size == 0 { return page == "(empty)\n".bytes }
  if is_lf_to_crlf(before, after) { return are_converted_rows(page, before, after, true) }
  if is_crlf_to_lf(before, after) { return are_converted_rows(page, before, after, false) }
  any rows: List<diff.Row> { cover_exactly(rows, before, after) and page == layout(rows) }
}

spec fn are_converted_rows(page: [u8], before: Str, after: Str, is_to_crlf: Bool) -> Bool {
  (olds, news) = (before.split_inclusive('\n'), after.split_inclusive('\n'))
  any rows: List<diff.Row> {
    cover_as_noted(rows, olds, news, is_to_crlf) and page == note(is_to_crlf) + layout(rows)
  }
}

pub spec fn note(is_to_crlf: Bool) -> [u8] {
  if is_to_crlf { return "(line endings changed from LF to CRLF)\n".bytes }
  "(line endings changed from CRLF to LF)\n".bytes
}

// How many lines a run has. The last needn't have a newline.
pub spec fn line_count(run: [u8]) -> Int {
  (if run.last() == '\n' { run[..run.size - 1] } else { run }).parts('\n').size
}

pub spec fn run_layout(count: Int) -> [u8] {
  noun = if count == 1 { " unchanged line)\n" } else { " unchanged lines)\n" }
  "(".bytes + signed_decimal(count) + noun.bytes
}

// The rows that aren't `+` are exactly the old text, and those that aren't `-` the new one. So no
// changed line is unmarked. Each row is whole lines, and its numbers are true.
pub spec fn cover_exactly(rows: [diff.Row], before: [u8], after: [u8]) -> Bool {
  diff.text_without(rows, :added) == before
    and diff.text_without(rows, :removed) == after
    and diff.are_numbered_lines(rows, before, after)
}

pub spec fn layout(rows: [diff.Row]) -> [u8] {
  last = rows.last() else return []
  layout(rows[..rows.size - 1]) + row_layout(last)
}

pub spec fn row_layout(row: diff.Row) -> [u8] {
  if row.kind is :collapsed { return run_layout(line_count(row.text)) }
  has_newline = row.text.last() == '\n'
  line = if has_newline { row.text[..row.text.size - 1] } else { row.text }
  mark = if row.kind is :removed { "-" } else if row.kind is :added { "+" } else { " " }
  old_number = if row.kind is :added { [] } else { signed_decimal(row.old_line) }
  new_number = if row.kind is :removed { [] } else { signed_decimal(row.new_line) }
  mark.bytes
    + old_number.pad_start(6, ' ')
    + " ".bytes
    + new_number.pad_start(6, ' ')
    + "  ".bytes
    + shown(line)
    + "\n".bytes
    + if has_newline { [] } else { "(no newline at the end)\n".bytes }
}

// The layout takes each row for at least one line, and for just one unless it's a run.
pub proof fn rows_are_lines(rows: [diff.Row], before: [u8], after: [u8]) {
  require diff.are_numbered_lines(rows, before, after)
  claim every row in rows {
    row.text.size > 0 and (row.kind is :collapsed or not row.text[..row.text.size - 1].has('\n'))
  }

  if rows.size > 0 { rows_are_lines(rows[..rows.size - 1], before, after) }
}
