// Lays out the page of changes, which has the lines that differ in each file.
import diff
import ./change_page_meaning as meaning
import ./changes { Change }
import ./converted
import ./endings { Conversion }
import ./legible
import ./legible_meaning { is_harmless }

// How many unchanged lines are shown on each side of a marked one.
const context_lines = 3

// Returns one path's part of the page, given its two texts.
pub fn entry(change: Change, before: Str, after: Str) -> Text {
  claim any body: Text {
    meaning.are_rows(body, before, after)
      and result.bytes == heading(change).bytes + body.bytes + ['\n']
  }

  claim is_harmless(result)

  "{heading(change)}{rows(before, after)}\n"
}

// Returns the part of the page for a path whose texts couldn't be read.
pub fn entry_with_notice(change: Change, notice: Str) -> Text {
  claim is_harmless(result)

  "{heading(change)}({legible.line(notice)})\n\n"
}

// Returns the page's last line.
pub fn total(shown: Size, not_shown: Size) -> Text {
  claim is_harmless(result)

  "=== {counted(shown + not_shown, "path")}: {shown} shown, {not_shown} not shown ===\n"
}

fn heading(change: Change) -> Text {
  claim is_harmless(result)

  path = legible.path(change.path)
  match change.difference {
    :added(now) => "=== added {path}, from new layer {now.layer + 1} ===\n"
    :removed(was) => "=== removed {path}, from old layer {was.layer + 1} ===\n"
    :altered(was, now) => {
      "=== altered {path}, from old layer {was.layer + 1} and new layer {now.layer + 1} ===\n"
    }
  }
}

// Returns the rows that lead from one text to the other. A version that's absent counts as empty.
fn rows(before: Str, after: Str) -> Text {
  claim meaning.are_rows(result, before, after)
  claim is_harmless(result)

  if before.is_empty() and after.is_empty() { return "(empty)\n" }
  match endings.conversion(before, after) {
    none => write_rows("", diff.lines(before, after, context_lines))
    some(conversion) => write_rows(
      conversion_note(conversion),
      converted.compare(before, after, conversion, context_lines),
    )
  }
}

fn write_rows(note: Str, compared: [diff.Row]) -> Text {
  claim result.bytes == note.bytes + meaning.layout(compared)
  claim if is_harmless(note) { is_harmless(result) }

  var written = Text(note)
  for row in compared { written.add(row_text(row)) }

  written
}

fn conversion_note(conversion: Conversion) -> Text {
  claim result.bytes == meaning.note(conversion.to is :crlf)
  claim is_harmless(result)

  "(line endings changed from {conversion.from.label} to {conversion.to.label})\n"
}

fn row_text(row: diff.Row) -> Text {
  claim result.bytes == meaning.row_layout(row)
  claim is_harmless(result)

  text = row.text.utf8() else panic("a text's lines are UTF-8 too")
  match row.kind {
    :same => line_row(" ", row.old_line, row.new_line, text)
    :removed => line_row("-", row.old_line, none, text)
    :added => line_row("+", none, row.new_line, text)
    :collapsed => run_row(text.trim_suffix("\n").count("\n") + 1)
  }
}

// Stands for a run of so many lines that are left out.
fn run_row(count: Int) -> Text {
  claim result.bytes == meaning.run_layout(count)
  claim is_harmless(result)

  "({counted(count, "unchanged line")})\n"
}

fn line_row(mark: Str, old_number: Int?, new_number: Int?, line: Str) -> Text {
  written = legible.line(line.trim_suffix("\n"))
  note = if line.ends_with("\n") { "" } else { "(no newline at the end)\n" }
  "{mark}{column(old_number)} {column(new_number)}  {written}\n{note}"
}

fn column(number: Int?) -> Text {
  digits = if number is some(known) { "{known}" } else { Text() }
  digits.pad_start(6)
}

// Unlike `with_noun`, this writes no commas.
fn counted(count: Int, noun: Str) -> Text { "{count} {noun}{if count == 1 { "" } else { "s" }}" }
