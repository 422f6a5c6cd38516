// Compares the two texts of a file whose line endings have been converted.
import diff
import ./converted_meaning as meaning { cover_as_noted }
import ./endings { Conversion, ending_of }
import ./pairing { Pair }

// Returns rows as `diff.lines` does. An unchanged row has its lines as the new text does.
pub fn compare(before: Str, after: Str, conversion: Conversion, context: Size) -> List<diff.Row> {
  claim cover_as_noted(
    result,
    before.split_inclusive('\n'),
    after.split_inclusive('\n'),
    conversion.to is :crlf,
  )

  (olds, news) = (before.split_inclusive('\n'), after.split_inclusive('\n'))
  pairs = pairing.unchanged(olds, news, conversion)
  end = Pair { old_at: olds.size, new_at: news.size }
  var rows = List<diff.Row>(), old_at = 0, new_at = 0, paired = 0, offset = 0
  while old_at < olds.size or new_at < news.size {
    invariant 0 <= old_at <= olds.size and 0 <= new_at <= news.size
    invariant cover_as_noted(rows, olds[..old_at], news[..new_at], conversion.to is :crlf)

    // The next new line starts at `offset` in `after`, and a run at the end of the rows stops
    // there.
    invariant meaning.starts_line(after, offset, new_at)
    invariant if rows.last() is some(run) and run.kind is :collapsed {
      0 < run.text.size <= offset and run.text == after.bytes[offset - run.text.size..offset]
    }

    next = pairs.get(paired) else end
    (old_line, new_line) = (old_at + 1, new_at + 1)
    if old_at < next.old_at {
      rows.push(diff.Row { kind: :removed, text: olds[old_at], old_line, new_line })
      old_at += 1
      continue
    }

    text = news[new_at]
    proof meaning.reading_a_line(after, offset, new_at)
    spec earlier = rows
    if new_at < next.new_at {
      rows.push(diff.Row { kind: :added, text, old_line, new_line })
    } else {
      // The search for pairs isn't proved, so a slip there mustn't be able to hide a change.
      if not conversion.leaves_unchanged(olds[old_at], text) { panic("a changed line was paired") }

      // A reader takes each line that's left out for converted, so one that wasn't has to be shown.
      if ending_of(text) == conversion.from or is_near_a_mark(paired, context, pairs, end) {
        rows.push(diff.Row { kind: :same, text, old_line, new_line })
      } else if edit rows.last() is some(run) and run.kind is :collapsed {
        run.text = after.bytes[offset - run.text.size..offset + text.size]
        proof meaning.extending_a_run(
          earlier,
          rows,
          olds[..=old_at],
          news[..=new_at],
          conversion.to is :crlf,
        )
      } else {
        rows.push(diff.Row { kind: :collapsed, text, old_line, new_line })
      }

      old_at += 1
      paired += 1
    }

    new_at += 1
    offset += text.size
  }

  rows
}

// Whether a marked line is within `distance` lines of the pair at this index. It is if the count of
// marked lines rises between the pairs that are so far before it and after it.
fn is_near_a_mark(index: Int, distance: Size, pairs: [Pair], end: Pair) -> Bool {
  marks_before(index - distance, pairs, end) < marks_before(index + distance, pairs, end)
}

// Counts the marked lines that come before the pair at this index, which may be past either end.
// They're all the lines before it in both texts, less two for each earlier pair.
fn marks_before(index: Int, pairs: [Pair], end: Pair) -> Int {
  if index < 0 { return 0 }
  pair = pairs.get(index) else end
  pair.old_at + pair.new_at - 2 * min(index, pairs.size)
}
