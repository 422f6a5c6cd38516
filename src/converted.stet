// Compares the two texts of a file whose line endings have been converted.
import diff
import ./converted_meaning { cover }
import ./endings { Conversion, ending_of }
import ./pairing { Pair }

// Returns rows as `diff.lines` does, except that each line that's left out has its own collapsed
// row. An unchanged row has its line as the new text does.
pub fn compare(before: Str, after: Str, conversion: Conversion, context: Size) -> List<diff.Row> {
  claim cover(
    result,
    before.split_inclusive('\n'),
    after.split_inclusive('\n'),
    conversion.to is :crlf,
  )

  (olds, news) = (before.split_inclusive('\n'), after.split_inclusive('\n'))
  pairs = pairing.unchanged(olds, news, conversion)
  end = Pair { old_at: olds.size, new_at: news.size }
  var rows = List<diff.Row>(), old_at = 0, new_at = 0, paired = 0
  while old_at < olds.size or new_at < news.size {
    invariant 0 <= old_at <= olds.size and 0 <= new_at <= news.size
    invariant cover(rows, olds[..old_at], news[..new_at], conversion.to is :crlf)

    next = pairs.get(paired) else end
    (old_line, new_line) = (old_at + 1, new_at + 1)
    if old_at < next.old_at {
      rows.push(diff.Row { kind: :removed, text: olds[old_at], old_line, new_line })
      old_at += 1
    } else if new_at < next.new_at {
      rows.push(diff.Row { kind: :added, text: news[new_at], old_line, new_line })
      new_at += 1
    } else {
      // The search for pairs isn't proved, so a slip there mustn't be able to hide a change.
      if not conversion.leaves_unchanged(olds[old_at], news[new_at]) {
        panic("a changed line was paired")
      }

      // A reader takes each line that's left out for converted, so one that wasn't has to be shown.
      is_shown = ending_of(news[new_at]) == conversion.from
        or marks_before(paired - context, pairs, end) < marks_before(paired + context, pairs, end)
      kind: diff.ChangeKind = if is_shown { :same } else { :collapsed }
      rows.push(diff.Row { kind, text: news[new_at], old_line, new_line })
      old_at += 1
      new_at += 1
      paired += 1
    }
  }

  rows
}

// Counts the marked lines that come before the pair at this index, which may be past either end.
fn marks_before(index: Int, pairs: [Pair], end: Pair) -> Int {
  if index < 0 { return 0 }
  pair = pairs.get(index) else end
  pair.old_at + pair.new_at - 2 * min(index, pairs.size)
}
