// Finds the lines that are unchanged in a converted file.
import diff
import ./endings { Conversion, without_ending }

// The fewest lines are marked whenever this many would do.
const max_exact_marks = 200

// Where an unchanged line is in each text, counted from 0.
pub data Pair { old_at: Size, new_at: Size }

// Returns the unchanged lines, in order.
pub fn unchanged(olds: [Str], news: [Str], conversion: Conversion) -> List<Pair> {
  alike = ignoring_endings(olds, news)
  kept = alike.filter(pair => conversion.leaves_unchanged(olds[pair.old_at], news[pair.new_at]))

  // If a pair had to be dropped, its lines may have had better partners.
  if kept.size == alike.size { kept } else { search(olds, news, conversion) else kept }
}

// `diff.lines` can ignore endings too, but only along with the spaces before them.
fn ignoring_endings(olds: [Str], news: [Str]) -> List<Pair> {
  diff.items(olds.map(without_ending), news.map(without_ending)).filter_map(item => {
    if item is :same(old_at, new_at) { some(Pair { old_at, new_at }) } else { none }
  })
}

// A run of unchanged lines, which ends a way through the texts. The way's last mark is just before
// it.
type Run { start: Pair, size: Size, follows_removal: Bool }

// Returns the pairs that leave the fewest marks, or none if that's over `max_exact_marks`.
//
// This is Myers's algorithm. The diff library has it only for items that are compared by `==`,
// which can't say that LF may become CRLF while CRLF may not become LF.
fn search(olds: [Str], news: [Str], conversion: Conversion) -> List<Pair>? {
  // furthest[marks][removals] ends the longest way that has so many marks, and so many of them `-`.
  var furthest = List<List<Run>>()
  for marks in 0..=max_exact_marks {
    var runs = List<Run>()
    for removals in 0..=marks {
      var run = if furthest.last() is some(shorter) {
        next_run(shorter, removals)
      } else {
        first_run
      }

      while olds.get(run.end().old_at) is some(old_line)
          and news.get(run.end().new_at) is some(new_line)
          and conversion.leaves_unchanged(old_line, new_line) {
        run.size += 1
      }

      if run.end() == Pair { old_at: olds.size, new_at: news.size } {
        return trace_back(run, removals, furthest)
      }

      runs.push(run)
    }

    furthest.push(runs)
  }

  none
}

const first_run = Run { start: Pair { old_at: 0, new_at: 0 }, size: 0, follows_removal: false }

fn Run.end(self) -> Pair {
  Pair { old_at: @start.old_at + @size, new_at: @start.new_at + @size }
}

// Adds a mark to one of the ways that have one fewer, choosing whichever then gets further.
fn next_run(shorter: [Run], removals: Size) -> Run {
  follows_removal = removals == shorter.size
    or (removals > 0 and shorter[removals - 1].end().old_at >= shorter[removals].end().old_at)
  var start = shorter[if follows_removal { removals - 1 } else { removals }].end()
  if follows_removal { start.old_at += 1 } else { start.new_at += 1 }
  Run { start, size: 0, follows_removal }
}

// Lists the pairs on the way that ends with this run.
fn trace_back(last: Run, removals: Size, furthest: [List<Run>]) -> List<Pair> {
  var pairs = List<Pair>(), run = last, removals_left = removals
  for marks in reverse 0..=furthest.size {
    for at in reverse 0..run.size {
      pairs.push(Pair { old_at: run.start.old_at + at, new_at: run.start.new_at + at })
    }

    if run.follows_removal { removals_left -= 1 }
    if marks > 0 { run = furthest[marks - 1][removals_left] }
  }

  pairs.reversed()
}
