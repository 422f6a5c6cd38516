// Finds the lines that are unchanged in a converted file.
import diff
import ./endings { Conversion, without_ending }

// Where an unchanged line is in each text, counted from 0.
pub data Pair { old_at: Size, new_at: Size }

// Returns the unchanged lines, in order.
pub fn unchanged(olds: [Str], news: [Str], conversion: Conversion) -> List<Pair> {
  ignoring_endings(olds, news)
    .filter(pair => conversion.leaves_unchanged(olds[pair.old_at], news[pair.new_at]))
}

// `diff.lines` can ignore endings too, but only along with the spaces before them.
fn ignoring_endings(olds: [Str], news: [Str]) -> List<Pair> {
  diff.items(olds.map(without_ending), news.map(without_ending)).filter_map(item => {
    if item is :same(old_at, new_at) { some(Pair { old_at, new_at }) } else { none }
  })
}
