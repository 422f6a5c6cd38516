// Pages the changes of 50,000 files, and those of two texts of 200,000 lines.
import io
import random
import ./driver
import ./images { save_image }

const line_count = 200_000

// Presses Ctrl-R in the list. The pager has to print `expected` and end in time, with no failure.
fn page_through(pager: Setting, expected: Str, limit: Duration) {
  var running = driver.start(pager)
  running.press("", "escape quit")
  start = Clock.monotonic()
  running.press("\x12", "Press Enter to go back.")
  taken = Clock.monotonic() - start
  if taken > limit { panic("{expected} took {taken}") }
  running.press("", expected)

  running.press("\r", "escape quit")
  if running.shows("failed") { panic("a failure was reported after {expected}") }
  running.quit()
}

fn page_many_files() {
  io.save("v1", "layer base\nend\n")
  paths = List.filled_by(50_000, n => "/f{n.zero_pad(5)}")
  save_image("v2", "base", paths, "{"x".repeat(50)}\n".repeat(1000))
  page_through("head -n 1", "=== added /f00000, from new layer 1 ===", 1s)
  page_through("head -n 5000000 | wc -l", "5000000", 30s)
}

fn page_texts(before: Str, after: Str, pager: Setting, expected: Str) {
  save_image("v1", "base", ["/f"], before)
  save_image("v2", "base", ["/f"], after)
  page_through(pager, expected, 5s)
}

// Pages the two lists as lines, and again with the new text converted to CRLF.
fn page_long_texts(before: [Int], after: [Int]) {
  old_text = before.map(number => "{number}\n").join("")
  for ending in ["\n", "\r\n"] {
    new_text = after.map(number => "{number}{ending}").join("")
    page_texts(old_text, new_text, "tail -n 1", "=== 1 path: 1 shown, 0 not shown ===")
  }
}

// The lines at each end go against the note, which takes the search in src/pairing.stet to its
// limit.
fn page_mixed_endings() {
  (line, count) = ("x".repeat(50), line_count - 100)
  before = "a\r\n".repeat(50) + "{line}\n".repeat(count) + "z\r\n".repeat(50)
  after = "a\n".repeat(50) + "{line}\r\n".repeat(count) + "z\n".repeat(50)
  page_texts(before, after, "grep unchanged", "(199894 unchanged lines)")
}

fn main() {
  page_many_files()
  page_mixed_endings()

  numbers = List.filled_by(line_count, at => at + 1)
  page_long_texts(numbers, numbers.map(number => if number == 100_000 { 0 } else { number }))
  page_long_texts(numbers, numbers.map(number => number + line_count))
  page_long_texts(numbers, numbers.reversed())

  // Lines that repeat leave nothing to line the texts up by.
  var rng = random.new(1)
  for kinds in [2, 1000] {
    before = numbers.map(_ => rng.below(kinds))
    page_long_texts(before, numbers.map(_ => rng.below(kinds)))
  }
}
