// With no pager, stops long pages with Ctrl-C, on a fast terminal and on a slow one.
import io
import tasks
import ./driver { Running }
import ./images { closed, save_image, stored_file }

const slow_bytes_per_second = 400_000

fn numbers_from(first: Int) -> Text { List.filled_by(200_000, n => "{first + n}\n").join("") }

// Presses the key for a page, Ctrl-C after some 3,000 rows, and then Enter, which has to bring back
// `home`.
fn interrupt_page(edit running: Running, key: Str, home: Str) {
  start = running.bytes_drawn
  running.press(key, "")
  while running.bytes_drawn < start + 66_000 { running.draw_more("the page") }

  // Bytes are counted in place of time, so that a busy machine can't fail this.
  pressed = running.bytes_drawn
  running.press("\x03", "\nPress Enter to go back.")
  late = running.bytes_drawn - pressed
  if late > slow_bytes_per_second { panic("{late} bytes came after Ctrl-C") }
  if running.shows("===") { panic("the page went on after Ctrl-C") }
  running.press("\r", home)
}

// Presses the key for a page, and Ctrl-C while the page is still being made.
fn interrupt_early(edit running: Running, key: Str, home: Str) {
  running.press(key, "")
  _ = tasks.sleep(400ms)
  pressed = Clock.monotonic()
  running.press("\x03", "")
  while not running.shows("\nPress Enter to go back.") {
    running.draw_more("the prompt")
    if Clock.monotonic() - pressed > 1.5s { panic("the page didn't stop") }
  }

  running.press("\r", home)
}

// These two texts take seconds to compare, or even to number.
fn interrupt_before_the_first_row() {
  lines = List.filled_by(4_000_000, n => "{n}\n")
  save_image("v1", "L", ["/a"], lines.join(""))
  save_image("v2", "L", ["/a"], lines.reversed().join(""))
  var running = driver.start("")
  running.delay = 1000s / slow_bytes_per_second
  running.press("", "escape quit")
  interrupt_early(edit running, "\x12", "escape quit")
  running.press("\r", "read both versions")
  for key in ["\x12", "\r"] { interrupt_early(edit running, key, "read both versions") }
  running.press("\x1b", "escape quit")
  running.quit()
}

fn interrupt_many_files() {
  io.save("v1", "layer base\nend\n")
  paths = List.filled_by(50_000, n => "/f{n.zero_pad(5)}")
  save_image("v2", "base", paths, "{"x".repeat(50)}\n".repeat(1000))
  var running = driver.start("")
  running.press("", "escape quit")
  running.press("\x12", "xxxxx")
  running.press("\x03", "Press Enter to go back.")
  if running.shows("not shown") { panic("the page went on after Ctrl-C") }
  running.press("\r", "escape quit")
  running.quit()
}

fn interrupt_each_page_of_a_long_file() {
  io.save("v2", closed("layer L\n{stored_file("/a", numbers_from(1))}\n{stored_file("/b", "x")}"))
  for delay in [1000s / slow_bytes_per_second, 0s] {
    io.save("v1", "end\n")
    var listed = driver.start("")
    listed.delay = delay
    listed.press("", "escape quit")
    interrupt_page(edit listed, "\x12", "escape quit")
    listed.quit()

    save_image("v1", "L", ["/a"], numbers_from(200_001))
    var opened = driver.start("")
    opened.delay = delay
    opened.press("", "escape quit")
    opened.press("\r", "read both versions")
    for key in ["\x12", "\r"] { interrupt_page(edit opened, key, "read both versions") }
    opened.press("\x1b", "escape quit")
    opened.quit()
  }
}

fn main() {
  interrupt_each_page_of_a_long_file()
  interrupt_many_files()
  interrupt_before_the_first_row()
}
