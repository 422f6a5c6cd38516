// Stands in for a pager when there's none. The page goes straight to the terminal, maybe for
// minutes, and there's no pager to quit, so Ctrl-C stops it by canceling its task.
import error
import io
import sockets
import tasks
import ./pages { is_stopped }

// How long a page has to end after Ctrl-C.
const time_to_stop = 5s

// Even a slow terminal takes this many bytes in well under a second.
const max_piece_size = 4096

const ctrl_c: u8 = 3

// Makes a page while the browser still has the terminal, so that Ctrl-C is a key. Returns none if
// it's pressed.
pub fn make_until_ctrl_c<E>(make: fn() -> Text? fails E) -> Text? {
  tasks.cancel_when(
    () => {
      page = make()

      // The key may have come just as the page was finished.
      if is_stopped() { none } else { page }
    },
    () => wait_for_ctrl_c(),
  )
}

// A read fails when the page is ready and this is canceled, or if the terminal has gone.
fn wait_for_ctrl_c() {
  while (io.read_stdin_chunk() catch _ { none }) is some(keys) and not keys.has(ctrl_c) {}
}

// Prints a page once the terminal has been released, so that Ctrl-C is a signal.
pub fn print_until_ctrl_c(write: fn(fn([u8]) fails error.Error) fails error.Error) {
  _ = sockets.until_signal([:int], time_to_stop, () => write(text => print_in_pieces(text)))
}

// Ctrl-C is noticed between pieces, so each ends with a row, or else with a whole letter.
fn print_in_pieces(text: [u8]) {
  var rest = text
  while not rest.is_empty() and not is_stopped() {
    most = rest.first_items(max_piece_size).trim_partial_char()
    size = if most.find_last('\n') is some(at) { at + 1 } else { most.size }
    io.write_stdout(rest[..size]) catch e {
      if e.reason is :canceled { return }
      fail error.other("{e}")
    }

    rest = rest[size..]
  }
}
