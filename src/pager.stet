// Shows a file's two versions, or the lines that changed, in the user's pager.
import cores
import error
import io
import sha256
import sockets
import system
import tasks
import terminal
import user
import ./app { App, Image }
import ./blobs
import ./change_page
import ./changes { Change }
import ./layers { Content, Version }
import ./legible_meaning { is_harmless, is_plain }
import ./versions_page

// How long a page or the wait for Enter has to end after Ctrl-C.
const time_to_stop = 5s

// Even a slow terminal takes this many bytes in well under a second.
const max_piece_size = 4096

const ctrl_c: u8 = 3

type NotShown { notice: Text }
type Reply = go_back | interrupted

// Shows the page that the view asked for. If it can't, it leaves a notice in the app that says why.
pub fn show_requested(edit app: App, blob_folder: Path, screen: terminal.Screen) {
  // Nothing that the pager is given can send commands to the terminal.
  claim before send(text, _) { is_harmless(text) }
  claim never uses user.any_pager except [stream_to_pager]

  app.notice = {
    reply = match app.requested {
      :both_versions => show_both_versions(app, blob_folder, screen)
      :opened_changes => show_opened_changes(app, blob_folder, screen)
      :listed_changes => show_listed_changes(app, blob_folder, screen)
    }

    app.is_interrupted = reply is :interrupted
    Text()
  } catch failure {
    failure.notice
  }
}

fn show_both_versions(app: App, blob_folder: Path, screen: terminal.Screen) -> Reply {
  // The pager is given the open path's old text and then its new one, and nothing else.
  claim before run_pager(text, _) {
    app.opened?.difference is :altered(was, now) and any read_section returned first {
      shows(first, was.content) and any read_section returned second {
        shows(second, now.content) and text.bytes == first.bytes + ['\n'] + second.bytes
      }
    }
  }

  claim before run_pager(text, _) { is_harmless(text) }
  claim never uses user.any_pager except [run_pager]

  some(change) = app.opened else panic("the pager is offered only for an open change")
  :altered(before, after) = change.difference else panic("the pager needs two versions")
  made = unless_interrupted(() => {
    old_section = read_section("old", app.before, change.path, before, blob_folder)
    new_section = read_section("new", app.after, change.path, after, blob_folder)
    "{old_section}\n{new_section}"
  })

  run_pager(made else return skip_page(screen), screen)
}

// Whether this is the page of a text that has this size and checksum.
spec fn shows(section: Str, content: Content) -> Bool {
  any text: Text {
    text.size == content.size and sha256.sha256(text) == content.checksum and any heading: Text {
      is_plain(heading) and section.bytes == versions_page.layout(heading, text)
    }
  }
}

fn read_section(side: Str, image: Image, path: Str, version: Version, blob_folder: Path) -> Text {
  claim if succeeds { shows(result, version.content) and is_harmless(result) }

  text = read_version(side, version, blob_folder)
  heading = versions_page.heading(side, path, image.supplier(version))
  cores.compute(() => versions_page.section(heading, text)) else fail stopped()
}

fn show_opened_changes(app: App, blob_folder: Path, screen: terminal.Screen) -> Reply {
  // The pager is given the open path's changes, and then the last line.
  claim before run_pager(text, _) {
    app.opened is some(opened)
      and last read_entry(change, _) returned entry
      and change == opened
      and last change_page.total(shown, not_shown) returned total
      and (shown, not_shown) == (1, 0)
      and text.bytes == entry.bytes + total.bytes
  }

  some(change) = app.opened else panic("the pager is offered only for an open change")
  entry = unless_interrupted(() => read_entry(change, blob_folder)) else return skip_page(screen)
  run_pager(entry + change_page.total(1, 0), screen)
}

// The details make their page before the terminal is released, in case they only have a notice to
// give. Ctrl-C is then still a key. With no pager, this returns none if it's pressed.
fn unless_interrupted(make: fn() -> Text fails NotShown) -> Text? {
  if has_pager() { return make() }
  tasks.cancel_when(() => unless_stopped(make), () => wait_for_ctrl_c())
}

// A stop cancels the reads, which mustn't be blamed on the blobs.
fn unless_stopped(make: fn() -> Text fails NotShown) -> Text? {
  text = make() catch failure {
    if is_stopped() { return none }
    fail failure
  }

  if is_stopped() { none } else { text }
}

// A read fails when the page is ready and this is canceled, or if the terminal has gone.
fn wait_for_ctrl_c() {
  while (io.read_stdin_chunk() catch _ { none }) is some(keys) and not keys.has(ctrl_c) {}
}

fn skip_page(screen: terminal.Screen) -> Reply {
  leave_screen(screen, () => {})
}

fn show_listed_changes(app: App, blob_folder: Path, screen: terminal.Screen) -> Reply {
  stream_to_pager(screen, add => write_listed_changes(app, blob_folder, add))
}

// The page can be far larger than memory, so each path is sent before the next is read.
fn write_listed_changes(app: App, blob_folder: Path, add: fn([u8]) fails error.Error) {
  // Each row's path is sent in turn, with its changes or a notice, and then the last line.
  claim before send(text, _) {
    row = send.calls.size
    if row < app.row_count() {
      is_latest_entry(text, app.change_at(row))
    } else {
      row == app.row_count()
        and last change_page.total(shown, not_shown) returned total
        and text == total
        and shown + not_shown == app.row_count()
        and not_shown == change_page.entry_with_notice.calls.size
    }
  }

  // None is left out, unless the work is stopped.
  claim if succeeds {
    send.calls.size == app.row_count() + 1 or is_stopped returned true
  }

  var not_shown = 0
  for row in 0..app.row_count() {
    invariant send.calls.size == row and not_shown == change_page.entry_with_notice.calls.size

    change = app.change_at(row)
    entry = read_entry(change, blob_folder) catch failure {
      not_shown += 1
      change_page.entry_with_notice(change, failure.notice)
    }

    // Quitting the pager or a signal cancels the reads, which mustn't be blamed on the blobs.
    if is_stopped() { return }
    send(entry, add)
  }

  send(change_page.total(app.row_count() - not_shown, not_shown), add)
}

fn is_stopped() -> Bool { not tasks.yield_now() }

fn stopped() -> NotShown { NotShown { notice: "The page was stopped" } }

// Whether the text was just made for this change, with its rows or, if the read failed, a notice.
spec fn is_latest_entry(text: Str, change: Change) -> Bool {
  (last read_entry(read, _) returned entry and read == change and text == entry)
    or (read_entry(change, _) failed _
      and last change_page.entry_with_notice(noticed, _) returned entry
      and noticed == change
      and text == entry)
}

fn read_entry(change: Change, blob_folder: Path) -> Text {
  // What's compared is the path's old text and its new one, as the manifests describe them.
  claim if succeeds {
    last compare(compared, before, after) returned entry
      and result == entry
      and compared == change
      and is_text_of(before, change.before())
      and is_text_of(after, change.after())
  }

  before = if change.before() is some(was) { read_version("old", was, blob_folder) } else { Text() }
  after = if change.after() is some(now) { read_version("new", now, blob_folder) } else { Text() }
  compare(change, before, after)
}

// Texts of millions of lines take seconds, so this is done where a stop can cut it short.
fn compare(change: Change, before: Str, after: Str) -> Text {
  claim if succeeds { result == change_page.entry(change, before, after) }
  claim if succeeds { is_harmless(result) }

  cores.compute(() => change_page.entry(change, before, after)) else fail stopped()
}

spec fn is_text_of(text: Str, version: Version?) -> Bool {
  present = version else return text.is_empty()
  text.size == present.content.size and sha256.sha256(text) == present.content.checksum
}

fn read_version(side: Str, version: Version, blob_folder: Path) -> Text {
  blobs.read_text(blob_folder, version.content) catch reason {
    fail NotShown { notice: "Can't show the {side} version: {reason}" }
  }
}

fn run_pager(text: Str, screen: terminal.Screen) -> Reply {
  stream_to_pager(screen, add => send(text, add))
}

// Everything for the pager has to go through here, since claims can't name a callback's calls.
fn send(text: Str, add: fn([u8]) fails error.Error) { add(text) }

fn stream_to_pager(
  screen: terminal.Screen,
  write: fn(fn([u8]) fails error.Error) fails error.Error,
) -> Reply {
  leave_screen(screen, () => {
    if has_pager() { user.any_pager(write) } else { print_until_interrupted(write) }
  })
}

fn leave_screen(screen: terminal.Screen, show: fn() fails error.Error) -> Reply {
  screen.release_while(() => {
    show()

    // A pager may print a short text and exit at once, and the screen would then cover it.
    wait_for_enter()
  }) catch e {
    fail NotShown { notice: "The pager failed: {e}" }
  }
}

// This is the rule that `user.any_pager` goes by, but what that prints can't be stopped.
fn has_pager() -> Bool { Env.get("PAGER") != "" and Env.get("TERM") != "dumb" }

// The page goes straight to the terminal, maybe for minutes, and there's no pager to quit.
fn print_until_interrupted(write: fn(fn([u8]) fails error.Error) fails error.Error) {
  _ = sockets.until_signal([:int], time_to_stop, () => write(text => print_in_pieces(text)))
}

// Ctrl-C is noticed between pieces, so each ends with a row, or else with a whole letter.
fn print_in_pieces(text: [u8]) {
  var rest = text
  while not rest.is_empty() and not is_stopped() {
    most = rest.first_items(max_piece_size).trim_partial_char()
    size = if most.find_last('\n') is some(at) { at + 1 } else { most.size }
    io.write_stdout(rest[..size]) catch e {
      if e.reason is :canceled { return }
      fail error.other("{e}")
    }

    rest = rest[size..]
  }
}

// While the terminal is released, Ctrl-C is a signal, which is ignored unless it's asked for.
fn wait_for_enter() -> Reply {
  (_, received) = sockets.until_signal([:int], time_to_stop, () => {
    io.write_stdout("\nPress Enter to go back. ")
    _ = io.read_stdin_line(system.no_limit) catch io.Error { reason: :canceled, .. } { none }
  })

  if received is none { :go_back } else { :interrupted }
}
