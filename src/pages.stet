// Makes the three pages from the blobs.
//
// Quitting the pager, Ctrl-C and a signal each stop a page by canceling its task. A function here
// returns none if that happens, and fails with NotShown only if a file can't be read.
import cores
import error
import sha256
import tasks
import ./app { App, Image }
import ./blobs
import ./change_page
import ./changes { Change }
import ./layers { Content, Version }
import ./legible_meaning { is_harmless, is_plain }
import ./versions_page

pub data NotShown { notice: Text }

// The page at Enter in the details.
pub fn both_versions(app: App, blob_folder: Path) -> Text? {
  // It has the open path's old text and then its new one, and nothing else.
  claim if succeeds and result is some(page) {
    app.opened?.difference is :altered(was, now) and any read_section returned some(first) {
      shows(first, was.content) and any read_section returned some(second) {
        shows(second, now.content) and page.bytes == first.bytes + ['\n'] + second.bytes
      }
    }
  }

  claim if succeeds and result is some(page) { is_harmless(page) }

  some(change) = app.opened else panic("the pager is offered only for an open change")
  :altered(before, after) = change.difference else panic("the pager needs two versions")
  old_section = try read_section("old", app.before, change.path, before, blob_folder)
  new_section = try read_section("new", app.after, change.path, after, blob_folder)
  "{old_section}\n{new_section}"
}

// Whether this is the page of a text that has this size and checksum.
spec fn shows(section: Str, content: Content) -> Bool {
  any text: Text {
    text.size == content.size and sha256.sha256(text) == content.checksum and any heading: Text {
      is_plain(heading) and section.bytes == versions_page.layout(heading, text)
    }
  }
}

fn read_section(side: Str, image: Image, path: Str, version: Version, blob_folder: Path) -> Text? {
  claim if succeeds and result is some(section) {
    shows(section, version.content) and is_harmless(section)
  }

  text = try read_version(side, version, blob_folder)
  heading = versions_page.heading(side, path, image.supplier(version))
  cores.compute(() => versions_page.section(heading, text))
}

// The page at Ctrl-R in the details.
pub fn opened_changes(app: App, blob_folder: Path) -> Text? {
  // It has the open path's changes, and then the last line.
  claim if succeeds and result is some(page) {
    app.opened is some(opened)
      and last read_entry(change, _) returned some(entry)
      and change == opened
      and last change_page.total(shown, not_shown) returned total
      and (shown, not_shown) == (1, 0)
      and page.bytes == entry.bytes + total.bytes
  }

  claim if succeeds and result is some(page) { is_harmless(page) }

  some(change) = app.opened else panic("the pager is offered only for an open change")
  entry = try read_entry(change, blob_folder)
  entry + change_page.total(1, 0)
}

// The page at Ctrl-R in the list. It can be far larger than memory, so each path is sent before the
// next is read.
pub fn write_listed_changes(app: App, blob_folder: Path, add: fn([u8]) fails error.Error) {
  // Each row's path is sent in turn, with its changes or a notice, and then the last line.
  claim before send(text, _) {
    row = send.calls.size
    if row < app.row_count() {
      is_latest_entry(text, app.change_at(row))
    } else {
      row == app.row_count()
        and last change_page.total(shown, not_shown) returned total
        and text == total
        and shown + not_shown == app.row_count()
        and not_shown == change_page.entry_with_notice.calls.size
    }
  }

  claim before send(text, _) { is_harmless(text) }

  // None is left out, unless the work is stopped.
  claim if succeeds {
    send.calls.size == app.row_count() + 1 or is_stopped returned true or compare returned none
  }

  var not_shown = 0
  for row in 0..app.row_count() {
    invariant send.calls.size == row and not_shown == change_page.entry_with_notice.calls.size

    change = app.change_at(row)
    entry = read_entry(change, blob_folder) catch failure {
      not_shown += 1
      some(change_page.entry_with_notice(change, failure.notice))
    }

    send(entry else return, add)
  }

  send(change_page.total(app.row_count() - not_shown, not_shown), add)
}

// Everything for the pager has to go through here, since claims can't name a callback's calls.
pub fn send(text: Str, add: fn([u8]) fails error.Error) { add(text) }

// Whether the text was just made for this change, with its rows or, if the read failed, a notice.
spec fn is_latest_entry(text: Str, change: Change) -> Bool {
  (last read_entry(read, _) returned some(entry) and read == change and text == entry)
    or (read_entry(change, _) failed _
      and last change_page.entry_with_notice(noticed, _) returned entry
      and noticed == change
      and text == entry)
}

fn read_entry(change: Change, blob_folder: Path) -> Text? {
  // What's compared is the path's old text and its new one, as the manifests describe them.
  claim if succeeds and result is some(entry) {
    last compare(compared, before, after) returned some(rows)
      and entry == rows
      and compared == change
      and is_text_of(before, change.before())
      and is_text_of(after, change.after())
  }

  before = try read_version("old", change.before(), blob_folder)
  after = try read_version("new", change.after(), blob_folder)
  compare(change, before, after)
}

// Texts of millions of lines take seconds, so this is done where a stop can cut it short.
fn compare(change: Change, before: Str, after: Str) -> Text? {
  claim if result is some(entry) { entry == change_page.entry(change, before, after) }
  claim if result is some(entry) { is_harmless(entry) }

  cores.compute(() => change_page.entry(change, before, after))
}

spec fn is_text_of(text: Str, version: Version?) -> Bool {
  present = version else return text.is_empty()
  text.size == present.content.size and sha256.sha256(text) == present.content.checksum
}

// A version that's absent counts as empty.
fn read_version(side: Str, version: Version?, blob_folder: Path) -> Text? {
  present = version else return Text()
  blobs.read_text(blob_folder, present.content) catch reason {
    // A stop cancels the reads, which mustn't be blamed on the blobs.
    if is_stopped() { return none }
    fail NotShown { notice: "Can't show the {side} version: {reason}" }
  }
}

pub fn is_stopped() -> Bool { not tasks.yield_now() }
