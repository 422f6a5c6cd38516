// Hands the terminal over to show a page, and takes it back. pages.stet makes the page, and the
// user's pager shows it, or printer.stet if there's none.
//
// Ctrl-C goes to whichever of those is showing the page. At the wait for Enter after it, it quits.
import error
import io
import sockets
import system
import terminal
import user
import ./app { App }
import ./legible_meaning { is_harmless }
import ./pages { NotShown }
import ./printer

// How long the wait for Enter has to end after Ctrl-C.
const time_to_stop = 5s

type Reply = go_back | interrupted

// Shows the page that the view asked for. If it can't, it leaves a notice in the app that says why.
pub fn show_requested(edit app: App, blob_folder: Path, screen: terminal.Screen) {
  // Nothing that the pager is given can send commands to the terminal.
  claim before pages.send(text, _) { is_harmless(text) }
  claim never uses user.any_pager except [show_stream]

  app.notice = {
    reply = match app.requested {
      :both_versions => show_both_versions(app, blob_folder, screen)
      :opened_changes => show_opened_changes(app, blob_folder, screen)
      :listed_changes => {
        show_stream(screen, add => pages.write_listed_changes(app, blob_folder, add))
      }
    }

    app.is_interrupted = reply is :interrupted
    Text()
  } catch failure {
    failure.notice
  }
}

fn show_both_versions(app: App, blob_folder: Path, screen: terminal.Screen) -> Reply {
  // The pager is given the open path's page, and nothing else.
  claim before show_text(text, _) {
    last pages.both_versions(shown, _) returned some(page)
      and identical(shown, app)
      and text == page
  }

  claim never uses user.any_pager except [show_text]

  make_and_show(screen, () => pages.both_versions(app, blob_folder))
}

fn show_opened_changes(app: App, blob_folder: Path, screen: terminal.Screen) -> Reply {
  // The pager is given the open path's page, and nothing else.
  claim before show_text(text, _) {
    last pages.opened_changes(shown, _) returned some(page)
      and identical(shown, app)
      and text == page
  }

  claim never uses user.any_pager except [show_text]

  make_and_show(screen, () => pages.opened_changes(app, blob_folder))
}

// The details make their page before they leave the screen, in case they only have a notice to
// give.
fn make_and_show(screen: terminal.Screen, make: fn() -> Text? fails NotShown) -> Reply {
  text = if has_pager() {
    make() else return :go_back  // Only a signal that ends the program stops this.
  } else {
    printer.make_until_ctrl_c(make) else return leave_screen(screen, () => {})
  }

  show_text(text, screen)
}

fn show_text(text: Str, screen: terminal.Screen) -> Reply {
  show_stream(screen, add => pages.send(text, add))
}

// Shows a page while `write` is still adding to it.
fn show_stream(
  screen: terminal.Screen,
  write: fn(fn([u8]) fails error.Error) fails error.Error,
) -> Reply {
  leave_screen(screen, () => {
    if has_pager() { user.any_pager(write) } else { printer.print_until_ctrl_c(write) }
  })
}

// This is the rule that `user.any_pager` goes by, but what that prints can't be stopped.
fn has_pager() -> Bool { Env.get("PAGER") != "" and Env.get("TERM") != "dumb" }

fn leave_screen(screen: terminal.Screen, show: fn() fails error.Error) -> Reply {
  screen.release_while(() => {
    show()

    // A pager may print a short text and exit at once, and the screen would then cover it.
    wait_for_enter()
  }) catch e {
    fail NotShown { notice: "The pager failed: {e}" }
  }
}

// While the terminal is released, Ctrl-C is a signal, which is ignored unless it's asked for.
fn wait_for_enter() -> Reply {
  (_, received) = sockets.until_signal([:int], time_to_stop, () => {
    io.write_stdout("\nPress Enter to go back. ")
    _ = io.read_stdin_line(system.no_limit) catch io.Error { reason: :canceled, .. } { none }
  })

  if received is none { :go_back } else { :interrupted }
}
