// layerdiff OLD NEW [--blobs DIR]
//
// Browses the files that differ between two image manifests.
import cli
import io
import screen_io { ScreenIo }
import terminal
import extra/term_ui as ui
import ./app { App, Image }
import ./manifest
import ./pager
import ./view

// Browses the files that differ between the image manifests OLD and NEW.
data Options {
  before: cli.File,
  after: cli.File,
  blobs: cli.File?,  // the folder of file contents, each named by its checksum (default: blobs)
}

Options is cli.Cli { before as "OLD", after as "NEW", blobs as "--blobs DIR" }

// How long the program has to finish after a signal such as SIGTERM.
const time_to_stop = 5s

type Failure { message: LogLine }

fn load(path: Path) -> Image {
  source = io.read(path) catch e { fail Failure { message: "{e}" } }
  layers = manifest.parse(source) catch invalid {
    fail Failure { message: "{path}, line {invalid.number}: {invalid.problem.message}" }
  }

  Image { name: path.display(), layers }
}

// Takes over the terminal, runs the view until it ends, and then puts the terminal back.
fn browse(edit app: App, blob_folder: Path) -> ui.Ending {
  (ending, received) = terminal.full_screen(time_to_stop, screen => with ScreenIo = screen.io() {
    ui.run_with_hand_over(
      edit app,
      (edit draft, edit provider) => with ui.View = edit provider { view.show(edit draft) },
      on_hand_over: (edit current) => pager.show_requested(edit current, blob_folder, screen),
    )
  })

  // If a signal stopped the program, it exits by that signal once main has returned.
  if received is some(signal) { Signals.exit_with_signal(signal) }
  if app.is_interrupted { :interrupted } else { ending }
}

fn main() -> u8 {
  options = cli.read<Options>("layerdiff") catch e { return cli.report(e) }
  var app = App.new(load(options.before.path()), load(options.after.path())) catch failure {
    return io.report(1, "layerdiff: {failure.message}")
  }

  blob_folder: Path = if options.blobs is some(folder) { folder.path() } else { "blobs" }
  ending = browse(edit app, blob_folder) catch e {
    return io.report(1, "layerdiff: can't use the terminal: {e}")
  }

  match ending {
    :quit => 0
    :interrupted => 130  // as a shell reports Ctrl-C
  }
}
