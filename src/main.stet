// Reads the team's files, and then shows their targets until the user quits.
import cli
import io
import screen_io { ScreenIo }
import system
import terminal
import extra/term_ui as ui
import ./app { App }
import ./catalog
import ./rows { Invalid }
import ./view

const program = "balloon-targets"

// Narrows a sky catalog to what a drifting balloon telescope can see.
data Options {
  catalog: cli.File,  // CSV with name, kind, ra, dec, magnitude and calibrator
}

Options is cli.Cli { catalog as "CATALOG" }

// How long the program has to finish after a signal such as SIGTERM.
const time_to_stop = 5s

fn load<T: Owned>(file: cli.File, parse: fn(Str) -> T fails Invalid) -> T {
  text = io.read_text(file.path()) catch e { fail Invalid { message: "{e.unquoted()}" } }
  parse(text) catch e { fail Invalid { message: "{file.text()}: {e.message}" } }
}

// Takes over the terminal, runs the view until it ends, and then puts the terminal back.
fn run_on_screen(edit app: App) -> ui.Ending {
  (ending, received) = terminal.full_screen(time_to_stop, screen => with ScreenIo = screen.io() {
    ui.run(edit app, (edit draft, edit provider) => with ui.View = edit provider {
      view.show(edit draft)
    })
  })

  // If a signal stopped the program, it exits by that signal once main has returned.
  if received is some(signal) { Signals.exit_with_signal(signal) }
  ending
}

fn main() -> u8 {
  options = cli.read<Options>(program) catch e { return cli.report(e) }
  targets = load(options.catalog, catalog.parse) catch e {
    return io.report(1, system.unquoted_line("{program}: {e.message}"))
  }

  var app = App.new(targets)
  ending = run_on_screen(edit app) catch e {
    return io.report(1, "{program}: can't use the terminal: {e}")
  }

  match ending {
    :quit => 0
    :interrupted => 130  // as a shell reports Ctrl-C
  }
}
