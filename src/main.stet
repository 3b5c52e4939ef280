// Reads the team's files, and then shows their targets until the user quits.
import cli
import io
import screen_io { ScreenIo }
import system
import terminal
import extra/term_ui as ui
import ./app { App }
import ./catalog
import ./flight { Flight }
import ./limits
import ./rows { Invalid }
import ./survey { Survey }
import ./track
import ./view

const program = "balloon-targets"

// Narrows a sky catalog to what a drifting balloon telescope can see.
data Options {
  catalog: cli.File,  // CSV with name, kind, ra (or ra_deg or ra_hours), dec, magnitude, calibrator
  track: cli.File,    // CSV with time, latitude, longitude and altitude_m
  // JSON with min_elevation_deg, max_elevation_deg and min_sun_angle_deg, and optionally
  // max_sun_elevation_deg, min_altitude_m, min_sun_azimuth_deg with max_sun_azimuth_deg, and
  // min_moon_angle_deg
  limits: cli.File,
}

Options is cli.Cli { catalog as "CATALOG", track as "TRACK", limits as "LIMITS" }

// How long the program has to finish after a signal such as SIGTERM.
const time_to_stop = 5s

// It takes about a second to judge this many pairs of a target and a minute.
const noticeable_work = 1_000_000_000

fn load<T: Owned>(file: cli.File, parse: fn(Str) -> T fails Invalid) -> T {
  bytes = io.read(file.path()) catch e { fail Invalid { message: "{e.unquoted()}" } }
  parse(text_of(bytes)) catch e { fail Invalid { message: "{file.text()}: {e.message}" } }
}

fn text_of(bytes: [u8]) -> Str {
  if bytes.utf8() is some(text) { return text }
  at = bytes.split('\n').list().find_where(line => line.utf8() is none)
    else panic("no character spans two lines")
  fail Invalid { message: "line {at + 1}: it isn't UTF-8 text" }
}

fn load_survey(options: Options) -> Survey {
  targets = load(options.catalog, catalog.parse)
  flight = Flight(load(options.track, track.parse), load(options.limits, limits.parse))
  if targets.size > noticeable_work / flight.minutes.size {
    Log.line("Checking {targets.size} targets in each of {flight.minutes.size} minutes...")
  }

  Survey(targets, flight)
}

// Takes over the terminal, runs the view until it ends, and then puts the terminal back.
fn run_on_screen(edit app: App) -> ui.Ending {
  (ending, received) = terminal.full_screen(time_to_stop, screen => with ScreenIo = screen.io() {
    ui.run(edit app, (edit draft, edit provider) => with ui.View = edit provider {
      view.show(edit draft)
    })
  })

  // If a signal stopped the program, it exits by that signal once main has returned.
  if received is some(signal) { Signals.exit_with_signal(signal) }
  ending
}

fn report(problem: Str) -> u8 { io.report(1, system.unquoted_line("{program}: {problem}")) }

fn main() -> u8 {
  options = cli.read<Options>(program) catch e { return cli.report(e) }
  survey = load_survey(options) catch e { return report(e.message) }

  var app = App(survey)
  ending = run_on_screen(edit app) catch e { return report("can't use the terminal: {e}") }

  match ending {
    :quit => 0
    :interrupted => 130  // as a shell reports Ctrl-C
  }
}
