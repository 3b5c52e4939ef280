// These tests run the real main on a fake terminal. Time is simulated, so waiting takes no time.
import sockets { FakeSignals }
import system { FakeDisk, FakeEnv, FakeLog, FakeStdin, FakeStdout }
import unix { FakeTerminal }
import ./fixtures { catalog_text, limits_text, track_text }
import ./keys { ctrl_q }
import ./samples

fn disk_with_files() -> FakeDisk {
  var disk = FakeDisk.new()
  disk.files["catalog.csv"] = copy catalog_text.bytes
  disk.files["track.csv"] = copy track_text.bytes
  disk.files["limits.json"] = copy limits_text.bytes
  disk
}

with Env = FakeEnv { vars: Map(), arguments: ["catalog.csv", "track.csv", "limits.json"] },
  Fs, Disk = disk_with_files(),
  Log = FakeLog.new(),
  Signals = FakeSignals.new(),
  Stdin = FakeStdin { input: [], stays_open: true },
  Stdout, Console = FakeStdout.new(),
  Terminal = FakeTerminal.new()

test "Ctrl-Q quits, and the terminal is put back" {
  // If the key were lost, the program would rightly keep running.
  run_as_written()
  Stdin.after(1s, ctrl_q)
  expect main() == 0 and Terminal.mode is :normal
  expect Stdout.out.contains("Twice")
}

test "Ctrl-C isn't a success" {
  run_as_written()
  Stdin.after(1s, "\x03")
  expect main() == 130
}

test "the terminal is put back after SIGTERM" {
  run_as_written()  // If the signal were lost, the program would rightly keep running.
  Signals.after(1s, :term)
  _ = main()
  expect Terminal.mode is :normal and Signals.exit_signal == :term
}

test "it says so if there's no terminal" {
  Terminal.attached = false
  expect main() == 1 and Log.lines.any(line => line.contains("can't use the terminal"))
}

test "a wrong file is named, with its line" {
  Fs.files["catalog.csv"] = copy catalog_text.replace("yes", "maybe").bytes

  // A damaged copy of the file may be valid, and then it needs a way to end.
  Stdin.after(1s, ctrl_q)
  expect main() == 1
  expect Log.lines
    == [`balloon-targets: catalog.csv: line 5: calibrator must be yes, no or empty, not "maybe"`]
}

test "a catalog whose right ascensions could be hours is refused until it gives their unit" {
  rows: [Str; 3] = [
    "Antares,star,16.49,-26.432,0.96,",
    "Sirius,star,6.7525,-16.7161,-1.46,yes",
    "Canopus,star,06:23:57,-52:41:44,-0.74,yes",
  ]
  Fs.files["catalog.csv"] = samples.catalog_of(rows[..each(2, 3)]).into_bytes()
  Stdin.after(1s, ctrl_q)
  expect main() == 1
  expect Log.lines == [
    "balloon-targets: catalog.csv: the numbers in ra could be hours or degrees, "
      + "so rename that column ra_hours or ra_deg",
  ]
}

test "a wrong optional limit is refused by its name" {
  (added, name) = each(
    (`"min_sun_azimuth_deg": 90`, "min_sun_azimuth_deg"),
    (`"min_sun_azimuth_deg": 200, "max_sun_azimuth_deg": 200`, "min_sun_azimuth_deg"),
    (`"min_moon_angle_deg": 181`, "min_moon_angle_deg"),
    (`"min_altitude_m": null`, "min_altitude_m"),
    (`"max_sun_elevation": -12`, `"max_sun_elevation"`),
  )
  Fs.files["limits.json"] = samples.limits_with(added).into_bytes()
  Stdin.after(1s, ctrl_q)
  expect main() == 1
  expect Log.lines is [line]
    and line.starts_with("balloon-targets: limits.json: ")
    and line.contains(name)
}

test "a limit that isn't JSON is refused with its place, and its name unless it has a comma" {
  (written, named, column) = each(("30,000", "", 24), ("30km", `"min_altitude_m": `, 23))
  Fs.files["limits.json"] = samples.night_limits_text.replace("30000", written).into_bytes()
  Stdin.after(1s, ctrl_q)
  expect main() == 1
  expect Log.lines == [
    "balloon-targets: limits.json: {named}must be JSON, "
      + "but has a syntax error at line 6, column {column}",
  ]
}

test "a file that isn't UTF-8 is refused with its line" {
  // In Latin-1, É is this one byte.
  var bytes = copy catalog_text.bytes
  bytes[bytes.find_bytes("Polar") else panic("it's listed")] = 0xc9
  Fs.files["catalog.csv"] = bytes
  Stdin.after(1s, ctrl_q)
  expect main() == 1 and Log.lines == ["balloon-targets: catalog.csv: line 5: it isn't UTF-8 text"]
}

test "a missing file is named" {
  _ = Fs.files.swap_remove("limits.json")
  expect main() == 1 and Log.lines == ["balloon-targets: limits.json: no such file or folder"]
}
