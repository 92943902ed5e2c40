// These tests run the real main on a fake terminal. Time is simulated, so waiting takes no time.
import sockets { FakeSignals }
import system { FakeDisk, FakeEnv, FakeLog, FakeStdin, FakeStdout }
import unix { FakeStderr, FakeTerminal }
import ./isolation { Job }
import ./report { Report }
import ./samples

const delete = "\x1b[3~"
const ctrl_p = "\x10"
const ctrl_q = "\x11"

fn disk_with_plant() -> FakeDisk {
  var disk = FakeDisk.new()
  disk.files["unit.plant"] = copy samples.feed_unit_file.bytes
  disk
}

with Env = FakeEnv { vars: Map(), arguments: ["unit.plant"] },
  Fs, Disk = disk_with_plant(),
  Stderr = FakeStderr.new(),
  Log = FakeLog.new(),
  Signals = FakeSignals.new(),
  Stdin = FakeStdin { input: [], stays_open: true },
  Stdout, Console = FakeStdout.new(),
  Terminal = FakeTerminal.new()

test "Ctrl-Q quits, and the terminal is put back" {
  // If the key were lost, the program would rightly keep running.
  run_as_written()
  Stdin.after(1s, ctrl_q)
  expect main() == 0 and Terminal.mode is :normal
  expect Stdout.out.contains("Feed pump A")
}

test "Ctrl-C isn't a success" {
  run_as_written()
  Stdin.after(1s, "\x03")
  expect main() == 130
}

test "the terminal is put back after SIGTERM" {
  run_as_written()  // If the signal were lost, the program would rightly keep running.
  Signals.after(1s, :term)
  _ = main()
  expect Terminal.mode is :normal and Signals.exit_signal == :term
}

test "it says so if there's no terminal" {
  Terminal.attached = false
  expect main() == 1 and Log.lines.any(line => line.contains("can't use the terminal"))
}

test "a bad plant file is refused, with each problem's line" {
  run_as_written()
  Fs.files["unit.plant"] = copy "source A\npipe A -> B\npipe C -> A\n".bytes
  expect main() == 1 and Stdout.out.is_empty()
  expect Stderr.bytes == "unit.plant:2: B isn't declared\nunit.plant:3: C isn't declared\n"
}

test "it says so if the plant file is missing" {
  run_as_written()
  Fs.files.clear()
  expect main() == 1 and Stderr.bytes == "isolate: unit.plant: no such file or folder\n"
}

test "the draft is printed for the boundary that was on the screen" {
  run_as_written()
  Terminal.has_piped_output = true
  Stdin.after(1s, "p101a\r\r{ctrl_p}y")
  expect main() == 0 and Terminal.mode is :normal
  expect Stdout.out.contains("Valves to close (5)")
    and Stdout.out.contains("[ ]  V-100  Tank outlet")
}

test "a valve is back on the draft once Delete has taken its mark off" {
  run_as_written()
  Terminal.has_piped_output = true
  Stdin.after(1s, "p101a\r\r{delete}{ctrl_p}y")
  expect main() == 0 and Stdout.out.contains("Valves to close (4)")
  for tag in ["V-101", "V-102", "V-103", "V-104"] { expect Stdout.out.contains("[ ]  {tag}") }
  expect Stdout.out.cut_bytes("DRAFT").1 is some(page) and not page.contains("description")
}

test "the whole draft is printed, with every mark, whatever is typed after the yes" {
  run_as_written()
  Terminal.has_piped_output = true
  Stdin.after(1s, "an104\r\r/p101a\r\r{ctrl_p}y{each("", delete, "\r", "/r130\r")}")
  expect main() == 0

  plant = samples.feed_unit()
  marked_leaks = Set.of(["V-104", "V-101"].map(tag => samples.id_of(plant, tag)))
  report = Report(plant, Job { target: samples.id_of(plant, "P-101A"), marked_leaks })
  expect draft.text(plant, report, "unit.plant", Clock.now()) is some(page)
    and Stdout.out.ends_with(page)
}

test "a leak that could pass for a description stops the program before any valve is listed" {
  run_as_written()
  file = samples.feed_unit_file.replace(`"Pump A suction"`, `"2" leaking "Suction"`)
  Fs.files["unit.plant"] = copy file.bytes
  expect main() == 1 and Stdout.out.is_empty() and Stderr.bytes.starts_with("unit.plant:10: ")
}

test "a wrong command line exits with 2" {
  Env.arguments = []
  expect main() == 2 and Stdout.out.is_empty()
}

test "no draft is printed without a boundary, or without a yes" {
  run_as_written()
  Stdin.after(
    1s,
    each(
      "r130\r{ctrl_p}y{ctrl_q}",
      "p101a\r{ctrl_q}",
      "p101a\rpy-101{ctrl_q}",
      "p101a\r{ctrl_p}\x03",
    ),
  )
  _ = main()
  expect not Stdout.out.contains("DRAFT")
}
