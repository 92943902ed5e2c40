// These tests run the real main on a fake terminal. Time is simulated, so waiting takes no time.
import sockets { FakeSignals }
import system { FakeDisk, FakeEnv, FakeLog, FakeStdin, FakeStdout }
import unix { FakeStderr, FakeTerminal }
import ./keyboard { ctrl_c, ctrl_k, ctrl_p, ctrl_q, ctrl_t, delete, down, escape, home }
import ./paper { beside, lines_on_others, tags_under }
import ./samples { draft_alone }

const form_feed = "\x0c"

fn disk_with_plant() -> FakeDisk {
  var disk = FakeDisk.new()
  disk.files["unit.plant"] = copy samples.feed_unit_file.bytes
  disk
}

with Env = FakeEnv { vars: Map(), arguments: ["unit.plant"] },
  Fs, Disk = disk_with_plant(),
  Stderr = FakeStderr.new(),
  Log = FakeLog.new(),
  Signals = FakeSignals.new(),
  Stdin = FakeStdin { input: [], stays_open: true },
  Stdout, Console = FakeStdout.new(),
  Terminal = FakeTerminal.new()

test "Ctrl-Q quits, and the terminal is put back" {
  // If the key were lost, the program would rightly keep running.
  run_as_written()
  Stdin.after(1s, ctrl_q)
  expect main() == 0 and Terminal.mode is :normal
  expect Stdout.out.contains("Feed pump A")
}

test "Ctrl-C isn't a success" {
  run_as_written()
  Stdin.after(1s, ctrl_c)
  expect main() == 130
}

test "the terminal is put back after SIGTERM" {
  run_as_written()  // If the signal were lost, the program would rightly keep running.
  Signals.after(1s, :term)
  _ = main()
  expect Terminal.mode is :normal and Signals.exit_signal == :term
}

test "the program says so if there's no terminal" {
  Terminal.attached = false
  expect main() == 1 and Log.lines.any(line => line.contains("can't use the terminal"))
}

test "a bad plant file is refused, with each problem's line" {
  run_as_written()
  Fs.files["unit.plant"] = copy "source A\npipe A -> B\npipe C -> A\n".bytes
  expect main() == 1 and Stdout.out.is_empty()
  expect Stderr.bytes == "unit.plant:2: B isn't declared\nunit.plant:3: C isn't declared\n"
}

test "the program says so if the plant file is missing" {
  run_as_written()
  Fs.files.clear()
  expect main() == 1 and Stderr.bytes == "isolate: unit.plant: no such file or folder\n"
}

test "the draft is printed for the boundary that was on the screen" {
  run_as_written()
  Terminal.has_piped_output = true
  Stdin.after(1s, "p101a\r\r{ctrl_p}y")
  expect main() == 0 and Terminal.mode is :normal
  expect Stdout.out.contains("Valves to close (5)")
    and Stdout.out.contains("[ ]  V-100  Tank outlet")
}

test "a valve is back on the draft once Delete has taken its mark off" {
  run_as_written()
  Terminal.has_piped_output = true
  Stdin.after(1s, "p101a\r\r{delete}{ctrl_p}y")
  expect main() == 0 and Stdout.out.contains("Valves to close (4)")
  for tag in ["V-101", "V-102", "V-103", "V-104"] { expect Stdout.out.contains("[ ]  {tag}") }
  expect Stdout.out.cut_bytes("DRAFT").1 is some(page) and not page.contains("description")
}

test "the whole draft is printed, with every mark, whatever is typed after the yes" {
  run_as_written()
  Terminal.has_piped_output = true
  Stdin.after(1s, "an104\r\r/p101a\r\r{ctrl_p}y{each("", delete, "\r", "/r130\r")}")
  expect main() == 0
  expect Stdout.out.ends_with(draft_alone("P-101A", ["V-104", "V-101"]))
}

test "a leak that could pass for a description stops the program before any valve is listed" {
  run_as_written()
  file = samples.feed_unit_file.replace(`"Pump A suction"`, `"2" leaking "Suction"`)
  Fs.files["unit.plant"] = copy file.bytes
  expect main() == 1 and Stdout.out.is_empty() and Stderr.bytes.starts_with("unit.plant:10: ")
}

test "a wrong command line exits with 2" {
  Env.arguments = []
  expect main() == 2 and Stdout.out.is_empty()
}

test "no draft is printed without a boundary, or without a yes" {
  run_as_written()
  Stdin.after(
    1s,
    each(
      "r130\r{ctrl_p}y{ctrl_q}",
      "p101a\r{ctrl_q}",
      "p101a\rpy-101{ctrl_q}",
      "p101a\r{ctrl_p}{ctrl_c}",
    ),
  )
  _ = main()
  expect not Stdout.out.contains("DRAFT")
}

// Types the keys, a minute apart, and returns the pages that were printed.
fn pages_after(presses: [Text]) -> List<Text> {
  run_as_written()
  Terminal.has_piped_output = true
  for at, keys in presses { Stdin.after(1m * (at + 1), keys) }
  expect main() == 0

  // The fake terminal's screen is in the same stream, and comes first.
  out = Stdout.out.utf8() else panic("it's text")
  (screen, rest) = out.cut_text("DRAFT")
  expect not screen.contains(form_feed)
  "DRAFT{rest else return []}".split_text(form_feed).map(page => Text(page))
}

const bypass_warning = "Don't open V-122 while P-101B is isolated."

test "a kept draft is printed before the open item's, each a whole page with the time of printing" {
  pages = pages_after(["p101a\r{ctrl_k}", "e120\r", ctrl_p, "y{each("", ctrl_k)}"])
  expect pages == [beside(draft_alone("P-101A"), "E-120"), beside(draft_alone("E-120"), "P-101A")]
  expect tags_under(pages[0], "Valves to close (4)").join(" ") == "V-101 V-103 V-104 V-102"
  expect tags_under(pages[1], "Valves to close (2)").join(" ") == "V-120 V-121"
}

test "the open item's draft isn't printed again if it's kept" {
  pages = pages_after(["e120\r{ctrl_k}p101b\r{ctrl_k}p101a\r{ctrl_k}", "p101b\r{ctrl_p}y"])
  expect pages == [
    beside(draft_alone("E-120"), "P-101B, P-101A", [bypass_warning]),
    beside(draft_alone("P-101B"), "E-120, P-101A"),
    beside(draft_alone("P-101A"), "E-120, P-101B"),
  ]
}

test "a draft that was taken back and kept again is printed last" {
  pages = pages_after(["p101a\r{ctrl_k}e120\r{ctrl_k}", "p101a\r{ctrl_k}{ctrl_k}{ctrl_p}y"])
  expect pages == [beside(draft_alone("E-120"), "P-101A"), beside(draft_alone("P-101A"), "E-120")]
}

test "every draft starts from today's positions" {
  pages = pages_after(["v111{ctrl_t}", escape, "p101a\r{ctrl_k}e120\r{ctrl_p}y"])
  expect pages == [
    beside(draft_alone("P-101A", switched: ["V-111"]), "E-120"),
    beside(draft_alone("E-120", switched: ["V-111"]), "P-101A"),
  ]
  for page in pages {
    expect tags_under(page, "Positions to confirm first (1)").join(" ") == "V-111"
  }

  expect tags_under(pages[0], "Would lose its supply (4)").join(" ") == "AN-104 E-120 R-130 PH-1"
}

test "a kept draft has the marks and positions that came after it was kept" {
  pages = pages_after(["p101a\r{ctrl_k}", "an104\r\r", "v111{ctrl_t}\r/e120\r{ctrl_p}y"])
  expect pages == [
    beside(draft_alone("P-101A", ["V-104"], ["V-111"]), "E-120"),
    beside(draft_alone("E-120", ["V-104"], ["V-111"]), "P-101A"),
  ]
  expect tags_under(pages[0], "Valves to close (3)").join(" ") == "V-101 V-103 V-102"
}

test "a kept item that has lost its boundary has no page or form feed, and isn't named" {
  lose_boundary = "p101a\r{ctrl_k}\r{home}{down}{down}\r"
  pages = pages_after([lose_boundary, "e120\r{ctrl_p}y"])
  expect pages == [draft_alone("E-120", ["V-101", "V-100"])]
}

test "Ctrl-Q prints no kept draft, even after a question that was declined" {
  keep_two = "p101a\r{ctrl_k}e120\r{ctrl_k}"
  expect pages_after([keep_two, each("", "{ctrl_p}{ctrl_k}n", "r130\r{ctrl_p}y"), escape, ctrl_q])
    == []
}

test "Ctrl-Q quits at the question, or after a no, and a y that follows prints nothing" {
  keep = each("", "p101a\r{ctrl_k}")
  question = each(ctrl_p, "{ctrl_p}n")
  expect pages_after(["{keep}e120\r", question, ctrl_q, "y", ctrl_c]) == []
}

test "with nothing kept, there's just the one draft" {
  pages = pages_after(["e120{ctrl_k}", escape, "p101a\r{ctrl_k}{ctrl_k}{ctrl_p}y"])
  expect pages == [draft_alone("P-101A")]
}

test "each page names the others, and warns once of an offered valve that one of them closes" {
  pages = pages_after(["p101b\r{ctrl_k}p101a\r{ctrl_k}e120\r{ctrl_p}y"])
  expect pages.map(page => lines_on_others(page)) == [
    ["Printed with: P-101A, E-120"],
    ["Printed with: P-101B, E-120"],
    ["Printed with: P-101B, P-101A", bypass_warning],
  ]
  expect pages[2].count("could be fed by opening V-122") == 2
}

test "an offered valve that no other page closes isn't warned of" {
  pages = pages_after(["p101a\r{ctrl_k}e120\r{ctrl_p}y"])
  expect pages.map(page => lines_on_others(page))
    == [["Printed with: E-120"], ["Printed with: P-101A"]]
}

test "a page's warnings are in the order of the other pages" {
  pages = pages_after(["v121\r{ctrl_k}p101b\r{ctrl_k}e120\r{ctrl_p}y"])
  expect pages.map(page => lines_on_others(page)) == [
    ["Printed with: P-101B, E-120"],
    ["Printed with: V-121, E-120"],
    ["Printed with: V-121, P-101B", "Don't open V-122 while V-121 is isolated.", bypass_warning],
  ]
}

test "an offered valve that's another page's own item isn't warned of" {
  pages = pages_after(["v122\r{ctrl_k}e120\r{ctrl_p}y"])
  expect lines_on_others(pages[1]) == ["Printed with: V-122"]
  expect tags_under(pages[1], "Could be opened").join(" ") == "V-122"
}

test "a page has the other jobs, then its own warning of a leak, then the positions and valves" {
  file = samples.feed_unit_file.replace(`"Cooler inlet"`, `"Cooler inlet, leak-tested"`)
  Fs.files["unit.plant"] = copy file.bytes
  pages = pages_after(["v104{ctrl_t}", escape, "p101a\r{ctrl_k}e120\r{ctrl_p}y"])
  due = [
    "Printed with: P-101A",
    "1 valve to close has a description that mentions a leak.",
    "Positions to confirm first (1)",
    "Valves to close (2)",
  ]
  expect pages[1].lines().filter(line => due.has(line)) == due
  expect not pages[0].contains("leak")
}
