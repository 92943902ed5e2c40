// What an item's screen shows, and moving from one item to another.
import ../keyboard { ctrl_k, ctrl_t, down, end, escape }
import ../report { no_drain_warning }
import ./desk { Desk, desk_for }
import ./screen { help_of, listed, rows_of, rows_on_screen, selection }

test "opening a pump shows its valves, its drains and what else is lost" {
  var desk = Desk()
  expect rows_of(desk.press("p101a\r")) == [
    "Enclosed by 4 valves, with 2 drains inside. 1 item outside loses flow.",
    "Tag Description Note",
    "CLOSE V-101 Pump A suction between J-1 and ST-101A",
    "CLOSE V-103 Pump A warm-up bypass normally closed; between J-4",
    "and J-2",
    "CLOSE V-104 Sample take-off between J-2 and AN-104",
    "CLOSE V-102 Pump A discharge between J-3 and J-4",
    "DRAIN D-101 Pump A casing drain on P-101A",
    "DRAIN D-102 Pump A discharge drain on J-3",
    "INSIDE ST-101A Pump A strainer",
    "INSIDE NRV-101A Pump A check valve one-way; can trap pressure",
    "NO SUPPLY AN-104 Sample analyzer",
    "Route: P-101A ─ ST-101A ─ V-101",
  ]
}

test "with no boundary, the open path is shown" {
  var desk = Desk()
  expect rows_of(desk.press("r130\r")) == [
    "NO BOUNDARY. No sound valve closes the path below.",
    "Tag Description Note",
    "OPEN PATH PH-1 Product header an outlet, so it can flow back",
    "OPEN PATH NRV-130 Product check valve one-way, so it doesn't count",
    "OPEN PATH R-130 Reactor",
  ]
}

test "a sound valve that's inside is shown as a trap for pressure, and not as one to close" {
  file = """
    source S
    valve IN
    junction J
    equipment P
    valve RECYCLE
    pipe S -> IN -> J -> P -> RECYCLE -> J
    """
  var desk = desk_for(file, (80, 24))
  expect rows_on_screen(desk.press("p\r"))
    == ["CLOSE IN between S and J", "INSIDE RECYCLE can trap pressure if closed"]
}

test "a drain that's opened is listed as a drain, and Enter does nothing on its own row" {
  var desk = Desk()
  frame = desk.press("d120\r{down}{down}")
  expect listed(frame, "CLOSE") == "V-120 V-121"
  expect listed(frame, "DRAIN") == "D-120" and listed(frame, "INSIDE") == "E-120"
  expect selection(frame).starts_with("DRAIN D-120 ") and rows_of(frame).last() == "Route: D-120"

  after = desk.press("\r")
  expect after.text() == frame.text() and selection(after) == selection(frame)
}

test "an item in the list can be opened in turn, and Esc retraces the steps" {
  var desk = Desk()
  screen = desk.press("p101a\r{end}\r").text()
  expect screen.contains("AN-104 (Sample analyzer)") and screen.contains(no_drain_warning)
  expect selection(desk.press(escape)) == "NO SUPPLY AN-104 Sample analyzer"
  expect desk.press(escape).text().contains("Find: p101a")
}

test "the help line gives the keys that work" {
  var desk = Desk()
  expect help_of(desk.press("p101a\r"))
    == "enter mark leak  ctrl+t switch  ctrl+k keep  ctrl+p print  escape back  / find  ctrl+q quit"
  expect help_of(desk.press("\r"))
    == "delete unmark  ctrl+t switch  ctrl+k keep  ctrl+p print  escape back  / find  ctrl+q quit"
  expect help_of(desk.press(ctrl_k))
    == "delete unmark  ctrl+t switch  ctrl+k unkeep  ctrl+p print  escape back  / find  ctrl+q quit"
  expect not help_of(desk.press("r130\r")).contains("ctrl+k")
}

test "the route to the selected row is shown" {
  var desk = Desk()
  expect desk.press("p101a\r{down.repeat(3)}")
    .text()
    .contains("Route: P-101A ─ J-2 ─ NRV-101A ─ J-3 ─ V-102")
  expect desk.press(end).text().contains("Outside the boundary.")
}

test "a long route is shown by its ends" {
  var file = "source S\nvalve V\nequipment E0\npipe S -> V -> E0\n"
  for n in 1..20 { file.add("equipment E{n}\npipe E{n - 1} -> E{n}\n") }
  var desk = desk_for(file, (100, 24))
  expect rows_of(desk.press("e19\r")).last()
    == "Route: E19 ─ E18 ─ E17 ─ E16 ─ E15 ─ E14 ─ (9 more) ─ E4 ─ E3 ─ E2 ─ E1 ─ E0 ─ V"
}

test "a long description wraps, so that its last words aren't lost" {
  file = """
    source S
    valve V "Suction block valve, up on the north platform, behind the ladder"
    equipment P
    pipe S -> V -> P
    """
  var desk = desk_for(file, (80, 24))
  expect desk.press("p\r").text().contains("ladder")
}

test "a note can still be read on a narrow screen" {
  var desk = Desk((50, 24))
  expect desk.press("p101a\r{down}").text().contains("normally")
}

test "a row keeps its words whole at any width that has room beside its tag" {
  width = each(50..=130)
  tag = "V".repeat(each(1, min(width - 40, 40)))
  file = """
    source S
    valve {tag} closed "Suction block valve, up on the north platform, behind the ladder"
    equipment P
    pipe S -> {tag} -> P
    """
  var desk = desk_for(file, (width, 24))
  words = selection(desk.press("p\r")).words().map(word => Text(word))
  for word in ["CLOSE", tag[..], "Suction", "platform,", "ladder", "normally", "between", "P"] {
    expect words.has(word)
  }
}

test "a notice isn't carried from the search to an item's screen, or back" {
  var desk = Desk()
  expect not desk.press("p101a{ctrl_t}\r").text().contains("isolating valve")
  expect not desk.press("\r{escape}").text().contains("V-101")
}
