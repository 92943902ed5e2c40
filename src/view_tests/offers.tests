// The valves that are offered to keep a supply.
import ../keyboard { ctrl_t, delete, end }
import ../paper { rows_in_draft, ticked }
import ../samples { spare_pump_file }
import ./desk { Desk, desk_for }
import ./screen { listed, rows_of, rows_on_screen, selection }

test "the cooler's bypass is offered to what would lose its supply, and Enter doesn't mark it" {
  var desk = Desk((100, 30))
  frame = desk.press("e120\r{end}")
  expect rows_of(frame)[0]
    == "Enclosed by 2 valves, with 1 drain inside. 4 items outside lose flow."
  expect rows_on_screen(frame) == [
    "CLOSE V-120 Cooler inlet between J-4 and E-120",
    "CLOSE V-121 Cooler outlet between E-120 and J-5",
    "DRAIN D-120 Cooler drain on E-120",
    "NO SUPPLY R-130 Reactor could be fed by opening V-122",
    "NO SUPPLY PH-1 Product header could be fed by opening V-122",
    "NO WAY OUT ST-101B Pump B strainer",
    "NO WAY OUT P-101B Feed pump B",
    "COULD OPEN V-122 Cooler bypass normally closed",
  ]
  expect selection(frame).starts_with("COULD OPEN") and desk.press("\r").text() == frame.text()

  page = desk.draft()
  expect rows_in_draft(page) == rows_on_screen(frame) and ticked(page) == "V-120 V-121 D-120"
  expect page.contains("Could be opened to keep a supply (1)\n") and not page.contains("Positions")
}

test "switching the offered valve keeps the supply, and switching it back brings the offer back" {
  var desk = Desk((100, 30))
  before = desk.press("e120\r{end}")
  frame = desk.press(ctrl_t)
  expect listed(frame, "CLOSE") == "V-120 V-121" and listed(frame, "COULD OPEN") == ""
  expect rows_of(frame)[..2] == [
    "Enclosed by 2 valves, with 1 drain inside. Nothing outside loses flow.",
    "Today's positions: 1 switched valve.",
  ]
  expect selection(frame) == "TODAY V-122 Cooler bypass normally closed; open today"
  expect desk.draft().contains("Positions to confirm first (1)\n  [ ]  V-122")
  expect ticked(desk.draft()) == "V-122 V-120 V-121 D-120" and not desk.draft().contains("Could")

  after = desk.press(ctrl_t)
  expect rows_of(after) == rows_of(before) + ["V-122 now counts as closed."]
  expect selection(after) == selection(before)
}

test "Delete on a COULD OPEN row leaves its valve's mark on" {
  var desk = desk_for(spare_pump_file)
  frame = desk.press("p-b\r\r/p-a\r{end}")
  expect selection(frame) == "COULD OPEN B-1 normally closed; marked as leaking"
  expect desk.press(delete).text() == frame.text()
}

test "valves on the boundary aren't offered" {
  var desk = Desk((100, 30))
  frame = desk.press("p101b\r")
  expect listed(frame, "NO SUPPLY") == "E-120 R-130 PH-1"
  expect not frame.text().contains("could be fed") and listed(frame, "COULD OPEN") == ""
}

test "an offer has its valves in the order of flow, and their rows are in the file's order" {
  var desk = desk_for(spare_pump_file)
  expect rows_on_screen(desk.press("p-a\r")) == [
    "CLOSE A-1 between TK and P-A",
    "CLOSE A-2 between P-A and BURNER",
    "NO SUPPLY BURNER could be fed by opening B-1, B-2",
    "COULD OPEN B-2 normally closed",
    "COULD OPEN B-1 normally closed",
  ]
  expect rows_on_screen(desk.press("{end}{ctrl_t}"))[2..] == [
    "NO SUPPLY BURNER could be fed by opening B-2",
    "COULD OPEN B-2 normally closed",
    "TODAY B-1 normally closed; open today",
  ]
}
