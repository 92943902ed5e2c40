// Marking a valve as leaking, and the warning of a description that mentions a leak.
import ../keyboard { delete, down, end, escape, home }
import ../paper { rows_in_draft }
import ../samples { described_leaks_file }
import ./desk { Desk, desk_for }
import ./screen { listed, one_warning, rows_of, rows_on_screen, selection }

test "opening a valve marks it as leaking and pushes the boundary outward, until Delete" {
  var desk = Desk((80, 30))
  before = rows_of(desk.press("p101a\r"))
  frame = desk.press("\r")
  expect listed(frame, "CLOSE") == "V-103 V-104 V-100 V-111 V-102"
  expect selection(frame) == "LEAKING V-101 Pump A suction marked as leaking"

  // A second Enter changes nothing.
  expect desk.press("\r").text() == frame.text()
  expect rows_of(desk.press(delete)) == before + ["V-101 is no longer marked as leaking."]
}

test "a leak can take away the boundary, and be unmarked from the open path" {
  var desk = Desk()
  frame = desk.press("p101a\r\r{home}{down}{down}\r")
  expect frame.text().contains("NO BOUNDARY")
  expect listed(frame, "OPEN PATH") == "TK-100 V-100 J-1 V-101 ST-101A P-101A"
  expect listed(desk.press(delete), "CLOSE") == "V-103 V-104 V-100 V-111 V-102"
}

test "a mark holds for other equipment too" {
  var desk = Desk()
  frame = desk.press("an104\r\r/p101a\r")
  expect listed(frame, "CLOSE") == "V-101 V-103 V-102" and listed(frame, "LEAKING") == "V-104"
}

test "going back to an item shows a mark that was made since, with the row that was opened" {
  var desk = Desk()
  expect desk.press("p101a\r{end}\r\r").text().contains("V-104 is marked as leaking")
  frame = desk.press(escape)
  expect listed(frame, "CLOSE") == "V-101 V-103 V-102"
  expect rows_of(frame)[0].ends_with("Nothing outside loses flow.")
  expect selection(frame) == "INSIDE AN-104 Sample analyzer"
}

test "a leak in the plant file can't be unmarked" {
  var desk = Desk()
  frame = desk.press("p101b\r{down.repeat(5)}")
  expect selection(frame).starts_with("LEAKING V-112")
  expect desk.press("{delete}\r{delete}").text() == frame.text()
}

test "a valve to close that's described as leaking is warned of, and still counts" {
  var desk = desk_for(described_leaks_file)
  frame = desk.press("p-1\r")
  expect rows_on_screen(frame) == [
    "CLOSE V-1 Suction, passing between S and P-1",
    "CLOSE V-2 Discharge, leaking description mentions a leak; between P-1 and V-3",
    "DRAIN D-1 Leak-off drain on P-1",
    "NO SUPPLY H",
  ]
  expect rows_of(frame)[1] == one_warning
  expect rows_in_draft(desk.draft()) == rows_on_screen(frame)
  expect desk.draft().contains("\n\n{one_warning}\n\nValves to close (2)\n")
}

test "once a valve that's described as leaking is marked, the warning is for the one beyond it" {
  var desk = desk_for(described_leaks_file)
  frame = desk.press("p-1\r{down}\r")
  expect rows_on_screen(frame) == [
    "CLOSE V-1 Suction, passing between S and P-1",
    "CLOSE V-3 Header block, LEAK-tested description mentions a leak; between V-2 and H",
    "LEAKING V-2 Discharge, leaking marked as leaking",
    "DRAIN D-1 Leak-off drain on P-1",
    "NO SUPPLY H",
  ]
  expect rows_of(frame)[1] == one_warning and desk.draft().contains(one_warning)
}

test "the warning of a leak comes first in the note of a valve that's normally closed" {
  file = described_leaks_file.replace(`"Suction, passing"`, `closed "Suction, was leaking"`)
  var desk = desk_for(file)
  frame = desk.press("p-1\r")
  expect rows_on_screen(frame)[0]
    == "CLOSE V-1 Suction, was leaking description mentions a leak; normally closed; between S and P-1"

  warning = "2 valves to close have descriptions that mention a leak."
  expect rows_of(frame)[1] == warning and desk.draft().contains(warning)
}

test "the warning of a leak stays in view when its valve has scrolled off the screen" {
  var desk = desk_for(described_leaks_file, (80, 11))
  frame = desk.press("p-1\r{end}")
  expect listed(frame, "CLOSE") == "" and rows_of(frame)[1] == one_warning
}
