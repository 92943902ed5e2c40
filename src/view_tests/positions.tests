// Switching valves with Ctrl-T, on an item's screen and in the search.
import ../keyboard { ctrl_p, ctrl_t, delete, down, end, escape, home }
import ../paper { ticked }
import ./desk { Desk, desk_for }
import ./screen { listed, rows_of, rows_on_screen, selection }

test "a valve that's closed today is still one to close, and the losses start from there" {
  var desk = Desk((100, 30))
  frame = desk.press("p101a\r{ctrl_t}")
  expect selection(frame) == "CLOSE V-101 Pump A suction closed today; between J-1 and ST-101A"
  expect rows_on_screen(frame).last() == "TODAY V-101 Pump A suction closed today"
  expect rows_of(frame)[..2] == [
    "Enclosed by 4 valves, with 2 drains inside. Nothing outside loses flow.",
    "Today's positions: 1 switched valve.",
  ]
  expect rows_of(frame).last() == "V-101 now counts as closed."

  both = desk.press("{down}{ctrl_t}")
  expect listed(both, "NO SUPPLY") == "AN-104"
    and listed(both, "CLOSE") == "V-101 V-103 V-104 V-102"
  expect rows_of(both)[1] == "Today's positions: 2 switched valves."
  expect rows_of(both).last() == "V-103 now counts as open."
  expect ticked(desk.draft()) == "V-101 V-103 V-101 V-103 V-104 V-102 D-101 D-102"
}

test "positions and leak marks never change each other" {
  var desk = Desk((100, 30))
  frame = desk.press("p101a\r{ctrl_t}\r")
  expect selection(frame) == "LEAKING V-101 Pump A suction closed today; marked as leaking"
  expect listed(frame, "CLOSE") == "V-103 V-104 V-100 V-111 V-102"

  on_today = desk.press(end)
  expect selection(on_today).starts_with("TODAY V-101")
  expect desk.press(delete).text() == on_today.text()
  expect selection(desk.press("{home}{down.repeat(5)}{delete}"))
    == "CLOSE V-101 Pump A suction closed today; between J-1 and ST-101A"
  expect selection(desk.press("\r{ctrl_t}")) == "LEAKING V-101 Pump A suction marked as leaking"
}

test "Enter does nothing on a TODAY row, and Ctrl-T puts its valve back" {
  var desk = Desk((100, 30))
  before = desk.press("p101a\r{down}")
  frame = desk.press("{ctrl_t}{end}")
  expect selection(frame).starts_with("TODAY V-103") and desk.press("\r").text() == frame.text()

  after = desk.press(ctrl_t)
  expect rows_of(after) == rows_of(before) + ["V-103 now counts as closed."]
  expect selection(after) == selection(before)
}

test "a position holds for other items, and the top row is selected once the valve has no row" {
  var desk = Desk((100, 30))
  expect selection(desk.press("e120\r{ctrl_t}/p101a\r{end}"))
    == "TODAY V-120 Cooler inlet closed today"
  frame = desk.press(ctrl_t)
  expect selection(frame).starts_with("CLOSE V-101") and listed(frame, "TODAY") == ""
}

test "on a drain or a one-way valve, Ctrl-T only says that it isn't an isolating valve" {
  (steps, tag) = each((6, "D-111"), (8, "NRV-101B"))
  var desk = Desk((100, 30))
  before = desk.press("p101b\r{down.repeat(steps)}")
  after = desk.press(ctrl_t)
  expect rows_of(after) == rows_of(before) + ["{tag} isn't an isolating valve."]
  expect selection(after) == selection(before)
}

test "with no boundary, the summary still counts the switched valves" {
  var desk = Desk()
  _ = desk.press("v130{ctrl_t}{escape}")
  frame = desk.press("r130\r{ctrl_p}")
  expect listed(frame, "OPEN PATH") == "PH-1 NRV-130 R-130" and rows_on_screen(frame).size == 3
  expect rows_of(frame)[1] == "Today's positions: 1 switched valve."
  expect frame.text().contains("no draft can be printed")
}

test "a valve that's switched in the search is switched for the next item" {
  var desk = Desk((100, 30))
  found = desk.press("v111{ctrl_t}")
  expect selection(found) == "V-111 valve (closed today) Pump B suction"
  expect rows_of(found)[0] == "Find: v111"
    and rows_of(found).last() == "V-111 now counts as closed."

  _ = desk.press(escape)
  frame = desk.press("p101a\r")
  expect listed(frame, "CLOSE") == "V-101 V-103 V-104 V-102"
  expect listed(frame, "NO SUPPLY") == "AN-104 E-120 R-130 PH-1"
  expect listed(frame, "TODAY") == "V-111"
  for absent in ["101B", "could be fed", "COULD OPEN"] { expect not frame.text().contains(absent) }
}

test "the search shows a valve that's normally closed, and keeps it selected as it's switched" {
  var desk = Desk()
  recorded = "V-122 valve (normally closed) Cooler bypass"
  expect selection(desk.press("v12{down}{down}")) == recorded
  expect selection(desk.press(ctrl_t)) == "V-122 valve (normally closed; open today) Cooler bypass"
  expect selection(desk.press(ctrl_t)) == recorded
}

test "in the search, Ctrl-T switches no other kind of item, and needs a match" {
  var desk = Desk()
  expect rows_of(desk.press("d111{ctrl_t}")).last() == "D-111 isn't an isolating valve."
  expect rows_of(desk.press("z{ctrl_t}")) == ["Find: d111z", "Nothing matches."]
  expect desk.app.switched.is_empty()
}

test "what's behind a closed valve loses its supply only if that valve is open today" {
  file = """
    source S
    valve V1
    equipment P
    valve V2
    valve V3 closed
    consumer C
    pipe S -> V1 -> P -> V2 -> V3 -> C
    """
  expect rows_of(desk_for(file).press("p\r"))[0].ends_with("Nothing outside loses flow.")

  var desk = desk_for(file)
  _ = desk.press("v3{ctrl_t}{escape}")
  expect rows_on_screen(desk.press("p\r"))[2..]
    == ["NO SUPPLY C", "TODAY V3 normally closed; open today"]
}
