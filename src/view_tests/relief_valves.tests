// One-way valves that are recorded as closed.
import ../keyboard { ctrl_p, ctrl_t, down }
import ../samples { job_for, relief_file }
import ./desk { desk_for }
import ./screen { listed, rows_of, rows_on_screen, selection }

test "a closed one-way valve supplies nothing and isn't offered, but a plain one flows" {
  boundary: List<Text> = ["CLOSE V1 between S1 and P", "CLOSE V2 between P and J"]
  var desk = desk_for(relief_file)
  expect rows_on_screen(desk.press("p\r")) == boundary + ["NO SUPPLY C"]

  desk = desk_for(relief_file.replace("RV closed", "RV"))
  frame = desk.press("p\r")
  expect rows_on_screen(frame) == boundary and frame.text().contains("Nothing outside loses flow")
}

test "a relief valve is shown as normally closed, and Ctrl-T doesn't switch it" {
  var desk = desk_for(relief_file)
  frame = desk.press("rv{ctrl_t}")
  expect selection(frame) == "RV one-way (normally closed)" and desk.app.switched.is_empty()
  expect rows_of(frame).last() == "RV isn't an isolating valve."
}

test "a relief valve is no way out for a pump" {
  var desk = desk_for("""
    source S
    equipment P
    junction J
    valve V1
    equipment E
    valve V2
    outlet O
    one-way RV closed
    pipe S -> P -> J -> V1 -> E -> V2 -> O
    pipe J -> RV -> S
    """)
  frame = desk.press("e\r")
  expect listed(frame, "NO SUPPLY") == "O" and listed(frame, "NO WAY OUT") == "P"
}

test "a relief valve is no boundary, so a path through it is open" {
  var desk = desk_for("""
    source S
    valve V1
    equipment P
    valve V2
    outlet O1
    outlet O2
    one-way RV closed
    pipe S -> V1 -> P -> V2 -> O1
    pipe P -> RV -> O2
    """)
  frame = desk.press("p\r{ctrl_p}")
  expect listed(frame, "OPEN PATH") == "O2 RV P"
    and frame.text().contains("no draft can be printed")
  expect rows_on_screen(frame)[1] == "OPEN PATH RV normally closed; one-way, so it doesn't count"
}

test "a relief valve inside the section can trap pressure, and is neither switched nor marked" {
  var desk = desk_for("""
    source S
    valve V1
    equipment P
    valve V2
    valve V3
    outlet O1
    outlet O2
    one-way RV closed
    pipe S -> V1 -> P -> V2 -> O1
    pipe P -> RV -> V3 -> O2
    """)
  frame = desk.press("p\r{down.repeat(3)}")
  expect listed(frame, "CLOSE") == "V1 V2 V3" and listed(frame, "NO SUPPLY") == "O1"
  expect selection(frame) == "INSIDE RV normally closed; one-way; can trap pressure"
  expect rows_of(desk.press(ctrl_t)).last() == "RV isn't an isolating valve."

  _ = desk.press("\r")
  expect desk.report().job == job_for(desk.app.plant, "RV") and desk.app.switched.is_empty()
}
