// Finding an item in the search, and starting a search from an item's screen.
import extra/tui
import ../keyboard { ctrl_p, ctrl_q, delete, down, escape }
import ./desk { Desk, desk_for, ways_to_an_item }
import ./screen { listed, rows_of, selection }

test "typing narrows the list, and the arrows choose from it" {
  var desk = Desk()
  expect selection(desk.press("p101")) == "P-101A equipment Feed pump A"
  expect selection(desk.press(down)) == "P-101B equipment Feed pump B"
  expect not desk.press("").text().contains("Reactor")
}

test "a search that finds nothing says so, and Esc clears it" {
  var desk = Desk()
  expect desk.press("qq").text().contains("Nothing matches.") and not desk.session.has_quit()
  expect desk.press(escape).text().contains("Reactor")
}

test "Enter does nothing when nothing matches" {
  var desk = Desk()
  expect desk.press("zz\r").text().contains("Nothing matches.")
}

test "typing a pump's description and Enter opens that pump, and not its twin" {
  var desk = desk_for("""
    source S
    equipment P1 "Boiler feed pump A"
    equipment P2 "Boiler feed pump B"
    pipe S -> P1 -> P2
    """)
  expect desk.press("Boiler feed pump B\r").text().contains("P2 (Boiler feed pump B)")
}

test "a search that repeats the last one starts at its best match" {
  var desk = Desk()
  expect selection(desk.press("p{down}\rp")) == "P-101A equipment Feed pump A"
}

test "a slash starts a new search" {
  var desk = Desk()
  expect desk.press("p101a\r/e120\r").text().contains("E-120 (Feed cooler)")
}

test "on an item's screen, a space does nothing, and a slash starts an empty search" {
  var desk = Desk()
  before = desk.press(each(ways_to_an_item)).text()
  expect desk.press(" ").text() == before
  expect desk.press("/").text() == Desk().press("").text()
}

test "a word that's typed on an item's screen is searched for, and a mark stays" {
  var desk = Desk()
  rows = rows_of(desk.press("p101a\r\rsuction"))
  expect rows[0] == "Find: suction"
  expect rows[2..].map(row => Text(row.cut(' ').0)) == ["J-1", "V-101", "V-111"]

  _ = desk.press(escape)
  frame = desk.press("p101a\r")
  expect listed(frame, "LEAKING") == "V-101"
  expect listed(frame, "CLOSE") == "V-103 V-104 V-100 V-111 V-102"
}

test "a tag that's typed on an item's screen is opened by Enter, which marks nothing" {
  var desk = Desk()
  frame = desk.press("p101a\re120\r")
  expect frame.text().contains("E-120 (Feed cooler)") and listed(frame, "CLOSE") == "V-120 V-121"
  expect listed(desk.press("/p101a\r"), "CLOSE") == "V-101 V-103 V-104 V-102"
}

test "a word that's typed on an item's screen neither quits nor prints" {
  word = each("equipment", "py-101")
  var desk = Desk()
  expect rows_of(desk.press("{each("p101a", "r130")}\r{word}"))
    == ["Find: {word}", "Nothing matches."]
  expect desk.app.printing is :not_asked and not desk.session.has_quit()
}

// The event has to do just what it does after a slash, and leave the marks as they were.
fn expect_search(way: Str, event: tui.Event) {
  var desk = Desk(), after_slash = Desk()
  _ = desk.press(way)
  marked_leaks = copy desk.report().job.marked_leaks
  _ = after_slash.press("{way}/")
  desk.session.send_event(event)
  after_slash.session.send_event(event)

  expect rows_of(desk.press("")) == rows_of(after_slash.press(""))
  expect selection(desk.press("1")) == selection(after_slash.press("1"))
  expect desk.app.query == after_slash.app.query
  expect desk.app.printing is :not_asked and not desk.session.has_quit()
  _ = desk.press(escape)
  _ = desk.press("p101a\r")
  expect desk.app.report?.job.marked_leaks == marked_leaks
}

test "on an item's screen, every character but a space or a slash begins a search" {
  set_time_limit(120s)
  typed = each(List.filled_by(94, n => Char(u8('!' + n))) + ['Ö', 'ß', '弁'])
  if typed != '/' {
    expect_search(each(ways_to_an_item), :key(:char(typed), :plain))
  }
}

test "on an item's screen, any pasted text begins a search" (choices: List<u8>) {
  set_time_limit(120s)
  pieces = ["u", "q", "py", "e120", "/", " ", "\r", "\n", "\t", ctrl_p, ctrl_q, delete, "Ö"]
  text = choices.map(choice => pieces[choice % pieces.size]).join("")
  expect_search(ways_to_an_item[choices.size % ways_to_an_item.size], :paste(text))
}
