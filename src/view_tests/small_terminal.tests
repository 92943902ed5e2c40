// A terminal that has no room for the selected row.
import random
import extra/term_ui as ui
import extra/tui
import ../keyboard {
  ctrl_k, ctrl_p, ctrl_q, ctrl_t, delete, down, end, escape, home, page_down, page_up, up,
}
import ../samples { described_leaks_file, pick, random_valid_plant, tags_of }
import ./desk { Desk, desk_for, ways_to_an_item }
import ./screen { listed, one_warning, rows_of, says_too_small, selection }

test "each screen can be drawn at any size" (columns: u8, rows: u8) {
  var desk = Desk((Int(columns), Int(rows)))
  for keys in ["", "p101a\r", "/r130\r"] { _ = desk.press(keys) }
}

test "on a terminal with no room for a row, Enter doesn't mark a valve" {
  var desk = Desk((80, each(4, 8, 9)))
  was_told = says_too_small(desk.press("p101a\r{each("", "\r")}"))
  _ = desk.press("\r")
  expect selection(desk.resize((80, 24))).starts_with("CLOSE V-101 ")
  expect was_told
}

// Whether the highlighted row begins with a label, or a part of one, and the selected item's tag.
fn Desk.shows_selection(self, frame: tui.Frame) -> Bool {
  row = @app.selection() else panic("an item is open")
  ui.highlighted_text(frame).lines().first() is some(line)
    and line.words().has(@app.plant.items[row.item].tag)
}

// Either the selected row is on the screen, or it says why not, and Enter, Delete and Ctrl-T do
// nothing.
fn Desk.expect_no_blind_keys(edit self) {
  frame = @press("")
  expect @shows_selection(frame) != says_too_small(frame)
  if not says_too_small(frame) { return }

  before = copy @app
  for keys in ["\r", delete, ctrl_t] {
    expect says_too_small(@press(keys))
    expect @app.report?.job == before.report?.job and @app.cursor.row == before.cursor.row
    expect @app.switched == before.switched and @app.notice == before.notice
  }
}

test "at each size, an item's screen shows the selected row or says that it's too small" {
  set_time_limit(120s)
  var desk = Desk()
  _ = desk.press(each(ways_to_an_item))
  columns = each(12, 16, 20, 24, 30, 50, 80)
  for rows in 3..=24 {
    _ = desk.resize((columns, rows))
    desk.expect_no_blind_keys()
  }
}

test "after any keys and resizes, the selected row is shown or the terminal is called too small" (
  seed: u64,
) {
  set_time_limit(120s)
  var rng = random.new(seed)
  plant = random_valid_plant(edit rng)
  var desk = Desk((80, 24), plant)
  _ = desk.press("{pick(edit rng, plant.items).tag}\r")
  for _ in 0..10 {
    if rng.below(3) == 0 { _ = desk.resize((12 + rng.below(70), 3 + rng.below(16))) }
    _ = desk.press(pick(edit rng, ["\r", "\r", delete, ctrl_t, down, down, up, home, end]))
    desk.expect_no_blind_keys()
  }
}

test "enlarging the terminal brings the list back as it was, whatever was pressed" {
  wheel_down = "\x1b[<65;5;4M"
  var desk = Desk((80, 15))
  before = desk.press("p101a\r\r{down.repeat(3)}{up.repeat(3)}")
  expect selection(before).starts_with("LEAKING V-101") and listed(before, "CLOSE") == "V-102"

  expect says_too_small(desk.resize((80, each(2, 4, 9, 10))))
  _ = desk.press(each("\r", delete, up, down, home, end, page_up, page_down, wheel_down))
  after = desk.resize((80, 15))
  expect after.text() == before.text() and selection(after) == selection(before)
}

// The list widget may scroll at these sizes, so this is a list that needs no scrolling.
test "enlarging a terminal of one row, or a very narrow one, brings the list back as it was" {
  var desk = Desk((80, 30))
  before = desk.press("p101a\r\r")
  expect says_too_small(desk.resize(each((80, 1), (16, 30))))
  _ = desk.press(each("\r", delete, up, down, home, end, "\x1b[<65;5;12M", "\x1b[<0;5;12M"))
  after = desk.resize((80, 30))
  expect after.text() == before.text() and selection(after) == selection(before)
}

test "the arrows can leave a row that's hidden by its own long route" {
  var file = "source S\nvalve NEAR\nvalve FAR\noutlet H\nequipment VESSEL-0\n"
  for n in 1..10 {
    file.add("equipment VESSEL-{n}\npipe VESSEL-{n - 1} -> VESSEL-{n}\n")
  }

  file.add("pipe S -> NEAR -> VESSEL-0\npipe VESSEL-9 -> FAR -> H\n")
  var desk = desk_for(file, (80, 11))
  expect selection(desk.press("vessel-0\r")).starts_with("CLOSE NEAR")
  expect says_too_small(desk.press(down))
  desk.expect_no_blind_keys()
  expect selection(desk.press(each(up, down))).contains(" VESSEL-")
}

test "a screen that's too small still warns of described leaks, and says what a key did" {
  var desk = desk_for(described_leaks_file, (80, 4))
  frame = desk.press("p-1\r")
  expect says_too_small(frame) and frame.text().contains(one_warning)

  // The notice of the mark takes the last line that the list had.
  desk = Desk((80, 10))
  marked = desk.press("p101a\r\r")
  expect says_too_small(marked) and marked.text().contains("V-101 is marked as leaking")
}

test "the keys that don't act on the list still work on a screen that's too small" {
  var desk = Desk((80, 6))
  expect says_too_small(desk.press("p101a\r"))
  expect desk.press(escape).text().contains("Find: p101a")
  expect desk.press("\re120").text().contains("Find: e120")
  expect desk.press("\r{ctrl_p}").text().contains("Print the draft?")
  expect says_too_small(desk.press(escape))
  _ = desk.press(ctrl_q)
  expect desk.session.has_quit()
}

test "Ctrl-T switches nothing while an item's screen is too small, or at the question" {
  var desk = Desk((80, 4))
  expect says_too_small(desk.press("p101a\r{ctrl_t}{each("", ctrl_t, "{ctrl_t}{ctrl_t}")}"))
  frame = desk.resize((80, 24))
  expect selection(frame) == "CLOSE V-101 Pump A suction between J-1 and ST-101A"
  _ = desk.press("{ctrl_p}{ctrl_t}")
  expect desk.press(escape).text() == frame.text()
}

test "Ctrl-T switches nothing while the search has no room for a row" {
  var desk = Desk((80, 4))
  _ = desk.press("v101{ctrl_t}")
  expect rows_of(desk.resize((80, 24)))[2] == "V-101 valve Pump A suction"
  expect desk.app.notice.is_empty()
}

test "at each size, Ctrl-T in the search switches a valve just if its row is in view" {
  set_time_limit(120s)
  columns = each(6, 9, 10, 12, 16, 20, 24, 30, 50, 80)
  for rows in 1..=12 {
    var desk = Desk()
    _ = desk.press("v1{down.repeat(3)}")
    is_shown = selection(desk.resize((columns, rows))).words().has("V-103")
    _ = desk.press(ctrl_t)
    expect tags_of(desk.app.plant, desk.app.switched.keys()) == if is_shown { "V-103" } else { "" }
  }
}

test "Ctrl-K works on a screen that's too small, and says what it did" {
  var desk = Desk((80, 6))
  frame = desk.press("p101a\r{ctrl_k}")
  expect says_too_small(frame) and frame.text().contains("The draft for P-101A is kept")
  expect desk.press(ctrl_k).text().contains("taken back") and desk.kept() == ""
}

test "if what Ctrl-K says hides the row, the arrows leave the selection where it is" {
  var desk = Desk((80, 11))
  expect selection(desk.press("e120\r{down}")).starts_with("CLOSE V-121")
  expect says_too_small(desk.press("{ctrl_k}{down}"))
  expect selection(desk.resize((80, 24))).starts_with("CLOSE V-121")
}
