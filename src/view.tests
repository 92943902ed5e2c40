import random
import ./keyboard {
  ctrl_k, ctrl_p, ctrl_q, ctrl_t, delete, down, end, escape, home, page_down, page_up, up,
}
import ./samples { described_leaks_file, pick, random_valid_plant, tags_of }
import ./view_tests/desk { Desk, desk_for, rows_due, ways_to_an_item }
import ./view_tests/screen {
  RowStart, listed, one_warning, rows_of, says_too_small, selection, start_of, starts_on_screen,
}

test "each screen can be drawn at any size" (columns: u8, rows: u8) {
  var desk = Desk((Int(columns), Int(rows)))
  for keys in ["", "p101a\r", "/r130\r"] { _ = desk.press(keys) }
}

test "on a short screen, the arrows reach every row" {
  var desk = Desk((110, 12))
  var seen: List<Text> = [selection(desk.press("p101a\r\r{home}"))]
  report = desk.report()
  for _ in 1..report.rows.size { seen.push(selection(desk.press(down))) }
  expect seen.size == 16 and seen == rows_due(desk.app.plant, report)
}

test "on a terminal with no room for a row, Enter doesn't mark a valve" {
  var desk = Desk((80, each(4, 8, 9)))
  was_told = says_too_small(desk.press("p101a\r{each("", "\r")}"))
  _ = desk.press("\r")
  expect selection(desk.resize((80, 24))).starts_with("CLOSE V-101 ")
  expect was_told
}

// Whether the highlighted row begins with a label, or a part of one, and the selected item's tag.
fn Desk.shows_selection(self, frame: tui.Frame) -> Bool {
  row = @app.selection() else panic("an item is open")
  ui.highlighted_text(frame).lines().first() is some(line)
    and line.words().has(@app.plant.items[row.item].tag)
}

// Either the selected row is on the screen, or it says why not, and Enter, Delete and Ctrl-T do
// nothing.
fn Desk.expect_no_blind_keys(edit self) {
  frame = @press("")
  expect @shows_selection(frame) != says_too_small(frame)
  if not says_too_small(frame) { return }

  before = copy @app
  for keys in ["\r", delete, ctrl_t] {
    expect says_too_small(@press(keys))
    expect @app.report?.job == before.report?.job and @app.selected_row == before.selected_row
    expect @app.switched == before.switched and @app.notice == before.notice
  }
}

test "at each size, an item's screen shows the selected row or says that it's too small" {
  set_time_limit(120s)
  var desk = Desk()
  _ = desk.press(each(ways_to_an_item))
  columns = each(12, 16, 20, 24, 30, 50, 80)
  for rows in 3..=24 {
    _ = desk.resize((columns, rows))
    desk.expect_no_blind_keys()
  }
}

test "after any keys and resizes, the selected row is shown or the terminal is called too small" (
  seed: u64,
) {
  set_time_limit(120s)
  var rng = random.new(seed)
  plant = random_valid_plant(edit rng)
  var desk = Desk((80, 24), plant)
  _ = desk.press("{pick(edit rng, plant.items).tag}\r")
  for _ in 0..10 {
    if rng.below(3) == 0 { _ = desk.resize((12 + rng.below(70), 3 + rng.below(16))) }
    _ = desk.press(pick(edit rng, ["\r", "\r", delete, ctrl_t, down, down, up, home, end]))
    desk.expect_no_blind_keys()
  }
}

test "enlarging the terminal brings the list back as it was, whatever was pressed" {
  wheel_down = "\x1b[<65;5;4M"
  var desk = Desk((80, 15))
  before = desk.press("p101a\r\r{down.repeat(3)}{up.repeat(3)}")
  expect selection(before).starts_with("LEAKING V-101") and listed(before, "CLOSE") == "V-102"

  expect says_too_small(desk.resize((80, each(2, 4, 9, 10))))
  _ = desk.press(each("\r", delete, up, down, home, end, page_up, page_down, wheel_down))
  after = desk.resize((80, 15))
  expect after.text() == before.text() and selection(after) == selection(before)
}

// The list widget may scroll at these sizes, so this is a list that needs no scrolling.
test "enlarging a terminal of one row, or a very narrow one, brings the list back as it was" {
  var desk = Desk((80, 30))
  before = desk.press("p101a\r\r")
  expect says_too_small(desk.resize(each((80, 1), (16, 30))))
  _ = desk.press(each("\r", delete, up, down, home, end, "\x1b[<65;5;12M", "\x1b[<0;5;12M"))
  after = desk.resize((80, 30))
  expect after.text() == before.text() and selection(after) == selection(before)
}

test "the arrows can leave a row that's hidden by its own long route" {
  var file = "source S\nvalve NEAR\nvalve FAR\noutlet H\nequipment VESSEL-0\n"
  for n in 1..10 {
    file.add("equipment VESSEL-{n}\npipe VESSEL-{n - 1} -> VESSEL-{n}\n")
  }

  file.add("pipe S -> NEAR -> VESSEL-0\npipe VESSEL-9 -> FAR -> H\n")
  var desk = desk_for(file, (80, 11))
  expect selection(desk.press("vessel-0\r")).starts_with("CLOSE NEAR")
  expect says_too_small(desk.press(down))
  desk.expect_no_blind_keys()
  expect selection(desk.press(each(up, down))).contains(" VESSEL-")
}

test "a screen that's too small still warns of described leaks, and says what a key did" {
  var desk = desk_for(described_leaks_file, (80, 4))
  frame = desk.press("p-1\r")
  expect says_too_small(frame) and frame.text().contains(one_warning)

  // The notice of the mark takes the last line that the list had.
  desk = Desk((80, 10))
  marked = desk.press("p101a\r\r")
  expect says_too_small(marked) and marked.text().contains("V-101 is marked as leaking")
}

test "the keys that don't act on the list still work on a screen that's too small" {
  var desk = Desk((80, 6))
  expect says_too_small(desk.press("p101a\r"))
  expect desk.press(escape).text().contains("Find: p101a")
  expect desk.press("\re120").text().contains("Find: e120")
  expect desk.press("\r{ctrl_p}").text().contains("Print the draft?")
  expect says_too_small(desk.press(escape))
  _ = desk.press(ctrl_q)
  expect desk.session.has_quit()
}

test "Ctrl-T switches nothing while an item's screen is too small, or at the question" {
  var desk = Desk((80, 4))
  expect says_too_small(desk.press("p101a\r{ctrl_t}{each("", ctrl_t, "{ctrl_t}{ctrl_t}")}"))
  frame = desk.resize((80, 24))
  expect selection(frame) == "CLOSE V-101 Pump A suction between J-1 and ST-101A"
  _ = desk.press("{ctrl_p}{ctrl_t}")
  expect desk.press(escape).text() == frame.text()
}

test "Ctrl-T switches nothing while the search has no room for a row" {
  var desk = Desk((80, 4))
  _ = desk.press("v101{ctrl_t}")
  expect rows_of(desk.resize((80, 24)))[2] == "V-101 valve Pump A suction"
  expect desk.app.notice.is_empty()
}

test "at each size, Ctrl-T in the search switches a valve just if its row is in view" {
  set_time_limit(120s)
  columns = each(6, 9, 10, 12, 16, 20, 24, 30, 50, 80)
  for rows in 1..=12 {
    var desk = Desk()
    _ = desk.press("v1{down.repeat(3)}")
    is_shown = selection(desk.resize((columns, rows))).words().has("V-103")
    _ = desk.press(ctrl_t)
    expect tags_of(desk.app.plant, desk.app.switched.keys()) == if is_shown { "V-103" } else { "" }
  }
}

test "Ctrl-K works on a screen that's too small, and says what it did" {
  var desk = Desk((80, 6))
  frame = desk.press("p101a\r{ctrl_k}")
  expect says_too_small(frame) and frame.text().contains("The draft for P-101A is kept")
  expect desk.press(ctrl_k).text().contains("taken back") and desk.kept() == ""
}

test "if what Ctrl-K says hides the row, the arrows leave the selection where it is" {
  var desk = Desk((80, 11))
  expect selection(desk.press("e120\r{down}")).starts_with("CLOSE V-121")
  expect says_too_small(desk.press("{ctrl_k}{down}"))
  expect selection(desk.resize((80, 24))).starts_with("CLOSE V-121")
}

// Presses the key until the screen stops changing, and returns each screen, from the present one.
fn Desk.screens_by(edit self, key: Str) -> List<tui.Frame> {
  var screens: List<tui.Frame> = [@press("")]
  loop {
    before = (screens[screens.size - 1].text(), @app.selected_row, @app.selected_match)
    next = @press(key)
    if (next.text(), @app.selected_row, @app.selected_match) == before { return screens }
    screens.push(next)
  }
}

// The labels and tags of the open item's rows that are on none of these screens.
fn Desk.rows_missed(self, screens: [tui.Frame]) -> List<RowStart> {
  seen = screens.flat_map(frame => starts_on_screen(frame))
  due = rows_due(@app.plant, @report()).map(row => start_of(row) else panic("it's a row"))
  due.filter(row => not seen.has(row))
}

test "paging either way shows every valve and consumer, where only some rows wrap" {
  var file = "source S\nvalve M\nequipment H\npipe S -> M -> H\n"
  for n in 1..=30 {
    description = if n >= 13 { `"Branch isolation valve on the north rack"` } else { "" }
    file.add("valve V-{n} {description}\nconsumer C-{n}\npipe H -> V-{n} -> C-{n}\n")
  }

  var desk = desk_for(file, (80, 24))
  expect rows_of(desk.press("h\r"))[0].starts_with("Enclosed by 31 valves")
  for key in [page_down, page_up] {
    screens = desk.screens_by(key)
    expect desk.rows_missed(screens) == [] and screens.size <= 8
  }
}

test "Page Up from the end shows every drain of the sample" {
  var desk = Desk((80, 20))
  expect desk.press("p101a\r{down}\r{end}").text().contains("V-103 is marked")
  screens = desk.screens_by(page_up)
  expect desk.rows_missed(screens) == []
  expect screens.any(frame => listed(frame, "DRAIN").contains("D-111"))
}

// A header whose branches have rows of many heights. Further along it the routes take more lines,
// and some tags are longer, so the list's room and its columns both change as it's scrolled.
fn random_header_file(edit rng: random.Rng) -> Text {
  var file = "source S\nvalve M\nequipment H0\npipe S -> M -> H0\n", header = "H0", words = 0
  for n in 1..=5 + rng.below(25) {
    if rng.below(4) == 0 { words = pick(edit rng, [0, 0, 1, 7, 12]) }
    if rng.below(3) == 0 {
      file.add("junction HEADER-{n}\npipe {header} -> HEADER-{n}\n")
      header = "HEADER-{n}"
    }

    valve = "{pick(edit rng, ["V", "V", "V", "V", "BRANCH-V"])}{n}"
    file.add("valve {valve} \"{"rack ".repeat(words)}\"\n")
    file.add("consumer C{n} \"{"bay ".repeat(pick(edit rng, [0, words]))}\"\n")
    file.add("pipe {header} -> {valve} -> C{n}\n")
  }

  file
}

// A row's words, in an order that doesn't depend on where its columns wrap.
fn sorted_words(row: Str) -> Text { row.words().list().sorted().join(" ") }

// The positions in the open item's list of the rows that are on this screen with all of their
// words.
fn Desk.whole_rows(self, frame: tui.Frame) -> List<Int> {
  screen = frame.text()
  list = screen.cut_text("Note").1 else panic("the list is on show")
  var shown: List<Text> = [""]  // The list may begin part of the way through a row.
  for line in list.cut_text("│ ──").0.lines()[1..] {
    words = line.replace("│", "").replace("┃", "")
    is_first_line = Role.all.any(role => words.starts_with(" {role.label} "))
    if is_first_line { shown.push(words) } else { shown[shown.size - 1].add(words) }
  }

  due = rows_due(@app.plant, @report()).map(row => sorted_words(row))
  shown.filter_map(row => due.find(sorted_words(row)))
}

test "paging to either end shows the whole of every row on the way, however they wrap" (seed: u64) {
  set_time_limit(120s)
  var rng = random.new(seed)
  var desk = desk_for(random_header_file(edit rng), (70 + rng.below(40), 19 + rng.below(12)))
  _ = desk.press("h0\r{pick(edit rng, ["", down.repeat(9), end, "{end}{up.repeat(9)}"])}")
  count = desk.report().rows.size
  for key in pick(edit rng, [[page_down, page_up], [page_up, page_down]]) {
    start = desk.app.selected_row
    screens = desk.screens_by(key).map(frame => desk.whole_rows(frame))
    seen = screens.flat_map(rows => rows)
    (low, high) = if key == page_down { (start, count - 1) } else { (0, start) }
    for at in low..=high { expect seen.has(at) }
    expect desk.app.selected_row == if key == page_down { high } else { low }

    // Pages may overlap, but before the last two, not so much that rows are seen twice on average.
    repeated = screens[..max(screens.size - 2, 0)].flat_map(rows => rows)
    expect repeated.size <= 2 * Set.of(repeated).size
  }
}

// Here a row can be taller than the list, or be hidden by its own route.
test "on a small screen, paging shows every row that the arrows can" (seed: u64) {
  set_time_limit(120s)
  var rng = random.new(seed)
  var desk = desk_for(random_header_file(edit rng), (44 + rng.below(40), 11 + rng.below(8)))
  _ = desk.press("h0\r")
  if says_too_small(desk.press("")) { return }

  out_of_reach = desk.rows_missed(desk.screens_by(down))
  for key in [page_up, page_down] {
    for row in desk.rows_missed(desk.screens_by(key)) { expect out_of_reach.has(row) }
  }
}

test "paging is the same if its keys come all at once, and does nothing at the question" {
  keys = each([page_down, page_down, page_down], [end, page_up, page_up], [page_down, up, page_up])
  var slow = Desk((80, 16)), quick = Desk((80, 16))
  _ = slow.press("p101a\r{down}\r{home}")
  for key in keys { _ = slow.press(key) }
  _ = quick.press("p101a\r{down}\r{home}{keys.join("")}{ctrl_p}{each(page_down, page_up)}")
  expect quick.press(escape).text() == slow.press("").text()
  expect quick.app.selected_row == slow.app.selected_row
}

test "paging through the search shows every match" {
  var desk = Desk((each(50, 80), each(7, 8, 12, 24)))
  for key in [page_down, page_up] {
    rows = desk.screens_by(key).flat_map(frame => rows_of(frame))
    for item in desk.app.plant.items { expect rows.any(row => row.starts_with("{item.tag} ")) }
  }
}
