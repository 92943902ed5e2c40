// Reaching every row of a list that's longer than the screen.
import random
import extra/tui
import ../keyboard { ctrl_p, down, end, escape, home, page_down, page_up, up }
import ../report { Role }
import ../samples { pick }
import ./desk { Desk, desk_for, rows_due }
import ./screen { RowStart, listed, rows_of, says_too_small, selection, start_of, starts_on_screen }

test "on a short screen, the arrows reach every row" {
  var desk = Desk((110, 12))
  var seen: List<Text> = [selection(desk.press("p101a\r\r{home}"))]
  report = desk.report()
  for _ in 1..report.rows.size { seen.push(selection(desk.press(down))) }
  expect seen.size == 16 and seen == rows_due(desk.app.plant, report)
}

// Presses the key until the screen stops changing, and returns each screen, from the present one.
fn Desk.screens_by(edit self, key: Str) -> List<tui.Frame> {
  var screens: List<tui.Frame> = [@press("")]
  loop {
    before = (screens[screens.size - 1].text(), @app.cursor.row, @app.selected_match)
    next = @press(key)
    if (next.text(), @app.cursor.row, @app.selected_match) == before { return screens }
    screens.push(next)
  }
}

// The labels and tags of the open item's rows that are on none of these screens.
fn Desk.rows_missed(self, screens: [tui.Frame]) -> List<RowStart> {
  seen = screens.flat_map(frame => starts_on_screen(frame))
  due = rows_due(@app.plant, @report()).map(row => start_of(row) else panic("it's a row"))
  due.filter(row => not seen.has(row))
}

test "Page Down selects the last row in view, and Page Up selects the first" {
  var desk = Desk((100, 16))
  _ = desk.press("p101a\r")
  expect selection(desk.press(page_down)).starts_with("INSIDE NRV-101A ")
  last = desk.press(page_down)
  expect selection(last).starts_with("NO SUPPLY AN-104 ")

  again = desk.press(page_down)
  expect again.text() == last.text() and selection(again) == selection(last)
  expect selection(desk.press(page_up)).starts_with("CLOSE V-103 ")
}

test "paging either way shows every valve and consumer, where only some rows wrap" {
  var file = "source S\nvalve M\nequipment H\npipe S -> M -> H\n"
  for n in 1..=30 {
    description = if n >= 13 { `"Branch isolation valve on the north rack"` } else { "" }
    file.add("valve V-{n} {description}\nconsumer C-{n}\npipe H -> V-{n} -> C-{n}\n")
  }

  var desk = desk_for(file, (80, 24))
  expect rows_of(desk.press("h\r"))[0].starts_with("Enclosed by 31 valves")
  for key in [page_down, page_up] {
    screens = desk.screens_by(key)
    expect desk.rows_missed(screens) == [] and screens.size <= 8
  }
}

test "Page Up from the end shows every drain of the sample" {
  var desk = Desk((80, 20))
  expect desk.press("p101a\r{down}\r{end}").text().contains("V-103 is marked")
  screens = desk.screens_by(page_up)
  expect desk.rows_missed(screens) == []
  expect screens.any(frame => listed(frame, "DRAIN").contains("D-111"))
}

// A header whose branches have rows of many heights. Further along it the routes take more lines,
// and some tags are longer, so the list's room and its columns both change as it's scrolled.
fn random_header_file(edit rng: random.Rng) -> Text {
  var file = "source S\nvalve M\nequipment H0\npipe S -> M -> H0\n", header = "H0", words = 0
  for n in 1..=5 + rng.below(25) {
    if rng.below(4) == 0 { words = pick(edit rng, [0, 0, 1, 7, 12]) }
    if rng.below(3) == 0 {
      file.add("junction HEADER-{n}\npipe {header} -> HEADER-{n}\n")
      header = "HEADER-{n}"
    }

    valve = "{pick(edit rng, ["V", "V", "V", "V", "BRANCH-V"])}{n}"
    file.add("valve {valve} \"{"rack ".repeat(words)}\"\n")
    file.add("consumer C{n} \"{"bay ".repeat(pick(edit rng, [0, words]))}\"\n")
    file.add("pipe {header} -> {valve} -> C{n}\n")
  }

  file
}

// A row's words, in an order that doesn't depend on where its columns wrap.
fn sorted_words(row: Str) -> Text { row.words().list().sorted().join(" ") }

// The positions in the open item's list of the rows that are on this screen with all of their
// words.
fn Desk.whole_rows(self, frame: tui.Frame) -> List<Int> {
  screen = frame.text()
  list = screen.cut_text("Note").1 else panic("the list is on show")
  var shown: List<Text> = [""]  // The list may begin part of the way through a row.
  for line in list.cut_text("│ ──").0.lines()[1..] {
    words = line.replace("│", "").replace("┃", "")
    is_first_line = Role.all.any(role => words.starts_with(" {role.label} "))
    if is_first_line { shown.push(words) } else { shown[shown.size - 1].add(words) }
  }

  due = rows_due(@app.plant, @report()).map(row => sorted_words(row))
  shown.filter_map(row => due.find(sorted_words(row)))
}

test "paging to either end shows the whole of every row on the way, however they wrap" (seed: u64) {
  set_time_limit(120s)
  var rng = random.new(seed)
  var desk = desk_for(random_header_file(edit rng), (70 + rng.below(40), 19 + rng.below(12)))
  _ = desk.press("h0\r{pick(edit rng, ["", down.repeat(9), end, "{end}{up.repeat(9)}"])}")
  count = desk.report().rows.size
  for key in pick(edit rng, [[page_down, page_up], [page_up, page_down]]) {
    start = desk.app.cursor.row
    screens = desk.screens_by(key).map(frame => desk.whole_rows(frame))
    seen = screens.flat_map(rows => rows)
    (low, high) = if key == page_down { (start, count - 1) } else { (0, start) }
    for at in low..=high { expect seen.has(at) }
    expect desk.app.cursor.row == if key == page_down { high } else { low }

    // Pages may overlap, but before the last two, not so much that rows are seen twice on average.
    repeated = screens[..max(screens.size - 2, 0)].flat_map(rows => rows)
    expect repeated.size <= 2 * Set.of(repeated).size
  }
}

// Here a row can be taller than the list, or be hidden by its own route.
test "on a small screen, paging shows every row that the arrows can" (seed: u64) {
  set_time_limit(120s)
  var rng = random.new(seed)
  var desk = desk_for(random_header_file(edit rng), (44 + rng.below(40), 11 + rng.below(8)))
  _ = desk.press("h0\r")
  if says_too_small(desk.press("")) { return }

  out_of_reach = desk.rows_missed(desk.screens_by(down))
  for key in [page_up, page_down] {
    for row in desk.rows_missed(desk.screens_by(key)) { expect out_of_reach.has(row) }
  }
}

test "paging is the same if its keys come all at once, and does nothing at the question" {
  keys = each([page_down, page_down, page_down], [end, page_up, page_up], [page_down, up, page_up])
  var slow = Desk((80, 16)), quick = Desk((80, 16))
  _ = slow.press("p101a\r{down}\r{home}")
  for key in keys { _ = slow.press(key) }
  _ = quick.press("p101a\r{down}\r{home}{keys.join("")}{ctrl_p}{each(page_down, page_up)}")
  expect quick.press(escape).text() == slow.press("").text()
  expect quick.app.cursor.row == slow.app.cursor.row
}

test "paging through the search shows every match" {
  var desk = Desk((each(50, 80), each(7, 8, 12, 24)))
  for key in [page_down, page_up] {
    rows = desk.screens_by(key).flat_map(frame => rows_of(frame))
    for item in desk.app.plant.items { expect rows.any(row => row.starts_with("{item.tag} ")) }
  }
}
