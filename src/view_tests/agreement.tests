// After any keys, an item's screen and its draft agree with each other and with a new report.
import random
import extra/tui
import ../draft
import ../isolation { Job }
import ../keyboard { ctrl_p, ctrl_t, delete, down, end, escape, home }
import ../paper { rows_in_draft, ticked }
import ../plant { Id, Plant }
import ../report { Report, no_drain_warning }
import ../samples { feed_unit, id_of, pick, random_valid_plant, tags_of }
import ./desk { Desk, rows_due }
import ./screen {
  highlighted_item, listed, one_warning, rows_of, rows_on_screen, selection, start_of,
  starts_on_screen,
}

fn verdict_for(rows: [Text]) -> Text {
  valves = rows.count(row => row.starts_with("CLOSE ")).with_noun("valve", "valves")
  drains = rows.count(row => row.starts_with("DRAIN ")).with_noun("drain", "drains")
  losses = match rows.count(row => row.starts_with("NO ")) {
    0 => "Nothing outside loses"
    1 => "1 item outside loses"
    count => "{count} items outside lose"
  }

  "Enclosed by {valves}, with {drains} inside. {losses} flow."
}

// Each valve to close whose description has the letters is warned of in its row, and counted
// above the list. Nothing else is.
fn expect_warnings(plant: Plant, frame: tui.Frame, page: Str) {
  var due = 0
  for row in rows_on_screen(frame) {
    var is_due = false
    if start_of(row) is some(start) and start.label == "CLOSE" {
      item = plant.items[id_of(plant, start.tag)]
      is_due = item.description.upper_ascii().contains("LEAK")
      if is_due {
        expect row.starts_with("CLOSE {item.tag} {item.description} description mentions a leak")
      }
    }

    expect row.contains("mentions") == is_due
    if is_due { due += 1 }
  }

  warnings: List<Text> = match due {
    0 => []
    1 => [one_warning]
    else => ["{due} valves to close have descriptions that mention a leak."]
  }

  above_list = frame.text().cut_text("Description").0
  for top in [above_list, page.cut_text("Valves to close").0] {
    lines = top.lines().map(line => Text(line.replace("│", "").trim()))
    expect lines.filter(line => line.contains("mention")) == warnings
  }
}

fn switched_lines(switched: Set<Id>) -> List<Text> {
  match switched.size {
    0 => []
    1 => ["Today's positions: 1 switched valve."]
    count => ["Today's positions: {count} switched valves."]
  }
}

// After a switch, the same row is selected, or else the valve's first row, or else the top row.
fn expect_same_row(before: Str, frame: tui.Frame) {
  was = start_of(before) else panic("a row was selected")
  rows = starts_on_screen(frame)
  due = rows.find(was) else rows.find_where(row => row.tag == was.tag) else 0
  expect start_of(selection(frame)) == rows[due]
}

// After each press, the screen and the draft have to match each other, and a new report for the
// marks and positions that an operator who watched the screen would have made.
fn expect_agreement(plant: Plant, presses: [Text]) {
  var desk = Desk((140, 50), plant)
  var frame = desk.press(""), marked_leaks = Set<Id>(), switched = Set<Id>()
  for keys in presses {
    before = selection(frame)
    selected = if desk.app.report is not none {
      highlighted_item(plant, frame)
    } else {
      plant.items.find_where(item => before.starts_with("{item.tag} "))
    }

    is_switch = keys == ctrl_t and selected is some(id) and plant.items[id].kind is :valve
    if is_switch and selected is some(id) and not switched.add(id) { _ = switched.swap_remove(id) }

    is_inert = ["COULD OPEN ", "TODAY "].any(label => before.starts_with(label))
    if desk.app.report is some(shown)
        and highlighted_item(plant, frame) is some(id)
        and not is_inert {
      can_mark = plant.items[id].kind is :valve and not plant.items[id].is_leaking
      if keys == "\r" and can_mark and id != shown.job.target { marked_leaks.add(id) }
      if keys == delete { _ = marked_leaks.swap_remove(id) }
    }

    frame = desk.press(keys)
    report = desk.app.report else continue
    page = draft.pages(desk.app.plant, draft.Batch([report]), "", Moment.epoch())
    if desk.app.printing is :asking(_) {
      expect not page.is_empty()
      frame = desk.press(escape)
    }

    rows = rows_on_screen(frame)
    title = plant.items[report.job.target].title()
    job = Job { target: report.job.target, marked_leaks }
    expect rows == rows_due(plant, Report(plant, job, switched))
    if is_switch { expect_same_row(before, frame) }
    expect rows_of(frame).filter(row => row.starts_with("Today's")) == switched_lines(switched)
    expect frame.text().lines()[0].contains(title)
    expect page.is_empty() == frame.text().contains("NO BOUNDARY")
    expect ticked(page)
      == ["TODAY", "CLOSE", "DRAIN"].map(label => listed(frame, label)).join(" ").trim()
    expect_warnings(plant, frame, page)
    if not page.is_empty() {
      positions = rows.filter(row => row.starts_with("TODAY "))
      expect listed(frame, "TODAY") == tags_of(plant, switched.keys().sorted())
      expect rows_in_draft(page) == positions + rows[..rows.size - positions.size]
      expect page.contains("To isolate:  {title}\n")
      expect rows_of(frame)[0] == verdict_for(rows)

      has_no_drain = listed(frame, "DRAIN").is_empty()
      expect page.contains(no_drain_warning) == has_no_drain
      expect frame.text().contains(no_drain_warning) == has_no_drain
    }
  }
}

const list_keys: List<Text> = ["\r", "\r", down, down, home, end, delete, escape, ctrl_p]

test "after any keys, the draft says all that the screen says" (choices: List<u8>) {
  set_time_limit(120s)
  keys = list_keys + ["/p101a\r", "/e120\r", "/v1", "u", "p", "q"]
  expect_agreement(feed_unit(), choices.map(choice => keys[choice % keys.size]))
}

test "after any keys, the draft says all that the screen says, on any plant" (seed: u64) {
  set_time_limit(120s)
  var rng = random.new(seed)
  plant = random_valid_plant(edit rng)
  var presses = List<Text>()
  for _ in 0..3 {
    presses.push("/{pick(edit rng, plant.items).tag}\r")
    for _ in 0..4 { presses.push(pick(edit rng, list_keys)) }
  }

  expect_agreement(plant, presses)
}

test "the draft says all that the screen says, as valves are switched on either screen" (
  seed: u64,
) {
  set_time_limit(120s)
  var rng = random.new(seed)
  plant = if rng.below(3) == 0 { feed_unit() } else { random_valid_plant(edit rng) }
  var presses = List<Text>()
  for _ in 0..3 {
    // The first Enter opens an item, so that the slash starts a search.
    presses += ["\r", "/{pick(edit rng, plant.items).tag}", ctrl_t, "\r"]
    for _ in 0..3 {
      presses += [
        pick(edit rng, ["", down, down.repeat(3), end]),
        pick(edit rng, [ctrl_t, ctrl_t, "\r", delete]),
      ]
    }
  }

  expect_agreement(plant, presses)
}

test "each item of the sample has a draft that agrees with its screen, with and without a leak" {
  plant = feed_unit()
  for item in plant.items { expect_agreement(plant, ["{item.tag}\r", "\r", delete]) }
}
