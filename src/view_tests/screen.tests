// Reads what's on the screen, for the tests in this folder.
import extra/term_ui as ui
import extra/tui
import ../plant { Id, Plant }
import ../report { Role }
import ../samples { id_of }

pub const one_warning = "1 valve to close has a description that mentions a leak."

// The text's words, with one space between each two.
pub fn words_of(text: Str) -> Text { text.words().list().join(" ") }

// The words of the highlighted row.
pub fn selection(frame: tui.Frame) -> Text { words_of(ui.highlighted_text(frame)) }

// The words of each row of text inside the panel.
pub fn rows_of(frame: tui.Frame) -> List<Text> {
  inner = frame.text().lines().filter(line => line.starts_with("│") and not line.contains("──"))
  inner.map(line => words_of(line.replace("│", ""))).filter(row => not row.is_empty())
}

pub data RowStart { label: Text, tag: Text }

// How a row of an item's list begins. It's none for any other text.
pub fn start_of(row: Str) -> RowStart? {
  role = try Role.all.first_where(each => row.starts_with("{each.label} "))
  RowStart { label: role.label, tag: row[role.label.size + 1..].cut(' ').0 }
}

// The rows of the list, without the verdict above them or the route and the notice below.
pub fn rows_on_screen(frame: tui.Frame) -> List<Text> {
  rows_of(frame).filter(row => start_of(row) is not none)
}

pub fn starts_on_screen(frame: tui.Frame) -> List<RowStart> {
  rows_of(frame).filter_map(row => start_of(row))
}

// The tags of the rows that have this label.
pub fn listed(frame: tui.Frame, label: Str) -> Text {
  starts_on_screen(frame).filter(start => start.label == label).map(start => start.tag).join(" ")
}

// The item whose row is highlighted.
pub fn highlighted_item(plant: Plant, frame: tui.Frame) -> Id? {
  start_of(selection(frame)).map(start => id_of(plant, start.tag))
}

pub fn says_too_small(frame: tui.Frame) -> Bool {
  words_of(frame.text()).contains("The terminal is too small")
}

// The help line, which takes two lines at 80 columns.
pub fn help_of(frame: tui.Frame) -> Text { frame.text().lines().last_items(2).join("  ") }

// What an item's summary says of kept drafts.
pub fn kept_lines(frame: tui.Frame) -> List<Text> {
  rows = rows_of(frame)
  titles = rows.find_where(row => row.starts_with("Tag ")) else panic("the list is on show")
  rows[..titles].filter(row => row.contains("kept"))
}

// The words in the question's box, with its title and without its help.
pub fn question_on(frame: tui.Frame) -> Text {
  var words = List<Text>()
  for line in frame.text().lines().filter(line => line.starts_with("│")) {
    inner = line.replace("╭", "│").replace("╮", "│").split_text("│").list()
    if inner.size == 5 {
      words += inner[2].replace("─", "").words().map(word => Text(word))
    }
  }

  words.join(" ").trim_suffix(" y print escape cancel")
}
