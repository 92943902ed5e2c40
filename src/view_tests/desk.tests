// Runs the view with no terminal, for the tests in this folder.
import extra/term_ui as ui
import extra/tui
import ../app { App }
import ../draft
import ../keyboard { down, home }
import ../plant { Plant }
import ../plant_file
import ../report { Report }
import ../samples { feed_unit, tags_of }
import ../view
import ./screen { words_of }

pub data Desk { app: App, session: ui.Session }

// The size is the terminal's (columns, rows).
pub fn Desk.new(size: (Int, Int) = (80, 24), plant: Plant = feed_unit()) -> Desk {
  Desk { app: App(plant), session: ui.Session.new(size) }
}

// A desk for the text of a plant file. By default it's wide enough that few rows wrap.
pub fn desk_for(file: Str, size: (Int, Int) = (130, 24)) -> Desk {
  Desk(size, plant_file.parse(file))
}

// Types the keys, and returns the screen.
pub fn Desk.press(edit self, keys: Str) -> tui.Frame {
  @session.send_keys(keys)
  @session.render((edit provider) => with ui.View = edit provider { view.show(edit @app) })
}

// Changes the terminal's (columns, rows), and returns the screen.
pub fn Desk.resize(edit self, size: (Int, Int)) -> tui.Frame {
  @session.resize(size)
  @press("")
}

// The open item's report.
pub fn Desk.report(self) -> Frozen<Report> { @app.report else panic("an item is open") }

// The open item's draft, as it would be printed alone.
pub fn Desk.draft(self) -> Text { draft.text(@app.plant, @report(), "", Moment.epoch()) }

// The tags of the items whose drafts are kept.
pub fn Desk.kept(self) -> Text { tags_of(@app.plant, @app.kept) }

// The words that the screen should have for each of a report's rows.
pub fn rows_due(plant: Plant, report: Report) -> List<Text> {
  report.rows.map(row => {
    item = plant.items[row.item]
    words_of("{row.role.label} {item.tag} {item.description} {report.note(plant, row)}")
  })
}

// These leave an item open: plain, with a mark selected, with no boundary, and with both.
pub const ways_to_an_item: List<Text> = [
  "p101a\r",
  "p101a\r\r",
  "r130\r",
  "p101a\r\r{home}{down}{down}\r",
]
