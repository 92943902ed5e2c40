// What the screen shows, and what each key does.
import extra/term_ui as ui
import extra/tui { Style }
import ./app { App }

const bold = Style { bold: true }
const dim = Style { dim: true }

const match_columns = [
  ui.TableColumn { title: "Tag", width: :fit },
  ui.TableColumn { title: "Kind", width: :fixed(10) },
  ui.TableColumn { title: "Description" },
]

pub fn show(edit app: App) {
  search_screen(edit app)
  if ui.is_pressed(:char('q'), mods: :ctrl, help: "quit") { ui.quit() }
  ui.key_help()
}

fn search_screen(edit app: App) {
  ui.panel("Which valves isolate it?", padding: (1, 0), () => {
    var query = copy app.query
    ui.row(() => {
      ui.label("Find: ", style: bold)
      _ = ui.text_input("query", edit query, placeholder: "a tag, or words from a description")
    })

    if not query.is_empty() and ui.is_pressed(:escape, help: "clear") { query.clear() }
    app.search(query)

    ui.separator()
    match_list(edit app)
  })
}

fn match_list(edit app: App) {
  if app.matches.is_empty() {
    ui.label("Nothing matches.", style: dim)
    return ui.spacer()
  }

  app.selected_match = ui.table_list(
    "matches",
    match_columns,
    app.matches.size,
    app.selected_match,
    takes_focus: false,
    (row, column) => {
      item = app.plant.items[app.matches[row]]
      match column {
        0 => ui.label("{item.tag} ", style: bold)
        1 => ui.label(item.kind.word)
        else => ui.label(item.description)
      }
    },
  )
}
