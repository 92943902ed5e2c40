// What the screen shows, and what each key does.
import extra/term_ui as ui
import extra/tui { Style }
import ./app { App, Question }
import ./cursor { Cursor }
import ./plant { Item }
import ./report { Report, Role, no_drain_warning }

// A longer route is shown by its two ends, which leaves the screen to the list.
const max_route_items = 12

const bold = Style { bold: true }
const dim = Style { dim: true }
const good = Style { color: :green, bold: true }
const caution = Style { color: :yellow, bold: true }
const today = Style { color: :magenta, bold: true }
const danger = Style { color: :red, bold: true }

table style_of(role: Role) -> Style {
  :boundary                   => good
  :leak or :open_path         => danger
  :drain                      => Style { color: :cyan, bold: true }
  :inside                     => Style {}
  :unsupplied or :dead_headed => caution
  :could_open                 => Style { color: :blue, bold: true }
  :today                      => today
}

const match_columns = [
  ui.TableColumn { title: "Tag", width: :fit },
  ui.TableColumn { title: "Kind", width: :fixed(10) },
  ui.TableColumn { title: "Description" },
]

// What a row's label, the gaps between its columns and the scroll bar take up.
const row_margins = 16

// A description gets at most half of the room beside the tags, which leaves the rest to the note.
fn row_columns(app: App, report: Report, width: Size) -> [ui.TableColumn; 4] {
  tag_width = report.rows.map(row => app.plant.items[row.item].tag.size).max() else 0
  description_width = ((width - row_margins - tag_width) / 2).clamp(8, 30)
  [
    ui.TableColumn { title: "", width: :fit },
    ui.TableColumn { title: "Tag", width: :fit },
    ui.TableColumn { title: "Description", width: :at_most(description_width) },
    ui.TableColumn { title: "Note" },
  ]
}

pub fn show(edit app: App) {
  // It takes a key that's in no tag or word to change a mark or a position, to keep a draft or take
  // it back, to ask about printing, or to quit.
  claim before App.open_selection(_) { ui.is_pressed(:enter) returned true }
  claim before App.unmark_selection(_) { ui.is_pressed(:delete) returned true }
  claim before App.switch_selection(_) { ui.is_pressed(:char('t'), :ctrl) returned true }
  claim before App.keep_or_take_back(_) { ui.is_pressed(:char('k'), :ctrl) returned true }
  claim before App.ask_to_print(_) { ui.is_pressed(:char('p'), :ctrl) returned true }
  claim before ui.quit() {
    was_asked = (old app).printing is :asking(_) or App.ask_to_print called
    ui.is_pressed(:char('q'), :ctrl) returned true
      or (was_asked and ui.is_pressed(:char('y')) returned true)
  }

  // The question about printing only comes up after Ctrl-P, and only its y confirms it.
  claim if app.printing is :asking(_) {
    (old app).printing is :asking(_) or ui.is_pressed(:char('p'), :ctrl) returned true
  }

  claim if app.printing is :confirmed and (old app).printing is not :confirmed {
    was_asked = (old app).printing is :asking(_) or ui.is_pressed(:char('p'), :ctrl) returned true
    was_asked and ui.is_pressed(:char('y')) returned true
  }

  ui.with_size((columns, rows) => {
    if ui.has_changed("size", "{columns}x{rows}") { app.cursor.after_resize() }

    opened = copy app.report
    if opened is some(report) { report_screen(edit app, report) } else { search_screen(edit app) }

    if ui.is_pressed(:char('q'), mods: :ctrl, help: "quit") { ui.quit() }
    ui.key_help()
  })
}

fn search_screen(edit app: App) {
  var is_row_shown = false
  ui.panel("Which valves isolate it?", padding: (1, 0), () => {
    var query = copy app.query
    ui.row(() => {
      ui.label("Find: ", style: bold)
      hint = "a tag, or words from a description; Enter opens it"
      if ui.text_input("query", edit query, placeholder: hint) { app.open_match() }
    })

    if not query.is_empty() and ui.is_pressed(:escape, help: "clear") { query.clear() }
    app.search(query)

    ui.separator()
    ui.with_size((_, height) => { is_row_shown = match_list(edit app, height) })
    if not app.notice.is_empty() { ui.text(app.notice, style: caution) }
  })

  // The help doesn't depend on the room, since the room depends on the help.
  if ui.is_pressed(:char('t'), mods: :ctrl, help: "switch") and is_row_shown {
    app.switch_selection()
  }
}

// Returns whether the selected match is in view.
fn match_list(edit app: App, height: Size) -> Bool {
  if app.matches.is_empty() {
    ui.label("Nothing matches.", style: dim)
    return false
  }

  var is_row_shown = false
  app.selected_match = ui.table_list(
    "matches",
    match_columns,
    app.matches.size,
    app.selected_match,
    takes_focus: false,
    (row, column) => {
      id = app.matches[row]
      item = app.plant.items[id]
      match column {
        0 => if tag_cell(item.tag, height) and row == app.selected_match { is_row_shown = true }
        1 => ui.label(item.kind.word)
        else => description_cell(item, app.switched.has(id))
      }
    },
  )

  is_row_shown
}

// A valve's position comes first, so that a long description can't push it off the line.
fn description_cell(item: Item, is_switched: Bool) {
  facts = item.position_facts(is_switched)
  if facts.is_empty() { return ui.label(item.description) }

  position = tui.Run { text: "({facts.join("; ")})", style: if is_switched { today } else { bold } }
  ui.styled_text([position, tui.Run { text: " {item.description}" }], wraps: false)
}

fn report_screen(edit app: App, report: Report) {
  title = app.plant.items[report.job.target].title()
  is_row_shown = report_panel(edit app, report, title)
  if not is_row_shown { too_small_cover(app, report) }
  report_keys(edit app, report, is_row_shown)
  if app.printing is :asking(_) | :declined { print_dialog(edit app, title) }
}

// Returns whether the selected row is in view.
fn report_panel(edit app: App, report: Report, title: Str) -> Bool {
  var is_row_shown = false
  ui.component("{report.job.target}", () => ui.panel(title, padding: (1, 0), () => {
    verdict(report)
    switched_count(report)
    kept_count(app)
    ui.separator()
    ui.with_size((width, height) => { is_row_shown = row_list(edit app, report, width, height) })
    route_line(app, report)
    if not app.notice.is_empty() { ui.text(app.notice, style: caution) }
  }))

  is_row_shown
}

// The keys of an item's screen, in the order of the help line. The list has its own for moving.
fn report_keys(edit app: App, report: Report, is_row_shown: Bool) {
  if app.opening() is some(opening) {
    help = if opening is :mark_leak(_) { "mark leak" } else { "open" }
    if ui.is_pressed(:enter, help: help) { app.open_selection() }
  }

  if app.selected_mark() is not none and ui.is_pressed(:delete, help: "unmark") {
    app.unmark_selection()
  }

  if ui.is_pressed(:char('t'), mods: :ctrl, help: "switch") { app.switch_selection() }

  if ui.is_pressed(:char('k'), mods: :ctrl, help: keep_help(app, report)) {
    app.keep_or_take_back()
    app.cursor.after_keeping(is_row_shown)
  }

  print_help = if report.outcome is :enclosed(_) { "print" } else { "" }
  if ui.is_pressed(:char('p'), mods: :ctrl, help: print_help) { app.ask_to_print() }
  if ui.is_pressed(:escape, help: "back") { app.go_back() }
  if ui.is_pressed(:char('/'), help: "find") { app.new_search("") }
  ui.on_event(event => {
    app.new_search(start_of_search(event) else return false)
    true
  })
}

fn keep_help(app: App, report: Report) -> Str {
  if app.kept.has(report.job.target) { return "unkeep" }
  if report.outcome is :enclosed(_) { "keep" } else { "" }
}

// Draws a row's tag, in either list, and returns whether there's room for that row. That takes the
// whole of the tag, and a line below the columns' titles.
fn tag_cell(tag: Str, list_height: Size) -> Bool {
  needed = tui.display_width(tag)
  var fits = false
  ui.with_size(width: :at_most(needed + 1), height: :fixed(1), (width, _) => {
    ui.label(tag, style: bold)
    fits = width >= needed
  })

  fits and list_height > 1
}

// This covers the item's screen, and takes the keys that would act on its list. The screen is still
// laid out underneath, help line and all, which tells when there's room again, and keeps the list
// scrolled as it was.
fn too_small_cover(app: App, report: Report) {
  var lines: List<Text> = [
    "The terminal is too small to show the selected row.",
    "Enlarge it, or press Esc to go back.",
  ]
  if report.leak_warning() is some(warning) { lines.push(warning) }
  if not app.notice.is_empty() { lines.push(app.notice) }

  ui.overlay(:top_left, width: :fill, height: :fill, () => {
    ui.text(lines.join("\n"), style: caution)
    ui.on_event(event => match event {
      :key(:enter | :delete, _) | :key(:char('t'), :ctrl) => true
      :key(:up | :down | :page_up | :page_down | :home | :end, _) | :mouse(_) =>
        not app.cursor.may_move(is_row_shown: false)
      else => false
    })
  })
}

// What an event on an item's screen puts in a new search, if it starts one.
fn start_of_search(event: tui.Event) -> Text? {
  match event {
    :key(:char(typed), :plain) if typed != ' ' => "{typed}"
    :paste(text) => as_one_line(text)
    else => none
  }
}

// As in the search's own field, line breaks become spaces, and any at the end are dropped.
fn as_one_line(pasted: Str) -> Text {
  lines = pasted.replace("\r\n", "\n").replace("\r", "\n")
  lines.trim_end_chars("\n").replace("\n", " ")
}

// This stays open once it's declined, to take the rest of whatever is being typed.
fn print_dialog(edit app: App, title: Str) {
  heading = match app.printing {
    :asking(question) if question.drafts > 1 => "Print {question.drafts} drafts?"
    else => "Print the draft?"
  }

  ui.dialog("print", heading, gap: 1, () => {
    if app.printing is :asking(question) {
      question_text(app, question, title)
      if ui.is_pressed(:char('y'), help: "print") {
        app.printing = :confirmed
        ui.quit()
      }

      ui.on_event(event => {
        :key(:char(_), :plain) = event else return false
        app.printing = :declined
        true
      })
    } else {
      ui.text("The answer wasn't y, so nothing is printed.", style: caution)
    }

    if ui.is_pressed(:escape, help: "cancel") { app.printing = :not_asked }

    // While a dialog is open, the screen's own shortcuts don't count.
    if ui.is_pressed(:char('q'), mods: :ctrl) { ui.quit() }
    ui.key_help()
  })
}

fn question_text(app: App, question: Question, title: Str) {
  drafts = if question.drafts > 1 { "{question.drafts} drafts" } else { "the draft for {title}" }
  ui.text("This ends the program, and prints {drafts}.")
  if question.left_out.is_empty() { return }

  tags = question.left_out.map(id => app.plant.items[id].tag[..])
  ui.text(
    "Kept, but won't be printed, as there's now no boundary: {tags.join(", ")}.",
    style: danger,
  )
}

// This stays in view, so that rows which have scrolled off the screen are still counted.
fn verdict(report: Report) {
  if report.outcome is :open(_) {
    return ui.text("NO BOUNDARY. No sound valve closes the path below.", style: danger)
  }

  drains = report.count(:drain)
  losses = report.count(:unsupplied) + report.count(:dead_headed)
  ui.styled_text([
    tui.Run {
      text: "Enclosed by {report.count(:boundary).with_noun("valve", "valves")}",
      style: good,
    },
    tui.Run { text: ", with {drains.with_noun("drain", "drains")} inside. " },
    if losses == 0 {
      tui.Run { text: "Nothing outside loses flow." }
    } else {
      tui.Run {
        text: "{losses.with_noun("item outside loses", "items outside lose")} flow.",
        style: caution,
      }
    },
  ])
  if report.leak_warning() is some(warning) { ui.text(warning, style: danger) }
  if drains == 0 { ui.text(no_drain_warning, style: caution) }
}

fn switched_count(report: Report) {
  if report.switched.is_empty() { return }
  valves = report.switched.size.with_noun("switched valve", "switched valves")
  ui.text("Today's positions: {valves}.", style: today)
}

fn kept_count(app: App) {
  if app.kept.is_empty() { return }
  ui.text("{app.kept.size.with_noun("draft", "drafts")} kept.", style: bold)
}

// Returns whether the selected row is in view.
fn row_list(edit app: App, report: Report, width: Size, height: Size) -> Bool {
  var is_row_shown = false
  selected = ui.table_list(
    "rows",
    row_columns(app, report, width),
    report.rows.size,
    app.cursor.row,
    (at, column) => {
      row = report.rows[at]
      item = app.plant.items[row.item]
      match column {
        0 => ui.label("{row.role.label} ", style: style_of(row.role))
        1 => if tag_cell(item.tag, height) and at == app.cursor.row { is_row_shown = true }
        2 => ui.text(item.description)
        else => ui.text(report.note(app.plant, row))
      }
    },
  )

  app.cursor.move_to(selected)
  if app.printing is :not_asked and app.cursor.may_move(is_row_shown) {
    paging(edit app.cursor, report.rows.size, is_row_shown)
  }

  is_row_shown
}

// The list's own paging moves by as many rows as are in view, which skips some if the next ones are
// taller. This selects the row at the near edge, which may be cut off, and takes it to the far
// edge. So the pages meet, whatever the heights turn out to be.
//
// This relies on `ui.scroll_to` scrolling a `table_list`, though it's documented only for a
// `scroll_list`. If a later term_ui stops doing so, the tests in view_tests/paging.tests will fail.
fn paging(edit cursor: Cursor, count: Size, is_row_shown: Bool) {
  (first, end) = if is_row_shown { ui.visible_items("rows") } else { (cursor.row, cursor.row + 1) }
  ui.intercept_keys(event => {
    match event {
      :key(:page_down, :plain) => {
        cursor.move_to(min(max(end - 1, first + 1), count - 1))
        ui.scroll_to("rows", cursor.row)
      }
      :key(:page_up, :plain) => {
        cursor.move_to(max(min(first, end - 2), 0))
        ui.scroll_to("rows", 0)  // The list then scrolls just far enough to show the selection.
      }
      else => return false
    }

    true
  })
}

// Shows how the pipes lead to the selected row, to be followed on a drawing.
fn route_line(app: App, report: Report) {
  :enclosed(section) = report.outcome else return
  row = app.selection() else return
  ui.separator()
  route = section.route_to(row.item) else return ui.label("Outside the boundary.", style: dim)

  tags = route.map(id => app.plant.items[id].tag[..])
  if tags.size <= max_route_items { return ui.text("Route: {tags.join(" ─ ")}") }
  (first, last) = (tags.first_items(max_route_items / 2), tags.last_items(max_route_items / 2))
  ui.text("Route: {first.join(" ─ ")} ─ ({tags.size - max_route_items} more) ─ {last.join(" ─ ")}")
}
