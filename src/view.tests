// A Session runs the view with no terminal.
import ./samples { feed_unit }

const down = "\x1b[B"
const escape = "\x1b"

type Desk { app: App, session: ui.Session }

fn Desk.new(size: (Int, Int) = (80, 24)) -> Desk {
  Desk { app: App(feed_unit()), session: ui.Session.new(size) }
}

// Types the keys, and returns the screen.
fn Desk.press(edit self, keys: Str) -> tui.Frame {
  @session.send_keys(keys)
  @session.render((edit provider) => with ui.View = edit provider { show(edit @app) })
}

// The words of the highlighted row.
fn selection(frame: tui.Frame) -> Text { ui.highlighted_text(frame).words().list().join(" ") }

test "typing narrows the list, and the arrows choose from it" {
  var desk = Desk()
  expect selection(desk.press("p101")) == "P-101A equipment Feed pump A"
  expect selection(desk.press(down)) == "P-101B equipment Feed pump B"
  expect not desk.press("").text().contains("Reactor")
}

test "a search that finds nothing says so, and Esc clears it" {
  var desk = Desk()
  expect desk.press("qq").text().contains("Nothing matches.") and not desk.session.has_quit()
  expect desk.press(escape).text().contains("Reactor")
}
