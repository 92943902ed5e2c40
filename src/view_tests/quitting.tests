// Quitting with Ctrl-Q.
import extra/tui
import ../keyboard { ctrl_k, ctrl_q }
import ./desk { Desk, ways_to_an_item }

test "Ctrl-Q quits from an item's screen, without printing" {
  var desk = Desk()
  _ = desk.press("{each(ways_to_an_item)}{ctrl_q}")
  expect desk.session.has_quit() and desk.app.printing is :not_asked
}

// Tries Ctrl-Q here, and on every screen that's within so many keys. Those are whatever each screen
// listens for, so this also gets to screens that are added later.
fn Desk.expect_quits(self, steps: Int) {
  var quitting = copy self
  _ = quitting.press("{ctrl_q}y")
  expect quitting.session.has_quit() and quitting.app.printing is not :confirmed
  if steps == 0 { return }

  keys = @session.active_events().filter(event => event is :key(_, _))
  for key in keys + [tui.Event.key(:char('n'), :plain)] {
    var next = copy self
    next.session.send_event(key)
    _ = next.press("")
    if not next.session.has_quit() { next.expect_quits(steps - 1) }
  }
}

test "Ctrl-Q quits at once on every screen, large or small, and prints nothing" {
  set_time_limit(120s)
  var desk = Desk(each((80, 24), (30, 5), (1, 1)))
  _ = desk.press(each("", "p101a\r{ctrl_k}\r", "r130\r"))
  desk.expect_quits(2)
}
