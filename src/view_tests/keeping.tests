// Keeping a draft with Ctrl-K, and taking it back.
import ../keyboard { ctrl_k, ctrl_p, down, end, escape, home }
import ./desk { Desk }
import ./screen { kept_lines, rows_of, selection }

test "Ctrl-K keeps the draft and says so, and leaves the rows and the selection alone" {
  var desk = Desk()
  before = desk.press("p101a\r{each("", down, end)}")
  after = desk.press(ctrl_k)
  expect selection(after) == selection(before)
  expect rows_of(after)
    == rows_of(before)[..1]
      + ["1 draft kept."]
      + rows_of(before)[1..]
      + ["The draft for P-101A is kept, to be printed later."]
  expect kept_lines(desk.press("e120\r")) == ["1 draft kept."]
}

test "a second Ctrl-K takes the draft back, and says so" {
  var desk = Desk()
  before = desk.press("p101a\r{down}")
  after = desk.press("{ctrl_k}{ctrl_k}")
  expect rows_of(after) == rows_of(before) + ["The draft for P-101A is taken back."]
  expect selection(after) == selection(before) and desk.kept() == ""
}

test "a draft that's kept again goes last" {
  var desk = Desk()
  expect kept_lines(desk.press("p101a\r{ctrl_k}e120\r{ctrl_k}p101a\r")) == ["2 drafts kept."]
  expect kept_lines(desk.press(ctrl_k)) == ["1 draft kept."]
  expect kept_lines(desk.press(ctrl_k)) == ["2 drafts kept."] and desk.kept() == "E-120 P-101A"
}

test "with no boundary, Ctrl-K keeps nothing, and Ctrl-P asks nothing" {
  var desk = Desk()
  frame = desk.press("e120\r{ctrl_k}r130\r{ctrl_k}")
  expect rows_of(frame).last() == "There's no boundary, so there's no draft to keep."
  expect kept_lines(frame) == ["1 draft kept."] and desk.kept() == "E-120"
  expect desk.press(ctrl_p).text().contains("no draft can be printed")
  _ = desk.press("y")
  expect desk.app.printing is :not_asked and not desk.session.has_quit()
}

test "a kept draft can be taken back once its boundary has gone" {
  var desk = Desk()
  frame = desk.press("p101a\r{ctrl_k}\r{home}{down}{down}\r")
  expect frame.text().contains("NO BOUNDARY") and kept_lines(frame) == ["1 draft kept."]
  expect frame.text().contains("ctrl+k unkeep")
  expect kept_lines(desk.press(ctrl_k)) == [] and desk.kept() == ""
}

test "in the search, Ctrl-K keeps nothing and takes nothing back" {
  var desk = Desk()
  _ = desk.press("e120{ctrl_k}")
  expect desk.kept() == ""
  _ = desk.press("\r{ctrl_k}{each(escape, "/", "e120")}")
  _ = desk.press(ctrl_k)
  expect desk.kept() == "E-120"
}

test "Ctrl-K does nothing at the question, and declining leaves the drafts kept" {
  var desk = Desk()
  _ = desk.press("p101a\r{ctrl_k}e120\r{ctrl_k}{each("", "p101b\r")}")
  _ = desk.press("{ctrl_p}{each(ctrl_k, "{ctrl_k}n", "n{ctrl_k}")}")
  expect kept_lines(desk.press(escape)) == ["2 drafts kept."] and desk.kept() == "P-101A E-120"
}
