// The question after Ctrl-P, and which drafts a y would print.
import random
import ../draft
import ../keyboard { ctrl_k, ctrl_p, ctrl_t, delete, down, escape, home }
import ../paper { expect_printed_together }
import ../plant { Id }
import ../samples { feed_unit, id_of, pick, random_valid_plant }
import ./desk { Desk }
import ./screen { kept_lines, listed, question_on }

test "whatever is typed, a draft is printed just if the question's first answer is y" {
  set_time_limit(120s)
  first = Char(u8(each(32..127)))
  var desk = Desk()
  _ = desk.press("p101a\r{ctrl_p}{first}{each("y", "{ctrl_p}\ry")}")
  expect (desk.app.printing is :confirmed) == (first == 'y')
  expect desk.session.has_quit() == (first == 'y')
}

test "after a no, Esc goes back, and the draft can be asked for again" {
  var desk = Desk()
  before = desk.press("p101a\r").text()
  expect desk.press("{ctrl_p}n").text().contains("nothing is printed")
  expect desk.press(escape).text() == before
  _ = desk.press("{ctrl_p}y")
  expect desk.app.printing is :confirmed
}

test "with no boundary, Ctrl-P says why it doesn't print" {
  var desk = Desk()
  expect desk.press("r130\r{ctrl_p}").text().contains("no draft can be printed")
  _ = desk.press("y")
  expect desk.app.printing is :not_asked and not desk.session.has_quit()
}

test "a tag that's typed or pasted at the question doesn't end the program, or start a search" {
  var desk = Desk()
  before = desk.press("p101a\r").text()
  expect desk.press("{ctrl_p}{each("101b", "\x1b[200~y\x1b[201~")}\r")
    .text()
    .contains("Print the draft?")
  expect not desk.session.has_quit()
  expect desk.press(escape).text() == before
}

test "a word that's typed on the wrong screen isn't taken for a yes to printing" {
  var desk = Desk()
  _ = desk.press("p101a\r\r{each("supply", "spray", "pump bypass")}")
  expect desk.app.printing is not :confirmed and not desk.session.has_quit()
}

test "the question says how many drafts will be printed" {
  var desk = Desk()
  expect question_on(desk.press("p101a\r{ctrl_k}e120\r{ctrl_p}"))
    == "Print 2 drafts? This ends the program, and prints 2 drafts."

  desk = Desk()
  frame = desk.press("e120\r{ctrl_k}p101b\r{ctrl_k}p101a\r{ctrl_k}p101b\r")
  expect kept_lines(frame) == ["3 drafts kept."]
  expect question_on(desk.press(ctrl_p))
    == "Print 3 drafts? This ends the program, and prints 3 drafts."
}

test "the question about one draft names it, whether or not it's kept" {
  var desk = Desk()
  expect question_on(desk.press("e120\r{each("", ctrl_k)}{ctrl_p}"))
    == "Print the draft? This ends the program, and prints the draft for E-120 (Feed cooler)."
}

test "the question names a kept item that has lost its boundary, until the mark is taken off" {
  var desk = Desk()
  _ = desk.press("p101a\r{ctrl_k}\r{home}{down}{down}\r")
  expect question_on(desk.press("e120\r{ctrl_k}an104\r{ctrl_p}"))
    == "Print 2 drafts? This ends the program, and prints 2 drafts. "
      + "Kept, but won't be printed, as there's now no boundary: P-101A."

  expect kept_lines(desk.press(escape)) == ["2 drafts kept."]
  expect question_on(desk.press("p101a\r{down}{delete}an104\r{ctrl_p}"))
    == "Print 3 drafts? This ends the program, and prints 3 drafts."
  expect desk.kept() == "P-101A E-120"
}

// Asks to print from the open item. The question and the pages have to agree with what the screen
// then shows for each item that's due.
fn Desk.expect_batch(edit self, kept: [Id], open: Id) {
  plant = copy @app.plant
  question = question_on(@press(ctrl_p))
  printed = draft.pages(plant, @app.batch(), "", Moment.epoch())
  _ = @press(escape)

  var pages = List<Text>(), left_out = List<Text>()
  for id in if kept.has(open) { copy kept } else { kept + [open] } {
    tag = plant.items[id].tag
    has_boundary = not @press("/{tag}\r").text().contains("NO BOUNDARY")
    if has_boundary { pages.push(@draft()) } else { left_out.push(tag) }
  }

  expect_printed_together(printed, pages)
  expect question.starts_with(
    if pages.size > 1 { "Print {pages.size} drafts?" } else { "Print the draft?" }
  )
  named = question.cut_text("no boundary: ").1 else ""
  expect named == if left_out.is_empty() { "" } else { "{left_out.join(", ")}." }
}

test "after any keeping, marking and switching, what's printed is what the screens say" (
  seed: u64,
) {
  set_time_limit(120s)
  var rng = random.new(seed)
  plant = if rng.below(3) == 0 { feed_unit() } else { random_valid_plant(edit rng) }
  items = plant.ids().filter(id => plant.items[id].kind is :equipment | :consumer | :source)
  var desk = Desk((140, 50), plant), kept = List<Id>()
  _ = desk.press("\r")  // This opens an item, so that the slash starts a search.
  for _ in 0..6 {
    open = pick(edit rng, items)
    var frame = desk.press("/{plant.items[open].tag}\r")
    for _ in 0..3 {
      keys = pick(edit rng, [ctrl_k, ctrl_k, ctrl_k, "{home}\r", ctrl_t, delete, down])
      has_boundary = not frame.text().contains("NO BOUNDARY")
      if keys == ctrl_k {
        if kept.find(open) is some(at) {
          _ = kept.remove(at)
        } else if has_boundary {
          kept.push(open)
        }
      }

      // Enter is only for marking a valve to close, which leaves the same item open.
      if keys.ends_with("\r") and listed(frame, "CLOSE").is_empty() { continue }
      frame = desk.press(keys)
      expect kept_lines(frame).join("") == match kept.size {
        0 => ""
        1 => "1 draft kept."
        count => "{count} drafts kept."
      }
    }

    if not frame.text().contains("NO BOUNDARY") { desk.expect_batch(kept, open) }
  }
}

// Random marks seldom take away some boundaries and spare others.
test "what's printed is what the screens say, when several kept items have lost their boundaries" {
  tags = each(["P-101A", "E-120", "ST-101A", "AN-104"], ["AN-104", "ST-101A", "E-120", "P-101A"])
  var desk = Desk((140, 50))
  for tag in tags { _ = desk.press("{tag}\r{ctrl_k}") }
  expect desk.press("p101a\r\r{home}{down}{down}\r").text().contains("NO BOUNDARY")

  open = each("E-120", "P-101B")
  expect not desk.press("{open}\r").text().contains("NO BOUNDARY")
  plant = feed_unit()
  desk.expect_batch(tags.map(tag => id_of(plant, tag)), id_of(plant, open))
}
