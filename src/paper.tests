// Reads printed drafts, for the tests of several modules.

// The tags that a draft lists under the heading that begins like this.
pub fn tags_under(page: Str, heading: Str) -> List<Text> {
  rest = page.cut_text("\n{heading}").1 else return []
  rest.cut_text("\n\n").0
    .lines()[1..]
    .filter(line => line != "  None.")
    .map(line => Text(line[7..].cut(' ').0))
}

fn tag_of(page: Str) -> Text {
  rest = page.cut_text("To isolate:  ").1 else panic("a page names its item")
  Text(rest.words().first() else panic("an item has a tag"))
}

// Every valve that the page speaks of opening, in a note or in a row of its own.
fn offered_on(page: Str) -> Set<Text> {
  var valves = Set.of(tags_under(page, "Could be opened to keep a supply"))
  for line in page.lines() {
    if line.cut_text("could be fed by opening ").1 is some(tags) {
      valves.extend(tags.split_text(", ").map(tag => Text(tag)))
    }
  }

  valves
}

// Reads the pages against each other, as a reviewer would. Above its lists, each has to have just
// the lines on the others that are due, and apart from those be what it would be alone.
pub fn expect_printed_together(printed: Str, alone: [Text]) {
  if alone.size <= 1 {
    expect printed == alone.join("")
    return
  }

  expect printed.count("\x0c") == alone.size - 1
  for at, page in printed.split_text("\x0c").list() {
    others = alone[..at] + alone[at + 1..]
    var warnings = List<Text>()
    for other in others {
      for valve in offered_on(page).intersection(Set.of(tags_under(other, "Valves to close"))) {
        warnings.push("Don't open {valve} while {tag_of(other)} is isolated.")
      }
    }

    (head, rest) = page.cut_text("Printed with: ")
    expect head.ends_with("It isn't a permit to work.\n\n")
    (said, lists) = (rest else "").cut_text("\n\n")
    lines = said.lines().map(line => Text(line))
    expect lines[0] == others.map(other => tag_of(other)).join(", ")
    expect lines[1] == "This draft's losses and offers don't allow for those jobs."
    expect lines[2..].sorted() == warnings.sorted()
    expect "{head}{lists else ""}" == alone[at]
  }
}
