// Reads printed drafts, for the tests of several modules.

// An item's line in one of a draft's lists. The heading includes its count.
type Entry { heading: Text, has_box: Bool, words: List<Text> }

// Reads every list on the page, and checks the count in each heading.
fn entries_on(page: Str) -> List<Entry> {
  var entries = List<Entry>()
  for paragraph in page.split_text("\n\n") {
    lines = paragraph.lines()
    if not lines.any(line => is_entry(line)) { continue }

    expect lines[0].ends_with(" ({lines.size - 1})")
    for line in lines[1..] {
      expect is_entry(line)
      words = line[5..].words().map(word => Text(word))
      entries.push(Entry { heading: lines[0], has_box: line.starts_with("  [ ]"), words })
    }
  }

  entries
}

fn is_entry(line: Str) -> Bool { line.starts_with("  [ ]  ") or line.starts_with("       ") }

fn Entry.tag(self) -> Text { @words[0] }

// The tags that a draft lists under the heading that begins like this.
pub fn tags_under(page: Str, heading: Str) -> List<Text> {
  entries_on(page).filter(entry => entry.heading.starts_with(heading)).map(entry => entry.tag())
}

// The tags that have a box to tick.
pub fn ticked(page: Str) -> Text {
  entries_on(page).filter(entry => entry.has_box).map(entry => entry.tag()).join(" ")
}

// Each item's line in the draft, as the screen should show it.
pub fn rows_in_draft(page: Str) -> List<Text> {
  entries_on(page).map(entry => {
    "{label_under(entry.heading.cut_text(" (").0)} {entry.words.join(" ")}"
  })
}

// The label that the screen gives to what's under each of the draft's headings.
table label_under(heading: Str) -> Str {
  "Positions to confirm first"              => "TODAY"
  "Valves to close"                         => "CLOSE"
  "Leaking valves inside the boundary"      => "LEAKING"
  "Drains inside the boundary"              => "DRAIN"
  "Also inside the boundary"                => "INSIDE"
  "Would lose its supply"                   => "NO SUPPLY"
  "Would still be fed, but with no way out" => "NO WAY OUT"
  "Could be opened to keep a supply"        => "COULD OPEN"
  else                                      => "(not a heading)"
}

fn tag_of(page: Str) -> Text {
  rest = page.cut_text("To isolate:  ").1 else panic("a page names its item")
  Text(rest.words().first() else panic("an item has a tag"))
}

// Every valve that the page speaks of opening, in a note or in a row of its own.
fn offered_on(page: Str) -> Set<Text> {
  var valves = Set.of(tags_under(page, "Could be opened to keep a supply"))
  for line in page.lines() {
    if line.cut_text("could be fed by opening ").1 is some(tags) {
      valves.extend(tags.split_text(", ").map(tag => Text(tag)))
    }
  }

  valves
}

// What a page says of the others that are printed with it.
pub fn lines_on_others(page: Str) -> List<Text> {
  lines = page.lines().map(line => Text(line))
  lines.filter(line => line.starts_with("Printed with") or line.starts_with("Don't open"))
}

// The page, with the paragraph that it gains by being printed with these items.
pub fn beside(page: Str, others: Str, warnings: [Text] = []) -> Text {
  (head, some(lists)) = page.cut_text(end_of_header) else panic("a page has a header")
  caveat = "This draft's losses and offers don't allow for those jobs."
  paragraph = ["Printed with: {others}", Text(caveat)] + warnings
  "{head}{end_of_header}{paragraph.join("\n")}\n\n{lists}"
}

const end_of_header = "It isn't a permit to work.\n\n"

// Reads the pages against each other, as a reviewer would. Above its lists, each has to have just
// the lines on the others that are due, and apart from those be what it would be alone.
pub fn expect_printed_together(printed: Str, alone: [Text]) {
  if alone.size <= 1 {
    expect printed == alone.join("")
    return
  }

  expect printed.count("\x0c") == alone.size - 1
  to_close = alone.map(page => Set.of(tags_under(page, "Valves to close")))
  for at, page in printed.split_text("\x0c").list() {
    offered = offered_on(page)
    var others = List<Text>(), warnings = List<Text>()
    for other_at, other in alone {
      if other_at == at { continue }
      others.push(tag_of(other))
      for valve in offered.intersection(to_close[other_at]) {
        warnings.push("Don't open {valve} while {tag_of(other)} is isolated.")
      }
    }

    said = lines_on_others(page).filter(line => line.starts_with("Don't open"))
    expect said.sorted() == warnings.sorted()
    expect page == beside(alone[at], others.join(", "), said)
  }
}
