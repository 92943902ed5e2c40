import random
import ./samples { pick, random_valid_plant }

// Returns each problem as "line: message".
fn problems_in(text: Str) -> List<Text> {
  _ = parse(text) catch refused {
    return refused.problems.map(problem => "{problem.line}: {problem.message}")
  }

  []
}

const small_plant = """
  # Pipes may come before the items that they name.
  pipe TK-1 -> v-1 <-> P-1

  source TK-1 "Feed tank"
  valve V-1 closed leaking "2" suction, #1"
  equipment P-1
  """

test "items and pipes are read" {
  plant = parse(small_plant)
  expect plant.items == [
    Item { tag: "TK-1", kind: :source, description: "Feed tank" },
    Item {
      tag: "V-1",
      kind: :valve,
      description: `2" suction, #1`,
      is_normally_closed: true,
      is_leaking: true,
    },
    Item { tag: "P-1", kind: :equipment },
  ]
  expect plant.pipes == [Pipe { from: 0, to: 1 }, Pipe { from: 1, to: 2, is_two_way: true }]
  expect plant.neighbors == [[1], [0, 2], [1]]
}

test "a file from another editor reads the same" {
  other = parse("\u{feff}" + small_plant.replace("\n", " \r\n").replace(" ", "\t"))
  expect other.items == parse(small_plant).items and other.pipes == parse(small_plant).pipes
}

test "a leak that's recorded wrongly is never taken for a description" {
  expect problems_in("valve V-1 leaks")
    == ["1: expected closed, leaking or a description in quotes, and not leaks"]
  expect problems_in(`valve V-1 "Suction" leaking`)
    == ["1: a line that has a description has to end with its quote"]
  expect problems_in("drain D-1 leaking") == ["1: only a valve can be recorded as leaking"]
}

test "a one-way valve can be closed, but not leaking, and no other fitting can be either" {
  expect problems_in("one-way N closed\nsource A\noutlet B\npipe A -> N -> B") == []
  expect problems_in("one-way N {each("leaking", "closed leaking", "leaking closed")}")
    == ["1: only a valve can be recorded as leaking"]
  expect problems_in("{each("drain", "junction")} N closed")
    == ["1: only a valve can be recorded as closed"]
}

test "what's written between two descriptions is never taken for a part of one" {
  line = each(
    `valve V1 "2" leaking "Suction"`,
    `valve V1 "2" closed "Suction"`,
    `valve V1 "2" leaks "Suction"`,
    `valve V1 "2"leaking"Suction"`,
    `valve V1 "Suction" leaking # 2"`,
    `valve V1 "Suction" pipe S -> P "Bypass"`,
  )
  expect problems_in("source S\nequipment P\npipe S -> V1 -> P\n{line}")
    == ["4: a description can only have a quote in it as an inch mark, after a number"]
}

test "a state or a pipe is refused after a quote that could be either an inch mark or the end" {
  (line, word) = each(
    (`valve V1 "2" leaking"`, "leaking"),
    (`valve V1 "Line 2" Leaking, 3"`, "leaking"),
    (`valve V1 "Line 2" closed # 3"`, "closed"),
    (`valve V1 "Line 2" pipe S -> P # 3"`, "->"),
  )
  expect problems_in("source S\nequipment P\npipe S -> V1 -> P\n{line}")
    == ["4: {word} follows a quote, so it may not be meant as a part of the description"]
}

test "a description can have inch marks" {
  description = each(`6" x 4" pipe spool`, `1½" leak-off`, `closed drain, 3/4"`)
  expect parse("source S \"{description}\"\noutlet O\npipe S -> O").items[0].description
    == description
}

test "every bad declaration is reported, with its line" {
  expect problems_in("valve V-1\nvalve\n\nequipment v-1\nvalve \"Suction\"\npump P-1") == [
    "2: expected a tag after valve",
    "4: v-1 is already declared on line 1",
    "5: expected a tag after valve",
    "6: a line begins with equipment, consumer, source, outlet, valve, one-way, drain, junction or pipe, and not pump",
  ]
}

test "every bad pipe is reported, with its line" {
  expect problems_in(
    "source A\noutlet B\npipe A -> C\npipe A->B\npipe A <- B\npipe A -> a\npipe A -> B ->"
  )
    == [
      "3: C isn't declared",
      "4: expected tags with -> or <-> between them, as in pipe P-1 -> V-2",
      "5: expected -> or <->, and not <-",
      "6: a pipe can't join A to itself",
      "7: expected tags with -> or <-> between them, as in pipe P-1 -> V-2",
    ]
}

test "a control character can't hide a pipe or reach the terminal" {
  expect problems_in("# bypass\rpipe A -> B") == ["1: this line has a control character"]
  expect problems_in("source A \"\x1b[2J\"") == ["1: this line has a control character"]
}

test "any text is either read or refused" (text: Text) { _ = problems_in(text) }

test "a file with no items is refused" {
  expect problems_in("# To do\n") == ["1: no item is declared"]
}

test "a valve needs a pipe on each side, and no more" {
  need = "1: V needs one pipe in and one pipe out, to different items, but"
  items = "valve V\nsource A\nsource B\n"
  expect problems_in(items + "pipe A -> V -> B") == []
  expect problems_in(items + "pipe A <-> V <-> B") == []
  expect problems_in(items + "pipe A -> B") == ["{need} it has none"]
  expect problems_in(items + "pipe A -> B -> V") == ["{need} it's joined to B"]
  expect problems_in(items + "pipe A -> B -> V -> B") == ["{need} it's joined to B, B"]
  expect problems_in(items + "pipe A -> V\npipe B -> V") == ["{need} it's joined to A, B"]
  expect problems_in(items + "pipe A -> V -> B\npipe V -> B") == ["{need} it's joined to A, B, B"]
}

test "a one-way valve needs arrows that say which way" {
  items = "one-way N\nsource A\noutlet B\n"
  expect problems_in(items + "pipe A -> N -> B") == []
  expect problems_in(items + "pipe A <-> N -> B") == [
    "1: N needs one -> pipe in and one -> pipe out, to different items, but it's joined to A, B",
  ]
}

test "loose ends are refused" {
  expect problems_in(
    "source A\njunction J\ndrain D\noutlet B\nequipment P\npipe A -> J\npipe A -> D -> B"
  )
    == [
      "2: J needs pipes to two items or more, but it's joined to A",
      "3: D needs exactly one pipe, but it's joined to A, B",
      "5: P needs a pipe, but it has none",
    ]
}

test "an arrow that's the wrong way round is found" {
  expect problems_in("outlet B\nsource A\nequipment P\npipe P -> A\npipe P -> B")
    == ["3: no arrows lead from a source to P or 1 other item"]
}

test "a part that's joined to no source is refused, since its draft would list no valves" {
  expect problems_in("source A\noutlet B\nequipment P\nequipment Q\npipe A -> B\npipe P <-> Q")
    == ["3: no arrows lead from a source to P or 1 other item"]
}

table word_for(kind: Kind) -> Str {
  :equipment => "equipment"
  :consumer  => "consumer"
  :source    => "source"
  :outlet    => "outlet"
  :valve     => "valve"
  :one_way   => "one-way"
  :drain     => "drain"
  :junction  => "junction"
}

// The words of each line of a file for this plant, with its lines and its states in any order.
fn statements_for(edit rng: random.Rng, plant: Plant) -> List<List<Text>> {
  var lines: List<List<Text>> = [[], ["#", "valve", "GONE", "leaking"], ["#pipe", "A", "->", "B"]]
  for item in plant.items {
    var states = List<Text>()
    if item.is_normally_closed { states.push("closed") }
    if item.is_leaking { states.push("leaking") }
    rng.shuffle(edit states)

    var words = [Text(word_for(item.kind)), item.tag] + states
    if not item.description.is_empty() { words.push("\"{item.description}\"") }
    lines.push(words)
  }

  for at, pipe in plant.pipes {
    goes_on = at > 0 and plant.pipes[at - 1].to == pipe.from and rng.below(4) > 0
    if not goes_on { lines.push(["pipe", plant.items[pipe.from].tag]) }
    tag = plant.items[pipe.to].tag
    lines[lines.size - 1].push(if pipe.is_two_way { "<->" } else { "->" })
    lines[lines.size - 1].push(if rng.below(3) == 0 { unicode.lower(tag) } else { tag })
  }

  rng.shuffle(edit lines)
  lines
}

fn file_of(edit rng: random.Rng, lines: [List<Text>]) -> Text {
  var file = Text(pick(edit rng, ["", "\u{feff}"]))
  for at, words in lines {
    if at > 0 { file.add(pick(edit rng, ["\n", " \n", "\r\n", "\n\t"])) }
    file.add(words.join(pick(edit rng, [" ", "\t", "   "])))
  }

  file
}

// Each pipe as it would be written. Unlike ids, these don't depend on the order of the lines.
fn pipes_by_tag(plant: Plant) -> List<Text> {
  plant.pipes
    .map(pipe => {
      arrow = if pipe.is_two_way { "<->" } else { "->" }
      unicode.lower("{plant.items[pipe.from].tag} {arrow} {plant.items[pipe.to].tag}")
    })
    .sorted()
}

test "every item, state and pipe that's written reaches the plant, and nothing else does" (
  seed: u64,
) {
  var rng = random.new(seed)
  written = random_valid_plant(edit rng)
  lines = statements_for(edit rng, written)
  plant = parse(file_of(edit rng, lines))
  expect plant.items.sorted_by(item => item.tag[..])
    == written.items.sorted_by(item => item.tag[..])
  expect pipes_by_tag(plant) == pipes_by_tag(written)
}

// Makes one slip of the sort that people make in an editor.
fn slip(edit rng: random.Rng, edit lines: List<List<Text>>) {
  strays: List<Text> = [
    "leaking",
    "closed",
    `leaking "Note"`,
    `"2" leaking`,
    `"2" closed`,
    `# 3"`,
    `"`,
    "->",
    "pipe",
  ]
  at = rng.below(lines.size)
  place = rng.below(lines[at].size + 1)
  match rng.below(5) {
    0 if at > 0 => {
      joined = lines.remove(at)
      lines[at - 1].append(joined)
    }
    1 if place < lines[at].size => _ = lines[at].remove(place)
    2 if place + 1 < lines[at].size => lines[at].swap(place, place + 1)
    else => lines[at].insert(place, pick(edit rng, strays))
  }
}

// Checks the plant against a reading of the file in which a description ends at its second quote.
fn expect_nothing_skipped(file: Str, plant: Plant) {
  var declared = 0, pipes = List<Text>()
  for line in file.lines() {
    pieces = line.split('"').list()
    unquoted = ([pieces[0]] + pieces.last_items(max(pieces.size - 2, 0))).join(" ")
    words = unquoted.words().list()
    if words.is_empty() or words[0].starts_with("#") { continue }

    for at, word in words {
      if word is "->" | "<->" { pipes.push(unicode.lower(words[at - 1..=at + 1].join(" "))) }
    }

    if words[0] == "pipe" { continue }
    item = plant.items[declared]
    expect word_for(item.kind) == words[0] and item.tag == words[1]
    expect item.is_leaking == words[2..].has("leaking")
    expect item.is_normally_closed == words[2..].has("closed")
    declared += 1
  }

  expect declared == plant.items.size and pipes.sorted() == pipes_by_tag(plant)
}

test "a file with slips in it is refused, or else nothing in it is skipped" (seed: u64) {
  var rng = random.new(seed)
  written = random_valid_plant(edit rng)
  sound = statements_for(edit rng, written)
  for _ in 0..20 {
    var lines = copy sound
    for _ in 0..1 + rng.below(2) { slip(edit rng, edit lines) }
    file = file_of(edit rng, lines)
    plant = parse(file) catch _ { continue }
    expect_nothing_skipped(file, plant)
  }
}
