import random
import unicode
import ./plant { Item, Kind }
import ./samples { feed_unit, pick, tags_of }

fn found(plant: Plant, query: Str) -> Text { tags_of(plant, Index(plant).find(query)) }

test "a tag is found whatever its case and separators" {
  expect found(feed_unit(), each("P-101A", "p101a", " p 101 a ")) == "P-101A"
}

test "the start of a tag comes before its middle" {
  expect found(feed_unit(), "v101") == "V-101 NRV-101A NRV-101B"
}

test "a description is found by its words, in any order" {
  expect found(feed_unit(), "BYPASS pump") == "V-103"
  expect found(feed_unit(), "boiler") == ""
}

test "a tag that's typed exactly is first, even among near twins" {
  tags = ["P-1010", "P-1-01", "P-101"]
  plant = Plant.new(tags.map(tag => Item { tag, kind: :equipment }))
  expect found(plant, "p-101") == "P-101 P-1-01 P-1010"
}

test "a blank query lists everything, with the equipment first" {
  plant = feed_unit()
  expect Index(plant).find("").sorted() == plant.ids()
  expect found(plant, "")
    .starts_with("ST-101A P-101A AN-104 ST-101B P-101B E-120 R-130 TK-100 PH-1 V-100")
}

test "an accent tells two tags apart, but needn't be typed" {
  plant = Plant.new(["PÖ-1", "PO-1", "KÄ-2"].map(tag => Item { tag, kind: :equipment }))
  expect found(plant, "po-1") == "PO-1 PÖ-1"
  expect found(plant, "pö-1") == "PÖ-1 PO-1"
  expect found(plant, "ka2") == "KÄ-2"
}

test "any item is the first match for its own tag, in either case" (seed: u64) {
  var rng = random.new(seed)
  pieces: List<Text> = ["P", "O", "Ö", "O\u{308}", "Ø", "É", "E", "Й", "И", "1", "¹", "-", ".", "/"]
  var items = Map<Text, Item>()
  for _ in 0..20 {
    tag = List.filled_by(1 + rng.below(2), _ => pick(edit rng, pieces)).join("")
    item = Item { tag, kind: pick(edit rng, Kind.all), description: pick(edit rng, pieces) }
    items[unicode.name_key(tag)] = item  // A plant file can't have two tags with one key.
  }

  plant = Plant.new(items.values())
  index = Index(plant)
  for id, item in plant.items {
    expect index.find(item.tag).first() == id and index.find(unicode.lower(item.tag)).first() == id
  }
}

// Pumps P1, P2 and so on, with these descriptions.
fn pumps(descriptions: [Text]) -> Plant {
  Plant.new(List.filled_by(descriptions.size, at => {
    Item { tag: "P{at + 1}", kind: :equipment, description: descriptions[at] }
  }))
}

test "a description that's typed in full comes before its twin" {
  expect found(pumps(["Boiler feed pump A", "Boiler feed pump B"]), "Boiler feed pump B") == "P2 P1"
  expect found(feed_unit(), "pump a discharge") == "V-102 J-2 J-3 D-102 V-112"
}

test "whole words come before parts of words" {
  expect found(pumps(["Main feed pump 12", "Main feed pump 2, spare"]), "feed pump 2") == "P2 P1"
}

// The model: 1 if the description is just the words, 2 if it has each whole, and otherwise 3. It
// tries every position, and knows only the letters and digits that the test draws.
fn model_rank(description: Str, query: Str) -> Int {
  (folded, typed) = (text_search.fold(description), text_search.fold(query))
  if folded.words().list() == typed.words().list() { return 1 }

  chars = " {folded} ".char_list()
  is_each_whole = typed.words().all(word => {
    sought = word.char_list()
    var is_whole = false
    for at in 1..chars.size - sought.size {
      beside = [chars[at - 1], chars[at + sought.size]]
      is_joined = beside.any(char => char is 'a'..='z' | '0'..='9' | 'ж' | '弁' | '٢')
      if chars[at..at + sought.size] == sought and not is_joined { is_whole = true }
    }

    is_whole
  })

  if is_each_whole { 2 } else { 3 }
}

fn random_phrase(edit rng: random.Rng, pieces: [Text], most: Int) -> Text {
  gaps: List<Text> = [" ", " ", " ", " ", "", "", "-", ", ", "—", "\u{a0} "]
  var phrase = pick(edit rng, pieces)
  for _ in 0..rng.below(most) { phrase.add(pick(edit rng, gaps) + pick(edit rng, pieces)) }
  phrase
}

test "matches by description are in order of closeness, after those by tag" (seed: u64) {
  var rng = random.new(seed)
  all: List<Text> = ["a", "A", "Ä", "a\u{308}", "b", "2", "12", "Ж", "弁", "٢", "a-a", "(b)"]
  pieces = List.filled_by(3, _ => pick(edit rng, all))
  var items = List<Item>()
  for id in 0..20 {
    tag = "{pick(edit rng, ["X", "X", "X", "A", "B2"])}-{"x".repeat(id + 1)}"
    description = random_phrase(edit rng, pieces, 4)
    items.push(Item { tag, kind: pick(edit rng, Kind.all), description })
  }

  index = Index(Plant.new(items))
  tags_only = Index(Plant.new(items.map(item => Item { ..item, description: "" })))
  for _ in 0..10 {
    query = random_phrase(edit rng, pieces, 3) + pick(edit rng, ["", " "])
    by_tag = tags_only.find(query)

    // A blank query gives the order of ties.
    by_description = index.find("").filter(id => {
      text_search.fold(query).words().all(word => text_search.contains(items[id].description, word))
        and not by_tag.has(id)
    })

    expect index.find(query)
      == by_tag + by_description.sorted_by(id => model_rank(items[id].description, query))
  }
}
