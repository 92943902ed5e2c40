import random
import unicode
import ./plant { Item, Kind }
import ./samples { feed_unit, pick, tags_of }

fn found(plant: Plant, query: Str) -> Text { tags_of(plant, Index(plant).find(query)) }

test "a tag is found whatever its case and separators" {
  expect found(feed_unit(), each("P-101A", "p101a", " p 101 a ")) == "P-101A"
}

test "the start of a tag comes before its middle" {
  expect found(feed_unit(), "v101") == "V-101 NRV-101A NRV-101B"
}

test "a description is found by its words, in any order" {
  expect found(feed_unit(), "BYPASS pump") == "V-103"
  expect found(feed_unit(), "boiler") == ""
}

test "a tag that's typed exactly is first, even among near twins" {
  tags = ["P-1010", "P-1-01", "P-101"]
  plant = Plant.new(tags.map(tag => Item { tag, kind: :equipment }))
  expect found(plant, "p-101") == "P-101 P-1-01 P-1010"
}

test "a blank query lists everything, with the equipment first" {
  plant = feed_unit()
  expect Index(plant).find("").sorted() == plant.ids()
  expect found(plant, "")
    .starts_with("ST-101A P-101A AN-104 ST-101B P-101B E-120 R-130 TK-100 PH-1 V-100")
}

test "an accent tells two tags apart, but needn't be typed" {
  plant = Plant.new(["PÖ-1", "PO-1", "KÄ-2"].map(tag => Item { tag, kind: :equipment }))
  expect found(plant, "po-1") == "PO-1 PÖ-1"
  expect found(plant, "pö-1") == "PÖ-1 PO-1"
  expect found(plant, "ka2") == "KÄ-2"
}

test "any item is the first match for its own tag, in either case" (seed: u64) {
  var rng = random.new(seed)
  pieces: List<Text> = ["P", "O", "Ö", "O\u{308}", "Ø", "É", "E", "Й", "И", "1", "¹", "-", ".", "/"]
  var items = Map<Text, Item>()
  for _ in 0..20 {
    tag = List.filled_by(1 + rng.below(2), _ => pick(edit rng, pieces)).join("")
    item = Item { tag, kind: pick(edit rng, Kind.all), description: pick(edit rng, pieces) }
    items[unicode.name_key(tag)] = item  // A plant file can't have two tags with one key.
  }

  plant = Plant.new(items.values())
  index = Index(plant)
  for id, item in plant.items {
    expect index.find(item.tag).first() == id and index.find(unicode.lower(item.tag)).first() == id
  }
}

// Pumps P1, P2 and so on, with these descriptions.
fn pumps(descriptions: [Text]) -> Plant {
  Plant.new(List.filled_by(descriptions.size, at => {
    Item { tag: "P{at + 1}", kind: :equipment, description: descriptions[at] }
  }))
}

test "a description that's typed in full comes before its twin" {
  expect found(pumps(["Boiler feed pump A", "Boiler feed pump B"]), "Boiler feed pump B") == "P2 P1"
  expect found(feed_unit(), "pump a discharge") == "V-102 J-2 J-3 D-102 V-112"
}

test "whole words come before parts of words" {
  expect found(pumps(["Main feed pump 12", "Main feed pump 2, spare"]), "feed pump 2") == "P2 P1"
}
