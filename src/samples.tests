// Plants for the tests of several modules.
import random
import ./plant { Id, Item, Kind, Pipe, Plant }
import ./plant_file

pub const feed_unit_file: Str = embed "../plants/feed-unit.plant"

pub fn feed_unit() -> Plant { plant_file.parse(feed_unit_file) }

pub fn id_of(plant: Plant, tag: Str) -> Id {
  plant.items.find_where(item => item.tag == tag) else panic("there's no {tag}")
}

pub fn tags_of(plant: Plant, ids: [Id]) -> Text { ids.map(id => plant.items[id].tag).join(" ") }

// Builds a tangled plant, which needn't be one that a plant file could describe.
pub fn random_plant(edit rng: random.Rng) -> Plant {
  kinds: List<Kind> = Kind.all + [:valve, :valve, :valve, :valve, :valve, :equipment, :equipment]
  var items = List<Item>()
  for id in 0..2 + rng.below(12) {
    kind = kinds[rng.below(kinds.size)]
    is_closed = kind is :valve and rng.below(4) == 0
    is_leaking = kind is :valve and rng.below(5) == 0
    items.push(Item { tag: "T{id}", kind, is_closed, is_leaking })
  }

  var plant = Plant.new(items)
  for _ in 0..rng.below(2 * items.size) {
    (from, to) = (rng.below(items.size), rng.below(items.size))
    plant.connect(Pipe { from, to, is_two_way: rng.below(4) == 0 })
  }

  plant
}
