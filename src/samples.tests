// Plants, and jobs on them, for the tests of several modules.
import random
import ./draft
import ./isolation { Job, Section }
import ./plant { Id, Item, Kind, Pipe, Plant }
import ./plant_file
import ./report { Report }

pub const feed_unit_file: Str = embed "../plants/feed-unit.plant"

pub fn feed_unit() -> Plant { plant_file.parse(feed_unit_file) }

// V-2 and V-3 are sound, whatever their descriptions say.
pub const described_leaks_file = """
  source S
  valve V-1 "Suction, passing"
  equipment P-1 "Feed pump"
  drain D-1 "Leak-off drain"
  valve V-2 "Discharge, leaking"
  valve V-3 "Header block, LEAK-tested"
  outlet H
  pipe S -> V-1 -> P-1 -> V-2 -> V-3 -> H
  pipe P-1 -> D-1
  """

// B-2 is declared first, though the flow meets it last.
pub const spare_pump_file = """
  source TK
  valve A-1
  equipment P-A
  valve A-2
  valve B-2 closed
  equipment P-B
  valve B-1 closed
  consumer BURNER
  pipe TK -> A-1 -> P-A -> A-2 -> BURNER
  pipe TK -> B-1 -> P-B -> B-2 -> BURNER
  """

// Only what RV relieves could get from S2 to C.
pub const relief_file = """
  source S1
  source S2
  valve V1
  equipment P
  valve V2
  junction J
  consumer C
  one-way RV closed
  pipe S1 -> V1 -> P -> V2 -> J -> C
  pipe S2 -> RV -> J
  """

pub fn id_of(plant: Plant, tag: Str) -> Id {
  plant.items.find_where(item => item.tag == tag) else panic("there's no {tag}")
}

pub fn ids_of(plant: Plant, tags: [Str]) -> Set<Id> { Set.of(tags.map(tag => id_of(plant, tag))) }

pub fn tags_of(plant: Plant, ids: [Id]) -> Text { ids.map(id => plant.items[id].tag).join(" ") }

pub fn job_for(plant: Plant, target: Str, leaks: [Str] = []) -> Job {
  Job { target: id_of(plant, target), marked_leaks: ids_of(plant, leaks) }
}

pub fn section_for(plant: Plant, target: Str) -> Section {
  :enclosed(section) =
    isolation.isolate(plant, job_for(plant, target)) else panic("{target} has no boundary")
  section
}

// A report on an item of the feed unit.
pub fn report_for(target: Str, leaks: [Str] = [], switched: [Str] = []) -> Report {
  plant = feed_unit()
  Report(plant, job_for(plant, target, leaks), ids_of(plant, switched))
}

// The draft for an item of the feed unit, if it were printed alone and now, from unit.plant.
pub fn draft_alone(target: Str, leaks: [Str] = [], switched: [Str] = []) -> Text {
  draft.text(feed_unit(), report_for(target, leaks, switched), "unit.plant", Clock.now())
}

// Builds a tangled plant, which needn't be one that a plant file could describe.
pub fn random_plant(edit rng: random.Rng) -> Plant {
  kinds: List<Kind> = Kind.all + [:valve, :valve, :valve, :valve, :valve, :equipment, :equipment]
  var items = List<Item>()
  for id in 0..2 + rng.below(12) {
    kind = kinds[rng.below(kinds.size)]
    is_normally_closed =
      (kind is :valve and rng.below(4) == 0) or (kind is :one_way and rng.below(2) == 0)
    is_leaking = kind is :valve and rng.below(5) == 0
    items.push(Item { tag: "T{id}", kind, is_normally_closed, is_leaking })
  }

  var plant = Plant.new(items)
  for _ in 0..rng.below(2 * items.size) {
    (from, to) = (rng.below(items.size), rng.below(items.size))
    plant.connect(Pipe { from, to, is_two_way: rng.below(4) == 0 })
  }

  plant
}

// Grows a plant that a plant file can describe, with bypasses, loops and pipes side by side.
pub fn random_valid_plant(edit rng: random.Rng) -> Plant {
  var sketch = Sketch {}
  var hubs: List<Id> = [sketch.add(edit rng, :source)]
  kinds: List<Kind> = [:equipment, :equipment, :equipment, :junction, :consumer, :outlet, :source]
  for _ in 0..1 + rng.below(6) {
    kind = pick(edit rng, kinds)
    hub = sketch.add(edit rng, kind)
    feeder = pick(edit rng, hubs)
    sketch.run(edit rng, feeder, hub)
    hubs.push(hub)
    if kind is :junction or rng.below(3) == 0 {
      drain = sketch.add(edit rng, :drain)
      sketch.pipes.push(Pipe { from: hub, to: drain })
    }
  }

  for _ in 0..rng.below(4) {
    (from, to) = (pick(edit rng, hubs), pick(edit rng, hubs))
    if from != to { sketch.run(edit rng, from, to) }
  }

  var plant = Plant.new(sketch.items)
  for pipe in sketch.pipes { plant.connect(pipe) }
  plant
}

pub fn random_valves(edit rng: random.Rng, plant: Plant) -> Set<Id> {
  Set.of(plant.ids().filter(id => plant.items[id].kind is :valve and rng.below(4) == 0))
}

pub fn pick<T: Copy>(edit rng: random.Rng, choices: [T]) -> T { choices[rng.below(choices.size)] }

type Sketch { items: List<Item> = [], pipes: List<Pipe> = [] }

// Most of these look like some other part of a plant file.
const tag_prefixes: List<Text> = ["T-", "t", "#", "pipe", "leaking", "Ü/"]

const descriptions: List<Text> = [
  "",
  "",
  "Feed",
  `2" suction, #1`,
  "was leaking",
  "LEAK-tested",
  "bLeAk",
  "lea k, léak",
  "closed drain",
  "A -> B",
  `6" x 4"`,
]

fn Sketch.add(edit self, edit rng: random.Rng, kind: Kind) -> Id {
  id = @items.size
  tag = "{pick(edit rng, tag_prefixes)}{id}"
  description = pick(edit rng, descriptions)
  is_normally_closed =
    (kind is :valve and rng.below(5) == 0) or (kind is :one_way and rng.below(2) == 0)
  is_leaking = kind is :valve and rng.below(5) == 0
  @items.push(Item { tag, kind, description, is_normally_closed, is_leaking })
  id
}

// Joins two items by a run of pipes, which may have valves along it.
fn Sketch.run(edit self, edit rng: random.Rng, from: Id, to: Id) {
  is_two_way = rng.below(4) == 0
  var here = from
  for _ in 0..pick(edit rng, [0, 1, 1, 1, 2, 2]) {
    is_one_way = not is_two_way and rng.below(6) == 0
    valve = @add(edit rng, if is_one_way { :one_way } else { :valve })
    @pipes.push(Pipe { from: here, to: valve, is_two_way })
    here = valve
  }

  @pipes.push(Pipe { from: here, to, is_two_way })
}
