import random
import ./isolation { Job }
import ./plant { Pipe }
import ./plant_file
import ./samples {
  feed_unit, ids_of, random_plant, random_valid_plant, random_valves, section_for, tags_of,
}

// Returns the tags of what loses its supply, and of what's dead-headed.
fn lost_for(plant: Plant, target: Str, switched: [Str] = []) -> (Text, Text) {
  lost =
    losses(plant, plant.valves_closed_today(ids_of(plant, switched)), section_for(plant, target))
  (tags_of(plant, lost.unsupplied), tags_of(plant, lost.dead_headed))
}

test "the other pump keeps the reactor fed" {
  expect lost_for(feed_unit(), "P-101A") == ("AN-104", "")
}

test "a bypass that's normally closed doesn't keep anything fed" {
  expect lost_for(feed_unit(), "E-120") == ("R-130 PH-1", "ST-101B P-101B")
}

test "a bypass that's open today keeps the reactor fed" {
  expect lost_for(feed_unit(), "E-120", ["V-122"]) == ("", "")
}

test "with the other pump shut in, the reactor loses its feed, and that pump isn't listed" {
  expect lost_for(feed_unit(), "P-101A", ["V-111"]) == ("AN-104 E-120 R-130 PH-1", "")
}

test "a ring main feeds from its other side, but a pipe with an arrow doesn't flow backward" {
  ring = """
    source S
    junction J
    valve V1
    equipment P
    valve V2
    equipment X
    junction K
    consumer C
    pipe S -> J -> V1 -> P -> V2 -> X <-> K -> C
    pipe J -> K
    """

  // X is still fed, but from its only open side.
  expect lost_for(plant_file.parse(ring), "P") == ("", "X")
  expect lost_for(plant_file.parse(ring.replace("<->", "->")), "P") == ("X", "")
}

test "a pump in a closed loop is dead-headed" {
  plant = plant_file.parse("""
    source TOP-UP
    equipment P
    valve IN
    equipment E
    valve OUT
    pipe TOP-UP -> P -> IN -> E -> OUT -> P
    """)
  expect lost_for(plant, "E") == ("", "P")
}

test "a filter on a two-way spur loses its flow, but a gauge on one never had any" {
  plant = plant_file.parse("""
    source S
    junction J
    outlet O
    equipment FILTER
    equipment GAUGE
    valve V
    consumer BOILER
    pipe S -> J -> O
    pipe J <-> FILTER <-> V <-> BOILER
    pipe J <-> GAUGE
    """)
  expect lost_for(plant, "BOILER") == ("", "FILTER")
}

test "a return to the tank is a way out" {
  plant = plant_file.parse("""
    source TANK
    equipment P
    valve V
    consumer BOILER
    pipe TANK -> P -> V -> BOILER
    pipe P -> TANK
    """)
  expect lost_for(plant, "BOILER") == ("", "")
}

test "a gauge isn't a way out" {
  plant = plant_file.parse("""
    source S
    equipment P
    equipment GAUGE
    valve V
    consumer BOILER
    pipe S -> P -> V -> BOILER
    pipe P -> GAUGE
    """)
  expect lost_for(plant, "BOILER") == ("", "P")
}

test "a valve that's normally closed supplies nothing, even if it leaks" {
  plant = plant_file.parse("""
    source S
    source SPARE
    valve V1
    equipment P
    valve V2
    valve TIE closed leaking
    consumer C
    pipe S -> V1 -> P -> V2 -> C
    pipe SPARE -> TIE -> C
    """)
  expect lost_for(plant, "P") == ("C", "")
}

test "the two-way pipe that feeds a pump isn't also its way out" {
  plant = plant_file.parse("""
    source TANK
    equipment P1
    equipment P2
    one-way N1
    one-way N2
    junction J
    valve V
    consumer BOILER
    pipe TANK <-> P1 -> N1 -> J -> V -> BOILER
    pipe TANK <-> P2 -> N2 -> J
    """)
  expect lost_for(plant, "BOILER") == ("", "P1 P2")
}

test "a pump that only fills a vessel has no way out by the two-way pipe that feeds it" {
  plant = plant_file.parse("""
    source TANK
    equipment P
    valve V
    equipment VESSEL
    pipe TANK <-> P -> V -> VESSEL
    """)
  expect lost_for(plant, "VESSEL") == ("", "P")
}

test "a pump in a loop off a header is dead-headed, unless another branch stays open" {
  side_loop = """
    source S
    junction J
    outlet O
    equipment P
    valve IN
    equipment FILTER
    valve OUT
    pipe S -> J -> O
    pipe J <-> P -> IN -> FILTER -> OUT -> J
    """
  expect lost_for(plant_file.parse(side_loop), "FILTER") == ("", "P")

  with_spare = side_loop + "\nequipment SPARE\npipe P -> SPARE -> J"
  expect lost_for(plant_file.parse(with_spare), "FILTER") == ("", "")
}

// README.md warns of the next three.
test "an item on two-way pipes between two sources counts as still flowing" {
  file = """
    source S1
    source S2
    equipment P1
    equipment P2
    junction J
    valve V
    consumer C
    pipe S1 <-> P1 <-> J <-> P2 <-> S2
    pipe J -> V -> C
    """
  expect lost_for(plant_file.parse(file), "C") == ("", "")
  expect lost_for(
    plant_file.parse(file.replace("P1 <-> J <-> P2 <-> S2", "P1 -> J\npipe S2 -> P2 -> J")),
    "C",
  ) == ("", "P1 P2")
}

test "a consumer passes a supply on just if an arrow leads out of it" {
  file = """
    source GAS
    source OIL
    valve IN
    equipment FILTER
    valve OUT
    junction J
    consumer BURNER
    consumer PILOT
    pipe GAS -> IN -> FILTER -> OUT -> J <-> BURNER
    pipe J -> PILOT
    pipe OIL -> BURNER
    """
  expect lost_for(plant_file.parse(file), "FILTER") == ("", "")
  expect lost_for(plant_file.parse(file.replace("<->", "->")), "FILTER") == ("PILOT", "")
}

test "circulating through another branch of a closed loop isn't a way out" {
  plant = plant_file.parse("""
    source TOP-UP
    equipment P
    valve IN
    equipment E
    valve OUT
    equipment OTHER
    pipe TOP-UP -> P -> IN -> E -> OUT -> P
    pipe P -> OTHER -> P
    """)
  expect lost_for(plant, "E") == ("", "P OTHER")
}

test "coolers that could only be fed backward, from where they discharge, lose their flow" {
  plant = plant_file.parse("""
    source S
    valve IN
    equipment P
    valve OUT
    junction J
    equipment E1
    equipment E2
    junction K1
    junction K2
    outlet O
    pipe S -> IN -> P -> OUT -> J
    pipe J -> E1 <-> K1
    pipe J -> E2 <-> K2
    pipe S -> K1 -> K2 -> O
    """)
  expect lost_for(plant, "P") == ("", "E1 E2")
}

// The model: everywhere that flow can get to from one item, by the list of pipes alone.
fn model_flow(plant: Plant, start: Id, shut: [Id]) -> Set<Id> {
  var wet = Set.of([start])
  for _ in plant.items {
    for pipe in plant.pipes {
      if wet.has(pipe.from) and not shut.has(pipe.to) { wet.add(pipe.to) }
      if pipe.is_two_way and wet.has(pipe.to) and not shut.has(pipe.from) { wet.add(pipe.from) }
    }
  }

  wet
}

fn model_is_fed(plant: Plant, id: Id, shut: [Id]) -> Bool {
  plant.ids()
    .any(from => plant.items[from].kind is :source and model_flow(plant, from, shut).has(id))
}

fn model_has_way_out(plant: Plant, id: Id, shut: [Id]) -> Bool {
  model_flow(plant, id, shut).any(end => plant.items[end].kind is :source | :outlet | :consumer)
}

type Way { items: List<Id> = [], pipes: List<Int> = [] }

// Every path from `here` to a source, an outlet or a consumer, ignoring arrows.
fn model_ways(plant: Plant, here: Id, avoided: [Id]) -> List<Way> {
  if avoided.has(here) { return [] }
  if plant.items[here].kind is :source | :outlet | :consumer { return [Way {}] }

  var ways = List<Way>()
  for index, pipe in plant.pipes {
    if pipe.from != here and pipe.to != here { continue }
    next = if pipe.from == here { pipe.to } else { pipe.from }
    for way in model_ways(plant, next, avoided + [here]) {
      ways.push(Way { items: way.items + [here], pipes: way.pipes + [index] })
    }
  }

  ways
}

fn model_is_dead_end(plant: Plant, id: Id, shut: [Id]) -> Bool {
  ways = model_ways(plant, id, shut)
  not ways.any(a => ways.any(b => {
    a.items.all(item => item == id or not b.items.has(item))
      and a.pipes.all(pipe => not b.pipes.has(pipe))
  }))
}

// The items on each route that begins with `way`, follows the arrows without turning round, and
// either goes from a source to an exit or comes back to where it began.
fn model_streams(plant: Plant, way: Way, shut: [Id], exits: [Id]) -> Set<Id> {
  (start, here) = (way.items[0], way.items[way.items.size - 1])
  var moving = Set<Id>()
  if plant.items[start].kind is :source and exits.has(here) { moving.extend(way.items) }
  for index, pipe in plant.pipes {
    can_enter = pipe.from == here or (pipe.is_two_way and pipe.to == here)
    next = if pipe.from == here { pipe.to } else { pipe.from }
    if not can_enter or way.pipes.has(index) or shut.has(next) { continue }
    if next == start { moving.extend(way.items) }
    if way.items.has(next) { continue }

    longer = Way { items: way.items + [next], pipes: way.pipes + [index] }
    moving.add_all(model_streams(plant, longer, shut, exits))
  }

  moving
}

// The items that are fed, and that flow could pass through. It may also leave by `more_exits`.
fn model_moving(plant: Plant, shut: [Id], more_exits: [Id]) -> Set<Id> {
  exits = plant.ids().filter(id => plant.items[id].kind is :source | :outlet | :consumer)
  var moving = Set<Id>()
  for start in plant.ids() {
    if shut.has(start) or not model_is_fed(plant, start, shut) { continue }
    moving.add_all(model_streams(plant, Way { items: [start] }, shut, exits + more_exits))
  }

  moving
}

// It's where two-way pipes meet arrows that a way in is most easily taken for a way out.
fn random_mixed_plant(edit rng: random.Rng) -> Plant {
  drawn = if rng.below(4) == 0 { random_plant(edit rng) } else { random_valid_plant(edit rng) }
  var plant = Plant.new(drawn.items)
  for pipe in drawn.pipes {
    plant.connect(Pipe { ..pipe, is_two_way: rng.below(2) == 0 })
  }

  plant
}

test "whatever flow could pass through before, and couldn't after, is listed" (seed: u64) {
  var rng = random.new(seed)
  plant = random_mixed_plant(edit rng)
  now = plant.ids().filter(id => plant.items[id].is_normally_closed)
  for target in plant.ids() {
    :enclosed(section) = isolation.isolate(plant, Job { target }) else continue
    lost = losses(plant, now, section)
    moving_after = model_moving(plant, now + section.boundary, [])
    for id in model_moving(plant, now, section.boundary).difference(moving_after) {
      is_served = plant.items[id].kind is :equipment | :consumer | :outlet
      if is_served and not section.inside.has(id) {
        expect lost.unsupplied.has(id) or lost.dead_headed.has(id)
      }
    }
  }
}

test "the losses match a plain model, and nothing stops flowing unreported" (seed: u64) {
  var rng = random.new(seed)
  expect_model_losses(random_plant(edit rng), Set())
}

test "the losses match a plain model once leaks have pushed the boundary outward" (seed: u64) {
  var rng = random.new(seed)
  plant = if rng.below(2) == 0 { random_plant(edit rng) } else { random_valid_plant(edit rng) }
  marked_leaks = plant.ids().filter(id => plant.items[id].kind is :valve and rng.below(4) == 0)
  expect_model_losses(plant, Set.of(marked_leaks))
}

test "the losses match a plain model where many pipes are two-way" (seed: u64) {
  var rng = random.new(seed)
  expect_model_losses(random_mixed_plant(edit rng), Set())
}

test "the losses match a plain model from any positions of the valves" (seed: u64) {
  var rng = random.new(seed)
  plant = if rng.below(2) == 0 {
    random_mixed_plant(edit rng)
  } else {
    random_valid_plant(edit rng)
  }

  expect_model_losses(plant, random_valves(edit rng, plant), random_valves(edit rng, plant))
}

fn expect_model_losses(plant: Plant, marked_leaks: Set<Id>, switched: Set<Id> = Set()) {
  recorded = Set.of(plant.ids().filter(id => plant.items[id].is_normally_closed))
  now = recorded.difference(switched).union(switched.difference(recorded)).keys()
  for target in plant.ids() {
    :enclosed(section) = isolation.isolate(plant, Job { target, marked_leaks }) else continue
    after = now + section.boundary
    lost = losses(plant, plant.valves_closed_today(switched), section)
    stopped = model_moving(plant, now, section.boundary).difference(model_moving(plant, after, []))
    for id, item in plant.items {
      is_unsupplied = lost.unsupplied.has(id)
      is_dead_headed = lost.dead_headed.has(id)
      if section.inside.has(id) or item.kind is :valve | :one_way | :drain | :junction {
        expect not is_unsupplied and not is_dead_headed
        continue
      }

      is_fed_after = model_is_fed(plant, id, after)
      is_blocked = not model_has_way_out(plant, id, after)
      feeds_boundary = model_flow(plant, id, now).any(end => section.boundary.has(end))
      expect is_unsupplied == (model_is_fed(plant, id, now) and not is_fed_after)
      is_new_dead_end =
        model_is_dead_end(plant, id, after) and not model_is_dead_end(plant, id, now)
      expect is_dead_headed
        == (is_fed_after
          and ((feeds_boundary and is_blocked) or is_new_dead_end or stopped.has(id)))

      flows_now = model_is_fed(plant, id, now) and model_has_way_out(plant, id, now)
      if flows_now and (is_blocked or not is_fed_after) { expect is_unsupplied or is_dead_headed }
    }
  }
}
