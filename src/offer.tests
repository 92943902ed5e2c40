import random
import ./isolation { Job }
import ./plant { Item, Kind, Pipe }
import ./plant_file
import ./samples { feed_unit, ids_of, pick, section_for, spare_pump_file, tags_of }

// Returns each item that has an offer, with its valves.
fn offers_for(plant: Plant, target: Str, switched: [Str] = []) -> List<Text> {
  section = section_for(plant, target)
  closed_today = plant.valves_closed_today(ids_of(plant, switched))
  offers = find(plant, closed_today, section, flow.losses(plant, closed_today, section).unsupplied)
  offers.map((id, valves) => "{plant.items[id].tag}: {tags_of(plant, valves)}")
}

test "the cooler's bypass is offered, unless it's on the boundary" {
  expect offers_for(feed_unit(), "E-120") == ["R-130: V-122", "PH-1: V-122"]
  expect offers_for(feed_unit(), "P-101B") == []
}

test "a valve that's switched to closed isn't offered" {
  expect offers_for(feed_unit(), "P-101A", ["V-111"]) == []
}

test "the valves are in the order of flow, and one that's open today isn't needed" {
  plant = plant_file.parse(spare_pump_file)
  expect offers_for(plant, "P-A") == ["BURNER: B-1 B-2"]
  expect offers_for(plant, "P-A", ["B-1"]) == ["BURNER: B-2"]
}

test "fewer valves are preferred, but only along the arrows" {
  file = "{spare_pump_file}\nvalve X closed\npipe "
  expect offers_for(plant_file.parse(file + "TK -> X -> BURNER"), "P-A") == ["BURNER: X"]
  expect offers_for(plant_file.parse(file + "BURNER -> X -> TK"), "P-A") == ["BURNER: B-1 B-2"]
}

test "four valves are offered, but not five" {
  more = "valve B-3 closed\nvalve B-4 closed\nvalve B-5 closed\n"
  plant = plant_file.parse(more + spare_pump_file.replace("B-2 ->", "B-2 -> B-3 -> B-4 -> B-5 ->"))
  expect offers_for(plant, "P-A") == []
  expect offers_for(plant, "P-A", ["B-3"]) == ["BURNER: B-1 B-2 B-4 B-5"]
}

// One pump feeds a header, whose items are also tied to each other and to the sources by runs of
// valves. Most of those are closed, and a few are one-way. The pump is item 3.
fn random_tied_plant(edit rng: random.Rng) -> Plant {
  kinds: List<Kind> = [:source, :source, :valve, :equipment, :valve]
  var items = kinds.map(kind => Item { tag: "", kind })
  var pipes = [(0, 2), (2, 3), (3, 4)].map(((from, to)) => Pipe { from, to })
  var hubs: List<Id> = [0, 1, 3]
  for _ in 0..1 + rng.below(4) {
    hubs.push(items.size)
    pipes.push(Pipe { from: 4, to: items.size })
    items.push(Item { tag: "", kind: :equipment })
  }

  for _ in 0..2 + rng.below(6) {
    var here = pick(edit rng, hubs)
    is_two_way = rng.below(3) == 0
    for _ in 0..1 + rng.below(5) {
      pipes.push(Pipe { from: here, to: items.size, is_two_way })
      here = items.size
      kind: Kind = if not is_two_way and rng.below(8) == 0 { :one_way } else { :valve }
      items.push(Item { tag: "", kind, is_normally_closed: rng.below(4) > 0 })
    }

    pipes.push(Pipe { from: here, to: pick(edit rng, hubs), is_two_way })
  }

  var plant = Plant.new(items)
  for pipe in pipes { plant.connect(pipe) }
  plant
}

// The model: the valves to open along each route that begins with `route`, follows the arrows
// through nothing that's `barred`, and ends at the item.
fn model_ways(
  plant: Plant,
  route: [Id],
  end: Id,
  closed_today: [Id],
  barred: [Id],
) -> List<List<Id>> {
  here = route[route.size - 1]
  if here == end { return [route.filter(id => closed_today.has(id))] }

  var ways = List<List<Id>>()
  for pipe in plant.pipes {
    next = if pipe.from == here { pipe.to } else { pipe.from }
    can_enter = pipe.from == here or (pipe.is_two_way and pipe.to == here)
    if can_enter and not route.has(next) and not barred.has(next) {
      ways.append(model_ways(plant, route + [next], end, closed_today, barred))
    }
  }

  ways
}

test "an offer is one of the best routes, and there's one just if that takes four or fewer" (
  seed: u64,
) {
  var rng = random.new(seed)
  plant = random_tied_plant(edit rng)
  valves = plant.ids().filter(id => plant.items[id].kind is :valve)
  switched = Set.of(valves.filter(_ => rng.below(10) == 0))
  marked_leaks = Set.of(valves.filter(_ => rng.below(10) == 0))
  closed_today = plant.valves_closed_today(switched)
  for target in plant.ids() {
    :enclosed(section) = isolation.isolate(plant, Job { target, marked_leaks }) else continue
    unsupplied = flow.losses(plant, closed_today, section).unsupplied
    offers = find(plant, closed_today, section, unsupplied)
    barred = section.boundary
      + closed_today.filter(id => switched.has(id) or plant.items[id].kind is :one_way)
    for id in unsupplied {
      ways = [0, 1].flat_map(source => model_ways(plant, [source], id, closed_today, barred))
      fewest = ways.map(way => way.size).min()
      if offers.get(id) is some(offer) {
        expect ways.has(offer) and offer.size == fewest and offer.size <= 4
        opened = plant.valves_closed_today(switched.union(Set.of(offer)))
        expect not flow.losses(plant, opened, section).unsupplied.has(id)
      } else {
        expect ways.all(way => way.size > 4)
      }
    }
  }
}
