import random
import ./plant_file
import ./samples { feed_unit, job_for, random_plant, tags_of }

// Returns the boundary's tags, or the open path's.
fn answer(plant: Plant, target: Str, leaks: [Str] = []) -> Text {
  match isolate(plant, job_for(plant, target, leaks)) {
    :enclosed(section) => "close {tags_of(plant, section.boundary)}"
    :open(path) => "open {tags_of(plant, path)}"
  }
}

test "the boundary has the closed bypass, and goes past the one-way valve" {
  expect answer(feed_unit(), "P-101A") == "close V-101 V-103 V-104 V-102"
}

test "a marked leak pushes the boundary outward" {
  expect answer(feed_unit(), "P-101A", ["V-101"]) == "close V-103 V-104 V-100 V-111 V-102"
}

test "a leak in the plant file pushes the boundary outward" {
  expect answer(feed_unit(), "P-101B") == "close V-111 V-102 V-103 V-120 V-122"
}

test "a valve can't isolate itself" {
  expect answer(feed_unit(), "V-121") == "close V-120 V-122 V-130"
}

test "leaks all the way to the tank leave no boundary" {
  expect answer(feed_unit(), "P-101A", ["V-101", "V-100"])
    == "open TK-100 V-100 J-1 V-101 ST-101A P-101A"
}

test "a one-way valve isn't trusted to hold back an outlet" {
  expect answer(feed_unit(), "R-130") == "open PH-1 NRV-130 R-130"
}

test "a source can't be cut off from itself" {
  expect answer(feed_unit(), "TK-100") == "open TK-100"
}

test "a valve with the section on both sides isn't on the boundary" {
  plant = plant_file.parse("""
    source S
    valve IN
    junction J
    equipment P
    valve RECYCLE
    pipe S -> IN -> J -> P -> RECYCLE -> J
    """)
  expect answer(plant, "P") == "close IN"
}

// The model knows only the list of pipes. It adds to the wet items until nothing changes.
fn model_wet(plant: Plant, target: Id, holds: Set<Id>) -> Set<Id> {
  var wet = Set.of([target])
  for _ in plant.items {
    for pipe in plant.pipes {
      if wet.has(pipe.from) and not holds.has(pipe.to) { wet.add(pipe.to) }
      if wet.has(pipe.to) and not holds.has(pipe.from) { wet.add(pipe.from) }
    }
  }

  wet
}

test "the section is the smallest that sound valves enclose" (seed: u64) {
  var rng = random.new(seed)
  plant = random_plant(edit rng)
  marked_leaks = Set.of([Id(rng.below(plant.items.size))])
  for target in plant.ids() {
    holds = Set.of(plant.ids().filter(id => {
      plant.items[id].kind is :valve
        and not (plant.items[id].is_leaking or marked_leaks.has(id) or id == target)
    }))

    wet = model_wet(plant, target, holds)
    is_live = wet.any(id => plant.items[id].kind is :source | :outlet)
    :enclosed(section) = isolate(plant, Job { target, marked_leaks }) else {
      expect is_live
      continue
    }

    var wet_side = Set<Id>(), dry_side = Set<Id>()
    for pipe in plant.pipes {
      for (valve, end) in [(pipe.from, pipe.to), (pipe.to, pipe.from)] {
        if not holds.has(valve) { continue }
        if wet.has(end) { wet_side.add(valve) } else { dry_side.add(valve) }
      }
    }

    expect not is_live
    expect section.boundary.sorted() == wet_side.intersection(dry_side).keys().sorted()
    expect section.inside.sorted() == wet.union(wet_side.difference(dry_side)).keys().sorted()
  }
}

// The fewest pipes from the target to each item, along paths that go through no valve that holds.
fn model_distances(plant: Plant, target: Id, holds: [Id]) -> Map<Id, Int> {
  var distances = Map.of_pairs([(target, 0)])
  for distance in 0..plant.items.size {
    for pipe in plant.pipes {
      for (near, far) in [(pipe.from, pipe.to), (pipe.to, pipe.from)] {
        if distances.get(near) == distance and not holds.has(near) and not distances.has(far) {
          distances[far] = distance + 1
        }
      }
    }
  }

  distances
}

test "an open path is a shortest one, and so is the route to each item" (seed: u64) {
  var rng = random.new(seed)
  plant = random_plant(edit rng)
  for target in plant.ids() {
    holds = plant.ids().filter(id => {
      plant.items[id].kind is :valve and not plant.items[id].is_leaking and id != target
    })

    distances = model_distances(plant, target, holds)
    match isolate(plant, Job { target }) {
      :open(path) => {
        live = plant.ids().filter(id => plant.items[id].kind is :source | :outlet)
        expect live.filter_map(id => distances.get(id)).min() == path.size - 1
      }
      :enclosed(section) => for id in plant.ids() {
        route = section.route_to(id) else {
          expect not distances.has(id)
          continue
        }

        expect route.first() == target and route.last() == id
        expect distances.get(id) == route.size - 1
        for at in 1..route.size {
          expect plant.neighbors[route[at - 1]].has(route[at]) and not holds.has(route[at - 1])
        }
      }
    }
  }
}
