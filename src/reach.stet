// Where flow can get to along the arrows, while some valves are shut.
import graph { Graph }
import ./plant { Id, Pipe, Plant }

part proofs/reach

pub type Direction = downstream | upstream

// Flags each item that a start can send flow to, or for `upstream`, that can send flow to a start.
// `shut` has every valve that's closed, whatever the plant file records.
pub fn reach(plant: Plant, shut: [Id], direction: Direction, starts: [Id]) -> List<Bool> {
  claim result.size == plant.items.size
  claim every id in 0..plant.items.size {
    result[id] == is_reached(plant, shut, direction, starts, id)
  }

  is_open = open_flags(plant, shut)
  steps = open_steps(plant.pipes, is_open, direction)
  open_starts = starts.filter(id => is_open[id]).map(id => Int(id))
  order = search(plant.items.size, steps, open_starts)
  flags = flags_of(plant.items.size, order)

  // A route leads to each item that was found.
  prove every at in 0..order.size { is_reached(plant, shut, direction, starts, order[at]) } by {
    found_is_reached(plant, shut, direction, starts, order, at)
  }

  // No step leads out of what was found, so no route can.
  prove every step in steps {
    if flags[step.0] { flags[step.1] }
  }

  prove misses_nothing(plant, shut, direction, starts, flags)
  prove every id in 0..plant.items.size {
    if is_reached(plant, shut, direction, starts, id) { flags[id] }
  } by {
    reached_is_flagged(plant, shut, direction, starts, flags, id)
  }

  flags
}

pub fn open_flags(plant: Plant, shut: [Id]) -> List<Bool> {
  claim result.size == plant.items.size
  claim every id in 0..plant.items.size { result[id] == lets_flow(plant, shut, id) }

  var is_open = List.filled(plant.items.size, true)
  for valve in shut { is_open[valve] = false }

  is_open
}

pub fn open_steps(pipes: [Pipe], is_open: [Bool], direction: Direction) -> List<(Int, Int)> {
  claim every step in result {
    0 <= step.0 < is_open.size
      and 0 <= step.1 < is_open.size
      and is_open[step.0]
      and is_open[step.1]
      and is_arrow(pipes, direction, step.0, step.1)
  }

  claim every near in 0..is_open.size {
    every far in 0..is_open.size {
      if is_open[near] and is_open[far] and is_arrow(pipes, direction, near, far) {
        result.has((near, far))
      }
    }
  }

  var steps = List<(Int, Int)>()
  for pipe in pipes {
    if not is_open[pipe.from] or not is_open[pipe.to] { continue }
    if pipe.is_two_way or direction is :downstream { steps.push((pipe.from, pipe.to)) }
    if pipe.is_two_way or direction is :upstream { steps.push((pipe.to, pipe.from)) }
  }

  steps
}

// Returns the starts and all that the steps lead to from them, nearest first.
fn search(size: Size, steps: [(Int, Int)], starts: [Int]) -> List<u32> {
  claim every id in result { id < size }
  claim every start in starts {
    any id in result { id == start }
  }

  claim every step in steps {
    if any id in result { id == step.0 } {
      any id in result { id == step.1 }
    }
  }

  claim every at, id in result {
    starts.has(Int(id)) or any before in 0..at { steps.has((Int(result[before]), Int(id))) }
  }

  edges = Graph.from_edges(size, steps) else panic("a plant has fewer than 2^30 items and pipes")

  // allow(slow-guard): checking the starts costs less than the search does
  edges.reachable(starts)
}

fn flags_of(size: Size, ids: [u32]) -> List<Bool> {
  claim result.size == size
  claim every id in 0..size {
    result[id] == any each in ids { each == id }
  }

  var flags = List.filled(size, false)
  for flagged in ids { flags[flagged] = true }

  flags
}

// The rules below share no helper with the code above.

pub spec fn lets_flow(plant: Plant, shut: [Id], id: Id) -> Bool {
  0 <= id < plant.items.size and not shut.has(id)
}

// Whether a pipe flows from one item to the other.
pub spec fn feeds(pipes: [Pipe], from: Id, to: Id) -> Bool {
  any pipe in pipes {
    (pipe.from == from and pipe.to == to)
      or (pipe.is_two_way and pipe.from == to and pipe.to == from)
  }
}

pub spec fn is_arrow(pipes: [Pipe], direction: Direction, near: Id, far: Id) -> Bool {
  if direction is :downstream { feeds(pipes, near, far) } else { feeds(pipes, far, near) }
}

// A list of ids that can be of any length.
pub spec data Route { ids: List<Id> }

// The ids go from `start` to `end` along pipes, keep to the direction, and meet no closed valve.
pub spec fn is_route(
  plant: Plant,
  shut: [Id],
  direction: Direction,
  start: Id,
  end: Id,
  ids: [Id],
) -> Bool {
  ids.size > 0
    and ids[0] == start
    and ids[ids.size - 1] == end
    and (every id in ids { lets_flow(plant, shut, id) })
    and every at in 1..ids.size { is_arrow(plant.pipes, direction, ids[at - 1], ids[at]) }
}

pub spec fn leads(plant: Plant, shut: [Id], direction: Direction, start: Id, end: Id) -> Bool {
  any route: Route { is_route(plant, shut, direction, start, end, route.ids) }
}

pub spec fn is_reached(
  plant: Plant,
  shut: [Id],
  direction: Direction,
  starts: [Id],
  id: Id,
) -> Bool {
  any start in starts { leads(plant, shut, direction, start, id) }
}
