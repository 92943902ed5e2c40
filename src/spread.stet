// Everywhere that pressure could spread to from one item, along pipes in either direction.
import ./plant { Id, Plant, is_path, joins }

// How an item was first reached. `distance` counts the pipes between it and the start.
data Arrival { from: Id, distance: Size }

pub type Spread {
  // The items that were reached, nearest first. The stops that were met are among them.
  pub readonly reached: List<Id>,
  arrivals: List<Arrival?>,
}

// Spreads through every item but the stops.
pub fn Spread.new(plant: Plant, start: Id, is_stop: [Bool]) -> Spread {
  require start < plant.items.size, is_stop.size == plant.items.size

  claim result.is_from(plant, start, is_stop)
  claim result.reached.has(start)
  claim every id in result.reached {
    is_stop[id] or every end in plant.neighbors[id] { result.reached.has(end) }
  }

  var reached: List<Id> = [start], arrivals = List<Arrival?>.filled(plant.items.size, none)
  arrivals[start] = Arrival { from: start, distance: 0 }

  var done = 0
  while done < reached.size {
    // Each arrival is one pipe on from an earlier one, which is what makes a path real.
    invariant leads_back(arrivals, plant, start, is_stop)

    here = reached[done]
    if not is_stop[here] and arrivals[here] is some(arrival) {
      for index, next in plant.neighbors[here] {
        invariant lists_arrivals(reached, arrivals)

        invariant every at in 0..index { arrivals[plant.neighbors[here][at]] is not none }

        if arrivals[next] is none {
          arrivals[next] = Arrival { from: here, distance: arrival.distance + 1 }
          reached.push(next)
        }
      }
    }

    done += 1
  }

  Spread { reached, arrivals }
}

pub fn Spread.has(self, id: Id) -> Bool { @arrivals[id] is not none }

// Returns a shortest path from an item that was reached back to the start, with both ends.
pub fn Spread.path_from(self, id: Id) -> List<Id> {
  claim result.size > 0 and result[0] == id
  claim every at in 1..result.size {
    result[at - 1] < @arrivals.size
      and @arrivals[result[at - 1]] is some(arrival)
      and arrival.distance > 0
      and arrival.from == result[at]
  }

  claim result[result.size - 1] < @arrivals.size
  claim if @arrivals[result[result.size - 1]] is some(arrival) { arrival.distance == 0 }

  var path: List<Id> = [id], here = id
  while @arrivals[here] is some(arrival) and arrival.distance > 0 {
    invariant path.size > 0 and path[0] == id and path[path.size - 1] == here

    here = arrival.from
    path.push(here)
  }

  path
}

// Whether everything here was reached from that start, along pipes and through no stop.
pub spec fn Spread.is_from(self, plant: Plant, start: Id, is_stop: [Bool]) -> Bool {
  @arrivals.size == plant.items.size
    and is_stop.size == plant.items.size
    and lists_arrivals(@reached, @arrivals)
    and leads_back(@arrivals, plant, start, is_stop)
}

spec fn lists_arrivals(reached: [Id], arrivals: [Arrival?]) -> Bool {
  (every id in reached { id < arrivals.size and arrivals[id] is not none })
    and every id in 0..arrivals.size { arrivals[id] is none or reached.has(id) }
}

spec fn leads_back(arrivals: [Arrival?], plant: Plant, start: Id, is_stop: [Bool]) -> Bool {
  every id in 0..arrivals.size {
    if arrivals[id] is some(arrival) {
      if arrival.distance == 0 {
        id == start
      } else {
        arrival.from < arrivals.size
          and arrival.from < is_stop.size
          and arrivals[arrival.from] is not none
          and not is_stop[arrival.from]
          and joins(plant.pipes, id, arrival.from)
      }
    }
  }
}
