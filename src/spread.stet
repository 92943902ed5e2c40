// Everywhere that pressure could spread to from one item, along pipes in either direction.
import ./plant { Id, Plant }

// How an item was first reached. `distance` counts the pipes between it and the start.
data Arrival { from: Id, distance: Size }

pub type Spread {
  // The items that were reached, nearest first. The stops that were met are among them.
  pub readonly reached: List<Id>,
  arrivals: List<Arrival?>,
}

// Spreads through every item but the stops.
pub fn Spread.new(plant: Plant, start: Id, is_stop: [Bool]) -> Spread {
  require start < plant.items.size, is_stop.size == plant.items.size

  var reached: List<Id> = [start], arrivals = List<Arrival?>.filled(plant.items.size, none)
  arrivals[start] = Arrival { from: start, distance: 0 }

  var done = 0
  while done < reached.size {
    here = reached[done]
    if not is_stop[here] and arrivals[here] is some(arrival) {
      for next in plant.neighbors[here] {
        if arrivals[next] is none {
          arrivals[next] = Arrival { from: here, distance: arrival.distance + 1 }
          reached.push(next)
        }
      }
    }

    done += 1
  }

  Spread { reached, arrivals }
}

pub fn Spread.has(self, id: Id) -> Bool { @arrivals[id] is not none }

// Returns a shortest path from an item that was reached back to the start, with both ends.
pub fn Spread.path_from(self, id: Id) -> List<Id> {
  var path: List<Id> = [id], here = id
  while @arrivals[here] is some(arrival) and arrival.distance > 0 {
    here = arrival.from
    path.push(here)
  }

  path
}
