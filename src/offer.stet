// Finds the fewest valves that could be opened to keep an item fed while a section is isolated.
import graph { Graph }
import ./flow { is_supplied }
import ./isolation { Section }
import ./plant { Id, Plant }
import ./reach { Route, feeds, is_route, leads, lets_flow, open_flags, open_steps, route_leads }

part proofs/offer

// Nothing is offered for an item that would take more.
const max_valves = 4

// For each item that has an offer, the valves to open, in the order of flow.
pub type Offers = Map<Id, List<Id>>

// `unsupplied` has the items to find offers for.
pub fn find(plant: Plant, closed_today: [Id], section: Section, unsupplied: [Id]) -> Offers {
  claim every id, valves in result {
    unsupplied.has(id) and is_sound_offer(plant, closed_today, section, valves, id)
  }

  // A valve that's been switched to closed may be holding another job's isolation, and nobody can
  // open a one-way valve.
  var can_open = List.filled(plant.items.size, false)
  for valve in closed_today {
    can_open[valve] = plant.items[valve].kind is :valve and plant.items[valve].is_normally_closed
  }

  for id in section.boundary + section.inside { can_open[id] = false }

  prove every id in 0..can_open.size {
    if can_open[id] { may_be_offered(plant, closed_today, section, id) }
  }

  ways = ways_to_feed(plant, closed_today + section.boundary, can_open)
  var offers = Offers()
  for id in unsupplied {
    if ways[id] is some(valves) { offers[id] = valves }
  }

  offers
}

// For each item, the fewest valves to open for a source to feed it, unless that's too many.
//
// One search serves every item. The queue is kept in order of the valves that it takes to get to
// each, so the first way that's found to an item is as good as any.
fn ways_to_feed(plant: Plant, shut: [Id], can_open: [Bool]) -> List<List<Id>?> {
  claim are_ways(plant, shut, can_open, result)

  is_open = open_flags(plant, shut)
  is_usable = plant.ids().map(id => is_open[id] or can_open[id])
  downstream = Graph.from_edges(plant.items.size, open_steps(plant.pipes, is_usable, :downstream))
    else panic("a plant has fewer than 2^30 items and pipes")

  var ways = List<List<Id>?>.filled(plant.items.size, none), queue = Deque<Id>()
  for id, item in plant.items {
    if item.kind is :source and is_open[id] {
      proof a_source_feeds_itself(plant, shut, id)
      ways[id] = List<Id>()
      queue.push_back(id)
    }
  }

  while queue.pop_front() is some(here) {
    invariant are_ways(plant, shut, can_open, ways)

    way = ways[here] else panic("an item is queued once there's a way to it")
    for next in downstream.successors(here) {
      prove is_usable[next] and feeds(plant.pipes, here, next)
      if ways[next] is not none { continue }
      if is_open[next] {
        proof one_pipe_further(plant, shut, way, way, here, next)
        ways[next] = way
        queue.push_front(next)
      } else if way.size < max_valves {
        proof one_pipe_further(plant, shut, way, way + [Id(next)], here, next)
        ways[next] = way + [Id(next)]
        queue.push_back(next)
      }
    }
  }

  ways
}

// The rules below are written from the requirements, and share no helper with the code above.

// Opening just these valves keeps the item supplied, with the boundary closed.
pub spec fn is_sound_offer(
  plant: Plant,
  closed_today: [Id],
  section: Section,
  valves: [Id],
  id: Id,
) -> Bool {
  valves.size <= 4
    and (every valve in valves { may_be_offered(plant, closed_today, section, valve) })
    and is_supplied(plant, without(closed_today + section.boundary, valves), id)
}

// It's an isolating valve that's normally closed, and still closed, so it wasn't switched.
spec fn may_be_offered(plant: Plant, closed_today: [Id], section: Section, valve: Id) -> Bool {
  valve < plant.items.size
    and plant.items[valve].kind is :valve
    and plant.items[valve].is_normally_closed
    and closed_today.has(valve)
    and not section.boundary.has(valve)
    and not section.inside.has(valve)
}

spec fn without(shut: [Id], opened: [Id]) -> [Id] { shut.filter(id => not opened.has(id)) }
