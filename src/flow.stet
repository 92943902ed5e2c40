// What else would lose its flow if a set of valves were closed. Unlike isolation, this follows the
// arrows, and stops at valves that are normally closed.
import graph { Graph }
import ./isolation { Section }
import ./plant { Id, Plant }

// These are outside the section, and in the order of the plant file.
pub data Losses {
  // A source feeds these now, and none would.
  unsupplied: List<Id>,
  // These would still be fed, but their flow would have nowhere to go.
  dead_headed: List<Id>,
}

pub fn losses(plant: Plant, section: Section) -> Losses {
  closed_now = plant.items.map(item => item.is_closed)
  var closed_after = copy closed_now
  for valve in section.boundary { closed_after[valve] = true }

  downstream = plant.flow_graph()
  sources = plant.ids().filter(id => plant.items[id].kind is :source)
  is_fed_now = reach(downstream, sources, closed_now)
  is_fed_after = reach(downstream, sources, closed_after)

  upstream = downstream.reversed()
  destinations = plant.ids().filter(id => plant.items[id].kind.takes_flow)
  leads_to_boundary = reach(upstream, section.boundary, closed_now)
  has_way_out_after = reach(upstream, destinations, closed_after)

  inside = Set.of(section.inside)
  others = plant.ids().filter(id => not plant.items[id].kind.is_fitting and not inside.has(id))
  Losses {
    unsupplied: others.filter(id => is_fed_now[id] and not is_fed_after[id]),
    dead_headed: others.filter(id => {
      is_fed_after[id] and leads_to_boundary[id] and not has_way_out_after[id]
    }),
  }
}

// Flags each item that the edges lead to from the starts, without touching a closed valve.
fn reach(edges: Graph, starts: [Id], is_closed: [Bool]) -> List<Bool> {
  open_starts = starts.filter(id => not is_closed[id]).map(id => Int(id))

  // allow(slow-guard): checking the starts costs less than the search does
  edges.reached_along(open_starts, (_, to) => not is_closed[to])
}
