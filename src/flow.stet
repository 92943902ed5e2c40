// What else would lose its flow if a set of valves were closed. Unlike isolation, this follows the
// arrows, and stops at valves that are normally closed.
import graph { Graph }
import ./isolation { Section }
import ./plant { Id, Plant }
import ./reach { open_flags, reach }

// These are outside the section, and in the order of the plant file.
pub data Losses {
  // A source feeds these now, and none would.
  unsupplied: List<Id>,
  // These would still be fed, but their flow would have nowhere to go.
  dead_headed: List<Id>,
}

pub fn losses(plant: Plant, section: Section) -> Losses {
  sources = plant.ids().filter(id => plant.items[id].kind is :source)
  is_fed_now = reach(plant, [], :downstream, sources)
  is_fed_after = reach(plant, section.boundary, :downstream, sources)

  destinations = plant.ids().filter(id => plant.items[id].kind.takes_flow)
  leads_to_boundary = reach(plant, [], :upstream, section.boundary)
  has_way_out_after = reach(plant, section.boundary, :upstream, destinations)

  // Along two-way pipes, the way in passes for a way out, so look for new dead ends as well.
  was_on_through_route = through_routes(plant, [])
  is_on_through_route = through_routes(plant, section.boundary)

  inside = Set.of(section.inside)
  others = plant.ids().filter(id => not plant.items[id].kind.is_fitting and not inside.has(id))
  Losses {
    unsupplied: others.filter(id => is_fed_now[id] and not is_fed_after[id]),
    dead_headed: others.filter(id => {
      is_blocked = leads_to_boundary[id] and not has_way_out_after[id]
      is_new_dead_end = was_on_through_route[id] and not is_on_through_route[id]
      is_fed_after[id] and (is_blocked or is_new_dead_end)
    }),
  }
}

// Flags the sources, outlets and consumers, and each item that has two separate ways to get to
// them, whatever the arrows say. The rest are in dead ends, which nothing can flow through.
//
// The graph has a node for each item, then one for each pipe, and then a root that stands for all
// of those ends together. An item has two separate ways if no node lies on all of its paths.
fn through_routes(plant: Plant, shut: [Id]) -> List<Bool> {
  is_open = open_flags(plant, shut)
  root = plant.items.size + plant.pipes.size
  var links = List.filled(root + 1, List<Int>())
  for index, pipe in plant.pipes {
    for end in [pipe.from, pipe.to] {
      if not is_open[end] { continue }
      item_node = if plant.items[end].kind.takes_flow { root } else { end }
      pipe_node = plant.items.size + index
      links[item_node].push(pipe_node)
      links[pipe_node].push(item_node)
    }
  }

  dominators = Graph.of_lists(links).dominators(root)
  plant.ids()
    .map(id => plant.items[id].kind.takes_flow or dominators.immediate_dominator(id) == root)
}
