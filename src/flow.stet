// What else would lose its flow if a set of valves were closed. Unlike isolation, this follows the
// arrows, and stops at valves that are normally closed.
import graph { Graph }
import ./isolation { Section }
import ./plant { Id, Plant }
import ./reach { is_reached, leads, only_a_valve_on_the_way_cuts_off, open_flags, reach }

// These are outside the section, and in the order of the plant file.
pub data Losses {
  // A source feeds these now, and none would.
  unsupplied: List<Id>,
  // These would still be fed, but their flow would have nowhere to go.
  dead_headed: List<Id>,
}

pub fn losses(plant: Plant, section: Section) -> Losses {
  claim every id in 0..plant.items.size {
    result.unsupplied.has(id) == loses_supply(plant, section, id)
  }

  claim every id in 0..plant.items.size {
    if loses_way_out(plant, section, id) { result.dead_headed.has(id) }
  }

  claim every id in result.unsupplied { id < plant.items.size }
  claim every id in result.dead_headed { stays_supplied(plant, section, id) }

  sources = plant.ids().filter(id => plant.items[id].kind is :source)
  is_fed_now = reach(plant, [], :downstream, sources)
  is_fed_after = reach(plant, section.boundary, :downstream, sources)

  destinations = plant.ids().filter(id => plant.items[id].kind.takes_flow)
  leads_to_boundary = reach(plant, [], :upstream, section.boundary)
  has_way_out_after = reach(plant, section.boundary, :upstream, destinations)

  // Along two-way pipes, the way in passes for a way out, so look for new dead ends as well.
  was_on_through_route = through_routes(plant, [])
  is_on_through_route = through_routes(plant, section.boundary)

  inside = Set.of(section.inside)
  others = plant.ids().filter(id => not plant.items[id].kind.is_fitting and not inside.has(id))

  // Each list and each set of flags means what the rules below say.
  prove every id in 0..plant.items.size { sources.has(id) == (plant.items[id].kind is :source) }
  prove every id in 0..plant.items.size {
    destinations.has(id) == (plant.items[id].kind is :source | :outlet | :consumer)
  }

  prove every id in 0..plant.items.size { others.has(id) == is_served_outside(plant, section, id) }
  prove every id in 0..plant.items.size { is_fed_now[id] == is_supplied(plant, [], id) }
  prove every id in 0..plant.items.size {
    is_fed_after[id] == is_supplied(plant, section.boundary, id)
  }

  prove every id in 0..plant.items.size {
    has_way_out_after[id] == has_way_out(plant, section.boundary, id)
  }

  prove every id in 0..plant.items.size {
    if loses_way_out(plant, section, id) { leads_to_boundary[id] }
  } by {
    a_lost_way_out_met_a_shut_valve(plant, section.boundary, id)
  }

  Losses {
    unsupplied: others.filter(id => is_fed_now[id] and not is_fed_after[id]),
    dead_headed: others.filter(id => {
      is_blocked = leads_to_boundary[id] and not has_way_out_after[id]
      is_new_dead_end = was_on_through_route[id] and not is_on_through_route[id]
      is_fed_after[id] and (is_blocked or is_new_dead_end)
    }),
  }
}

// Flags the sources, outlets and consumers, and each item that has two separate ways to get to
// them, whatever the arrows say. The rest are in dead ends, which nothing can flow through.
//
// The graph has a node for each item, then one for each pipe, and then a root that stands for all
// of those ends together. An item has two separate ways if no node lies on all of its paths.
fn through_routes(plant: Plant, shut: [Id]) -> List<Bool> {
  is_open = open_flags(plant, shut)
  root = plant.items.size + plant.pipes.size
  var links = List.filled(root + 1, List<Int>())
  for index, pipe in plant.pipes {
    for end in [pipe.from, pipe.to] {
      if not is_open[end] { continue }
      item_node = if plant.items[end].kind.takes_flow { root } else { end }
      pipe_node = plant.items.size + index
      links[item_node].push(pipe_node)
      links[pipe_node].push(item_node)
    }
  }

  dominators = Graph.of_lists(links).dominators(root)
  plant.ids()
    .map(id => plant.items[id].kind.takes_flow or dominators.immediate_dominator(id) == root)
}

// The rules below are written from the brief, and share no helper with the code above. Each is
// about the plant in normal running, but with the valves in `shut` closed as well.

spec fn is_supplied(plant: Plant, shut: [Id], id: Id) -> Bool {
  any source in 0..plant.items.size {
    plant.items[source].kind is :source and leads(plant, shut, :downstream, source, id)
  }
}

spec fn has_way_out(plant: Plant, shut: [Id], id: Id) -> Bool {
  any end in 0..plant.items.size {
    plant.items[end].kind is :source | :outlet | :consumer
      and leads(plant, shut, :upstream, end, id)
  }
}

// Whether it's outside the section, and is more than a part of the pipework.
spec fn is_served_outside(plant: Plant, section: Section, id: Id) -> Bool {
  id < plant.items.size
    and plant.items[id].kind is not :valve | :one_way | :drain | :junction
    and not section.inside.has(id)
}

pub spec fn loses_supply(plant: Plant, section: Section, id: Id) -> Bool {
  is_served_outside(plant, section, id)
    and is_supplied(plant, [], id)
    and not is_supplied(plant, section.boundary, id)
}

pub spec fn stays_supplied(plant: Plant, section: Section, id: Id) -> Bool {
  is_served_outside(plant, section, id) and is_supplied(plant, section.boundary, id)
}

// This is the harm of leaving a pump running against closed valves.
pub spec fn loses_way_out(plant: Plant, section: Section, id: Id) -> Bool {
  stays_supplied(plant, section, id)
    and has_way_out(plant, [], id)
    and not has_way_out(plant, section.boundary, id)
}

proof fn a_lost_way_out_met_a_shut_valve(plant: Plant, shut: [Id], id: Id) {
  require has_way_out(plant, [], id), not has_way_out(plant, shut, id)
  claim is_reached(plant, [], :upstream, shut, id)

  prove every end in 0..plant.items.size {
    if leads(plant, [], :upstream, end, id) {
      leads(plant, shut, :upstream, end, id) or is_reached(plant, [], :upstream, shut, id)
    }
  } by {
    only_a_valve_on_the_way_cuts_off(plant, shut, :upstream, end, id)
  }
}
