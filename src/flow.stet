// What else would lose its flow if a set of valves were closed. Unlike isolation, this follows the
// arrows, and stops at valves that are closed already.
import graph { Dominators, Graph }
import ./isolation { Section }
import ./plant { Id, Plant }
import ./reach { is_reached, leads, only_a_valve_on_the_way_cuts_off, open_flags, reach }

// These are outside the section, and in the order of the plant file.
pub data Losses {
  // A source feeds these now, and none would.
  unsupplied: List<Id>,
  // These would still be fed, but their flow would have nowhere to go.
  dead_headed: List<Id>,
}

// `closed_today` has the valves that are closed before the job begins.
pub fn losses(plant: Plant, closed_today: [Id], section: Section) -> Losses {
  claim every id in 0..plant.items.size {
    result.unsupplied.has(id) == loses_supply(plant, closed_today, section, id)
  }

  claim every id in 0..plant.items.size {
    if loses_way_out(plant, closed_today, section, id) { result.dead_headed.has(id) }
  }

  claim every id in result.unsupplied { id < plant.items.size }
  claim every id in result.dead_headed { stays_supplied(plant, closed_today, section, id) }

  is_fed_now = fed(plant, closed_today)
  is_fed_after = fed(plant, closed_today + section.boundary)

  // Any one of these three leaves an item with no way out.
  is_blocked = blocked(plant, closed_today, section.boundary)
  is_new_dead_end = new_dead_ends(plant, closed_today, section.boundary)
  is_stopped = stopped(plant, closed_today, section.boundary, is_fed_now, is_fed_after)

  inside = Set.of(section.inside)
  others = plant.ids().filter(id => not plant.items[id].kind.is_fitting and not inside.has(id))
  prove every id in 0..plant.items.size { others.has(id) == is_served_outside(plant, section, id) }

  Losses {
    unsupplied: others.filter(id => is_fed_now[id] and not is_fed_after[id]),
    dead_headed: others.filter(id => {
      is_fed_after[id] and (is_blocked[id] or is_new_dead_end[id] or is_stopped[id])
    }),
  }
}

// Flags each item that a source feeds.
fn fed(plant: Plant, shut: [Id]) -> List<Bool> {
  claim result.size == plant.items.size
  claim every id in 0..plant.items.size { result[id] == is_supplied(plant, shut, id) }

  sources = plant.ids().filter(id => plant.items[id].kind is :source)
  reach(plant, shut, :downstream, sources)
}

// The items that give whatever feeds them a way out.
fn destinations(plant: Plant) -> List<Id> {
  claim every id in 0..plant.items.size {
    result.has(id) == (plant.items[id].kind is :source | :outlet | :consumer)
  }

  plant.ids().filter(id => plant.items[id].kind.takes_flow)
}

// The first reason: the item feeds the boundary, and its arrows would then lead to no destination.
fn blocked(plant: Plant, closed_today: [Id], boundary: [Id]) -> List<Bool> {
  claim result.size == plant.items.size
  claim every id in 0..plant.items.size {
    if has_way_out(plant, closed_today, id)
        and not has_way_out(plant, closed_today + boundary, id) {
      result[id]
    }
  }

  leads_to_boundary = reach(plant, closed_today, :upstream, boundary)
  has_way_out_after = reach(plant, closed_today + boundary, :upstream, destinations(plant))

  prove every id in 0..plant.items.size {
    if has_way_out(plant, closed_today, id) and not has_way_out_after[id] { leads_to_boundary[id] }
  } by {
    a_lost_way_out_met_a_shut_valve(plant, closed_today, boundary, id)
  }

  List.filled_by(plant.items.size, id => leads_to_boundary[id] and not has_way_out_after[id])
}

// The second reason: the item would be left in a dead end. The first misses this along two-way
// pipes, where the way in passes for a way out.
fn new_dead_ends(plant: Plant, closed_today: [Id], boundary: [Id]) -> List<Bool> {
  is_through_now = through_routes(plant, closed_today)
  is_through_after = through_routes(plant, closed_today + boundary)
  List.filled_by(plant.items.size, id => is_through_now[id] and not is_through_after[id])
}

// The third reason: flow could no longer pass through the item. The second can miss this, since it
// ignores the arrows.
fn stopped(
  plant: Plant,
  closed_today: [Id],
  boundary: [Id],
  is_fed_now: [Bool],
  is_fed_after: [Bool],
) -> List<Bool> {
  exits = destinations(plant)

  // Until the boundary is closed, whatever gets to it counts as flow, even if it only fills a
  // vessel.
  can_pass_now = can_pass(plant, is_fed_now, closed_today, exits + boundary)
  can_pass_after = can_pass(plant, is_fed_after, closed_today + boundary, exits)
  List.filled_by(plant.items.size, id => can_pass_now[id] and not can_pass_after[id])
}

// Flags the sources, outlets and consumers, and each item that has two separate ways to get to
// them, whatever the arrows say. The rest are in dead ends, which nothing can flow through.
fn through_routes(plant: Plant, shut: [Id]) -> List<Bool> {
  is_end = plant.items.map(item => item.kind.takes_flow)
  choke_points = choke_points_of(plant, open_flags(plant, shut), is_end)
  plant.ids().map(id => is_end[id] or choke_points.immediate_dominator(id) == root_node(plant))
}

// Flags the exits, and each item that flow can enter by one pipe and leave by another, either on
// its way from a source to an exit or round a loop.
//
// Take just the items that are fed and that lead to an exit, and join the exits back to the
// sources. The arrows then lead from each of those items to every other. In such a network, a pipe
// is on a circuit that keeps to the arrows unless it's the only link between two parts (Boesch and
// Tindell, 1980).
fn can_pass(plant: Plant, is_fed: [Bool], shut: [Id], exits: [Id]) -> List<Bool> {
  leads_to_exit = reach(plant, shut, :upstream, exits)
  is_used = plant.ids().map(id => is_fed[id] and leads_to_exit[id])
  var is_exit = List.filled(plant.items.size, false)
  for exit in exits { is_exit[exit] = true }

  choke_points = choke_points_of(plant, is_used, is_exit)
  var passes = copy is_exit
  for index, pipe in plant.pipes {
    ends = [pipe.from, pipe.to]
    is_only_link = ends.any(end => choke_points.immediate_dominator(end) == pipe_node(plant, index))
    if ends.all(end => is_used[end]) and not is_only_link {
      for end in ends { passes[end] = true }
    }
  }

  passes
}

// Finds what lies on every path from each open item to the ends, whatever the arrows say. The graph
// has a node for each item, then one for each pipe, and then a root that stands for all the ends.
fn choke_points_of(plant: Plant, is_open: [Bool], is_end: [Bool]) -> Dominators {
  root = root_node(plant)
  var links = List.filled(root + 1, List<Int>())
  for index, pipe in plant.pipes {
    for end in [pipe.from, pipe.to] {
      if not is_open[end] { continue }
      item_node = if is_end[end] { root } else { end }
      links[item_node].push(pipe_node(plant, index))
      links[pipe_node(plant, index)].push(item_node)
    }
  }

  Graph.of_lists(links).dominators(root)
}

fn pipe_node(plant: Plant, index: Size) -> Size { plant.items.size + index }

fn root_node(plant: Plant) -> Size { plant.items.size + plant.pipes.size }

// The rules below are written from the brief, and share no helper with the code above. Each is
// about the plant with just the valves in `shut` closed, or with those in `closed_today` before the
// job.

pub spec fn is_supplied(plant: Plant, shut: [Id], id: Id) -> Bool {
  any source in 0..plant.items.size {
    plant.items[source].kind is :source and leads(plant, shut, :downstream, source, id)
  }
}

spec fn has_way_out(plant: Plant, shut: [Id], id: Id) -> Bool {
  any end in 0..plant.items.size {
    plant.items[end].kind is :source | :outlet | :consumer
      and leads(plant, shut, :upstream, end, id)
  }
}

// Whether it's outside the section, and is more than a part of the pipework.
spec fn is_served_outside(plant: Plant, section: Section, id: Id) -> Bool {
  id < plant.items.size
    and plant.items[id].kind is not :valve | :one_way | :drain | :junction
    and not section.inside.has(id)
}

pub spec fn loses_supply(plant: Plant, closed_today: [Id], section: Section, id: Id) -> Bool {
  is_served_outside(plant, section, id)
    and is_supplied(plant, closed_today, id)
    and not is_supplied(plant, closed_today + section.boundary, id)
}

pub spec fn stays_supplied(plant: Plant, closed_today: [Id], section: Section, id: Id) -> Bool {
  is_served_outside(plant, section, id) and is_supplied(plant, closed_today + section.boundary, id)
}

// This is the harm of leaving a pump running against closed valves.
pub spec fn loses_way_out(plant: Plant, closed_today: [Id], section: Section, id: Id) -> Bool {
  stays_supplied(plant, closed_today, section, id)
    and has_way_out(plant, closed_today, id)
    and not has_way_out(plant, closed_today + section.boundary, id)
}

proof fn a_lost_way_out_met_a_shut_valve(plant: Plant, shut: [Id], more: [Id], id: Id) {
  require has_way_out(plant, shut, id), not has_way_out(plant, shut + more, id)
  claim is_reached(plant, shut, :upstream, more, id)

  prove every end in 0..plant.items.size {
    if leads(plant, shut, :upstream, end, id) {
      leads(plant, shut + more, :upstream, end, id) or is_reached(plant, shut, :upstream, more, id)
    }
  } by {
    only_a_valve_on_the_way_cuts_off(plant, shut, more, :upstream, end, id)
  }
}
