// Why a search flags exactly the items that a route leads to.
part of reach

spec fn is_step(plant: Plant, shut: [Id], direction: Direction, near: Id, far: Id) -> Bool {
  lets_flow(plant, shut, near)
    and lets_flow(plant, shut, far)
    and is_arrow(plant.pipes, direction, near, far)
}

pub proof fn route_leads(
  plant: Plant,
  shut: [Id],
  direction: Direction,
  start: Id,
  end: Id,
  route: Route,
) {
  require is_route(plant, shut, direction, start, end, route.ids)
  claim leads(plant, shut, direction, start, end)
}

proof fn one_step_further(
  plant: Plant,
  shut: [Id],
  direction: Direction,
  start: Id,
  near: Id,
  far: Id,
) {
  require leads(plant, shut, direction, start, near), is_step(plant, shut, direction, near, far)
  claim leads(plant, shut, direction, start, far)

  prove every route: Route {
    if is_route(plant, shut, direction, start, near, route.ids) {
      leads(plant, shut, direction, start, far)
    }
  } by {
    route_leads(plant, shut, direction, start, far, Route { ids: route.ids + [far] })
  }
}

// Each item that was found is a start, or is one step from an item that was found earlier.
proof fn found_is_reached(
  plant: Plant,
  shut: [Id],
  direction: Direction,
  starts: [Id],
  order: [u32],
  at: Int,
) {
  require 0 <= at < order.size
  require every index, id in order {
    (starts.has(Int(id)) and lets_flow(plant, shut, id))
      or any before in 0..index { is_step(plant, shut, direction, order[before], id) }
  }

  decreases at
  claim is_reached(plant, shut, direction, starts, order[at])

  id = Id(order[at])
  if order[..at].find_where(near => is_step(plant, shut, direction, near, id)) is some(before) {
    found_is_reached(plant, shut, direction, starts, order, before)
    if starts.first_where(each => leads(plant, shut, direction, each, order[before]))
        is some(start) {
      one_step_further(plant, shut, direction, start, order[before], id)
    }
  } else {
    route_leads(plant, shut, direction, id, id, Route { ids: [id] })
  }
}

// The starts are flagged, and no step leads from a flagged item to one that isn't.
spec fn misses_nothing(
  plant: Plant,
  shut: [Id],
  direction: Direction,
  starts: [Id],
  flags: [Bool],
) -> Bool {
  flags.size == plant.items.size
    and (every start in starts {
      if lets_flow(plant, shut, start) { flags[start] }
    })
    and every near in 0..flags.size {
      every far in 0..flags.size {
        if flags[near] and is_step(plant, shut, direction, near, far) { flags[far] }
      }
    }
}

proof fn reached_is_flagged(
  plant: Plant,
  shut: [Id],
  direction: Direction,
  starts: [Id],
  flags: [Bool],
  id: Id,
) {
  require misses_nothing(plant, shut, direction, starts, flags),
    is_reached(plant, shut, direction, starts, id)
  claim flags[id]
}

// If shutting some more valves cuts a route, then the rest of that route leads on from one of them.
pub proof fn only_a_valve_on_the_way_cuts_off(
  plant: Plant,
  shut: [Id],
  more: [Id],
  direction: Direction,
  start: Id,
  end: Id,
) {
  require leads(plant, shut, direction, start, end)
  claim leads(plant, shut + more, direction, start, end)
    or is_reached(plant, shut, direction, more, end)

  prove every route: Route {
    if is_route(plant, shut, direction, start, end, route.ids) {
      leads(plant, shut + more, direction, start, end)
        or is_reached(plant, shut, direction, more, end)
    }
  } by {
    if route.ids.find_where(id => more.has(id)) is some(at) {
      route_leads(plant, shut, direction, route.ids[at], end, Route { ids: route.ids[at..] })
    }
  }
}
