// Why opening the valves of each way that the search finds does feed its item.
part of offer

spec fn are_ways(plant: Plant, shut: [Id], can_open: [Bool], ways: [List<Id>?]) -> Bool {
  ways.size == plant.items.size and every id in 0..ways.size {
    if ways[id] is some(valves) { is_way(plant, shut, can_open, valves, id) }
  }
}

spec fn is_way(plant: Plant, shut: [Id], can_open: [Bool], valves: [Id], id: Id) -> Bool {
  valves.size <= 4
    and (every valve in valves { valve < can_open.size and can_open[valve] })
    and is_supplied(plant, without(shut, valves), id)
}

proof fn a_source_feeds_itself(plant: Plant, shut: [Id], id: Id) {
  require lets_flow(plant, shut, id), plant.items[id].kind is :source
  claim is_supplied(plant, without(shut, []), id)

  route_leads(plant, without(shut, []), :downstream, id, id, Route { ids: [id] })
}

// Opening more valves leaves a route open, and it can then go on along one more pipe.
proof fn one_pipe_further(plant: Plant, shut: [Id], way: [Id], longer: [Id], near: Id, far: Id) {
  require is_supplied(plant, without(shut, way), near), feeds(plant.pipes, near, far)
  require every valve in way { longer.has(valve) }
  require far < plant.items.size, not shut.has(far) or longer.has(far)
  claim is_supplied(plant, without(shut, longer), far)

  prove every source: Id {
    every route: Route {
      if is_route(plant, without(shut, way), :downstream, source, near, route.ids) {
        leads(plant, without(shut, longer), :downstream, source, far)
      }
    }
  } by {
    further = Route { ids: route.ids + [far] }
    route_leads(plant, without(shut, longer), :downstream, source, far, further)
  }
}
