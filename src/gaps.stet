// Finds signs that a pipe was left out of the record, or was recorded the wrong way round.
import graph { Graph }
import ./plant { Id, Plant }

pub data Gap { item: Id, message: Text }

pub fn find(plant: Plant) -> List<Gap> {
  downstream = plant.flow_graph()
  upstream = downstream.reversed()
  var gaps = List<Gap>()
  for id, item in plant.items {
    ways_in = upstream.successors(id).size
    ways_out = downstream.successors(id).size
    if missing_piping(plant, id, ways_in, ways_out) is some(need) {
      gaps.push(Gap { item: id, message: "{item.tag} needs {need}, but {pipes_of(plant, id)}" })
    }
  }

  // One missing pipe can leave much of the plant unfed, which would only bury its own message.
  if gaps.is_empty() and unfed_gap(plant, downstream) is some(gap) { gaps.push(gap) }
  gaps
}

// Says what pipes the item needs, unless it has them.
fn missing_piping(plant: Plant, id: Id, ways_in: Size, ways_out: Size) -> Str? {
  ends = plant.neighbors[id]
  is_in_line = ends is [first, second] and first != second and ways_in > 0 and ways_out > 0
  (is_met, need) = match plant.items[id].kind {
    :valve => (is_in_line, "one pipe in and one pipe out, to different items")
    :one_way => (
      is_in_line and ways_in == 1 and ways_out == 1,
      "one -> pipe in and one -> pipe out, to different items",
    )
    :drain => (ends.size == 1, "exactly one pipe")
    :junction => (ends.any(end => end != ends[0]), "pipes to two items or more")
    :equipment | :consumer | :source | :outlet => (not ends.is_empty(), "a pipe")
  }

  if is_met { none } else { need }
}

fn pipes_of(plant: Plant, id: Id) -> Text {
  tags = plant.neighbors[id].map(end => plant.items[end].tag)
  if tags.is_empty() { "it has none" } else { "it's joined to {tags.join(", ")}" }
}

// An item that no source could ever feed would never be reported as losing its supply.
fn unfed_gap(plant: Plant, downstream: Graph) -> Gap? {
  is_fed = downstream.descendants(plant.items.map(item => item.kind is :source))
  unfed = plant.ids().filter(id => not is_fed[id])
  first = try unfed.first()

  // If an arrow is the wrong way round, it's where the fed part meets the rest.
  id = unfed.first_where(each => plant.neighbors[each].any(end => is_fed[end])) else first
  var message = "no arrows lead from a source to {plant.items[id].tag}"
  if unfed.size > 1 {
    message.add(" or {(unfed.size - 1).with_noun("other item", "other items")}")
  }

  Gap { item: id, message }
}
