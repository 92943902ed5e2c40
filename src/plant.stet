// What's recorded about a plant: its items, and the pipes between them.
import graph { Graph }

// An item's position in `Plant.items`.
pub type Id = Size

// - `word` names the kind in a plant file and on the screen.
// - A live item stands for something beyond the record, so it has to be taken as under pressure.
// - An item that takes flow gives whatever feeds it a way out. A source takes what's sent back to
//   it.
// - A fitting is just a part of the pipework, so nobody needs telling that it has lost its flow.
pub table Kind | word: Str   | is_live: Bool | takes_flow: Bool | is_fitting: Bool {
  equipment    | "equipment" | false         | false            | false
  consumer     | "consumer"  | false         | true             | false
  source       | "source"    | true          | true             | false
  outlet       | "outlet"    | true          | true             | false
  valve        | "valve"     | false         | false            | true
  one_way      | "one-way"   | false         | false            | true
  drain        | "drain"     | false         | false            | true
  junction     | "junction"  | false         | false            | true
}

pub data Item {
  tag: Text,
  kind: Kind,
  description: Text = "",
  // Whether it's a valve that's kept closed in normal running, as a bypass or a relief valve is.
  is_normally_closed: Bool = false,
  is_leaking: Bool = false,
}

pub fn Item.title(self) -> Text {
  if @description.is_empty() { @tag } else { "{@tag} ({@description})" }
}

// Today's position. An item is switched while it's out of its recorded one.
pub fn Item.counts_as_closed(self, is_switched: Bool) -> Bool { @is_normally_closed != is_switched }

// What to say of a valve's position. That's nothing if it's open, as recorded.
pub fn Item.position_facts(self, is_switched: Bool) -> List<Text> {
  match (@is_normally_closed, is_switched) {
    (false, false) => []
    (false, true) => ["closed today"]
    (true, false) => ["normally closed"]
    (true, true) => ["normally closed", "open today"]
  }
}

// In normal running, the flow goes from `from` to `to`, or either way if `is_two_way`.
pub data Pipe { from: Id, to: Id, is_two_way: Bool = false }

pub type Plant {
  pub readonly items: List<Item>,
  pub readonly pipes: List<Pipe>,
  // For each item, the item at the far end of each of its pipes, whichever way they flow.
  pub readonly neighbors: List<List<Id>>,
}
  // The lists of neighbors have every pipe, from both of its ends, and nothing else.
  claim @neighbors.size == @items.size
  claim every pipe in @pipes {
    pipe.from < @items.size
      and pipe.to < @items.size
      and @neighbors[pipe.from].has(pipe.to)
      and @neighbors[pipe.to].has(pipe.from)
  }
  claim every id in 0..@items.size {
    every end in @neighbors[id] { end < @items.size and joins(@pipes, id, end) }
  }

// Whether a pipe runs between the two items, in either direction.
pub spec fn joins(pipes: [Pipe], a: Int, b: Int) -> Bool {
  any pipe in pipes {
    (pipe.from == a and pipe.to == b) or (pipe.from == b and pipe.to == a)
  }
}

// Whether the items follow one another along pipes, with or against the flow.
pub spec fn is_path(pipes: [Pipe], path: [Id]) -> Bool {
  path.size > 0 and every at in 1..path.size { joins(pipes, path[at - 1], path[at]) }
}

pub fn Plant.new(take items: List<Item>) -> Plant {
  neighbors = List.filled(items.size, List<Id>())
  Plant { items, pipes: [], neighbors }
}

pub fn Plant.connect(edit self, pipe: Pipe) {
  require pipe.from < @items.size, pipe.to < @items.size

  claim @pipes == old @pipes + [pipe] and @items == old @items

  @pipes.push(pipe)
  @neighbors[pipe.from].push(pipe.to)
  @neighbors[pipe.to].push(pipe.from)
}

pub fn Plant.ids(self) -> List<Id> { List.filled_by(@items.size, id => id) }

// The valves that are closed, if those in `switched` are out of their recorded positions.
pub fn Plant.valves_closed_today(self, switched: Set<Id>) -> List<Id> {
  claim every id: Id { result.has(id) == is_closed_today(self, switched, id) }

  @ids().filter(id => @items[id].counts_as_closed(switched.has(id)))
}

pub spec fn is_closed_today(plant: Plant, switched: Set<Id>, id: Id) -> Bool {
  id < plant.items.size
    and if switched.has(id) {
      not plant.items[id].is_normally_closed
    } else {
      plant.items[id].is_normally_closed
    }
}

// Has an edge for each way that a pipe flows, whatever valves are closed.
pub fn Plant.flow_graph(self) -> Graph {
  var downstream = List.filled(@items.size, List<Int>())
  for pipe in @pipes {
    downstream[pipe.from].push(pipe.to)
    if pipe.is_two_way { downstream[pipe.to].push(pipe.from) }
  }

  Graph.of_lists(downstream)
}
