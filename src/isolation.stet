// Finds the valves that enclose an item, or else the path that no valve can close.
import ./plant { Id, Plant }
import ./spread { Spread }

// `marked_leaks` are the valves that the operator knows to leak, besides those in the plant file.
pub data Job { target: Id, marked_leaks: Set<Id> = Set() }

// Both lists have the items that are nearest to the target first.
pub type Section { pub readonly inside: List<Id>, pub readonly boundary: List<Id> }

// An open path runs from a source or an outlet to the target.
pub type Outcome = enclosed(Section) | open(path: List<Id>)

// A valve that's normally closed is no different from an open one here. Somebody may have opened
// it, so it has to be on the list.
fn can_seal(plant: Plant, job: Job, id: Id) -> Bool {
  item = plant.items[id]
  item.kind is :valve and not item.is_leaking and not job.marked_leaks.has(id) and id != job.target
}

pub fn isolate(plant: Plant, job: Job) -> Outcome {
  require job.target < plant.items.size

  seals = List.filled_by(plant.items.size, id => can_seal(plant, job, id))
  spread = Spread(plant, job.target, seals)
  if spread.reached.first_where(id => plant.items[id].kind.is_live) is some(live) {
    return :open(spread.path_from(live))
  }

  var inside = List<Id>(), boundary = List<Id>()
  for id in spread.reached {
    // A valve with the section on both sides keeps nothing out, and closing it could trap pressure.
    faces_out = plant.neighbors[id].any(end => seals[end] or not spread.has(end))
    if seals[id] and faces_out { boundary.push(id) } else { inside.push(id) }
  }

  :enclosed(Section { inside, boundary })
}
