// Finds the valves that enclose an item, or else the path that no valve can close.
import ./plant { Id, Plant, is_path }
import ./spread { Spread }

// `marked_leaks` are the valves that the operator knows to leak, besides those in the plant file.
pub data Job { target: Id, marked_leaks: Set<Id> = Set() }

pub fn Job.is_leaking(self, plant: Plant, id: Id) -> Bool {
  plant.items[id].is_leaking or @marked_leaks.has(id)
}

// Both lists have the items that are nearest to the target first.
pub type Section { pub readonly inside: List<Id>, pub readonly boundary: List<Id>, spread: Spread }

// The shortest way along the pipes from the target to an item that's inside or on the boundary.
pub fn Section.route_to(self, id: Id) -> List<Id>? {
  if @spread.has(id) { @spread.path_from(id).reversed() } else { none }
}

// An open path runs from a source or an outlet to the target.
pub type Outcome = enclosed(Section) | open(path: List<Id>)

// A valve that's normally closed is no different from an open one here. Somebody may have opened
// it, so it has to be on the list.
fn can_seal(plant: Plant, job: Job, id: Id) -> Bool {
  plant.items[id].kind is :valve and not job.is_leaking(plant, id) and id != job.target
}

pub fn isolate(plant: Plant, job: Job) -> Outcome {
  require job.target < plant.items.size

  claim if result is :enclosed(section) { encloses(plant, job, section) }
  claim if result is :open(path) { is_open_path(plant, job, path) }

  seals = List.filled_by(plant.items.size, id => can_seal(plant, job, id))
  spread = Spread(plant, job.target, seals)
  if spread.reached.first_where(id => plant.items[id].kind.is_live) is some(live) {
    return :open(spread.path_from(live))
  }

  inside = spread.reached.filter(id => not is_on_boundary(plant, spread, seals, id))
  boundary = spread.reached.filter(id => is_on_boundary(plant, spread, seals, id))
  prove every id in spread.reached { inside.has(id) or boundary.has(id) }
  prove every id in inside {
    every end in plant.neighbors[id] { spread.reached.has(end) }
  }

  prove every pipe in plant.pipes {
    (not inside.has(pipe.from) or spread.reached.has(pipe.to))
      and (not inside.has(pipe.to) or spread.reached.has(pipe.from))
  }

  :enclosed(Section { inside, boundary, spread })
}

// A valve with the section on both sides keeps nothing out, and closing it could trap pressure.
fn is_on_boundary(plant: Plant, spread: Spread, seals: [Bool], id: Id) -> Bool {
  seals[id] and plant.neighbors[id].any(end => seals[end] or not spread.has(end))
}

// The rules below are written from the brief, and share no helper with the code above.

spec fn is_sound_valve(plant: Plant, job: Job, id: Id) -> Bool {
  id < plant.items.size
    and plant.items[id].kind is :valve
    and not plant.items[id].is_leaking
    and not job.marked_leaks.has(id)
    and id != job.target
}

spec fn is_source_or_outlet(plant: Plant, id: Id) -> Bool {
  id < plant.items.size and plant.items[id].kind is :source | :outlet
}

// The target is inside, and no source or outlet is. Every pipe that leaves the inside ends at the
// boundary, which has only sound valves.
pub spec fn encloses(plant: Plant, job: Job, section: Section) -> Bool {
  section.inside.has(job.target)
    and (every id in section.inside { not is_source_or_outlet(plant, id) })
    and (every id in section.boundary {
      is_sound_valve(plant, job, id) and not section.inside.has(id)
    })
    and every pipe in plant.pipes {
      stays_within(section, pipe.from, pipe.to) and stays_within(section, pipe.to, pipe.from)
    }
}

spec fn stays_within(section: Section, near: Id, far: Id) -> Bool {
  not section.inside.has(near) or section.inside.has(far) or section.boundary.has(far)
}

// The path runs along pipes from a source or an outlet to the target, and has no sound valve.
pub spec fn is_open_path(plant: Plant, job: Job, path: [Id]) -> Bool {
  is_path(plant.pipes, path)
    and is_source_or_outlet(plant, path[0])
    and path[path.size - 1] == job.target
    and every id in path { not is_sound_valve(plant, job, id) }
}

// Every path of pipes from outside the section to inside it crosses a listed valve.
pub proof fn every_path_in_crosses_the_boundary(
  plant: Plant,
  job: Job,
  section: Section,
  path: [Id],
) {
  require encloses(plant, job, section), is_path(plant.pipes, path)
  require not section.inside.has(path[0]), section.inside.has(path[path.size - 1])

  claim any id in path { section.boundary.has(id) }

  if path.size > 1 and not section.inside.has(path[1]) {
    every_path_in_crosses_the_boundary(plant, job, section, path[1..])
  }
}

// An open path is only ever shown when no choice of valves could enclose the target.
pub proof fn an_open_path_rules_out_any_boundary(
  plant: Plant,
  job: Job,
  section: Section,
  path: [Id],
) {
  require is_open_path(plant, job, path)

  claim not encloses(plant, job, section)

  if encloses(plant, job, section) {
    every_path_in_crosses_the_boundary(plant, job, section, path)
  }
}
