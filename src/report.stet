// What the operator is told about one job. The screen and the draft both show this.
import ./flow
import ./isolation { Job, Outcome, Section }
import ./offer { Offers }
import ./plant { Id, Plant, is_closed_today }

// Why an item is listed. The screen puts `label` on each row, and the draft has `heading`.
pub table Role | label: Str   | heading: Str {
  boundary     | "CLOSE"      | "Valves to close"
  leak         | "LEAKING"    | "Leaking valves inside the boundary"
  drain        | "DRAIN"      | "Drains inside the boundary"
  inside       | "INSIDE"     | "Also inside the boundary"
  unsupplied   | "NO SUPPLY"  | "Would lose its supply"
  dead_headed  | "NO WAY OUT" | "Would still be fed, but with no way out"
  could_open   | "COULD OPEN" | "Could be opened to keep a supply"
  today        | "TODAY"      | "Positions to confirm first"
  open_path    | "OPEN PATH"  | "Open path"
}

pub data Row { role: Role, item: Id }

pub type Report {
  pub readonly job: Job,
  // The valves that are out of their recorded positions. They're no part of the job, since they
  // mustn't have any say in its boundary.
  pub readonly switched: Set<Id>,
  closed_today: List<Id>,
  pub readonly outcome: Outcome,
  pub readonly rows: List<Row>,
  offers: Offers,
  // How many of the valves to close have a description that mentions a leak.
  warned_valves: Size,
}

pub const no_drain_warning = "No drain is recorded inside the boundary."

pub fn Report.new(plant: Plant, job: Job, switched: Set<Id> = Set()) -> Report {
  require job.target < plant.items.size

  claim identical(result.job, job) and identical(result.switched, switched)
  claim result.is_true_of(plant)
  claim identical(result.outcome, isolation.isolate(plant, job))
  claim result.warned_valves == result.rows.count(row => needs_warning(plant, row))

  closed_today = plant.valves_closed_today(switched)
  outcome = isolation.isolate(plant, job)
  var offers = Offers()
  rows = match outcome {
    :enclosed(section) => {
      listed = section_rows(plant, job, closed_today, section)
      unsupplied = listed.filter(row => row.role is :unsupplied).map(row => row.item)
      offers = offer.find(plant, closed_today, section, unsupplied)
      listed + position_rows(offers, switched)
    }
    :open(path) => rows_of(:open_path, path)
  }

  warned_valves = rows.count(row => is_warned_of(plant, row))
  Report { job, switched, closed_today, outcome, rows, offers, warned_valves }
}

// A description can't settle whether a valve leaks today, so the valve still counts as sound.
fn is_warned_of(plant: Plant, row: Row) -> Bool {
  row.role is :boundary and plant.items[row.item].description.lower_ascii().contains("leak")
}

fn section_rows(plant: Plant, job: Job, closed_today: [Id], section: Section) -> List<Row> {
  claim lists_section(plant, job, closed_today, section, result)
  claim every row in result { row.role is not :could_open | :today }

  drains = section.inside.filter(id => plant.items[id].kind is :drain)
  leaks = section.inside.filter(id => job.is_leaking(plant, id))
  others = section.inside.filter(id => {
    id != job.target
      and plant.items[id].kind is not :drain | :junction
      and not job.is_leaking(plant, id)
  })

  lost = flow.losses(plant, closed_today, section)

  rows = rows_of(:boundary, section.boundary)
    + rows_of(:leak, leaks)
    + rows_of(:drain, drains)
    + rows_of(:inside, others)
    + rows_of(:unsupplied, lost.unsupplied)
    + rows_of(:dead_headed, lost.dead_headed)
  prove every id: Id {
    rows.has(Row { role: :boundary, item: id }) == section.boundary.has(id)
  }

  prove every id: Id { rows.has(Row { role: :leak, item: id }) == leaks.has(id) }
  prove every id: Id { rows.has(Row { role: :drain, item: id }) == drains.has(id) }
  prove every id: Id { rows.has(Row { role: :inside, item: id }) == others.has(id) }
  prove every id: Id {
    rows.has(Row { role: :unsupplied, item: id }) == lost.unsupplied.has(id)
  }

  prove every id: Id {
    rows.has(Row { role: :dead_headed, item: id }) == lost.dead_headed.has(id)
  }

  rows
}

fn position_rows(offers: Offers, switched: Set<Id>) -> List<Row> {
  claim lists_positions(offers, switched, result)
  claim every row in result { row.role is :could_open | :today }

  var offered = Set<Id>()
  for _, valves in offers { offered.extend(valves) }

  prove every id: Id {
    offered.has(id) == any _, valves in offers { valves.has(id) }
  }

  rows_of(:could_open, in_file_order(offered)) + rows_of(:today, in_file_order(switched))
}

fn in_file_order(ids: Set<Id>) -> List<Id> {
  claim every id: Id { result.has(id) == ids.has(id) }

  ids.keys().sorted()
}

fn rows_of(role: Role, ids: [Id]) -> List<Row> {
  claim every row: Row { result.has(row) == (row.role == role and ids.has(row.item)) }

  ids.map(item => Row { role, item })
}

pub fn Report.count(self, role: Role) -> Size { @rows.count(row => row.role == role) }

// This goes above the list, on the screen and on the draft.
pub fn Report.leak_warning(self) -> Text? {
  claim (result is none) == (@warned_valves == 0)

  match @warned_valves {
    0 => none
    1 => "1 valve to close has a description that mentions a leak."
    count => "{count.with_commas()} valves to close have descriptions that mention a leak."
  }
}

// What to know about a row, beyond its role and its item's description.
pub fn Report.note(self, plant: Plant, row: Row) -> Text {
  claim if needs_warning(plant, row) { result.starts_with("description mentions a leak") }

  item = plant.items[row.item]
  ends = plant.neighbors[row.item].map(end => plant.items[end].tag[..])
  var facts = List<Text>()
  if is_warned_of(plant, row) { facts.push("description mentions a leak") }
  facts.append(item.position_facts(@switched.has(row.item)))
  if item.is_leaking { facts.push("recorded as leaking") }
  if @job.marked_leaks.has(row.item) { facts.push("marked as leaking") }

  match (row.role, item.kind) {
    (:boundary, _) => facts.push("between {ends.join(" and ")}")
    (:drain, _) => facts.push("on {ends.join(" and ")}")
    (:inside, :one_way) => facts.push("one-way; can trap pressure")
    (:inside, :valve) => facts.push("can trap pressure if closed")
    (:unsupplied, _) => if @offers.get(row.item) is some(valves) {
      facts.push("could be fed by opening {valves.map(id => plant.items[id].tag[..]).join(", ")}")
    }
    (:open_path, :one_way) => facts.push("one-way, so it doesn't count")
    (:open_path, :source) => facts.push("a source, so it's always live")
    (:open_path, :outlet) => facts.push("an outlet, so it can flow back")
    else => {}
  }

  facts.join("; ")
}

// The rules below say what each row means, and share no helper with the code above.

pub spec fn Report.is_true_of(self, plant: Plant) -> Bool {
  match @outcome {
    :enclosed(section) => isolation.encloses(plant, @job, section)
      and (every id: Id {
        @closed_today.has(id) == is_closed_today(plant, @switched, id)
      })
      and lists_section(plant, @job, @closed_today, section, @rows)
      and lists_positions(@offers, @switched, @rows)
      and every id, valves in @offers {
        flow.loses_supply(plant, @closed_today, section, id)
          and offer.is_sound_offer(plant, @closed_today, section, valves, id)
      }
    :open(path) => isolation.is_open_path(plant, @job, path) and lists_path(path, @rows)
  }
}

// The rows are the whole path, in its order, and nothing else.
spec fn lists_path(path: [Id], rows: [Row]) -> Bool {
  rows.size == path.size
    and every at, row in rows { row.role is :open_path and row.item == path[at] }
}

// Every row that's due is there. The only others are for positions, which have their own rule, and
// for more items that stay fed but have no way out. Which of those `flow.losses` adds, for any of
// its three reasons, is only tested.
spec fn lists_section(
  plant: Plant,
  job: Job,
  closed_today: [Id],
  section: Section,
  rows: [Row],
) -> Bool {
  (every row: Row {
    if is_due(plant, job, closed_today, section, row) { rows.has(row) }
  })
    and every row in rows {
      is_due(plant, job, closed_today, section, row)
        or (row.role is :dead_headed
          and flow.stays_supplied(plant, closed_today, section, row.item))
        or row.role is :could_open | :today
    }
}

spec fn lists_positions(offers: Offers, switched: Set<Id>, rows: [Row]) -> Bool {
  (every id: Id { rows.has(Row { role: :today, item: id }) == switched.has(id) }) and every id: Id {
    rows.has(Row { role: :could_open, item: id }) == any _, valves in offers { valves.has(id) }
  }
}

spec fn is_due(plant: Plant, job: Job, closed_today: [Id], section: Section, row: Row) -> Bool {
  id = row.item
  is_inside = id < plant.items.size and section.inside.has(id)
  match row.role {
    :boundary => section.boundary.has(id)
    :leak => is_inside and is_known_to_leak(plant, job, id)
    :drain => is_inside and plant.items[id].kind is :drain
    :inside => is_inside
      and id != job.target
      and plant.items[id].kind is not :drain | :junction
      and not is_known_to_leak(plant, job, id)
    :unsupplied => flow.loses_supply(plant, closed_today, section, id)
    :dead_headed => flow.loses_way_out(plant, closed_today, section, id)
    :could_open | :today | :open_path => false
  }
}

spec fn is_known_to_leak(plant: Plant, job: Job, id: Id) -> Bool {
  job.marked_leaks.has(id) or (id < plant.items.size and plant.items[id].is_leaking)
}

// It's a valve to close, and its description has the letters "leak" in it, in any case.
spec fn needs_warning(plant: Plant, row: Row) -> Bool {
  row.role is :boundary
    and row.item < plant.items.size
    and plant.items[row.item].description.lower_ascii().contains("leak")
}
