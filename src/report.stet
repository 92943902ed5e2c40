// What the operator is told about one job. The screen and the draft both show this.
import ./flow
import ./isolation { Job, Outcome, Section }
import ./plant { Id, Plant }

// Why an item is listed. The screen puts `label` on each row, and the draft has `heading`.
pub table Role | label: Str   | heading: Str {
  boundary     | "CLOSE"      | "Valves to close"
  leak         | "LEAKING"    | "Leaking valves inside the boundary"
  drain        | "DRAIN"      | "Drains inside the boundary"
  inside       | "INSIDE"     | "Also inside the boundary"
  unsupplied   | "NO SUPPLY"  | "Would lose its supply"
  dead_headed  | "NO WAY OUT" | "Would still be fed, but with no way out"
  open_path    | "OPEN PATH"  | "Open path"
}

pub data Row { role: Role, item: Id }

pub type Report {
  pub readonly job: Job,
  pub readonly outcome: Outcome,
  pub readonly rows: List<Row>,
}

pub const no_drain_warning = "No drain is recorded inside the boundary."

pub fn Report.new(plant: Plant, job: Job) -> Report {
  require job.target < plant.items.size

  claim identical(result.job, job)
  claim match result.outcome {
    :enclosed(section) =>
      isolation.encloses(plant, job, section) and lists_section(plant, section, result.rows)
    :open(path) => isolation.is_open_path(plant, job, path)
  }

  outcome = isolation.isolate(plant, job)
  rows = match outcome {
    :enclosed(section) => section_rows(plant, job, section)
    :open(path) => rows_of(:open_path, path)
  }

  Report { job, outcome, rows }
}

// The valves to close are just the boundary's, and the drains are just those inside it.
pub spec fn lists_section(plant: Plant, section: Section, rows: [Row]) -> Bool {
  (every id in section.boundary { rows.has(Row { role: :boundary, item: id }) })
    and (every id in section.inside {
      not is_drain(plant, id) or rows.has(Row { role: :drain, item: id })
    })
    and every row in rows {
      match row.role {
        :boundary => section.boundary.has(row.item)
        :drain => section.inside.has(row.item) and is_drain(plant, row.item)
        else => true
      }
    }
}

spec fn is_drain(plant: Plant, id: Id) -> Bool {
  id < plant.items.size and plant.items[id].kind is :drain
}

fn section_rows(plant: Plant, job: Job, section: Section) -> List<Row> {
  claim lists_section(plant, section, result)

  drains = section.inside.filter(id => plant.items[id].kind is :drain)
  leaks = section.inside.filter(id => job.is_leaking(plant, id))
  others = section.inside.filter(id => {
    id != job.target
      and plant.items[id].kind is not :drain | :junction
      and not job.is_leaking(plant, id)
  })

  lost = flow.losses(plant, section)

  rows_of(:boundary, section.boundary)
    + rows_of(:leak, leaks)
    + rows_of(:drain, drains)
    + rows_of(:inside, others)
    + rows_of(:unsupplied, lost.unsupplied)
    + rows_of(:dead_headed, lost.dead_headed)
}

fn rows_of(role: Role, ids: [Id]) -> List<Row> { ids.map(item => Row { role, item }) }

pub fn Report.count(self, role: Role) -> Size { @rows.count(row => row.role == role) }

// What to know about a row, beyond its role and its item's description.
pub fn Report.note(self, plant: Plant, row: Row) -> Text {
  item = plant.items[row.item]
  ends = plant.neighbors[row.item].map(end => plant.items[end].tag[..])
  var facts = List<Text>()
  if item.is_closed { facts.push("normally closed") }
  if item.is_leaking { facts.push("recorded as leaking") }
  if @job.marked_leaks.has(row.item) { facts.push("marked as leaking") }

  match (row.role, item.kind) {
    (:boundary, _) => facts.push("between {ends.join(" and ")}")
    (:drain, _) => facts.push("on {ends.join(" and ")}")
    (:inside, :one_way) => facts.push("one-way; can trap pressure")
    (:inside, :valve) => facts.push("can trap pressure if closed")
    (:open_path, :one_way) => facts.push("one-way, so it doesn't count")
    (:open_path, :source) => facts.push("a source, so it's always live")
    (:open_path, :outlet) => facts.push("an outlet, so it can flow back")
    else => {}
  }

  facts.join("; ")
}
