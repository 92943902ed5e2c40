// The page that an operator takes away to check against the drawings.
import printf
import time
import unicode
import ./plant { Id, Plant }
import ./report { Report, Role, Row, no_drain_warning }

const printed_roles: List<Role> = [
  :today,
  :boundary,
  :leak,
  :drain,
  :inside,
  :unsupplied,
  :dead_headed,
  :could_open,
]

// The reports that are printed together, a page for each, and the items that get no page.
pub type Batch { pub readonly reports: List<Frozen<Report>>, pub readonly left_out: List<Id> }
  claim every report in @reports { report.outcome is :enclosed(_) }

// Decides which reports get a page. There's no draft for a job that has no boundary.
pub fn Batch.new(wanted: [Frozen<Report>]) -> Batch {
  claim identical(result.reports, wanted.filter(report => report.outcome is not :open(_)))

  var reports = List<Frozen<Report>>(), left_out = List<Id>()
  for report in wanted {
    match report.outcome {
      :enclosed(_) => reports.push(report)
      :open(_) => left_out.push(report.job.target)
    }
  }

  Batch { reports, left_out }
}

// The batch's drafts, with a form feed between each two.
pub fn pages(plant: Plant, batch: Batch, file_name: Str, now: Moment) -> Text {
  claim result
    == batch.reports.map(report => text(plant, report, file_name, now, batch.reports)).join("\x0c")

  // A draft that's printed alone has nothing added to it.
  claim if batch.reports.size == 1 { result == text(plant, batch.reports[0], file_name, now) }

  batch.reports.map(report => text(plant, report, file_name, now, batch.reports)).join("\x0c")
}

// One page. `together` has the reports of its batch, which may include its own.
pub fn text(
  plant: Plant,
  report: Report,
  file_name: Str,
  now: Moment,
  together: [Frozen<Report>] = [],
) -> Text {
  proved require report.outcome is :enclosed(_)

  clock = time.time_of_day(now)
  header = """
    DRAFT ISOLATION LIST - FOR REVIEW

    To isolate:  {plant.items[report.job.target].title()}
    Plant file:  {printf.replace_control_chars(file_name)}
    Printed:     {time.date(now)} {clock.hour.zero_pad(2)}:{clock.minute.zero_pad(2)} UTC

    This list knows only the pipes in the plant file. Check it against the plant
    drawings before any valve is moved. It isn't a permit to work.

    """
  footer = "Checked against drawing: ______________  By: ______________  Date: __________\n"
  groups = printed_roles.filter_map(role => group(plant, report, role))
  warning = if report.leak_warning() is some(line) { "{line}\n\n" } else { "" }
  "{header}\n{other_jobs(plant, report, together)}{warning}{groups.join("\n")}\n{footer}"
}

// Nothing records which jobs overlap, so a page names those that it's printed with, and each valve
// that it offers and they close.
fn other_jobs(plant: Plant, report: Report, together: [Frozen<Report>]) -> Text {
  others = together.filter(other => other.job.target != report.job.target)
  if others.is_empty() { return "" }

  tags = others.map(other => plant.items[other.job.target].tag[..])
  caveat = "This draft's losses and offers don't allow for those jobs."
  warnings = clashes(report, others).map(clash => {
    "Don't open {plant.items[clash.valve].tag} while {plant.items[clash.target].tag} is isolated.\n"
  })

  "Printed with: {tags.join(", ")}\n{caveat}\n{warnings.join("")}\n"
}

// A valve that one page offers, and the item whose page lists it to close.
type Clash { valve: Id, target: Id }

fn clashes(report: Report, others: [Frozen<Report>]) -> List<Clash> {
  claim every clash: Clash {
    result.has(clash)
      == (report.rows.has(Row { role: :could_open, item: clash.valve }) and any other in others {
        other.job.target == clash.target
          and other.rows.has(Row { role: :boundary, item: clash.valve })
      })
  }

  offered = Set.of(report.rows.filter(row => row.role is :could_open).map(row => row.item))
  others.flat_map(other => {
    other.rows
      .filter(row => row.role is :boundary and offered.has(row.item))
      .map(row => Clash { valve: row.item, target: other.job.target })
  })
}

fn group(plant: Plant, report: Report, role: Role) -> Text? {
  // A reviewer ticks off the positions, the valves and the drains.
  margin = if role is :today | :boundary | :drain { "  [ ]" } else { "     " }
  cells: List<List<Text>> = report.rows.filter(row => row.role == role).map(row => {
    item = plant.items[row.item]
    [margin, item.tag, item.description, report.note(plant, row)]
  })

  if not cells.is_empty() {
    return "{role.heading} ({cells.size})\n{unicode.format_table(cells, [])}"
  }

  if role is :could_open | :today { return none }
  "{role.heading}\n  {if role is :drain { no_drain_warning } else { "None." }}\n"
}
