// The page that an operator takes away to check against the drawings.
import printf
import time
import unicode
import ./plant { Plant }
import ./report { Report, Role, no_drain_warning }

const printed_roles: List<Role> = [
  :today,
  :boundary,
  :leak,
  :drain,
  :inside,
  :unsupplied,
  :dead_headed,
  :could_open,
]

// The drafts that there are for these reports, with a form feed between each two.
pub fn pages(plant: Plant, reports: [Frozen<Report>], file_name: Str, now: Moment) -> Text {
  claim result == reports.filter_map(report => text(plant, report, file_name, now)).join("\x0c")

  // A draft that's printed alone has nothing added to it.
  claim if reports.size == 1 { result == (text(plant, reports[0], file_name, now) else "") }

  reports.filter_map(report => text(plant, report, file_name, now)).join("\x0c")
}

// There's no draft for a job that has no boundary.
pub fn text(plant: Plant, report: Report, file_name: Str, now: Moment) -> Text? {
  claim (result is none) == (report.outcome is :open(_))

  if report.outcome is :open(_) { return none }

  clock = time.time_of_day(now)
  header = """
    DRAFT ISOLATION LIST - FOR REVIEW

    To isolate:  {plant.items[report.job.target].title()}
    Plant file:  {printf.replace_control_chars(file_name)}
    Printed:     {time.date(now)} {clock.hour.zero_pad(2)}:{clock.minute.zero_pad(2)} UTC

    This list knows only the pipes in the plant file. Check it against the plant
    drawings before any valve is moved. It isn't a permit to work.

    """
  footer = "Checked against drawing: ______________  By: ______________  Date: __________\n"
  groups = printed_roles.filter_map(role => group(plant, report, role))
  warning = if report.leak_warning() is some(line) { "{line}\n\n" } else { "" }
  "{header}\n{warning}{groups.join("\n")}\n{footer}"
}

fn group(plant: Plant, report: Report, role: Role) -> Text? {
  // A reviewer ticks off the positions, the valves and the drains.
  margin = if role is :today | :boundary | :drain { "  [ ]" } else { "     " }
  cells: List<List<Text>> = report.rows.filter(row => row.role == role).map(row => {
    item = plant.items[row.item]
    [margin, item.tag, item.description, report.note(plant, row)]
  })

  if not cells.is_empty() {
    return "{role.heading} ({cells.size})\n{unicode.format_table(cells, [])}"
  }

  if role is :could_open | :today { return none }
  "{role.heading}\n  {if role is :drain { no_drain_warning } else { "None." }}\n"
}
