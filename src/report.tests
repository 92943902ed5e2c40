import random
import ./samples { random_valid_plant, random_valves }

// The plant as it would be if its file recorded today's positions.
fn as_recorded(plant: Plant, switched: Set<Id>) -> Plant {
  var items = copy plant.items
  for valve in switched {
    items[valve].is_normally_closed = not items[valve].is_normally_closed
  }

  var recorded = Plant.new(items)
  for pipe in plant.pipes { recorded.connect(pipe) }
  recorded
}

fn rows_with(report: Report, roles: [Role]) -> List<Row> {
  report.rows.filter(row => roles.has(row.role))
}

test "switching changes only the losses, as if the plant file recorded the positions" (seed: u64) {
  var rng = random.new(seed)
  plant = random_valid_plant(edit rng)
  (marked_leaks, switched) = (random_valves(edit rng, plant), random_valves(edit rng, plant))
  for target in plant.ids() {
    job = Job { target, marked_leaks }
    report = Report(plant, job, switched)
    isolating = rows_with(Report(plant, job), [:boundary, :leak, :drain, :inside, :open_path])
    losses = rows_with(Report(as_recorded(plant, switched), job), [:unsupplied, :dead_headed])
    positions = plant.ids()
      .filter(id => report.outcome is :enclosed(_) and switched.has(id))
      .map(item => Row { role: :today, item })
    offered = plant.ids()
      .filter(id => report.offers.any((_, valves) => valves.has(id)))
      .map(item => Row { role: :could_open, item })
    expect report.rows == isolating + losses + offered + positions
  }
}
