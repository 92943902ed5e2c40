// The state of the interface, and what the operator can do to it. It knows nothing of the screen.
//
// The state is copied at each key press, so whatever grows with the plant is Frozen.
import ./isolation { Job }
import ./plant { Id, Plant }
import ./report { Report, Row }
import ./search { Index }

pub type App {
  pub readonly plant: Frozen<Plant>,
  index: Frozen<Index>,
  pub readonly query: Text = "",
  pub readonly matches: Frozen<List<Id>>,
  pub selected_match: Size = 0,
  // The item that's open. While there's none, the screen shows the search.
  pub readonly report: Frozen<Report>? = none,
  pub selected_row: Size = 0,
  // The items that were open on the way to this one, the latest last.
  trail: List<Id> = [],
}

pub fn App.new(take plant: Plant) -> App {
  index = Index(plant)
  App { matches: Frozen.of(index.find("")), index: Frozen.of(index), plant: Frozen.of(plant) }
}

pub fn App.search(edit self, query: Str) {
  if query == @query { return }
  @query = query
  @matches = Frozen.of(@index.find(query))
  @selected_match = 0
}

pub fn App.open_match(edit self) {
  if @matches.get(@selected_match) is some(id) { @show(id) }
}

pub fn App.selection(self) -> Row? {
  if @report is some(report) { report.rows.get(@selected_row) } else { none }
}

pub fn App.open_selection(edit self) {
  row = @selection() else return
  target = @report?.job.target else return
  if row.item == target { return }

  @trail.push(target)
  @show(row.item)
}

// Returns to the item that was open before this one, or else to the search.
pub fn App.go_back(edit self) {
  left = @report?.job.target else return
  previous = @trail.pop() else return @close()
  @show(previous)
  @select(left)
}

pub fn App.new_search(edit self) {
  @close()
  @search("")
}

fn App.close(edit self) {
  @report = none
  @trail.clear()
}

fn App.show(edit self, target: Id) {
  @report = Frozen.of(Report(@plant, Job { target }))
  @selected_row = 0
}

// Selects the item's row, if it has one.
fn App.select(edit self, id: Id) {
  if @report is some(report) and report.rows.find_where(row => row.item == id) is some(at) {
    @selected_row = at
  }
}
