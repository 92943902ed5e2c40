// The state of the interface, and what the operator can do to it. It knows nothing of the screen.
//
// The state is copied at each key press, so whatever grows with the plant is Frozen.
import ./plant { Id, Plant }
import ./search { Index }

pub type App {
  pub readonly plant: Frozen<Plant>,
  index: Frozen<Index>,
  pub readonly query: Text = "",
  pub readonly matches: Frozen<List<Id>>,
  pub selected_match: Size = 0,
}

pub fn App.new(take plant: Plant) -> App {
  index = Index(plant)
  App { matches: Frozen.of(index.find("")), index: Frozen.of(index), plant: Frozen.of(plant) }
}

pub fn App.search(edit self, query: Str) {
  if query == @query { return }
  @query = query
  @matches = Frozen.of(@index.find(query))
  @selected_match = 0
}
