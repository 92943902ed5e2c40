// The state of the interface, and what the operator can do to it. It knows nothing of the screen.
//
// The state is copied at each key press, so whatever grows with the plant is Frozen.
import ./cursor { Cursor }
import ./draft { Batch }
import ./isolation { Job }
import ./plant { Id, Plant }
import ./report { Report, Row }
import ./search { Index }

// Printing ends the program, so it has to be confirmed. Any answer but y declines it, so that a y
// later in the same word can't count.
pub type Printing = not_asked | asking(Question) | declined | confirmed

// How many drafts a y would print, and the kept items that have lost their boundaries since.
pub data Question { drafts: Size, left_out: List<Id> }

pub type App {
  pub readonly plant: Frozen<Plant>,
  index: Frozen<Index>,
  pub readonly query: Text = "",
  pub readonly matches: Frozen<List<Id>>,
  pub selected_match: Size = 0,
  // The item that's open. While there's none, the screen shows the search.
  pub readonly report: Frozen<Report>? = none,
  pub cursor: Cursor = Cursor(0),
  // The items that were open on the way to this one, the latest last.
  trail: List<Id> = [],
  // A valve leaks whichever item is open, so these last until the operator unmarks them.
  marked_leaks: Set<Id> = Set(),
  // The valves that are out of their recorded positions. These hold for every item too.
  pub readonly switched: Set<Id> = Set(),
  // The items whose drafts are kept, in the order of keeping. Their pages aren't stored, since a
  // later mark or position would leave those out of date.
  pub readonly kept: List<Id> = [],
  // What the latest key did, where the rows don't make that plain.
  pub readonly notice: Text = "",
  pub printing: Printing = :not_asked,
}
  // What's on show always takes every marked leak and every position into account.
  claim if @report is some(shown) { identical(shown.job.marked_leaks, @marked_leaks) }
  claim if @report is some(shown) { identical(shown.switched, @switched) }
  // It's also a true report on the plant that was loaded, which never changes.
  claim if @report is some(shown) { shown.is_true_of(@plant) }
  claim every method { identical(@plant, old @plant) }
  // Its boundary, or its open path, depends on no position.
  claim if @report is some(shown) {
    shown.job.target < @plant.items.size
      and identical(shown.outcome, isolation.isolate(@plant, shown.job))
  }
  // A mark is never lost, unless the operator takes it off.
  claim every method except [unmark_selection, apply] {
    every valve in old @marked_leaks { @marked_leaks.has(valve) }
  }
  // Nor is one made, except by opening a row.
  claim every method except [open_selection, apply] {
    every valve in @marked_leaks { (old @marked_leaks).has(valve) }
  }
  // Only isolating valves are switched, and nothing else that the operator does changes a position.
  claim every id in @switched { id < @plant.items.size and @plant.items[id].kind is :valve }
  claim every method except [switch_selection, apply] { identical(@switched, old @switched) }
  // No draft is kept twice, and nothing else that the operator does keeps one or takes one back.
  claim every id in @kept {
    id < @plant.items.size and @kept.count(each => each == id) == 1
  }
  claim every method except [keep_or_take_back] { @kept == old @kept }

pub fn App.new(take plant: Plant) -> App {
  index = Index(plant)
  App { matches: Frozen.of(index.find("")), index: Frozen.of(index), plant: Frozen.of(plant) }
}

pub fn App.search(edit self, query: Str) {
  if query == @query { return }
  @query = query
  @matches = Frozen.of(@index.find(query))
  @selected_match = 0
  @notice.clear()
}

pub fn App.open_match(edit self) {
  if @matches.get(@selected_match) is some(id) { @show(id) }
}

pub fn App.selection(self) -> Row? {
  if @report is some(report) { report.rows.get(@cursor.row) } else { none }
}

// The item that Enter or Delete would act on.
fn App.item_to_act_on(self) -> Id? {
  row = try @selection()
  if row.role is :could_open | :today { none } else { row.item }
}

// What opening the selected row would do. Nothing here unmarks a leak, so pressing a key twice can
// never shrink the boundary.
pub type Opening = mark_leak(Id) | show(Id)

pub fn App.opening(self) -> Opening? {
  id = try @item_to_act_on()
  job = try @report?.job
  if id == job.target { return none }
  if @plant.items[id].kind is not :valve { return :show(id) }
  if job.is_leaking(@plant, id) { none } else { :mark_leak(id) }
}

pub fn App.open_selection(edit self) {
  // Once a valve on the boundary has been opened, it's marked, and the same item is still on show.
  claim if (old self).selection() is some(row) and row.role is :boundary {
    @marked_leaks.has(row.item) and @report?.job.target == old @report?.job.target
  }

  target = @report?.job.target else return
  match @opening() {
    some(:mark_leak(valve)) => {
      @apply(:mark(valve))
      @notice = "{@plant.items[valve].tag} is marked as leaking, so it no longer counts."
    }
    some(:show(id)) => {
      @trail.push(target)
      @show(id)
    }
    none => {}
  }
}

// A leak that's in the plant file isn't a mark, and can't be taken back here.
pub fn App.selected_mark(self) -> Id? {
  id = try @item_to_act_on()
  if @marked_leaks.has(id) { id } else { none }
}

pub fn App.unmark_selection(edit self) {
  claim if (old self).selection() is some(row) and row.role is not :could_open | :today {
    not @marked_leaks.has(row.item)
  }

  claim every valve in old @marked_leaks {
    @marked_leaks.has(valve) or (old self).selection()?.item == valve
  }

  valve = @selected_mark() else return
  @apply(:unmark(valve))
  @notice = "{@plant.items[valve].tag} is no longer marked as leaking."
}

// The item that's selected, in the search or on an item's screen.
fn App.selected_item(self) -> Id? {
  if @report is none { @matches.get(@selected_match) } else { @selection()?.item }
}

pub fn App.switch_selection(edit self) {
  // Just the selected item changes its position, and only if it's an isolating valve.
  claim every id in 0..@plant.items.size {
    is_chosen = (old self).selected_item() == id and @plant.items[id].kind is :valve
    @switched.has(id) == ((old @switched).has(id) != is_chosen)
  }

  claim if old @report is some(before) {
    @report is some(after)
      and identical(after.job, before.job)
      and identical(after.outcome, before.outcome)
  }

  id = @selected_item() else return
  item = @plant.items[id]
  if item.kind is not :valve {
    @notice = "{item.tag} isn't an isolating valve."
    return
  }

  @apply(:switch(id))
  position = if item.counts_as_closed(@switched.has(id)) { "closed" } else { "open" }
  @notice = "{item.tag} now counts as {position}."
}

type Change = mark(Id) | unmark(Id) | switch(Id)

// Every mark and position is changed here. An item that's open gets a new report, with the same row
// selected if it's still there, or else the first row for the same valve.
fn App.apply(edit self, change: Change) {
  proved require if change is :switch(id) {
    id < @plant.items.size and @plant.items[id].kind is :valve
  }

  // Positions and leak marks never change each other.
  claim if change is :switch(_) {
    identical(@marked_leaks, old @marked_leaks)
  } else {
    identical(@switched, old @switched)
  }

  (shown, selection) = (@report?.job.target, @selection())
  @report = none  // It's about to be out of date.
  match change {
    :mark(valve) => @marked_leaks.add(valve)
    :unmark(valve) => _ = @marked_leaks.swap_remove(valve)
    :switch(valve) => if not @switched.swap_remove(valve) { @switched.add(valve) }
  }

  @show(shown else return)
  row = selection else return
  if @report is some(report) and report.rows.find(row) is some(at) {
    @cursor = Cursor(at)
  } else {
    @select(row.item)
  }
}

pub fn App.keep_or_take_back(edit self) {
  claim match old @report {
    some(shown) if (old @kept).has(shown.job.target) =>
      @kept == (old @kept).filter(id => id != shown.job.target)
    some(shown) if shown.outcome is :enclosed(_) => @kept == old @kept + [shown.job.target]
    else => @kept == old @kept
  }

  // The rows, the selection and all else stay as they are.
  claim identical(self, App { ..old self, kept: @kept, notice: @notice })

  report = @report else return
  target = report.job.target
  tag = @plant.items[target].tag
  if @kept.has(target) {
    @kept.retain(id => id != target)
    @notice = "The draft for {tag} is taken back."
  } else if report.outcome is :enclosed(_) {
    @kept.push(target)
    @notice = "The draft for {tag} is kept, to be printed later."
  } else {
    @notice = "There's no boundary, so there's no draft to keep."
  }
}

// A report on each kept item and then on the open one, for the marks and positions as they are now.
fn App.wanted_reports(self) -> List<Frozen<Report>> {
  claim if @report is some(open) {
    items = result.map(report => report.job.target)
    items == if @kept.has(open.job.target) { @kept } else { @kept + [open.job.target] }
  }

  // No item comes twice, and no report misses a mark or a position, whenever its item was kept.
  claim every a in 0..result.size {
    every b in 0..a { result[a].job.target != result[b].job.target }
  }

  claim every report in result {
    report.is_true_of(@plant)
      and identical(report.job.marked_leaks, @marked_leaks)
      and identical(report.switched, @switched)
  }

  // With nothing kept, there's just the report that's on show.
  claim if @kept.is_empty() and @report is some(open) {
    result.size == 1 and identical(result[0], open)
  }

  shown = @report else return []
  var targets = copy @kept
  targets.push_unique(shown.job.target)
  targets.map(target => if target == shown.job.target { shown } else { @report_on(target) })
}

// What a y would print.
pub fn App.batch(self) -> Batch {
  claim identical(result, Batch(@wanted_reports()))

  Batch(@wanted_reports())
}

pub fn App.ask_to_print(edit self) {
  match (@report else return).outcome {
    :enclosed(_) => {
      batch = @batch()
      @printing = :asking(Question { drafts: batch.reports.size, left_out: batch.left_out })
    }
    :open(_) => @notice = "There's no boundary, so no draft can be printed."
  }
}

// Returns to the item that was open before this one, or else to the search.
pub fn App.go_back(edit self) {
  left = @report?.job.target else return
  previous = @trail.pop() else return @close()
  @show(previous)
  @select(left)
}

pub fn App.new_search(edit self, query: Str) {
  @close()
  @search(query)
  @selected_match = 0  // The query may be the same as the last one.
}

fn App.close(edit self) {
  @report = none
  @trail.clear()
  @notice.clear()
}

fn App.report_on(self, target: Id) -> Frozen<Report> {
  Frozen.of(Report(@plant, Job { target, marked_leaks: @marked_leaks }, @switched))
}

fn App.show(edit self, target: Id) {
  @report = @report_on(target)
  @cursor = Cursor(0)
  @notice.clear()
}

// Selects the item's first row, if it has one.
fn App.select(edit self, id: Id) {
  if @report is some(report) and report.rows.find_where(row => row.item == id) is some(at) {
    @cursor = Cursor(at)
  }
}
