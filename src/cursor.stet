// The selected row of an item's list, and when the operator may move it.
//
// While the terminal is too small to show that row, the selection stays where it is, so that it's
// still there when the terminal is enlarged. But a long route or tag can hide just one row, and
// whoever moved to that row has to be able to move on.

// Each new list gets a new cursor.
pub type Cursor {
  pub readonly row: Size,
  // Whether the operator's own move may be what hid the row. Moving sets it. It's cleared by a new
  // list, by a resize, and by Ctrl-K while the row is in view.
  is_browsing: Bool = false,
}

pub fn Cursor.new(row: Size) -> Cursor { Cursor { row } }

// Whether the arrows, the paging keys and the mouse work.
pub fn Cursor.may_move(self, is_row_shown: Bool) -> Bool { is_row_shown or @is_browsing }

pub fn Cursor.move_to(edit self, row: Size) {
  if row != @row { @is_browsing = true }
  @row = row
}

pub fn Cursor.after_resize(edit self) { @is_browsing = false }

// If what Ctrl-K says takes the row's room, it wasn't a move that hid it.
pub fn Cursor.after_keeping(edit self, was_row_shown: Bool) {
  if was_row_shown { @is_browsing = false }
}
