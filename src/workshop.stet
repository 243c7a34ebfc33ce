// A draft on the workbench, with a cursor and all of its earlier states.
import ./board { Direction, Square }
import ./draft { Draft, Edit }
import ./level { Level, most_rubs }

pub type Workshop {
  pub readonly draft: Draft,
  // The draft before each edit, the oldest first. They're shared, since every key copies the app.
  history: List<Frozen<Draft>> = [],
  pub readonly cursor: Square = Square { column: 0, row: 0 },
  // Why the last key was refused.
  pub notice: Text? = none,
  // The new title, while it's being typed.
  pub typed_title: Text? = none,
}

pub fn Workshop.new(original: Level) -> Workshop { Workshop { draft: Draft.of(original) } }

pub fn Workshop.has_edits(self) -> Bool {
  (@history.first() is some(original) and original != Frozen.of(@draft))
    or (@typed_title is some(typed) and typed != "")
}

pub fn Workshop.move_cursor(edit self, direction: Direction) {
  target = @cursor.next(direction)
  if @draft.board.has(target) { @cursor = target }
}

pub fn Workshop.apply(edit self, change: Edit) {
  before = Frozen.of(@draft)
  @draft.apply(change) catch limit { @notice = limit.message }
  if Frozen.of(@draft) != before { @history.push(before) }
  @keep_cursor_on_table()
}

// Steps through automatic and each number of rubs. The first follows the last.
pub fn Workshop.step_rubs(edit self, step: Int) {
  automatic = 0
  next = ((@draft.chosen_rubs else automatic) + step).floor_mod(most_rubs + 1)
  @apply(:choose_rubs(if next == automatic { none } else { next }))
}

pub fn Workshop.undo(edit self) {
  @draft = @history.pop() else return
  @keep_cursor_on_table()
}

fn Workshop.keep_cursor_on_table(edit self) {
  @cursor.column = min(@cursor.column, @draft.board.columns - 1)
  @cursor.row = min(@cursor.row, @draft.board.rows - 1)
}

// A title that's refused stays in its field, to be mended.
pub fn Workshop.finish_title(edit self) {
  typed = @typed_title else return
  @apply(:rename(typed))
  if @draft.title == typed { @typed_title = none }
}
