// What the screen shows, and what each key does.
import extra/term_ui as ui
import extra/tui { Key }
import ./app { App }
import ./board { Direction }
import ./picture

table steering_keys(direction: Direction) -> (Key, Key) {
  :up    => (:up, :char('w'))
  :down  => (:down, :char('s'))
  :left  => (:left, :char('a'))
  :right => (:right, :char('d'))
}

// This runs again after every key or timer, so it changes the state only inside a handler.
pub fn show(edit app: App) {
  handle_keys(edit app)
  tabletop(app)
}

fn handle_keys(edit app: App) {
  for direction in Direction.all {
    (arrow, letter) = steering_keys(direction)
    if ui.is_pressed(arrow) or ui.is_pressed(letter) { app.move_cursor(direction) }
  }

  if ui.is_pressed(:char('q')) { ui.quit() }
}

fn tabletop(app: App) {
  width = app.board.columns * picture.square_width
  height = app.board.rows * picture.square_height
  ui.panel("Tabletop", width: :fixed(width + 2), height: :fixed(height + 2), () => {
    ui.canvas((edit frame) => {
      picture.draw_board(edit frame, app.board)
      picture.draw_cursor(edit frame, app.board, app.cursor, :white)
    })
  })
}
