// The state of the interface, and what the player can do to it. It knows nothing about the screen.
import ./board { Board, Direction, Square }

pub type App { pub readonly board: Board, pub readonly cursor: Square }

pub fn App.new() -> App {
  App {
    board: Board.new(".......\n.===.#.\n.....#.\n.//....\n......."),
    cursor: Square { column: 0, row: 0 },
  }
}

pub fn App.move_cursor(edit self, direction: Direction) {
  target = @cursor.next(direction)
  if @board.has(target) { @cursor = target }
}
