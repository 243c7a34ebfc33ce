// Draws the tabletop. Everything has a shape of its own, so that it can be told apart without
// color.
import extra/tui { Color, Frame, Style }
import ./board { Board, Square, Surface }

// The size of a square, in the terminal's cells.
pub const square_width = 7
pub const square_height = 3

type Sprite = [Str; 3]

table texture(surface: Surface) -> Sprite {
  :wood  => ["", "   ·", ""]
  :foil  => ["~~~~~~~", "~~~~~~~", "~~~~~~~"]
  :glass => ["  /   /", " /   /", "/   /"]
  :tray  => ["#######", "# GND #", "#######"]
}

table grain_color(surface: Surface) -> Color {
  :wood  => :numbered(137)
  :foil  => :numbered(250)
  :glass => :numbered(73)
  :tray  => :numbered(103)
}

fn background(board: Board, square: Square) -> Color {
  match board.surface(square) {
    :wood if (square.column + square.row) % 2 == 0 => :rgb(58, 42, 30)
    :wood => :rgb(48, 34, 24)
    :foil => :rgb(84, 84, 90)
    :glass => :rgb(16, 66, 78)
    :tray => :rgb(34, 36, 58)
  }
}

// Writes inside a square, on the background of its surface.
fn put(
  edit frame: Frame,
  board: Board,
  square: Square,
  offset: (Int, Int),
  text: Str,
  style: Style,
) {
  frame.put(
    square.column * square_width + offset.0,
    square.row * square_height + offset.1,
    text,
    Style { ..style, background: background(board, square) },
  )
}

pub fn draw_board(edit frame: Frame, board: Board) {
  for square in board.squares() {
    surface = board.surface(square)
    style = Style { color: grain_color(surface) }
    for row, line in texture(surface) {
      put(
        edit frame,
        board,
        square,
        (0, row),
        line + " ".repeat(square_width - line.char_count()),
        style,
      )
    }
  }
}

pub fn draw_cursor(edit frame: Frame, board: Board, square: Square, color: Color) {
  style = Style { color, bold: true }
  put(edit frame, board, square, (0, 0), "┏", style)
  put(edit frame, board, square, (square_width - 1, 0), "┓", style)
  put(edit frame, board, square, (0, square_height - 1), "┗", style)
  put(edit frame, board, square, (square_width - 1, square_height - 1), "┛", style)
}
