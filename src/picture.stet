// Draws the tabletop. Everything has its own shape, so that it can be told apart without color.
import colors { ColorSupport }
import extra/tui { Color, Frame, Run, Style }
import ./board { Board, Direction, Square, Surface }
import ./draft { Draft }
import ./ink { words }
import ./level { Level }
import ./scene { Piece }
import ./turn { Turn }

// The size of a square, in the terminal's cells.
pub const square_width = 7
pub const square_height = 3

// Each texture still shows around a frog when the corners are covered too.
table texture(surface: Surface) -> [Str; 3] {
  :wood  => ["       ", "   ·   ", "       "]
  :foil  => ["~~~~~~~", "~~~~~~~", "~~~~~~~"]
  :glass => [" / / / ", "/ / / /", " / / / "]
  :tray  => ["#######", "# GND #", "#######"]
}

table grain_color(surface: Surface) -> Color {
  :wood  => :numbered(137)
  :foil  => :numbered(248)
  :glass => :numbered(73)
  :tray  => :numbered(105)
}

table base_color(surface: Surface) -> (u8, u8, u8) {
  :wood  => (46, 33, 24)
  :foil  => (70, 70, 76)
  :glass => (14, 60, 72)
  :tray  => (28, 30, 54)
}

// The row and the column of `line_of_force` are lit up.
pub type Picture {
  pub readonly frame: Frame,
  board: Board,
  line_of_force: Square?,
  palette: ColorSupport,
}

// Starts a picture with the bare table and the pads.
pub fn Picture.new(level: Level, line_of_force: Square?, palette: ColorSupport) -> Picture {
  var picture = Picture.of_table(level.board, line_of_force, palette)
  for frog, pad in level.pads { picture.draw_pad(frog, pad) }
  picture
}

pub fn Picture.of_draft(shown: Draft, cursor: Square, palette: ColorSupport) -> Picture {
  var picture = Picture.of_table(shown.board, none, palette)
  for letter, pad in shown.pads {
    if pad is some(square) { picture.draw_pad(letter, square) }
  }

  for letter, frog in shown.frogs {
    if frog is some(piece) {
      picture.draw_frog(letter, piece, shown.pads[letter] == piece.square)
    }
  }

  picture.draw_cursor(cursor, has_room: true)
  picture
}

fn Picture.of_table(board: Board, line_of_force: Square?, palette: ColorSupport) -> Picture {
  size = (board.columns * square_width, board.rows * square_height)
  var picture = Picture { frame: Frame.new(size), board, line_of_force, palette }
  for square in board.squares() {
    surface = board.surface(square)
    for row, line in texture(surface) {
      picture.put(square, (0, row), [words(line, Style { color: grain_color(surface) })])
    }
  }

  picture
}

fn Picture.background(self, square: Square) -> Color {
  // Sixteen colors have no dark shades. The nearest would be as bright as what's drawn on them.
  if @palette == :ansi16 { return :black }

  (red, green, blue) = base_color(@board.surface(square))
  checker: u8 = if (square.column + square.row) % 2 == 0 { 6 } else { 0 }
  is_lit = @line_of_force is some(rod) and (rod.row == square.row or rod.column == square.column)
  light = checker + if is_lit { 22 } else { 0 }
  :rgb(red + light, green + light, blue + light)
}

// Writes inside a square, on the background of its surface.
fn Picture.put(edit self, square: Square, offset: (Int, Int), runs: [Run]) {
  background = @background(square)
  var column = square.column * square_width + offset.0
  row = square.row * square_height + offset.1

  // `put_row` would drop trailing spaces, and their background with them.
  for run in runs {
    @frame.put(column, row, run.text, Style { ..run.style, background })
    column += tui.display_width(run.text)
  }
}

fn Picture.draw_pad(edit self, frog: Size, square: Square) {
  leaf = Style { color: :numbered(35) }
  letter = words(ink.frog_name(frog).text.lower_ascii(), ink.frog_style(frog))
  @put(square, (0, 0), [words("╭", leaf), letter, words("────╮", leaf)])
  @put(square, (0, 2), [words("╰─────╯", leaf)])

  // In a draft a pad can be on any surface, which is left showing so that the fault can be seen.
  if @board.surface(square) == :wood { @put(square, (0, 1), [words("│ pad │", leaf)]) }
}

// A frog's name and charge between two brackets, as in (A+2).
fn badge(frog: Size, charge: Int, open: Str, close: Str) -> List<Run> {
  style = ink.frog_style(frog)
  gap = if charge == 0 { " " } else { "" }
  [words(open, style), ink.frog_name(frog), words(gap), ink.charge(charge), words(close, style)]
}

pub fn Picture.draw_frogs(edit self, frogs: [Piece], pads: [Square]) {
  for at, frog in frogs { @draw_frog(at, frog, is_home: frog.square == pads[at]) }
}

fn Picture.draw_frog(edit self, at: Size, frog: Piece, is_home: Bool) {
  style = ink.frog_style(at)
  @put(frog.square, (2, 0), [words(if is_home { "^‿^" } else { "@_@" }, style)])
  @put(frog.square, (1, 1), badge(at, frog.charge, "(", ")"))
  @put(frog.square, (1, 2), [words("_/ \\_", style)])
}

pub fn Picture.draw_rod(edit self, rod: Piece) {
  shaft = [words("║", ink.charge_style(rod.charge))]
  @put(rod.square, (3, 0), shaft)
  @put(rod.square, (1, 1), [
    words(if rod.charge == 0 { "  " } else { " " }),
    ink.charge(rod.charge),
    words("  "),
  ])
  @put(rod.square, (3, 2), shaft)
}

// Marks the squares that charge is flowing through.
pub fn Picture.draw_sparks(edit self, pool: [Square]) {
  spark = [words("*", Style { color: :numbered(226), bold: true })]
  for square in pool {
    for column in [0, square_width - 1] {
      for row in [0, square_height - 1] { @put(square, (column, row), spark) }
    }
  }
}

pub fn Picture.draw_cursor(edit self, square: Square, has_room: Bool) {
  style = Style { color: if has_room { :white } else { ink.red }, bold: true }
  (right, bottom) = (square_width - 1, square_height - 1)
  @put(square, (0, 0), [words("┏", style)])
  @put(square, (right, 0), [words("┓", style)])
  @put(square, (0, bottom), [words("┗", style)])
  @put(square, (right, bottom), [words("┛", style)])
}

// Where the arrows go in the square that frogs hop into. A square is entered at most once in each
// beat, so three places are enough. It's in the rod's row or its column but not both, so only
// opposite hops can meet there, and they use opposite sides.
table arrow_places(direction: Direction) -> [(Int, Int); 3] {
  :up    => [(6, 2), (6, 1), (6, 0)]
  :down  => [(0, 0), (0, 1), (0, 2)]
  :left  => [(6, 1), (6, 0), (6, 2)]
  :right => [(0, 1), (0, 0), (0, 2)]
}

// Draws an arrow for every hop, and a ghost where each frog will end up, with the charge it will
// have.
pub fn Picture.draw_preview(edit self, previewed: Turn) {
  for at, hop in previewed.hops {
    style = ink.frog_style(hop.frog)
    taken = previewed.hops[..at].count(earlier => {
      earlier.landing() == hop.landing() and earlier.direction == hop.direction
    })

    @put(hop.landing(), arrow_places(hop.direction)[taken], [words(hop.direction.arrow, style)])
    if not previewed.start.is_occupied(hop.landing()) {
      @put(hop.landing(), (2, 1), [words(" • ", style)])
    }
  }

  for at, frog in previewed.end().frogs {
    if frog == previewed.start.frogs[at] and previewed.hops.all(hop => hop.frog != at) { continue }
    ghost = badge(at, frog.charge, "[", "]")
    if previewed.start.is_occupied(frog.square) {
      @put(frog.square, (1, 2), ghost)
    } else {
      @put(frog.square, (2, 0), [
        words("o_o", Style { ..ink.frog_style(at), bold: false, dim: true }),
      ])
      @put(frog.square, (1, 1), ghost)
    }
  }
}
