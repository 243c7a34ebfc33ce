// Reads the screen back, as a player would. It shares no code with the drawing, so whatever is
// drawn wrongly, left out or covered up reads wrongly.
import extra/tui { Color, Frame, Style }
import ../board { Board, Direction, Square, Surface }
import ../ink
import ../progress { built_in_count }

pub data Badge { frog: Size, charge: Int }

// `frog` is the one whose color it has.
pub data Arrow { direction: Direction, frog: Size }

// A square's arrows are listed in this order, wherever they are in it.
pub fn arrow_order(arrow: Arrow) -> (Int, Int) { (Int(arrow.direction), arrow.frog) }

pub type Cursor = white | red

// All that one square shows.
pub data Tile {
  surface: Surface,
  pad: Size? = none,
  frog: Badge? = none,
  is_smiling: Bool = false,
  ghost: Badge? = none,
  arrows: List<Arrow> = [],
  rod: Int? = none,
  cursor: Cursor? = none,
  has_sparks: Bool = false,
}

data Cell { char: Char, style: Style }

pub type Sight { pub readonly text: Text, cells: List<List<Cell>>, board: Board }

pub fn Sight.new(frame: Frame, board: Board) -> Sight {
  cells = frame.runs().map(row => row.flat_map(run => {
    run.text.char_list().map(char => Cell { char, style: run.style })
  }))

  Sight { text: frame.text(), cells, board }
}

// The three rows of a square. The table is centered in 49 by 15 cells, below four rows and right of
// one column.
fn Sight.cells_of(self, square: Square) -> List<List<Cell>> {
  left = 1 + (49 - 7 * @board.columns) / 2 + 7 * square.column
  top = 4 + (15 - 3 * @board.rows) / 2 + 3 * square.row
  @cells[top..top + 3].map(row => copy row[left..left + 7])
}

fn text_of(cells: [Cell]) -> Text {
  var text = ""
  for cell in cells { text.push_char(cell.char) }
  text
}

fn frog_colored(color: Color) -> Size {
  [0, 1, 2, 3].find_where(frog => ink.frog_style(frog).color == color)
    else panic("no frog has this color")
}

// Reads a frog's letter, which has to be in that frog's color.
fn frog_named(cell: Cell, letters: Str) -> Size? {
  frog = try letters.char_list().find(cell.char)
  expect frog_colored(cell.style.color) == frog
  frog
}

// Reads +2, -2 or 0, in two cells.
fn charge_in(cells: [Cell]) -> Int {
  text = text_of(cells)
  expect text == " 0" or (text[0] is '+' | '-' and text[1] is '1'..='9')
  text.trim().to_int() else panic("it was just checked")
}

fn badge_in(rows: [List<Cell>], open: Char, close: Char) -> Badge? {
  row = try rows.first_where(cells => cells[1].char == open and cells[5].char == close)
  Badge { frog: try frog_named(row[2], "ABCD"), charge: charge_in(row[3..5]) }
}

// A frog's legs have a slash too, so the bottom row doesn't count toward glass.
fn surface_in(rows: [List<Cell>]) -> Surface {
  upper = text_of(rows[0] + rows[1])
  [(Surface.foil, "~"), (:glass, "/"), (:tray, "#")].first_where(look => upper.contains(look.1))?.0
    else :wood
}

pub table glyph(direction: Direction) -> Char {
  :up    => '↑'
  :down  => '↓'
  :left  => '←'
  :right => '→'
}

fn arrow_in(cell: Cell) -> Arrow? {
  direction = try Direction.all.first_where(direction => glyph(direction) == cell.char)
  Arrow { direction, frog: frog_colored(cell.style.color) }
}

pub fn Sight.tile(self, square: Square) -> Tile {
  rows = @cells_of(square)
  cells = rows[0] + rows[1] + rows[2]
  corners = [rows[0][0], rows[0][6], rows[2][0], rows[2][6]]
  has_rod = rows[0][3].char == '║' and rows[2][3].char == '║'
  Tile {
    surface: surface_in(rows),
    pad: frog_named(rows[0][1], "abcd"),
    frog: badge_in(rows, '(', ')'),
    is_smiling: text_of(rows[0]).contains("^‿^"),
    ghost: badge_in(rows, '[', ']'),
    arrows: cells.filter_map(arrow_in).sorted_by(arrow_order),
    rod: if has_rod { charge_in(rows[1][2..4]) } else { none },
    cursor: if text_of(corners) != "┏┓┗┛" {
      none
    } else if corners[0].style.color == ink.red {
      :red
    } else {
      :white
    },
    has_sparks: text_of(corners) == "****",
  }
}

pub fn Sight.shade(self, square: Square) -> Color { @cells_of(square)[0][0].style.background }

// The header's mark for each level, to the right of the game's name.
pub fn marks(screen: Str) -> Text {
  screen.lines()[0].trim_prefix("Frogs and the Rubbed Rod").replace(" ", "")
}

// The marks of the built-in levels before any is won.
pub const no_wins = "·".repeat(built_in_count)

// Says of each mark whether it's highlighted.
pub fn Sight.highlights(self) -> List<Bool> {
  written = @cells[0].filter(cell => cell.char != ' ')
  written.last_items(marks(@text).char_count()).map(cell => cell.style.reverse)
}

// The words as one line, since a sentence may be wrapped.
pub fn prose(screen: Str) -> Text { screen.replace("│", "").words().list().join(" ") }

// The two rows below the header.
pub fn tip(screen: Str) -> Text { prose(screen.lines()[1..3].join(" ")) }

// The lines of the panel beside the table, leaving out the blank ones.
pub fn panel_lines(screen: Str) -> List<Text> {
  screen.lines()[4..19].filter_map(line => {
    inside = line.char_list()[52..79].map(char => "{char}").join("").trim()
    if inside.is_empty() { none } else { "{inside}" }
  })
}

// The panel as one line, since a long hop is wrapped.
pub fn Sight.panel(self) -> Text { panel_lines(@text).join(" ") }

// The panel's figures for a turn. One that isn't shown reads as 0, but there has to be a total.
pub data Account { wiped: Int, grounded: Int, total: Int }

fn figure_after(panel: Str, label: Str) -> Int? {
  rest = try panel.cut_text(label).1
  rest.words().first()?.trim_suffix(",").to_int() else panic("{label} has no figure")
}

pub fn Sight.account(self) -> Account {
  panel = @panel()
  Account {
    wiped: figure_after(panel, "Wiped off the rod") else 0,
    grounded: figure_after(panel, "grounded") else 0,
    total: figure_after(panel, "Total") else panic("the panel has no total"),
  }
}

pub fn Sight.supplies(self) -> Text { prose(text_of(@cells[20])) }

pub fn Sight.status(self) -> Text { prose(text_of(@cells[21])) }
