// The fixed part of a tabletop: its squares, and what each one is covered with.

// Columns count from the left and rows from the top. A square may be off the table.
pub data Square { column: Int, row: Int }

pub table Direction | across: Int | downward: Int | arrow: Str {
  up                | 0           | -1            | "↑"
  down              | 0           | 1             | "↓"
  left              | -1          | 0             | "←"
  right             | 1           | 0             | "→"
}

pub fn Direction.opposite(self) -> Direction {
  match self {
    :up => :down
    :down => :up
    :left => :right
    :right => :left
  }
}

pub fn Square.next(self, direction: Direction) -> Square {
  Square { column: @column + direction.across, row: @row + direction.downward }
}

// Counts the hops between two squares.
pub fn Square.distance(self, other: Square) -> Int {
  (@column - other.column).abs() + (@row - other.row).abs()
}

// The claims measure with this, so that they don't share a slip in `distance`.
pub spec fn gap(a: Square, b: Square) -> Int { (a.row - b.row).abs() + (a.column - b.column).abs() }

// Returns none unless `other` is another square in the same row or column.
pub fn Square.direction_to(self, other: Square) -> Direction? {
  if self == other { return none }
  if @row == other.row {
    return if @column < other.column { :right } else { :left }
  }

  if @column == other.column {
    return if @row < other.row { :down } else { :up }
  }

  none
}

// `symbol` stands for the surface in a level's map.
pub table Surface | symbol: Char | is_metal: Bool {
  wood            | '.'          | false
  foil            | '='          | true
  glass           | '/'          | false
  tray            | '#'          | true
}

pub fn Surface.from_symbol(symbol: Char) -> Surface? {
  Surface.all.first_where(surface => surface.symbol == symbol)
}

pub type Board { pub readonly columns: Size, pub readonly rows: Size, surfaces: List<Surface> }
  where surfaces.size == columns * rows

// The map has a line for each row. Maps are part of the program, so a bad one is a bug.
pub fn Board.new(map: Str) -> Board {
  lines = map.lines()
  columns = lines.first()?.size else panic("a map has no rows")
  var surfaces = List<Surface>()
  for line in lines {
    if line.size != columns { panic("a map's rows differ in length") }
    for symbol in line.chars {
      surfaces.push(Surface.from_symbol(symbol) else panic("a map has an unknown symbol"))
    }
  }

  Board { columns, rows: lines.size, surfaces }
}

pub fn Board.has(self, square: Square) -> Bool {
  0 <= square.column < @columns and 0 <= square.row < @rows
}

pub fn Board.surface(self, square: Square) -> Surface {
  require @has(square)

  @surfaces[square.row * @columns + square.column]
}

pub fn Board.lay(edit self, square: Square, surface: Surface) {
  require @has(square)

  @surfaces[square.row * @columns + square.column] = surface
}

// Moves the right and bottom edges. New squares are wood.
pub fn Board.resized(self, columns: Size, rows: Size) -> Board {
  surfaces = List.filled_by(columns * rows, at => {
    square = Square { column: at % columns, row: at / columns }
    if @has(square) { @surface(square) } else { Surface.wood }
  })

  Board { columns, rows, surfaces }
}

// Lists the squares in reading order.
pub fn Board.squares(self) -> List<Square> {
  var squares = List<Square>()
  for row in 0..@rows {
    for column in 0..@columns { squares.push(Square { column, row }) }
  }

  squares
}

test "a map is read row by row" {
  board = Board.new(".=.\n/.#")
  expect board.squares().map(square => board.surface(square))
    == [:wood, :foil, :wood, :glass, :wood, :tray]
  expect board.surface(Square { column: 0, row: 1 }) == :glass
}

test "the table ends on every side" {
  expect not Board.new(".").has(Square { column: 0, row: 0 }.next(each(Direction.all)))
}
