fn piece(column: Int, row: Int, charge: Int) -> Piece {
  Piece { square: Square { column, row }, charge }
}

// Plays a turn on one row, with frogs as (column, charge), and returns them in the same form.
fn on_row(map: Str, frogs: [(Int, Int)], cloth: Cloth, rod_column: Int) -> List<(Int, Int)> {
  pieces = frogs.map(((column, charge)) => piece(column, 0, charge))
  played =
    play(Board.new(map), pieces, Move { cloth, square: Square { column: rod_column, row: 0 } })
  played.end().frogs.map(frog => (frog.square.column, frog.charge))
}

test "like charges repel" {
  expect on_row(".......", [(3, 2)], :cotton, 0) == [(4, 2)]
  expect on_row(".......", [(3, -2)], :felt, 6) == [(2, -2)]
}

test "opposite and uncharged frogs are attracted" {
  expect on_row(".......", [(3, -2)], :cotton, 0) == [(2, -2)]
  expect on_row(".......", [(3, 2)], :felt, 6) == [(4, 2)]
  expect on_row(".......", [(3, 0)], each(:cotton, :felt), 0) == [(2, 0)]
}

test "frogs hop along the rod's column too, but not from a diagonal" {
  frogs = [piece(0, 2, 1), piece(2, 2, 1), piece(0, 5, 0)]
  move = Move { cloth: :cotton, square: Square { column: 0, row: 0 } }
  played = play(Board.new("...\n".repeat(6)), frogs, move)
  expect played.hops.map(hop => (hop.frog, hop.direction)) == [(0, :down), (2, :up)]
}

test "a frog hops once for each unit, and stops at the edge" {
  expect on_row(".......", [(6, 0)], :fur, 0) == [(3, 0)]
  expect on_row(".......", [(5, 1)], :vinyl, 0) == [(6, 1)]
}

test "a frog that touches the rod takes on its charge and bounces away" {
  expect on_row(".......", [(2, 0)], :vinyl, 0) == [(3, 2)]
}

test "a rod on glass gives nothing, so the frog stays beside it" {
  expect on_row("/......", [(2, 0)], :vinyl, 0) == [(1, 0)]
}

test "a rod that has lost its charge moves nothing more" {
  expect on_row(".#.....", [(2, 0), (6, 0)], :vinyl, 0) == [(1, 0), (6, 0)]
}

test "a frog that's grounded on the way turns back" {
  expect on_row("....#..", [(3, 2)], :silk, 0) == [(3, 0)]
}

test "a frog that's blocked hops once the one in front has moved" {
  expect on_row(".......", [(2, 2), (3, 1)], :cotton, 0) == [(3, 2), (4, 1)]
  expect on_row("....", [(2, 2), (3, 1)], :cotton, 0) == [(2, 2), (3, 1)]
}

test "the rod can't be set off the table, on metal, or on or beside a frog" {
  expect on_row("..", [], :silk, each(-1, 2)) fails :edge
  expect on_row("=#", [], :silk, each(0, 1)) fails :metal
  expect on_row("...", [(1, 0)], :silk, 1) fails :frog
  expect on_row("...", [(1, 0)], :silk, each(0, 2)) fails :frog_beside
}
