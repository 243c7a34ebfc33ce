import ./board { Board, Square }
import ./turn { Cloth }

fn at(column: Int, cloth: Cloth = :cotton) -> Move {
  Move { cloth, square: Square { column, row: 0 } }
}

// One row, with an uncharged frog at each of these columns.
fn row_game(frogs: [Int], pads: [Int]) -> Game {
  Game.new(Level {
    title: "",
    tip: "",
    board: Board.new("........"),
    frogs: frogs.map(column => Piece { square: Square { column, row: 0 }, charge: 0 }),
    pads: pads.map(column => Square { column, row: 0 }),
    cloths: [:cotton, :silk],
    par: 1,
    rubs: 2,
  })
}

test "the last rub can win" {
  var game = row_game([1], [3])
  game.commit(at(7))
  expect not game.is_won() and game.rubs_left() == 1
  game.commit(at(7))
  expect game.is_won()
}

test "a level that's won takes no more moves" {
  var game = row_game([1], [2])
  game.commit(at(7))
  expect game.commit(at(7)) fails :already_won
}

test "hopping over a pad doesn't win" {
  var game = row_game([1], [2])
  game.commit(at(7, :silk))
  expect not game.is_won()
}

test "every frog has to be on its own pad" {
  expect row_game([1, 3], [1, 3]).is_won()
  expect not row_game([1, 3], each([3, 1], [1, 4], [0, 3])).is_won()
}

test "the rubs run out, and undo gives one back" {
  var game = row_game([1], [0])
  game.commit(at(7))
  before = copy game
  game.commit(at(7))
  expect game.commit(at(7)) fails :out_of_rubs
  expect game.undo() is not none and game == before
  game.restart()
  expect game.undo() is none and game == row_game([1], [0])
}

test "a move that's refused costs no rub" {
  var game = row_game([1], [0])
  expect game.commit(at(7, :fur)) fails :no_such_cloth
  expect game.commit(at(1)) fails :blocked(:frog)
  expect game.rubs_left() == 2
}

test "a rub that would move nothing is refused" {
  var game = Game.new(Level {
    ..row_game([0], [1]).level,
    frogs: [Piece { square: Square { column: 0, row: 0 }, charge: 1 }],
  })

  expect game.commit(at(7)) fails :nothing_hops
}
