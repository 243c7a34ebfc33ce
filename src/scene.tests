// Lines up frogs on the top row, as (column, charge), and lands the first. Returns what it touched,
// the frogs' charges and the rod's, which starts as +3 in the last column.
fn land(map: Str, frogs: [(Int, Int)]) -> (Touch, List<Int>, Int) {
  board = Board.new(map)
  var scene = Scene {
    frogs: frogs.map(((column, charge)) => Piece { square: Square { column, row: 0 }, charge }),
    rod: Piece { square: Square { column: board.columns - 1, row: 0 }, charge: 3 },
  }

  touch = scene.settle(board, 0)
  (touch, scene.frogs.map(frog => frog.charge), scene.rod.charge)
}

test "a frog that touches nothing keeps its charge" {
  expect land(".....", [(0, 3), (2, -1)]) == (:nothing, [3, -1], 3)
}

test "frogs side by side share, and the one that landed keeps the remainder" {
  expect land(".....", [(0, 0), (1, 4)]) == (:shared, [2, 2], 3)
  expect land(".....", [(0, 0), (1, 3)]) == (:shared, [2, 1], 3)
  expect land(".....", [(0, 0), (1, -3)]) == (:shared, [-2, -1], 3)
  expect land(".....", [(0, 2), (1, -2)]) == (:shared, [0, 0], 3)
}

test "charge runs along a chain of frogs, and the whole remainder stays together" {
  expect land(".....", [(0, 0), (1, 0), (2, 5)]) == (:shared, [3, 1, 1], 3)
}

test "the rod takes a share like any frog" { expect land("...", [(1, 0)]) == (:shared, [2], 1) }

test "frogs on one strip of foil share, even around a corner" {
  expect land("=.=..\n===..", [(0, 0), (2, 3)]) == (:shared, [2, 1], 3)
}

test "charge doesn't cross a gap in the foil, or reach a frog beside it" {
  expect land("=.=..", [(0, 0), (2, 3)]) == (:nothing, [0, 3], 3)
  expect land("==...", [(0, 0), (2, 3)]) == (:nothing, [0, 3], 3)
}

test "glass keeps a frog or the rod out of the pool" {
  expect land(each("/....", "./..."), [(0, 0), (1, 2)]) == (:nothing, [0, 2], 3)
  expect land("../", [(1, 0)]) == (:nothing, [0], 3)
}

test "the tray drains everything that's joined to it" {
  expect land("#....", [(0, -2), (2, 1)]) == (:grounded(-2), [0, 1], 3)
  expect land("#==..", [(2, 2)]) == (:grounded(2), [0], 3)
  expect land("#..", [(1, 2), (0, 0)]) == (:grounded(5), [0, 0], 0)
}

test "a frog beside the tray isn't grounded" {
  expect land("#....", [(1, 2)]) == (:nothing, [2], 3)
}
