import ./game { Game }
import ./scene { Scene }
import ./solver

test "every level can be won in its par, and no sooner" {
  puzzle = all[each(0..all.size)]
  moves = solver.solve(puzzle, puzzle.frogs, puzzle.rubs) else panic("{puzzle.title} can't be won")
  expect moves.size == puzzle.par

  var attempt = Game.new(puzzle)
  for move in moves { attempt.commit(move) }
  expect attempt.is_won()
}

test "no frog starts out touching another, or grounded" {
  puzzle = all[each(0..all.size)]
  for index in 0..puzzle.frogs.size {
    var start = Scene { frogs: puzzle.frogs, rod: Piece { square: at(-1, -1), charge: 0 } }
    expect start.settle(puzzle.board, index) == :nothing
  }
}
