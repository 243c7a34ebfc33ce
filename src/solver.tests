import ./board { Board }
import ./game { Game }
import ./levels
import ./turn { Cloth }

// Tries every move, with no shortcuts.
fn can_win(start: Game) -> Bool {
  if start.is_won() { return true }
  for square in start.level.board.squares() {
    for cloth in start.level.cloths {
      var next = start
      next.commit(Move { cloth, square }) catch _ { continue }
      if can_win(next) { return true }
    }
  }

  false
}

test "the solver agrees with trying every move, wherever the pads are" {
  table_top = Board.new("/...\n.==.\n...#")
  first_pad = each(table_top.squares())
  cloths: List<Cloth> = [:felt, each(Cloth.silk, Cloth.vinyl)]
  for second_pad in table_top.squares() {
    puzzle = Level {
      title: "",
      tip: "",
      board: table_top,
      frogs: [
        Piece { square: Square { column: 1, row: 0 }, charge: 2 },
        Piece { square: Square { column: 2, row: 1 }, charge: -1 },
      ],
      pads: [first_pad, second_pad],
      cloths,
      par: 0,
      rubs: 3,
    }

    fewest = [0, 1, 2, 3].first_where(rubs => can_win(Game.new(Level { ..puzzle, rubs })))
    expect solve(puzzle, puzzle.frogs, 3)?.size == fewest
  }
}

data Position { frogs: List<Piece>, rubs_left: Int }

// Finds the fewest rubs that win by trying every move, and notes it for each position that it
// meets.
fn explore(puzzle: Level, position: Position, edit fewest: Map<Position, Int?>) -> Int? {
  if fewest.get(position) is some(known) { return known }
  var best: Int? = none
  if position.frogs.map(frog => frog.square) == puzzle.pads {
    best = 0
  } else if position.rubs_left > 0 {
    for square in puzzle.board.squares() {
      for cloth in puzzle.cloths {
        played = turn.play(puzzle.board, position.frogs, Move { cloth, square }) catch _ {
          continue
        }

        if played.hops.is_empty() { continue }
        next = Position { frogs: played.end().frogs, rubs_left: position.rubs_left - 1 }
        if explore(puzzle, next, edit fewest) is some(rest) {
          best = min(best else rest + 1, rest + 1)
        }
      }
    }
  }

  fewest[position] = best
  best
}

test "par is the shortest win, and a hint is right in every position that can be reached" {
  set_time_limit(120s)
  puzzle = levels.all[each(0..levels.all.size)]
  var fewest = Map<Position, Int?>()
  expect explore(puzzle, Position { frogs: puzzle.frogs, rubs_left: puzzle.rubs }, edit fewest)
    == puzzle.par

  for position, rubs in fewest {
    moves = solve(puzzle, position.frogs, position.rubs_left)
    expect moves?.size == rubs

    var game = Game.new(Level { ..puzzle, frogs: position.frogs })
    for move in moves else [] { game.commit(move) }
    expect game.is_won() == (rubs is not none)
  }
}
