import ./board { Board, Square }
import ./game { Game }
import ./turn { Cloth }

// Tries every move, with no shortcuts.
fn can_win(start: Game) -> Bool {
  if start.is_won() { return true }
  for square in start.level.board.squares() {
    for cloth in start.level.cloths {
      var next = start
      next.commit(Move { cloth, square }) catch _ { continue }
      if can_win(next) { return true }
    }
  }

  false
}

test "the solver agrees with trying every move, wherever the pads are" {
  table_top = Board.new("/...\n.==.\n...#")
  first_pad = each(table_top.squares())
  cloths: List<Cloth> = [:felt, each(Cloth.silk, Cloth.vinyl)]
  for second_pad in table_top.squares() {
    puzzle = Level {
      title: "",
      tip: "",
      board: table_top,
      frogs: [
        Piece { square: Square { column: 1, row: 0 }, charge: 2 },
        Piece { square: Square { column: 2, row: 1 }, charge: -1 },
      ],
      pads: [first_pad, second_pad],
      cloths,
      par: 0,
      rubs: 3,
    }

    fewest = [0, 1, 2, 3].first_where(rubs => can_win(Game.new(Level { ..puzzle, rubs })))
    expect solve(puzzle, puzzle.frogs, 3)?.size == fewest
  }
}
