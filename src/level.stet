// One puzzle: a tabletop, its frogs and their pads, and what the player has to work with.
import ./board { Board, Square }
import ./scene { Piece }
import ./turn { Cloth }

// A frog's pad is at the same position in `pads`.
pub data Level {
  title: Text,
  tip: Text,
  board: Board,
  frogs: List<Piece>,
  pads: List<Square>,
  cloths: List<Cloth>,
  // The fewest rubs that win, and the most that are allowed.
  par: Size,
  rubs: Size,
} where pads.size == frogs.size and cloths.size > 0 and turn.are_apart(board, frogs)

pub fn Level.is_solved_by(self, frogs: [Piece]) -> Bool {
  frogs.size == @pads.size and every at, frog in frogs { frog.square == @pads[at] }
}

// Says that the levels differ in nothing but their words and their allowance of rubs.
pub fn Level.has_puzzle_of(self, other: Level) -> Bool {
  @board == other.board
    and @frogs == other.frogs
    and @pads == other.pads
    and @cloths == other.cloths
}
