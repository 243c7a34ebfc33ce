// One puzzle: a tabletop, its frogs and their pads, and what the player has to work with.
import ./board { Board, Square }
import ./scene { Piece }
import ./turn { Cloth }

// The frogs' names, in order. A frog's pad has the same letter, in lower case.
pub const letters: [Str; 4] = ["A", "B", "C", "D"]

// The sizes that a table can have.
pub const least_side = 3
pub const most_columns = 7
pub const most_rows = 5

// The most rubs that any level allows.
pub const most_rubs = 6

pub type RubCount = Size where 1 <= it <= most_rubs

// A frog's pad is at the same position in `pads`.
pub data Level {
  title: Text,
  tip: Text,
  board: Board,
  frogs: List<Piece>,
  pads: List<Square>,
  cloths: List<Cloth>,
  // The fewest rubs that win, and the most that are allowed.
  par: Size,
  rubs: Size,
  // The number of rubs that the player set for a level of their own, unless it's automatic.
  chosen_rubs: RubCount? = none,
} where pads.size == frogs.size and cloths.size > 0 and turn.are_apart(board, frogs)

pub fn Level.is_solved_by(self, frogs: [Piece]) -> Bool {
  frogs.size == @pads.size and every at, frog in frogs { frog.square == @pads[at] }
}

// Says that the levels differ in nothing but their words and their allowance of rubs.
pub fn Level.has_puzzle_of(self, other: Level) -> Bool {
  @board == other.board
    and @frogs == other.frogs
    and @pads == other.pads
    and @cloths == other.cloths
}
