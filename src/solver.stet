// Finds the shortest way to win.
import ./level { Level }
import ./scene { Piece }
import ./turn { Move }

// Returns the fewest moves that take these frogs to their pads, or none if `rubs` aren't enough.
pub fn solve(level: Level, frogs: [Piece], rubs: Int) -> List<Move>? {
  var dead_ends = Map<List<Piece>, Int>()
  for allowed in 0..=rubs {
    if search(level, frogs, allowed, edit dead_ends) is some(moves) { return moves }
  }

  none
}

// `dead_ends` has the most rubs with which each position is known to be lost.
fn search(
  level: Level,
  frogs: [Piece],
  rubs: Int,
  edit dead_ends: Map<List<Piece>, Int>,
) -> List<Move>? {
  if level.is_solved_by(frogs) { return [] }
  if rubs < least_rubs(level, frogs) { return none }
  if dead_ends.get(frogs) is some(tried) and tried >= rubs { return none }

  for square in level.board.squares() {
    for cloth in level.cloths {
      move = Move { cloth, square }
      played = turn.play(level.board, frogs, move) catch _ { continue }
      if played.hops.is_empty() { continue }
      if search(level, played.end().frogs, rubs - 1, edit dead_ends) is some(rest) {
        return [move] + rest
      }
    }
  }

  dead_ends[frogs] = rubs
  none
}

// No solution is shorter than this, since in a turn a frog stays in one row or column, and hops at
// most once in each beat.
fn least_rubs(level: Level, frogs: [Piece]) -> Int {
  var reach = 1, least = 0
  for cloth in level.cloths { reach = max(reach, cloth.beats()) }
  for at, frog in frogs {
    pad = level.pads[at]
    across = (pad.column - frog.square.column).abs().ceil_div(reach)
    along = (pad.row - frog.square.row).abs().ceil_div(reach)
    least = max(least, across + along)
  }

  least
}
