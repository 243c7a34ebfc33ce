// Finds the shortest way to win.
import ./board { Square }
import ./level { Level }
import ./scene { Piece }
import ./turn { Move }

// Returns the fewest moves that take these frogs to their pads, or none if `rubs` aren't enough.
// It doesn't read the level's own par or rubs, which a draft doesn't have yet.
pub fn solve(level: Level, frogs: [Piece], rubs: Int) -> List<Move>? {
  var dead_ends = Map<List<Piece>, Int>()
  for allowed in 0..=rubs {
    if search(level, frogs, allowed, edit dead_ends) is some(moves) { return moves }
  }

  none
}

// `dead_ends` has the most rubs with which each position is known to be lost.
fn search(
  level: Level,
  frogs: [Piece],
  rubs: Int,
  edit dead_ends: Map<List<Piece>, Int>,
) -> List<Move>? {
  if level.is_solved_by(frogs) { return [] }
  needs = List.filled_by(frogs.size, at => least_rubs(level, frogs[at].square, level.pads[at]))
  if needs.any(needed => needed > rubs) { return none }
  if dead_ends.get(frogs) is some(tried) and tried >= rubs { return none }

  for square in level.board.squares() {
    // A frog that needs every rub that's left has to be in line with this one.
    leaves_one_behind = any at, frog in frogs {
      needs[at] == rubs and frog.square.direction_to(square) is none
    }

    if leaves_one_behind { continue }
    for cloth in level.cloths {
      move = Move { cloth, square }
      played = turn.play(level.board, frogs, move) catch _ { continue }
      if played.hops.is_empty() { continue }
      if search(level, played.end().frogs, rubs - 1, edit dead_ends) is some(rest) {
        return [move] + rest
      }
    }
  }

  dead_ends[frogs] = rubs
  none
}

// No frog gets home sooner than this, since in a turn it stays in one row or column, and hops at
// most once in each beat.
fn least_rubs(level: Level, frog: Square, pad: Square) -> Int {
  var reach = 1
  for cloth in level.cloths { reach = max(reach, cloth.beats()) }
  (pad.column - frog.column).abs().ceil_div(reach) + (pad.row - frog.row).abs().ceil_div(reach)
}
