// A level in play, with the turns that have been taken so far.
import ./level { Level }
import ./scene { Piece }
import ./turn { Move, Obstacle, Turn }

pub type Game { pub readonly level: Level, pub readonly turns: List<Turn> }
  // The player never gets more rubs than the level allows.
  claim @turns.size <= @level.rubs

  // No frog is ever lost, off the table or on top of another.
  claim every taken in @turns {
    taken.end().frogs.size == @level.frogs.size and turn.are_apart(@level.board, taken.end().frogs)
  }

pub type Refusal = already_won | out_of_rubs | no_such_cloth | blocked(Obstacle) | nothing_hops

pub fn Game.new(take level: Level) -> Game { Game { level, turns: [] } }

pub fn Game.frogs(self) -> [Piece] {
  if @turns.last() is some(latest) { latest.end().frogs } else { @level.frogs }
}

pub fn Game.rubs_left(self) -> Int { @level.rubs - @turns.size }

pub fn Game.is_won(self) -> Bool {
  claim result == every at, pad in @level.pads { @frogs()[at].square == pad }

  @level.is_solved_by(@frogs())
}

spec fn Game.allows(self, move: Move) -> Bool {
  not @is_won()
    and @turns.size < @level.rubs
    and @level.cloths.has(move.cloth)
    and turn.obstacle(@level.board, @frogs(), move.square) is none
    and (turn.play(@level.board, @frogs(), move).hops.size catch _ { 0 }) > 0
}

// Shows what a move would do, or fails with the reason that it isn't allowed.
pub fn Game.preview(self, move: Move) -> Turn fails Refusal {
  claim if succeeds { result == turn.play(@level.board, @frogs(), move) }
  claim succeeds == @allows(move)

  if @is_won() { fail Refusal.already_won }
  if @rubs_left() == 0 { fail Refusal.out_of_rubs }
  if not @level.cloths.has(move.cloth) { fail Refusal.no_such_cloth }
  previewed = turn.play(@level.board, @frogs(), move) catch reason { fail Refusal.blocked(reason) }
  if previewed.hops.is_empty() { fail Refusal.nothing_hops }
  previewed
}

pub fn Game.commit(edit self, move: Move) fails Refusal {
  // What the preview showed is what happens, and a move that's refused costs nothing.
  claim succeeds == (old self).allows(move)
  claim @level == old @level
  claim if succeeds { @turns == old @turns + [(old self).preview(move)] }
  claim if fails { @turns == old @turns }

  @turns.push(@preview(move))
}

// Takes back the last turn along with its rub, and returns it.
pub fn Game.undo(edit self) -> Turn? { @turns.pop() }

pub fn Game.restart(edit self) { @turns.clear() }
