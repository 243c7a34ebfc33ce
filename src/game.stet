// A level in play, with the turns that have been taken so far.
import ./level { Level }
import ./scene { Piece }
import ./turn { Move, Obstacle, Turn }

pub type Game { pub readonly level: Level, pub readonly turns: List<Turn> }
  // The player never gets more rubs than the level allows.
  claim @turns.size <= @level.rubs

  // No frog is ever lost, off the table or on top of another.
  claim every taken in @turns {
    taken.end().frogs.size == @level.frogs.size and turn.are_apart(@level.board, taken.end().frogs)
  }

  // Each turn starts where the one before it ended, and is what a move that was allowed there does.
  claim every at, taken in @turns {
    taken.start.frogs == frogs_after(@level, @turns[..at]) and was_played(@level, taken)
  }

spec fn frogs_after(level: Level, turns: [Turn]) -> [Piece] {
  if turns.size == 0 { level.frogs } else { turns[turns.size - 1].end().frogs }
}

spec fn are_home(level: Level, frogs: [Piece]) -> Bool {
  frogs.size == level.pads.size and every at, pad in level.pads { frogs[at].square == pad }
}

spec fn was_played(level: Level, taken: Turn) -> Bool {
  taken.obeys_the_rules(level.board)
    and level.cloths.has(taken.move.cloth)
    and taken.hops.size > 0
    and not are_home(level, taken.start.frogs)
}

pub type Refusal = already_won | out_of_rubs | no_such_cloth | blocked(Obstacle) | nothing_hops

pub fn Game.new(take level: Level) -> Game {
  claim result.level == old level and result.turns.size == 0

  Game { level, turns: [] }
}

pub fn Game.frogs(self) -> [Piece] {
  claim result == frogs_after(@level, @turns)

  if @turns.last() is some(latest) { latest.end().frogs } else { @level.frogs }
}

// The charge that the next rub will wipe off.
pub fn Game.left_on_rod(self) -> Int {
  if @turns.last() is some(latest) { latest.end().rod.charge } else { 0 }
}

pub fn Game.rubs_left(self) -> Int { @level.rubs - @turns.size }

pub fn Game.is_won(self) -> Bool {
  claim result == every at, pad in @level.pads { @frogs()[at].square == pad }

  @level.is_solved_by(@frogs())
}

pub spec fn Game.allows(self, move: Move) -> Bool {
  not @is_won()
    and @turns.size < @level.rubs
    and @level.cloths.has(move.cloth)
    and turn.obstacle(@level.board, @frogs(), move.square) is none
    and (turn.play(@level.board, @frogs(), move).hops.size catch _ { 0 }) > 0
}

// Shows what a move would do, or fails with the reason that it isn't allowed.
pub fn Game.preview(self, move: Move) -> Turn fails Refusal {
  claim if succeeds { result == turn.play(@level.board, @frogs(), move) }
  claim succeeds == @allows(move)

  // From one turn's total to the next, charge is only wiped off the rod, rubbed on or grounded.
  spec total_before = if @turns.last() is some(latest) {
    latest.end().total_charge()
  } else {
    @level.frogs.sum(frog => frog.charge)
  }

  claim if succeeds {
    result.end().total_charge()
      == total_before - @left_on_rod() + move.cloth.charge - result.drained()
  }

  if @is_won() { fail Refusal.already_won }
  if @rubs_left() == 0 { fail Refusal.out_of_rubs }
  if not @level.cloths.has(move.cloth) { fail Refusal.no_such_cloth }
  previewed = turn.play(@level.board, @frogs(), move) catch reason { fail Refusal.blocked(reason) }
  if previewed.hops.is_empty() { fail Refusal.nothing_hops }
  previewed
}

pub fn Game.commit(edit self, move: Move) fails Refusal {
  // What the preview showed is what happens, and a move that's refused costs nothing.
  claim succeeds == (old self).allows(move)
  claim @level == old @level
  claim if succeeds { @turns == old @turns + [(old self).preview(move)] }
  claim if fails { @turns == old @turns }

  @turns.push(@preview(move))
}

// Takes back the last turn along with its rub, and returns it.
pub fn Game.undo(edit self) -> Turn? {
  claim @level == old @level
  claim (result is none) == (old @turns.size == 0)
  claim if result is some(undone) { @turns + [undone] == old @turns } else { @turns.size == 0 }

  // The player is back where that move was made, with one more rub.
  claim if result is some(undone) {
    @frogs() == undone.start.frogs and @rubs_left() == (old self).rubs_left() + 1
  }

  @turns.pop()
}

pub fn Game.restart(edit self) {
  claim @level == old @level and @turns.size == 0
  claim @frogs() == @level.frogs and @rubs_left() == @level.rubs

  @turns.clear()
}

// After any number of a game's turns, the frogs hold what they began with and what the rubs gave,
// less what the tray took and what was left on the rod.
pub proof fn charge_is_accounted_for(game: Game, turn_count: Size) {
  require turn_count <= game.turns.size

  spec so_far = game.turns[..turn_count]
  claim frogs_after(game.level, so_far).sum(frog => frog.charge)
    == game.level.frogs.sum(frog => frog.charge)
      + so_far.sum(taken => taken.move.cloth.charge - taken.drained() - taken.end().rod.charge)

  if turn_count > 0 { charge_is_accounted_for(game, turn_count - 1) }
}
