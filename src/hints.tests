// What a hint says, and the star or tick that a win earns.
import ./app { App }
import ./levels
import ./solver
import ./turn { Move }
import ./testing/player { Player }

test "following the hints wins every level in its par" {
  var player = Player { app: App.new(each(0..levels.all.size)) }
  for rubs in reverse 1..=player.app.game.level.par {
    expect player.press("h").contains("You're {rubs} rub")
    expect not player.press("\r").contains("Hint")
  }

  won = player.press("")
  expect won.contains("Perfect") and player.press("h") == won
}

test "a hint says when the level can't be won without an undo" {
  var player = Player { app: App.new(3) }
  _ = player.press("ssd\r")
  expect player.press("h").contains("no way home")
  expect not player.press("u").contains("no way home")
}

test "after any first move, a hint counts on just the rubs that are left" {
  index = each(0..levels.all.size)
  puzzle = levels.all[index]
  var player = Player { app: App.new(index) }
  for square in puzzle.board.squares() {
    for cloth in puzzle.cloths {
      played = player.app.game.preview(Move { cloth, square }) catch _ { continue }
      said = match solver.solve(puzzle, played.end().frogs, puzzle.rubs - 1)?.size {
        none => "no way home"
        some(0) => "Home in 1 rub"
        some(rubs) => "You're {rubs} rub"
      }

      expect player.press(player.keys_for(played.move) + "\rh").contains(said)
      _ = player.press("u")
    }
  }
}

// Returns a move after which the shortest win is as long as it was before, if there is one.
fn Player.wasted_move(self) -> Move? {
  puzzle = @app.game.level
  needed = solver.solve(puzzle, @app.game.frogs(), puzzle.par)?.size
  for square in puzzle.board.squares() {
    for cloth in puzzle.cloths {
      played = @app.game.preview(Move { cloth, square }) catch _ { continue }
      if solver.solve(puzzle, played.end().frogs, puzzle.par)?.size == needed { return played.move }
    }
  }

  none
}

// Follows the hints, but wastes one rub at the first chance. Returns the last screen.
fn Player.win_slowly(edit self) -> Text {
  var has_wasted = false
  while not @app.game.is_won() {
    if not has_wasted and @wasted_move() is some(move) {
      has_wasted = true
      _ = @press(@keys_for(move) + "\r")
    } else {
      _ = @press("h\r")
    }
  }

  @press("")
}

test "using the spare rub earns a tick, and winning in par turns it into a star for good" {
  var player = Player { app: App.new(each(0..levels.all.size)) }
  par = player.app.game.level.par
  if player.app.game.level.rubs == par { return }

  slow = "Home in {par + 1} rubs. It can be done in {par}."
  expect player.win_slowly().contains(slow)
  expect player.press("r").contains("✓")
  for _ in 0..par { _ = player.press("h\r") }
  _ = player.press("np")
  screen = player.win_slowly()
  expect screen.contains(slow) and screen.count("★") == 1 and not screen.contains("✓")
}
