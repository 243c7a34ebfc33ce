// A Session runs the view with no terminal.
import ./board { Square }
import ./solver
import ./turn { Move }

const up = "\x1b[A"
const down = "\x1b[B"
const right = "\x1b[C"
const left = "\x1b[D"

type Player { app: App = App.new(), session: ui.Session = ui.Session.new((80, 24)) }

// Returns the text on the screen after these keys are typed.
fn Player.press(edit self, keys: Str) -> Text {
  @session.send_keys(keys)
  @session.render((edit provider) => with ui.View = edit provider { show(edit @app) }).text()
}

// Returns the keys that line up a move.
fn Player.keys_for(self, move: Move) -> Text {
  cloths = @app.game.level.cloths
  wanted = cloths.find(move.cloth) else panic("the level has the cloth")
  held = cloths.find(@app.aim.cloth) else panic("the level has the cloth")
  "wa".repeat(7)
    + "d".repeat(move.square.column)
    + "s".repeat(move.square.row)
    + "\t".repeat((wanted - held).floor_mod(cloths.size))
}

test "the arrows and WASD move the rod" {
  var player = Player {}
  _ = player.press(each("{right}{right}{down}{down}{left}{up}", "ddssaw"))
  expect player.app.aim.square == Square { column: 1, row: 1 }
}

test "the rod stops at the edge of the table" {
  var player = Player {}
  _ = player.press("d".repeat(20) + "w".repeat(20))
  expect player.app.aim.square == Square { column: 4, row: 0 }
}

test "a move that isn't allowed says why, and costs nothing" {
  var player = Player {}
  expect player.press("\r").contains("No frog would hop")
  expect player.press("s\r").contains("Too close")
  expect player.press("d\r").contains("can't be set on a frog")
  expect player.press("").contains("Rubs left: 1 of 1")
}

test "running out of rubs can be undone, or the level restarted" {
  var player = Player { app: App.new(1) }
  before = player.press("s")
  expect player.press("dddd\r").contains("No rubs left")
  expect player.press(each("wuaaaa", "raaaa")) == before
}

test "n and p go round the levels" {
  var player = Player {}
  expect player.press("p").contains("Level 14: Frog Chorus")
  expect player.press("nn").contains("Level 2: Cold Shoulder")
}

test "the whole game can be won from the keyboard" {
  var player = Player {}
  for index, puzzle in levels.all {
    expect player.press("").contains("Level {index + 1}: {puzzle.title}")
    moves = solver.solve(puzzle, puzzle.frogs, puzzle.rubs) else panic("it can be won")
    for move in moves { _ = player.press(player.keys_for(move) + "\r") }
    screen = player.press("")
    expect screen.contains("Perfect") and screen.count("^‿^") == puzzle.frogs.size
    expect screen.contains("won every level") == (index == levels.all.size - 1)
    _ = player.press("\r")
  }

  expect player.press("").count("★") == levels.all.size
}

test "every level fits the screen" {
  index = each(0..levels.all.size)
  puzzle = levels.all[index]
  var player = Player { app: App.new(index) }
  expect not player.press("").contains("…")
  expect puzzle.board.columns * picture.square_width + 2 <= table_width
  expect puzzle.board.rows * picture.square_height + 2 <= table_height
}
