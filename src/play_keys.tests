// Plays the game from the keyboard.
import ./app { App }
import ./board { Square }
import ./levels
import ./solver
import ./testing/player { Player, down, left, right, up }

test "the arrows and WASD move the rod" {
  var player = Player {}
  _ = player.press(each("{right}{right}{down}{down}{left}{up}", "ddssaw"))
  expect player.app.aim.square == Square { column: 1, row: 1 }
}

test "c, Space and Backspace do what Tab, Enter and u do" {
  (key, twin) = each(("\t", "c"), ("\r", " "), ("u", "\x7f"))
  var player = Player { app: App.new(9) }, other = Player { app: App.new(9) }
  _ = player.press("h\rh")
  _ = other.press("h\rh")
  before_key = (player.app.aim, player.app.game.turns.size)
  expect player.press(key) == other.press(twin)
  expect (player.app.aim, player.app.game.turns.size) != before_key
}

test "Backspace undoes when it's sent as Ctrl-H, and gives no hint" {
  var player = Player { app: App.new(2) }
  _ = player.press("ddd\t\r")
  screen = player.press("\x08")
  expect screen.contains("Rubs left: 2 of 2") and not screen.contains("Hint")
}

// What terminals send for each named key in README.md, beside a key with the same job.
const key_forms: List<(Text, List<Text>)> = [
  ("w", [up, "\x1bOA"]),
  ("s", [down, "\x1bOB"]),
  ("d", [right, "\x1bOC"]),
  ("a", [left, "\x1bOD"]),
  ("c", ["\t"]),
  (" ", ["\r", "\x1bOM"]),
  ("u", ["\x7f", "\x08"]),
]

test "a key does its job however a terminal sends it, and no other control character has one" {
  controls = List.filled_by(32, code => "{Char(u8(code))}")
  sent = each(controls + key_forms.flat_map(form => copy form.1))

  // Every job changes the screen from here.
  var player = Player { app: App.new(9) }
  before = player.press("h\rha")
  var other = copy player
  other.session.send_keys(sent, uses_alt: false)
  if key_forms.first_where(form => form.1.has(sent)) is some((twin, _)) {
    after = player.press(twin)
    expect after != before and other.press("") == after
  } else {
    expect other.press("") == before
  }
}

test "the rod stops at the edge of the table" {
  var player = Player {}
  _ = player.press("d".repeat(20) + "w".repeat(20))
  expect player.app.aim.square == Square { column: 4, row: 0 }
}

test "a move that isn't allowed says why, and costs nothing" {
  var player = Player {}
  expect player.press("\r").contains("No frog would hop")
  expect player.press("s\r").contains("Too close")
  expect player.press("d\r").contains("can't be set on a frog")
  expect player.press("").contains("Rubs left: 1 of 1")
}

test "running out of rubs can be undone, or the level restarted" {
  var player = Player { app: App.new(1) }
  before = player.press("s")
  expect player.press("dddd\r").contains("No rubs left")
  expect player.press(each("wuaaaa", "raaaa")) == before
}

test "n and p go round the levels" {
  var player = Player {}
  expect player.press("p").contains("Level 14: Frog Chorus")
  expect player.press("nn").contains("Level 2: Cold Shoulder")
}

test "the whole game can be won from the keyboard" {
  var player = Player {}
  for index, puzzle in levels.all {
    expect player.press("").contains("Level {index + 1}: {puzzle.title}")
    moves = solver.solve(puzzle, puzzle.frogs, puzzle.rubs) else panic("it can be won")
    for move in moves { _ = player.press(player.keys_for(move) + "\r") }
    screen = player.press("")

    // One is in the side panel.
    expect screen.contains("Perfect") and screen.count("^‿^") == puzzle.frogs.size + 1
    expect screen.contains("won every level") == (index == levels.all.size - 1)
    _ = player.press("\r")
  }

  expect player.press("").count("★") == levels.all.size
}

test "no run of keys breaks the game" (choices: List<u8>) {
  var player = Player {}
  _ = player.tap("")
  keys = "wasdsd\t\r\rurhhnp?x"
  for choice in choices.first_items(60) {
    if choice % 3 == 0 { _ = player.wait_for_hop() }
    expect not player.tap("{Char(keys[choice % keys.size])}").contains("…")
    expect player.app.game.level.board.has(player.app.aim.square)
  }
}
