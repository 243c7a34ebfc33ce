import ./board { Board, Square }
import ./levels
import ./progress { Progress, built_in_count }
import ./solver
import ./turn { Move }
import ./testing/player { Player, down, left, right, up }
import ./testing/samples

test "the arrows and WASD move the rod" {
  var player = Player {}
  _ = player.press(each("{right}{right}{down}{down}{left}{up}", "ddssaw"))
  expect player.app.aim.square == Square { column: 1, row: 1 }
}

test "c, Space and Backspace do what Tab, Enter and u do" {
  (key, twin) = each(("\t", "c"), ("\r", " "), ("u", "\x7f"))
  var player = Player { app: App.new(9) }, other = Player { app: App.new(9) }
  _ = player.press("h\rh")
  _ = other.press("h\rh")
  before_key = (player.app.aim, player.app.game.turns.size)
  expect player.press(key) == other.press(twin)
  expect (player.app.aim, player.app.game.turns.size) != before_key
}

test "Backspace undoes when it's sent as Ctrl-H, and gives no hint" {
  var player = Player { app: App.new(2) }
  _ = player.press("ddd\t\r")
  screen = player.press("\x08")
  expect screen.contains("Rubs left: 2 of 2") and not screen.contains("Hint")
}

// What terminals send for each named key in README.md, beside a key with the same job.
const key_forms: List<(Text, List<Text>)> = [
  ("w", [up, "\x1bOA"]),
  ("s", [down, "\x1bOB"]),
  ("d", [right, "\x1bOC"]),
  ("a", [left, "\x1bOD"]),
  ("c", ["\t"]),
  (" ", ["\r", "\x1bOM"]),
  ("u", ["\x7f", "\x08"]),
]

test "a key does its job however a terminal sends it, and no other control character has one" {
  controls = List.filled_by(32, code => "{Char(u8(code))}")
  sent = each(controls + key_forms.flat_map(form => copy form.1))

  // Every job changes the screen from here.
  var player = Player { app: App.new(9) }
  before = player.press("h\rha")
  var other = copy player
  other.session.send_keys(sent, uses_alt: false)
  if key_forms.first_where(form => form.1.has(sent)) is some((twin, _)) {
    after = player.press(twin)
    expect after != before and other.press("") == after
  } else {
    expect other.press("") == before
  }
}

test "the rod stops at the edge of the table" {
  var player = Player {}
  _ = player.press("d".repeat(20) + "w".repeat(20))
  expect player.app.aim.square == Square { column: 4, row: 0 }
}

test "a move that isn't allowed says why, and costs nothing" {
  var player = Player {}
  expect player.press("\r").contains("No frog would hop")
  expect player.press("s\r").contains("Too close")
  expect player.press("d\r").contains("can't be set on a frog")
  expect player.press("").contains("Rubs left: 1 of 1")
}

test "running out of rubs can be undone, or the level restarted" {
  var player = Player { app: App.new(1) }
  before = player.press("s")
  expect player.press("dddd\r").contains("No rubs left")
  expect player.press(each("wuaaaa", "raaaa")) == before
}

test "n and p go round the levels" {
  var player = Player {}
  expect player.press("p").contains("Level 14: Frog Chorus")
  expect player.press("nn").contains("Level 2: Cold Shoulder")
}

test "the whole game can be won from the keyboard" {
  var player = Player {}
  for index, puzzle in levels.all {
    expect player.press("").contains("Level {index + 1}: {puzzle.title}")
    moves = solver.solve(puzzle, puzzle.frogs, puzzle.rubs) else panic("it can be won")
    for move in moves { _ = player.press(player.keys_for(move) + "\r") }
    screen = player.press("")

    // One is in the side panel.
    expect screen.contains("Perfect") and screen.count("^‿^") == puzzle.frogs.size + 1
    expect screen.contains("won every level") == (index == levels.all.size - 1)
    _ = player.press("\r")
  }

  expect player.press("").count("★") == levels.all.size
}

test "every level fits the screen" {
  index = each(0..levels.all.size)
  puzzle = levels.all[index]
  var player = Player { app: App.new(index) }
  expect not player.press("").contains("…")
  expect puzzle.board.columns * picture.square_width + 2 <= table_width
  expect puzzle.board.rows * picture.square_height + 2 <= table_height
}

test "every cell of the table has a background" {
  drawn = Picture.new(levels.all[0], none, :true_color).frame
  for row in drawn.runs() {
    expect tui.row_width(row.filter(run => run.style.background != :usual)) == drawn.columns
  }
}

test "following the hints wins every level in its par" {
  var player = Player { app: App.new(each(0..levels.all.size)) }
  for rubs in reverse 1..=player.app.game.level.par {
    expect player.press("h").contains("You're {rubs} rub")
    expect not player.press("\r").contains("Hint")
  }

  won = player.press("")
  expect won.contains("Perfect") and player.press("h") == won
}

test "a hint says when the level can't be won without an undo" {
  var player = Player { app: App.new(3) }
  _ = player.press("ssd\r")
  expect player.press("h").contains("no way home")
  expect not player.press("u").contains("no way home")
}

test "after any first move, a hint counts on just the rubs that are left" {
  index = each(0..levels.all.size)
  puzzle = levels.all[index]
  var player = Player { app: App.new(index) }
  for square in puzzle.board.squares() {
    for cloth in puzzle.cloths {
      played = player.app.game.preview(Move { cloth, square }) catch _ { continue }
      said = match solver.solve(puzzle, played.end().frogs, puzzle.rubs - 1)?.size {
        none => "no way home"
        some(0) => "Home in 1 rub"
        some(rubs) => "You're {rubs} rub"
      }

      expect player.press(player.keys_for(played.move) + "\rh").contains(said)
      _ = player.press("u")
    }
  }
}

// Returns a move after which the shortest win is as long as it was before, if there is one.
fn Player.wasted_move(self) -> Move? {
  puzzle = @app.game.level
  needed = solver.solve(puzzle, @app.game.frogs(), puzzle.par)?.size
  for square in puzzle.board.squares() {
    for cloth in puzzle.cloths {
      played = @app.game.preview(Move { cloth, square }) catch _ { continue }
      if solver.solve(puzzle, played.end().frogs, puzzle.par)?.size == needed { return played.move }
    }
  }

  none
}

// Follows the hints, but wastes one rub at the first chance. Returns the last screen.
fn Player.win_slowly(edit self) -> Text {
  var has_wasted = false
  while not @app.game.is_won() {
    if not has_wasted and @wasted_move() is some(move) {
      has_wasted = true
      _ = @press(@keys_for(move) + "\r")
    } else {
      _ = @press("h\r")
    }
  }

  @press("")
}

test "using the spare rub earns a tick, and winning in par turns it into a star for good" {
  var player = Player { app: App.new(each(0..levels.all.size)) }
  par = player.app.game.level.par
  if player.app.game.level.rubs == par { return }

  slow = "Home in {par + 1} rubs. It can be done in {par}."
  expect player.win_slowly().contains(slow)
  expect player.press("r").contains("✓")
  for _ in 0..par { _ = player.press("h\r") }
  _ = player.press("np")
  screen = player.win_slowly()
  expect screen.contains(slow) and screen.count("★") == 1 and not screen.contains("✓")
}

test "in a window that's too small the game waits, and q still quits" {
  var player = Player {}
  before = player.press("sdddd")
  player.session.resize(each((79, 24), (80, 23)))
  expect player.press("\r").contains("80 by 24")
  player.session.resize((80, 24))
  expect player.press("") == before
  player.session.resize((1, 1))
  _ = player.press("q")
  expect player.session.has_quit()
}

test "no run of keys breaks the game" (choices: List<u8>) {
  var player = Player {}
  _ = player.tap("")
  keys = "wasdsd\t\r\rurhhnp?x"
  for choice in choices.first_items(60) {
    if choice % 3 == 0 { _ = player.wait_for_hop() }
    expect not player.tap("{Char(keys[choice % keys.size])}").contains("…")
    expect player.app.game.level.board.has(player.app.aim.square)
  }
}

test "the hops fit their panel and the charges their badges, for every move that can be reached" {
  set_time_limit(120s)
  puzzle = levels.all[each(0..levels.all.size)]
  var seen = Set<List<Piece>>(), positions: List<List<Piece>> = [puzzle.frogs]
  for _ in 0..puzzle.rubs {
    for frogs in replace(edit positions, []) {
      for square in puzzle.board.squares() {
        for cloth in puzzle.cloths {
          played = turn.play(puzzle.board, frogs, Move { cloth, square }) catch _ { continue }

          // Whatever led here, there has to be room to say that the largest charge was wiped off.
          // The built-in levels never need the brief lines, so these are the full ones.
          lines = hop_list.lines(played, 80, 99) + hop_list.totals(played, wiped: -9)
          rows = lines.sum(line => tui.wrap(line, least_columns - table_width - 2).size)
          expect rows <= table_height - 2
          expect played.hops.all(hop => {
            (hop.after.frogs + [hop.after.rod]).all(piece => piece.charge.abs() <= 9)
          })

          if not seen.has(played.end().frogs) {
            seen.add(played.end().frogs)
            positions.push(played.end().frogs)
          }
        }
      }
    }
  }
}

test "twelve hops and the totals fit the panel, though two hops change five charges" {
  board = Board.new("/===.=.\n/.=====\n..=.=//\n==/=//=\n....=/.")
  frogs = [(6, 3), (3, 0), (2, 0), (1, 0)].map(((column, row)) => Piece {
    square: Square { column, row },
    charge: -3,
  })

  played = turn.play(board, frogs, Move { cloth: :vinyl, square: Square { column: 6, row: 0 } })
  wiped = each(0, 2)
  var session = ui.Session.new((least_columns - table_width, table_height))
  shown = session
    .render((edit provider) => with ui.View = edit provider {
      ui.panel("Preview", height: :fill, () => hops(played, wiped, played.hops.size))
    })
    .text()

  expect ["↑", "↓", "←", "→"].sum(arrow => shown.count(arrow)) == 12
  expect shown.contains("Total -9") and not shown.contains("…")
  expect shown.contains("Wiped") == (wiped != 0) and shown.contains("pool A") == (wiped == 0)
}

test "my levels follow level 14, and the header has a mark for each of the twelve" {
  var progress = Progress.new()
  for mine in 1..=12 {
    progress.add(samples.far_pad("Mine {built_in_count + mine}"))
  }

  var player = Player { app: App.resume(progress) }
  won = player.press("h\rh\r")
  expect won.contains("Level 26: Mine 26") and won.contains("Perfect")
  expect won.lines()[0] == "Frogs and the Rubbed Rod    {" ·".repeat(built_in_count + 11)} ★"
  expect player.press("\r").contains("Level 1: First Hop")
  expect player.press("n".repeat(built_in_count)).contains("Level 15: Mine 15")
}

test "a title of wide characters is shown in full" {
  var progress = Progress.new()
  progress.add(samples.far_pad("蛙".repeat(24)))
  var player = Player { app: App.resume(progress) }
  expect player.press("").contains("蛙".repeat(24))
}
