// Checks that the screen tells the truth, by reading it back and comparing it with the proved
// rules.
import random
import ./app { App }
import ./board { Direction, Square }
import ./game { Game }
import ./level { Level }
import ./levels
import ./progress { Progress }
import ./scene { Piece, Scene }
import ./solver
import ./turn { Hop, Move, Turn }
import ./testing/player { Player }
import ./testing/samples { LevelIndex }
import ./testing/sight { Arrow, Badge, Sight, Tile }

fn badge_on(frogs: [Piece], square: Square) -> Badge? {
  frog = try frogs.find_where(piece => piece.square == square)
  Badge { frog, charge: frogs[frog].charge }
}

// What a square should show with just the frogs on the table.
fn plain_tile(puzzle: Level, frogs: [Piece], square: Square) -> Tile {
  (pad, frog) = (puzzle.pads.find(square), badge_on(frogs, square))
  Tile {
    surface: puzzle.board.surface(square),
    pad,
    frog,
    is_smiling: pad is not none and frog?.frog == pad,
  }
}

// Every hop has an arrow of its own, in the square where it lands and in its frog's color.
fn arrows_on(previewed: Turn, square: Square) -> List<Arrow> {
  previewed.hops
    .filter(hop => hop.landing() == square)
    .map(hop => Arrow { direction: hop.direction, frog: hop.frog })
    .sorted_by(sight.arrow_order)
}

// A frog has a ghost if it hops, or if it ends with another charge.
fn ghost_on(previewed: Turn, square: Square) -> Badge? {
  ghost = try badge_on(previewed.end().frogs, square)
  hops = previewed.hops.any(hop => hop.frog == ghost.frog)
  if hops or ghost.charge != previewed.start.frogs[ghost.frog].charge { ghost } else { none }
}

fn aiming_tile(app: App, previewed: Turn?, square: Square) -> Tile {
  game = app.game
  var tile = plain_tile(game.level, game.frogs(), square)
  if previewed is some(shown) {
    (tile.arrows, tile.ghost) = (arrows_on(shown, square), ghost_on(shown, square))
  }

  if square == app.aim.square and not game.is_won() and game.turns.size < game.level.rubs {
    has_room = turn.obstacle(game.level.board, game.frogs(), square) is none
    tile.cursor = if has_room { :white } else { :red }
    if has_room { tile.rod = app.aim.cloth.charge }
  }

  tile
}

fn signed(charge: Int) -> Text {
  if charge > 0 { "+{charge}" } else { "{charge}" }
}

const letters = ["A", "B", "C", "D"]

fn hop_start(hop: Hop) -> Text { "{letters[hop.frog]} {sight.glyph(hop.direction)}" }

fn hop_words(before: Scene, hop: Hop) -> Text {
  var changes = ""
  for at, frog in hop.after.frogs {
    if frog.charge != before.frogs[at].charge { changes.add(" {letters[at]}{signed(frog.charge)}") }
  }

  if hop.after.rod != before.rod { changes.add(" rod{signed(hop.after.rod.charge)}") }
  touch = match hop.touch {
    :nothing => ""
    :shared => if changes == "" { " pool, no change" } else { " pool" }
    :grounded(_) => " GND"
  }

  "{hop_start(hop)}{touch}{changes}"
}

// The totals are worked out from the rub and the tray, where the screen adds up what's left.
fn panel_words(earlier: [Turn], told: Turn, hop_count: Size) -> Text {
  grounded = told.hops.sum(hop => if hop.touch is :grounded(charge) { charge } else { 0 })
  total = told.start.frogs.sum(frog => frog.charge) + told.move.cloth.charge - grounded
  wiped = earlier.last()?.end().rod.charge else 0
  var words = List.filled_by(told.hops.size, at => hop_words(told.scene(at), told.hops[at]))

  // The panel is 27 by 15. A list that wouldn't fit it leaves out a word.
  rows = words.sum(line => line.char_count().ceil_div(27)) + if wiped == 0 { 1 } else { 2 }
  if rows > 15 { words = words.map(line => line.replace("pool ", "")) }
  words.truncate(hop_count)
  if wiped != 0 { words.push("Wiped off the rod {signed(wiped)}") }

  words.push("Total {signed(total)}")
  words.join(" ") + if grounded == 0 { "" } else { ", grounded {signed(grounded)}" }
}

fn supplies_words(app: App) -> Text {
  puzzle = app.game.level
  cloths = puzzle.cloths.map(cloth => {
    label = "{cloth.name} {signed(cloth.charge)}"
    if cloth == app.aim.cloth { "[{label}]" } else { label }
  })

  rubs_left = puzzle.rubs - app.game.turns.size
  "Rub with {cloths.join(" ")} Par {puzzle.par} Rubs left: {rubs_left} of {puzzle.rubs}"
}

// How the status line should begin. A move is called a win just when making it does win.
fn status_start(app: App) -> Text {
  (game, square) = (app.game, app.aim.square)
  if game.is_won() { return "Home in {game.turns.size} rub" }
  if game.turns.size == game.level.rubs { return "No rubs left" }
  if game.frogs().any(frog => frog.square == square) { return "The rod can't be set on a frog" }
  if game.level.board.surface(square) is :foil | :tray { return "The rod can't be set on metal" }
  if game.frogs().any(frog => frog.square.distance(square) == 1) { return "Too close" }

  var next = copy game
  next.commit(app.aim) catch _ { return "No frog would hop" }
  if next.is_won() { "That gets every frog home" } else { "Press Enter to rub the rod" }
}

// The start of each row of the panel that has an arrow.
fn hop_rows(screen: Str) -> List<Text> {
  sight.panel_lines(screen)
    .filter(line => Direction.all.any(direction => line.contains("{sight.glyph(direction)}")))
    .map(line => "{line.first_bytes(5)}")
}

fn check_aiming(edit player: Player) {
  board = player.app.game.level.board
  seen = Sight.new(player.look(), board)
  previewed = player.app.preview()
  for square in board.squares() {
    expect (square, seen.tile(square)) == (square, aiming_tile(player.app, previewed, square))
  }

  // Nothing is cut off, and each hop begins a row of its own.
  expect not seen.text.contains("…")
  expect hop_rows(seen.text) == (previewed?.hops.map(hop_start) else [])

  expect seen.supplies() == supplies_words(player.app)
  expect seen.status().starts_with(status_start(player.app))
  if player.app.game.is_won() {
    expect seen.panel().ends_with("Ribbit!")
  } else {
    expect seen.panel()
      == (previewed.map(told => panel_words(player.app.game.turns, told, told.hops.size)) else "")
  }
}

// This is much quicker than typing the keys, which the random games do.
fn line_up(edit app: App, move: Move) {
  while app.aim.cloth != move.cloth { app.next_cloth() }
  while app.aim.square.column < move.square.column { app.move_rod(:right) }
  while app.aim.square.column > move.square.column { app.move_rod(:left) }
  while app.aim.square.row < move.square.row { app.move_rod(:down) }
  while app.aim.square.row > move.square.row { app.move_rod(:up) }
}

fn every_move(puzzle: Level) -> List<Move> {
  puzzle.board.squares().flat_map(square => puzzle.cloths.map(cloth => Move { cloth, square }))
}

fn allowed_moves(game: Game) -> List<Move> {
  every_move(game.level).filter(move => (game.preview(move) catch _ { none }) is not none)
}

fn check_move(edit player: Player, move: Move) {
  line_up(edit player.app, move)
  check_aiming(edit player)
}

fn check_typed_move(edit player: Player, move: Move) {
  _ = player.tap(player.keys_for(move))
  expect player.app.aim == move
  check_aiming(edit player)
}

fn playback_tile(puzzle: Level, taken: Turn, hop_count: Size, square: Square) -> Tile {
  now = taken.scene(hop_count)
  var tile = plain_tile(puzzle, now.frogs, square)
  if square == now.rod.square { tile.rod = now.rod.charge }
  if taken.hops[..hop_count].last() is some(hop) and hop.touch != :nothing {
    tile.has_sparks = now.pool(puzzle.board, hop.landing()).has(square)
  }

  tile
}

// Makes a move that's allowed, watches each hop of it, and waits until Enter works again.
fn take_move(edit player: Player, move: Move) {
  line_up(edit player.app, move)
  puzzle = player.app.game.level
  earlier = player.app.game.turns
  previewed = player.app.game.preview(move)
  _ = player.tap("\r")
  for hop_count in 0..=previewed.hops.size {
    seen = Sight.new(player.look(), puzzle.board)
    for square in puzzle.board.squares() {
      expect (square, seen.tile(square))
        == (square, playback_tile(puzzle, previewed, hop_count, square))
    }

    expect seen.panel() == panel_words(earlier, previewed, hop_count)
    expect seen.status().starts_with("Hop, hop")
    _ = player.wait_for_hop()
  }

  check_aiming(edit player)
  _ = player.wait(1s)
}

test "the screen is true of every move, at each step of a win of each level" {
  set_time_limit(120s)
  index = each(0..levels.all.size)
  puzzle = levels.all[index]
  var player = Player { app: App.new(index) }
  for step in solver.solve(puzzle, puzzle.frogs, puzzle.rubs) else panic("it can be won") {
    for move in every_move(puzzle) { check_move(edit player, move) }
    take_move(edit player, step)
  }

  expect player.app.game.is_won()
}

// For each way that hops can enter one square, such as twice from the left and once from the right,
// finds the first moves of the level that end with a turn that does so.
fn ways_into_a_square(puzzle: Level) -> Map<List<Direction>, List<Move>> {
  var ways = Map<List<Direction>, List<Move>>(), seen = Set<List<Piece>>()
  var games: List<Game> = [Game.new(puzzle)]
  moves = every_move(puzzle)
  while not games.is_empty() {
    for game in replace(edit games, []) {
      for move in moves {
        played = game.preview(move) catch _ { continue }
        for hop in played.hops {
          way = played.hops
            .filter(other => other.landing() == hop.landing())
            .map(entry => entry.direction)
          if not ways.has(way) { ways[way] = game.turns.map(taken => taken.move) + [move] }
        }

        if game.rubs_left() > 1 and not seen.has(played.end().frogs) {
          seen.add(played.end().frogs)
          var next = copy game
          next.commit(move)
          games.push(next)
        }
      }
    }
  }

  ways
}

// A win or a random game seldom crowds a square, so this looks for the moves that do.
test "the screen is true for every mix of hops that can enter one square" {
  set_time_limit(120s)
  index = each(0..levels.all.size)
  for _, moves in ways_into_a_square(levels.all[index]) {
    var player = Player { app: App.new(index) }
    for move in moves {
      check_move(edit player, move)
      _ = player.press("\r")
    }
  }
}

test "the screen is true all through any game" (index: LevelIndex, seed: u64) {
  var rng = random.new(seed)
  check_random_game(App.new(index), edit rng)
}

test "the screen is true all through any game of a level of my own, and the hints win it" (
  seed: u64,
) {
  var rng = random.new(seed), progress = Progress.new()
  progress.add(samples.random_level(edit rng))
  check_random_game(App.resume(progress), edit rng)

  var player = Player { app: App.resume(progress) }
  for _ in 0..progress.current().par { expect not player.press("h\r").contains("…") }
  expect player.press("").contains("Perfect")
}

fn check_random_game(take app: App, edit rng: random.Rng) {
  moves = every_move(app.game.level)
  var player = Player { app }
  for _ in 0..12 {
    if player.app.game.is_won() or rng.below(6) == 0 { _ = player.press("u") }
    allowed = allowed_moves(player.app.game)
    tried = moves[rng.below(moves.size)]
    check_typed_move(edit player, tried)
    if not allowed.has(tried) and not player.app.game.is_won() {
      before = copy player.app.game
      _ = player.tap("\r")
      expect player.app.game == before
    }

    // Most moves are refused, so the one that's taken is chosen from the others.
    if rng.choice(allowed) is some(move) {
      check_typed_move(edit player, move)
      take_move(edit player, move)
    }
  }
}

// Every figure here is read from the screen, so it holds whatever the rules do with charge.
test "a player can account for all charge, from one turn to the next" (
  index: LevelIndex,
  seed: u64,
) {
  var player = Player { app: App.new(index) }, rng = random.new(seed)
  board = levels.all[index].board
  start = Sight.new(player.look(), board)

  // What the frogs began with, and then the total of each turn that hasn't been taken back.
  var totals: List<Int> = [board.squares().sum(square => start.tile(square).frog?.charge else 0)]
  for _ in 0..12 {
    allowed = allowed_moves(player.app.game)
    if allowed.is_empty() or rng.below(5) == 0 {
      keys = ["u", "u", "r", "np"][rng.below(4)]
      _ = player.press(keys)
      totals.truncate(if keys == "u" { max(totals.size - 1, 1) } else { 1 })
      continue
    }

    line_up(edit player.app, allowed[rng.below(allowed.size)])
    seen = Sight.new(player.look(), board)
    rubbed = seen.tile(player.app.aim.square).rod else panic("the rod is shown")
    account = seen.account()
    expect account.total == totals[totals.size - 1] - account.wiped + rubbed - account.grounded
    totals.push(account.total)

    var screen = player.tap("\r")
    while screen.contains("Hop, hop") {
      expect Sight.new(player.look(), board).account() == account
      screen = player.wait_for_hop()
    }

    _ = player.wait(1s)
  }
}

test "the rod's row and column are lit up, if it can be set there" {
  index = each(0..levels.all.size)
  puzzle = levels.all[index]
  var player = Player { app: App.new(index) }
  line_up(edit player.app, Move { ..player.app.aim, square: puzzle.frogs[0].square })
  unlit = Sight.new(player.look(), puzzle.board)
  for rod in puzzle.board.squares() {
    line_up(edit player.app, Move { ..player.app.aim, square: rod })
    seen = Sight.new(player.look(), puzzle.board)
    has_room = turn.obstacle(puzzle.board, puzzle.frogs, rod) is none
    expect puzzle.board.squares().filter(square => seen.shade(square) != unlit.shade(square))
      == puzzle.board.squares().filter(square => {
        has_room and (square.row == rod.row or square.column == rod.column)
      })
  }
}

test "different surfaces never have the same shade" {
  index = each(0..levels.all.size)
  board = levels.all[index].board
  var player = Player { app: App.new(index) }
  seen = Sight.new(player.look(), board)
  for a in board.squares() {
    expect board.squares().all(b => {
      board.surface(a) == board.surface(b) or seen.shade(a) != seen.shade(b)
    })
  }
}

test "the header marks the level that's open, and each star is over the level that earned it" {
  index = each(0..levels.all.size)
  puzzle = levels.all[index]
  var player = Player { app: App.new(index) }
  for _ in 0..puzzle.par { _ = player.press("h\r") }
  _ = player.press("n")
  seen = Sight.new(player.look(), puzzle.board)
  expect sight.marks(seen.text).char_list()
    == List.filled_by(levels.all.size, at => if at == index { '★' } else { '·' })
  expect seen.highlights()
    == List.filled_by(levels.all.size, at => at == (index + 1) % levels.all.size)
}
