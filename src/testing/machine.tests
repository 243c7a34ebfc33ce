// Runs the real main on a simulated machine, for the tests that need a file, several games or an
// exit code. The game is kept in the file `game`, unless a test names another.
import io
import extra/tui
import server/scenarios { HostProcess, becomes_true, read_file, start_command, write_file }
import ../main as program
import ./player { build_far_pad, win_far_pad }
import ./samples { over_the_foil }

pub fn on_a_machine(scene: fn()) { scenarios.run(program.main, autostart: false, () => scene()) }

pub fn screen(game: HostProcess) -> Text {
  var pane = tui.Pane.new(80, 24, 0)
  _ = pane.push(game.terminal_output().bytes)
  pane.frame(0).text()
}

// Types the keys, waits for any hopping and a second more, and returns the screen.
pub fn press(game: HostProcess, keys: Str) -> Text {
  game.type_text(keys)
  scenarios.wait(5s)
  screen(game)
}

pub fn start(file: Str = "game") -> HostProcess {
  game = start_command(file, has_terminal: true)
  expect becomes_true(1s, () => screen(game).contains("Rubs left"))
  game
}

pub fn quit(game: HostProcess) {
  game.type_text("q")
  expect game.wait_for_exit(5s) == 0
}

pub fn kill(game: HostProcess) {
  game.signal(:kill)
  _ = game.wait_for_exit(1s)
}

// Runs a game that has to exit with 1, and returns what it said.
pub fn refusal(file: Str = "game") -> Text {
  game = start_command(file, has_terminal: true)
  expect game.wait_for_exit(5s) == 1
  game.stderr() + game.terminal_output()
}

pub fn with_far_pad_won() -> HostProcess {
  game = start()
  _ = press(game, build_far_pad)
  for keys in win_far_pad { _ = press(game, keys) }
  game
}

pub fn saved() -> Text { read_file("game") else panic("the game was saved") }

pub fn edit_by_hand(before: Str, after: Str) {
  text = saved()
  expect text.contains(before)
  write_file("game", text.replace(before, after))
}

pub fn rename(from: Path, to: Path) {
  scenarios.main_host().run_function(() => io.rename(from, to))
}

// Returns what the game printed after its line about not saving, or none if it had no such line.
pub fn printed(game: HostProcess) -> Text? {
  output = game.terminal_output().replace("\r\n", "\n")
  message = try output.cut_text("not saved: ").1
  try message.cut('\n').1
}

// Leaves the game on level 1, after a paste that stops it from saving.
pub fn with_level_pasted() -> HostProcess {
  game = start()
  _ = press(game, "n")
  write_file("game", saved() + over_the_foil)
  _ = press(game, "p")
  game
}
