// Types into the built program, PROGRAM, on a terminal of its own, and checks what it draws.
//
// This is for what only the built program shows: that the limits in package.stet allow its lock and
// its saves, and that it's quick on the fullest and slowest file. The rest is tested in src/.
import exec
import file_details
import io
import settings
import tasks
import extra/tui
import /src/progress { built_in_count }

// The level that took longest to check, in a search for such levels.
const slow_level = """
  level "Slow"
  row =../..#
  row .......
  row ...=...
  row ......=
  row /./...=
  cloths fur silk vinyl
  frog A at 6 4 charge -2
  pad A at 4 4
  frog B at 4 2 charge 0
  pad B at 4 2
  frog C at 7 5 charge 0
  pad C at 7 2
  frog D at 5 3 charge 0
  pad D at 5 3
  rubs 6

  """

// A game that's running. `screen` is a terminal emulator, on which its output is played.
type Game { child: exec.Child, screen: tui.Pane }

fn Game.start(file: Str) -> Game {
  program = settings.program("PROGRAM") else panic("PROGRAM isn't set")
  options = exec.Start {
    input: :terminal,
    output: :terminal,
    error: :terminal,
    rows: 24,
    columns: 80,
    input_permit: exec.any_input(),
  }

  :started(child) =
    exec.start("{program} {exec.any_argument(file)}", options) else panic("it didn't start")
  Game { child, screen: tui.Pane.new(80, 24, 0) }
}

fn Game.type_keys(self, keys: Str) {
  terminal = Exec.stream(@child, :input) else panic("it has no terminal")
  terminal.add(keys.bytes)
}

// Returns none once the program has ended.
fn Game.next_output(self) -> List<u8>? {
  terminal = Exec.stream(@child, :input) else panic("it has no terminal")
  tasks.limit_waits(10s, () => terminal.next())
}

fn Game.wait_for(edit self, text: Str) {
  while not @screen.frame(0).text().contains(text) {
    output = @next_output() catch _ { none }
    _ = @screen.push(output else panic("it didn't show {text}, but {@screen.frame(0).text()}"))
  }
}

// Types the keys, and waits for the screen to show the text.
fn Game.press(edit self, keys: Str, expected: Str) {
  @type_keys(keys)
  @wait_for(expected)
}

fn Game.quit(self) {
  @type_keys("q")
  @finish()
}

fn Game.finish(self) {
  // Read to the end, since it can't end while the terminal's buffer is full.
  while @next_output() is not none {}
  if not exec.wait_for_end(@child) is :exited(0) { panic("it didn't end cleanly") }
}

// Like many editors, this puts a new file in the old one's place.
fn append_to_file(text: Str) { io.save("game", io.read_text("game") + text) }

fn check_refused(file: Str) {
  var second = Game.start(file)
  second.wait_for("another game is using it")
  if not exec.wait_for_end(second.child) is :exited(1) { panic("a second game didn't exit 1") }
}

// Wins level 1, while other games are kept out of the file, through a link and after an edit too.
fn check_new_game() {
  file_details.make_symlink("game", "link")
  var game = Game.start("game")
  game.wait_for("First Hop")
  check_refused("link")
  game.press("sdddd\r", "Home in 1 rub")

  // A hint on the last level is the most work that any key causes on a built-in level.
  game.press("ph", "You're 4 rubs from home")

  append_to_file("\n")
  game.press("n", "until you quit and start the game again")
  check_refused("game")
  check_refused("link")
  game.quit()
}

// Fills the file with the slowest level, and has the workshop and a hint search it.
fn check_slowest_file() {
  append_to_file(slow_level.repeat(12))
  var game = Game.start("game")
  game.wait_for("★")
  game.wait_for("Level 14: Frog Chorus")
  game.press("ne", "a copy of level 15")
  start = Clock.monotonic()
  game.press("\r", "It passes")
  if Clock.monotonic() - start > 2s { panic("the check took over two seconds") }
  game.press("r", "Level 15: Slow")

  // The deepest search is a hint with five rubs left, and this is the slowest first move for it.
  game.press("ss\t\rh", "You're 5 rubs from home")
  game.quit()
}

// Renames all twelve levels of the full file once it can't be saved, and has them printed.
fn check_unsaved_levels() {
  var game = Game.start("game")
  game.wait_for("Level 15: Slow")
  append_to_file("\n")
  for number in 1..=12 {
    game.press("enNew {number}\r\rr", "Level {built_in_count + number}: New {number}")
    game.type_keys("n")
  }

  game.press("q", "Quit and lose unsaved levels?")
  game.press("y", "level \"New 12\"")
  game.finish()
}

// Each check starts from the file that the one before it left.
fn main() {
  check_new_game()
  check_slowest_file()
  check_unsaved_levels()
}
