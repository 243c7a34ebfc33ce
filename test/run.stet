// Types into the built program, PROGRAM, on a terminal of its own, and checks what it draws.
//
// Keep this to starting, a key or two and quitting. Test whole screens with a ui.Session.
import exec
import file_details
import io
import net
import settings
import tasks
import extra/tui

// Plays the program's output on `screen`, which is a terminal emulator, until that shows `text`.
fn wait_for(terminal: net.Conn, edit screen: tui.Pane, text: Str) {
  while not screen.frame(0).text().contains(text) {
    output = tasks.limit_waits(10s, () => terminal.next()) catch _ { none }
    _ = screen.push(output else panic("it didn't show {text}, but {screen.frame(0).text()}"))
  }
}

// The level that took longest to check, in a search for such levels.
const slow_level = """
  level "Slow"
  row =../..#
  row .......
  row ...=...
  row ......=
  row /./...=
  cloths fur silk vinyl
  frog A at 6 4 charge -2
  pad A at 4 4
  frog B at 4 2 charge 0
  pad B at 4 2
  frog C at 7 5 charge 0
  pad C at 7 2
  frog D at 5 3 charge 0
  pad D at 5 3
  rubs 6

  """

fn start_game(file: Str) -> exec.Child {
  program = settings.program("PROGRAM") else panic("PROGRAM isn't set")
  options = exec.Start {
    input: :terminal,
    output: :terminal,
    error: :terminal,
    rows: 24,
    columns: 80,
    input_permit: exec.any_input(),
  }

  :started(child) =
    exec.start("{program} {exec.any_argument(file)}", options) else panic("it didn't start")
  child
}

// Starts a game on the file `game`, lets `keys` play it, and then quits.
fn play<E>(keys: fn(net.Conn, edit tui.Pane) fails E) {
  child = start_game("game")
  terminal = Exec.stream(child, :input) else panic("it has no terminal")
  var screen = tui.Pane.new(80, 24, 0)
  keys(terminal, edit screen)
  terminal.add("q".bytes)
  finish(child, terminal)
}

fn finish(child: exec.Child, terminal: net.Conn) {
  // Read to the end, since it can't end while the terminal's buffer is full.
  while tasks.limit_waits(10s, () => terminal.next()) is not none {}
  if not exec.wait_for_end(child) is :exited(0) { panic("it didn't end cleanly") }
}

// Only the built program is held to the limits in package.stet, which have to allow its lock.
fn check_refused(file: Str) {
  child = start_game(file)
  terminal = Exec.stream(child, :input) else panic("it has no terminal")
  var screen = tui.Pane.new(80, 24, 0)
  wait_for(terminal, edit screen, "another game is using it")
  if not exec.wait_for_end(child) is :exited(1) { panic("a second game didn't exit 1") }
}

// Renames all twelve levels of the full file once it can't be saved, and has them printed.
fn check_unsaved_levels() {
  child = start_game("game")
  terminal = Exec.stream(child, :input) else panic("it has no terminal")
  var screen = tui.Pane.new(80, 24, 0)
  wait_for(terminal, edit screen, "Level 15: Slow")
  io.save("game", io.read_text("game") + "\n")
  for number in 1..=12 {
    terminal.add("enNew {number}\r\rr".bytes)
    wait_for(terminal, edit screen, "Level {14 + number}: New {number}")
    terminal.add("n".bytes)
  }

  terminal.add("q".bytes)
  wait_for(terminal, edit screen, "Quit and lose unsaved levels?")
  terminal.add("y".bytes)
  wait_for(terminal, edit screen, "level \"New 12\"")
  finish(child, terminal)
}

fn main() {
  file_details.make_symlink("game", "link")
  play((terminal, edit screen) => {
    wait_for(terminal, edit screen, "First Hop")
    check_refused("link")
    terminal.add("sdddd\r".bytes)
    wait_for(terminal, edit screen, "Home in 1 rub")

    // A hint on the last level is the most work that any key causes on a built-in level.
    terminal.add("ph".bytes)
    wait_for(terminal, edit screen, "You're 4 rubs from home")

    // Like many editors, this puts a new file in the old one's place.
    io.save("game", io.read_text("game") + "\n")
    terminal.add("n".bytes)
    wait_for(terminal, edit screen, "until you quit and start the game again")
    check_refused("game")
    check_refused("link")
  })

  // The fullest and slowest file, pasted after what that game saved.
  io.save("game", io.read_text("game") + slow_level.repeat(12))
  play((terminal, edit screen) => {
    wait_for(terminal, edit screen, "★")
    wait_for(terminal, edit screen, "Level 14: Frog Chorus")
    terminal.add("ne".bytes)
    wait_for(terminal, edit screen, "a copy of level 15")
    start = Clock.monotonic()
    terminal.add("\r".bytes)
    wait_for(terminal, edit screen, "It passes")
    if Clock.monotonic() - start > 2s { panic("the check took over two seconds") }
    terminal.add("r".bytes)
    wait_for(terminal, edit screen, "Level 15: Slow")

    // The deepest search is a hint with five rubs left, and this is the slowest first move for it.
    terminal.add("ss\t\rh".bytes)
    wait_for(terminal, edit screen, "You're 5 rubs from home")
  })

  check_unsaved_levels()
}
