// Plays the real program on terminals of each kind, and checks that what it draws can be seen. The
// library changes each color to one that the terminal has, so a Session can't show this.
import sockets { FakeSignals }
import system { FakeEnv, FakeLog, FakeStdin, FakeStdout }
import unix { FakeTerminal }
import extra/tui { Run }
import ./main as program

with Env = FakeEnv.new(),
  Log = FakeLog.new(),
  Signals = FakeSignals.new(),
  Stdin = FakeStdin { input: [], stays_open: true },
  Stdout, Console = FakeStdout.new(),
  Terminal = FakeTerminal.new()

const end_of_frame = "\x1b[?2026l"

// Types a key every two seconds and quits. Returns each run of text that was ever on the screen.
fn runs_shown(keys: Str) -> Set<Run> {
  run_as_written()
  for at, key in (keys + "q").char_list() { Stdin.after(2s * (at + 1), "{key}") }
  expect program.main() == 0

  var screen = tui.Pane.new(80, 24, 0), shown = Set<Run>()
  for frame in Stdout.out.utf8_lossy().split_text(end_of_frame) {
    _ = screen.push(frame + end_of_frame)
    for row in screen.frame(0).runs() { shown.extend(row) }
  }

  shown
}

test "glass and the tray show on a terminal with 16 colors" {
  Env.vars["TERM"] = "xterm"
  texture = each("/ / /", "GND")
  drawn = runs_shown("p").keys().filter(run => run.text.contains(texture))
  expect not drawn.is_empty()
  for run in drawn { expect run.style.color != run.style.background }
}

test "frog D's hops aren't written in white on the terminal's own background" {
  Env.vars["TERM"] = "xterm-256color"
  listed = runs_shown("psss").keys().filter(run => run.text.starts_with("D ←"))
  expect not listed.is_empty()
  for run in listed {
    expect run.style.color == :usual or run.style.background != :usual
  }
}
