// Plays the real program on terminals of each kind, and checks that what it draws can be seen. The
// library changes each color to one that the terminal has, so a Session can't show this.
import colors
import extra/tui { Color, Run, Style }
import ./level { Level }
import ./levels
import ./main as program

with program

const end_of_frame = "\x1b[?2026l"

// Types a key every two seconds and quits. Returns each run of text that was ever on the screen.
fn runs_shown(keys: Str) -> Set<Run> {
  run_as_written()
  for at, key in (keys + "q").char_list() { Stdin.after(2s * (at + 1), "{key}") }
  expect program.main() == 0

  var screen = tui.Pane.new(80, 24, 0), shown = Set<Run>()
  for frame in Stdout.out.utf8_lossy().split_text(end_of_frame) {
    _ = screen.push(frame + end_of_frame)
    for row in screen.frame(0).runs() { shown.extend(row) }
  }

  shown
}

test "glass and the tray show on a terminal with 16 colors" {
  Env.vars["TERM"] = "xterm"
  texture = each("/ / /", "GND")
  drawn = runs_shown("p").keys().filter(run => run.text.contains(texture))
  expect not drawn.is_empty()
  for run in drawn { expect run.style.color != run.style.background }
}

test "frog D's hops aren't written in white on the terminal's own background" {
  Env.vars["TERM"] = "xterm-256color"
  listed = runs_shown("psss").keys().filter(run => run.text.starts_with("D ←"))
  expect not listed.is_empty()
  for run in listed {
    expect run.style.color == :usual or run.style.background != :usual
  }
}

// The 16 colors as xterm shows them.
const basic_colors: [(u8, u8, u8); 16] = [
  (0, 0, 0),
  (205, 0, 0),
  (0, 205, 0),
  (205, 205, 0),
  (0, 0, 238),
  (205, 0, 205),
  (0, 205, 205),
  (229, 229, 229),
  (127, 127, 127),
  (255, 0, 0),
  (0, 255, 0),
  (255, 255, 0),
  (92, 92, 255),
  (255, 0, 255),
  (0, 255, 255),
  (255, 255, 255),
]

const named_colors: [Color; 8] = [:black, :red, :green, :yellow, :blue, :magenta, :cyan, :white]
const cube_levels: [u8; 6] = [0, 95, 135, 175, 215, 255]

fn channels(color: Color) -> (u8, u8, u8) {
  match color {
    :rgb(red, green, blue) => (red, green, blue)
    :numbered(number) if number < 16 => basic_colors[number]
    :numbered(number) if number < 232 => {
      at = number - 16
      (cube_levels[at / 36], cube_levels[at / 6 % 6], cube_levels[at % 6])
    }
    :numbered(number) => {
      gray = 8 + 10 * (number - 232)
      (gray, gray, gray)
    }
    else => basic_colors[named_colors.find(color) else panic("it isn't the usual color")]
  }
}

fn luminance(color: Color) -> F64 {
  (red, green, blue) = channels(color)
  light = [red, green, blue].map(channel => colors.srgb_to_linear(F64(channel) / 255.0))
  0.2126 * light[0] + 0.7152 * light[1] + 0.0722 * light[2]
}

// Says that the text stands out whether the terminal is light or dark. A terminal's theme sees to
// that for its named colors on its own background. Any other color needs a background that the
// program chose, and a contrast of 2 to 1, as WCAG measures it.
fn is_legible(style: Style) -> Bool {
  if style.background == :usual {
    return style.color == :usual or named_colors.has(style.color)
  }

  if style.color == :usual { return false }
  (text, behind) = (luminance(style.color) + 0.05, luminance(style.background) + 0.05)
  max(text, behind) >= 2.0 * min(text, behind)
}

// Follows the hints to a win, and before each move tries every cloth on every square.
fn tour(puzzle: Level) -> Text {
  (columns, rows) = (puzzle.board.columns, puzzle.board.rows)
  other_cloths = "c".repeat(puzzle.cloths.size - 1)
  var sweep = "w".repeat(rows) + "a".repeat(columns)
  for row in 0..rows {
    step = if row % 2 == 0 { "d" } else { "a" }
    sweep.add((other_cloths + step).repeat(columns - 1) + other_cloths + "s")
  }

  (sweep + "h\r").repeat(puzzle.par)
}

test "all text stands out from its background, on every level and kind of terminal" {
  set_time_limit(120s)
  (name, value) = each(("TERM", "xterm"), ("TERM", "xterm-256color"), ("COLORTERM", "truecolor"))
  Env.vars["TERM"] = "xterm"
  Env.vars[name] = value
  index = each(0..levels.all.size)
  shown = runs_shown("??" + "n".repeat(index) + tour(levels.all[index])).keys()
  expect shown.any(run => run.text.contains("Perfect"))
  expect shown.filter(run => not run.text.is_blank() and not is_legible(run.style)) == []
}

test "all text in the workshop stands out too, even a pad that isn't on wood" {
  (name, value) = each(("TERM", "xterm"), ("TERM", "xterm-256color"), ("COLORTERM", "truecolor"))
  Env.vars["TERM"] = "xterm"
  Env.vars[name] = value
  shown = runs_shown("peafgtbfgtcfgtdfgtA+--fgt\rnTitle\rqy").keys()
  expect shown.any(run => run.text.contains("Not kept"))
  expect shown.filter(run => not run.text.is_blank() and not is_legible(run.style)) == []
}
