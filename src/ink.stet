// How frogs and charges are written and colored, wherever they appear.
import extra/tui { Color, Run, Style }
import ./level { letters }

pub const quiet = Style { dim: true }
pub const good = Style { color: :green, bold: true }
pub const warning = Style { color: :yellow }

// The terminal's own red is too dark to show on foil or glass.
pub const red: Color = :numbered(203)

const frog_colors: [Color; 4] = [:numbered(119), :numbered(221), :numbered(213), :numbered(231)]

// These colors are light, and the terminal may be too, so they bring a dark background with them.
fn on_dark(color: Color) -> Style { Style { color, background: :numbered(234), bold: true } }

pub fn frog_style(frog: Size) -> Style { on_dark(frog_colors[frog]) }

pub fn frog_name(frog: Size) -> Run { Run { text: letters[frog], style: frog_style(frog) } }

pub fn charge_style(charge: Int) -> Style {
  color: Color = match charge.sign() {
    1 => red
    -1 => :numbered(75)
    else => :numbered(248)
  }

  on_dark(color)
}

pub fn charge(units: Int) -> Run {
  Run { text: if units > 0 { "+{units}" } else { "{units}" }, style: charge_style(units) }
}

pub fn words(text: Str, style: Style = Style {}) -> Run { Run { text, style } }
