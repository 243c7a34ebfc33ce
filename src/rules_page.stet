// The rules, as they're shown to the player.
import extra/term_ui as ui
import ./app { App }
import ./ink
import ./keys
import ./widgets { least_columns }

const rules: [(Str, Str); 9] = [
  ("Goal", "Get every frog onto the pad with its letter before the rubs run out."),
  (
    "Rod",
    "Each rub gives it the cloth's charge, which replaces whatever was left on it. "
      + "It can't be set on metal, or on or beside a frog.",
  ),
  (
    "Hops",
    "Frogs in the rod's row or column take turns to hop, once each for every unit it was given. "
      + "Like charges hop away. Opposite or uncharged frogs hop closer. "
      + "The edge, the rod and other frogs block a hop, and a rod with no charge left moves nothing.",
  ),
  (
    "Touch",
    "When a frog lands beside another frog or the rod, they pool their charge and share it evenly. "
      + "Any remainder stays with the frog that landed.",
  ),
  ("~~~", "Foil pools the charge of all the frogs on one strip."),
  ("/ /", "Glass insulates. Whatever is on it touches nothing."),
  ("###", "The tray grounds everything that's joined to it."),
  ("[A+1]", "In the preview, where a frog will end up and with what charge."),
  (
    "Build",
    "Press e for the workshop, where you edit a copy of the level. If it can be won in four rubs "
      + "you can keep it, as one of twelve of your own. Press x on one of those to delete it.",
  ),
]

pub fn show(edit app: App) {
  keys.on_any_key(event => not keys.is_for_the_terminal(event) and app.prompt.take() is not none)
  ui.panel("How to play", width: :fixed(least_columns), padding: (1, 0), () => list_rules())
}

fn list_rules() {
  for (heading, rule) in rules {
    ui.row(() => {
      ui.label(heading, style: ink.good, width: :fixed(7))
      ui.text(rule, width: :fill)
    })
  }

  ui.label("")
  ui.label("Press any key to go back.", style: ink.quiet)
}
