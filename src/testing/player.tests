// Someone at the keyboard, for the tests of the screen. A Session runs the view with no terminal.
import extra/term_ui as ui
import extra/tui { Frame }
import ../app { App }
import ../draft { Draft }
import ../play_keys
import ../progress { Unsaved }
import ../turn { Move }
import ../view
import ./samples { square }
import ./sight { Sight, Tile }

pub data Player {
  app: App = App.new(),
  session: ui.Session = ui.Session.new((80, 24)),
  // There's no file, so this stands for what it lacks.
  unsaved: Unsaved = Unsaved {},
}

pub fn Player.look(edit self) -> Frame {
  @session.render((edit provider) => with ui.View = edit provider {
    view.show(edit @app, :true_color, (edit _) => @unsaved)
  })
}

// Returns the text on the screen right after these keys are typed.
pub fn Player.tap(edit self, keys: Str) -> Text {
  @session.send_keys(keys, uses_alt: false)
  @look().text()
}

pub fn Player.wait(edit self, time: Duration) -> Text {
  @session.advance(time)
  @tap("")
}

pub fn Player.wait_for_hop(edit self) -> Text { @wait(play_keys.hop_time) }

// Types these keys, and returns the text on the screen just as the frogs stop hopping.
pub fn Player.watch(edit self, keys: Str) -> Text {
  var screen = @tap(keys)
  while @app.playback is not none { screen = @wait_for_hop() }
  screen
}

// Types these keys, and returns the text on the screen a second after any hopping has ended.
pub fn Player.press(edit self, keys: Str) -> Text {
  _ = @watch(keys)
  @wait(1s)
}

// Returns the keys that line up a move.
pub fn Player.keys_for(self, move: Move) -> Text {
  cloths = @app.game.level.cloths
  wanted = cloths.find(move.cloth) else panic("the level has the cloth")
  held = cloths.find(@app.aim.cloth) else panic("the level has the cloth")
  "wa".repeat(7)
    + "d".repeat(move.square.column)
    + "s".repeat(move.square.row)
    + "\t".repeat((wanted - held).floor_mod(cloths.size))
}

pub fn Player.draft(self) -> Draft { @app.workshop?.draft else panic("the workshop is closed") }

// Reads a square of the workshop's table, counted from 1.
pub fn Player.tile(edit self, column: Int, row: Int) -> Tile {
  Sight.new(@look(), @draft().board).tile(square(column, row))
}

pub const up = "\x1b[A"
pub const down = "\x1b[B"
pub const right = "\x1b[C"
pub const left = "\x1b[D"
pub const escape = "\x1b"

// Returns the keys that take the workshop's cursor to a square, counted from 1.
pub fn go_to(column: Int, row: Int) -> Text {
  "\x1b[A\x1b[D".repeat(6) + "\x1b[C".repeat(column - 1) + "\x1b[B".repeat(row - 1)
}

// From level 1, these keys build "Far Pad" and keep it, and then win it in its par.
pub const build_far_pad = "e{go_to(5, 2)}anFar Pad\r\r"
pub const win_far_pad = ["sdddd\r", "aaaa\r"]

// From level 1, these make a table of 7 by 5 with only cotton.
pub const widen = "e>>]]45"

// From level 1, these keys make some more edits to "Far Pad" before keeping it.
pub fn build_far_pad_with(edits: Str) -> Text { "e{edits}{build_far_pad.trim_prefix("e")}" }
