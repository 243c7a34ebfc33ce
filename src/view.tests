// A Session runs the view with no terminal.
import ./board { Square }

const up = "\x1b[A"
const down = "\x1b[B"
const right = "\x1b[C"
const left = "\x1b[D"

type Player { app: App = App.new(), session: ui.Session = ui.Session.new((80, 24)) }

// Returns the text on the screen after these keys are typed.
fn Player.press(edit self, keys: Str) -> Text {
  @session.send_keys(keys)
  @session.render((edit provider) => with ui.View = edit provider { show(edit @app) }).text()
}

test "the arrows and WASD move the cursor" {
  var player = Player {}
  _ = player.press(each("{right}{right}{down}{down}{left}{up}", "ddssaw"))
  expect player.app.cursor == Square { column: 1, row: 1 }
}

test "the cursor stops at the edge of the table" {
  var player = Player {}
  _ = player.press("d".repeat(20) + "w".repeat(20))
  expect player.app.cursor == Square { column: player.app.board.columns - 1, row: 0 }
}
