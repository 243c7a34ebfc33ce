import extra/tui { Key }
import server/scenarios
import ./app { App }
import ./testing/machine { on_a_machine, press, start }
import ./testing/player { Player, down }
import ./testing/sight { panel_lines, prose }

test "? shows all of the rules, and the key that closes them does nothing else" {
  var player = Player {}
  before = player.press("sdddd")
  rules = player.press("?")
  expect rules.contains("How to play") and rules.contains("any key") and not rules.contains("…")
  expect player.press(each("\r", "q", "?", "a")) == before and not player.session.has_quit()
}

test "Ctrl-H and Ctrl-A close the page of rules, and undo nothing" {
  var player = Player { app: App.new(2) }
  _ = player.press("ddd\t\r?")
  screen = player.press(each("\x08", "\x01"))
  expect not screen.contains("How to play") and screen.contains("Rubs left: 1 of 2")
}

test "Alt-u closes the page of rules, and then undoes" with scenarios {
  on_a_machine(() => {
    game = start()
    for keys in ["nn", "ddd\t\r"] { _ = press(game, keys) }
    expect press(game, "?").contains("How to play")
    shown = press(game, "\x1bu")
    expect not shown.contains("How to play") and shown.contains("Rubs left: 2 of 2")
  })
}

test "a key that the library has no name for counts as a key" {
  // The keypad's 5 with Num Lock off, as three terminals send it.
  key = each("\x1b[E", "\x1bOE", "\x1b[G")
  var player = Player { app: App.new(6) }
  before = player.press(down)
  expect player.press("?{key}") == before

  // It skips the hopping, or ends the wait after it.
  _ = if each(true, false) { player.tap("\r") } else { player.watch("\r") }
  expect player.press("{key}\r").contains("Home in 2 rubs")
}

test "every key but Ctrl-C and Ctrl-Z closes the page of rules, and does nothing else" {
  var keys: List<Key> = [:enter, :tab, :backspace, :escape, :up, :down, :left, :right]
  keys.append([:home, :end, :page_up, :page_down, :insert, :delete, :function(1), :char('é')])
  for code in 32..127 { keys.push(:char(Char(u8(code)))) }

  mods = each(tui.Mods.all)
  var reading = Player { app: App.new(9) }
  before = reading.press("h\rha")
  _ = reading.press("?")
  for key in keys {
    if mods == :ctrl and key is :char('c' | 'z') { continue }
    var player = copy reading
    player.session.send_event(:key(key, mods))
    expect (key, player.tap("") == before, player.session.has_quit()) == (key, true, false)
  }
}

test "the page of rules says that the hopping stops when the rod is empty" {
  var player = Player { app: App.new(1) }

  // Wool has two units, but the first hop empties the rod.
  expect panel_lines(player.press("s")) == ["A ← pool A-1 rod0", "Total -1"]

  expect prose(player.press("?")).contains("a rod with no charge left moves nothing")
}

test "the page of rules says that a rub replaces what was left on the rod" {
  var player = Player {}
  expect prose(player.press("?")).contains("replaces whatever was left on it")
}

test "the page of rules tells of the workshop, and opens from there too" {
  var player = Player {}
  before = player.press(each("", "eg"))
  expect prose(player.press("?")).contains("Press e for the workshop")
  expect player.press("q") == before
}
