// Works the workshop from the keyboard, and reads the draft back from the screen.
import random
import ./app { App }
import ./progress { built_in_count }
import ./testing/player { Player, build_far_pad_with, escape, go_to }
import ./testing/samples { square }
import ./testing/sight { Badge, Sight, Tile, prose }

fn Player.rubs_shown(edit self) -> Text {
  @tap("").lines()[0].cut_text("Rubs: ").1 else panic("the setting is shown")
}

const automatic = "automatic (par + 1)"

test "the draft is the level as it starts, and Esc returns to the game as it was left" {
  var player = Player { app: App.new(2) }
  before = player.press("ddd\t\r")
  _ = player.tap("e")
  expect player.tile(4, 3).frog == Badge { frog: 0, charge: 1 }
  _ = player.tap("{go_to(2, 2)}g")
  expect player.tile(2, 2).surface == :glass
  expect player.tap(escape).contains("Leave and lose your edits?")
  expect player.tap("y") == before and before.contains("Rubs left: 1 of 2")
  expect player.tap("u").contains("Rubs left: 2 of 2")
}

test "each key makes its edit" {
  var player = Player {}
  expect player.tap("e>>]]<[").contains("The table is 6 by 4.")
  _ = player.tap("f{go_to(2, 1)}g{go_to(3, 1)}t{go_to(4, 1)}tw")
  expect [1, 2, 3, 4].map(column => player.tile(column, 1).surface) == [:foil, :glass, :tray, :wood]
  expect player.tap("{go_to(6, 4)}D++-+cb").contains("row 4: wood, frog D, B's pad, C's pad.")
  expect player.tile(6, 4)
    == Tile { surface: :wood, pad: 2, frog: Badge { frog: 3, charge: 2 }, cursor: :white }

  expect player.tap("Dcb").contains("row 4: wood.")
  cloths = prose(player.tap("165").lines()[20])
  expect cloths == "Cloths 1[fur -3] 2 wool -2 3 felt -1 4 cotton +1 5 silk +2 6[vinyl +3]"
}

test "a smaller table takes the cursor with it, and undo doesn't take it back" {
  var player = Player {}
  before = player.tap("")
  expect player.tap("e{go_to(5, 3)}<<").contains("The table is 3 by 3. Column 3, row 3:")
  expect player.tap("\r").contains("There's no pad for A.")
  expect player.tap("uu").contains("The table is 5 by 3. Column 3, row 3:")
  expect player.tap(escape) == before
}

test "r and R go through automatic and each number of rubs, and the screen lists them" {
  var player = Player {}
  expect player.tap("e").contains("r R      more, fewer rubs") and player.rubs_shown() == automatic
  (key, settings) = each(("r", "123456"), ("R", "654321"))
  for setting in settings.char_list().map(digit => "{digit}") + [automatic] {
    _ = player.tap(key)
    expect player.rubs_shown() == setting
  }
}

test "a level with two rubs refuses a third, and its par still earns the star" {
  var player = Player {}
  kept = player.press(build_far_pad_with("rr"))
  expect kept.contains("Level 15: Far Pad") and kept.contains("Par 2   Rubs left: 2 of 2")
  _ = player.press("sddd\r")
  spent = player.press("\r")
  expect spent.contains("Rubs left: 0 of 2") and spent.contains("No rubs left")
  expect player.app.game.frogs()[0].square == square(1, 2)
  expect player.press("\r") == spent
  _ = player.press("rd\r")
  won = player.press("aaaa\r")
  expect won.contains("Perfect") and won.lines()[0].ends_with("★")
}

test "a draft with fewer rubs than its par isn't kept, and can be mended" {
  var player = Player {}
  expect player.press(build_far_pad_with("r")).contains("Not kept. It takes 2 rubs to win")
  expect player.press("r\r").contains("Rubs left: 2 of 2")
}

test "a draft of a built-in level starts automatic" {
  index = each(0..built_in_count)
  var player = Player { app: App.new(index) }
  _ = player.tap("e")
  expect player.rubs_shown() == automatic
}

test "a draft of my level starts with its rubs, and changing them is an edit" {
  var player = Player {}
  before = player.press(build_far_pad_with("RR"))
  _ = player.tap("e")
  expect player.rubs_shown() == "5"
  expect player.tap("r{escape}").contains("lose your edits?")
  _ = player.tap("nu")
  expect player.rubs_shown() == "5" and player.tap(escape) == before
}

test "an edit past a limit says why, until the next key" {
  (keys, reason) = each(
    (">>>", "3 by 3 to 7 by 5"),
    ("[", "3 by 3 to 7 by 5"),
    ("5", "one to three cloths"),
    ("123", "one to three cloths"),
    ("B----", "-3 to +3"),
    ("+", "no frog here"),
    ("BC", "can't share a square"),
  )
  var player = Player {}
  expect player.tap("e{keys}").contains(reason)
  expect not player.tap("x").contains(reason)
}

test "a title takes any letters, and one that's refused can be mended" {
  var player = Player {}
  expect player.tap("en\r").contains("1 to 24 printable")
  expect player.tap("quA? 1é{"x".repeat(18)}\r").contains("1 to 24 printable")
  expect player.tap("\x7f\r").lines()[3].contains("quA? 1é{"x".repeat(17)} ")
  expect player.tap("nOther{escape}").lines()[3].contains("quA?")
  expect player.tap("u").lines()[3].contains("First Hop") and not player.session.has_quit()
}

test "the screen shows the draft after any edits, and undo goes back through each" (seed: u64) {
  var rng = random.new(seed)
  var player = Player { app: App.new(rng.below(built_in_count)) }
  _ = player.tap("e")
  var drafts: List<Draft> = [player.draft()]
  keys = "wfgtABCDabcd++--123456<>[]rrR".char_list().map(key => "{key}") + ["nNew\r"]
  for _ in 0..25 {
    arrows = List.filled_by(3, _ => "\x1b[{"ABCD".char_list()[rng.below(4)]}").join("")
    expect not player.tap(arrows + keys[rng.below(keys.size)]).contains("…")
    shown = player.draft()
    if drafts.last() != shown { drafts.push(shown) }

    expect player.rubs_shown()
      == if shown.chosen_rubs is some(count) { "{count}" } else { automatic }
    seen = Sight.new(player.look(), shown.board)
    expect shown.board.squares().count(place => seen.tile(place).cursor is not none) == 1
    for place in shown.board.squares() {
      tile = seen.tile(place)
      frog = shown.frog_on(place)
      expect tile.frog?.frog == frog
      expect tile.frog?.charge == frog.map(letter => shown.frogs[letter]?.charge else 99)
      expect tile.pad == shown.pads.find_last_where(pad => pad == place)
      expect tile.surface == shown.board.surface(place)
    }
  }

  for earlier in reverse drafts {
    expect player.draft() == earlier
    _ = player.tap("u")
  }

  expect player.draft() == drafts[0]
}
