// Keeps, replaces and deletes levels from the keyboard.
import ./app { App }
import ./testing/player { Player, build_far_pad, escape, go_to, widen, win_far_pad }
import ./testing/sight { marks, no_wins }

fn with_far_pad_won() -> Player {
  var player = Player {}
  _ = player.press(build_far_pad)
  for keys in win_far_pad { _ = player.press(keys) }
  player
}

test "a level that's kept opens for play after level 14, and level 1 is as it was" {
  var player = Player {}
  first = player.press("")
  opened = player.press(build_far_pad)
  expect opened.contains("Level 15: Far Pad") and opened.contains("Par 2   Rubs left: 3 of 3")
  _ = player.press(win_far_pad[0])
  won = player.press(win_far_pad[1])
  expect won.contains("Perfect") and marks(won) == "{no_wins}★"
  expect player.press("n").lines()[1..] == first.lines()[1..]
}

test "a draft that's refused says why, and is left alone" {
  var player = Player {}
  expect player.tap("e{go_to(3, 2)}a\r").contains("can't be won in four rubs")
  expect player.tap("{go_to(2, 2)}a\r").contains("already won")
  before = player.tap("uu{go_to(4, 2)}f")
  expect player.tap("\r").contains("Not kept. Pads go on wood, so move A's pad.")
  expect player.tap("x") == before

  player = Player { app: App.new(5) }
  expect player.tap("e{go_to(2, 2)}A\r").contains("A and B start out touching")
  player = Player { app: App.new(6) }
  expect player.tap("e{go_to(6, 2)}A\r").contains("A would start out both charged and grounded")
}

test "the longest refusal is shown in full" {
  var player = Player { app: App.new(13) }
  refused = player.tap("eabcd\r")
  expect refused.contains("D's pad") and refused.contains("share.") and not refused.contains("…")
}

test "a level can take four rubs, but not five" {
  var player = Player {}
  expect player.tap("{widen}{go_to(7, 2)}a\r").contains("can't be won in four rubs")
  expect player.tap("{go_to(6, 2)}a\r").contains("Par 4   Rubs left: 5 of 5")
}

test "a draft of my own level replaces it or is added, as I choose" {
  var player = with_far_pad_won()
  editing = player.tap("enTwin\r")
  expect player.tap("\r").contains("r to replace") and player.tap(each("\r", escape)) == editing
  added = player.tap("\ra")
  expect added.contains("Level 16: Twin") and marks(added) == "{no_wins}★·"

  renamed = player.tap("penRenamed\r\rr")
  expect renamed.contains("Level 15: Renamed") and marks(renamed) == "{no_wins}★·"
  changed = player.tap("e{go_to(1, 2)}a\rr")
  expect changed.contains("Par 2") and marks(changed) == "{no_wins}··"
}

test "a thirteenth level is refused and its draft stays, but replacing one works" {
  var player = Player {}
  _ = player.tap("e\r" + "e\ra".repeat(11))
  expect player.tap("enMore\r\ra").contains("Not kept. You already have twelve")
  expect player.tap("\rr").contains("Level 26: More")

  expect player.tap("ne").contains("You already have twelve")
  refused = player.tap("nMost\r\r")
  expect refused.contains("Not kept. You already have twelve") and refused.contains("Most")
}

test "only my own levels can be deleted, and only after a y" {
  var player = with_far_pad_won()
  before = player.press("")
  expect player.tap("x").contains("Delete this level")
  expect player.tap(each("n", "x", "\r", escape)) == before
  deleted = player.tap("xy")
  expect deleted.contains("Level 14:") and marks(deleted) == no_wins
  expect player.tap("x") == deleted and player.tap("y") == deleted
}

type Step = next | previous | win | add_copy | rename | move_pad(is_added: Bool) | delete

// The model only remembers which titles have been won, and gives each new puzzle a new title.
test "a star stays with the puzzle that earned it, whatever I do" (steps: [Step; 16]) {
  var player = with_far_pad_won(), starred = Set.of(["Far Pad"].map(title => "{title}"))
  for at, step in steps {
    was = copy player.app.game.level
    is_mine = player.app.progress.is_on_own_level()
    new_title = "nStep {at}\r"
    match step {
      :next => _ = player.press("n")
      :previous => _ = player.press("p")
      :win => {
        _ = player.press("r")
        for _ in 0..was.par { _ = player.press("h\r") }
        starred.add(was.title)
      }
      _ if player.app.progress.is_full() => _ = player.press("xy")
      :add_copy => _ = player.press("e{new_title}\r" + if is_mine { "a" } else { "" })
      _ if not is_mine => _ = player.press("n")
      :rename => {
        _ = player.press("e{new_title}\rr")
        if starred.has(was.title) { starred.add("Step {at}") }
      }
      :move_pad(is_added) => {
        column = if was.pads[0].column == 0 { 5 } else { 1 }
        _ = player.press("e{go_to(column, 2)}a{new_title}\r")
        answer = if is_added { "a" } else { "r" }
        _ = player.press(if player.app.prompt is none { "{escape}y" } else { answer })
      }
      :delete => _ = player.press("xy")
    }

    progress = copy player.app.progress
    expect marks(player.tap("")).char_list() == List.filled_by(progress.level_count(), index => {
      if starred.has(progress.level(index).title) { '★' } else { '·' }
    })
  }
}
