// A turn is acted out on the screen, and a key skips that without doing harm if it comes late.
import ./app { App }
import ./levels
import ./testing/player { Player, down, left, right, up }
import ./testing/samples { LevelIndex }
import ./testing/sight { panel_lines }

test "a turn is acted out one hop at a time, with sparks where charge flows" {
  var player = Player { app: App.new(3) }
  expect player.tap("ssd\r").contains("+3      ·    (A 0)")
  touching = player.wait_for_hop()
  expect touching.contains("+1    (A+2)") and touching.count("*") == 8
  expect panel_lines(touching) == ["A ← pool A+2 rod+1", "Total +3"]
  expect player.wait_for_hop().contains("+1      ·    (A+2)")
  expect player.wait_for_hop().contains("+1      ·      ·    (A+2)")
  expect player.wait_for_hop().contains("Preview")
}

test "Enter skips the hopping without spending another rub" {
  var player = Player { app: App.new(3) }
  _ = player.tap("ssd")
  if each(true, false) {
    _ = player.tap("\r\r")
  } else {
    _ = player.tap("\r")
    _ = player.tap(" ")
  }

  expect player.app.playback is none and player.app.game.turns.size == 1
}

test "an Enter that's just too late to skip the hopping doesn't spend a rub" {
  var player = Player { app: App.new(6) }
  _ = player.watch("{down}\r")
  _ = player.wait(200ms)
  expect player.tap("\r").contains("Rubs left: 1 of 2")
  _ = player.wait(1s)
  expect player.press("\r").contains("Home in 2 rubs")
}

test "a Space that's just too late to skip the hopping doesn't leave a level that's won" {
  var player = Player {}
  _ = player.watch("{down}{right.repeat(4)}\r")
  _ = player.wait(200ms)
  screen = player.press(" ")
  expect screen.contains("Level 1:") and screen.contains("Home in 1 rub")
}

test "a quick player can skip the hopping and make the next move with no pause" {
  var player = Player { app: App.new(6) }
  expect player.press("{down}\r\r\r").contains("Home in 2 rubs")
}

type Lateness = Int where 0 <= it <= 500

// Follows the hints for some turns, which may stop short of a win, and lines up the next.
fn partway(index: LevelIndex, turns: u8) -> Player {
  var player = Player { app: App.new(index) }
  for _ in 0..turns % levels.all[index].par { _ = player.press("h\r") }
  _ = player.press("h")
  player
}

// Starts a turn after which Enter has a job: it leaves the level, or it makes the same move again.
fn about_to_slip(index: LevelIndex, turns: u8) -> Player? {
  var player = partway(index, turns)
  var patient = copy player
  if patient.press("\r") == patient.press("\r") { return none }
  _ = player.tap("\r")
  player
}

test "Enter and Space do nothing for half a second after the hopping, and no longer" (
  index: LevelIndex,
  turns: u8,
  slips: [(Lateness, Bool); 3],
) {
  var player = about_to_slip(index, turns) else return
  var patient = copy player, late = 0
  landed = player.watch("")
  for (at, is_enter) in slips.sorted() + [(500, true)] {
    _ = player.wait(Duration.from_ms(at - late))
    late = at
    expect player.tap(if is_enter { "\r" } else { " " }) == landed
  }

  _ = player.wait(1ms)
  _ = patient.press("")
  key = each("\r", " ")
  expect player.tap(key) == patient.tap(key)
}

test "any other key does its job at once after the hopping, and so does an Enter after that" (
  index: LevelIndex,
  turns: u8,
  late: Lateness,
  choice: u8,
) {
  var player = about_to_slip(index, turns) else return
  var patient = copy player
  _ = player.watch("")
  _ = player.wait(Duration.from_ms(late))
  _ = patient.press("")
  keys = [up, down, "a", "d", "\t", "u", "\x7f", "r", "h", "n", "p", "?", "x", "\x01"]
  for key in [keys[choice % keys.size], "\r", "\r"] { expect player.tap(key) == patient.tap(key) }
}

test "there's no wait after hopping that a key skipped, however far it had got" (
  index: LevelIndex,
  turns: u8,
  frame: u8,
) {
  var player = about_to_slip(index, turns) else return
  var patient = copy player
  hop_count = player.app.playback?.turn.hops.size else panic("the frogs are hopping")
  for _ in 0..frame % (hop_count + 1) { _ = player.wait_for_hop() }
  expect player.tap(each("\r", " ", "x")) == patient.press("")
  expect player.tap("\r") == patient.tap("\r")
}

test "other keys skip the hopping, and then do their own job" {
  var player = Player { app: App.new(3) }
  before = player.tap("ssd")
  expect player.tap("\ru") == before
}
