// What the preview shows of particular moves. screen.tests compares it with the rules for any move.
import ./app { App }
import ./testing/player { Player, down, left }
import ./testing/sight { panel_lines }

test "the preview shows a bounce hop by hop, before anything is spent" {
  var player = Player { app: App.new(3) }
  screen = player.press("ssd")
  expect panel_lines(screen) == ["A ← pool A+2 rod+1", "A →", "A →", "Total +3"]
  expect screen.contains("•  ←→(A 0) →[A+2]")
  expect screen.contains("Rubs left: 2 of 2")
}

test "a frog that follows another into a square has an arrow of its own" {
  var player = Player { app: App.new(4) }
  _ = player.press("dddss\r")
  screen = player.press("aaaw\t")
  listed = panel_lines(screen).count(line => line.contains("→"))
  expect listed == 4
  expect screen.count("→") - listed == 4
}

test "the preview says what the tray takes" {
  var player = Player { app: App.new(6) }
  expect panel_lines(player.press("s")) == ["A → GND A0", "A ←", "Total +2, grounded +2"]
}

test "the preview shows a frog's charge changing through foil, though it stays put" {
  var player = Player { app: App.new(5) }
  screen = player.press("sssdd")
  expect panel_lines(screen) == ["A ↓ pool A+2 B+1", "A ↓ pool A0 rod0", "Total +1"]
  expect screen.contains("(B 0)") and screen.contains("[B+1]")
}

test "the preview says what a rub wipes off the rod" {
  var player = Player { app: App.new(6) }
  expect not player.press(down).contains("Wiped")
  expect panel_lines(player.press("\r")) == ["A ←", "A ←", "Wiped off the rod +2", "Total +2"]
}

test "after an undo, what's wiped off goes by the turn that is now the last" {
  var player = Player { app: App.new(4) }
  _ = player.press("dddss\r")
  lines = panel_lines(player.press("aaaw\t"))
  expect lines[4..] == ["Wiped off the rod +1", "Total +5"]
  undone = player.press("u")
  expect undone.contains("Total +4") and not undone.contains("Wiped")
}

test "nothing is wiped off a rod that was left with 0" {
  var player = Player { app: App.new(2) }
  _ = player.press("ddd\t\r")
  screen = player.press("asss\t")
  expect screen.contains("Total 0") and not screen.contains("Wiped")
}
