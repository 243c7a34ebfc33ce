import ./testing/player { Player }

test "in a window that's too small the game waits, and q still quits" {
  var player = Player {}
  before = player.press("sdddd")
  player.session.resize(each((79, 24), (80, 23)))
  expect player.press("\r").contains("80 by 24")
  player.session.resize((80, 24))
  expect player.press("") == before
  player.session.resize((1, 1))
  _ = player.press("q")
  expect player.session.has_quit()
}
