// One game at a time has a file, however it's named.
import file_details
import io
import system { FakeDisk }
import server/scenarios { read_file, start_command, write_file }
import ./progress { Progress }
import ./save_file { LockHolder, Locks, Problem, open }
import ./testing/machine { on_a_machine, press, quit, refusal, screen, start }
import ./testing/samples { over_the_foil }

test "a second game on a file exits 1, before and after a save, and one on another plays"
    with scenarios {
  on_a_machine(() => {
    first = start()
    expect refusal().contains("another game is using it")
    expect press(first, "n").contains("Level 2:")
    expect refusal().contains("another game is using it")
    expect press(start("other"), "p").contains("Level 14:")
    quit(first)
    expect screen(start()).contains("Level 2:")
  })
}

test "of games that start together on one file, just one plays" with scenarios {
  on_a_machine(() => {
    games = [0, 1, 2].map(_ => start_command("game", has_terminal: true))
    scenarios.wait(5s)
    expect games.count(game => game.exit_code() == 1) == 2
    expect games.count(game => screen(game).contains("Level 1:")) == 1
  })
}

test "a game in a missing folder plays, and is saved and locked once that's there" with scenarios {
  on_a_machine(() => {
    game = start("later/game")
    expect press(game, "n").contains("Saving to the file failed")
    write_file("later/note", "")
    expect not press(game, "n").contains("failed") and read_file("later/game") == "open 3\n"
    expect refusal("later/game").contains("another game is using it")
  })
}

test "a link to a file that's in use is in use too"
    with Locks = LockHolder {}, Fs, Disk, FileInfo, FileControl = FakeDisk.new() {
  _ = open("game")
  file_details.make_symlink("game", "link")
  expect open("link") fails Problem { reason: "another game is using it", .. }
}

test "a file is in use by any path, even once it's replaced, and its namesake elsewhere isn't"
    with Locks = LockHolder {}, Fs, Disk, FileInfo, FileControl = FakeDisk.new() {
  io.make_folders("mine")
  file_details.make_symlink("mine", "linked")
  file_details.make_symlink("mine/game", "link")
  var file = open("mine/game").0
  if each(true, false) {
    file.save(Progress.new())
    io.save("mine/game", over_the_foil)
  }

  others: List<Path> = ["link", "linked/game", "/here/mine/game", "mine/../mine/game"]
  for other in others {
    expect open(other) fails Problem { reason: "another game is using it", .. }
  }

  expect open("game").1 == Progress.new()
}

test "a file with the longest name is locked and saved, and nothing is left beside it"
    with Locks = LockHolder {}, Fs, Disk, FileInfo, FileControl = FakeDisk.new() {
  name = "x".repeat(255)
  var file = open(system.any_path(name)).0
  file.save(Progress.new())
  expect open(system.any_path(name)) fails Problem { reason: "another game is using it", .. }
  expect io.list_names(".") == [name]
}
