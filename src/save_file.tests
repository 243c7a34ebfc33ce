// What's left in the file after a kill, a hand edit or a failing disk.
import system { FakeDisk }
import server/scenarios { read_file, set_disk_fault, write_file }
import ./level_text
import ./testing/machine {
  edit_by_hand, kill, on_a_machine, press, printed, quit, refusal, saved, screen, start,
  with_far_pad_won, with_level_pasted,
}
import ./testing/player { build_far_pad, go_to, widen }
import ./testing/samples { over_the_foil }
import ./testing/sight { marks, no_wins, tip }

test "a level, its star and my place outlast a kill" with scenarios {
  on_a_machine(() => {
    kill(with_far_pad_won())
    shown = screen(start())
    expect shown.contains("Level 15: Far Pad") and shown.contains("Rubs left: 3 of 3")
    expect marks(shown) == "{no_wins}★"
  })
}

test "stars follow their puzzles through replacing and deleting, and a restart" with scenarios {
  on_a_machine(() => {
    game = with_far_pad_won()
    expect press(game, "n{widen}{go_to(6, 2)}anLong\r\r").contains("Level 16: Long")
    for _ in 0..4 { _ = press(game, "h\r") }
    expect marks(press(game, "penNear\r\rr")) == "{no_wins}★★"
    replaced = press(game, "e{go_to(1, 2)}a\rr")
    expect replaced.contains("Par 2") and marks(replaced) == "{no_wins}·★"
    deleted = press(game, "xy")
    expect deleted.contains("Level 15: Long") and marks(deleted) == "{no_wins}★"
    quit(game)
    expect screen(start()) == deleted
  })
}

test "a hand edit costs the star, and one that's refused leaves the file untouched" with scenarios {
  on_a_machine(() => {
    quit(with_far_pad_won())
    edit_by_hand("pad A at 5 2", "pad A at 1 2")
    game = start()
    expect screen(game).contains("Level 15: Far Pad") and marks(screen(game)) == "{no_wins}·"
    quit(game)

    edit_by_hand("pad A at 1 2", "pad A at 3 2")
    before = read_file("game")
    expect refusal().contains("game: line 4: This level is refused. It can't be won in four rubs.")
    expect read_file("game") == before
  })
}

test "if the level that I was on is cut out, the one with its number opens, or else the last"
    with scenarios {
  (keys, cut, opened) = each(("n", 1, "Three"), ("nn", 2, "Two"))
  on_a_machine(() => {
    texts = [("One", 5), ("Two", 1), ("Three", 4)].map(
      ((title, column)) => level_text.write(samples.far_pad(title, column))
    )
    write_file("game", texts.join(""))
    game = start()
    _ = press(game, keys)
    quit(game)
    edit_by_hand(texts[cut], "")
    expect screen(start()).contains("Level 16: {opened}")
  })
}

const file_from_before_rubs = """
  open 15 7af4316b6f69e7b5 "Far Pad"
  won 15 in 2 7af4316b6f69e7b5 "Far Pad"

  level "Far Pad"
  row .....
  row .....
  row .....
  cloths silk
  frog A at 2 2 charge 0
  pad A at 5 2

  """

test "a file from before rubs could be set opens as it did, and is saved the same" with scenarios {
  on_a_machine(() => {
    write_file("game", file_from_before_rubs)
    game = start()
    shown = press(game, "np")
    expect shown.contains("Level 15: Far Pad") and shown.contains("Par 2   Rubs left: 3 of 3")
    expect marks(shown) == "{no_wins}★" and read_file("game") == file_from_before_rubs
  })
}

test "a file that can't be read isn't taken for a new game" with scenarios {
  on_a_machine(() => {
    write_file("folder/game", "open 3\n")
    expect refusal("folder").contains("folder: it isn't a file")
    scenarios.main_host().edit_disk(disk => disk.denied = ["folder/game"])
    expect refusal("folder/game").contains("denied")
  })
}

test "after a save fails play goes on, and the next change saves everything" with scenarios {
  on_a_machine(() => {
    game = start()
    set_disk_fault(each(:full, :error))
    won = press(game, "sdddd\r")
    expect won.contains("Saving to the file failed") and marks(won).starts_with("★")
    expect tip(won).ends_with("The next change will try again.")
    expect press(game, "e").contains("Saving to the file failed")
    _ = press(game, "\x1b")
    set_disk_fault(:ok)
    expect not press(game, "n").contains("failed")
    kill(game)
    shown = screen(start())
    expect shown.contains("Level 2:") and marks(shown).starts_with("★")
  })
}

test "a level that's pasted in while the game runs isn't written over" with scenarios {
  on_a_machine(() => {
    game = with_far_pad_won()
    edit_by_hand("pad A at 5 2\n", "pad A at 5 2\n{level_text.write(samples.far_pad("Gift", 1))}")
    pasted = read_file("game")
    shown = press(game, "n")
    expect shown.contains("it was edited while") and not shown.contains("…")
    quit(game)
    expect read_file("game") == pasted and press(start(), "n").contains("Level 16: Gift")
  })
}

test "after an edit the screen says that nothing more is saved, and the file stays in use"
    with scenarios {
  on_a_machine(() => {
    game = start()
    _ = press(game, "n")
    pasted = saved() + over_the_foil
    write_file("game", pasted)
    for keys in ["n", "r", "n", "e"] {
      expect tip(press(game, keys))
        == "Saving to the file failed: it was edited while the game was running. "
          + "Nothing more will be saved until you quit and start the game again."
    }

    expect refusal().contains("another game is using it")
    quit(game)
    expect saved() == pasted and not (game.stderr() + game.terminal_output()).contains("a restart")
  })
}

test "saving goes on once a file that was edited is deleted" with scenarios {
  on_a_machine(() => {
    game = with_level_pasted()
    expect press(game, build_far_pad).contains("it was edited")
    scenarios.main_host().run_function(() => io.remove("game"))
    expect not press(game, "n").contains("failed")
    expect saved() == "open 1\n\n{level_text.write(samples.far_pad())}"
    quit(game)
    expect printed(game) is none
  })
}

test "an edit that leaves just what the game has tried to save doesn't stop it saving"
    with scenarios {
  on_a_machine(() => {
    game = with_level_pasted()
    expect press(game, "p").contains("it was edited")
    write_file("game", "open 1\n")
    expect not press(game, "p").contains("failed") and saved() == "open 13\n"
  })
}

fn two_states() -> (Progress, Progress) {
  var earlier = Progress.new()
  earlier.add(samples.far_pad())
  var later = copy earlier
  later.record_win(later.level_index, 2)
  (earlier, later)
}

test "a power cut at any step of a save leaves the old game or the new"
    with Locks = LockHolder {}, Fs, Disk, FileInfo, FileControl = FakeDisk.new() {
  (earlier, later) = two_states()
  var file = open("game").0
  file.save(earlier)
  Disk.power_loss_after = each(0..12)
  var is_saved = true
  file.save(later) catch _ { is_saved = false }
  Disk.restart(each(0..10))
  (_, found) = open("game")
  expect found == later or (found == earlier and not is_saved)
}

test "whichever step of a save fails, the next save works"
    with Locks = LockHolder {}, Fs, Disk, FileInfo, FileControl = FakeDisk.new() {
  (earlier, later) = two_states()
  var file = open("game").0
  Fs.failing_changes = [each(0..12)]
  file.save(earlier) catch _ {}
  Fs.failing_changes = []
  file.save(later)
  expect progress_text.read(io.read("game")) == later
}

test "whichever sync of a save fails, a level counts as saved only if the file has it"
    with Locks = LockHolder {}, Fs, Disk, FileInfo, FileControl = FakeDisk.new() {
  earlier = two_states().0
  var file = open("game").0
  file.save(earlier)
  Fs.syncs_before_failure = each(0, 1)
  expect file.save(Progress.new()) fails Problem { .. }
  is_gone = progress_text.read(io.read("game")) != earlier
  if is_gone { expect file.unsaved(earlier).levels == earlier.own }
}
