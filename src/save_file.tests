// Runs the real main on a simulated machine, to see what's left in the file.
import system { FakeDisk }
import server/scenarios { HostProcess, read_file, set_disk_fault, write_file }
import ./level_text
import ./progress { built_in_count }
import ./testing/machine {
  edit_by_hand, kill, on_a_machine, press, quit, refusal, rename, saved, screen, start,
  with_far_pad_won,
}
import ./testing/player { Player, build_far_pad, build_far_pad_with, go_to, widen }
import ./testing/samples { over_the_foil }
import ./testing/sight { marks, no_wins, tip }

test "a level, its star and my place outlast a kill" with scenarios {
  on_a_machine(() => {
    kill(with_far_pad_won())
    shown = screen(start())
    expect shown.contains("Level 15: Far Pad") and shown.contains("Rubs left: 3 of 3")
    expect marks(shown) == "{no_wins}★"
  })
}

test "stars follow their puzzles through replacing and deleting, and a restart" with scenarios {
  on_a_machine(() => {
    game = with_far_pad_won()
    expect press(game, "n{widen}{go_to(6, 2)}anLong\r\r").contains("Level 16: Long")
    for _ in 0..4 { _ = press(game, "h\r") }
    expect marks(press(game, "penNear\r\rr")) == "{no_wins}★★"
    replaced = press(game, "e{go_to(1, 2)}a\rr")
    expect replaced.contains("Par 2") and marks(replaced) == "{no_wins}·★"
    deleted = press(game, "xy")
    expect deleted.contains("Level 15: Long") and marks(deleted) == "{no_wins}★"
    quit(game)
    expect screen(start()) == deleted
  })
}

test "a hand edit costs the star, and one that's refused leaves the file untouched" with scenarios {
  on_a_machine(() => {
    quit(with_far_pad_won())
    edit_by_hand("pad A at 5 2", "pad A at 1 2")
    game = start()
    expect screen(game).contains("Level 15: Far Pad") and marks(screen(game)) == "{no_wins}·"
    quit(game)

    edit_by_hand("pad A at 1 2", "pad A at 3 2")
    before = read_file("game")
    expect refusal().contains("game: line 4: This level is refused. It can't be won in four rubs.")
    expect read_file("game") == before
  })
}

const file_from_before_rubs = """
  open 15 7af4316b6f69e7b5 "Far Pad"
  won 15 in 2 7af4316b6f69e7b5 "Far Pad"

  level "Far Pad"
  row .....
  row .....
  row .....
  cloths silk
  frog A at 2 2 charge 0
  pad A at 5 2

  """

test "a file from before rubs could be set opens as it did, and is saved the same" with scenarios {
  on_a_machine(() => {
    write_file("game", file_from_before_rubs)
    game = start()
    shown = press(game, "np")
    expect shown.contains("Level 15: Far Pad") and shown.contains("Par 2   Rubs left: 3 of 3")
    expect marks(shown) == "{no_wins}★" and read_file("game") == file_from_before_rubs
  })
}

test "a file that can't be read isn't taken for a new game" with scenarios {
  on_a_machine(() => {
    write_file("folder/game", "open 3\n")
    expect refusal("folder").contains("folder: it isn't a file")
    scenarios.main_host().edit_disk(disk => disk.denied = ["folder/game"])
    expect refusal("folder/game").contains("denied")
  })
}

test "after a save fails play goes on, and the next change saves everything" with scenarios {
  on_a_machine(() => {
    game = start()
    set_disk_fault(each(:full, :error))
    won = press(game, "sdddd\r")
    expect won.contains("Saving to the file failed") and marks(won).starts_with("★")
    expect tip(won).ends_with("The next change will try again.")
    expect press(game, "e").contains("Saving to the file failed")
    _ = press(game, "\x1b")
    set_disk_fault(:ok)
    expect not press(game, "n").contains("failed")
    kill(game)
    shown = screen(start())
    expect shown.contains("Level 2:") and marks(shown).starts_with("★")
  })
}

test "quitting tries a failed save once more, and says if that fails" with scenarios {
  is_mended = each(true, false)
  on_a_machine(() => {
    game = start()
    set_disk_fault(:full)
    _ = press(game, "n")
    if is_mended { set_disk_fault(:ok) }
    quit(game)
    expect (game.stderr() + game.terminal_output()).contains("not saved") != is_mended
    expect read_file("game") == if is_mended { "open 2\n" } else { none }
  })
}

test "a level that's pasted in while the game runs isn't written over" with scenarios {
  on_a_machine(() => {
    game = with_far_pad_won()
    edit_by_hand("pad A at 5 2\n", "pad A at 5 2\n{level_text.write(samples.far_pad("Gift", 1))}")
    pasted = read_file("game")
    shown = press(game, "n")
    expect shown.contains("it was edited while") and not shown.contains("…")
    quit(game)
    expect read_file("game") == pasted and press(start(), "n").contains("Level 16: Gift")
  })
}

test "after an edit the screen says that nothing more is saved, and the file stays in use"
    with scenarios {
  on_a_machine(() => {
    game = start()
    _ = press(game, "n")
    pasted = saved() + over_the_foil
    write_file("game", pasted)
    for keys in ["n", "r", "n", "e"] {
      expect tip(press(game, keys))
        == "Saving to the file failed: it was edited while the game was running. "
          + "Nothing more will be saved until you quit and start the game again."
    }

    expect refusal().contains("another game is using it")
    quit(game)
    expect saved() == pasted and not (game.stderr() + game.terminal_output()).contains("a restart")
  })
}

// Returns what the game printed after its line about not saving, or none if it had no such line.
fn printed(game: HostProcess) -> Text? {
  output = game.terminal_output().replace("\r\n", "\n")
  message = try output.cut_text("not saved: ").1
  try message.cut('\n').1
}

fn far_pad_text(rubs: Int? = none) -> Text { level_text.write(samples.far_pad(rubs: rubs)) }

// Leaves the game on level 1, after a paste that stops it from saving.
fn with_level_pasted() -> HostProcess {
  game = start()
  _ = press(game, "n")
  write_file("game", saved() + over_the_foil)
  _ = press(game, "p")
  game
}

test "q asks before it loses a level and a star, and the level is printed to be pasted back"
    with scenarios {
  on_a_machine(() => {
    game = with_level_pasted()
    pasted = saved()
    _ = press(game, "sdddd\r")
    before = press(game, build_far_pad_with("RR"))
    expect press(game, "q").contains("Quit and lose unsaved levels and wins?")
    expect press(game, " ") == before and before.contains("Level 15: Far Pad")
    game.type_text("qy")
    expect game.wait_for_exit(5s) == 0 and saved() == pasted
    expect printed(game) == "\n{far_pad_text(rubs: 5)}"

    write_file("game", pasted + (printed(game) else ""))
    next = start()
    expect press(next, "ppp").contains("Level 15: Over the Foil")
    shown = press(next, "n")
    expect shown.contains("Level 16: Far Pad") and shown.contains("Par 2   Rubs left: 5 of 5")
  })
}

test "q doesn't ask if only my place is unsaved" with scenarios {
  on_a_machine(() => {
    game = with_level_pasted()
    quit(game)
    expect printed(game) == ""
  })
}

test "q asks before it loses a win" with scenarios {
  on_a_machine(() => {
    game = with_level_pasted()
    _ = press(game, "sdddd\r")
    expect press(game, "q").contains("Quit and lose unsaved wins?")
    game.type_text("y")
    expect game.wait_for_exit(5s) == 0 and printed(game) == ""
  })
}

test "Ctrl-C doesn't ask, but prints the level that wasn't saved" with scenarios {
  on_a_machine(() => {
    game = with_level_pasted()
    _ = press(game, build_far_pad)
    game.type_text("\x03")
    expect game.wait_for_exit(5s) == 130 and printed(game) == "\n{far_pad_text()}"
  })
}

test "q asks in any window while the folder is away, and saves once it's back" with scenarios {
  on_a_machine(() => {
    write_file("mine/note", "")
    game = start("mine/game")
    _ = press(game, "n")
    rename("mine", "away")
    _ = press(game, "p{build_far_pad}")
    for (columns, rows) in [(80, 24), (60, 20)] {
      game.resize(columns, rows)
      expect press(game, "q").contains("Quit and lose unsaved levels?")
      _ = press(game, " ")
    }

    rename("away", "mine")
    quit(game)
    expect printed(game) is none and screen(start("mine/game")).contains("Level 15: Far Pad")
  })
}

type Step = next | previous | win | keep(is_renamed: Bool, replaces: Bool) | delete | break_or_mend
type Trouble = edited_file | missing_folder | full_disk
type Place = playing | workshop | small_window

// There are only two titles, so that levels are often alike.
fn keys_for(step: Step, progress: Progress) -> Text {
  match step {
    :next => "n"
    :previous => "p"
    :win => "r" + "h\r".repeat(progress.current().par)
    :keep(is_renamed, replaces) => {
      answer = if not progress.is_on_own_level() { "" } else if replaces { "r" } else { "a" }
      "en{if is_renamed { "Other" } else { "First Hop" }}\r\r{answer}"
    }
    :delete => "xy"
    :break_or_mend => ""
  }
}

fn set_trouble(trouble: Trouble, is_on: Bool) {
  match trouble {
    :edited_file => {
      text = read_file("mine/game") else panic("the game was saved")
      write_file("mine/game", if is_on { text + "\n" } else { text[..text.size - 1] })
    }
    :missing_folder => if is_on { rename("mine", "away") } else { rename("away", "mine") }
    :full_disk => set_disk_fault(if is_on { :full } else { :ok }, optional: true)
  }
}

// Each level with its best win, from the fewest rubs up. No win counts as 99 rubs.
fn records(progress: Progress) -> List<(Size, Text)> {
  List
    .filled_by(progress.level_count(), index => {
      is_built_in = index < built_in_count
      (progress.bests[index] else 99, "{is_built_in}{level_text.write(progress.level(index))}")
    })
    .sorted()
}

// Says whether each level that I had is there, with a win that's as good, and none does for two.
fn is_all_in(had: Progress, found: Progress) -> Bool {
  var left = records(found)
  for (rubs, level) in records(had) {
    at = left.find_where(record => record.1 == level) else return false
    if left.remove(at).0 > rubs { return false }
  }

  true
}

test "q asks just when a level or a win isn't in the file, and then prints just those levels" (
  earlier: [Step; 3],
  later: [Step; 5],
  trouble: Trouble,
  place: Place,
) with scenarios {
  on_a_machine(() => {
    write_file("mine/game", "open 1\n")
    game = start("mine/game")

    // This one gets the same keys, to show what the game holds.
    var player = Player {}, is_troubled = false
    for step in earlier[..] + [:break_or_mend] + later[..] {
      if step == :break_or_mend {
        is_troubled = not is_troubled
        set_trouble(trouble, is_troubled)
      }

      keys = keys_for(step, player.app.progress)
      _ = (press(game, keys), player.press(keys))
    }

    if place == :workshop { _ = press(game, "e") }
    if place == :small_window { game.resize(60, 20) }
    _ = press(game, "q")
    has_asked = game.exit_code() is none
    if has_asked { game.type_text("y") }
    expect game.wait_for_exit(5s) == 0

    had = copy player.app.progress
    text = read_file("mine/game") else read_file("away/game") else panic("the file is somewhere")
    found = progress_text.read(text)
    expect has_asked != is_all_in(had, found)

    pasted = progress_text.read(text + (printed(game) else ""))
    for level in had.own + pasted.own {
      copies = [had, found, pasted].map(each => each.own.count(other => other == level))
      expect copies[2] == max(copies[0], copies[1])
    }
  })
}

fn two_states() -> (Progress, Progress) {
  var earlier = Progress.new()
  earlier.add(samples.far_pad())
  var later = copy earlier
  later.record_win(2)
  (earlier, later)
}

test "a power cut at any step of a save leaves the old game or the new"
    with Locks = LockHolder {}, Fs, Disk, FileInfo, FileControl = FakeDisk.new() {
  (earlier, later) = two_states()
  var file = open("game").0
  file.save(earlier)
  Disk.power_loss_after = each(0..12)
  var is_saved = true
  file.save(later) catch _ { is_saved = false }
  Disk.restart(each(0..10))
  (_, found) = open("game")
  expect found == later or (found == earlier and not is_saved)
}

test "whichever step of a save fails, the next save works"
    with Locks = LockHolder {}, Fs, Disk, FileInfo, FileControl = FakeDisk.new() {
  (earlier, later) = two_states()
  var file = open("game").0
  Fs.failing_changes = [each(0..12)]
  file.save(earlier) catch _ {}
  Fs.failing_changes = []
  file.save(later)
  expect progress_text.read(io.read("game")) == later
}

test "whichever sync of a save fails, a level counts as saved only if the file has it"
    with Locks = LockHolder {}, Fs, Disk, FileInfo, FileControl = FakeDisk.new() {
  earlier = two_states().0
  var file = open("game").0
  file.save(earlier)
  Fs.syncs_before_failure = each(0, 1)
  expect file.save(Progress.new()) fails Problem { .. }
  is_gone = progress_text.read(io.read("game")) != earlier
  if is_gone { expect file.unsaved(earlier).levels == earlier.own }
}
