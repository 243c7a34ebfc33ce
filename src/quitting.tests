// What q asks before it ends the game, and what's printed of a game that ends unsaved. The first
// tests have only a screen, and the rest have a file too.
import random
import server/scenarios { read_file, set_disk_fault, write_file }
import ./app { App }
import ./level_text
import ./progress { Progress, Unsaved, built_in_count }
import ./progress_text
import ./question_view { wording }
import ./testing/machine {
  on_a_machine, press, printed, quit, rename, saved, screen, start, with_level_pasted,
}
import ./testing/player { Player, build_far_pad, build_far_pad_with, escape, go_to }
import ./testing/samples { far_pad }
import ./testing/sight { prose }

test "Esc and q ask only if edits would be lost" {
  var player = Player {}
  before = player.tap("")
  _ = player.tap("e" + each("", "w", "gu", "gw", go_to(3, 3)))
  if each(true, false) {
    expect player.tap(escape) == before
  } else {
    _ = player.tap("q")
    expect player.session.has_quit()
  }
}

test "only y gives up the edits, and another key does nothing else" {
  var player = Player {}
  before = player.tap("eg")
  asking = each(escape, "q")
  expect player.tap(asking).contains("lose your edits?")
  expect player.tap(each("n", "\r", "q", "u", "t", escape, "\x1b[E")) == before
  expect not player.session.has_quit()
  after = player.tap("{asking}y")
  expect if asking == "q" { player.session.has_quit() } else { after.contains("Level 1:") }
}

test "q asks first in a window that's too small, too" {
  var player = Player {}
  _ = player.tap(each("eg", "enHalf a tit"))
  player.session.resize((60, 10))
  expect player.tap("q").contains("lose your edits?")
  expect player.tap("n").contains("80 by 24") and not player.session.has_quit()
  _ = player.tap("q")
  player.session.resize(each((60, 10), (80, 24)))
  expect player.tap("").contains("lose your edits?")
  _ = player.tap("y")
  expect player.session.has_quit()
}

test "in a window that's too small for the question, no key answers it" {
  var player = Player {}
  _ = player.tap("ef")
  player.session.resize((30, 1))
  expect player.tap("q{each("y", " ")}").contains("Enlarge the window")
  expect not player.session.has_quit()
  player.session.resize((30, 3))
  expect player.tap("").contains("Quit and lose your edits?")
  _ = player.tap("y")
  expect player.session.has_quit()
}

test "the page of rules doesn't hide the question about quitting" {
  var player = Player {}
  before = player.tap("ef")
  _ = player.tap("?")
  player.session.resize((60, 20))
  _ = player.tap("q")
  player.session.resize((80, 24))
  expect player.tap("").contains("Quit and lose your edits?")
  if each(true, false) {
    expect player.tap(" ") == before and player.tile(1, 1).surface == :foil
    expect not player.session.has_quit()
  } else {
    _ = player.tap("y")
    expect player.session.has_quit()
  }
}

test "the frogs hop on behind the question, and its answer doesn't skip that" {
  var player = Player { app: App.new(3), unsaved: Unsaved { has_wins: true } }
  _ = player.tap("ssd\r")
  player.session.resize((60, 20))
  _ = player.tap("q")
  player.session.resize((80, 24))
  _ = player.tap("")
  hopped = player.wait_for_hop()
  expect hopped.contains("Quit and lose unsaved wins?") and hopped.contains("(A+2)")
  expect player.tap(" ").contains("Hop, hop")
}

test "the question about quitting names all that would be lost, in full" {
  (keys, levels, has_wins, lost) = each(
    ("", 1, true, "unsaved levels and wins"),
    ("e", 0, true, "unsaved wins"),
    ("eg", 0, false, "your edits"),
    ("eg", 1, false, "your edits and unsaved levels"),
    ("eg", 1, true, "your edits and unsaved levels and wins"),
  )
  var player = Player { unsaved: Unsaved { levels: List.filled(levels, far_pad()), has_wins } }
  before = player.tap(keys)
  asked = prose(player.tap("q"))
  expect asked.contains("Quit and lose {lost}? Press y if so, or any other key to stay.")
  expect player.tap(each("q", "\r", "n", "Y")) == before and not player.session.has_quit()
  _ = player.tap("qy")
  expect player.session.has_quit()
}

// Each of these leads to another screen or a question, or answers one.
const steps: [Str; 12] = ["e", "f", "?", "q", "q", "x", "n", "\r", "\x1b", " ", "a", "h\r"]

const windows: [(Int, Int); 4] = [(80, 24), (80, 24), (79, 24), (60, 20)]

test "a key answers a question only if all of it is on the screen" (seed: u64, has_wins: Bool) {
  var rng = random.new(seed), player = Player { unsaved: Unsaved { has_wins } }
  _ = player.tap("e\r")
  for _ in 0..40 {
    match rng.below(6) {
      0 => player.session.resize((rng.below(40), rng.below(8)))
      1 | 2 => player.session.resize(windows[rng.below(windows.size)])
      else => {}
    }

    shown = player.tap("").words().list().join("")
    if player.app.prompt is some(:question(asked)) {
      var trying = copy player
      _ = trying.tap(["y", "r", " "][rng.below(3)])
      if trying.app.prompt is not some(:question(_)) {
        expect shown.contains(wording(asked).words().list().join(""))
      }
    }

    _ = player.tap(steps[rng.below(steps.size)])
    if player.session.has_quit() { return }
  }
}

test "quitting tries a failed save once more, and says if that fails" with scenarios {
  is_mended = each(true, false)
  on_a_machine(() => {
    game = start()
    set_disk_fault(:full)
    _ = press(game, "n")
    if is_mended { set_disk_fault(:ok) }
    quit(game)
    expect (game.stderr() + game.terminal_output()).contains("not saved") != is_mended
    expect read_file("game") == if is_mended { "open 2\n" } else { none }
  })
}

fn far_pad_text(rubs: Int? = none) -> Text { level_text.write(far_pad(rubs: rubs)) }

test "q asks before it loses a level and a star, and the level is printed to be pasted back"
    with scenarios {
  on_a_machine(() => {
    game = with_level_pasted()
    pasted = saved()
    _ = press(game, "sdddd\r")
    before = press(game, build_far_pad_with("RR"))
    expect press(game, "q").contains("Quit and lose unsaved levels and wins?")
    expect press(game, " ") == before and before.contains("Level 15: Far Pad")
    game.type_text("qy")
    expect game.wait_for_exit(5s) == 0 and saved() == pasted
    expect printed(game) == "\n{far_pad_text(rubs: 5)}"

    write_file("game", pasted + (printed(game) else ""))
    next = start()
    expect press(next, "ppp").contains("Level 15: Over the Foil")
    shown = press(next, "n")
    expect shown.contains("Level 16: Far Pad") and shown.contains("Par 2   Rubs left: 5 of 5")
  })
}

test "q doesn't ask if only my place is unsaved" with scenarios {
  on_a_machine(() => {
    game = with_level_pasted()
    quit(game)
    expect printed(game) == ""
  })
}

test "q asks before it loses a win" with scenarios {
  on_a_machine(() => {
    game = with_level_pasted()
    _ = press(game, "sdddd\r")
    expect press(game, "q").contains("Quit and lose unsaved wins?")
    game.type_text("y")
    expect game.wait_for_exit(5s) == 0 and printed(game) == ""
  })
}

test "Ctrl-C doesn't ask, but prints the level that wasn't saved" with scenarios {
  on_a_machine(() => {
    game = with_level_pasted()
    _ = press(game, build_far_pad)
    game.type_text("\x03")
    expect game.wait_for_exit(5s) == 130 and printed(game) == "\n{far_pad_text()}"
  })
}

test "SIGTERM prints the level that wasn't saved, and leaves the file alone" with scenarios {
  on_a_machine(() => {
    game = with_level_pasted()
    pasted = saved()
    _ = press(game, build_far_pad)
    game.signal(:term)
    expect game.wait_for_exit(10s) == 128 + 15
    expect printed(game) == "\n{far_pad_text()}" and saved() == pasted
  })
}

test "q doesn't ask about a saved level that I wrote over during the game" with scenarios {
  on_a_machine(() => {
    game = start()
    _ = press(game, build_far_pad)
    write_file("game", "open 1\n")
    _ = press(game, "n")
    quit(game)
    expect printed(game) == "" and saved() == "open 1\n"
  })
}

test "q asks in any window while the folder is away, and saves once it's back" with scenarios {
  on_a_machine(() => {
    write_file("mine/note", "")
    game = start("mine/game")
    _ = press(game, "n")
    rename("mine", "away")
    _ = press(game, "p{build_far_pad}")
    for (columns, rows) in [(80, 24), (60, 20)] {
      game.resize(columns, rows)
      expect press(game, "q").contains("Quit and lose unsaved levels?")
      _ = press(game, " ")
    }

    rename("away", "mine")
    quit(game)
    expect printed(game) is none and screen(start("mine/game")).contains("Level 15: Far Pad")
  })
}

type Step = next | previous | win | keep(is_renamed: Bool, replaces: Bool) | delete | break_or_mend
type Trouble = edited_file | missing_folder | full_disk
type Place = playing | workshop | small_window

// There are only two titles, so that levels are often alike.
fn keys_for(step: Step, progress: Progress) -> Text {
  match step {
    :next => "n"
    :previous => "p"
    :win => "r" + "h\r".repeat(progress.current().par)
    :keep(is_renamed, replaces) => {
      answer = if not progress.is_on_own_level() { "" } else if replaces { "r" } else { "a" }
      "en{if is_renamed { "Other" } else { "First Hop" }}\r\r{answer}"
    }
    :delete => "xy"
    :break_or_mend => ""
  }
}

fn set_trouble(trouble: Trouble, is_on: Bool) {
  match trouble {
    :edited_file => {
      text = read_file("mine/game") else panic("the game was saved")
      write_file("mine/game", if is_on { text + "\n" } else { text[..text.size - 1] })
    }
    :missing_folder => if is_on { rename("mine", "away") } else { rename("away", "mine") }
    :full_disk => set_disk_fault(if is_on { :full } else { :ok }, optional: true)
  }
}

// Each level with its best win, from the fewest rubs up. No win counts as 99 rubs.
fn records(progress: Progress) -> List<(Size, Text)> {
  List
    .filled_by(progress.level_count(), index => {
      is_built_in = index < built_in_count
      (progress.bests[index] else 99, "{is_built_in}{level_text.write(progress.level(index))}")
    })
    .sorted()
}

// Says whether each level that I had is there, with a win that's as good, and none does for two.
fn is_all_in(had: Progress, found: Progress) -> Bool {
  var left = records(found)
  for (rubs, level) in records(had) {
    at = left.find_where(record => record.1 == level) else return false
    if left.remove(at).0 > rubs { return false }
  }

  true
}

test "q asks just when a level or a win isn't in the file, and then prints just those levels" (
  earlier: [Step; 3],
  later: [Step; 5],
  trouble: Trouble,
  place: Place,
) with scenarios {
  on_a_machine(() => {
    write_file("mine/game", "open 1\n")
    game = start("mine/game")

    // This one gets the same keys, to show what the game holds.
    var player = Player {}, is_troubled = false
    for step in earlier[..] + [:break_or_mend] + later[..] {
      if step == :break_or_mend {
        is_troubled = not is_troubled
        set_trouble(trouble, is_troubled)
      }

      keys = keys_for(step, player.app.progress)
      _ = (press(game, keys), player.press(keys))
    }

    if place == :workshop { _ = press(game, "e") }
    if place == :small_window { game.resize(60, 20) }
    _ = press(game, "q")
    has_asked = game.exit_code() is none
    if has_asked { game.type_text("y") }
    expect game.wait_for_exit(5s) == 0

    had = copy player.app.progress
    text = read_file("mine/game") else read_file("away/game") else panic("the file is somewhere")
    found = progress_text.read(text)
    expect has_asked != is_all_in(had, found)

    pasted = progress_text.read(text + (printed(game) else ""))
    for level in had.own + pasted.own {
      copies = [had, found, pasted].map(each => each.own.count(other => other == level))
      expect copies[2] == max(copies[0], copies[1])
    }
  })
}
