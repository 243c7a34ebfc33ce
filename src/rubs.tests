// A number of rubs that I set for a level, in the workshop or the file, from one run to the next.
import server/scenarios { HostProcess, read_file, write_file }
import ./testing/machine { kill, on_a_machine, press, quit, refusal, saved, screen, start }
import ./testing/player { build_far_pad_with }
import ./testing/samples { over_the_foil }
import ./testing/sight { marks, no_wins }

// Far Pad with wool and silk and six rubs, won in four.
fn with_slow_win() -> HostProcess {
  game = start()
  expect press(game, build_far_pad_with("2R")).contains("Par 2   Rubs left: 6 of 6")
  for keys in ["sddd\r", "\r", "\t\r"] { _ = press(game, keys) }
  won = press(game, "aaa\r")
  expect won.contains("Home in 4 rubs") and marks(won) == "{no_wins}✓"
  game
}

test "a level's six rubs and its tick outlast a kill" with scenarios {
  on_a_machine(() => {
    kill(with_slow_win())
    shown = screen(start())
    expect shown.contains("Level 15: Far Pad") and shown.contains("Rubs left: 6 of 6")
    expect marks(shown) == "{no_wins}✓" and saved().lines().has("rubs 6")
  })
}

test "a level that's given fewer rubs than its tick took keeps it, and opens again" with scenarios {
  (keys, rubs) = each(("r", 3), ("rrr", 2))
  on_a_machine(() => {
    game = with_slow_win()
    replaced = press(game, "e{keys}\rr")
    expect replaced.contains("Rubs left: {rubs} of {rubs}") and marks(replaced) == "{no_wins}✓"
    quit(game)
    expect screen(start()) == replaced
  })
}

test "a copy of a strict built-in level is automatic, and has no line of rubs" with scenarios {
  on_a_machine(() => {
    game = start()
    expect press(game, "nne").contains("Rubs: automatic")
    kept = press(game, "\r")
    expect kept.contains("Level 15:") and kept.contains("Rubs left: 3 of 3")
    expect not saved().contains("rubs")
    original = press(game, "nnn")
    expect original.contains("Level 3:") and original.contains("Par 2   Rubs left: 2 of 2")
  })
}

test "making a level automatic again takes its line of rubs out of the file" with scenarios {
  on_a_machine(() => {
    game = start()
    _ = press(game, build_far_pad_with("RR"))
    expect saved().lines().has("rubs 5")
    expect press(game, "err").contains("Rubs: automatic")
    expect press(game, "\rr").contains("Rubs left: 3 of 3") and not saved().contains("rubs")
  })
}

test "a level that's pasted with a number of rubs gives that many" with scenarios {
  on_a_machine(() => {
    write_file("game", "{over_the_foil}rubs 6\n")
    shown = screen(start())
    expect shown.contains("Level 15: Over the Foil") and shown.contains("Par 4   Rubs left: 6 of 6")
  })
}

test "a wrong line of rubs is given with its reason, and the file is untouched" with scenarios {
  (lines, said) = each(
    ("rubs 0", "line 11: A level allows 1 to 6 rubs."),
    ("rubs 7", "line 11: A level allows 1 to 6 rubs."),
    ("rubs six", "line 11: The rubs are one whole number from 1 to 6"),
    ("rubs", "line 11: The rubs are one whole number from 1 to 6"),
    ("rubs 6\nrubs 6", "line 12: This level already has its rubs."),
    ("rubs 3", "line 1: This level is refused. It takes 4 rubs to win"),
  )
  on_a_machine(() => {
    write_file("game", "{over_the_foil}{lines}\n")
    expect refusal().contains(said) and read_file("game") == "{over_the_foil}{lines}\n"
  })
}
