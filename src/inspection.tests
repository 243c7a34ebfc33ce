import random
import ./draft { Edit }
import ./levels
import ./turn { Move }
import ./testing/samples { edited, square }

fn verdict(number: Int, changes: [Edit]) -> Text {
  draft = edited(number, changes)
  kept = inspect(draft) catch fault { return fault.reason() }
  "Par {kept.par} of {kept.rubs}"
}

test "a copy of each built-in level passes, with the same par and one more rub" {
  index = each(0..levels.all.size)
  par = levels.all[index].par
  expect verdict(index + 1, []) == "Par {par} of {par + 1}"
}

test "a level has to take from one to four rubs" {
  expect verdict(1, [:toggle_pad(0, square(2, 2))]) == "It's already won."
  expect verdict(1, [:toggle_pad(0, square(3, 2))]) == "It can't be won in four rubs."
  wide: List<Edit> = [:resize(7, 5), :choose_cloths([:cotton])]
  expect verdict(1, wide + [:toggle_pad(0, square(7, 2))]) == "It can't be won in four rubs."
  expect verdict(1, wide + [:toggle_pad(0, square(6, 2))]) == "Par 4 of 5"
}

test "a level allows just the rubs that are set, which can't be fewer than its par" {
  (index, rubs) = (each(0..levels.all.size), each(1..=6))
  par = levels.all[index].par
  refusal = "It takes {par} rubs to win, which is more than it allows."
  expect verdict(index + 1, [:choose_rubs(rubs)])
    == if rubs >= par { "Par {par} of {rubs}" } else { refusal }
}

test "six rubs don't let in a level that takes five" {
  five_away: List<Edit> = [:resize(7, 5), :choose_cloths([:cotton]), :toggle_pad(0, square(6, 3))]
  expect verdict(1, five_away + [:choose_rubs(6)]) == "It can't be won in four rubs."
}

test "the frogs go from A up, and pair up with the pads" {
  expect verdict(1, [:toggle_frog(0, square(2, 2))]) == "There's no frog."
  expect verdict(1, [:toggle_frog(3, square(5, 3)), :toggle_pad(3, square(1, 1))])
    == "A letter is skipped: there's no frog B or C."
  expect verdict(3, [:toggle_frog(0, square(4, 3))]) == "A letter is skipped: there's no frog A."
  expect verdict(1, [:toggle_frog(1, square(5, 3))]) == "There's no pad for B."
  expect verdict(1, [:toggle_pad(2, square(5, 3))]) == "There's no frog for C's pad."
}

test "each pad has a wooden square of its own" {
  expect verdict(1, [:lay(square(4, 2), each(:foil, :glass, :tray))])
    == "Pads go on wood, so move A's pad."
  expect verdict(11, [:toggle_pad(2, square(5, 3))])
    == "Each pad needs its own square, but A's pad and C's pad share."
}

test "frogs can't start out touching, unless glass is between them" {
  touch = "start out touching, side by side or through metal."
  expect verdict(6, [:toggle_frog(0, square(2, 2))]) == "A and B {touch}"
  expect verdict(14, [:toggle_frog(0, square(5, 3))]) == "A, C and D {touch}"

  beside: List<Edit> = [:toggle_frog(0, square(5, 1)), :lay(square(5, 1), :glass)]
  expect not verdict(5, beside).contains("touching")
}

test "only a frog with no charge can start out grounded" {
  grounded = "A would start out both charged and grounded."
  expect verdict(7, [:toggle_frog(0, square(6, 2))]) == grounded
  expect verdict(7, [:lay(square(5, 2), :foil)]) == grounded
  on_tray: List<Edit> = [:toggle_frog(0, square(6, 2)), :toggle_pad(0, square(4, 2))]
  expect verdict(7, on_tray + [:add_charge(square(6, 2), -2)]) == "Par 1 of 2"
}

// Tries every move in every position, a rub at a time, with none of the solver's shortcuts.
fn fewest_rubs(draft: Draft) -> Int? {
  pads = draft.pads.filter_map(pad => pad)
  var positions = Set.of([draft.frogs.filter_map(frog => frog)])
  for rubs in 0..=4 {
    if positions.any(frogs => frogs.map(frog => frog.square) == pads) { return rubs }
    if rubs == 4 { break }
    for frogs in replace(edit positions, Set()) {
      for place in draft.board.squares() {
        for cloth in draft.cloths {
          played = turn.play(draft.board, frogs, Move { cloth, square: place }) catch _ { continue }
          positions.add(played.end().frogs)
        }
      }
    }
  }

  none
}

test "on any table, the par is what trying every move finds" (seed: u64) {
  set_time_limit(120s)
  var rng = random.new(seed)
  draft = samples.random_draft(edit rng)
  kept = inspect(draft) catch fault {
    if fault == :too_hard { expect fewest_rubs(draft) is none }
    if fault == :already_won { expect fewest_rubs(draft) == 0 }
    return
  }

  expect fewest_rubs(draft) == kept.par and kept.rubs == kept.par + 1
  expect Draft.of(kept) == draft

  // No charge is waiting to flow.
  for letter in 0..kept.frogs.size {
    var start = Scene { frogs: kept.frogs, rod: Piece { square: square(0, 0), charge: 0 } }
    expect start.settle(kept.board, letter) is :nothing | :grounded(0)
    expect start.frogs == kept.frogs
  }
}
