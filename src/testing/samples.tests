// Drafts and levels of the player's own, for the tests.
import random
import ../board { Square, Surface }
import ../draft { Draft, Edit }
import ../inspection
import ../level { Level }
import ../levels
import ../turn { Cloth, Move }

// A test that takes one of these gets any built-in level.
pub type LevelIndex = Size where it < levels.all.size

// Counts from 1, as the player does.
pub fn square(column: Int, row: Int) -> Square { Square { column: column - 1, row: row - 1 } }

// A copy of the built-in level with this number, after some edits.
pub fn edited(number: Int, changes: [Edit]) -> Draft {
  var draft = Draft.of(levels.all[number - 1])
  for change in changes { draft.apply(change) }
  draft
}

// Level 1 with its pad moved along the frog's row. Columns 1 and 5 can be won, and so can 4, which
// is where it was.
pub fn far_pad(title: Str = "Far Pad", column: Int = 5, rubs: Int? = none) -> Level {
  inspection.inspect(edited(1, [
    :toggle_pad(0, square(4, 2)),
    :toggle_pad(0, square(column, 2)),
    :rename(title),
    :choose_rubs(rubs),
  ]))
}

// A table of any size with one to four frogs. Pads at random could seldom be reached, so most are
// put where a few moves leave the frogs.
pub fn random_draft(edit rng: random.Rng) -> Draft {
  var draft = edited(1, [:toggle_frog(0, square(2, 2)), :toggle_pad(0, square(4, 2))])
  draft.apply(:resize(3 + rng.below(5), 3 + rng.below(3)))
  draft.apply(:choose_cloths(List.filled_by(3, _ => Cloth.all[rng.below(6)])))
  var squares = draft.board.squares()
  for _ in 0..rng.below(squares.size) {
    draft.apply(:lay(squares[rng.below(squares.size)], Surface.all[rng.below(4)]))
  }

  rng.shuffle(edit squares)
  for letter in 0..1 + rng.below(4) {
    draft.apply(:toggle_frog(letter, squares[letter]))
    draft.apply(:add_charge(squares[letter], rng.below(7) - 3))
  }

  var frogs = draft.frogs.filter_map(frog => frog)
  for _ in 0..rng.below(16) {
    move = Move {
      cloth: draft.cloths[rng.below(draft.cloths.size)],
      square: squares[rng.below(squares.size)],
    }

    played = turn.play(draft.board, frogs, move) catch _ { continue }
    frogs = copy played.end().frogs
  }

  for letter, frog in frogs {
    pad = if rng.below(8) == 0 { squares[rng.below(squares.size)] } else { frog.square }
    draft.apply(:toggle_pad(letter, pad))
    if rng.below(8) > 0 { draft.apply(:lay(pad, :wood)) }
  }

  draft
}

pub fn random_level(edit rng: random.Rng) -> Level {
  loop {
    var draft = random_draft(edit rng)
    if rng.below(2) == 0 { draft.apply(:choose_rubs(1 + rng.below(6))) }
    return inspection.inspect(draft) catch _ { continue }
  }
}

// The level in README.md.
pub const over_the_foil = """
  level "Over the Foil"
  row ......
  row .===./
  row ......
  row #.....
  cloths wool silk
  frog A at 2 1 charge +1
  pad A at 2 3
  frog B at 4 2 charge -2
  pad B at 4 4

  """

// Players have files like this, so it has to go on opening.
pub const sample_text = """
  open 15 7af4316b6f69e7b5 "Far Pad"
  won 3 in 2
  won 15 in 2 7af4316b6f69e7b5 "Far Pad"

  level "Far Pad"
  row .....
  row .....
  row .....
  cloths silk
  frog A at 2 2 charge 0
  pad A at 5 2

  """
