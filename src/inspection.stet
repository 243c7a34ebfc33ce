// Decides whether a draft makes a level. The workshop and the file both go through here.
import ./board { Board, Square }
import ./draft { Draft }
import ./level { Level, letters }
import ./scene { Piece, Scene }
import ./solver

const longest_par = 4

// Each list has the letters of the frogs at fault.
pub type Fault =
  | no_frog
  | skipped(List<Int>)
  | no_pad(List<Int>)
  | stray_pad(List<Int>)
  | pad_off_wood(List<Int>)
  | shared_pad(List<Int>)
  | touching(List<Int>)
  | grounded(List<Int>)
  | already_won
  | too_hard
  | too_few_rubs(par: Int)

pub fn Fault.reason(self) -> Text {
  match self {
    :no_frog => "There's no frog."
    :skipped(frogs) => "A letter is skipped: there's no frog {names(frogs, "or")}."
    :no_pad(frogs) => "There's no pad for {names(frogs)}."
    :stray_pad(frogs) => "There's no frog for {pads_of(frogs)}."
    :pad_off_wood(frogs) => "Pads go on wood, so move {pads_of(frogs)}."
    :shared_pad(frogs) => "Each pad needs its own square, but {pads_of(frogs)} share."
    :touching(frogs) => "{names(frogs)} start out touching, side by side or through metal."
    :grounded(frogs) => "{names(frogs)} would start out both charged and grounded."
    :already_won => "It's already won."
    :too_hard => "It can't be won in four rubs."
    :too_few_rubs(par) => "It takes {par} rubs to win, which is more than it allows."
  }
}

fn names(frogs: [Int], conjunction: Str = "and") -> Text {
  listed(frogs.map(frog => "{letters[frog]}"), conjunction)
}

fn pads_of(frogs: [Int]) -> Text { listed(frogs.map(frog => "{letters[frog]}'s pad"), "and") }

fn listed(items: [Text], conjunction: Str) -> Text {
  last = items.size - 1
  if last == 0 { items[0] } else { "{items[..last].join(", ")} {conjunction} {items[last]}" }
}

// Returns the draft as a level with its par worked out, or fails with its first kind of fault.
pub fn inspect(draft: Draft) -> Level fails Fault {
  // The level is the draft, with no letter changed and nothing left out.
  claim if succeeds {
    result.title == draft.title and result.board == draft.board and result.cloths == draft.cloths
  }

  claim if succeeds {
    every letter in 0..4 {
      result.frogs.get(letter) == draft.frogs[letter]
        and result.pads.get(letter) == draft.pads[letter]
    }
  }

  claim if succeeds {
    result.chosen_rubs == draft.chosen_rubs
      and result.rubs == (draft.chosen_rubs else result.par + 1)
  }

  // No setting leaves the player short of the par.
  claim if succeeds { result.frogs.size > 0 and 0 < result.par <= result.rubs }

  claim if succeeds { are_sound_pads(result.board, result.pads) }

  (frogs, pads) = pair_up(draft)
  check_pads(draft.board, pads)
  check_frogs(draft.board, frogs)

  // The title is here too, since one in wide characters may not fit on the table's border.
  tip = "“{draft.title}” is one of your own levels."

  // The solver needs a level to find the par of, but doesn't read its par or its rubs. So those are
  // 0 until it has answered.
  puzzle = Level {
    title: draft.title,
    tip,
    board: draft.board,
    frogs,
    pads,
    cloths: draft.cloths,
    par: 0,
    rubs: 0,
  }

  par = solver.solve(puzzle, puzzle.frogs, longest_par)?.size else fail Fault.too_hard
  if par == 0 { fail Fault.already_won }
  rubs: Size = draft.chosen_rubs else par + 1
  if rubs < par { fail Fault.too_few_rubs(par) }
  Level { ..puzzle, par, rubs, chosen_rubs: draft.chosen_rubs }
}

// Lists the letters, among the first `count`, that have a fault.
fn at_fault(count: Size, has_fault: fn(Int) -> Bool) -> List<Int> {
  List.filled_by(count, letter => letter).filter(letter => has_fault(letter))
}

fn pair_up(draft: Draft) -> (List<Piece>, List<Square>) fails Fault {
  last = draft.frogs.find_last_where(frog => frog is not none) else fail Fault.no_frog
  skipped = at_fault(last, letter => draft.frogs[letter] is none)
  if not skipped.is_empty() { fail Fault.skipped(skipped) }

  homeless = at_fault(last + 1, letter => draft.pads[letter] is none)
  if not homeless.is_empty() { fail Fault.no_pad(homeless) }

  stray = at_fault(letters.size, letter => letter > last and draft.pads[letter] is not none)
  if not stray.is_empty() { fail Fault.stray_pad(stray) }

  (
    List.filled_by(last + 1, letter => draft.frogs[letter] else panic("none is skipped")),
    List.filled_by(last + 1, letter => draft.pads[letter] else panic("each frog has a pad")),
  )
}

spec fn are_sound_pads(board: Board, pads: [Square]) -> Bool {
  every at, pad in pads {
    board.has(pad) and board.surface(pad) == :wood and every other in 0..at { pads[other] != pad }
  }
}

fn check_pads(board: Board, pads: [Square]) fails Fault {
  claim succeeds == are_sound_pads(board, pads)

  off_wood = at_fault(pads.size, letter => board.surface(pads[letter]) != :wood)
  if not off_wood.is_empty() { fail Fault.pad_off_wood(off_wood) }

  shared = at_fault(pads.size, letter => pads.count(pad => pad == pads[letter]) > 1)
  if not shared.is_empty() { fail Fault.shared_pad(shared) }
}

// Charge only flows when a frog lands, so none may be waiting to flow at the start.
fn check_frogs(board: Board, frogs: [Piece]) fails Fault {
  rod_in_hand = Piece { square: Square { column: -1, row: -1 }, charge: 0 }
  start = Scene { frogs, rod: rod_in_hand }
  pools = frogs.map(frog => start.pool(board, frog.square))

  touching = at_fault(frogs.size, letter => start.pieces_in(pools[letter]) > 1)
  if not touching.is_empty() { fail Fault.touching(touching) }

  grounded = at_fault(frogs.size, letter => {
    frogs[letter].charge != 0 and pools[letter].any(square => board.surface(square) == :tray)
  })

  if not grounded.is_empty() { fail Fault.grounded(grounded) }
}
