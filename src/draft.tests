import ./levels

fn at(column: Int, row: Int) -> Square { Square { column, row } }

// Level 6, with foil, A on 2, 0 with +3, B on 4, 1, and their pads on 2, 2 and 4, 0.
fn sample() -> Draft { Draft.of(levels.all[5]) }

test "a smaller table drops what no longer fits, and growing it again brings bare wood" {
  var draft = sample()
  draft.apply(:resize(4, 3))
  draft.apply(:resize(7, 5))
  expect draft.board == Board.new(".......\n.===...\n.......\n.......\n.......")
  expect draft.frogs == [sample().frogs[0], none, none, none]
  expect draft.pads == [at(2, 2), none, none, none]
}

test "a table is from 3 by 3 to 7 by 5" {
  (columns, rows) = (each(-1..=8), each(-1..=8))
  var draft = sample()
  if [3, 4, 5, 6, 7].has(columns) and [3, 4, 5].has(rows) {
    draft.apply(:resize(columns, rows))
    expect (draft.board.columns, draft.board.rows) == (columns, rows)
  } else {
    expect draft.apply(:resize(columns, rows)) fails :table_size
  }
}

test "a frog keeps its charge when it's moved, and has none when it's put back" {
  var draft = sample()
  draft.apply(:toggle_frog(0, at(0, 3)))
  expect draft.frogs[0] == Piece { square: at(0, 3), charge: 3 }
  draft.apply(:toggle_frog(0, at(0, 3)))
  expect draft.frogs[0] is none
  draft.apply(:toggle_frog(0, at(0, 3)))
  expect draft.frogs[0] == Piece { square: at(0, 3), charge: 0 }
  expect draft.apply(:toggle_frog(3, at(0, 3))) fails :occupied
}

test "a frog's charge is from -3 to +3" {
  var draft = sample()
  expect draft.apply(:add_charge(at(2, 0), 1)) fails :charge
  for _ in 0..6 { draft.apply(:add_charge(at(2, 0), -1)) }
  expect draft.frogs[0]?.charge == -3
  expect draft.apply(:add_charge(at(2, 0), -1)) fails :charge
  expect draft.apply(:add_charge(at(0, 0), 1)) fails :no_frog
}

test "there are one to three cloths, in the same order however they're chosen" {
  var draft = sample()
  draft.apply(:choose_cloths([:vinyl, :fur, :silk]))
  expect draft.cloths == [:fur, :silk, :vinyl]
  expect draft.apply(:choose_cloths([])) fails :cloth_count
  expect draft.apply(:choose_cloths([:fur, :wool, :felt, :silk])) fails :cloth_count
}

test "the built-in levels list their cloths in that order too" {
  var draft = Draft.of(levels.all[each(0..levels.all.size)])
  before = copy draft
  draft.apply(:choose_cloths(before.cloths.reversed()))
  expect draft == before
}

test "the rubs are automatic, or from 1 to 6" {
  var draft = sample()
  expect draft.chosen_rubs is none
  rubs = each(1..=6)
  draft.apply(:choose_rubs(rubs))
  expect draft.apply(:choose_rubs(each(-1, 0, 7))) fails :rub_count
  expect draft.chosen_rubs == rubs
  draft.apply(:choose_rubs(none))
  expect draft == sample()
}

test "a title has 1 to 24 printable characters" {
  var draft = sample()
  title = each("x", " ", "é".repeat(24), "蛙".repeat(24))
  draft.apply(:rename(title))
  expect draft.title == title
  wrong = each("", "x".repeat(25), "a\tb", "a\nb", "\x1b[2J", "\x7f", "\u{202e}")
  expect draft.apply(:rename(wrong)) fails :title
}

test "no edits take a draft past its limits" (changes: List<Edit>) {
  var draft = sample()
  for change in changes {
    draft.apply(change) catch _ { continue }
    frogs = draft.frogs.filter_map(frog => frog)
    expect turn.are_apart(draft.board, frogs) and frogs.all(frog => frog.charge.abs() <= 3)
    expect draft.pads.filter_map(pad => pad).all(pad => draft.board.has(pad))
  }
}
