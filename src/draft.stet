// A level that's being built or read from the file. It keeps to the limits on each part, but the
// parts may not make a puzzle yet.
import ./board { Board, Square, Surface }
import ./level { Level, RubCount, least_side, letters, most_columns, most_rows }
import ./scene { Piece }
import ./turn { Cloth }

// A position in `letters`.
pub type Letter = Size where it < 4

// Why an edit can't be made.
pub table Limit | message: Str {
  table_size    | "A table is from {least_side} by {least_side} to {most_columns} by {most_rows}."
  off_table     | "That square isn't on the table."
  occupied      | "Two frogs can't share a square."
  no_frog       | "There's no frog here to charge."
  charge        | "A frog's charge is from -3 to +3."
  cloth_count   | "A level has one to three cloths."
  rub_count     | "A level allows 1 to 6 rubs."
  title         | "A title has 1 to 24 printable characters."
}

// The cloths are in order of their charge, so that the same choice is always the same list.
pub type Draft {
  pub readonly title: Text,
  pub readonly board: Board,
  pub readonly frogs: [Piece?; 4],
  pub readonly pads: [Square?; 4],
  pub readonly cloths: List<Cloth>,
  // This is none for automatic, which is one more than the par.
  pub readonly chosen_rubs: RubCount? = none,
}

pub type Edit =
  | resize(columns: Int, rows: Int)
  | lay(Square, Surface)
  // Each of these two takes the piece off the table if it's already on that square.
  | toggle_frog(Letter, Square)
  | toggle_pad(Letter, Square)
  | add_charge(Square, Int)
  | choose_cloths(List<Cloth>)
  | choose_rubs(Int?)
  | rename(Text)

pub fn Draft.blank() -> Draft {
  board = Board.new("...\n...\n...")
  Draft { title: "Untitled", board, frogs: [none; 4], pads: [none; 4], cloths: [:silk] }
}

pub fn Draft.of(level: Level) -> Draft {
  var frogs: [Piece?; 4] = [none; 4], pads: [Square?; 4] = [none; 4]
  for at, frog in level.frogs { (frogs[at], pads[at]) = (frog, level.pads[at]) }
  Draft {
    title: level.title,
    board: level.board,
    frogs,
    pads,
    cloths: level.cloths,
    chosen_rubs: level.chosen_rubs,
  }
}

pub fn Draft.frog_on(self, square: Square) -> Letter? {
  @frogs.find_where(frog => frog?.square == square)
}

pub fn Draft.apply(edit self, change: Edit) fails Limit {
  // An edit that's refused leaves the draft alone.
  claim if fails { self == old self }

  // The rubs become just what's chosen, and no other edit changes them.
  claim if succeeds {
    if change is :choose_rubs(count) {
      @chosen_rubs == count
    } else {
      @chosen_rubs == old @chosen_rubs
    }
  }

  match change {
    :resize(columns, rows) => @resize(columns, rows)
    :lay(square, surface) => {
      if not @board.has(square) { fail Limit.off_table }
      @board.lay(square, surface)
    }
    :toggle_frog(letter, square) => @toggle_frog(letter, square)
    :toggle_pad(letter, square) => {
      if not @board.has(square) { fail Limit.off_table }
      @pads[letter] = if @pads[letter] == square { none } else { square }
    }
    :add_charge(square, units) => @add_charge(square, units)
    :choose_cloths(chosen) => {
      cloths = Cloth.all.filter(cloth => chosen.has(cloth))
      if not 1 <= cloths.size <= 3 { fail Limit.cloth_count }
      @cloths = cloths
    }
    :choose_rubs(none) => @chosen_rubs = none
    :choose_rubs(some(count)) => @chosen_rubs = RubCount.of(count) else fail Limit.rub_count
    :rename(title) => {
      if not is_title(title) { fail Limit.title }
      @title = title
    }
  }
}

fn is_title(text: Str) -> Bool {
  1 <= text.char_count() <= 24 and not text.char_list().any(char => char.is_unsafe_to_print())
}

fn Draft.resize(edit self, columns: Int, rows: Int) fails Limit {
  if not (least_side <= columns <= most_columns and least_side <= rows <= most_rows) {
    fail Limit.table_size
  }

  @board = @board.resized(columns, rows)
  for letter in 0..letters.size {
    if @frogs[letter] is some(frog) and not @board.has(frog.square) { @frogs[letter] = none }
    if @pads[letter] is some(pad) and not @board.has(pad) { @pads[letter] = none }
  }
}

fn Draft.toggle_frog(edit self, letter: Letter, square: Square) fails Limit {
  if not @board.has(square) { fail Limit.off_table }
  @frogs[letter] = match @frog_on(square) {
    none => Piece { square, charge: @frogs[letter]?.charge else 0 }
    some(there) if there == letter => none
    some(_) => fail Limit.occupied
  }
}

fn Draft.add_charge(edit self, square: Square, units: Int) fails Limit {
  letter = @frog_on(square) else fail Limit.no_frog
  had = @frogs[letter]?.charge else panic("it was just found")
  if not -3 - had <= units <= 3 - had { fail Limit.charge }
  @frogs[letter] = Piece { square, charge: had + units }
}
