// A level as plain text, as it's written in the file and passed between friends.
import fnv
import ./board { Square, Surface }
import ./draft { Draft, Edit, Letter }
import ./inspection
import ./level { Level, letters, most_rows }
import ./turn { Cloth }

// A line of the file that isn't blank, without the space around it. Lines count from 1.
pub data Line { number: Int, text: Text }

// What's wrong with the file. The reason never quotes it, since it could hold anything.
pub data Damage { line_number: Int, reason: Text }

pub fn Line.damage(self, reason: Str) -> Damage { Damage { line_number: @number, reason } }

pub fn Line.words(self) -> List<Str> { @text.words().list() }

pub fn Line.is_a(self, keyword: Str) -> Bool { @text.words().first() == keyword }

// Splits a line that ends with a title into the words before it and the title. A title runs from
// the first quote to the last, so it can hold any character.
pub fn Line.words_and_title(self) -> (List<Str>, Str?) {
  (before, rest) = @text.cut('"')
  if rest?.strip_suffix("\"") is some(title) {
    (before.words().list(), title)
  } else {
    (@words(), none)
  }
}

pub fn write(level: Level) -> Text {
  setting = if level.chosen_rubs is some(count) { "rubs {count}\n" } else { "" }
  "level \"{level.title}\"\n{write_puzzle(level)}{setting}"
}

pub fn fingerprint(level: Level) -> Text { fnv.hash_64(write_puzzle(level)).hex(16) }

// Files hold the fingerprint of this text for each win, so any change to it would lose those wins.
pub fn write_puzzle(level: Level) -> Text {
  var text = ""
  for row in level.board.squares().chunks(level.board.columns) {
    text.add("row {row.map(square => "{level.board.surface(square).symbol}").join("")}\n")
  }

  text.add("cloths {level.cloths.map(cloth => cloth.name).join(" ")}\n")
  for at, frog in level.frogs {
    sign = if frog.charge > 0 { "+" } else { "" }
    text.add("frog {letters[at]} at {place(frog.square)} charge {sign}{frog.charge}\n")
    text.add("pad {letters[at]} at {place(level.pads[at])}\n")
  }

  text
}

fn place(square: Square) -> Text { "{square.column + 1} {square.row + 1}" }

const keywords: [Str; 5] = ["row", "cloths", "frog", "pad", "rubs"]

// Builds the level with the workshop's own edits, and puts it through the workshop's checks. The
// first line is the one that begins with `level`. If the next level's heading is damaged, its lines
// are here too, so a line that doesn't fit is always blamed, and never an earlier one.
pub fn read(lines: [Line]) -> Level fails Damage {
  require lines.size > 0

  (heading, body) = (lines[0], lines[1..])
  (["level"], some(title)) = heading.words_and_title()
    else fail heading.damage("A level begins with its title in quotes, as in: level \"Far Pad\"")
  var built = Draft.blank()
  apply(edit built, heading, :rename(title))
  if body.first_where(line => not keywords.any(keyword => line.is_a(keyword))) is some(stray) {
    fail stray.damage(
      "A level begins with the word level, and its other lines begin with row, cloths, frog, pad "
        + "or rubs."
    )
  }

  read_table(edit built, heading, body.filter(line => line.is_a("row")))
  read_cloths(edit built, heading, body.filter(line => line.is_a("cloths")))
  for line in body {
    if line.is_a("rubs") {
      read_rubs(edit built, line)
    } else if line.is_a("frog") or line.is_a("pad") {
      read_piece(edit built, line)
    }
  }

  inspection.inspect(built) catch fault {
    fail heading.damage("This level is refused. {fault.reason()}")
  }
}

fn apply(edit built: Draft, line: Line, change: Edit) fails Damage {
  built.apply(change) catch limit { fail line.damage(limit.message) }
}

fn read_table(edit built: Draft, heading: Line, rows: [Line]) fails Damage {
  first = rows.first() else fail heading.damage("This level has no rows.")
  columns = read_row(first).size
  apply(edit built, first, :resize(columns, min(rows.size, most_rows)))
  for row, line in rows {
    surfaces = read_row(line)
    if surfaces.size != columns { fail misfit(line, "This row isn't as long as the first.") }
    if row == most_rows {
      fail misfit(line, "This is a sixth row, and a table has five at most.")
    }

    for column, surface in surfaces {
      apply(edit built, line, :lay(Square { column, row }, surface))
    }
  }
}

fn misfit(row: Line, reason: Str) -> Damage {
  row.damage("{reason} If it belongs to another level, that one's heading is missing.")
}

fn read_row(line: Line) -> List<Surface> fails Damage {
  wrong = line.damage("A row has one of . = / # for each square, as in: row ..=/#")
  [_, symbols] = line.words() else fail wrong
  symbols.char_list().map(symbol => Surface.from_symbol(symbol) else fail wrong)
}

fn read_cloths(edit built: Draft, heading: Line, lines: [Line]) fails Damage {
  line = lines.first() else fail heading.damage("This level has no line of cloths.")
  if lines.size > 1 { fail lines[1].damage("This level already has its cloths.") }
  cloths = line.words()[1..].map(name => {
    Cloth.from_name(name)
      else fail line.damage("The cloths are fur, wool, felt, cotton, silk and vinyl.")
  })

  apply(edit built, line, :choose_cloths(cloths))
}

fn read_rubs(edit built: Draft, line: Line) fails Damage {
  if built.chosen_rubs is not none { fail line.damage("This level already has its rubs.") }
  wrong = line.damage("The rubs are one whole number from 1 to 6, as in: rubs 5")
  [_, digits] = line.words() else fail wrong
  count = digits.parse_digits(10) else fail wrong
  apply(edit built, line, :choose_rubs(count))
}

fn read_piece(edit built: Draft, line: Line) fails Damage {
  match line.words() {
    ["frog", name, "at", column, row, "charge", charge] => {
      (letter, square) = (read_letter(line, name), read_square(line, column, row))
      if built.frogs[letter] is not none { fail line.damage("This level already has frog {name}.") }
      units = charge.to_int() else fail line.damage("A charge is a whole number.")
      apply(edit built, line, :toggle_frog(letter, square))
      apply(edit built, line, :add_charge(square, units))
    }
    ["pad", name, "at", column, row] => {
      letter = read_letter(line, name)
      if built.pads[letter] is not none { fail line.damage("This level already has {name}'s pad.") }
      apply(edit built, line, :toggle_pad(letter, read_square(line, column, row)))
    }
    ["frog", ..] => fail line.damage("A frog is written as in: frog A at 2 3 charge -1")
    else => fail line.damage("A pad is written as in: pad A at 5 2")
  }
}

fn read_letter(line: Line, name: Str) -> Letter fails Damage {
  letters.find(name) else fail line.damage("The frogs are A, B, C and D.")
}

fn read_square(line: Line, column: Str, row: Str) -> Square fails Damage {
  (some(across), some(down)) = (column.parse_digits(10), row.parse_digits(10))
    else fail line.damage("A square is a column and a row, from 1 at the top left.")
  Square { column: across - 1, row: down - 1 }
}
