// The whole file as plain text: the level that's open, the wins, and then the player's levels.
//
// The wins are kept apart from the levels, so that a friend's level doesn't bring their star along.
import fnv
import ./level { Level, most_rubs }
import ./level_text { Damage, Line }
import ./progress { Progress, built_in_count }

// How the file refers to a level. Hand edits can renumber the player's levels, so those are known
// by a fingerprint of their puzzle, and the title and the number only tell twins apart.
type Mention = by_number(Int) | by_puzzle(number: Int, fingerprint: Text, title: Text)

fn fingerprint_of(level: Level) -> Text { fnv.hash_64(level_text.write_puzzle(level)).hex(16) }

pub fn write(progress: Progress) -> Text {
  var text = "open {progress.level_index + 1}{identity(progress, progress.level_index)}\n"
  for index, best in progress.bests {
    if best is some(rubs) {
      text.add("won {index + 1} in {rubs}{identity(progress, index)}\n")
    }
  }

  for level in progress.own { text.add("\n{level_text.write(level)}") }
  text
}

fn identity(progress: Progress, index: Size) -> Text {
  level = progress.level(index)
  if index < built_in_count { "" } else { " {fingerprint_of(level)} \"{level.title}\"" }
}

pub fn read(contents: [u8]) -> Progress fails Damage {
  lines = lines_of(contents)
  var progress = read_levels(lines.filter(line => not line.is_a("open") and not line.is_a("won")))
  for line in lines {
    if line.is_a("won") { read_win(edit progress, line) }
  }

  match lines.filter(line => line.is_a("open")) {
    [] => progress.open(if progress.own.is_empty() { 0 } else { built_in_count })
    [line] => progress.open(read_open(progress, line))
    [_, second, ..] => fail second.damage("The file already says which level is open.")
  }

  progress
}

// Editors may add a byte-order mark, CR LF or indentation.
fn lines_of(contents: [u8]) -> List<Line> fails Damage {
  var lines = List<Line>(), number = 0
  for bytes in (contents.strip_prefix("\u{feff}") else contents).split('\n') {
    number += 1
    text = bytes.utf8() else fail Damage { line_number: number, reason: "This isn't UTF-8 text." }
    if not text.is_blank() { lines.push(Line { number, text: text.trim() }) }
  }

  lines
}

fn read_levels(lines: [Line]) -> Progress fails Damage {
  var progress = Progress.new(), start = 0
  while lines.get(start) is some(heading) {
    if not heading.is_a("level") {
      fail heading.damage("Outside a level, a line begins with open, won or level.")
    }

    end = start
      + 1
      + (lines[start + 1..].find_where(line => line.is_a("level")) else lines.size - start - 1)
    level = level_text.read(lines[start..end])
    progress.add(level) catch _ { fail heading.damage("A file holds at most twelve levels.") }
    start = end
  }

  progress
}

// A win of a puzzle that's no longer in the file is dropped.
fn read_win(edit progress: Progress, line: Line) fails Damage {
  wrong = line.damage("This isn't a win as the game writes one, such as: won 3 in 2")
  (words, title) = line.words_and_title()
  [_, number, "in", count, ..] = words else fail wrong
  rubs = count.parse_digits(10) else fail wrong
  index = match read_mention(number, words[4..], title) else fail wrong {
    :by_number(built_in) if built_in <= built_in_count => built_in - 1
    :by_number(_) => fail wrong
    :by_puzzle(was, fingerprint, name) => {
      twins(progress, fingerprint).min_by(at => {
        (progress.level(at).title != name, progress.bests[at] is not none, (at + 1 - was).abs())
      }) else return
    }
  }

  // One of the player's levels may have allowed more rubs when it was won than it does now.
  most = if index < built_in_count { progress.level(index).rubs } else { most_rubs }
  if not progress.level(index).par <= rubs <= most {
    fail line.damage("That level can't be won in that many rubs.")
  }

  progress.open(index)
  progress.record_win(rubs)
}

fn read_open(progress: Progress, line: Line) -> Size fails Damage {
  wrong = line.damage("This doesn't name a level to open, as in: open 3")
  (words, title) = line.words_and_title()
  [_, number, ..] = words else fail wrong
  match read_mention(number, words[2..], title) else fail wrong {
    :by_number(known) if known <= progress.level_count() => known - 1
    :by_number(_) => fail wrong
    :by_puzzle(was, fingerprint, name) => {
      twins(progress, fingerprint)
          .min_by(at => (progress.level(at).title != name, (at + 1 - was).abs()))
        else min(was, progress.level_count()) - 1
    }
  }
}

fn read_mention(digits: Str, rest: [Str], title: Str?) -> Mention? {
  number = try digits.parse_digits(10)
  if number < 1 { return none }
  if rest.is_empty() and title is none { return :by_number(number) }
  [fingerprint] = rest else return none
  if fingerprint.size != 16 or not fingerprint.bytes.all(c => c is '0'..='9' | 'a'..='f') {
    return none
  }

  :by_puzzle(number, fingerprint, try title)
}

// Lists the indexes of the player's levels that have this puzzle.
fn twins(progress: Progress, fingerprint: Str) -> List<Int> {
  List
    .filled_by(progress.own.size, at => built_in_count + at)
    .filter(index => fingerprint_of(progress.level(index)) == fingerprint)
}
