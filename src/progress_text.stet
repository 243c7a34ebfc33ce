// The whole file as plain text: the level that's open, the wins, and then the player's levels.
//
// The wins are kept apart from the levels, so that a friend's level doesn't bring their star along.
import ./level { RubCount, most_rubs }
import ./level_text { Damage, Line }
import ./progress { Progress, built_in_count }
import ./twins { Candidate, Description, NotedRubs, Win }

// How the file refers to a level. Hand edits can renumber the player's levels, so those are known
// by a description, which twins.stet matches to a level.
type Mention = by_number(Int) | by_puzzle(Description)

pub fn write(progress: Progress) -> Text {
  var text = "open {progress.level_index + 1}{write_description(progress, progress.level_index)}\n"
  for index, best in progress.bests {
    if best is some(rubs) {
      text.add("won {index + 1} in {rubs}{write_description(progress, index)}\n")
    }
  }

  for level in progress.own { text.add("\n{level_text.write(level)}") }
  text
}

// A built-in level needs only its number.
fn write_description(progress: Progress, index: Size) -> Text {
  if index < built_in_count { return "" }
  level = progress.level(index)
  rubs = if twins.has_twin(progress, level) { " rubs {write_rubs(level.chosen_rubs)}" } else { "" }
  " {level_text.fingerprint(level)}{rubs} \"{level.title}\""
}

fn write_rubs(chosen: RubCount?) -> Text {
  if chosen is some(count) { "{count}" } else { "automatic" }
}

pub fn read(contents: [u8]) -> Progress fails Damage {
  lines = lines_of(contents)
  var progress = read_levels(lines.filter(line => not line.is_a("open") and not line.is_a("won")))
  wins = lines.filter(line => line.is_a("won")).map(line => read_win(progress, line))
  twins.award(edit progress, wins)

  match lines.filter(line => line.is_a("open")) {
    [] => progress.open(if progress.own.is_empty() { 0 } else { built_in_count })
    [line] => progress.open(read_open(progress, line))
    [_, second, ..] => fail second.damage("The file already says which level is open.")
  }

  progress
}

// Editors may add CR LF, indentation or a byte-order mark, which a paste can bring to any line.
fn lines_of(contents: [u8]) -> List<Line> fails Damage {
  var lines = List<Line>(), number = 0
  for bytes in contents.split('\n') {
    number += 1
    var text = bytes.trim().utf8()
      else fail Damage { line_number: number, reason: "This isn't UTF-8 text." }
    while text.strip_prefix("\u{feff}") is some(rest) { text = rest.trim() }
    if not text.is_blank() { lines.push(Line { number, text }) }
  }

  lines
}

fn read_levels(lines: [Line]) -> Progress fails Damage {
  if lines.first() is some(first) and not first.is_a("level") {
    fail first.damage("Outside a level, a line begins with open, won or level.")
  }

  var progress = Progress.new(), rest = lines
  while not rest.is_empty() {
    (section, later) = cut_at_next_heading(rest)
    level = level_text.read(section)
    progress.add(level) catch _ {
      fail section[0].damage("A file holds at most twelve levels.")
    }

    rest = later
  }

  progress
}

// Returns the lines of the first level, with its heading, and those of the levels after it.
fn cut_at_next_heading(lines: [Line]) -> ([Line], [Line]) {
  require not lines.is_empty()

  body = lines[1..]
  body_size = body.find_where(line => line.is_a("level")) else body.size
  (lines[..1 + body_size], body[body_size..])
}

// A win of a puzzle that's no longer in the file has no candidates, and is dropped.
fn read_win(progress: Progress, line: Line) -> Win fails Damage {
  wrong = line.damage("This isn't a win as the game writes one, such as: won 3 in 2")
  (words, title) = line.words_and_title()
  [_, number, "in", count, ..] = words else fail wrong
  rubs = count.parse_digits(10) else fail wrong
  found: List<Candidate> = match read_mention(number, words[4..], title) else fail wrong {
    :by_number(built_in) if built_in <= built_in_count => [Candidate { index: built_in - 1 }]
    :by_number(_) => fail wrong
    :by_puzzle(described) => twins.candidates(progress, described)
  }

  for candidate in found {
    level = progress.level(candidate.index)

    // One of the player's levels may have allowed more rubs when it was won than it does now.
    most = if candidate.index < built_in_count { level.rubs } else { most_rubs }
    if not level.par <= rubs <= most {
      fail line.damage("That level can't be won in that many rubs.")
    }
  }

  Win { rubs, candidates: found }
}

fn read_open(progress: Progress, line: Line) -> Size fails Damage {
  wrong = line.damage("This doesn't name a level to open, as in: open 3")
  (words, title) = line.words_and_title()
  [_, number, ..] = words else fail wrong
  match read_mention(number, words[2..], title) else fail wrong {
    :by_number(known) if known <= progress.level_count() => known - 1
    :by_number(_) => fail wrong
    :by_puzzle(described) => {
      twins.candidates(progress, described).min()?.index
        else min(described.number, progress.level_count()) - 1
    }
  }
}

fn read_mention(digits: Str, rest: [Str], title: Str?) -> Mention? {
  number = try digits.parse_digits(10)
  if number < 1 { return none }
  if rest.is_empty() and title is none { return :by_number(number) }
  rubs: NotedRubs = match rest {
    [_] => :unknown
    [_, "rubs", word] => try read_rubs(word)
    else => return none
  }

  fingerprint = rest[0]
  if fingerprint.size != 16 or not fingerprint.bytes.all(c => c is '0'..='9' | 'a'..='f') {
    return none
  }

  :by_puzzle(Description { number, fingerprint, rubs, title: try title })
}

fn read_rubs(word: Str) -> NotedRubs? {
  if word == "automatic" { return :known(none) }
  count = try RubCount.of(try word.parse_digits(10))
  if word == write_rubs(count) { :known(count) } else { :respelled }
}
