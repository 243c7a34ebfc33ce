// Twins are levels of mine with the same puzzle. Each keeps its own mark when the file is edited.
import fnv
import random
import server/scenarios { write_file }
import ./level { Level }
import ./level_text
import ./progress { Progress, built_in_count }
import ./progress_text { read, write }
import ./testing/machine { edit_by_hand, on_a_machine, press, quit, saved, screen, start }
import ./testing/player { go_to }
import ./testing/samples { far_pad }
import ./testing/sight { marks, no_wins }

// Saves a copy of level 1, and twins with two rubs and with six, all under one title. The strict
// twin has a star, and the other may have a tick. Returns the file's top and each level's text.
fn save_twins(has_tick: Bool = true) -> List<Text> {
  game = start()
  for keys in ["e\r", "ne{go_to(5, 2)}a2rr\r", "\tsdddd\r", "aaaa\r", "errrr\ra"] {
    _ = press(game, keys)
  }

  if has_tick {
    for keys in ["sddd\r", "\r", "\t\r", "aaa\r"] { _ = press(game, keys) }
  }

  quit(game)
  saved().split_text("\n\n").map(part => "{part}\n")
}

test "renaming a twin in the file leaves each its mark, after another save too" with scenarios {
  on_a_machine(() => {
    parts = save_twins()
    edit_by_hand(parts[2], parts[2].replace("First Hop", "Strict"))
    game = start()
    expect marks(screen(game)) == "{no_wins}·★✓"
    expect press(game, "p").contains("Level 16: Strict")
    quit(game)
    expect marks(screen(start())) == "{no_wins}·★✓"
  })
}

test "twins keep their marks when a level is cut, they're exchanged or one's rubs are changed"
    with scenarios {
  // Which parts of the file are kept, the strict twin's rubs, the marks, and the last level's rubs.
  (has_tick, order, strict_rubs, expected, last_rubs) = each(
    (true, "023", 2, "★✓", 6),
    (true, "0132", 2, "·✓★", 2),
    (true, "0123", 3, "·★✓", 6),
    (false, "023", 2, "★·", 6),
  )
  on_a_machine(() => {
    var parts = save_twins(has_tick)
    parts[2] = parts[2].replace("rubs 2", "rubs {strict_rubs}")
    write_file("game", order.bytes.map(digit => parts[digit - '0']).join("\n"))
    game = start()
    expect marks(screen(game)) == no_wins + expected

    // The level that I was on is still the one with six rubs.
    expect screen(game).contains("Rubs left: 6 of 6")
    expect screen(game).contains("Level {built_in_count + expected.char_count()}:")
      == (last_rubs == 6)
  })
}

test "cutting out a twin that had a tick doesn't cost the other its star" {
  var progress = Progress.new()
  for rubs in [3, 2] {
    progress.add(far_pad())
    progress.record_win(progress.level_index, rubs)
  }

  text = write(progress)
  cut = read(text.trim_suffix(level_text.write(far_pad())))
  expect cut.bests[built_in_count..] == [2] and cut.level_index == built_in_count
}

test "a win's rubs match a twin's only if they're spelled as the game spells them" {
  (spelling, expected) = each(("6", 1), ("06", 0))
  twins = level_text.write(far_pad()) + level_text.write(far_pad(rubs: 6))
  found = read("won 15 in 2 7af4316b6f69e7b5 rubs {spelling} \"Far Pad\"\n{twins}")
  expect found.bests.find(2) == built_in_count + expected
}

// One of my levels as it stands in the file, with the win that it had when that was saved.
data Entry { level: Level, best: Size? = none, is_open: Bool = false }

fn entries(progress: Progress) -> List<Entry> {
  List.filled_by(progress.own.size, at => Entry {
    level: progress.own[at],
    best: progress.bests[built_in_count + at],
    is_open: progress.level_index == built_in_count + at,
  })
}

const titles: [Str; 3] = ["A", "B", "C"]

// Automatic gives these levels three rubs too.
const settings: [Int?; 4] = [none, 2, 3, 6]

// Up to eight levels with two puzzles between them, so that many differ in little or nothing.
fn random_twins(edit rng: random.Rng) -> Progress {
  var progress = Progress.new()
  for _ in 0..2 + rng.below(7) {
    progress.add(far_pad(titles[rng.below(2)], [1, 5, 5][rng.below(3)], settings[rng.below(4)]))
    if rng.below(3) > 0 { progress.record_win(progress.level_index, 2 + rng.below(5)) }
  }

  progress.open(built_in_count + rng.below(progress.own.size))
  progress
}

type HandEdit = rename | set_rubs | reorder | cut_a_puzzle | paste_a_puzzle

fn make_edit(edit levels: List<Entry>, change: HandEdit, edit rng: random.Rng) {
  at = rng.below(levels.size)
  was = copy levels[at].level
  column = was.pads[0].column + 1
  match change {
    :rename => levels[at].level = far_pad(titles[rng.below(3)], column, was.chosen_rubs)
    :set_rubs => levels[at].level = far_pad(was.title, column, settings[rng.below(4)])
    :reorder => rng.shuffle(edit levels)
    :cut_a_puzzle => levels.retain(entry => not entry.level.has_puzzle_of(was))
    :paste_a_puzzle => levels.insert(at, Entry { level: far_pad(was.title, column: 4) })
  }
}

fn read_edited(before: Progress, levels: [Entry]) -> Progress {
  top = write(before).cut_text("\n\n").0
  read("{top}\n" + levels.map(entry => level_text.write(entry.level)).join(""))
}

test "twins that differ in title or rubs keep their marks and my place through any one edit" (
  seed: u64,
  change: HandEdit,
) {
  var rng = random.new(seed)
  before = random_twins(edit rng)

  // Only levels that were alike in every way may exchange marks, so each is known by what it was.
  var levels = entries(before)
  originals = copy levels
  make_edit(edit levels, change, edit rng)
  was = if change is :rename | :set_rubs { originals } else { levels }
  after = entries(read_edited(before, levels))
  for entry in was {
    alike = List.filled_by(was.size, at => at).filter(at => was[at].level == entry.level)
    expect alike.map(at => after[at].best else 0).sorted()
      == alike.map(at => was[at].best else 0).sorted()
    if entry.is_open { expect alike.any(at => after[at].is_open) }
  }
}

test "after any edits and cuts, no win is dropped while a level with its puzzle has none" (
  seed: u64,
  changes: [HandEdit; 4],
  cuts: [Bool; 2],
) {
  var rng = random.new(seed)
  before = random_twins(edit rng)
  var levels = entries(before)
  for change in changes {
    if not levels.is_empty() { make_edit(edit levels, change, edit rng) }
  }

  for is_cut in cuts {
    if is_cut and not levels.is_empty() { _ = levels.remove(rng.below(levels.size)) }
  }

  after = entries(read_edited(before, levels))
  for entry in after {
    twins = after.filter(other => other.level.has_puzzle_of(entry.level))
    found = twins.filter_map(twin => twin.best).sorted()
    earned = entries(before)
      .filter(other => other.level.has_puzzle_of(entry.level))
      .filter_map(twin => twin.best)
      .sorted()
    expect found.size == min(earned.size, twins.size) and found.first() == earned.first()
    expect found.all(rubs => found.count(it => it == rubs) <= earned.count(it => it == rubs))
  }
}

// This is how the game wrote a file until twins were told apart by their rubs.
fn write_as_before(progress: Progress) -> Text {
  names = progress.own.map(level => {
    "{fnv.hash_64(level_text.write_puzzle(level)).hex(16)} \"{level.title}\""
  })

  var text = "open {progress.level_index + 1} {names[progress.level_index - built_in_count]}\n"
  for at, name in names {
    if progress.bests[built_in_count + at] is some(rubs) {
      text.add("won {built_in_count + at + 1} in {rubs} {name}\n")
    }
  }

  text + progress.own.map(level => "\n{level_text.write(level)}").join("")
}

test "twins open with their own marks, even from a file that doesn't give their rubs" (seed: u64) {
  var rng = random.new(seed)
  progress = random_twins(edit rng)
  expect read(write(progress)) == progress and read(write_as_before(progress)) == progress
}
