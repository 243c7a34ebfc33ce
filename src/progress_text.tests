import random
import ./level { Level }
import ./testing/samples { far_pad, sample_text }

// On level 15, with a star there and on level 3.
fn sample() -> Progress {
  var progress = Progress.new()
  progress.record_win(2, 2)
  progress.add(far_pad())
  progress.record_win(progress.level_index, 2)
  progress
}

test "the file has the level that's open, the wins and my levels" {
  expect write(sample()) == sample_text and read(sample_text) == sample()
}

test "a twin's lines give its rubs too, even if they're automatic" {
  var progress = sample()
  progress.add(far_pad(rubs: 6))
  expect write(progress).lines()[..3] == [
    `open 16 7af4316b6f69e7b5 rubs 6 "Far Pad"`,
    "won 3 in 2",
    `won 15 in 2 7af4316b6f69e7b5 rubs automatic "Far Pad"`,
  ]
}

test "an empty file is a new game" { expect read(each("", "\n \n")) == Progress.new() }

test "what an editor adds doesn't matter" {
  expect read("\u{feff}" + sample_text.replace("\n", " \r\n\t")) == sample()
}

test "a star goes when any part of its puzzle is changed by hand, but not with its title" {
  (before, after) = each(
    ("pad A at 5 2", "pad A at 1 2"),
    ("frog A at 2 2", "frog A at 3 2"),
    ("charge 0", "charge -1"),
    ("silk", "cotton silk"),
    (".....\ncloths", "..../\ncloths"),
    ("cloths", "row .....\ncloths"),
    ("level \"Far Pad", "level \"Near Pad"),
  )
  changed = read(sample_text.replace(before, after))
  expect changed.level_index == built_in_count and changed.bests[2] == 2
  expect (changed.bests[built_in_count] is not none) == after.contains("Near")
}

test "a win stays, and the file opens, whatever number of rubs its level is given later" {
  var progress = Progress.new()
  progress.add(far_pad(rubs: 6))
  used = each(2..=6)
  progress.record_win(progress.level_index, used)
  progress.replace(far_pad(rubs: each(none, 2, 5)))
  expect progress.bests[built_in_count] == used and read(write(progress)) == progress
}

test "a star stays when the rubs are set by hand" {
  changed = read(sample_text + "rubs 2\n")
  expect changed.current().rubs == 2 and changed.bests == sample().bests
}

test "my star and my place stay with my level when another is pasted before it" {
  friends = level_text.write(far_pad("Friend's", column: each(1, 5)))
  pasted = read(sample_text.replace("level ", "{friends}level "))
  expect pasted.bests[built_in_count..] == [none, 2] and pasted.level_index == built_in_count + 1
}

fn random_progress(edit rng: random.Rng, has_twins: Bool) -> Progress {
  var progress = Progress.new()
  for _ in 0..rng.below(13) {
    level = if has_twins {
      far_pad(
        ["A", "B"][rng.below(2)],
        rubs: if rng.below(2) == 0 { 2 + rng.below(5) } else { none },
      )
    } else {
      samples.random_level(edit rng)
    }

    if has_twins or not progress.own.any(had => had.has_puzzle_of(level)) { progress.add(level) }
  }

  for index in 0..progress.level_count() {
    (par, rubs) = (progress.level(index).par, progress.level(index).rubs)
    if rng.below(3) > 0 { progress.record_win(index, [par, rubs][rng.below(2)]) }
  }

  progress.open(rng.below(progress.level_count()))
  progress
}

test "any progress reads back as it was written" (seed: u64, has_twins: Bool) {
  var rng = random.new(seed)
  progress = random_progress(edit rng, has_twins)
  expect read(write(progress)) == progress
}

test "each win stays with its puzzle, however the levels are shuffled, cut and renamed" (
  seed: u64,
) {
  var rng = random.new(seed)
  before = random_progress(edit rng, has_twins: false)
  var kept =
    List.filled_by(before.own.size, at => built_in_count + at).filter(_ => rng.below(4) > 0)
  rng.shuffle(edit kept)
  var text = "{write(before).cut_text("\n\n").0}\n"
  for index in kept {
    text.add(level_text.write(Level { ..before.level(index), title: "Level {rng.below(2)}" }))
  }

  after = read(text)
  expect after.bests == before.bests[..built_in_count] + kept.map(index => before.bests[index])
  if kept.has(before.level_index) { expect after.current().has_puzzle_of(before.current()) }
}

// A line to put before the sample, and the line and the reason that are then given.
const mistakes: List<(Text, Int, Text)> = [
  ("hello", 1, "Outside a level"),
  ("row .....", 1, "Outside a level"),
  ("open 1", 2, "already says"),
  ("won", 1, "isn't a win"),
  ("won 0 in 1", 1, "isn't a win"),
  ("won 15 in 2", 1, "isn't a win"),
  ("won 15 in 2 12ab \"Far Pad\"", 1, "isn't a win"),
  ("won 15 in 2 7af4316b6f69e7b5 rubs 7 \"Far Pad\"", 1, "isn't a win"),
  ("won 15 in 2 7af4316b6f69e7b5 rubs \"Far Pad\"", 1, "isn't a win"),
  ("won 3 in 1", 1, "that many rubs"),
  ("won 3 in 3", 1, "that many rubs"),
  ("won 15 in 1 7af4316b6f69e7b5 \"Far Pad\"", 1, "that many rubs"),
  ("won 15 in 7 7af4316b6f69e7b5 \"Far Pad\"", 1, "that many rubs"),
]

fn damage_in(contents: [u8]) -> Damage {
  _ = read(contents) catch damage { return damage }
  panic("it was read")
}

test "a mistake is given with its line" {
  (wrong, line_number, reason) = each(mistakes)
  damage = damage_in("{wrong}\n{sample_text}")
  expect damage.line_number == line_number and damage.reason.contains(reason)
}

test "a file can't hold other bytes than text, a thirteenth level, or a place that isn't there" {
  expect damage_in(concat(["open 1\n\n", [0xff]])).line_number == 3
  expect damage_in(level_text.write(far_pad()).repeat(13))
    == Damage { line_number: 12 * 7 + 1, reason: "A file holds at most twelve levels." }
  expect damage_in(each("open 15", "open 0", "open", "open x")).reason.contains("level to open")
}

test "a file with any damage is refused at one of its lines, or saves as it opened" (
  changes: [(u8, u8); 2],
  cut: u8,
) {
  var contents = copy sample_text.bytes
  for (at, byte) in changes { contents[at % contents.size] = byte }
  contents.truncate(max(contents.size - cut, 0))
  opened = read(contents) catch damage {
    expect 1 <= damage.line_number <= contents.count(byte => byte == '\n') + 1
    return
  }

  expect read(write(opened)) == opened
}

test "a byte-order mark is ignored at the start of any line" {
  var lines = sample_text.lines().map(line => "{line}")
  lines[each(0..lines.size)].insert(0, each("\u{feff}", "\u{feff}  ", "\t\u{feff}\u{feff}"))
  expect read(lines.join("\n")) == sample()
}
