// A friend's level is pasted into the file, and may be damaged on the way.
import random
import server/scenarios { write_file }
import ./level { Level }
import ./level_text
import ./progress { built_in_count }
import ./progress_text { read }
import ./testing/machine { on_a_machine, press, quit, refusal, saved, start }
import ./testing/samples { far_pad, over_the_foil, sample_text }

test "a level that's pasted into an empty file opens as level 15, with no star" {
  pasted = read(level_text.write(far_pad()))
  expect pasted.level_index == built_in_count
    and pasted.current() == far_pad()
    and pasted.bests[built_in_count] is none
}

const readme: [u8] = embed "../README.md"

test "README.md's example, pasted into an empty file, opens as level 15" {
  text = readme.utf8_lossy()
  after = text.cut_text("A level is written like this:\n\n").1 else panic("it has an example")
  pasted = read(after.cut_text("\n\n").0)
  expect pasted.level_index == built_in_count and pasted.current().title == "Over the Foil"
}

// Keeps a copy of level 1, which ends on line 9, and pastes this after it.
fn paste_after_my_level(pasted: Str) -> Text {
  game = start()
  _ = press(game, "e\r")
  quit(game)
  write_file("game", saved() + pasted)
  saved()
}

test "a pasted level's damaged heading is given with its own line" with scenarios {
  (heading, damaged, reason) = each(
    ("level", "Level", "A level begins with the word level"),
    ("level", "evel", "A level begins with the word level"),
    ("level \"Over the Foil\"\n", "", "heading is missing"),
  )
  on_a_machine(() => {
    pasted = paste_after_my_level(over_the_foil.replace(heading, damaged))
    said = refusal()
    expect said.contains("line 10: ") and said.contains(reason) and saved() == pasted
  })
}

test "a pasted level may begin with a byte-order mark" with scenarios {
  on_a_machine(() => {
    _ = paste_after_my_level("\u{feff}{over_the_foil}")
    shown = press(start(), "n")
    expect shown.contains("Level 16: Over the Foil") and shown.contains("Par 4")
  })
}

test "a pasted line that would fit my level is read as part of it" with scenarios {
  on_a_machine(() => {
    pasted = paste_after_my_level("pad B at 5 3\n")
    expect refusal().contains("line 3: This level is refused. There's no frog for B's pad.")
    expect saved() == pasted
  })
}

type Mishap =
  | lose_start(bytes: u8)
  | lose_end(bytes: u8)
  | lose_line(at: u8)
  | repeat_line(at: u8)
  | change_byte(at: u8, byte: u8)

fn after_mishap(text: Str, mishap: Mishap) -> List<u8> {
  var bytes = copy text.bytes, lines = text.lines().map(line => "{line}\n")
  match mishap {
    // It keeps its cloths. Pieces alone would just be more of the level before them.
    :lose_start(count) => bytes.remove_range(0, count % (text.cut_text("cloths").0.size + 2))
    :lose_end(count) => bytes.truncate(bytes.size - count % bytes.size)
    :change_byte(at, byte) => bytes[at % bytes.size] = byte
    :lose_line(at) => {
      _ = lines.remove(at % lines.size)
      bytes = lines.join("").into_bytes()
    }
    :repeat_line(at) => {
      repeated = copy lines[at % lines.size]
      lines.insert(at % lines.size, repeated)
      bytes = lines.join("").into_bytes()
    }
  }

  bytes
}

// A level's lines can be in any order, so this one has its rows last.
fn with_rows_last(level: Level) -> Text {
  level_text.write(level).lines().sorted_by(line => line.starts_with("row")).join("\n") + "\n"
}

test "damage in a level that's pasted at the end of a sound file is given at a pasted line" (
  seed: u64,
  mishap: Mishap,
  has_rows_last: Bool,
  is_same_table: Bool,
) {
  var rng = random.new(seed)
  mine = samples.random_level(edit rng)
  friends = if is_same_table { mine } else { samples.random_level(edit rng) }
  sound = sample_text + if has_rows_last { with_rows_last(mine) } else { level_text.write(mine) }
  pasted = after_mishap(level_text.write(friends), mishap)
  opened = read(concat([sound, pasted])) catch damage {
    expect 1 <= damage.line_number - sound.count("\n") <= pasted.count(byte => byte == '\n') + 1
    return
  }

  expect opened.own[..2] == [far_pad(), mine]
}
