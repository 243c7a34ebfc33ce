import random
import ./testing/samples

const far_pad = """
  level "Far Pad"
  row .....
  row .....
  row .....
  cloths silk
  frog A at 2 2 charge 0
  pad A at 5 2
  """

fn numbered(text: Str) -> List<Line> {
  lines = text.lines()
  List.filled_by(lines.size, at => Line { number: at + 1, text: lines[at] })
}

test "a level is written without its par, which is worked out when it's read" {
  expect write(samples.far_pad()) == far_pad + "\n"
  expect read(numbered(far_pad)) == samples.far_pad()
}

test "a number of rubs is a line of its own, even if it's what automatic would give" {
  rubs = each(2..=6)
  written = samples.far_pad(rubs: rubs)
  expect write(written) == "{far_pad}\nrubs {rubs}\n"

  // It can be anywhere in the level.
  next = each("cloths", "frog", "pad A")
  found = read(numbered(far_pad.replace(next, "rubs {rubs}\n{next}")))
  expect found == written and found.rubs == rubs
}

test "any level reads back as it was written" (seed: u64) {
  var rng = random.new(seed)
  written = samples.random_level(edit rng)
  expect read(numbered(write(written))) == written
}

test "any title reads back as it was written" (title: Text) {
  written = samples.far_pad(
    each(title, " a ", "\"", "a \"b\" c", "#", "level \"x\"", "蛙")
  ) catch _ {
    return
  }

  expect read(numbered(write(written))) == written
}

// Some text of Far Pad, what replaces it, and the line and the reason that are then given.
const mistakes: List<(Text, Text, Int, Text)> = [
  ("\"Far Pad\"", "Far Pad", 1, "title in quotes"),
  ("Far Pad", "", 1, "1 to 24 printable"),
  ("Far Pad", "\x1b[2J", 1, "1 to 24 printable"),
  ("row .....\n", "", 1, "no rows"),
  (".....", "........", 2, "3 by 3 to 7 by 5"),
  ("cloths", "row .....\nrow .....\nrow .....\ncloths", 7, "sixth row"),
  ("row .....\ncloths", "cloths", 2, "3 by 3 to 7 by 5"),
  ("row .....\ncloths", "rwo .....\ncloths", 4, "begin with row"),
  (".....\ncloths", "....\ncloths", 4, "as long as the first"),
  (".....\ncloths", "..~..\ncloths", 4, "one of . = / #"),
  ("cloths silk\n", "", 1, "no line of cloths"),
  ("silk", "", 5, "one to three cloths"),
  ("silk", "fur wool felt silk", 5, "one to three cloths"),
  ("silk", "satin", 5, "The cloths are"),
  ("silk", "silk\ncloths fur", 6, "already has its cloths"),
  ("frog A", "frog E", 6, "A, B, C and D"),
  ("at 2 2", "at 6 2", 6, "isn't on the table"),
  ("at 2 2", "at 0 2", 6, "isn't on the table"),
  ("at 2 2", "at 2 -9223372036854775808", 6, "a column and a row"),
  ("charge 0", "charge +4", 6, "-3 to +3"),
  ("charge 0", "charge -9223372036854775808", 6, "-3 to +3"),
  ("charge 0", "charge x", 6, "whole number"),
  (" charge 0", "", 6, "A frog is written"),
  ("charge 0", "charge 0\nfrog A at 2 2 charge 0", 7, "already has frog A"),
  ("charge 0", "charge 0\nfrog B at 2 2 charge 0", 7, "share a square"),
  ("at 5 2", "at 5", 7, "A pad is written"),
  ("at 5 2", "at 5 4", 7, "isn't on the table"),
  ("at 5 2", "at 5 2\npad A at 1 2", 8, "already has A's pad"),
  ("at 5 2", "at 5 2\npar 1", 8, "begin with row"),
  ("at 5 2", "at 5 2\nrubs 0", 8, "1 to 6"),
  ("at 5 2", "at 5 2\nrubs 7", 8, "1 to 6"),
  ("at 5 2", "at 5 2\nrubs 99999999999999999999", 8, "1 to 6"),
  ("at 5 2", "at 5 2\nrubs -3", 8, "one whole number"),
  ("at 5 2", "at 5 2\nrubs 2.5", 8, "one whole number"),
  ("at 5 2", "at 5 2\nrubs 3 4", 8, "one whole number"),
  ("at 5 2", "at 5 2\nrubs", 8, "one whole number"),
  ("at 5 2", "at 5 2\nrubs 3\nrubs 4", 9, "already has its rubs"),
  ("at 5 2", "at 5 2\nrubs 1", 1, "takes 2 rubs to win"),
  ("at 5 2", "at 3 2", 1, "can't be won in four rubs"),
  ("\npad A at 5 2", "", 1, "no pad for A"),
]

test "a mistake is given with its line" {
  (right, wrong, line_number, reason) = each(mistakes)
  found = read(numbered(far_pad.replace(right, wrong))) catch damage {
    expect damage.line_number == line_number and damage.reason.contains(reason)
    return
  }

  panic("{found.title} was read")
}
