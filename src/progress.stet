// All that lasts from one run to the next: the player's own levels, each level's best win, and the
// level that's open.
import ./level { Level }
import ./levels

// The player's levels follow the built-in ones, and an index counts through both.
pub const built_in_count = levels.all.size

pub type Progress {
  pub readonly own: List<Level>,
  // The fewest rubs with which each level has been won.
  pub readonly bests: List<Size?>,
  pub readonly level_index: Size,
}
  claim @own.size <= 12 and @bests.size == built_in_count + @own.size
  claim @level_index < @bests.size

pub data NoRoom {}

pub const no_room_message = "You already have twelve levels of your own, which is the most."

pub fn Progress.new() -> Progress {
  Progress { own: [], bests: List.filled(built_in_count, none), level_index: 0 }
}

pub fn Progress.level_count(self) -> Size { @bests.size }

pub fn Progress.level(self, index: Size) -> read Level {
  require index < @level_count()

  if index < built_in_count { levels.all[index] } else { @own[index - built_in_count] }
}

pub fn Progress.current(self) -> read Level { @level(@level_index) }

pub fn Progress.is_on_own_level(self) -> Bool { @level_index >= built_in_count }

pub fn Progress.is_full(self) -> Bool { @own.size == 12 }

pub fn Progress.open(edit self, index: Size) {
  require index < @level_count()
  claim @level_index == index and @own == old @own and @bests == old @bests

  @level_index = index
}

pub fn Progress.record_win(edit self, index: Size, rubs: Size) {
  require index < @level_count()
  claim @own == old @own and @level_index == old @level_index
  claim @bests[index] is some(best) and best <= rubs
  claim every at, had in old @bests {
    if at == index and not (had is some(best) and best <= rubs) {
      @bests[at] == rubs
    } else {
      @bests[at] == had
    }
  }

  @bests[index] = min(@bests[index] else rubs, rubs)
}

// Puts a level after the last, and opens it.
pub fn Progress.add(edit self, take added: Level) fails NoRoom {
  claim fails == (old @own.size == 12)
  claim if fails { self == old self }
  claim if succeeds {
    @own == old @own + [old added] and @bests == old @bests + [none] and @current() == old added
  }

  if @is_full() { fail NoRoom {} }
  @level_index = @bests.size
  @own.push(added)
  @bests.push(none)
}

// Replaces the level that's open.
pub fn Progress.replace(edit self, take replacement: Level) {
  require @is_on_own_level()
  spec before = old self
  claim @level_index == before.level_index and @bests.size == before.bests.size
  claim @current() == old replacement
  claim every at in 0..@bests.size { at == @level_index or @level(at) == before.level(at) }

  // A win is kept just when its puzzle is.
  claim every at, best in before.bests {
    (now, was) = (@level(at), before.level(at))
    is_same =
      (now.board, now.frogs, now.pads, now.cloths) == (was.board, was.frogs, was.pads, was.cloths)
    @bests[at] == if is_same { best } else { none }
  }

  if not replacement.has_puzzle_of(@current()) { @bests[@level_index] = none }
  @own[@level_index - built_in_count] = replacement
}

// Deletes the level that's open, and opens the one that moves up, or else the one before.
pub fn Progress.delete(edit self) {
  require @is_on_own_level()
  spec before = old self
  claim @bests.size == before.bests.size - 1

  // Every other level is still there, in the same order and with its own win.
  claim every at in 0..@bests.size {
    was_at = if at < before.level_index { at } else { at + 1 }
    @level(at) == before.level(was_at) and @bests[at] == before.bests[was_at]
  }

  _ = @own.remove(@level_index - built_in_count)
  _ = @bests.remove(@level_index)
  @level_index = min(@level_index, @bests.size - 1)
}

// What a game has that its file doesn't. A deletion loses nothing, and nor does the open level.
pub data Unsaved { levels: List<Level> = [], has_wins: Bool = false }

// Compares the game with each state that its file may be in. Levels can be alike in every way, so
// they and their wins are counted, and a saved one stands for only one.
pub fn Progress.unsaved(self, saved: [Progress]) -> Unsaved {
  // No level or win is passed over unless the file is sure to have it.
  claim every mine in @own {
    result.levels.has(mine) or every held in saved { held.own.has(mine) }
  }

  claim result.has_wins or every index, best in @bests {
    if best is some(rubs) {
      every held in saved { held.has_won(@level(index), rubs) }
    }
  }

  // And there's no false alarm once the game is saved.
  claim if every held in saved { held.own == @own and held.bests == @bests } {
    result == Unsaved {}
  }

  var unsaved = Unsaved {}
  for at, mine in @own {
    copies = @own[..at + 1].count(other => other == mine)
    if saved.any(held => held.own.count(other => other == mine) < copies) {
      unsaved.levels.push(mine)
    }
  }

  for index, best in @bests {
    rubs = best else continue
    wins = @count_wins(@level(index), rubs)
    if saved.any(held => held.count_wins(@level(index), rubs) < wins) { unsaved.has_wins = true }
  }

  unsaved
}

spec fn Progress.has_won(self, like: Level, rubs: Int) -> Bool {
  any index, best in @bests {
    best is some(taken) and taken <= rubs and @level(index) == like
  }
}

// Counts the levels that are just like this one, and have been won in this many rubs or fewer.
fn Progress.count_wins(self, like: Level, rubs: Size) -> Size {
  List
    .filled_by(@level_count(), index => {
      @bests[index] is some(best) and best <= rubs and @level(index) == like
    })
    .count(is_won => is_won)
}
