// Works out which of the player's levels the file means, after hand edits that may have renumbered,
// renamed or cut them. A fingerprint says which puzzle it is, but twins share theirs, so they're
// told apart by their title, their rubs and their place.
import ./level { Level, RubCount }
import ./level_text
import ./progress { Progress, built_in_count }

// What the file noted of a level when it was saved.
pub data Description { number: Int, fingerprint: Text, rubs: NotedRubs, title: Text }

pub type NotedRubs =
  // The rubs are only noted for a twin, and not even then in older files.
  | unknown
  // This is the level's `chosen_rubs`, so none is automatic.
  | known(RubCount?)
  // A count that the game wouldn't write that way, such as 06. It matches no level.
  | respelled

// A level that a description may mean. The likeliest is the least: the one with the fewest changes
// to its title and its rubs, and then the one that has moved the shortest way.
pub data Candidate { changes: Size = 0, distance: Int = 0, index: Size }

pub Candidate is Ordered

pub data Win { rubs: Int, candidates: List<Candidate> }

pub fn has_twin(progress: Progress, level: Level) -> Bool {
  progress.own.count(other => other.has_puzzle_of(level)) > 1
}

// Lists the player's levels that have the puzzle.
pub fn candidates(progress: Progress, described: Description) -> List<Candidate> {
  var found = List<Candidate>()
  for at, level in progress.own {
    if level_text.fingerprint(level) != described.fingerprint { continue }
    index = built_in_count + at
    has_other_rubs = match described.rubs {
      :unknown => false
      :known(chosen) => chosen != level.chosen_rubs
      :respelled => true
    }

    changes = [level.title != described.title, has_other_rubs].count(is_changed => is_changed)
    found.push(Candidate { changes, distance: (index + 1 - described.number).abs(), index })
  }

  found
}

// The closest matches in the whole file are settled first, so that the win of a level that was
// edited can't take the place of one that wasn't.
pub fn award(edit progress: Progress, wins: [Win]) {
  var matches = List<(Candidate, Size)>(), is_awarded = List.filled(wins.size, false)
  for at, win in wins {
    matches.append(win.candidates.map(candidate => (candidate, at)))
  }

  matches.sort()

  // A win joins another on one level only if every level with its puzzle has one.
  for may_join in [false, true] {
    for (candidate, at) in matches {
      if is_awarded[at] or (progress.bests[candidate.index] is not none and not may_join) {
        continue
      }

      progress.record_win(candidate.index, wins[at].rubs)
      is_awarded[at] = true
    }
  }
}
