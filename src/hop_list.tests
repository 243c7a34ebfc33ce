import ./board { Square }
import ./level
import ./scene { Piece, Touch }

// The charges of four frogs and then the rod. Where they stand is left out.
type Charges = List<Int>

// Every way that the pieces could share or lose their charge at one landing, on any table.
fn landings(before: Charges) -> List<(Touch, Charges)> {
  var outcomes = List<(Touch, Charges)>()
  for members in 1..32 {
    pool = [0, 1, 2, 3, 4].filter(at => ((members >> at) & 1) == 1)
    total = pool.sum(at => before[at])
    with_share = List.filled_by(5, at => if pool.has(at) { total / pool.size } else { before[at] })
    outcomes.push(
      (:grounded(total), List.filled_by(5, at => if pool.has(at) { 0 } else { before[at] }))
    )
    for lander in pool.filter(at => at < 4) {
      var after = copy with_share
      after[lander] += total % pool.size
      outcomes.push((:shared, after))
    }
  }

  outcomes
}

fn scene_of(charges: Charges) -> Scene {
  pieces = charges.map(charge => Piece { square: Square { column: 0, row: 0 }, charge })
  Scene { frogs: copy pieces[..4], rod: pieces[4] }
}

// This allows more than any table does: any pieces may touch, any number of times in a turn.
test "in six rubs on any table, a charge has one digit and a brief line fits the panel" {
  set_time_limit(120s)
  var reached = Set<Charges>()
  for code in 0..7.pow(4) {
    reached.add(List.filled_by(4, at => code / 7.pow(at) % 7 - 3).sorted() + [0])
  }

  for _ in 0..level.most_rubs {
    var waiting = reached.keys()
      .flat_map(charges => [-3, -2, -1, 1, 2, 3].map(rubbed => charges[..4] + [rubbed]))
    while waiting.pop() is some(charges) {
      if reached.has(charges) { continue }
      reached.add(charges)
      for (_, after) in landings(charges) { waiting.push(after[..4].sorted() + [after[4]]) }
    }
  }

  for charges in reached {
    expect charges.all(charge => charge.abs() <= 9)
    for (touch, after) in landings(charges) {
      hop = Hop { beat: 0, frog: 0, direction: :up, touch, after: scene_of(after) }
      expect tui.row_width(line(scene_of(charges), hop, is_brief: true)) <= 27
    }
  }
}
