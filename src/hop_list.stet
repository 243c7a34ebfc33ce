// Tells a turn in words, with a line for every hop.
import extra/tui { Run }
import ./ink { words }
import ./scene { Scene }
import ./turn { Hop, Turn }

// A hop that changes five charges wraps onto a second row. If there's no room for that, the lines
// leave out the word "pool", and then each fits on one.
pub fn lines(told: Turn, columns: Size, rows: Int) -> List<List<Run>> {
  claim result.size == told.hops.size

  full = lines_of(told, is_brief: false)
  if full.sum(runs => tui.wrap(runs, columns).size) <= rows { return full }
  lines_of(told, is_brief: true)
}

fn lines_of(told: Turn, is_brief: Bool) -> List<List<Run>> {
  List.filled_by(told.hops.size, at => line(told.scene(at), told.hops[at], is_brief))
}

// Names the frog and its direction, and then each charge that its landing changes.
fn line(before: Scene, hop: Hop, is_brief: Bool) -> List<Run> {
  var runs: List<Run> = [
    ink.frog_name(hop.frog),
    words(" {hop.direction.arrow}", ink.frog_style(hop.frog)),
  ]
  changes = new_charges(before, hop.after)
  match hop.touch {
    :nothing => {}
    :shared if changes.is_empty() => runs.push(words(" pool, no change", ink.quiet))
    :shared => if not is_brief { runs.push(words(" pool", ink.quiet)) }
    :grounded(_) => runs.push(words(" GND", ink.warning))
  }

  runs + changes
}

fn new_charges(before: Scene, after: Scene) -> List<Run> {
  var runs = List<Run>()
  for at, frog in after.frogs {
    if frog.charge != before.frogs[at].charge {
      runs.append([words(" "), ink.frog_name(at), ink.charge(frog.charge)])
    }
  }

  if after.rod.charge != before.rod.charge {
    runs.append([words(" rod"), ink.charge(after.rod.charge)])
  }

  runs
}

// Accounts for the charge on the frogs and the rod together, from the end of the turn before to the
// last hop. `wiped` is what that turn left on the rod.
pub fn totals(told: Turn, wiped: Int) -> List<List<Run>> {
  (first, last) = (total(told.start), total(told.end()))
  var runs: List<Run> = [words("Total ", ink.quiet), ink.charge(last)]
  if first != last {
    runs.append([words(", grounded ", ink.quiet), ink.charge(first - last)])
  }

  if wiped == 0 { return [runs] }
  [[words("Wiped off the rod ", ink.quiet), ink.charge(wiped)], runs]
}

fn total(counted: Scene) -> Int { counted.frogs.sum(frog => frog.charge) + counted.rod.charge }
