// One turn: the rod is rubbed and set down, and the frogs hop.
import ./board { Board, Direction, Square, gap }
import ./scene { Piece, Scene, Touch }

part proofs/turn

// `charge` is what the rod holds after a rub, whatever it held before.
pub table Cloth | charge: Int {
  fur           | -3
  wool          | -2
  felt          | -1
  cotton        | 1
  silk          | 2
  vinyl         | 3
}

// A turn has a beat for each unit of charge, and a frog hops at most once in each beat.
pub fn Cloth.beats(self) -> Int { @charge.abs() }

pub data Move { cloth: Cloth, square: Square }

pub type Obstacle = edge | metal | frog | frog_beside

spec fn has_room_for_rod(board: Board, frogs: [Piece], square: Square) -> Bool {
  board.has(square)
    and board.surface(square) is :wood | :glass
    and every frog in frogs { gap(frog.square, square) > 1 }
}

// Says why the rod can't be set on a square. It mustn't start out touching anything, since charge
// only flows when a frog lands.
pub fn obstacle(board: Board, frogs: [Piece], square: Square) -> Obstacle? {
  claim (result is none) == has_room_for_rod(board, frogs, square)

  if not board.has(square) { return :edge }
  if frogs.any(frog => frog.square == square) { return :frog }
  if board.surface(square).is_metal { return :metal }
  if frogs.any(frog => frog.square.distance(square) == 1) { return :frog_beside }
  none
}

// Says which way the rod drives a frog, if it does.
fn force(rod: Piece, frog: Piece) -> Direction? {
  if rod.charge == 0 { return none }
  toward = try frog.square.direction_to(rod.square)
  if frog.charge.sign() == rod.charge.sign() { toward.opposite() } else { toward }
}

// Beats count from 0. `after` is the scene once the frog has landed and charge has flowed.
pub data Hop { beat: Size, frog: Size, direction: Direction, touch: Touch, after: Scene }

pub fn Hop.landing(self) -> Square { @after.frogs[@frog].square }

// Says that every frog is on the table, with a square of its own.
pub fn are_apart(board: Board, frogs: [Piece]) -> Bool {
  every at, frog in frogs {
    board.has(frog.square) and every other in 0..at { frogs[other].square != frog.square }
  }
}

spec fn is_orderly(board: Board, scene: Scene) -> Bool {
  are_apart(board, scene.frogs) and every frog in scene.frogs { frog.square != scene.rod.square }
}

spec fn is_in_line(a: Square, b: Square) -> Bool { a.row == b.row or a.column == b.column }

// Says that a charged rod would drive the frog to this square: one square along their line, away if
// their charges are alike and closer if not.
spec fn is_driven(rod: Piece, frog: Piece, to: Square) -> Bool {
  are_alike = (rod.charge > 0 and frog.charge > 0) or (rod.charge < 0 and frog.charge < 0)
  rod.charge != 0
    and frog.square != rod.square
    and is_in_line(frog.square, rod.square)
    and is_in_line(to, rod.square)
    and gap(to, frog.square) == 1
    and gap(to, rod.square) == gap(frog.square, rod.square) + if are_alike { 1 } else { -1 }
}

// The scene as a frog lands on this square, before any charge has flowed.
spec fn landed(before: Scene, frog: Size, square: Square) -> Scene {
  if frog >= before.frogs.size { return before }
  Scene { ..before, frogs: before.frogs.with_item_at(frog, Piece { ..before.frogs[frog], square }) }
}

// Says that one frog moved as the rod drove it and as the hop's arrow shows, that charge was then
// shared or grounded from where it landed, and that only the tray changed the total.
pub spec fn is_lawful(board: Board, before: Scene, hop: Hop) -> Bool {
  hop.frog < before.frogs.size
    and hop.after.frogs.size == before.frogs.size
    and is_driven(before.rod, before.frogs[hop.frog], hop.after.frogs[hop.frog].square)
    and hop.after.frogs[hop.frog].square.column
      == before.frogs[hop.frog].square.column + hop.direction.across
    and hop.after.frogs[hop.frog].square.row
      == before.frogs[hop.frog].square.row + hop.direction.downward
    and hop.after.rod.square == before.rod.square
    and (every at in 0..before.frogs.size {
      at == hop.frog or hop.after.frogs[at].square == before.frogs[at].square
    })
    and landed(before, hop.frog, hop.after.frogs[hop.frog].square)
      .settles_to(board, hop.frog, hop.after, hop.touch)
    and hop.after.total_charge() + hop.touch.drained() == before.total_charge()
}

// Says that the rod is driving this frog toward a free square of the table.
pub spec fn can_hop(board: Board, scene: Scene, frog: Int) -> Bool {
  0 <= frog < scene.frogs.size and any to: Square {
    is_driven(scene.rod, scene.frogs[frog], to) and board.has(to) and not scene.has_piece_on(to)
  }
}

// Returns the hop that a frog would make now, or none if nothing drives it or its way is blocked.
fn hop_by(board: Board, before: Scene, beat: Size, frog: Size) -> Hop? {
  require frog < before.frogs.size
  claim if result is some(hop) {
    hop.beat == beat and hop.frog == frog and is_lawful(board, before, hop)
  }

  claim if result is some(hop) and is_orderly(board, before) { is_orderly(board, hop.after) }

  // A frog that's driven toward a free square does hop.
  claim (result is not none) == can_hop(board, before, frog)

  direction = try force(before.rod, before.frogs[frog])
  landing = before.frogs[frog].square.next(direction)
  if not board.has(landing) or before.is_occupied(landing) { return none }

  var after = before
  after.frogs[frog].square = landing
  touch = after.settle(board, frog)
  Hop { beat, frog, direction, touch, after }
}

// The first frog that can hop goes first. So one that's blocked still gets its hop in this beat if
// the way clears.
fn next_hop(board: Board, before: Scene, beat: Size, have_hopped: [Size]) -> Hop? {
  claim if result is some(hop) {
    is_lawful(board, before, hop) and not have_hopped.has(hop.frog)
  }

  claim if result is some(hop) and is_orderly(board, before) { is_orderly(board, hop.after) }

  claim if result is some(hop) { hop.beat == beat }
  claim every frog in 0..(result?.frog else before.frogs.size) {
    have_hopped.has(frog) or not can_hop(board, before, frog)
  }

  for frog in 0..before.frogs.size {
    if not have_hopped.has(frog) and hop_by(board, before, beat, frog) is some(hop) { return hop }
  }

  none
}

// `start` is the scene just after the rod is set down.
pub data Turn { move: Move, start: Scene, hops: List<Hop> }

// Returns the scene after this many hops.
pub fn Turn.scene(self, hop_count: Size) -> read Scene {
  require hop_count <= @hops.size

  if hop_count == 0 { @start } else { @hops[hop_count - 1].after }
}

pub fn Turn.end(self) -> read Scene { @scene(@hops.size) }

pub spec fn Turn.drained(self) -> Int { @hops.sum(hop => hop.touch.drained()) }

spec fn Turn.is_sound(self, board: Board) -> Bool {
  @end().frogs.size == @start.frogs.size
    and @end().total_charge() + @drained() == @start.total_charge()
    and (every at, hop in @hops { is_lawful(board, @scene(at), hop) })
    and if is_orderly(board, @start) {
      every hop in @hops { is_orderly(board, hop.after) }
    } else {
      true
    }
}

// Says that the frog is among those that hop in this beat, within the first `hop_count` hops.
spec fn has_hopped(hops: [Hop], hop_count: Int, beat: Int, frog: Int) -> Bool {
  any at, hop in hops { at < hop_count and hop.beat == beat and hop.frog == frog }
}

// Says that the beats come in order, and that in each a frog hops at most once, and only when no
// earlier frog that still has its hop can take it.
spec fn Turn.takes_turns(self, board: Board) -> Bool {
  every at, hop in @hops {
    (every earlier in 0..at { @hops[earlier].beat <= hop.beat })
      and not has_hopped(@hops, at, hop.beat, hop.frog)
      and every frog in 0..hop.frog {
        has_hopped(@hops, at, hop.beat, frog) or not can_hop(board, @scene(at), frog)
      }
  }
}

// Says that when this beat ended, every frog had either had its hop or couldn't take it.
spec fn Turn.finishes_beat(self, board: Board, beat: Int) -> Bool {
  any hop_count in 0..=@hops.size {
    (every at, hop in @hops { (at < hop_count) == (hop.beat <= beat) })
      and every frog in 0..@start.frogs.size {
        has_hopped(@hops, hop_count, beat, frog) or not can_hop(board, @scene(hop_count), frog)
      }
  }
}

// Says that the turn has just this many beats, and that each is played in full.
spec fn Turn.keeps_time(self, board: Board, beats: Int) -> Bool {
  @takes_turns(board)
    and (every hop in @hops { hop.beat < beats })
    and every beat in 0..beats { @finishes_beat(board, beat) }
}

spec fn Turn.hops_of(self, frog: Int) -> Int { @hops.count(hop => hop.frog == frog) }

// Says that at some point the rod wasn't driving this frog, or its way was blocked.
spec fn Turn.holds_up(self, board: Board, frog: Int) -> Bool {
  any hop_count in 0..=@hops.size { not can_hop(board, @scene(hop_count), frog) }
}

// Says that each frog hopped this many times, or fewer if it was held up.
spec fn Turn.gives_each_frog(self, board: Board, hop_count: Int) -> Bool {
  every frog in 0..@start.frogs.size {
    @hops_of(frog) == hop_count or (@hops_of(frog) < hop_count and @holds_up(board, frog))
  }
}

// Says that the turn is its move, played by the rules from the frogs that it starts with.
pub spec fn Turn.obeys_the_rules(self, board: Board) -> Bool {
  opaque
  has_room_for_rod(board, @start.frogs, @move.square)
    and @start.rod == Piece { square: @move.square, charge: @move.cloth.charge }
    and @is_sound(board)
    and @keeps_time(board, @move.cloth.charge.abs())
}

// Works out a whole turn, without changing anything. Fails if the rod can't be set there.
pub fn play(board: Board, frogs: [Piece], move: Move) -> Turn {
  claim fails == (obstacle(board, frogs, move.square) is not none)
  claim if succeeds {
    result.move == move and result.start.frogs == frogs and result.obeys_the_rules(board)
  }

  // Whatever the hops say about their beats, no frog gets an extra hop or is cheated of one.
  claim if succeeds { result.gives_each_frog(board, move.cloth.charge.abs()) }

  // The last two follow from `obeys_the_rules`, but they name the harm without using it, so they
  // would catch a slip in it.
  //
  // Only the rub and the tray change the total charge.
  claim if succeeds {
    result.end().total_charge()
      == frogs.sum(frog => frog.charge) + move.cloth.charge - result.drained()
  }

  // No frog falls off the table, or lands on another or on the rod.
  claim if succeeds and are_apart(board, frogs) {
    is_orderly(board, result.end()) and every hop in result.hops { is_orderly(board, hop.after) }
  }

  if obstacle(board, frogs, move.square) is some(reason) { fail reason }

  rod = Piece { square: move.square, charge: move.cloth.charge }
  var turn = Turn { move, start: Scene { frogs, rod }, hops: [] }
  spec start = turn.start
  for beat in 0..move.cloth.beats() {
    invariant turn.move == move and turn.start == start and turn.is_sound(board)
    invariant turn.keeps_time(board, beat) and turn.gives_each_frog(board, beat)

    var have_hopped = List<Size>()
    while next_hop(board, turn.end(), beat, have_hopped) is some(hop) {
      invariant turn.move == move and turn.start == start and turn.is_sound(board)

      // Earlier beats are finished, and `have_hopped` lists the frogs that have hopped in this one.
      invariant turn.is_in_beat(board, beat, have_hopped)
      invariant turn.is_counted(board, beat, have_hopped)

      spec before = turn
      spec had_hopped = have_hopped
      spec latest = hop
      have_hopped.push(hop.frog)
      turn.hops.push(hop)
      proof hop_keeps_time(board, before, latest, turn, had_hopped, have_hopped)
      proof hop_is_counted(board, before, latest, turn, had_hopped, have_hopped)
    }

    proof beat_ends(board, turn, beat, have_hopped)
  }

  turn
}
