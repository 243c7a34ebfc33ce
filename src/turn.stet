// One turn: the rod is rubbed and set down, and the frogs hop.
import ./board { Board, Direction, Square }
import ./scene { Piece, Scene, Touch }

// `charge` is what the rod holds after a rub, whatever it held before.
pub table Cloth | charge: Int {
  fur           | -3
  wool          | -2
  felt          | -1
  cotton        | 1
  silk          | 2
  vinyl         | 3
}

// A turn has a beat for each unit of charge, and a frog hops at most once in each beat.
pub fn Cloth.beats(self) -> Int { @charge.abs() }

pub data Move { cloth: Cloth, square: Square }

pub type Obstacle = edge | metal | frog | frog_beside

// Says why the rod can't be set on a square. It mustn't start out touching anything, since charge
// only flows when a frog lands.
pub fn obstacle(board: Board, frogs: [Piece], square: Square) -> Obstacle? {
  if not board.has(square) { return :edge }
  if frogs.any(frog => frog.square == square) { return :frog }
  if board.surface(square).is_metal { return :metal }
  if frogs.any(frog => frog.square.distance(square) == 1) { return :frog_beside }
  none
}

// Says which way the rod drives a frog, if it does.
fn force(rod: Piece, frog: Piece) -> Direction? {
  if rod.charge == 0 { return none }
  toward = try frog.square.direction_to(rod.square)
  if frog.charge.sign() == rod.charge.sign() { toward.opposite() } else { toward }
}

// `after` is the scene once the frog has landed and charge has flowed.
pub data Hop { frog: Size, direction: Direction, touch: Touch, after: Scene }

pub fn Hop.landing(self) -> Square { @after.frogs[@frog].square }

// Returns the hop that a frog would make now, or none if nothing drives it or its way is blocked.
fn hop_by(board: Board, before: Scene, frog: Size) -> Hop? {
  require frog < before.frogs.size

  direction = try force(before.rod, before.frogs[frog])
  landing = before.frogs[frog].square.next(direction)
  if not board.has(landing) or before.is_occupied(landing) { return none }

  var after = before
  after.frogs[frog].square = landing
  touch = after.settle(board, frog)
  Hop { frog, direction, touch, after }
}

// The first frog that can hop goes first. So one that's blocked still gets its hop in this beat if
// the way clears.
fn next_hop(board: Board, before: Scene, have_hopped: [Size]) -> Hop? {
  for frog in 0..before.frogs.size {
    if not have_hopped.has(frog) and hop_by(board, before, frog) is some(hop) { return hop }
  }

  none
}

// `start` is the scene just after the rod is set down.
pub data Turn { start: Scene, hops: List<Hop> }

// Returns the scene after this many hops.
pub fn Turn.scene(self, hop_count: Size) -> read Scene {
  require hop_count <= @hops.size

  if hop_count == 0 { @start } else { @hops[hop_count - 1].after }
}

pub fn Turn.end(self) -> read Scene { @scene(@hops.size) }

// Works out a whole turn, without changing anything. Fails if the rod can't be set there.
pub fn play(board: Board, frogs: [Piece], move: Move) -> Turn {
  if obstacle(board, frogs, move.square) is some(reason) { fail reason }

  rod = Piece { square: move.square, charge: move.cloth.charge }
  var turn = Turn { start: Scene { frogs, rod }, hops: [] }
  for _ in 0..move.cloth.beats() {
    var have_hopped = List<Size>()
    while next_hop(board, turn.end(), have_hopped) is some(hop) {
      have_hopped.push(hop.frog)
      turn.hops.push(hop)
    }
  }

  turn
}
