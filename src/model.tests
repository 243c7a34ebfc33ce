// Compares whole turns with a slow model, which follows the rules as they're told to the player and
// shares no code with the game.
import ./board { Board, Square }
import ./scene { Piece }
import ./turn { Cloth, Move }

const side = 5

type Coordinate = Int where 0 <= it < side
type Charge = Int where -7 <= it <= 7
type Cover = bare | also_bare | foil | also_foil | glass | tray

data Body { x: Int, y: Int, charge: Int }

// The rod is the last body.
data Model { map: Text, bodies: List<Body> }

fn Model.cover(self, x: Int, y: Int) -> u8 { @map[y * (side + 1) + x] }

// Numbers each square, so that the squares of one piece of metal have the same number.
fn Model.metal_numbers(self) -> List<Int> {
  var numbers = List.filled_by(side * side, at => at)
  for _ in 0..side * side {
    for a in 0..side * side {
      for b in [a + 1, a + side] {
        if b >= side * side or (b == a + 1 and b % side == 0) { continue }
        if [a, b].all(at => @cover(at % side, at / side) is '=' | '#') {
          lowest = min(numbers[a], numbers[b])
          (numbers[a], numbers[b]) = (lowest, lowest)
        }
      }
    }
  }

  numbers
}

fn Model.touch(self, metal: [Int], a: Body, b: Body) -> Bool {
  if @cover(a.x, a.y) == '/' or @cover(b.x, b.y) == '/' { return false }
  (a.x - b.x).abs() + (a.y - b.y).abs() == 1 or metal[a.y * side + a.x] == metal[b.y * side + b.x]
}

fn Model.is_grounded(self, metal: [Int], body: Body) -> Bool {
  any at in 0..side * side {
    @cover(at % side, at / side) == '#' and metal[at] == metal[body.y * side + body.x]
  }
}

fn Model.land(edit self, metal: [Int], lander: Int) {
  var group: List<Int> = [lander]
  for _ in 0..@bodies.size {
    for at, body in @bodies {
      if group.any(member => @touch(metal, @bodies[member], body)) { group.push_unique(at) }
    }
  }

  var heap = group.sum(member => @bodies[member].charge)
  if group.any(member => @is_grounded(metal, @bodies[member])) { heap = 0 }

  // Deals the units out like cards, while there are enough to go around.
  for member in group { @bodies[member].charge = 0 }
  while heap.abs() >= group.size {
    for member in group { @bodies[member].charge += heap.sign() }
    heap -= heap.sign() * group.size
  }

  @bodies[lander].charge += heap
}

fn Model.try_hop(edit self, at: Int) -> Bool {
  (frog, rod) = (@bodies[at], @bodies[@bodies.size - 1])
  if rod.charge == 0 or (frog.x != rod.x and frog.y != rod.y) { return false }
  away = if frog.charge * rod.charge > 0 { 1 } else { -1 }
  (x, y) = (frog.x + away * (frog.x - rod.x).sign(), frog.y + away * (frog.y - rod.y).sign())
  if not (0 <= x < side and 0 <= y < side) { return false }
  if @bodies.any(body => body.x == x and body.y == y) { return false }
  @bodies[at] = Body { ..frog, x, y }
  true
}

// Returns the bodies after each hop.
fn Model.play(edit self, beats: Int) -> List<List<Body>> {
  metal = @metal_numbers()
  var history = List<List<Body>>()
  for _ in 0..beats {
    var waiting = List.filled_by(@bodies.size - 1, at => at), place = 0
    while place < waiting.size {
      if @try_hop(waiting[place]) {
        @land(metal, waiting.remove(place))
        history.push(@bodies)
        place = 0
      } else {
        place += 1
      }
    }
  }

  history
}

table symbol(cover: Cover) -> Str {
  :bare or :also_bare => "."
  :foil or :also_foil => "="
  :glass              => "/"
  :tray               => "#"
}

fn body_of(piece: Piece) -> Body {
  Body { x: piece.square.column, y: piece.square.row, charge: piece.charge }
}

test "every turn on a random table matches the model, hop by hop" (
  covers: [[Cover; side]; side],
  placed: [(Coordinate, Coordinate, Charge); 5],
  cloth: Cloth,
) {
  map = covers.map(row => row.map(cover => symbol(cover)).join("")).join("\n")
  table_top = Board.new(map)
  var frogs = List<Piece>()
  for (column, row, charge) in placed {
    square = Square { column, row }
    if frogs.all(frog => frog.square != square) { frogs.push(Piece { square, charge }) }
  }

  for square in table_top.squares() {
    if turn.obstacle(table_top, frogs, square) is not none { continue }
    played = turn.play(table_top, frogs, Move { cloth, square })
    rod = Body { x: square.column, y: square.row, charge: cloth.charge }
    var model = Model { map, bodies: frogs.map(body_of) + [rod] }
    expect played.hops.map(hop => (hop.after.frogs + [hop.after.rod]).map(body_of))
      == model.play(cloth.charge.abs())
  }
}
