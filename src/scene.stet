// The things on the table that hold charge, and how they share it when they touch.
import ./board { Board, Direction, Square }

// A frog or the rod.
pub data Piece { square: Square, charge: Int }

pub data Scene { frogs: List<Piece>, rod: Piece }

pub spec fn Scene.total_charge(self) -> Int { @frogs.sum(frog => frog.charge) + @rod.charge }

pub fn Scene.is_occupied(self, square: Square) -> Bool {
  @rod.square == square or @frogs.any(frog => frog.square == square)
}

// Says whether charge flows between two squares that are side by side. It flows from metal to
// metal, and from piece to piece unless one is on glass. A piece is part of the square it's on.
fn Scene.conducts(self, board: Board, from: Square, to: Square) -> Bool {
  if not board.has(from) or not board.has(to) { return false }
  (here, there) = (board.surface(from), board.surface(to))
  if here == :glass or there == :glass { return false }
  (here.is_metal and there.is_metal) or (@is_occupied(from) and @is_occupied(to))
}

// Finds the squares that charge can reach from `start`, including that one.
pub fn Scene.pool(self, board: Board, start: Square) -> List<Square> {
  claim result.has(start)

  var pool: List<Square> = [start], explored = 0
  while explored < pool.size {
    square = pool[explored]
    for direction in Direction.all {
      neighbor = square.next(direction)
      if @conducts(board, square, neighbor) { pool.push_unique(neighbor) }
    }

    explored += 1
  }

  pool
}

pub fn Scene.pieces_in(self, pool: [Square]) -> Int {
  @frogs.count(frog => pool.has(frog.square)) + if pool.has(@rod.square) { 1 } else { 0 }
}

pub fn Scene.charge_in(self, pool: [Square]) -> Int {
  @frogs.sum(frog => frog.charge_in(pool)) + @rod.charge_in(pool)
}

fn Piece.charge_in(self, pool: [Square]) -> Int {
  if pool.has(@square) { @charge } else { 0 }
}

// Gives every piece in the pool this charge.
fn Scene.fill(edit self, pool: [Square], charge: Int) {
  for edit frog in @frogs {
    if pool.has(frog.square) { frog.charge = charge }
  }

  if pool.has(@rod.square) { @rod.charge = charge }
}

// Shares out the pool's charge. Shares round toward zero, so that plus and minus behave alike.
fn Scene.share(edit self, pool: [Square], lander: Size) {
  require lander < @frogs.size, pool.has(@frogs[lander].square)

  (total, count) = (@charge_in(pool), @pieces_in(pool))
  @fill(pool, total / count)
  @frogs[lander].charge += total % count
}

// What a frog's landing did. `grounded` holds the charge that the tray took.
pub type Touch = nothing | shared | grounded(Int)

// Lets charge flow after the frog `lander` has landed.
pub fn Scene.settle(edit self, board: Board, lander: Size) -> Touch {
  require lander < @frogs.size

  pool = @pool(board, @frogs[lander].square)
  if pool.any(square => board.surface(square) == :tray) {
    drained = @charge_in(pool)
    @fill(pool, 0)
    return :grounded(drained)
  }

  @share(pool, lander)
  if @pieces_in(pool) > 1 { :shared } else { :nothing }
}
