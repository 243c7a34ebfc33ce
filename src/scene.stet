// The things on the table that hold charge, and how they share it when they touch.
import ./board { Board, Direction, Square, gap }

part proofs/scene

// A frog or the rod.
pub data Piece { square: Square, charge: Int }

pub data Scene { frogs: List<Piece>, rod: Piece }

pub spec fn Scene.total_charge(self) -> Int { @frogs.sum(frog => frog.charge) + @rod.charge }

// Says that nothing but charge differs between the scenes.
pub spec fn Scene.stands_as(self, other: Scene) -> Bool {
  @rod.square == other.rod.square
    and @frogs.size == other.frogs.size
    and every at in 0..@frogs.size { @frogs[at].square == other.frogs[at].square }
}

pub spec fn Scene.has_piece_on(self, square: Square) -> Bool {
  @rod.square == square or any frog in @frogs { frog.square == square }
}

spec fn is_metal(board: Board, square: Square) -> Bool {
  board.has(square) and board.surface(square) is :foil | :tray
}

spec fn Scene.has_uninsulated_piece_on(self, board: Board, square: Square) -> Bool {
  board.has(square) and board.surface(square) != :glass and @has_piece_on(square)
}

// Two squares touch if they're side by side, and both are metal or both hold a piece that isn't on
// glass.
spec fn Scene.are_touching(self, board: Board, a: Square, b: Square) -> Bool {
  gap(a, b) == 1
    and ((is_metal(board, a) and is_metal(board, b))
      or (@has_uninsulated_piece_on(board, a) and @has_uninsulated_piece_on(board, b)))
}

// Says that a chain of at most this many touches leads from `start` to `end`.
spec fn Scene.has_chain(self, board: Board, start: Square, end: Square, links: Int) -> Bool {
  end == start
    or (links > 0 and any via: Square {
      @has_chain(board, start, via, links - 1) and @are_touching(board, via, end)
    })
}

spec fn Scene.are_joined(self, board: Board, start: Square, end: Square) -> Bool {
  any links: Size { @has_chain(board, start, end, links) }
}

pub fn Scene.is_occupied(self, square: Square) -> Bool {
  claim result == @has_piece_on(square)

  @rod.square == square or @frogs.any(frog => frog.square == square)
}

// Says whether charge flows between two squares that are side by side. It flows from metal to
// metal, and from piece to piece unless one is on glass. A piece is part of the square it's on.
fn Scene.conducts(self, board: Board, from: Square, to: Square) -> Bool {
  claim if gap(from, to) == 1 { result == @are_touching(board, from, to) }

  if not board.has(from) or not board.has(to) { return false }
  (here, there) = (board.surface(from), board.surface(to))
  if here == :glass or there == :glass { return false }
  (here.is_metal and there.is_metal) or (@is_occupied(from) and @is_occupied(to))
}

spec fn Scene.joins(self, board: Board, pool: [Square], square: Square) -> Bool {
  any member in pool { @are_touching(board, member, square) }
}

// Finds the squares that charge can reach from `start`, including that one.
pub fn Scene.pool(self, board: Board, start: Square) -> List<Square> {
  // A square is in the pool just when a chain of touches leads to it.
  claim every square: Square { result.has(square) == @are_joined(board, start, square) }

  // That leaves their order open: `start` is first, and each of the rest touches an earlier one.
  claim result[0] == start
  claim every at in 1..result.size { @joins(board, result[..at], result[at]) }

  var pool: List<Square> = [start], explored = 0
  while explored < pool.size {
    invariant every at in 1..pool.size { @joins(board, pool[..at], pool[at]) }
    invariant every done in pool[..explored] {
      every direction: Direction {
        if @conducts(board, done, done.next(direction)) { pool.has(done.next(direction)) }
      }
    }

    square = pool[explored]
    for direction in Direction.all {
      neighbor = square.next(direction)
      if @conducts(board, square, neighbor) { pool.push_unique(neighbor) }
    }

    explored += 1
  }

  proof pool_is_exact(self, board, start, pool)
  pool
}

spec fn Scene.pieces_on(self, squares: [Square]) -> [Piece] {
  (@frogs + [@rod]).filter(piece => squares.has(piece.square))
}

pub fn Scene.pieces_in(self, pool: [Square]) -> Int {
  claim result == @pieces_on(pool).size

  @frogs.count(frog => pool.has(frog.square)) + if pool.has(@rod.square) { 1 } else { 0 }
}

pub fn Scene.charge_in(self, pool: [Square]) -> Int {
  claim result == @pieces_on(pool).sum(piece => piece.charge)

  @frogs.sum(frog => frog.charge_in(pool)) + @rod.charge_in(pool)
}

fn Piece.charge_in(self, pool: [Square]) -> Int {
  if pool.has(@square) { @charge } else { 0 }
}

// Gives every piece in the pool this charge.
fn Scene.fill(edit self, pool: [Square], charge: Int) {
  claim @stands_as(old self)
  claim every at, frog in old @frogs {
    @frogs[at].charge == if pool.has(frog.square) { charge } else { frog.charge }
  }

  claim @rod.charge == if pool.has(@rod.square) { charge } else { old @rod.charge }
  claim @total_charge()
    == (old self).total_charge() - (old self).charge_in(pool) + charge * (old self).pieces_in(pool)

  spec before = @frogs
  for at in 0..@frogs.size {
    invariant every later in at..before.size { @frogs[later] == before[later] }
    invariant @frogs.sum(frog => frog.charge)
      == before.sum(frog => frog.charge)
        - before[..at].sum(frog => frog.charge_in(pool))
        + charge * before[..at].count(frog => pool.has(frog.square))

    if pool.has(@frogs[at].square) { @frogs[at].charge = charge }
  }

  if pool.has(@rod.square) { @rod.charge = charge }
}

// Shares out the pool's charge. Shares round toward zero, so that plus and minus behave alike.
fn Scene.share(edit self, pool: [Square], lander: Size) {
  require lander < @frogs.size, pool.has(@frogs[lander].square)
  spec before = old self
  spec sharers = before.pieces_on(pool)
  spec heap = sharers.sum(piece => piece.charge)
  spec equal_share = heap / sharers.size
  claim @stands_as(before) and @total_charge() == before.total_charge()
  claim @frogs[lander].charge == heap - equal_share * (sharers.size - 1)
  claim every at, frog in before.frogs {
    at == lander
      or @frogs[at].charge == if pool.has(frog.square) { equal_share } else { frog.charge }
  }

  claim @rod.charge == if pool.has(@rod.square) { equal_share } else { before.rod.charge }

  (total, count) = (@charge_in(pool), @pieces_in(pool))
  @fill(pool, total / count)
  @frogs[lander].charge += total % count
}

// What a frog's landing did. `grounded` holds the charge that the tray took.
pub type Touch = nothing | shared | grounded(Int)

pub spec fn Touch.drained(self) -> Int {
  if self is :grounded(charge) { charge } else { 0 }
}

// Lists the frogs and the rod that are joined to a square.
spec fn Scene.pieces_joined_to(self, board: Board, start: Square) -> [Piece] {
  (@frogs + [@rod]).filter(piece => @are_joined(board, start, piece.square))
}

spec fn Scene.is_grounded(self, board: Board, start: Square) -> Bool {
  any square: Square {
    @are_joined(board, start, square) and board.has(square) and board.surface(square) == :tray
  }
}

// Says that charge flowed as it should when the frog `lander` landed. Everything that's joined to
// it gets an equal share, and it gets the remainder too, unless the tray takes it all.
pub spec fn Scene.settles_to(self, board: Board, lander: Size, after: Scene, touch: Touch) -> Bool {
  if lander >= @frogs.size or not after.stands_as(self) { return false }
  landing = @frogs[lander].square
  sharers = @pieces_joined_to(board, landing)
  total = sharers.sum(piece => piece.charge)
  is_grounded = @is_grounded(board, landing)
  left = if is_grounded { 0 } else { total }
  equal_share = left / sharers.size
  is_told_right = match touch {
    :grounded(drained) => is_grounded and drained == total
    :shared => not is_grounded and sharers.size > 1
    :nothing => not is_grounded and sharers.size == 1
  }

  is_told_right
    and after.frogs[lander].charge == left - equal_share * (sharers.size - 1)
    and (every at, frog in @frogs {
      at == lander
        or after.frogs[at].charge
          == if @are_joined(board, landing, frog.square) { equal_share } else { frog.charge }
    })
    and after.rod.charge
      == if @are_joined(board, landing, @rod.square) { equal_share } else { @rod.charge }
}

// Lets charge flow after the frog `lander` has landed.
pub fn Scene.settle(edit self, board: Board, lander: Size) -> Touch {
  require lander < @frogs.size
  claim (old self).settles_to(board, lander, self, result)

  // Only the tray changes the total.
  claim @total_charge() + result.drained() == (old self).total_charge()

  pool = @pool(board, @frogs[lander].square)
  proof pool_holds_the_sharers(self, board, @frogs[lander].square, pool)
  prove @is_grounded(board, @frogs[lander].square)
    == any square in pool { board.has(square) and board.surface(square) == :tray }
  if pool.any(square => board.surface(square) == :tray) {
    drained = @charge_in(pool)
    @fill(pool, 0)
    return :grounded(drained)
  }

  @share(pool, lander)
  if @pieces_in(pool) > 1 { :shared } else { :nothing }
}
