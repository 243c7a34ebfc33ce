// Why the search in `Scene.pool` finds just the squares that a chain of touches leads to.
part of scene

spec fn Scene.is_closed(self, board: Board, pool: [Square]) -> Bool {
  every square in pool {
    every other: Square {
      if @are_touching(board, square, other) { pool.has(other) }
    }
  }
}

spec fn Scene.grows_by_touch(self, board: Board, pool: [Square]) -> Bool {
  every at in 1..pool.size { @joins(board, pool[..at], pool[at]) }
}

proof fn chains_stay_inside(scene: Scene, board: Board, start: Square, pool: [Square], links: Int) {
  require pool.has(start), scene.is_closed(board, pool)
  claim every end: Square {
    if scene.has_chain(board, start, end, links) { pool.has(end) }
  }

  if links > 0 { chains_stay_inside(scene, board, start, pool, links - 1) }
}

proof fn members_have_chains(scene: Scene, board: Board, pool: [Square], links: Int) {
  require 0 <= links < pool.size, scene.grows_by_touch(board, pool)
  claim every at in 0..=links { scene.has_chain(board, pool[0], pool[at], links) }

  if links > 0 { members_have_chains(scene, board, pool, links - 1) }
}

proof fn pool_is_exact(scene: Scene, board: Board, start: Square, pool: List<Square>) {
  require pool.size > 0, pool[0] == start
  require scene.is_closed(board, pool), scene.grows_by_touch(board, pool)
  claim every square: Square { pool.has(square) == scene.are_joined(board, start, square) }

  members_have_chains(scene, board, pool, pool.size - 1)
  prove every links: Size {
    every end: Square {
      if scene.has_chain(board, start, end, links) { pool.has(end) }
    }
  } by {
    chains_stay_inside(scene, board, start, pool, links)
  }
}

proof fn pool_holds_the_sharers(scene: Scene, board: Board, start: Square, pool: [Square]) {
  require every square: Square { pool.has(square) == scene.are_joined(board, start, square) }
  claim scene.pieces_on(pool) == scene.pieces_joined_to(board, start)
}
