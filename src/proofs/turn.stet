// Why the loops of `play` give each beat its hops, in order and in full.
part of turn

// What holds partway through a beat.
spec fn Turn.is_in_beat(self, board: Board, beat: Int, have_hopped: [Size]) -> Bool {
  @takes_turns(board)
    and (every hop in @hops { hop.beat <= beat })
    and (every earlier in 0..beat { @finishes_beat(board, earlier) })
    and every frog: Size {
      have_hopped.has(frog) == has_hopped(@hops, @hops.size, beat, frog)
    }
}

spec fn Turn.follows(self, before: Turn, hop: Hop) -> Bool {
  @start == before.start and @hops == before.hops + [hop]
}

proof fn hop_keeps_time(
  board: Board,
  before: Turn,
  hop: Hop,
  after: Turn,
  had_hopped: [Size],
  have_hopped: [Size],
) {
  require after.follows(before, hop), before.is_in_beat(board, hop.beat, had_hopped)
  require have_hopped == had_hopped + [hop.frog], not had_hopped.has(hop.frog)
  require every frog in 0..hop.frog {
    had_hopped.has(frog) or not can_hop(board, before.end(), frog)
  }

  claim after.is_in_beat(board, hop.beat, have_hopped)

  prove after.takes_turns(board)
}

proof fn beat_ends(board: Board, played: Turn, beat: Size, have_hopped: [Size]) {
  require played.is_in_beat(board, beat, have_hopped)
  require every frog in 0..played.start.frogs.size {
    have_hopped.has(frog) or not can_hop(board, played.end(), frog)
  }

  claim played.keeps_time(board, beat + 1)
}

// Says what `gives_each_frog` does, partway through a beat.
spec fn Turn.is_counted(self, board: Board, beat: Int, have_hopped: [Size]) -> Bool {
  every frog in 0..@start.frogs.size {
    due = beat + Int(have_hopped.has(frog))
    @hops_of(frog) == due or (@hops_of(frog) < due and @holds_up(board, frog))
  }
}

proof fn hop_is_counted(
  board: Board,
  before: Turn,
  hop: Hop,
  after: Turn,
  had_hopped: [Size],
  have_hopped: [Size],
) {
  require after.follows(before, hop), before.is_counted(board, hop.beat, had_hopped)
  require have_hopped == had_hopped + [hop.frog], not had_hopped.has(hop.frog)
  claim after.is_counted(board, hop.beat, have_hopped)
}
