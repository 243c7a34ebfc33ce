// The levels, in the order they're played. Each of the first nine teaches one rule.
import ./board { Board, Square }
import ./level { Level }
import ./scene { Piece }

fn at(column: Int, row: Int) -> Square { Square { column, row } }

fn frog(column: Int, row: Int, charge: Int) -> Piece { Piece { square: at(column, row), charge } }

pub const all: List<Level> = [
  Level {
    title: "First Hop",
    tip: "A frog with no charge hops toward the rod, once for each unit on it. "
      + "Move the rod into A's row, beyond its pad, and press Enter.",
    board: Board.new("""
      .....
      .....
      .....
      """),
    frogs: [frog(1, 1, charge: 0)],
    pads: [at(3, 1)],
    cloths: [:silk],
    par: 1,
    rubs: 1,
  },
  Level {
    title: "Cold Shoulder",
    tip: "Like charges repel, and opposites attract. "
      + "Press Tab to rub the rod with another cloth.",
    board: Board.new("""
      .....
      .....
      .....
      """),
    frogs: [frog(2, 1, charge: 1)],
    pads: [at(4, 1)],
    cloths: [:wool, :silk],
    par: 1,
    rubs: 1,
  },
  Level {
    title: "Two at Once",
    tip: "The rod drives every frog in its row and its column. Make one rub do two jobs.",
    board: Board.new("""
      .....
      .....
      .....
      .....
      .....
      """),
    frogs: [frog(3, 2, charge: 1), frog(0, 0, charge: -1)],
    pads: [at(3, 4), at(2, 2)],
    cloths: [:wool, :silk],
    par: 2,
    rubs: 2,
  },
  Level {
    title: "Boing",
    tip: "A frog that lands beside the rod shares its charge. "
      + "Then they're alike, and it bounces away.",
    board: Board.new("""
      ......
      ......
      ......
      ......
      """),
    frogs: [frog(3, 2, charge: 0)],
    pads: [at(0, 3)],
    cloths: [:vinyl],
    par: 2,
    rubs: 2,
  },
  Level {
    title: "Handshake",
    tip: "Frogs side by side share their charge. Any remainder stays with the one that landed.",
    board: Board.new("""
      ......
      ......
      ......
      ......
      """),
    frogs: [frog(2, 1, charge: 3), frog(3, 0, charge: 0)],
    pads: [at(0, 0), at(1, 0)],
    cloths: [:cotton, :silk],
    par: 2,
    rubs: 2,
  },
  Level {
    title: "Long Distance",
    tip: "Frogs on one strip of foil (~~~) share their charge, however far apart they are.",
    board: Board.new("""
      .......
      .=====.
      .......
      .......
      """),
    frogs: [frog(2, 0, charge: 3), frog(4, 1, charge: 0)],
    pads: [at(2, 2), at(4, 0)],
    cloths: [:wool, :cotton],
    par: 2,
    rubs: 2,
  },
  Level {
    title: "Down to Earth",
    tip: "The metal tray (###) is grounded. A frog that lands on it loses all its charge.",
    board: Board.new("""
      ......
      .....#
      ......
      """),
    frogs: [frog(4, 1, charge: 2)],
    pads: [at(2, 1)],
    cloths: [:silk],
    par: 2,
    rubs: 2,
  },
  Level {
    title: "Glass House",
    tip: "A frog or the rod on a glass mat (///) touches nothing, and keeps its charge.",
    board: Board.new("""
      ./....
      ......
      ......
      ..../.
      """),
    frogs: [frog(3, 0, charge: 2), frog(1, 3, charge: -1)],
    pads: [at(5, 0), at(3, 1)],
    cloths: [:felt, :silk],
    par: 2,
    rubs: 2,
  },
  Level {
    title: "Earth Wire",
    tip: "Foil that meets the tray is grounded too.",
    board: Board.new("""
      ......
      ......
      ..=...
      ..=##.
      """),
    frogs: [frog(3, 2, charge: 2), frog(2, 1, charge: 1)],
    pads: [at(1, 2), at(3, 1)],
    cloths: [:silk],
    par: 3,
    rubs: 3,
  },
  Level {
    title: "Clean Slate",
    tip: "A frog with no charge follows any rod. "
      + "From here on you have a spare rub, but the star is for doing without it.",
    board: Board.new("""
      .......
      .====#.
      .=...#.
      .=.....
      .......
      """),
    frogs: [frog(6, 1, charge: -2), frog(0, 3, charge: 3)],
    pads: [at(3, 2), at(4, 3)],
    cloths: [:fur, :silk],
    par: 3,
    rubs: 4,
  },
  Level {
    title: "Brackets",
    tip: "Two strips make two pools. Mind who is standing on each.",
    board: Board.new("""
      .......
      .==.==.
      .=...=.
      .==.==.
      .......
      """),
    frogs: [frog(4, 4, charge: 3), frog(1, 0, charge: 0), frog(5, 1, charge: -2)],
    pads: [at(4, 2), at(3, 2), at(3, 3)],
    cloths: [:wool, :cotton],
    par: 3,
    rubs: 4,
  },
  Level {
    title: "Four Coasters",
    tip: "Gather the frogs in a line, and one rub can move them all.",
    board: Board.new("""
      .......
      ./.=./.
      ...=...
      ./.=./.
      .......
      """),
    frogs: [frog(4, 3, charge: 0), frog(3, 1, charge: 2), frog(5, 1, charge: -3)],
    pads: [at(1, 2), at(2, 1), at(2, 3)],
    cloths: [:felt, :vinyl],
    par: 3,
    rubs: 4,
  },
  Level {
    title: "The Workbench",
    tip: "Charge that's left in a frog now decides which way it goes later.",
    board: Board.new("""
      ##.....
      ##..//.
      .......
      .====..
      .......
      """),
    frogs: [frog(0, 3, charge: 1), frog(5, 1, charge: -2), frog(2, 3, charge: 0)],
    pads: [at(2, 1), at(2, 0), at(6, 2)],
    cloths: [:wool, :vinyl],
    par: 4,
    rubs: 5,
  },
  Level {
    title: "Frog Chorus",
    tip: "Four frogs, and everything you've learned.",
    board: Board.new("""
      ...=...
      ./.=./.
      ...=...
      .......
      ..###..
      """),
    frogs: [
      frog(6, 2, charge: 3),
      frog(4, 0, charge: -3),
      frog(3, 2, charge: 0),
      frog(4, 3, charge: 1),
    ],
    pads: [at(1, 2), at(0, 1), at(0, 2), at(4, 2)],
    cloths: [:wool, :vinyl],
    par: 4,
    rubs: 5,
  },
]
