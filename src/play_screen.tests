import ./board { Board, Square }
import ./levels
import ./progress { Progress, built_in_count }
import ./turn { Move }
import ./testing/player { Player }
import ./testing/samples

test "every level fits the screen" {
  index = each(0..levels.all.size)
  puzzle = levels.all[index]
  var player = Player { app: App.new(index) }
  expect not player.press("").contains("…")
  expect puzzle.board.columns * picture.square_width + 2 <= table_width
  expect puzzle.board.rows * picture.square_height + 2 <= table_height
}

test "every cell of the table has a background" {
  drawn = Picture.new(levels.all[0], none, :true_color).frame
  for row in drawn.runs() {
    expect tui.row_width(row.filter(run => run.style.background != :usual)) == drawn.columns
  }
}

test "the hops fit their panel and the charges their badges, for every move that can be reached" {
  set_time_limit(120s)
  puzzle = levels.all[each(0..levels.all.size)]
  var seen = Set<List<Piece>>(), positions: List<List<Piece>> = [puzzle.frogs]
  for _ in 0..puzzle.rubs {
    for frogs in replace(edit positions, []) {
      for square in puzzle.board.squares() {
        for cloth in puzzle.cloths {
          played = turn.play(puzzle.board, frogs, Move { cloth, square }) catch _ { continue }

          // Whatever led here, there has to be room to say that the largest charge was wiped off.
          // The built-in levels never need the brief lines, so these are the full ones.
          lines = hop_list.lines(played, 80, 99) + hop_list.totals(played, wiped: -9)
          rows = lines.sum(line => tui.wrap(line, least_columns - table_width - 2).size)
          expect rows <= table_height - 2
          expect played.hops.all(hop => {
            (hop.after.frogs + [hop.after.rod]).all(piece => piece.charge.abs() <= 9)
          })

          if not seen.has(played.end().frogs) {
            seen.add(played.end().frogs)
            positions.push(played.end().frogs)
          }
        }
      }
    }
  }
}

test "twelve hops and the totals fit the panel, though two hops change five charges" {
  board = Board.new("/===.=.\n/.=====\n..=.=//\n==/=//=\n....=/.")
  frogs = [(6, 3), (3, 0), (2, 0), (1, 0)].map(((column, row)) => Piece {
    square: Square { column, row },
    charge: -3,
  })

  played = turn.play(board, frogs, Move { cloth: :vinyl, square: Square { column: 6, row: 0 } })
  wiped = each(0, 2)
  var session = ui.Session.new((least_columns - table_width, table_height))
  shown = session
    .render((edit provider) => with ui.View = edit provider {
      ui.panel("Preview", height: :fill, () => hops(played, wiped, played.hops.size))
    })
    .text()

  expect ["↑", "↓", "←", "→"].sum(arrow => shown.count(arrow)) == 12
  expect shown.contains("Total -9") and not shown.contains("…")
  expect shown.contains("Wiped") == (wiped != 0) and shown.contains("pool A") == (wiped == 0)
}

test "my levels follow level 14, and the header has a mark for each of the twelve" {
  var progress = Progress.new()
  for mine in 1..=12 {
    progress.add(samples.far_pad("Mine {built_in_count + mine}"))
  }

  var player = Player { app: App.resume(progress) }
  won = player.press("h\rh\r")
  expect won.contains("Level 26: Mine 26") and won.contains("Perfect")
  expect won.lines()[0] == "Frogs and the Rubbed Rod    {" ·".repeat(built_in_count + 11)} ★"
  expect player.press("\r").contains("Level 1: First Hop")
  expect player.press("n".repeat(built_in_count)).contains("Level 15: Mine 15")
}

test "a title of wide characters is shown in full" {
  var progress = Progress.new()
  progress.add(samples.far_pad("蛙".repeat(24)))
  var player = Player { app: App.resume(progress) }
  expect player.press("").contains("蛙".repeat(24))
}
