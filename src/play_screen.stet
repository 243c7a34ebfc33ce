// What the screen shows in play.
import colors { ColorSupport }
import extra/term_ui as ui
import extra/tui { Run, Style }
import ./app { App, Hint, Playback }
import ./game { Refusal }
import ./hop_list
import ./ink { words }
import ./level { Level }
import ./picture { Picture }
import ./play_keys
import ./question_view
import ./scene { Piece }
import ./turn { Turn }
import ./widgets { least_columns, table_height, table_width }

pub fn show(edit app: App, palette: ColorSupport) {
  header(app)
  widgets.tip(app.game.level.tip, app.save_failure)
  ui.row(height: :fixed(table_height), () => {
    tabletop(app, palette)
    side_panel(app)
  })

  supplies(app)
  if app.prompt is some(:question(asked)) {
    question_view.ask(edit app, asked)
  } else {
    status(app)
  }

  delete = if app.progress.is_on_own_level() { "   x delete" } else { "" }
  ui.label(
    "Arrows move the rod   Tab cloth   Enter set it down   e workshop{delete}",
    style: ink.quiet,
  )
  ui.label(
    "u undo   r restart   h hint   n/p next/previous level   ? rules   q quit",
    style: ink.quiet,
  )

  play_keys.handle(edit app)
}

fn header(app: App) {
  var marks = List<Run>()
  for index, best in app.progress.bests {
    mark = match best {
      none => words("·")
      some(rubs) if rubs <= app.progress.level(index).par => words("★", ink.warning)
      some(_) => words("✓", ink.good)
    }

    marks.push(words(" "))
    is_open = index == app.progress.level_index
    marks.push(Run { ..mark, style: Style { ..mark.style, reverse: is_open } })
  }

  ui.row(() => {
    ui.label("Frogs and the Rubbed Rod", style: ink.good, width: :fill)
    ui.styled_text(marks, wraps: false)
  })
}

fn tabletop(app: App, palette: ColorSupport) {
  title = "Level {app.progress.level_index + 1}: {app.game.level.title}"
  drawn = if app.playback is some(shown) {
    playback_picture(app.game.level, shown, palette)
  } else {
    aiming_picture(app, palette)
  }

  widgets.table_panel(title, drawn)
}

fn aiming_picture(app: App, palette: ColorSupport) -> Picture {
  (puzzle, frogs, square) = (app.game.level, app.game.frogs(), app.aim.square)
  is_over = app.game.is_won() or app.game.rubs_left() == 0
  can_set = not is_over and turn.obstacle(puzzle.board, frogs, square) is none
  var drawn = Picture.new(puzzle, if can_set { square } else { none }, palette)
  drawn.draw_frogs(frogs, puzzle.pads)
  if app.preview() is some(previewed) { drawn.draw_preview(previewed) }
  if can_set {
    drawn.draw_rod(Piece { square, charge: app.aim.cloth.charge })
  }

  if not is_over { drawn.draw_cursor(square, has_room: can_set) }

  drawn
}

fn playback_picture(puzzle: Level, shown: Playback, palette: ColorSupport) -> Picture {
  now = shown.turn.scene(shown.hops_shown)
  var drawn = Picture.new(puzzle, if now.rod.charge != 0 { now.rod.square } else { none }, palette)
  drawn.draw_frogs(now.frogs, puzzle.pads)
  drawn.draw_rod(now.rod)
  if shown.turn.hops[..shown.hops_shown].last() is some(hop) and hop.touch != :nothing {
    drawn.draw_sparks(now.pool(puzzle.board, hop.landing()))
  }

  drawn
}

fn side_panel(app: App) {
  if app.playback is some(shown) {
    return ui.panel("Hops", width: :fill, () => hops(shown.turn, shown.wiped, shown.hops_shown))
  }

  if app.game.is_won() { return ui.panel("Home!", width: :fill, () => celebration()) }
  ui.panel("Preview", width: :fill, () => {
    if app.preview() is some(previewed) {
      hops(previewed, app.game.left_on_rod(), previewed.hops.size)
    }
  })
}

fn celebration() {
  ui.spacer()
  for line in [`\  ^‿^  /`, `\(   )/`, `_/ \_`, "", "Ribbit!"] {
    ui.label(line, style: ink.good, align: :center)
  }

  ui.spacer()
}

fn hops(told: Turn, wiped: Int, count: Size) {
  totals = hop_list.totals(told, wiped)
  lines = hop_list.lines(told, least_columns - table_width - 2, table_height - 2 - totals.size)
  for line in lines[..count] { ui.styled_text(line) }
  ui.spacer()
  for line in totals { ui.styled_text(line) }
}

fn supplies(app: App) {
  puzzle = app.game.level
  var cloths: List<Run> = [words("Rub with ")]
  for cloth in puzzle.cloths {
    cloths.push(widgets.cloth_label(cloth, is_chosen: cloth == app.aim.cloth))
  }

  ui.row(() => {
    ui.styled_text(cloths, wraps: false, width: :fill)
    ui.label("Par {puzzle.par}   Rubs left: {app.game.rubs_left()} of {puzzle.rubs}")
  })
}

fn status(app: App) {
  if app.playback is not none {
    return ui.label("Hop, hop... Press Enter to skip.", style: ink.quiet)
  }

  if app.game.is_won() { return ui.label(praise(app), style: ink.good) }
  if app.hint is some(hint) { return ui.label(advice(hint), style: ink.warning) }
  previewed = app.game.preview(app.aim) catch refusal {
    return ui.label(explain(refusal), style: ink.warning)
  }

  if app.game.level.is_solved_by(previewed.end().frogs) {
    ui.label("That gets every frog home. Press Enter!", style: ink.good)
  } else {
    ui.label("Press Enter to rub the rod and set it here.")
  }
}

table explain(refusal: Refusal) -> Str {
  :already_won           => "Every frog is home."
  :out_of_rubs           => "No rubs left. Press u to take one back, or r to start again."
  :no_such_cloth         => "This level doesn't have that cloth."
  :blocked(:edge)        => "The rod has to be on the table."
  :blocked(:metal)       => "The rod can't be set on metal."
  :blocked(:frog)        => "The rod can't be set on a frog."
  :blocked(:frog_beside) => "Too close. Leave a square between the rod and every frog."
  :nothing_hops          => "No frog would hop. Line the rod up with one that has room to move."
}

fn advice(hint: Hint) -> Text {
  match hint {
    :lined_up(rubs) => "Hint: set the rod here. You're {rubs.with_noun("rub", "rubs")} from home."
    :hopeless => "Hint: there's no way home from here. Press u to take a rub back."
  }
}

fn praise(app: App) -> Text {
  (used, par) = (app.game.turns.size, app.game.level.par)
  verdict = if used <= par { "★ Perfect!" } else { "It can be done in {par}." }
  next = if app.progress.bests.all(best => best is not none) {
    "You've won every level!"
  } else {
    "Press Enter to go on."
  }

  "Home in {used.with_noun("rub", "rubs")}. {verdict} {next}"
}
