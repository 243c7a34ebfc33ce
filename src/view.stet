// What the screen shows, and what each key does.
import colors { ColorSupport }
import extra/term_ui as ui
import extra/tui { Run, Style }
import ./app { App, Hint, Loss, Playback, Question }
import ./board { Direction, Surface }
import ./draft { Draft }
import ./game { Refusal }
import ./hop_list
import ./ink { words }
import ./keys
import ./level { Level }
import ./picture { Picture }
import ./play_keys
import ./progress { Unsaved }
import ./rules_page
import ./scene { Piece }
import ./turn { Cloth, Turn }
import ./widgets { least_columns, least_rows, table_height, table_width }
import ./workshop { Workshop }

part workshop_view

table explain(refusal: Refusal) -> Str {
  :already_won           => "Every frog is home."
  :out_of_rubs           => "No rubs left. Press u to take one back, or r to start again."
  :no_such_cloth         => "This level doesn't have that cloth."
  :blocked(:edge)        => "The rod has to be on the table."
  :blocked(:metal)       => "The rod can't be set on metal."
  :blocked(:frog)        => "The rod can't be set on a frog."
  :blocked(:frog_beside) => "Too close. Leave a square between the rod and every frog."
  :nothing_hops          => "No frog would hop. Line the rod up with one that has room to move."
}

// This runs again after every key or timer, so it changes the state only inside a handler.
// `save_again` is called at q, and returns what's still not saved.
pub fn show(edit app: App, palette: ColorSupport, save_again: fn(edit App) -> Unsaved) {
  ui.with_size((columns, rows) => {
    if columns < least_columns or rows < least_rows { return too_small(edit app, columns, rows) }
    take_answer(edit app)
    if app.is_showing_rules {
      rules_screen(edit app)
    } else if app.workshop is not none {
      workshop_screen(edit app, palette)
    } else {
      play_screen(edit app, palette)
    }
  })

  // This is the q of every screen. A question, the page of rules or a title takes the key first.
  if ui.is_pressed(:char('q')) {
    unsaved = save_again(edit app)
    if app.ask_to_quit(unsaved) { ui.quit() }
  }
}

// The game waits, since a preview that's cut off would hide some hops.
fn too_small(edit app: App, columns: Size, rows: Size) {
  // A question waits too, unless it's about quitting and all of it can be read.
  if app.question is some(:quit(loss)) {
    asked = wording(:quit(loss))
    if columns == 0 or tui.wrap([words(asked)], columns).size > rows {
      return ui.text("Enlarge the window to quit.", style: ink.warning)
    }

    take_answer(edit app)
    return ui.text(asked, style: ink.warning)
  }

  ui.text(
    "The frogs need a window of {least_columns} by {least_rows}. Enlarge it, or press q to quit."
  )
}

pub table wording(question: Question) -> Text {
  :discard_edits     => "Leave and lose your edits? Press y if so, or any other key to stay."
  :quit(loss)        => "Quit and lose {describe_loss(loss)}? Press y if so, or any other key to stay."
  :delete_level      => "Delete this level for good? Press y if so, or any other key to keep it."
  :replace_or_add(_) => "It passes. Press r to replace the level that it was copied from, "
    + "a to add it as a new one, or any other key to go on editing."
}

fn describe_loss(loss: Loss) -> Text {
  unsaved = match (loss.levels, loss.wins) {
    (true, true) => "unsaved levels and wins"
    (true, false) => "unsaved levels"
    (false, true) => "unsaved wins"
    (false, false) => return "your edits"
  }

  if loss.edits { "your edits and {unsaved}" } else { unsaved }
}

// While a question is open, the next key answers it and does nothing else.
fn take_answer(edit app: App) {
  keys.on_any_key(event => {
    if keys.is_for_the_terminal(event) { return false }
    question = app.question.take() else return false
    :key(:char(answer), :plain) = event else return true
    match (question, answer) {
      (:discard_edits, 'y') => app.workshop = none
      (:quit(_), 'y') => ui.quit()
      (:delete_level, 'y') => app.delete_level()
      (:replace_or_add(kept), 'r') => app.replace_level(kept)
      (:replace_or_add(kept), 'a') => app.add_level(kept)
      else => {}
    }

    true
  })
}

fn rules_screen(edit app: App) {
  keys.on_any_key(
    event => not keys.is_for_the_terminal(event) and replace(edit app.is_showing_rules, false)
  )
  ui.panel("How to play", width: :fixed(least_columns), padding: (1, 0), () => rules_page.show())
}

fn play_screen(edit app: App, palette: ColorSupport) {
  play_keys.handle(edit app)
  header(app)
  widgets.tip(app.game.level.tip, app.save_failure)
  ui.row(height: :fixed(table_height), () => {
    tabletop(app, palette)
    side_panel(app)
  })

  supplies(app)
  status(app)
  delete = if app.progress.is_on_own_level() { "   x delete" } else { "" }
  ui.label(
    "Arrows move the rod   Tab cloth   Enter set it down   e workshop{delete}",
    style: ink.quiet,
  )
  ui.label(
    "u undo   r restart   h hint   n/p next/previous level   ? rules   q quit",
    style: ink.quiet,
  )
}

fn header(app: App) {
  var marks = List<Run>()
  for index, best in app.progress.bests {
    mark = match best {
      none => words("·")
      some(rubs) if rubs <= app.progress.level(index).par => words("★", ink.warning)
      some(_) => words("✓", ink.good)
    }

    marks.push(words(" "))
    is_open = index == app.progress.level_index
    marks.push(Run { ..mark, style: Style { ..mark.style, reverse: is_open } })
  }

  ui.row(() => {
    ui.label("Frogs and the Rubbed Rod", style: ink.good, width: :fill)
    ui.styled_text(marks, wraps: false)
  })
}

fn tabletop(app: App, palette: ColorSupport) {
  title = "Level {app.progress.level_index + 1}: {app.game.level.title}"
  drawn = if app.playback is some(shown) {
    playback_picture(app.game.level, shown, palette)
  } else {
    aiming_picture(app, palette)
  }

  widgets.table_panel(title, drawn)
}

fn aiming_picture(app: App, palette: ColorSupport) -> Picture {
  (puzzle, frogs, square) = (app.game.level, app.game.frogs(), app.aim.square)
  is_over = app.game.is_won() or app.game.rubs_left() == 0
  can_set = not is_over and turn.obstacle(puzzle.board, frogs, square) is none
  var drawn = Picture.new(puzzle, if can_set { square } else { none }, palette)
  drawn.draw_frogs(frogs, puzzle.pads)
  if app.preview() is some(previewed) { drawn.draw_preview(previewed) }
  if can_set {
    drawn.draw_rod(Piece { square, charge: app.aim.cloth.charge })
  }

  if not is_over { drawn.draw_cursor(square, has_room: can_set) }

  drawn
}

fn playback_picture(puzzle: Level, shown: Playback, palette: ColorSupport) -> Picture {
  now = shown.turn.scene(shown.hops_shown)
  var drawn = Picture.new(puzzle, if now.rod.charge != 0 { now.rod.square } else { none }, palette)
  drawn.draw_frogs(now.frogs, puzzle.pads)
  drawn.draw_rod(now.rod)
  if shown.turn.hops[..shown.hops_shown].last() is some(hop) and hop.touch != :nothing {
    drawn.draw_sparks(now.pool(puzzle.board, hop.landing()))
  }

  drawn
}

fn side_panel(app: App) {
  if app.playback is some(shown) {
    return ui.panel("Hops", width: :fill, () => hops(shown.turn, shown.wiped, shown.hops_shown))
  }

  if app.game.is_won() { return ui.panel("Home!", width: :fill, () => celebration()) }
  ui.panel("Preview", width: :fill, () => {
    if app.preview() is some(previewed) {
      hops(previewed, app.game.left_on_rod(), previewed.hops.size)
    }
  })
}

fn celebration() {
  ui.spacer()
  for line in [`\  ^‿^  /`, `\(   )/`, `_/ \_`, "", "Ribbit!"] {
    ui.label(line, style: ink.good, align: :center)
  }

  ui.spacer()
}

fn hops(told: Turn, wiped: Int, count: Size) {
  totals = hop_list.totals(told, wiped)
  lines = hop_list.lines(told, least_columns - table_width - 2, table_height - 2 - totals.size)
  for line in lines[..count] { ui.styled_text(line) }
  ui.spacer()
  for line in totals { ui.styled_text(line) }
}

fn supplies(app: App) {
  puzzle = app.game.level
  var cloths: List<Run> = [words("Rub with ")]
  for cloth in puzzle.cloths {
    cloths.push(widgets.cloth_label(cloth, is_chosen: cloth == app.aim.cloth))
  }

  ui.row(() => {
    ui.styled_text(cloths, wraps: false, width: :fill)
    ui.label("Par {puzzle.par}   Rubs left: {app.game.rubs_left()} of {puzzle.rubs}")
  })
}

fn status(app: App) {
  if app.question is some(asked) { return ui.label(wording(asked), style: ink.warning) }
  if app.playback is not none {
    return ui.label("Hop, hop... Press Enter to skip.", style: ink.quiet)
  }

  if app.game.is_won() { return ui.label(praise(app), style: ink.good) }
  if app.hint is some(hint) { return ui.label(advice(hint), style: ink.warning) }
  previewed = app.game.preview(app.aim) catch refusal {
    return ui.label(explain(refusal), style: ink.warning)
  }

  if app.game.level.is_solved_by(previewed.end().frogs) {
    ui.label("That gets every frog home. Press Enter!", style: ink.good)
  } else {
    ui.label("Press Enter to rub the rod and set it here.")
  }
}

fn advice(hint: Hint) -> Text {
  match hint {
    :lined_up(rubs) => "Hint: set the rod here. You're {rubs.with_noun("rub", "rubs")} from home."
    :hopeless => "Hint: there's no way home from here. Press u to take a rub back."
  }
}

fn praise(app: App) -> Text {
  (used, par) = (app.game.turns.size, app.game.level.par)
  verdict = if used <= par { "★ Perfect!" } else { "It can be done in {par}." }
  next = if app.progress.bests.all(best => best is not none) {
    "You've won every level!"
  } else {
    "Press Enter to go on."
  }

  "Home in {used.with_noun("rub", "rubs")}. {verdict} {next}"
}
