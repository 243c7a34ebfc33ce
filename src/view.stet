// Chooses the screen, and handles q, which works on them all.
import colors { ColorSupport }
import extra/term_ui as ui
import extra/tui
import ./app { App }
import ./ink { words }
import ./play_screen
import ./progress { Unsaved }
import ./question_view { take_answer, wording }
import ./rules_page
import ./widgets { least_columns, least_rows }
import ./workshop_screen

// This runs again after every key or timer, so it changes the state only inside a handler.
// `save_again` is called at q, and returns what's still not saved.
pub fn show(edit app: App, palette: ColorSupport, save_again: fn(edit App) -> Unsaved) {
  ui.with_size((columns, rows) => {
    if columns < least_columns or rows < least_rows { return too_small(edit app, columns, rows) }
    take_answer(edit app)
    if app.is_showing_rules {
      rules_page.show(edit app)
    } else if app.workshop is not none {
      workshop_screen.show(edit app, palette)
    } else {
      play_screen.show(edit app, palette)
    }
  })

  // This is the q of every screen. A question, the page of rules or a title takes the key first.
  if ui.is_pressed(:char('q')) {
    unsaved = save_again(edit app)
    if app.ask_to_quit(unsaved) { ui.quit() }
  }
}

// The game waits, since a preview that's cut off would hide some hops.
fn too_small(edit app: App, columns: Size, rows: Size) {
  // A question waits too, unless it's about quitting and all of it can be read.
  if app.question is some(:quit(loss)) {
    asked = wording(:quit(loss))
    if columns == 0 or tui.wrap([words(asked)], columns).size > rows {
      return ui.text("Enlarge the window to quit.", style: ink.warning)
    }

    take_answer(edit app)
    return ui.text(asked, style: ink.warning)
  }

  ui.text(
    "The frogs need a window of {least_columns} by {least_rows}. Enlarge it, or press q to quit."
  )
}
