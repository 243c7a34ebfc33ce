// Chooses the screen, and handles q, which works on them all.
import colors { ColorSupport }
import extra/term_ui as ui
import ./app { App }
import ./play_screen
import ./progress { Unsaved }
import ./question_view
import ./rules_page
import ./widgets { least_columns, least_rows }
import ./workshop_screen

// This runs again after every key or timer, so it changes the state only inside a handler.
// `find_unsaved` is called at q. It may try a failed save again first, and note how that went.
pub fn show(edit app: App, palette: ColorSupport, find_unsaved: fn(edit App) -> Unsaved) {
  ui.with_size((columns, rows) => {
    if columns < least_columns or rows < least_rows { return too_small(edit app, columns, rows) }
    if app.prompt is some(:rules) {
      rules_page.show(edit app)
    } else if app.workshop is not none {
      workshop_screen.show(edit app, palette)
    } else {
      play_screen.show(edit app, palette)
    }
  })

  // This is the q of every screen. A question, the page of rules or a title takes the key first.
  if ui.is_pressed(:char('q')) {
    unsaved = find_unsaved(edit app)
    if app.ask_to_quit(unsaved) { ui.quit() }
  }
}

// The game waits, since a preview that's cut off would hide some hops. So does any question but
// the one about quitting.
fn too_small(edit app: App, columns: Size, rows: Size) {
  if app.prompt is some(:question(asked)) and asked is :quit(_, _) {
    return question_view.ask_to_quit_if_it_fits(edit app, asked, columns, rows)
  }

  ui.text(
    "The frogs need a window of {least_columns} by {least_rows}. Enlarge it, or press q to quit."
  )
}
