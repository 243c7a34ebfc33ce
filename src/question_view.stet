// Puts a question to the player.
//
// A key never answers a question that can't be seen, because `ask` is the only function that takes
// an answer, and it draws the question too.
import extra/term_ui as ui
import extra/tui
import ./app { App, Question }
import ./ink { words }
import ./keys
import ./progress { Unsaved }

// The next key answers the question and does nothing else. A screen calls this where it has room
// for the whole question, and before its own handlers, since the earliest gets a key first.
pub fn ask(edit app: App, asked: Question) {
  ui.text(wording(asked), style: ink.warning)
  keys.on_any_key(event => {
    if keys.is_for_the_terminal(event) { return false }
    app.prompt = none
    if event is :key(:char(key), :plain) { answer(edit app, asked, key) }
    true
  })
}

// A window that's too small for the game may be too small for the question, which then waits.
pub fn ask_to_quit_if_it_fits(edit app: App, asked: Question, columns: Size, rows: Size) {
  if columns == 0 or tui.wrap([words(wording(asked))], columns).size > rows {
    return ui.text("Enlarge the window to quit.", style: ink.warning)
  }

  ask(edit app, asked)
}

fn answer(edit app: App, asked: Question, key: Char) {
  match (asked, key) {
    (:discard_edits, 'y') => app.workshop = none
    (:quit(_, _), 'y') => ui.quit()
    (:delete_level, 'y') => app.delete_level()
    (:replace_or_add(kept), 'r') => app.replace_level(kept)
    (:replace_or_add(kept), 'a') => app.add_level(kept)
    else => {}
  }
}

pub fn wording(asked: Question) -> Text {
  match asked {
    :discard_edits => "Leave and lose your edits? Press y if so, or any other key to stay."
    :quit(unsaved, has_edits) =>
      "Quit and lose {describe_loss(unsaved, has_edits)}? Press y if so, or any other key to stay."
    :delete_level => "Delete this level for good? Press y if so, or any other key to keep it."
    :replace_or_add(_) => "It passes. Press r to replace the level that it was copied from, "
      + "a to add it as a new one, or any other key to go on editing."
  }
}

fn describe_loss(unsaved: Unsaved, has_edits: Bool) -> Text {
  lost = match (not unsaved.levels.is_empty(), unsaved.has_wins) {
    (true, true) => "unsaved levels and wins"
    (true, false) => "unsaved levels"
    (false, true) => "unsaved wins"
    (false, false) => return "your edits"
  }

  if has_edits { "your edits and {lost}" } else { lost }
}
