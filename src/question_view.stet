// Words a question, and takes its answer.
import extra/term_ui as ui
import ./app { App, Loss, Question }
import ./keys

pub table wording(question: Question) -> Text {
  :discard_edits     => "Leave and lose your edits? Press y if so, or any other key to stay."
  :quit(loss)        => "Quit and lose {describe_loss(loss)}? Press y if so, or any other key to stay."
  :delete_level      => "Delete this level for good? Press y if so, or any other key to keep it."
  :replace_or_add(_) => "It passes. Press r to replace the level that it was copied from, "
    + "a to add it as a new one, or any other key to go on editing."
}

fn describe_loss(loss: Loss) -> Text {
  unsaved = match (loss.levels, loss.wins) {
    (true, true) => "unsaved levels and wins"
    (true, false) => "unsaved levels"
    (false, true) => "unsaved wins"
    (false, false) => return "your edits"
  }

  if loss.edits { "your edits and {unsaved}" } else { unsaved }
}

// While a question is open, the next key answers it and does nothing else.
pub fn take_answer(edit app: App) {
  keys.on_any_key(event => {
    if keys.is_for_the_terminal(event) { return false }
    question = app.question.take() else return false
    :key(:char(answer), :plain) = event else return true
    match (question, answer) {
      (:discard_edits, 'y') => app.workshop = none
      (:quit(_), 'y') => ui.quit()
      (:delete_level, 'y') => app.delete_level()
      (:replace_or_add(kept), 'r') => app.replace_level(kept)
      (:replace_or_add(kept), 'a') => app.add_level(kept)
      else => {}
    }

    true
  })
}
