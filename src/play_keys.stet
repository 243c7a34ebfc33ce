// What each key does in play, and the timer that makes the frogs hop.
import extra/term_ui as ui
import ./app { App }
import ./board { Direction }
import ./keys

pub const hop_time = 260ms

table steering_letter(direction: Direction) -> Char {
  :up    => 'w'
  :down  => 's'
  :left  => 'a'
  :right => 'd'
}

pub fn handle(edit app: App) {
  run_playback(edit app)
  handle_commands(edit app)
}

// Any key skips to the end of the turn. Enter and Space do only that, so that an impatient player
// doesn't make a move whose preview they haven't seen. For the same reason they do nothing if they
// come just too late to skip.
fn run_playback(edit app: App) {
  now = ui.elapsed()
  keys.on_any_key(event => {
    is_skip_key = event is :key(:enter | :char(' '), _)
    if is_skip_key and app.is_just_after_hopping(now) { return true }

    was_playing = app.playback is not none
    app.skip_playback()
    was_playing and is_skip_key
  })

  if app.playback is not none and ui.every("hop", hop_time) { app.advance_playback(now) }
}

fn handle_commands(edit app: App) {
  // A hint is shown until the next key.
  ui.intercept_keys(_ => {
    app.forget_hint()
    false
  })

  for direction in Direction.all {
    (arrow, letter) = (keys.arrow(direction), steering_letter(direction))
    if ui.is_pressed(arrow) or ui.is_pressed(:char(letter)) { app.move_rod(direction) }
  }

  if ui.is_pressed(:tab) or ui.is_pressed(:char('c')) { app.next_cloth() }
  if ui.is_pressed(:enter) or ui.is_pressed(:char(' ')) { app.confirm() }
  if ui.is_pressed(:char('u')) or keys.is_backspace_pressed() { app.undo() }
  if ui.is_pressed(:char('r')) { app.restart() }
  if ui.is_pressed(:char('h')) { app.give_hint() }
  if ui.is_pressed(:char('?')) { app.prompt = :rules }
  if ui.is_pressed(:char('n')) { app.change_level(1) }
  if ui.is_pressed(:char('p')) { app.change_level(-1) }
  if ui.is_pressed(:char('e')) { app.open_workshop() }
  if app.progress.is_on_own_level() and ui.is_pressed(:char('x')) {
    app.prompt = :question(:delete_level)
  }
}
