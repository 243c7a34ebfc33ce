// Reads the keys that several screens use.
import extra/term_ui as ui
import extra/tui { Event, Key }
import ./board { Direction }

pub table arrow(direction: Direction) -> Key {
  :up    => :up
  :down  => :down
  :left  => :left
  :right => :right
}

// Some terminals send Backspace as Ctrl-H.
pub fn is_backspace_pressed() -> Bool {
  ui.is_pressed(:backspace) or ui.is_pressed(:char('h'), mods: :ctrl)
}

// Ctrl-C and Ctrl-Z have to get through.
pub fn is_for_the_terminal(event: Event) -> Bool { event is :key(:char('c' | 'z'), :ctrl) }

// `intercept_keys` alone would miss a key that has no name, such as the keypad's 5.
pub fn on_any_key(handler: fn(Event) -> Bool) {
  ui.intercept_keys(handler)
  ui.on_event(event => event is :unknown(_) and handler(event))
}
