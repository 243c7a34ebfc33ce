// The layout and the parts that the play screen and the workshop share.
import extra/term_ui as ui
import extra/tui { Run, Style }
import ./ink { words }
import ./level { most_columns, most_rows }
import ./picture { Picture }
import ./save_file { Problem }
import ./turn { Cloth }

pub const least_columns = 80
pub const least_rows = 24

// The largest level, with its border.
pub const table_width = most_columns * picture.square_width + 2
pub const table_height = most_rows * picture.square_height + 2

// The two rows below the header. A save that failed takes the text's place.
pub fn tip(text: Str, save_failure: Problem?) {
  ui.column(height: :fixed(2), () => match save_failure {
    none => ui.text(text)
    some(problem) =>
      ui.text("Saving to the file failed: {problem.reason}. {outlook(problem)}", style: ink.warning)
  })
}

fn outlook(problem: Problem) -> Str {
  if problem.needs_new_start {
    "Nothing more will be saved until you quit and start the game again."
  } else {
    "The next change will try again."
  }
}

pub fn table_panel(title: Str, drawn: Picture) {
  ui.panel(title, width: :fixed(table_width), () => ui.canvas((edit frame) => {
    left = max(frame.columns - drawn.frame.columns, 0) / 2
    top = max(frame.rows - drawn.frame.rows, 0) / 2
    frame.put_frame(left, top, drawn.frame)
  }))
}

pub fn cloth_label(cloth: Cloth, is_chosen: Bool) -> Run {
  label = "{cloth.name} {ink.charge(cloth.charge).text}"
  style = ink.charge_style(cloth.charge)
  if is_chosen {
    words("[{label}]", Style { ..style, reverse: true })
  } else {
    words(" {label} ", style)
  }
}
