// What the workshop shows, and what each key does there.
import colors { ColorSupport }
import extra/term_ui as ui
import extra/tui { Run }
import ./app { App }
import ./board { Direction, Surface }
import ./draft { Draft }
import ./ink { words }
import ./keys
import ./level { letters }
import ./picture { Picture }
import ./question_view
import ./turn { Cloth }
import ./widgets { table_height }
import ./workshop { Workshop }

table surface_key(surface: Surface) -> Char {
  :wood  => 'w'
  :foil  => 'f'
  :glass => 'g'
  :tray  => 't'
}

// Each key, with the columns and the rows that it adds.
const size_keys: [(Char, Int, Int); 4] = [('<', -1, 0), ('>', 1, 0), ('[', 0, -1), (']', 0, 1)]

const workshop_keys: [(Str, Str); 12] = [
  ("Arrows", "move the cursor"),
  ("w f g t", "lay wood, foil, glass or tray"),
  ("A B C D", "put that frog here"),
  ("a b c d", "put that pad here"),
  ("", "(again to remove)"),
  ("+ -", "this frog's charge"),
  ("1 to 6", "cloth on or off"),
  ("< >", "narrower, wider"),
  ("[ ]", "shorter, taller"),
  ("r R", "more, fewer rubs: 1 to 6 or automatic"),
  ("n", "type a new title"),
  ("u", "undo an edit"),
]

pub fn show(edit app: App, palette: ColorSupport) {
  workbench(app, palette)
  if edit app.workshop is some(shop) and shop.typed_title is not none and app.prompt is none {
    return title_field(edit shop)
  }

  ui.column(height: :fixed(2), () => match app.prompt {
    some(:question(asked)) => question_view.ask(edit app, asked)
    else => ui.text(app.workshop?.notice else "", style: ink.warning)
  })

  ui.label("Enter check it and keep it   Esc back to the game   ? rules   q quit", style: ink.quiet)
  handle_keys(edit app)
}

fn workbench(app: App, palette: ColorSupport) {
  shop = app.workshop else return
  ui.row(() => {
    ui.label(
      "Workshop, on a copy of level {app.progress.level_index + 1}",
      style: ink.good,
      width: :fill,
    )
    ui.label(describe_rubs(shop.draft))
  })

  widgets.tip(describe_cursor(shop), app.save_failure)
  ui.row(height: :fixed(table_height), () => {
    widgets.table_panel(shop.draft.title, Picture.of_draft(shop.draft, shop.cursor, palette))
    ui.panel(
      "Keys",
      width: :fill,
      () => for (names, job) in workshop_keys {
        ui.row(() => {
          ui.label(names, style: ink.good, width: :fixed(9))
          ui.text(job, width: :fill)
        })
      },
    )
  })

  cloth_choices(shop.draft)
}

fn handle_keys(edit app: App) {
  edit shop = app.workshop else return
  clear_notice_at_any_key(edit shop)
  handle_edit_keys(edit shop)
  if ui.is_pressed(:enter) { app.keep_draft() }
  if ui.is_pressed(:escape) { app.leave_workshop() }
  if ui.is_pressed(:char('?')) { app.prompt = :rules }
}

fn clear_notice_at_any_key(edit shop: Workshop) {
  ui.intercept_keys(_ => {
    shop.notice = none
    false
  })
}

fn handle_edit_keys(edit shop: Workshop) {
  for direction in Direction.all {
    if ui.is_pressed(keys.arrow(direction)) { shop.move_cursor(direction) }
  }

  here = shop.cursor
  for surface in Surface.all {
    if ui.is_pressed(:char(surface_key(surface))) { shop.apply(:lay(here, surface)) }
  }

  for letter, name in letters {
    if ui.is_pressed(:char(Char(name[0]))) { shop.apply(:toggle_frog(letter, here)) }
    if ui.is_pressed(:char(Char(name[0].lower_ascii()))) { shop.apply(:toggle_pad(letter, here)) }
  }

  if ui.is_pressed(:char('+')) { shop.apply(:add_charge(here, 1)) }
  if ui.is_pressed(:char('-')) { shop.apply(:add_charge(here, -1)) }
  for at, cloth in Cloth.all {
    if not ui.is_pressed(:char(Char('1' + u8(at)))) { continue }
    others = shop.draft.cloths.filter(other => other != cloth)
    shop.apply(:choose_cloths(if shop.draft.cloths.has(cloth) { others } else { others + [cloth] }))
  }

  for (key, columns, rows) in size_keys {
    if not ui.is_pressed(:char(key)) { continue }
    shop.apply(:resize(shop.draft.board.columns + columns, shop.draft.board.rows + rows))
  }

  if ui.is_pressed(:char('r')) { shop.step_rubs(1) }
  if ui.is_pressed(:char('R')) { shop.step_rubs(-1) }
  if ui.is_pressed(:char('n')) { shop.typed_title = "" }
  if ui.is_pressed(:char('u')) or keys.is_backspace_pressed() { shop.undo() }
}

// One piece can hide another, or the surface, so this says all that's on the square.
fn describe_cursor(shop: Workshop) -> Text {
  (board, here) = (shop.draft.board, shop.cursor)
  var things: List<Text> = [board.surface(here).name]
  if shop.draft.frog_on(here) is some(letter) { things.push("frog {letters[letter]}") }
  for letter, pad in shop.draft.pads {
    if pad == here { things.push("{letters[letter]}'s pad") }
  }

  "The table is {board.columns} by {board.rows}. "
    + "Column {here.column + 1}, row {here.row + 1}: {things.join(", ")}."
}

fn describe_rubs(shown: Draft) -> Text {
  if shown.chosen_rubs is some(count) { "Rubs: {count}" } else { "Rubs: automatic (par + 1)" }
}

fn cloth_choices(shown: Draft) {
  var runs: List<Run> = [words("Cloths ")]
  for at, cloth in Cloth.all {
    runs.append([
      words(" {at + 1}"),
      widgets.cloth_label(cloth, is_chosen: shown.cloths.has(cloth)),
    ])
  }

  ui.styled_text(runs, wraps: false)
}

fn title_field(edit shop: Workshop) {
  clear_notice_at_any_key(edit shop)
  edit typed = shop.typed_title else return
  var is_finished = false
  ui.row(() => {
    ui.label("New title: ")
    is_finished = ui.text_input("title", edit typed)
  })

  ui.label(shop.notice else "", style: ink.warning)
  ui.label("Enter use this title   Esc keep the old one", style: ink.quiet)
  if is_finished { shop.finish_title() }
  if ui.is_pressed(:escape) { shop.typed_title = none }
}
