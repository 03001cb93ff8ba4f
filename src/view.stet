// What the screen shows, and what each key does.
import extra/term_ui as ui
import ./app { App }
import ./comb_view
import ./game { Reckoning }
import ./help
import ./hex { Direction }
import ./hive { Action }
import ./palette
import ./panels
import ./report
import ./senses { Senses }

const screen_columns = 80
const screen_rows = 24
const unloading_keys: [Char; 6] = ['1', '2', '3', '4', '5', '6']

// These keys lie around s as a cell's neighbors lie around it.
table walking_key(direction: Direction) -> Char {
  :up_left    => 'w'
  :up_right   => 'e'
  :left       => 'a'
  :right      => 'd'
  :down_left  => 'z'
  :down_right => 'x'
}

pub fn show(edit state: App) {
  ui.with_size((columns, rows) => {
    if columns < screen_columns or rows < screen_rows {
      if ui.is_pressed(:char('q')) { ui.quit() }
      return ui.text(
        "The hive needs a terminal of {screen_columns} by {screen_rows}. Enlarge this one, or press q to quit."
      )
    }

    margins = (Size((columns - screen_columns) / 2), Size((rows - screen_rows) / 2))
    ui.column(height: :fill, padding: margins, style: palette.plain, () => show_page(edit state))
  })
}

fn show_page(edit state: App) {
  // The key for quitting lies next to two for walking, so a summer in progress needs a second key.
  if ui.is_pressed(:char('q')) {
    if state.is_under_way() { state.is_confirming_quit = true } else { ui.quit() }
  }

  if state.game.reckoning() is some(end) { return show_report(edit state, end) }

  match state.page {
    :help | :errand_help => show_help(edit state)
    :hive => show_hive(edit state)
  }

  if state.is_confirming_quit { confirm_quit(edit state) }
}

fn confirm_quit(edit state: App) {
  ui.dialog("quit", "Abandon this summer?", () => {
    if ui.is_pressed(:char('y')) { ui.quit() }
    if ui.is_pressed(:char('n')) or ui.is_pressed(:escape) { state.is_confirming_quit = false }
    panels.keys([("y", "quit"), ("n", "keep playing")])
  })
}

fn show_help(edit state: App) {
  if ui.is_pressed(:enter) or ui.is_pressed(:escape) or ui.is_pressed(:char('?')) {
    state.page = :hive
  }

  is_first_page = state.page is :help
  if ui.is_pressed(:char('m')) {
    state.page = if is_first_page { :errand_help } else { :help }
  }

  if is_first_page { help.show() } else { help.show_errands() }
  other_page = if is_first_page { "more: the errands c, f and k" } else { "back to the first page" }
  panels.keys([("Enter", "play"), ("q", "quit"), ("m", other_page)])
}

fn show_report(edit state: App, end: Reckoning) {
  report.show(end)
  panels.keys([("n", "next summer"), ("q", "quit"), ("seed {state.seed}", "made this summer")])
  if ui.is_pressed(:char('n')) { state.start_next_summer() }
}

fn show_hive(edit state: App) {
  if pressed_action(state.game.senses()) is some(action) { state.play(action) }
  if ui.is_pressed(:char('c')) { state.run(:carry) }
  if ui.is_pressed(:char('f')) { state.run(:find) }
  if ui.is_pressed(:char('k')) { state.run(:keep) }
  if ui.is_pressed(:char('?')) { state.page = :help }

  felt = state.game.senses()
  known = state.game.memory
  panels.status(felt, known)
  ui.canvas(
    height: :fixed(comb_view.height),
    (edit frame) => comb_view.draw(edit frame, felt, known, state.trail),
  )
  panels.message(state.news, felt)
  panels.tables(felt, known)
  panels.keys([
    ("weadzx", "walk"),
    ("s", "wait"),
    ("t", "taste"),
    ("1-6", "unload"),
    ("c", "carry"),
    ("f", "find"),
    ("k", "keep"),
    ("?", "help"),
  ])
}

fn pressed_action(felt: Senses) -> Action? {
  for direction in Direction.all {
    if ui.is_pressed(:char(walking_key(direction))) { return :walk(direction) }
  }

  // No cell is straight above or below another, so those arrows zigzag.
  is_set_right = hex.row_of(felt.underfoot.place) % 2 == 0
  if ui.is_pressed(:up) {
    return :walk(if is_set_right { :up_left } else { :up_right })
  }

  if ui.is_pressed(:down) {
    return :walk(if is_set_right { :down_left } else { :down_right })
  }

  if ui.is_pressed(:left) { return :walk(:left) }
  if ui.is_pressed(:right) { return :walk(:right) }

  for (place, _) in felt.offers() {
    if ui.is_pressed(:char(unloading_keys[felt.number_at(place) - 1])) { return :unload(place) }
  }

  if ui.is_pressed(:char('s')) { return :wait }
  if ui.is_pressed(:char('t')) { return :taste }
  if ui.is_pressed(:char(' ')) { return :store }
  none
}
