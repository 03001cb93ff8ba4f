// What the screen shows, and what each key does.
import extra/term_ui as ui
import ./app { App }
import ./comb_view
import ./hex { Direction }
import ./palette

const screen_columns = 80
const screen_rows = 24

// These keys lie around s as a cell's neighbors lie around it.
table walking_key(direction: Direction) -> Char {
  :up_left    => 'w'
  :up_right   => 'e'
  :left       => 'a'
  :right      => 'd'
  :down_left  => 'z'
  :down_right => 'x'
}

pub fn show(edit state: App) {
  if ui.is_pressed(:char('q')) { ui.quit() }
  ui.with_size((columns, rows) => {
    if columns < screen_columns or rows < screen_rows {
      return ui.text(
        "The hive needs a terminal of {screen_columns} by {screen_rows}. Enlarge this one, or press q to quit."
      )
    }

    margins = (Size((columns - screen_columns) / 2), Size((rows - screen_rows) / 2))
    ui.column(height: :fill, padding: margins, style: palette.plain, () => show_hive(edit state))
  })
}

fn show_hive(edit state: App) {
  for direction in Direction.all {
    if ui.is_pressed(:char(walking_key(direction))) { state.play(:walk(direction)) }
  }

  if ui.is_pressed(:char('s')) { state.play(:wait) }

  felt = state.game.senses()
  ui.canvas(
    height: :fixed(comb_view.height),
    (edit frame) => comb_view.draw(edit frame, felt, state.game.memory),
  )
}
