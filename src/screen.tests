// Helpers that read the screen. They find things on it in their own way, and have to stay apart
// from the code that draws it, since a slip would then change both.
import extra/tui { Frame, Style }
import ./app { App }
import ./hex
import ./palette
import ./playing { screen_of }

const screen_columns = 80

// The line of the screen that has the message.
pub const message_row = 16

pub fn message_of(screen: Str) -> Text { screen.lines()[message_row].trim() }

// The table of foragers is this wide, and what the player recalls lies to its right.
const foragers_width = 49

// What some columns of a line show, with one space between words.
fn words_in(line: Str, start: Int, end: Int) -> Text {
  chars = line.pad_end(screen_columns).char_list()
  chars[start..end].map(char => "{char}").join("").words().list().join(" ")
}

pub fn forager_rows(screen: Str) -> List<Text> {
  screen.lines()
    .filter(line => line.get(0) is some('0'..='9'))
    .map(line => words_in(line, 0, foragers_width))
}

pub fn rows_of(state: App) -> List<Text> { forager_rows(screen_of(state)) }

pub fn has_row_for(state: App, title: Str) -> Bool {
  rows_of(state).any(row => row.contains(title))
}

pub fn recalled(screen: Str, title: Str) -> Text? {
  screen.lines()
    .map(line => words_in(line, foragers_width, screen_columns))
    .first_where(row => row.starts_with(title))
}

// The three characters in the middle of each cell.
pub fn drawn_cells(screen: Str) -> List<Text> {
  rows = screen.lines().map(line => line.pad_end(screen_columns).char_list())
  hex.places.map(place => {
    row = rows[2 * hex.row_of(place) + 2]
    left = 2 * hex.across(place) + 1
    "{row[left]}{row[left + 1]}{row[left + 2]}"
  })
}

// Each character on the screen, with its style.
pub fn styled_chars(frame: Frame) -> List<List<(Char, Style)>> {
  frame.runs().map(row => row.flat_map(run => run.text.char_list().map(char => (char, run.style))))
}

// The cells that have all six walls in the trail's color.
pub fn trail_on(frame: Frame) -> List<hex.Place> {
  chars = styled_chars(frame)
  hex.places.filter(place => {
    (column, row) = (2 * hex.across(place) + 2, 2 * hex.row_of(place) + 2)
    [(-1, -1), (1, -1), (-2, 0), (2, 0), (-1, 1), (1, 1)].all(
      ((across, down)) => chars[row + down][column + across].1 == palette.trail
    )
  })
}
