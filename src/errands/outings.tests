// What the screen shows of any errand, and whole summers of them.
import ../app { App }
import ../comb
import ../game
import ../hex
import ../palette
import ../playing { frame_after, frame_of, new_summer, place_after, screen_of, state_after }
import ../screen { message_of, message_row, rows_of, styled_chars, trail_on }

// Presses an errand's key, and checks its message. All else has to be as after the keys `by_hand`,
// apart from the color of some walls.
pub fn expect_errand(edit state: App, key: Str, by_hand: Str, message: Str) {
  var twin = copy state
  frame = frame_after(edit state, key)
  expected = styled_chars(frame_after(edit twin, by_hand))
  expect message_of(frame.text()) == message
  expect game.are_alike(state.game, twin.game)

  for row, chars in styled_chars(frame) {
    if row == message_row { continue }
    for column, (char, style) in chars {
      expect char == expected[row][column].0
      expect style == expected[row][column].1
        or (style == palette.trail and "\u{2571} \u{2572}│»".char_list().has(char))
    }
  }
}

fn trail_after(keys: Str) -> List<hex.Place> { trail_on(frame_of(state_after(keys))) }

test "the cells that the player stood on during an errand have walls of their own color" {
  expect trail_after("ssssst3c")
    == ["", "x", "xd", "xdd", "xddd"].map(steps => place_after("ssssst3" + steps))
  expect trail_after("ssssst3cf") == ["wa", "w", ""].map(steps => place_after("ssssst3c" + steps))
  expect trail_after("f") == [place_after("")]
  expect trail_after("af") == [comb.door, place_after("")]
}

test "the trail stays until time next passes" {
  expect trail_after("ssssst3cf" + each("c", " ", "1", "?\r", "qn")) == trail_after("ssssst3cf")

  var state = new_summer()
  frame = frame_after(edit state, "ssssst3cf" + each("s", "t", "3", "d"))
  expect frame.runs().all(row => row.all(run => run.style != palette.trail))
}

test "the next summer starts with no trail" { expect trail_after("s".repeat(719) + "fn") == [] }

// This is c with a load, else the lowest number in the table, else f.
fn key_by_rule(state: App) -> Text {
  if screen_of(state).contains("Carrying") { return "c" }
  if rows_of(state).first() is some(row) { row[..1] } else { "f" }
}

test "a summer of errands takes 111 keys, and autumn cuts the last one short" {
  var state = new_summer(), keys = ""
  var before_carries = List<App>()
  while state.game.reckoning() is none {
    key = key_by_rule(state)
    if key == "c" { before_carries.push(state) }
    _ = frame_after(edit state, key)
    keys.add(key)
  }

  expect keys.size == 111 and keys.starts_with("f3cf3cf3c") and keys.ends_with("c")
  for at, by_hand in ["eeed ", "dx ", "dd "] {
    _ = frame_after(edit before_carries[at], by_hand)
    expect game.are_alike(before_carries[at].game, state_after(keys[..3 * at + 3]).game)
  }

  // The cell that the tenth makes for has been filled.
  expect_errand(edit before_carries[9], "c", "edeedd ", "You store 30 honey after 7 turns.")

  var last = before_carries.pop() else panic("no load was carried")
  expect last.game.senses().now == 715
  shown = frame_after(edit last, "xddxd").text()
  expect game.are_alike(last.game, state.game) and shown == screen_of(state)
  expect shown.contains("The comb holds 2137 honey")
  expect shown.contains("570 drops came home: 442 in cells, 38 in bees, 90 eaten.")
}
