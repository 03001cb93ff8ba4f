import ../playing { app_around, new_summer, screen_after, state_after }
import ../scenes
import ./outings { expect_errand }

test "c carries a load to an empty cell, and stores it" {
  var state = state_after("ssssst3")
  expect_errand(edit state, "c", "xddd ", "You store 45 honey after 7 turns.")
}

test "c stores at once on an empty cell" {
  var state = state_after("ssssst3dddd")
  expect_errand(edit state, "c", " ", "You store 45 honey after 1 turn.")
}

test "c is refused with no load, and costs nothing" {
  var state = new_summer()
  expect_errand(edit state, "c", "", "You have nothing to store.")
}

test "c stops when the last cell that might be empty proves full, and is then refused" {
  summer = scenes.nearly_full(hex.at(12, 3), [hex.at(15, 3)], really_empty: [hex.at(7, 0)])
  var state = app_around(summer)
  expect_errand(edit state, "c", "dd", "You know of no empty cell after 2 turns.")
  expect_errand(edit state, "c", "", "You know of no empty cell.")
  expect state.game.senses().carried is not none
}

test "c passes a cell that proves full, and makes for the next" {
  cells = [hex.at(14, 3), hex.at(17, 3)]
  var state = app_around(scenes.nearly_full(hex.at(12, 3), cells, cells[1..]))
  expect_errand(edit state, "c", "ddddd ", "You store 20 honey after 6 turns.")
}

test "c uses a cell that it finds eaten empty on the way" {
  cells = [hex.at(17, 3), hex.at(13, 4)]
  var state = app_around(scenes.nearly_full(hex.at(12, 3), cells[..1], cells))
  expect_errand(edit state, "c", "dx ", "You store 20 honey after 3 turns.")
}

test "c does nothing behind the help or the question about quitting, even with a load" {
  expect screen_after("ssssst3" + each("?c\r", "qcn")) == screen_after("ssssst3")
}
