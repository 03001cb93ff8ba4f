import ../playing { app_around, frame_after, new_summer, screen_of, state_after }
import ../scenes
import ../screen { has_row_for, rows_of }
import ./outings { expect_errand }

test "f walks back to the floor, and stops at the first new forager" {
  var state = state_after("ssssst3c")
  expect_errand(edit state, "f", "wa", "You meet a forager after 3 turns.")

  [row] = rows_of(state) else panic("there isn't just one row")
  expect row.starts_with("3 Linden ") and row.ends_with(" 13 6 × ?")
}

test "f is refused with a load, and costs nothing" {
  var state = state_after("ssssst3")
  expect_errand(edit state, "f", "", "You're full. Store your load in an empty cell first.")
}

test "f passes over the foragers who were turned down, and waits ten times at most" {
  var state = new_summer()
  for (waits, turns, title) in [
    ("s", "1 turn", "Bramble"),
    ("s", "1 turn", "Clover"),
    ("sss", "3 turns", "Thistle"),
  ] {
    expect not has_row_for(state, title)
    expect_errand(edit state, "f", waits, "You meet a forager after {turns}.")
    expect has_row_for(state, title)
  }

  for _ in 0..3 {
    expect_errand(edit state, "f", "s".repeat(10), "Nobody new comes in 10 turns.")
  }

  expect has_row_for(state, "6 Thistle")

  expect_errand(edit state, "f", "s".repeat(10), "You meet a forager after 10 turns.")
  [row] = rows_of(state) else panic("there isn't just one row")
  expect row.starts_with("1 Clover ") and row.words().get(3) == "0"
}

test "f stops for a forager who looks just like one beside the player, and then passes over both" {
  var state = state_after("fff2cffffff3cff", seed: 825)
  expect_errand(edit state, "f", "s".repeat(6), "You meet a forager after 6 turns.")
  expect rows_of(state) == [
    "1 Heather 50 12 5 × ?",
    "2 Heather 53 6 6 × ?",
    "3 Heather 53 12 5 × ?",
    "5 Heather 53 6 6 × ?",
  ]

  expect_errand(edit state, "f", "s".repeat(9), "You meet a forager after 9 turns.")
  expect rows_of(state).has("6 Heather 52 0 6 × ?")
}

test "f stops for a forager who differs from one beside the player only in being untasted" {
  var state = state_after("f3cf5cff6cfft", seed: 1434)
  expect_errand(edit state, "f", "sss", "You meet a forager after 3 turns.")
  expect rows_of(state)[..2] == ["1 Bramble 17 8 5 × ?", "3 Bramble 17 8 5 × 1 dance"]
}

test "f stops for a look-alike on the way back to the floor" {
  var state = state_after("ff5cf3cf5cf", seed: 2461)
  expect rows_of(state) == ["3 Clover 15 2 6 × ?", "6 Clover 15 3 6 × ?"]
  expect_errand(edit state, "f", "z", "You meet a forager after 1 turn.")
  expect rows_of(state) == ["1 Clover 15 3 6 × ?", "3 Clover 15 4 6 × ?", "4 Clover 15 4 6 × ?"]
}

test "f stops for an untasted forager who comes in place of a tasted one, otherwise alike" {
  var state = state_after("fff5cffffffffftfttf", seed: 821)
  expect has_row_for(state, "1 Heather 23 24 5 × 7")

  after_one = state_after("fff5cffffffffftfttfs", seed: 821)
  expect not has_row_for(after_one, "Heather 23")

  expect_errand(edit state, "f", "sss", "You meet a forager after 3 turns.")
  expect has_row_for(state, "2 Heather 23 27 5 × ?")
}

test "f doesn't stop for a forager who's pushed away and comes back" {
  var state = state_after("fffff", seed: 0)
  away = state_after("fffffssss", seed: 0)
  back = state_after("fffffssssss", seed: 0)
  expect has_row_for(state, "1 Heather 47 12") and has_row_for(back, "1 Heather 47 18")
  expect not has_row_for(away, "Heather")
  expect_errand(edit state, "f", "s".repeat(10), "Nobody new comes in 10 turns.")
}

test "the walk doesn't count toward f's ten waits" {
  var state = app_around(scenes.surrounded(hex.at(5, 3), [:nobody; 6]))
  expect_errand(edit state, "f", "aaaa" + "s".repeat(10), "Nobody new comes in 14 turns.")
}

test "with f alone, summer 1 ends as it does for a player who only waits" {
  var state = new_summer()
  while state.game.reckoning() is none { _ = frame_after(edit state, "f") }

  shown = screen_of(state)
  expect shown.contains("The comb holds 1147 honey")
  expect shown.contains("322 drops came home: 223 in cells, 13 in bees, 86 eaten.")
}
