import ../app { App }
import ../playing { frame_after, frame_of, new_summer, screen_after, screen_of, state_after }
import ../screen { has_row_for, message_of, rows_of, trail_on }
import ./outings { expect_errand }

fn expect_kept(edit state: App, waits: Size, message: Str) {
  expect_errand(edit state, "k", "s".repeat(waits), message)
  expect trail_on(frame_of(state)) == [state.game.senses().underfoot.place]
}

test "k waits until a forager would do something else" {
  var state = state_after("ssssst")
  expect_kept(edit state, 5, "The clover forager would now go back, after 5 turns.")
  expect_kept(edit state, 3, "The thistle forager would now go back, after 3 turns.")
  expect_kept(edit state, 1, "The clover forager would now give up, after 1 turn.")
}

test "if two foragers change together, k tells of the lower number" {
  var state = state_after("ssssstkkk")
  expect_kept(edit state, 3, "The bramble forager would now go back, after 3 turns.")

  rows = rows_of(state)
  expect rows.has("3 Bramble 29 17 5 × 9 go back") and rows.has("4 Thistle 25 13 6 × 1 give up")
  expect message_of(frame_after(edit state, "3").text())
    == "She heads back to the bramble, but tells nobody."
}

test "k stops when a forager is gone, and is refused once the rest would give up" {
  var state = state_after("ssssstkkkk")
  expect_kept(edit state, 9, "The bramble forager is gone, after 9 turns.")
  expect rows_of(state).map(row => row.ends_with("give up")) == [true, true]
  expect_errand(edit state, "k", "", "Nobody beside you will change her mind.")
}

test "k is refused with nobody beside the player, and costs nothing" {
  var state = new_summer()
  expect_errand(edit state, "k", "", "Nobody beside you will change her mind.")
}

test "k waits with a load too" {
  var state = state_after("ssssst3")
  expect_kept(edit state, 4, "The clover forager would now go back, after 4 turns.")
  expect screen_of(state).contains("Carrying 5 × 9")
}

test "a forager who comes later doesn't stop k" {
  var state = state_after("ft", seed: 3)
  expect_kept(edit state, 7, "The clover forager would now go back, after 7 turns.")

  before = state_after("ftss", seed: 3)
  after = state_after("ftsss", seed: 3)
  expect not has_row_for(before, "Thistle") and has_row_for(after, "Thistle")
}

test "k follows a forager who's pushed to another side" {
  var state = state_after("f3cft", seed: 11)
  expect has_row_for(state, "3 Heather")
  expect_kept(edit state, 6, "The heather forager would now go back, after 6 turns.")
  expect has_row_for(state, "1 Heather")
}

test "k stops as soon as an untasted forager may have changed her mind" {
  var state = state_after("sssss")
  expect_kept(edit state, 5, "The bramble forager may have changed her mind, after 5 turns.")
  expect_kept(edit state, 1, "The clover forager may have changed her mind, after 1 turn.")
}

test "k stops for untasted foragers even if that's at every turn" {
  var state = state_after("s")
  expect_kept(edit state, 9, "The bramble forager may have changed her mind, after 9 turns.")
  expect_kept(edit state, 1, "The clover forager may have changed her mind, after 1 turn.")
}

test "k tells of a sure change ahead of one that may be" {
  var state = state_after("st" + "s".repeat(14))
  expect rows_of(state)[..2] == ["1 Clover 28 14 5 × ?", "3 Bramble 29 15 5 × 9 dance"]
  expect_kept(edit state, 1, "The clover forager may have changed her mind, after 1 turn.")
  expect_kept(edit state, 1, "The bramble forager would now go back, after 1 turn.")
}

test "autumn cuts k short" {
  shown = screen_after("s".repeat(715) + "tk")
  expect shown.contains("The comb holds 1147 honey")
    and shown == screen_after("s".repeat(715) + "tssss")
}
