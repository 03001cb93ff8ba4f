import ./app { App }
import ./playing { frame_after, screen_after, screen_of }

// What the help shows at this size, with one space between words.
fn help_words(size: (Int, Int) = (80, 24), keys: Str = "") -> Text {
  var state = App.new(1)
  frame_after(edit state, keys, size).text().words().list().join(" ")
}

test "the game opens on the help, which fits the screen" {
  shown = screen_of(App.new(1))
  expect shown.contains("needs 2400 in 24 days") and shown.contains("Enter play")
  expect not shown.contains("…")
}

test "the help warns that the count may be too high" {
  expect help_words()
    .contains(each("count is from memory", "the colony eats", "store a little extra"))
}

const help_topics: List<Text> = [
  "T H E R E C E I V I N G B E E",
  "Unload the foragers, and carry their nectar to empty cells.",
  "A load makes its drops × its sweetness in honey. The colony needs 2400 in 24 days.",
  "Your count is from memory of the cells, and the colony eats, so store a little extra.",
  "You can't carry it all. But you choose who waits, and a forager who is",
  "unloaded quickly dances, and recruits resting foragers to her flowers;",
  "kept a while goes back alone;",
  "left waiting gives up on them. Sweet loads make her more patient.",
  "Other receivers unload those that you leave, but too late for a dance.",
  "Fields bloom and fade where you can't see. Taste loads to find the rich ones.",
  "When their foragers start coming home late, look for the next.",
  "Time passes only when you act. Squeezing past a bee takes two turns.",
  "w e >@< you, or (@) laden ... dance floor",
  "a s d walk; s waits >1< waiting forager c brood",
  "z x (or the arrows) ~8- dancing forager │ │ empty cell",
  "t taste «o< leaving forager ░▒█ poor to rich honey",
  "1-6 unload >z< resting forager · not felt yet",
  "Space store >n< nurse; r, receiver » the door",
  "Enter play q quit m more: the errands c, f and k",
]

test "on any screen that's large enough, the help tells all that a player needs" (
  spare_columns: u8,
  spare_rows: u8,
) {
  shown = help_words(each((80, 24), (80 + Int(spare_columns), 24 + Int(spare_rows))))
  expect help_topics.filter(topic => not shown.contains(topic)) == []
}

const errand_topics: List<Text> = [
  "It costs every turn that it would by hand",
  "c carries your load to an empty cell, and stores it.",
  "You don't stop for foragers.",
  "f finds you a forager, when you have no load.",
  "or after 10 waits.",
  "so you can turn one down and press f again.",
  "k keeps the foragers beside you waiting, until one changes her mind.",
  "until one is gone or would do something else if unloaded.",
  "Taste first, or you stop whenever one may have changed her mind.",
  "The cells that you stood on have blue walls, until time next passes.",
  "Enter play q quit m back to the first page",
]

test "on any screen that's large enough, the help's second page explains the errands" (
  spare_columns: u8,
  spare_rows: u8,
) {
  shown = help_words(each((80, 24), (80 + Int(spare_columns), 24 + Int(spare_rows))), "m")
  expect errand_topics.filter(topic => not shown.contains(topic)) == [] and not shown.contains("…")
}

test "m turns the help's pages, and the help always opens on the first" {
  expect help_words(keys: each("mm", "m\r?", "m??")) == help_words()
  expect screen_after("s" + each("m", "?mcfk\r")) == screen_after("s")
}
