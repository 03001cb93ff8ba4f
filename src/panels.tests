import ./hex
import ./playing { app_around, frame_after, screen_after }
import ./scenes
import ./screen { forager_rows, message_of, recalled }

test "six foragers all fit, and those who were slower than the rest are marked late" {
  offers = List.filled_by(6, index => Offer {
    flower: :heather,
    drops: 6,
    sweetness: 9,
    trip_turns: 25 + 2 * index,
    waited: 120,
  })

  felt = scenes.crowd(200, offers)
  var known = Memory.new(), session = ui.Session.new((80, table_rows))
  known.note(felt)
  shown =
    session.render((edit provider) => with ui.View = edit provider { tables(felt, known) }).text()
  expect shown.contains("1 Heather   25      120     6 × 9  give up")
  expect shown.contains("6 Heather   35 late 120     6 × 9  give up")
}

test "a forager's row shows her sweetness and her mood only after a taste" {
  expect screen_after("sssss").contains("3 Bramble   29      4       5 × ?        ")
  expect screen_after("ssssst").contains("3 Bramble   29      5       5 × 9  dance")
  expect screen_after("ssssst").contains("Bramble    29      9")
}

test "taking a load tastes it and no other, and a refusal teaches nothing" {
  (keys, news) = each(("sssss3", "She dances"), ("sssss31", "You're full."))
  shown = screen_after(keys)
  expect shown.contains(news) and shown.contains("Carrying 5 × 9")
  expect forager_rows(shown) == ["1 Clover 28 4 5 × ?", "4 Thistle 25 1 6 × ?"]
  expect recalled(shown, "Bramble") == "Bramble 29 9"
  expect recalled(shown, "Clover") == "Clover 28" and recalled(shown, "Thistle") == "Thistle 25"
}

test "a day lasts 30 turns, and a taste's age counts from the forager's landing" {
  (waits, day, row) = each(
    (22, "Day 1/24", "Bramble 29 9"),
    (23, "Day 2/24", "Bramble 29 9"),
    (24, "Day 2/24", "Bramble 29 9 1d ago"),
  )
  shown = screen_after("ssssst3" + "s".repeat(Size(waits)))
  expect shown.starts_with(day) and recalled(shown, "Bramble") == row
}

test "the line of keys names the errands and the help" {
  expect screen_after("").lines()[23].trim()
    == "weadzx walk  s wait  t taste  1-6 unload  c carry  f find  k keep  ? help"
}

test "the hint says what there is to do" {
  (keys, advice) = each(
    ("", "Foragers come in at the door (»). Look around, or wait."),
    ("s", "Press t to taste, or a forager's number to unload her."),
    ("ssssst3dddd", "You squeeze past. This cell is empty. Press Space to store your load."),
  )
  expect message_of(screen_after(keys)) == advice
}

test "the hints name the errands" {
  expect message_of(screen_after("ssssst3x")).contains("Press c")
  expect message_of(screen_after("ssssst3cd")).contains("Press f")
}

test "a hint still fits after the news of a squeeze" {
  expect screen_after("sssssta")
    .contains("You squeeze past. Unload a forager by her number, or look for a better one.")
}

test "the hints that name an errand still fit after the news of a squeeze" {
  expect message_of(screen_after("ssssst3a"))
    == "You squeeze past. Find an empty cell for your load. Press c to carry it there."

  var state = app_around(scenes.surrounded(hex.at(12, 3), [:resting; 6]))
  expect message_of(frame_after(edit state, "d").text())
    == "You squeeze past. The foragers are on the dance floor, to the left. Press f."
}
