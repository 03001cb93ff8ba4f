// The keys, and then the screen as a whole. Each part of the screen has tests beside its own code.
import ./bots { Bot }
import ./comb { Bee }
import ./game
import ./playing {
  app_around, at_autumn, frame_after, frame_of, new_summer, open_session, place_after, render,
  screen_after, screen_of, state_after,
}
import ./scenes { Neighbor }
import ./screen { drawn_cells, forager_rows, message_of }

test "the six keys around s walk to the six cells around the player" {
  expect ["w", "e", "a", "d", "z", "x"].map(key => place_after(key))
    == hex.neighbors(place_after("s"))
}

test "the arrows walk too, and up and down keep to a column" {
  expect place_after("\x1b[D") == hex.at(0, 3) and place_after("\x1b[C") == hex.at(2, 3)
  expect place_after("\x1b[A\x1b[A") == hex.at(1, 1) and place_after("\x1b[B\x1b[B") == hex.at(1, 5)
}

test "a number unloads that forager, and Space stores her load" {
  unloaded = screen_after("ssssst3")
  expect unloaded.contains("calls resting foragers to the bramble!")
    and unloaded.contains("Carrying 5 × 9")
  expect screen_after("ssssst3 ").contains("The dance floor is kept clear.")

  stored = screen_after("ssssst3dddd ")
  expect stored.contains("You store 45 honey.") and stored.contains("Honey counted 45/2400")
}

test "the first load goes as README.md shows" {
  met = screen_after("f")
  expect met.contains("»>3<│>@<│>r<│") and met.contains("│...│>z<│")
  expect message_of(met) == "You meet a forager after 1 turn."
  expect forager_rows(met) == ["3 Bramble 29 0 5 × ?"]

  laden = screen_after("f3")
  expect message_of(laden) == "She dances, and calls resting foragers to the bramble!"
  expect laden.contains("Carrying 5 × 9")

  stored = screen_after("f3c")
  expect message_of(stored) == "You store 45 honey after 5 turns."
  expect stored.contains("Honey counted 45/2400")
}

test "walking off the comb, or tasting with nobody there, is refused and costs no turn" {
  (keys, key, message) =
    each(("a", "a", "The comb ends here."), ("", "t", "No forager is waiting beside you."))
  expect message_of(screen_after(keys + key)) == message
  expect game.are_alike(state_after(keys + key).game, state_after(keys).game)
}

test "Space is refused on the brood or a full cell, and the player keeps her load" {
  (keys, message, load) = each(
    ("ssssst3dddddd ", "A larva lives in this cell.", "5 × 9"),
    ("f3cf3d ", "This cell already holds nectar.", "6 × 4"),
  )
  shown = screen_after(keys)
  expect message_of(shown) == message and shown.contains("Carrying {load}")
}

test "a forager keeps her number when another lands beside the player" {
  expect forager_rows(screen_after("s")) == ["3 Bramble 29 0 5 × ?"]
  expect screen_after("s").contains(">3<│>@<")
  expect forager_rows(screen_after("st")) == ["1 Clover 28 0 5 × ?", "3 Bramble 29 1 5 × 9 dance"]

  unloaded = screen_after("st3")
  expect unloaded.contains("Carrying 5 × 9")
  expect unloaded.contains("She dances, and calls resting foragers to the bramble!")
}

const numbered_sides: [(Int, Direction); 6] = [
  (1, :up_left),
  (2, :up_right),
  (3, :left),
  (4, :right),
  (5, :down_left),
  (6, :down_right),
]

test "in any crowd, the comb, the table and the keys number each forager by her side" (
  here: hex.Place,
  neighbors: [Neighbor; 6],
) {
  start = app_around(scenes.surrounded(here, neighbors))
  var rows = List<Text>()
  wax = game.true_comb(start.game)
  shown = screen_of(start)
  for (number, side) in numbered_sides {
    var pressed = copy start, expected = copy start
    if hex.step(here, side) is some(place)
        and wax.spots[place].bee is some(Bee { role: :waiting(arrival), load: some(load) }) {
      expect drawn_cells(shown)[place] == ">{number}<"
      rows.push("{number} {load.flower.title} 25 {50 - arrival.landed_at} {load.drops} × ?")
      expected.play(:unload(place))
    }

    _ = frame_after(edit pressed, "{number}")
    expect (pressed.news, pressed.game.senses()) == (expected.news, expected.game.senses())
  }

  expect forager_rows(shown) == rows
}

test "a forager who's kept waiting loses heart" {
  expect screen_after("s".repeat(12) + "1").contains("She heads back to the clover")
  expect screen_after("s".repeat(20) + "1").contains("She gives up on the clover")
}

test "a number that no forager has does nothing" {
  expect forager_rows(screen_after("sssss"))
    == ["1 Clover 28 3 5 × ?", "3 Bramble 29 4 5 × ?", "4 Thistle 25 0 6 × ?"]
  expect screen_after("sssss" + each("2", "5", "6", "256")) == screen_after("sssss")
}

test "nobody takes the number of a forager who goes during a taste" {
  waits = "s".repeat(27)
  expect forager_rows(screen_after(waits)) == ["1 Clover 28 25 5 × ?", "4 Thistle 25 22 6 × ?"]

  tasted = screen_after(waits + "t")
  expect forager_rows(tasted) == ["4 Thistle 25 23 6 × 1 give up"]
  expect tasted.contains("Clover     28      1")
  expect screen_after(waits + "t1") == tasted
}

test "no time passes behind the help, or the question about quitting" {
  expect screen_after("sq").contains("Abandon this summer?")
  expect screen_after(each("s?ddd\r", "sqdddn", "s?cfk\r", "sqcfkn")) == screen_after("s")
}

test "Escape closes either page of the help, or the question about quitting, and no time passes" {
  opened = "s" + each("?", "?m", "q")
  expect screen_after(opened) != screen_after("s")
  expect screen_after(opened + "\x1b") == screen_after("s")
  expect state_after(opened + "\x1b").game.senses().now == 1
}

test "q asks before it abandons a summer, unless the terminal is too small to play in" {
  (columns, has_quit) = each((80, false), (79, true))
  var state = state_after("s")
  var session = open_session(edit state, (columns, 24))
  session.send_keys("q")
  _ = render(edit session, edit state)
  expect session.has_quit() == has_quit
}

test "the whole screen is dark, whatever the terminal's own colors" {
  var state = new_summer()
  for row in frame_after(edit state, "", (100, 30)).runs() {
    expect row.all(run => run.style.background == palette.black)
    expect row.sum(run => run.text.char_count()) == 100
  }
}

test "a screen of any size shows the hive, or doesn't let time pass" (columns: u8, rows: u8) {
  var state = new_summer()
  fits = columns >= 80 and rows >= 24
  expect frame_after(edit state, "s", (Int(columns), Int(rows))).text().contains(">@<") == fits
  expect (state.game.senses().now == 1) == fits
}

test "a screen that's too small says so, and shows nothing else" {
  var state = new_summer()
  expect frame_after(edit state, "", (79, 24)).text().trim()
    == "The hive needs a terminal of 80 by 24. Enlarge this one, or press q to quit."
}

test "no keys leave anything cut off the screen" (seed: u32, choices: List<u8>) {
  var state = App.new(seed)
  var session = open_session(edit state)
  for choice in choices {
    events = session.active_events()
    session.send_event(events[choice % events.size])
    frame = render(edit session, edit state)
    expect not frame.text().contains("…")
  }
}

test "all summer, the screen is the same whatever lies outside or more than a step away" {
  var state = new_summer()
  elsewhere = [App.new(2), at_autumn(:fair, seed: 3)]
  while state.game.reckoning() is none {
    shown = frame_of(state).runs()
    for far in elsewhere {
      twin = App { ..state, seed: far.seed, game: game.spliced(state.game, far.game) }
      expect frame_of(twin).runs() == shown
    }

    state.play(Bot.choosy.choose(state.game))
  }
}
