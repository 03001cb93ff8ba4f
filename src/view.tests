import ./bots { Bot }
import ./comb { Bee, Comb }
import ./game { Neighbor }
import ./playing {
  app_around, at_autumn, frame_after, frame_of, new_summer, open_session, place_after, render,
  screen_after, screen_of, state_after,
}
import ./screen { drawn_cells, forager_rows, message_of, recalled }

test "the six keys around s walk to the six cells around the player" {
  expect ["w", "e", "a", "d", "z", "x"].map(key => place_after(key))
    == hex.neighbors(place_after("s"))
}

test "at first, only the seven cells around the player are drawn" {
  expect screen_after("").contains(">@<") and screen_after("").count("\u{2571}") == 10
}

test "bees aren't drawn in the cells that the player has left behind" {
  shown = screen_after("d".repeat(18))
  walked_row = shown.lines().first_where(line => line.contains(">@<")) else panic("no player")
  expect walked_row.starts_with("»...│...│...│...│...│   │   │ c │ c │ c │   │   │   │   │")
}

test "the whole screen is dark, whatever the terminal's own colors" {
  var state = new_summer()
  for row in frame_after(edit state, "", (100, 30)).runs() {
    expect row.all(run => run.style.background == palette.black)
    expect row.sum(run => run.text.char_count()) == 100
  }
}

test "a screen of any size shows the hive, or doesn't let time pass" (columns: u8, rows: u8) {
  var state = new_summer()
  fits = columns >= 80 and rows >= 24
  expect frame_after(edit state, "s", (Int(columns), Int(rows))).text().contains(">@<") == fits
  expect (state.game.senses().now == 1) == fits
}

test "the arrows walk too, and up and down keep to a column" {
  expect place_after("\x1b[D") == hex.at(0, 3) and place_after("\x1b[C") == hex.at(2, 3)
  expect place_after("\x1b[A\x1b[A") == hex.at(1, 1) and place_after("\x1b[B\x1b[B") == hex.at(1, 5)
}

test "a forager's row shows her sweetness and her mood only after a taste" {
  expect screen_after("sssss").contains("3 Bramble   29      4       5 × ?        ")
  expect screen_after("ssssst").contains("3 Bramble   29      5       5 × 9  dance")
  expect screen_after("ssssst").contains("Bramble    29      9")
}

test "a number unloads that forager, and Space stores her load" {
  unloaded = screen_after("ssssst3")
  expect unloaded.contains("calls resting foragers to the bramble!")
    and unloaded.contains("Carrying 5 × 9")
  expect screen_after("ssssst3 ").contains("The dance floor is kept clear.")

  stored = screen_after("ssssst3dddd ")
  expect stored.contains("You store 45 honey.") and stored.contains("Honey counted 45/2400")
}

test "a forager keeps her number when another lands beside the player" {
  expect forager_rows(screen_after("s")) == ["3 Bramble 29 0 5 × ?"]
  expect screen_after("s").contains(">3<│>@<")
  expect forager_rows(screen_after("st")) == ["1 Clover 28 0 5 × ?", "3 Bramble 29 1 5 × 9 dance"]

  unloaded = screen_after("st3")
  expect unloaded.contains("Carrying 5 × 9")
  expect unloaded.contains("She dances, and calls resting foragers to the bramble!")
}

const numbered_sides: [(Int, Direction); 6] = [
  (1, :up_left),
  (2, :up_right),
  (3, :left),
  (4, :right),
  (5, :down_left),
  (6, :down_right),
]

test "in any crowd, the comb, the table and the keys number each forager by her side" (
  here: hex.Place,
  neighbors: [Neighbor; 6],
) {
  start = app_around(game.surrounded(here, neighbors))
  var rows = List<Text>()
  wax = game.true_comb(start.game)
  shown = screen_of(start)
  for (number, side) in numbered_sides {
    var pressed = copy start, expected = copy start
    if hex.step(here, side) is some(place)
        and wax.spots[place].bee is some(Bee { role: :waiting(arrival), load: some(load) }) {
      expect drawn_cells(shown)[place] == ">{number}<"
      rows.push("{number} {load.flower.title} 25 {50 - arrival.landed_at} {load.drops} × ?")
      expected.play(:unload(place))
    }

    _ = frame_after(edit pressed, "{number}")
    expect (pressed.news, pressed.game.senses()) == (expected.news, expected.game.senses())
  }

  expect forager_rows(shown) == rows
}

test "taking a load tastes it and no other, and a refusal teaches nothing" {
  (keys, news) = each(("sssss3", "She dances"), ("sssss31", "You're full."))
  shown = screen_after(keys)
  expect shown.contains(news) and shown.contains("Carrying 5 × 9")
  expect forager_rows(shown) == ["1 Clover 28 4 5 × ?", "4 Thistle 25 1 6 × ?"]
  expect recalled(shown, "Bramble") == "Bramble 29 9"
  expect recalled(shown, "Clover") == "Clover 28" and recalled(shown, "Thistle") == "Thistle 25"
}

test "a forager who's kept waiting loses heart" {
  expect screen_after("s".repeat(12) + "1").contains("She heads back to the clover")
  expect screen_after("s".repeat(20) + "1").contains("She gives up on the clover")
}

test "a number that no forager has does nothing" {
  expect forager_rows(screen_after("sssss"))
    == ["1 Clover 28 3 5 × ?", "3 Bramble 29 4 5 × ?", "4 Thistle 25 0 6 × ?"]
  expect screen_after("sssss" + each("2", "5", "6", "256")) == screen_after("sssss")
}

test "nobody takes the number of a forager who goes during a taste" {
  waits = "s".repeat(27)
  expect forager_rows(screen_after(waits)) == ["1 Clover 28 25 5 × ?", "4 Thistle 25 22 6 × ?"]

  tasted = screen_after(waits + "t")
  expect forager_rows(tasted) == ["4 Thistle 25 23 6 × 1 give up"]
  expect tasted.contains("Clover     28      1")
  expect screen_after(waits + "t1") == tasted
}

test "the game opens on the help, which fits the screen" {
  shown = screen_of(App.new(1))
  expect shown.contains("needs 2400 in 24 days") and shown.contains("Enter play")
  expect not shown.contains("…")
}

// What the help shows at this size, with one space between words.
fn help_words(size: (Int, Int) = (80, 24), keys: Str = "") -> Text {
  var state = App.new(1)
  frame_after(edit state, keys, size).text().words().list().join(" ")
}

test "the help warns that the count may be too high" {
  expect help_words()
    .contains(each("count is from memory", "the colony eats", "store a little extra"))
}

const help_topics: List<Text> = [
  "T H E R E C E I V I N G B E E",
  "Unload the foragers, and carry their nectar to empty cells.",
  "A load makes its drops × its sweetness in honey. The colony needs 2400 in 24 days.",
  "Your count is from memory of the cells, and the colony eats, so store a little extra.",
  "You can't carry it all. But you choose who waits, and a forager who is",
  "unloaded quickly dances, and recruits resting foragers to her flowers;",
  "kept a while goes back alone;",
  "left waiting gives up on them. Sweet loads make her more patient.",
  "Other receivers unload those that you leave, but too late for a dance.",
  "Fields bloom and fade where you can't see. Taste loads to find the rich ones.",
  "When their foragers start coming home late, look for the next.",
  "Time passes only when you act. Squeezing past a bee takes two turns.",
  "w e >@< you, or (@) laden ... dance floor",
  "a s d walk; s waits >1< waiting forager c brood",
  "z x (or the arrows) ~8- dancing forager │ │ empty cell",
  "t taste «o< leaving forager ░▒█ poor to rich honey",
  "1-6 unload >z< resting forager · not felt yet",
  "Space store >n< nurse; r, receiver » the door",
  "Enter play q quit m more: the errands c, f and k",
]

test "on any screen that's large enough, the help tells all that a player needs" (
  spare_columns: u8,
  spare_rows: u8,
) {
  shown = help_words(each((80, 24), (80 + Int(spare_columns), 24 + Int(spare_rows))))
  expect help_topics.filter(topic => not shown.contains(topic)) == []
}

const errand_topics: List<Text> = [
  "It costs every turn that it would by hand",
  "c carries your load to an empty cell, and stores it.",
  "You don't stop for foragers.",
  "f finds you a forager, when you have no load.",
  "or after 10 waits.",
  "so you can turn one down and press f again.",
  "k keeps the foragers beside you waiting, until one changes her mind.",
  "until one is gone or would do something else if unloaded.",
  "Taste first, or you stop whenever one may have changed her mind.",
  "The cells that you stood on have blue walls, until time next passes.",
  "Enter play q quit m back to the first page",
]

test "on any screen that's large enough, the help's second page explains the errands" (
  spare_columns: u8,
  spare_rows: u8,
) {
  shown = help_words(each((80, 24), (80 + Int(spare_columns), 24 + Int(spare_rows))), "m")
  expect errand_topics.filter(topic => not shown.contains(topic)) == [] and not shown.contains("…")
}

test "m turns the help's pages, and the help always opens on the first" {
  expect help_words(keys: each("mm", "m\r?", "m??")) == help_words()
  expect screen_after("s" + each("m", "?mcfk\r")) == screen_after("s")
}

test "the line of keys names the errands and the help" {
  expect screen_after("").lines()[23].trim()
    == "weadzx walk  s wait  t taste  1-6 unload  c carry  f find  k keep  ? help"
}

test "the hints name the errands" {
  expect message_of(screen_after("ssssst3x")).contains("Press c")
  expect message_of(screen_after("ssssst3cd")).contains("Press f")
}

test "no time passes behind the help, or the question about quitting" {
  expect screen_after("sq").contains("Abandon this summer?")
  expect screen_after(each("s?ddd\r", "sqdddn", "s?cfk\r", "sqcfkn")) == screen_after("s")
}

test "q asks before it abandons a summer, unless the terminal is too small to play in" {
  (columns, has_quit) = each((80, false), (79, true))
  var state = state_after("s")
  var session = open_session(edit state, (columns, 24))
  session.send_keys("q")
  _ = render(edit session, edit state)
  expect session.has_quit() == has_quit
}

test "autumn brings a verdict, and a ledger that adds up" {
  (bot, verdict) = each((Bot.choosy, "will see spring!"), (Bot.idle, "won't last the winter."))
  shown = screen_of(at_autumn(bot))
  expect shown.contains(verdict) and shown.contains("seed 1 ") and not shown.contains("…")

  ledger = shown.lines().first_where(line => line.contains("came home")) else panic("no ledger")
  numbers = ledger.words().filter_map(word => word.to_int())
  expect numbers.size == 4 and numbers[0] == numbers[1..].sum()
}

test "summer 1 always ends the same way for a player who only waits" {
  shown = screen_after("s".repeat(720))
  expect shown.contains("The comb holds 1147 honey")
  expect shown.contains("322 drops came home: 223 in cells, 13 in bees, 86 eaten.")
}

test "the report outlasts stray keys, until n starts the next summer" {
  var state = at_autumn(:idle)
  expect frame_after(edit state, "sd 1tcfk\r").text().contains("Autumn comes")
  expect frame_after(edit state, "n").text().contains("Day 1/24") and state.seed == 2
}

test "no keys leave anything cut off the screen" (seed: u32, choices: List<u8>) {
  var state = App.new(seed)
  var session = open_session(edit state)
  for choice in choices {
    events = session.active_events()
    session.send_event(events[choice % events.size])
    frame = render(edit session, edit state)
    expect not frame.text().contains("…")
  }
}

test "a hint still fits after the news of a squeeze" {
  expect screen_after("sssssta")
    .contains("You squeeze past. Unload a forager by her number, or look for a better one.")
}

test "the hints that name an errand still fit after the news of a squeeze" {
  expect message_of(screen_after("ssssst3a"))
    == "You squeeze past. Find an empty cell for your load. Press c to carry it there."

  var state = app_around(game.surrounded(hex.at(12, 3), [:resting; 6]))
  expect message_of(frame_after(edit state, "d").text())
    == "You squeeze past. The foragers are on the dance floor, to the left. Press f."
}

test "all summer, the screen is the same whatever lies outside or more than a step away" {
  var state = new_summer()
  elsewhere = [App.new(2), at_autumn(:fair, seed: 3)]
  while state.game.reckoning() is none {
    shown = frame_of(state).runs()
    for far in elsewhere {
      twin = App { ..state, seed: far.seed, game: game.spliced(state.game, far.game) }
      expect frame_of(twin).runs() == shown
    }

    state.play(Bot.choosy.choose(state.game))
  }
}

fn look_of_cell(wax: Comb, place: hex.Place) -> Text {
  if wax.spots[place].stored?.honey() is some(honey) {
    return if honey <= 18 { "░░░" } else if honey <= 34 { "▒▒▒" } else { "███" }
  }

  match comb.zone_of(place) {
    :floor => "..."
    :brood => " c "
    :storage => "   "
  }
}

fn looks_of_bee(role: comb.Role) -> List<Text> {
  match role {
    :player => [">@<", "(@)"]
    :receiver => [">r<"]
    :nurse => [">n<"]
    :waiting(_) => [">1<", ">2<", ">3<", ">4<", ">5<", ">6<"]
    :dancing(_) => ["~8-", "-8~"]
    :leaving(_) => ["«o<"]
    :resting => [">z<"]
  }
}

test "all summer, cells are drawn and counted as last touched, and only touching bees are drawn" {
  var state = new_summer()
  var last_touched = List.filled(hex.place_count, (Text(" · "), 0))
  while state.game.reckoning() is none {
    wax = game.true_comb(state.game)
    here = state.game.senses().underfoot.place
    shown = screen_of(state)
    drawn = drawn_cells(shown)
    for place in hex.places {
      is_touched = hex.distance(here, place) <= 1
      if is_touched {
        last_touched[place] = (look_of_cell(wax, place), wax.spots[place].stored?.honey() else 0)
      }

      if is_touched and wax.role_at(place) is some(role) {
        expect looks_of_bee(role).has(drawn[place])
      } else {
        expect drawn[place] == last_touched[place].0
      }
    }

    expect shown.contains("Honey counted {last_touched.sum(((_, honey)) => honey)}/2400")
    state.play(Bot.choosy.choose(state.game))
  }
}
