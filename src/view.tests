import ./bots { Bot }
import ./comb { Bee, Comb }
import ./game { Neighbor }
import ./playing {
  app_around, at_autumn, frame_after, frame_of, new_summer, open_session, place_after, render,
  screen_after, screen_of, state_after,
}
import ./screen {
  drawn_cells, forager_rows, has_row_for, message_of, message_row, recalled, rows_of, styled_chars,
  trail_on,
}

test "the six keys around s walk to the six cells around the player" {
  expect ["w", "e", "a", "d", "z", "x"].map(key => place_after(key))
    == hex.neighbors(place_after("s"))
}

test "at first, only the seven cells around the player are drawn" {
  expect screen_after("").contains(">@<") and screen_after("").count("\u{2571}") == 10
}

test "bees aren't drawn in the cells that the player has left behind" {
  shown = screen_after("d".repeat(18))
  walked_row = shown.lines().first_where(line => line.contains(">@<")) else panic("no player")
  expect walked_row.starts_with("»...│...│...│...│...│   │   │ c │ c │ c │   │   │   │   │")
}

test "the whole screen is dark, whatever the terminal's own colors" {
  var state = new_summer()
  for row in frame_after(edit state, "", (100, 30)).runs() {
    expect row.all(run => run.style.background == palette.black)
    expect row.sum(run => run.text.char_count()) == 100
  }
}

test "a screen of any size shows the hive, or doesn't let time pass" (columns: u8, rows: u8) {
  var state = new_summer()
  fits = columns >= 80 and rows >= 24
  expect frame_after(edit state, "s", (Int(columns), Int(rows))).text().contains(">@<") == fits
  expect (state.game.senses().now == 1) == fits
}

test "the arrows walk too, and up and down keep to a column" {
  expect place_after("\x1b[D") == hex.at(0, 3) and place_after("\x1b[C") == hex.at(2, 3)
  expect place_after("\x1b[A\x1b[A") == hex.at(1, 1) and place_after("\x1b[B\x1b[B") == hex.at(1, 5)
}

test "a forager's row shows her sweetness and her mood only after a taste" {
  expect screen_after("sssss").contains("3 Bramble   29      4       5 × ?        ")
  expect screen_after("ssssst").contains("3 Bramble   29      5       5 × 9  dance")
  expect screen_after("ssssst").contains("Bramble    29      9")
}

test "a number unloads that forager, and Space stores her load" {
  unloaded = screen_after("ssssst3")
  expect unloaded.contains("calls resting foragers to the bramble!")
    and unloaded.contains("Carrying 5 × 9")
  expect screen_after("ssssst3 ").contains("The dance floor is kept clear.")

  stored = screen_after("ssssst3dddd ")
  expect stored.contains("You store 45 honey.") and stored.contains("Honey counted 45/2400")
}

test "a forager keeps her number when another lands beside the player" {
  expect forager_rows(screen_after("s")) == ["3 Bramble 29 0 5 × ?"]
  expect screen_after("s").contains(">3<│>@<")
  expect forager_rows(screen_after("st")) == ["1 Clover 28 0 5 × ?", "3 Bramble 29 1 5 × 9 dance"]

  unloaded = screen_after("st3")
  expect unloaded.contains("Carrying 5 × 9")
  expect unloaded.contains("She dances, and calls resting foragers to the bramble!")
}

const numbered_sides: [(Int, Direction); 6] = [
  (1, :up_left),
  (2, :up_right),
  (3, :left),
  (4, :right),
  (5, :down_left),
  (6, :down_right),
]

test "in any crowd, the comb, the table and the keys number each forager by her side" (
  here: hex.Place,
  neighbors: [Neighbor; 6],
) {
  start = app_around(game.surrounded(here, neighbors))
  var rows = List<Text>()
  wax = game.true_comb(start.game)
  shown = screen_of(start)
  for (number, side) in numbered_sides {
    var pressed = copy start, expected = copy start
    if hex.step(here, side) is some(place)
        and wax.spots[place].bee is some(Bee { role: :waiting(arrival), load: some(load) }) {
      expect drawn_cells(shown)[place] == ">{number}<"
      rows.push("{number} {load.flower.title} 25 {50 - arrival.landed_at} {load.drops} × ?")
      expected.play(:unload(place))
    }

    _ = frame_after(edit pressed, "{number}")
    expect (pressed.news, pressed.game.senses()) == (expected.news, expected.game.senses())
  }

  expect forager_rows(shown) == rows
}

test "taking a load tastes it and no other, and a refusal teaches nothing" {
  (keys, news) = each(("sssss3", "She dances"), ("sssss31", "You're full."))
  shown = screen_after(keys)
  expect shown.contains(news) and shown.contains("Carrying 5 × 9")
  expect forager_rows(shown) == ["1 Clover 28 4 5 × ?", "4 Thistle 25 1 6 × ?"]
  expect recalled(shown, "Bramble") == "Bramble 29 9"
  expect recalled(shown, "Clover") == "Clover 28" and recalled(shown, "Thistle") == "Thistle 25"
}

test "a forager who's kept waiting loses heart" {
  expect screen_after("s".repeat(12) + "1").contains("She heads back to the clover")
  expect screen_after("s".repeat(20) + "1").contains("She gives up on the clover")
}

test "a number that no forager has does nothing" {
  expect forager_rows(screen_after("sssss"))
    == ["1 Clover 28 3 5 × ?", "3 Bramble 29 4 5 × ?", "4 Thistle 25 0 6 × ?"]
  expect screen_after("sssss" + each("2", "5", "6", "256")) == screen_after("sssss")
}

test "nobody takes the number of a forager who goes during a taste" {
  waits = "s".repeat(27)
  expect forager_rows(screen_after(waits)) == ["1 Clover 28 25 5 × ?", "4 Thistle 25 22 6 × ?"]

  tasted = screen_after(waits + "t")
  expect forager_rows(tasted) == ["4 Thistle 25 23 6 × 1 give up"]
  expect tasted.contains("Clover     28      1")
  expect screen_after(waits + "t1") == tasted
}

test "the game opens on the help, which fits the screen" {
  shown = screen_of(App.new(1))
  expect shown.contains("needs 2400 in 24 days") and shown.contains("Enter play")
  expect not shown.contains("…")
}

// What the help shows at this size, with one space between words.
fn help_words(size: (Int, Int) = (80, 24), keys: Str = "") -> Text {
  var state = App.new(1)
  frame_after(edit state, keys, size).text().words().list().join(" ")
}

test "the help warns that the count may be too high" {
  expect help_words()
    .contains(each("count is from memory", "the colony eats", "store a little extra"))
}

const help_topics: List<Text> = [
  "T H E R E C E I V I N G B E E",
  "Unload the foragers, and carry their nectar to empty cells.",
  "A load makes its drops × its sweetness in honey. The colony needs 2400 in 24 days.",
  "Your count is from memory of the cells, and the colony eats, so store a little extra.",
  "You can't carry it all. But you choose who waits, and a forager who is",
  "unloaded quickly dances, and recruits resting foragers to her flowers;",
  "kept a while goes back alone;",
  "left waiting gives up on them. Sweet loads make her more patient.",
  "Other receivers unload those that you leave, but too late for a dance.",
  "Fields bloom and fade where you can't see. Taste loads to find the rich ones.",
  "When their foragers start coming home late, look for the next.",
  "Time passes only when you act. Squeezing past a bee takes two turns.",
  "w e >@< you, or (@) laden ... dance floor",
  "a s d walk; s waits >1< waiting forager c brood",
  "z x (or the arrows) ~8- dancing forager │ │ empty cell",
  "t taste «o< leaving forager ░▒█ poor to rich honey",
  "1-6 unload >z< resting forager · not felt yet",
  "Space store >n< nurse; r, receiver » the door",
  "Enter play q quit m more: the errands c, f and k",
]

test "on any screen that's large enough, the help tells all that a player needs" (
  spare_columns: u8,
  spare_rows: u8,
) {
  shown = help_words(each((80, 24), (80 + Int(spare_columns), 24 + Int(spare_rows))))
  expect help_topics.filter(topic => not shown.contains(topic)) == []
}

const errand_topics: List<Text> = [
  "It costs every turn that it would by hand",
  "c carries your load to an empty cell, and stores it.",
  "You don't stop for foragers.",
  "f finds you a forager, when you have no load.",
  "or after 10 waits.",
  "so you can turn one down and press f again.",
  "k keeps the foragers beside you waiting, until one changes her mind.",
  "until one is gone or would do something else if unloaded.",
  "Taste first, or you stop whenever one may have changed her mind.",
  "The cells that you stood on have blue walls, until time next passes.",
  "Enter play q quit m back to the first page",
]

test "on any screen that's large enough, the help's second page explains the errands" (
  spare_columns: u8,
  spare_rows: u8,
) {
  shown = help_words(each((80, 24), (80 + Int(spare_columns), 24 + Int(spare_rows))), "m")
  expect errand_topics.filter(topic => not shown.contains(topic)) == [] and not shown.contains("…")
}

test "m turns the help's pages, and the help always opens on the first" {
  expect help_words(keys: each("mm", "m\r?", "m??")) == help_words()
  expect screen_after("s" + each("m", "?mcfk\r")) == screen_after("s")
}

test "the line of keys names the errands and the help" {
  expect screen_after("").lines()[23].trim()
    == "weadzx walk  s wait  t taste  1-6 unload  c carry  f find  k keep  ? help"
}

test "the hints name the errands" {
  expect message_of(screen_after("ssssst3x")).contains("Press c")
  expect message_of(screen_after("ssssst3cd")).contains("Press f")
}

test "no time passes behind the help, or the question about quitting" {
  expect screen_after("sq").contains("Abandon this summer?")
  expect screen_after(each("s?ddd\r", "sqdddn", "s?cfk\r", "sqcfkn")) == screen_after("s")
}

test "q asks before it abandons a summer, unless the terminal is too small to play in" {
  (columns, has_quit) = each((80, false), (79, true))
  var state = state_after("s")
  var session = open_session(edit state, (columns, 24))
  session.send_keys("q")
  _ = render(edit session, edit state)
  expect session.has_quit() == has_quit
}

test "autumn brings a verdict, and a ledger that adds up" {
  (bot, verdict) = each((Bot.choosy, "will see spring!"), (Bot.idle, "won't last the winter."))
  shown = screen_of(at_autumn(bot))
  expect shown.contains(verdict) and shown.contains("seed 1 ") and not shown.contains("…")

  ledger = shown.lines().first_where(line => line.contains("came home")) else panic("no ledger")
  numbers = ledger.words().filter_map(word => word.to_int())
  expect numbers.size == 4 and numbers[0] == numbers[1..].sum()
}

test "summer 1 always ends the same way for a player who only waits" {
  shown = screen_after("s".repeat(720))
  expect shown.contains("The comb holds 1147 honey")
  expect shown.contains("322 drops came home: 223 in cells, 13 in bees, 86 eaten.")
}

test "the report outlasts stray keys, until n starts the next summer" {
  var state = at_autumn(:idle)
  expect frame_after(edit state, "sd 1tcfk\r").text().contains("Autumn comes")
  expect frame_after(edit state, "n").text().contains("Day 1/24") and state.seed == 2
}

test "no keys leave anything cut off the screen" (seed: u32, choices: List<u8>) {
  var state = App.new(seed)
  var session = open_session(edit state)
  for choice in choices {
    events = session.active_events()
    session.send_event(events[choice % events.size])
    frame = render(edit session, edit state)
    expect not frame.text().contains("…")
  }
}

test "a hint still fits after the news of a squeeze" {
  expect screen_after("sssssta")
    .contains("You squeeze past. Unload a forager by her number, or look for a better one.")
}

test "the hints that name an errand still fit after the news of a squeeze" {
  expect message_of(screen_after("ssssst3a"))
    == "You squeeze past. Find an empty cell for your load. Press c to carry it there."

  var state = app_around(game.surrounded(hex.at(12, 3), [:resting; 6]))
  expect message_of(frame_after(edit state, "d").text())
    == "You squeeze past. The foragers are on the dance floor, to the left. Press f."
}

test "all summer, the screen is the same whatever lies outside or more than a step away" {
  var state = new_summer()
  elsewhere = [App.new(2), at_autumn(:fair, seed: 3)]
  while state.game.reckoning() is none {
    shown = frame_of(state).runs()
    for far in elsewhere {
      twin = App { ..state, seed: far.seed, game: game.spliced(state.game, far.game) }
      expect frame_of(twin).runs() == shown
    }

    state.play(Bot.choosy.choose(state.game))
  }
}

fn look_of_cell(wax: Comb, place: hex.Place) -> Text {
  if wax.spots[place].stored?.honey() is some(honey) {
    return if honey <= 18 { "░░░" } else if honey <= 34 { "▒▒▒" } else { "███" }
  }

  match comb.zone_of(place) {
    :floor => "..."
    :brood => " c "
    :storage => "   "
  }
}

fn looks_of_bee(role: comb.Role) -> List<Text> {
  match role {
    :player => [">@<", "(@)"]
    :receiver => [">r<"]
    :nurse => [">n<"]
    :waiting(_) => [">1<", ">2<", ">3<", ">4<", ">5<", ">6<"]
    :dancing(_) => ["~8-", "-8~"]
    :leaving(_) => ["«o<"]
    :resting => [">z<"]
  }
}

test "all summer, cells are drawn and counted as last touched, and only touching bees are drawn" {
  var state = new_summer()
  var last_touched = List.filled(hex.place_count, (Text(" · "), 0))
  while state.game.reckoning() is none {
    wax = game.true_comb(state.game)
    here = state.game.senses().underfoot.place
    shown = screen_of(state)
    drawn = drawn_cells(shown)
    for place in hex.places {
      is_touched = hex.distance(here, place) <= 1
      if is_touched {
        last_touched[place] = (look_of_cell(wax, place), wax.spots[place].stored?.honey() else 0)
      }

      if is_touched and wax.role_at(place) is some(role) {
        expect looks_of_bee(role).has(drawn[place])
      } else {
        expect drawn[place] == last_touched[place].0
      }
    }

    expect shown.contains("Honey counted {last_touched.sum(((_, honey)) => honey)}/2400")
    state.play(Bot.choosy.choose(state.game))
  }
}

// Presses an errand's key, and checks its message. All else has to be as after the keys `by_hand`,
// apart from the color of some walls.
fn expect_errand(edit state: App, key: Str, by_hand: Str, message: Str) {
  var twin = copy state
  frame = frame_after(edit state, key)
  expected = styled_chars(frame_after(edit twin, by_hand))
  expect message_of(frame.text()) == message
  expect game.are_alike(state.game, twin.game)

  for row, chars in styled_chars(frame) {
    if row == message_row { continue }
    for column, (char, style) in chars {
      expect char == expected[row][column].0
      expect style == expected[row][column].1
        or (style == palette.trail and "\u{2571} \u{2572}│»".char_list().has(char))
    }
  }
}

test "c carries a load to an empty cell, and stores it" {
  var state = state_after("ssssst3")
  expect_errand(edit state, "c", "xddd ", "You store 45 honey after 7 turns.")
}

test "c stores at once on an empty cell" {
  var state = state_after("ssssst3dddd")
  expect_errand(edit state, "c", " ", "You store 45 honey after 1 turn.")
}

test "c is refused with no load, and costs nothing" {
  var state = new_summer()
  expect_errand(edit state, "c", "", "You have nothing to store.")
}

test "c stops when the last cell that might be empty proves full, and is then refused" {
  summer = game.nearly_full(hex.at(12, 3), [hex.at(15, 3)], really_empty: [hex.at(7, 0)])
  var state = app_around(summer)
  expect_errand(edit state, "c", "dd", "You know of no empty cell after 2 turns.")
  expect_errand(edit state, "c", "", "You know of no empty cell.")
  expect state.game.senses().carried is not none
}

test "c passes a cell that proves full, and makes for the next" {
  cells = [hex.at(14, 3), hex.at(17, 3)]
  var state = app_around(game.nearly_full(hex.at(12, 3), cells, cells[1..]))
  expect_errand(edit state, "c", "ddddd ", "You store 20 honey after 6 turns.")
}

test "c uses a cell that it finds eaten empty on the way" {
  cells = [hex.at(17, 3), hex.at(13, 4)]
  var state = app_around(game.nearly_full(hex.at(12, 3), cells[..1], cells))
  expect_errand(edit state, "c", "dx ", "You store 20 honey after 3 turns.")
}

test "f walks back to the floor, and stops at the first new forager" {
  var state = state_after("ssssst3c")
  expect_errand(edit state, "f", "wa", "You meet a forager after 3 turns.")

  [row] = rows_of(state) else panic("there isn't just one row")
  expect row.starts_with("3 Linden ") and row.ends_with(" 13 6 × ?")
}

test "f is refused with a load, and costs nothing" {
  var state = state_after("ssssst3")
  expect_errand(edit state, "f", "", "You're full. Store your load in an empty cell first.")
}

test "f passes over the foragers who were turned down, and waits ten times at most" {
  var state = new_summer()
  for (waits, turns, title) in [
    ("s", "1 turn", "Bramble"),
    ("s", "1 turn", "Clover"),
    ("sss", "3 turns", "Thistle"),
  ] {
    expect not has_row_for(state, title)
    expect_errand(edit state, "f", waits, "You meet a forager after {turns}.")
    expect has_row_for(state, title)
  }

  for _ in 0..3 {
    expect_errand(edit state, "f", "s".repeat(10), "Nobody new comes in 10 turns.")
  }

  expect has_row_for(state, "6 Thistle")

  expect_errand(edit state, "f", "s".repeat(10), "You meet a forager after 10 turns.")
  [row] = rows_of(state) else panic("there isn't just one row")
  expect row.starts_with("1 Clover ") and row.words().get(3) == "0"
}

test "f stops for a forager who looks just like one beside the player, and then passes over both" {
  var state = state_after("fff2cffffff3cff", seed: 825)
  expect_errand(edit state, "f", "s".repeat(6), "You meet a forager after 6 turns.")
  expect rows_of(state) == [
    "1 Heather 50 12 5 × ?",
    "2 Heather 53 6 6 × ?",
    "3 Heather 53 12 5 × ?",
    "5 Heather 53 6 6 × ?",
  ]

  expect_errand(edit state, "f", "s".repeat(9), "You meet a forager after 9 turns.")
  expect rows_of(state).has("6 Heather 52 0 6 × ?")
}

test "f stops for a forager who differs from one beside the player only in being untasted" {
  var state = state_after("f3cf5cff6cfft", seed: 1434)
  expect_errand(edit state, "f", "sss", "You meet a forager after 3 turns.")
  expect rows_of(state)[..2] == ["1 Bramble 17 8 5 × ?", "3 Bramble 17 8 5 × 1 dance"]
}

test "f stops for a look-alike on the way back to the floor" {
  var state = state_after("ff5cf3cf5cf", seed: 2461)
  expect rows_of(state) == ["3 Clover 15 2 6 × ?", "6 Clover 15 3 6 × ?"]
  expect_errand(edit state, "f", "z", "You meet a forager after 1 turn.")
  expect rows_of(state) == ["1 Clover 15 3 6 × ?", "3 Clover 15 4 6 × ?", "4 Clover 15 4 6 × ?"]
}

test "f stops for an untasted forager who comes in place of a tasted one with the same marks" {
  var state = state_after("fff5cffffffffftfttf", seed: 821)
  expect has_row_for(state, "1 Heather 23 24 5 × 7")

  after_one = state_after("fff5cffffffffftfttfs", seed: 821)
  expect not has_row_for(after_one, "Heather 23")

  expect_errand(edit state, "f", "sss", "You meet a forager after 3 turns.")
  expect has_row_for(state, "2 Heather 23 27 5 × ?")
}

test "f doesn't stop for a forager who's pushed away and comes back" {
  var state = state_after("fffff", seed: 0)
  away = state_after("fffffssss", seed: 0)
  back = state_after("fffffssssss", seed: 0)
  expect has_row_for(state, "1 Heather 47 12") and has_row_for(back, "1 Heather 47 18")
  expect not has_row_for(away, "Heather")
  expect_errand(edit state, "f", "s".repeat(10), "Nobody new comes in 10 turns.")
}

test "the walk doesn't count toward f's ten waits" {
  var state = app_around(game.surrounded(hex.at(5, 3), [:nobody; 6]))
  expect_errand(edit state, "f", "aaaa" + "s".repeat(10), "Nobody new comes in 14 turns.")
}

// This is c with a load, else the lowest number in the table, else f.
fn key_by_rule(state: App) -> Text {
  if screen_of(state).contains("Carrying") { return "c" }
  if rows_of(state).first() is some(row) { row[..1] } else { "f" }
}

test "a summer of errands takes 111 keys, and autumn cuts the last one short" {
  var state = new_summer(), keys = ""
  var before_carries = List<App>()
  while state.game.reckoning() is none {
    key = key_by_rule(state)
    if key == "c" { before_carries.push(state) }
    _ = frame_after(edit state, key)
    keys.add(key)
  }

  expect keys.size == 111 and keys.starts_with("f3cf3cf3c") and keys.ends_with("c")
  for at, by_hand in ["eeed ", "dx ", "dd "] {
    _ = frame_after(edit before_carries[at], by_hand)
    expect game.are_alike(before_carries[at].game, state_after(keys[..3 * at + 3]).game)
  }

  // The cell that the tenth makes for has been filled.
  expect_errand(edit before_carries[9], "c", "edeedd ", "You store 30 honey after 7 turns.")

  var last = before_carries.pop() else panic("no load was carried")
  expect last.game.senses().now == 715
  shown = frame_after(edit last, "xddxd").text()
  expect game.are_alike(last.game, state.game) and shown == screen_of(state)
  expect shown.contains("The comb holds 2137 honey")
  expect shown.contains("570 drops came home: 442 in cells, 38 in bees, 90 eaten.")
}

test "with f alone, summer 1 ends as it does for a player who only waits" {
  var state = new_summer()
  while state.game.reckoning() is none { _ = frame_after(edit state, "f") }

  shown = screen_of(state)
  expect shown.contains("The comb holds 1147 honey")
  expect shown.contains("322 drops came home: 223 in cells, 13 in bees, 86 eaten.")
}

test "c does nothing behind the help or the question about quitting, even with a load" {
  expect screen_after("ssssst3" + each("?c\r", "qcn")) == screen_after("ssssst3")
}

fn expect_kept(edit state: App, waits: Size, message: Str) {
  expect_errand(edit state, "k", "s".repeat(waits), message)
  expect trail_on(frame_of(state)) == [state.game.senses().underfoot.place]
}

test "k waits until a forager would do something else" {
  var state = state_after("ssssst")
  expect_kept(edit state, 5, "The clover forager would now go back, after 5 turns.")
  expect_kept(edit state, 3, "The thistle forager would now go back, after 3 turns.")
  expect_kept(edit state, 1, "The clover forager would now give up, after 1 turn.")
}

test "if two foragers change together, k tells of the lower number" {
  var state = state_after("ssssstkkk")
  expect_kept(edit state, 3, "The bramble forager would now go back, after 3 turns.")

  rows = rows_of(state)
  expect rows.has("3 Bramble 29 17 5 × 9 go back") and rows.has("4 Thistle 25 13 6 × 1 give up")
  expect message_of(frame_after(edit state, "3").text())
    == "She heads back to the bramble, but tells nobody."
}

test "k stops when a forager is gone, and is refused once the rest would give up" {
  var state = state_after("ssssstkkkk")
  expect_kept(edit state, 9, "The bramble forager is gone, after 9 turns.")
  expect rows_of(state).map(row => row.ends_with("give up")) == [true, true]
  expect_errand(edit state, "k", "", "Nobody beside you will change her mind.")
}

test "k is refused with nobody beside the player, and costs nothing" {
  var state = new_summer()
  expect_errand(edit state, "k", "", "Nobody beside you will change her mind.")
}

test "k waits with a load too" {
  var state = state_after("ssssst3")
  expect_kept(edit state, 4, "The clover forager would now go back, after 4 turns.")
  expect screen_of(state).contains("Carrying 5 × 9")
}

test "a forager who comes later doesn't stop k" {
  var state = state_after("ft", seed: 3)
  expect_kept(edit state, 7, "The clover forager would now go back, after 7 turns.")

  before = state_after("ftss", seed: 3)
  after = state_after("ftsss", seed: 3)
  expect not has_row_for(before, "Thistle") and has_row_for(after, "Thistle")
}

test "k follows a forager who's pushed to another side" {
  var state = state_after("f3cft", seed: 11)
  expect has_row_for(state, "3 Heather")
  expect_kept(edit state, 6, "The heather forager would now go back, after 6 turns.")
  expect has_row_for(state, "1 Heather")
}

test "k stops as soon as an untasted forager may have changed her mind" {
  var state = state_after("sssss")
  expect_kept(edit state, 5, "The bramble forager may have changed her mind, after 5 turns.")
  expect_kept(edit state, 1, "The clover forager may have changed her mind, after 1 turn.")
}

test "k stops for untasted foragers even if that's at every turn" {
  var state = state_after("s")
  expect_kept(edit state, 9, "The bramble forager may have changed her mind, after 9 turns.")
  expect_kept(edit state, 1, "The clover forager may have changed her mind, after 1 turn.")
}

test "k tells of a sure change ahead of one that may be" {
  var state = state_after("st" + "s".repeat(14))
  expect rows_of(state)[..2] == ["1 Clover 28 14 5 × ?", "3 Bramble 29 15 5 × 9 dance"]
  expect_kept(edit state, 1, "The clover forager may have changed her mind, after 1 turn.")
  expect_kept(edit state, 1, "The bramble forager would now go back, after 1 turn.")
}

test "autumn cuts k short" {
  shown = screen_after("s".repeat(715) + "tk")
  expect shown.contains("The comb holds 1147 honey")
    and shown == screen_after("s".repeat(715) + "tssss")
}

fn trail_after(keys: Str) -> List<hex.Place> { trail_on(frame_of(state_after(keys))) }

test "the cells that the player stood on during an errand have walls of their own color" {
  expect trail_after("ssssst3c")
    == ["", "x", "xd", "xdd", "xddd"].map(steps => place_after("ssssst3" + steps))
  expect trail_after("ssssst3cf") == ["wa", "w", ""].map(steps => place_after("ssssst3c" + steps))
  expect trail_after("f") == [place_after("")]
  expect trail_after("af") == [comb.door, place_after("")]
}

test "the trail stays until time next passes" {
  expect trail_after("ssssst3cf" + each("c", " ", "1", "?\r", "qn")) == trail_after("ssssst3cf")

  var state = new_summer()
  frame = frame_after(edit state, "ssssst3cf" + each("s", "t", "3", "d"))
  expect frame.runs().all(row => row.all(run => run.style != palette.trail))
}

test "the next summer starts with no trail" { expect trail_after("s".repeat(719) + "fn") == [] }
