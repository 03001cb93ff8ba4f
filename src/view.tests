import extra/tui { Frame }

fn frame_after(edit state: App, keys: Str, size: (Int, Int) = (80, 24)) -> Frame {
  var session = ui.Session.new(size)
  _ = session.render((edit provider) => with ui.View = edit provider { show(edit state) })
  session.send_keys(keys)
  session.render((edit provider) => with ui.View = edit provider { show(edit state) })
}

fn playing() -> App { App.new(1) }

fn screen_after(keys: Str) -> Text {
  var state = playing()
  frame_after(edit state, keys).text()
}

fn place_after(keys: Str) -> hex.Place {
  var state = playing()
  _ = frame_after(edit state, keys)
  state.game.senses().underfoot.place
}

test "the six keys around s walk to the six cells around the player" {
  expect ["w", "e", "a", "d", "z", "x"].map(key => place_after(key))
    == hex.neighbors(place_after("s"))
}

test "at first, only the seven cells around the player are drawn" {
  expect screen_after("").contains(">@<") and screen_after("").count("\u{2571}") == 10
}

test "bees aren't drawn in the cells that the player has left behind" {
  screen = screen_after("d".repeat(18))
  walked_row = screen.lines().first_where(line => line.contains(">@<")) else panic("no player")
  expect walked_row.starts_with("»...│...│...│...│...│   │   │ c │ c │ c │   │   │   │   │")
}

test "the whole screen is dark, whatever the terminal's own colors" {
  var state = playing()
  for row in frame_after(edit state, "", (100, 30)).runs() {
    expect row.all(run => run.style.background == palette.black)
    expect row.sum(run => run.text.char_count()) == 100
  }
}

test "a screen of any size shows the hive, or doesn't let time pass" (columns: u8, rows: u8) {
  var state = playing()
  fits = columns >= 80 and rows >= 24
  expect frame_after(edit state, "s", (Int(columns), Int(rows))).text().contains(">@<") == fits
  expect (state.game.senses().now == 1) == fits
}
