// Helpers that play the game by its keys, with no terminal. screen.tests reads what they draw.
import extra/term_ui as ui
import extra/tui { Frame }
import ./app { App }
import ./bots { Bot }
import ./game { Game }
import ./hex { Place }
import ./view

// The app as it is after Enter.
pub fn new_summer(seed: u32 = 1) -> App { app_around(Game.new(seed), seed) }

pub fn app_around(take summer: Game, seed: u32 = 1) -> App {
  App { seed, game: summer, page: :hive }
}

pub fn at_autumn(bot: Bot, seed: u32 = 1) -> App {
  var state = new_summer(seed)
  while state.game.reckoning() is none { state.play(bot.choose(state.game)) }
  state
}

pub fn render(edit session: ui.Session, edit state: App) -> Frame {
  session.render((edit provider) => with ui.View = edit provider { view.show(edit state) })
}

// A session that has drawn its first frame, and so is ready for keys.
pub fn open_session(edit state: App, size: (Int, Int) = (80, 24)) -> ui.Session {
  var session = ui.Session.new(size)
  _ = render(edit session, edit state)
  session
}

pub fn frame_after(edit state: App, keys: Str, size: (Int, Int) = (80, 24)) -> Frame {
  var session = open_session(edit state, size)
  session.send_keys(keys)
  render(edit session, edit state)
}

pub fn frame_of(take state: App) -> Frame { frame_after(edit state, "") }

pub fn screen_of(state: App) -> Text { frame_of(state).text() }

pub fn state_after(keys: Str, seed: u32 = 1) -> App {
  var state = new_summer(seed)
  _ = frame_after(edit state, keys)
  state
}

pub fn screen_after(keys: Str) -> Text { screen_of(state_after(keys)) }

pub fn place_after(keys: Str) -> Place { state_after(keys).game.senses().underfoot.place }
