// The state of the interface around a game.
import ./game { Game }
import ./hive { Action, Deed, Refusal }

pub type News = opening | done(Deed) | refused(Refusal)

pub type Page = help | hive

pub data App {
  game: Game,
  news: News = :opening,
  page: Page = :help,
  is_confirming_quit: Bool = false,
}

pub fn App.new(seed: u64) -> App { App { game: Game.new(seed) } }

pub fn App.play(edit self, action: Action) {
  @news = News.done(@game.play(action)) catch refusal { :refused(refusal) }
}
