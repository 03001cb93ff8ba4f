// The state of the interface around a game.
import ./errand { Errand, Outing }
import ./game { Game }
import ./hive { Action, Deed, Refusal }
import ./season { autumn }

pub type News = opening | done(Deed) | ran(Outing) | refused(Refusal)

pub type Page = help | hive

pub data App {
  seed: u32,
  game: Game,
  news: News = :opening,
  page: Page = :help,
  is_confirming_quit: Bool = false,
}

pub fn App.new(seed: u32) -> App { App { seed, game: Game.new(seed) } }

pub fn App.start_next_summer(edit self) { self = App { ..App.new(@seed +% 1), page: :hive } }

pub fn App.is_under_way(self) -> Bool { 0 < @game.senses().now < autumn }

pub fn App.play(edit self, action: Action) {
  @news = News.done(@game.play(action)) catch refusal { :refused(refusal) }
}

pub fn App.run(edit self, task: Errand) {
  @news = News.ran(task.run(edit @game)) catch refusal { :refused(refusal) }
}
