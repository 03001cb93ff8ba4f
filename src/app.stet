// The state of the interface around a game.
import ./errand { Errand, Outing }
import ./game { Game }
import ./hex { Place }
import ./hive { Action, Deed }
import ./season { autumn }

pub type News = opening | done(Deed) | refused(hive.Refusal) | ran(Outing) | not_run(errand.Refusal)

pub type Page = help | errand_help | hive

pub data App {
  seed: u32,
  game: Game,
  news: News = :opening,
  trail: List<Place> = [],  // where the last errand went, until time next passes
  page: Page = :help,
  is_confirming_quit: Bool = false,
}

pub fn App.new(seed: u32) -> App { App { seed, game: Game.new(seed) } }

pub fn App.start_next_summer(edit self) { self = App { ..App.new(@seed +% 1), page: :hive } }

pub fn App.is_under_way(self) -> Bool { 0 < @game.senses().now < autumn }

// A refusal takes no time, so it leaves the trail.
pub fn App.play(edit self, action: Action) {
  deed = @game.play(action) catch refusal {
    @news = :refused(refusal)
    return
  }

  @news = :done(deed)
  @trail = []
}

pub fn App.run(edit self, task: Errand) {
  outing = task.run(edit @game) catch refusal {
    @news = :not_run(refusal)
    return
  }

  @news = :ran(outing)
  @trail = outing.trail
}
