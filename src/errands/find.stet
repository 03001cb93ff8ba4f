// The errand `f`: the player walks to her starting cell, and waits there for a new forager.
import ../comb { starting_cell }
import ../errand { Ending, Outing, Refusal }
import ../game { Game }
import ../hex { Place }
import ../hive { Action }
import ../season { autumn }
import ../senses { Senses }
import ./looks { has_new_forager }
import ./route

// How many times the player waits for a forager before she stops.
pub const max_waits = 10

pub fn refusal(felt: Senses) -> Refusal? {
  if felt.carried is none { none } else { :as_by_hand(:already_laden) }
}

pub fn run(edit summer: Game) -> Outing {
  // It counts all its turns.
  claim result.turns >= 1 and summer.now() == (old summer).now() + result.turns

  // Each action is chosen from what she then senses.
  claim before Game.play(current, action) { action == next_action(current.senses()) }

  // It never goes on, or says that nobody came, with more foragers beside her than at first.
  claim before Game.play(current, _) {
    current.senses().offers().size <= (old summer).senses().offers().size
  }

  claim if result.ending is :nobody_new {
    summer.senses().offers().size <= (old summer).senses().offers().size
  }

  // It stops as soon as it has a reason to, and that reason is true of what she then knows.
  claim before Game.play(_, _) { ending_after never returned some(_) }
  claim match result.ending {
    :met_forager => has_new_forager((old summer).senses(), summer.senses())
    :nobody_new => not has_new_forager((old summer).senses(), summer.senses())
    :cut_short => summer.now() == autumn
    else => false
  }

  start = summer.senses()
  var felt = start, waits = 0, trail: List<Place> = [start.underfoot.place]
  loop {
    decreases autumn - summer.now()
    invariant felt == summer.senses()

    action = next_action(felt)
    _ = summer.play(action) catch _ { panic("an errand does only what's possible") }
    if action is :wait { waits += 1 }

    felt = summer.senses()
    trail.push_unique(felt.underfoot.place)
    if ending_after(waits, start, felt) is some(ending) {
      return Outing { ending, turns: felt.now - start.now, trail }
    }
  }
}

fn next_action(felt: Senses) -> Action {
  claim if result is :walk(side) {
    felt.underfoot.place != starting_cell and side == route.best_side(felt, [starting_cell])
  }

  if felt.underfoot.place == starting_cell { return :wait }
  :walk(route.best_side(felt, [starting_cell]))
}

fn ending_after(waits: Int, start: Senses, felt: Senses) -> Ending? {
  if felt.now == autumn { return :cut_short }
  if has_new_forager(start, felt) { return :met_forager }
  if waits < max_waits { none } else { :nobody_new }
}
