// The errand `c`: the player carries her load to an empty cell, and stores it.
import ../comb
import ../errand { Ending, Outing, Refusal }
import ../game { Game }
import ../hex { Place }
import ../hive { Action, Deed }
import ../memory { Memory }
import ../season { Turn, autumn }
import ../senses { Senses }
import ./route

pub fn refusal(felt: Senses, known: Memory) -> Refusal? {
  if felt.carried is none { return :as_by_hand(:not_laden) }
  if has_goal(known) { none } else { :no_known_cell }
}

pub fn run(edit summer: Game) -> Outing {
  // It counts all its turns.
  claim result.turns >= 1 and summer.now() == (old summer).now() + result.turns

  // Each action is chosen from what she then senses and remembers.
  claim before Game.play(current, action) {
    action == next_action(current.senses(), current.memory)
  }

  // It stops as soon as it has a reason to, and that reason is true of what she then knows.
  claim before Game.play(_, _) { ending_after never returned some(_) }
  claim match result.ending {
    :stored(load) => Game.play returned :stored(load)
    :out_of_cells => not has_goal(summer.memory)
    :cut_short => summer.now() == autumn
    else => false
  }

  start = summer.senses()
  var felt = start, trail: List<Place> = [start.underfoot.place]
  loop {
    decreases autumn - summer.now()
    invariant felt == summer.senses()

    action = next_action(felt, summer.memory)
    deed = summer.play(action) catch _ { panic("an errand does only what's possible") }
    felt = summer.senses()
    trail.push_unique(felt.underfoot.place)
    if ending_after(deed, felt.now, summer.memory) is some(ending) {
      return Outing { ending, turns: felt.now - start.now, trail }
    }
  }
}

fn next_action(felt: Senses, known: Memory) -> Action {
  claim if result is :walk(side) {
    not goals(known).has(felt.underfoot.place) and side == route.best_side(felt, goals(known))
  }

  if is_goal(felt.underfoot.place, known) { return :store }
  :walk(route.best_side(felt, goals(known)))
}

fn ending_after(deed: Deed, now: Turn, known: Memory) -> Ending? {
  if deed is :stored(load) { return :stored(load) }
  if now == autumn { return :cut_short }
  if has_goal(known) { none } else { :out_of_cells }
}

// A cell that she has never felt may be empty, so it's a goal too.
fn is_goal(place: Place, known: Memory) -> Bool {
  comb.zone_of(place) is :storage and known.cells[place] is not :holding(_)
}

fn goals(known: Memory) -> List<Place> { hex.places.filter(place => is_goal(place, known)) }

fn has_goal(known: Memory) -> Bool { hex.places.any(place => is_goal(place, known)) }
