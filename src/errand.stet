// Errands, which play several of the player's actions for one key. Every choice in one is made by a
// function that's given only what she senses and remembers.
import ./comb
import ./game { Game }
import ./hex { Direction, Place }
import ./hive { Action, Deed, Refusal }
import ./memory { Memory }
import ./nectar { Load }
import ./season { autumn }
import ./senses { Senses }

pub type Errand = carry

pub type Ending = stored(Load) | out_of_cells | cut_short

// What came of an errand.
pub data Outing { ending: Ending, turns: Int }

pub fn Errand.run(self, edit summer: Game) -> Outing {
  start = summer.senses()
  if @refusal(start, summer.memory) is some(reason) { fail reason }

  loop {
    action = @next_action(summer.senses(), summer.memory)
    deed = summer.play(action) catch _ { panic("an errand does only what's possible") }
    felt = summer.senses()
    if @ending(deed, felt, summer.memory) is some(ending) {
      return Outing { ending, turns: felt.now - start.now }
    }
  }
}

fn Errand.refusal(self, felt: Senses, known: Memory) -> Refusal? {
  if felt.now == autumn { return :season_over }
  if felt.carried is none { return :not_laden }
  if @has_goal(known) { none } else { :no_known_cell }
}

fn Errand.next_action(self, felt: Senses, known: Memory) -> Action {
  if @is_goal(felt.underfoot.place, known) { :store } else { :walk(@best_side(felt, known)) }
}

// Returns none if the errand goes on after this deed.
fn Errand.ending(self, deed: Deed, felt: Senses, known: Memory) -> Ending? {
  if deed is :stored(load) { return :stored(load) }
  if felt.now == autumn { return :cut_short }
  if @has_goal(known) { none } else { :out_of_cells }
}

fn Errand.is_goal(self, place: Place, known: Memory) -> Bool {
  comb.zone_of(place) is :storage and known.cells[place] is not :holding(_)
}

fn Errand.has_goal(self, known: Memory) -> Bool { hex.places.any(place => @is_goal(place, known)) }

fn Errand.steps_to_goal(self, from: Place, known: Memory) -> Int {
  goal = hex.nearest(from, place => @is_goal(place, known))
    else panic("an errand ends once it has no goal")
  hex.distance(from, goal)
}

// The side that's fewest steps from any goal. Ties go to one with no bee, and then the lowest
// number.
fn Errand.best_side(self, felt: Senses, known: Memory) -> Direction {
  ranks = Direction.all.filter_map(side => {
    next = try hex.step(felt.underfoot.place, side)
    has_bee = felt.beside.any(touch => touch.place == next and touch.bee is not none)
    (side, (@steps_to_goal(next, known), has_bee, Int(side)))
  })

  (side, _) = ranks.min_by(((_, rank)) => rank) else panic("every cell has a neighbor")
  side
}
