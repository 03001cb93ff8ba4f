// Errands, which play several of the player's actions for one key. Every choice in one is made by a
// function that's given only what she senses and remembers.
import ./comb
import ./game { Game }
import ./hex { Direction, Place }
import ./hive { Action, Deed, Refusal }
import ./memory { Memory }
import ./nectar { Drops, Flower, Load }
import ./season { Turn, autumn }
import ./senses { Offer, Senses }

// How many times the player waits for a forager before she stops.
pub const max_waits = 10

pub type Errand = carry | find

pub type Ending = stored(Load) | out_of_cells | met_forager | nobody_new | cut_short

// What came of an errand. The trail is the cells that the player stood on, from first to last.
pub data Outing { ending: Ending, turns: Int, trail: List<Place> }

pub fn Errand.run(self, edit summer: Game) -> Outing {
  start = summer.senses()
  if @refusal(start, summer.memory) is some(reason) { fail reason }

  var waits = 0, trail: List<Place> = [start.underfoot.place]
  loop {
    action = @next_action(summer.senses(), summer.memory)
    deed = summer.play(action) catch _ { panic("an errand does only what's possible") }
    if deed is :waited { waits += 1 }

    felt = summer.senses()
    trail.push_unique(felt.underfoot.place)
    if @ending(start, deed, waits, felt, summer.memory) is some(ending) {
      return Outing { ending, turns: felt.now - start.now, trail }
    }
  }
}

fn Errand.refusal(self, felt: Senses, known: Memory) -> Refusal? {
  if felt.now == autumn { return :season_over }
  if self is :carry and felt.carried is none { return :not_laden }
  if self is :find and felt.carried is not none { return :already_laden }
  if @has_goal(known) { none } else { :no_known_cell }
}

fn Errand.next_action(self, felt: Senses, known: Memory) -> Action {
  if not @is_goal(felt.underfoot.place, known) { return :walk(@best_side(felt, known)) }

  match self {
    :carry => :store
    :find => :wait
  }
}

// Returns none if the errand goes on after this deed.
fn Errand.ending(
  self,
  start: Senses,
  deed: Deed,
  waits: Int,
  felt: Senses,
  known: Memory,
) -> Ending? {
  if deed is :stored(load) { return :stored(load) }
  if felt.now == autumn { return :cut_short }

  match self {
    :carry => if @has_goal(known) { none } else { :out_of_cells }
    :find if has_new_forager(start, felt) => :met_forager
    :find => if waits < max_waits { none } else { :nobody_new }
  }
}

fn has_new_forager(start: Senses, felt: Senses) -> Bool {
  met = start.offers().map(((_, offer)) => marks_of(offer, start.now))
  felt.offers().any(((_, offer)) => not met.has(marks_of(offer, felt.now)))
}

// Bees have no names, so a forager is known by her flower, trip, drops and landing turn.
fn marks_of(offer: Offer, now: Turn) -> (Flower, Int, Drops, Int) {
  (offer.flower, offer.trip_turns, offer.drops, now - offer.waited)
}

fn Errand.is_goal(self, place: Place, known: Memory) -> Bool {
  match self {
    :carry => comb.zone_of(place) is :storage and known.cells[place] is not :holding(_)
    :find => place == comb.starting_cell
  }
}

fn Errand.has_goal(self, known: Memory) -> Bool { hex.places.any(place => @is_goal(place, known)) }

fn Errand.steps_to_goal(self, from: Place, known: Memory) -> Int {
  goal = hex.nearest(from, place => @is_goal(place, known))
    else panic("an errand ends once it has no goal")
  hex.distance(from, goal)
}

// The side that's fewest steps from any goal. Ties go to one with no bee, and then the lowest
// number.
fn Errand.best_side(self, felt: Senses, known: Memory) -> Direction {
  ranks = Direction.all.filter_map(side => {
    next = try hex.step(felt.underfoot.place, side)
    has_bee = felt.beside.any(touch => touch.place == next and touch.bee is not none)
    (side, (@steps_to_goal(next, known), has_bee, Int(side)))
  })

  (side, _) = ranks.min_by(((_, rank)) => rank) else panic("every cell has a neighbor")
  side
}
