// Errands, which play several of the player's actions for one key. Every choice in one is made by a
// function that's given only what she senses and remembers.
import ./comb
import ./errands/looks { has_new_forager }
import ./errands/minds { Change, are_unmoved, first_change, watched }
import ./errands/route
import ./game { Game }
import ./hex { Place }
import ./hive { Action, Deed, Hive, Refusal }
import ./memory { Memory }
import ./nectar { Flower, Load }
import ./season { autumn }
import ./senses { Senses }

// How many times the player waits for a forager before she stops.
pub const max_waits = 10

pub type Errand = carry | find | keep

pub type Ending =
  | stored(Load)
  | out_of_cells
  | met_forager
  | nobody_new
  | saw(Flower, Change)
  | cut_short

// What came of an errand. The trail is the cells that the player stood on, from first to last.
pub data Outing { ending: Ending, turns: Int, trail: List<Place> }

pub fn Errand.run(self, edit summer: Game) -> Outing {
  // It always ends, and its message counts all its turns.
  claim terminates
  claim if succeeds {
    result.turns >= 1 and summer.now() == (old summer).now() + result.turns
  }

  // A refused errand costs nothing, and any other is run.
  claim match @refusal((old summer).senses(), (old summer).memory) {
    some(expected) => fails reason and reason == expected and identical(summer, old summer)
    none => succeeds
  }

  // It acts only as the player does by hand, and never tastes or unloads for her.
  claim never uses Hive.play except [Game.play]
  claim before Game.play(_, action) {
    action is :walk(_) or action == if self is :carry { :store } else { :wait }
  }

  // Keeping is one wait for each turn, and nothing else.
  claim before Game.play(_, action) {
    if self is :keep { action is :wait }
  }

  claim if succeeds and self is :keep { Game.play.calls.size == result.turns }

  // It never waits past a change of mind: nobody had changed hers before its last wait.
  claim if succeeds and self is :keep { are_unmoved((old summer).senses(), result.turns - 1) }

  // Finding never goes on, or says that nobody came, with more foragers beside her than at first.
  claim before Game.play(current, _) {
    if self is :find {
      current.senses().offers().size <= (old summer).senses().offers().size
    }
  }

  claim if succeeds and result.ending is :nobody_new {
    summer.senses().offers().size <= (old summer).senses().offers().size
  }

  // Each action is chosen from what she then senses and remembers.
  claim before Game.play(current, action) {
    action == @next_action(current.senses(), current.memory)
  }

  // It stops as soon as it has a reason to, and that reason is true of what she then knows.
  claim before Game.play(_, _) { Errand.ending never returned some(_) }
  claim if succeeds {
    match result.ending {
      :stored(load) => Game.play returned :stored(load)
      :out_of_cells => self is :carry and not @has_goal(summer.memory)
      :met_forager => self is :find and has_new_forager((old summer).senses(), summer.senses())
      :nobody_new => self is :find and not has_new_forager((old summer).senses(), summer.senses())
      :saw(flower, change) =>
        self is :keep and first_change((old summer).senses(), summer.senses()) == (flower, change)
      :cut_short => summer.now() == autumn
    }
  }

  start = summer.senses()
  if @refusal(start, summer.memory) is some(reason) { fail reason }

  var waits = 0, trail: List<Place> = [start.underfoot.place]
  loop {
    decreases autumn - summer.now()
    invariant if self is :keep { are_unmoved(start, summer.now() - start.now) }

    action = @next_action(summer.senses(), summer.memory)
    deed = summer.play(action) catch _ { panic("an errand does only what's possible") }
    if deed is :waited { waits += 1 }

    felt = summer.senses()
    trail.push_unique(felt.underfoot.place)
    if @ending(start, deed, waits, felt, summer.memory) is some(ending) {
      return Outing { ending, turns: felt.now - start.now, trail }
    }
  }
}

fn Errand.refusal(self, felt: Senses, known: Memory) -> Refusal? {
  if felt.now == autumn { return :season_over }
  if self is :carry and felt.carried is none { return :not_laden }
  if self is :find and felt.carried is not none { return :already_laden }
  if self is :keep and watched(felt).is_empty() { return :nobody_to_watch }
  if @has_goal(known) { none } else { :no_known_cell }
}

fn Errand.next_action(self, felt: Senses, known: Memory) -> Action {
  claim if result is :walk(side) {
    not @is_goal(felt.underfoot.place, known) and side == route.best_side(felt, @goals(known))
  }

  if not @is_goal(felt.underfoot.place, known) {
    return :walk(route.best_side(felt, @goals(known)))
  }

  match self {
    :carry => :store
    :find | :keep => :wait
  }
}

// Returns none if the errand goes on after this deed.
fn Errand.ending(
  self,
  start: Senses,
  deed: Deed,
  waits: Int,
  felt: Senses,
  known: Memory,
) -> Ending? {
  if deed is :stored(load) { return :stored(load) }
  if felt.now == autumn { return :cut_short }

  match self {
    :carry => if @has_goal(known) { none } else { :out_of_cells }
    :find if has_new_forager(start, felt) => :met_forager
    :find => if waits < max_waits { none } else { :nobody_new }
    :keep => {
      (flower, change) = try first_change(start, felt)
      :saw(flower, change)
    }
  }
}

fn Errand.is_goal(self, place: Place, known: Memory) -> Bool {
  match self {
    :carry => comb.zone_of(place) is :storage and known.cells[place] is not :holding(_)
    :find => place == comb.starting_cell
    :keep => true  // She waits wherever she stands.
  }
}

fn Errand.has_goal(self, known: Memory) -> Bool { hex.places.any(place => @is_goal(place, known)) }

fn Errand.goals(self, known: Memory) -> List<Place> {
  hex.places.filter(place => @is_goal(place, known))
}
