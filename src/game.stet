// One summer, from the player's side. The hive itself is private, so the screen can show only what
// she senses and remembers, until autumn comes.
import ./comb { Bee, Comb, Spot }
import ./hex { Place }
import ./hive { Action, Deed, Hive }
import ./memory { Memory, Taste }
import ./nectar { Flower }
import ./season { autumn }
import ./senses { Senses, Tasting, sense }

// Bots that choose by taste usually store this much, and the others seldom do. See balance.tests.
pub const honey_needed = 2400

pub type Game { hive: Hive, pub readonly memory: Memory }
  // All that's ever added to her memory is what she tastes, and senses from where she then stands.
  claim every method {
    identical(@memory, old @memory)
      or identical(@memory, noted(old @memory, @senses()))
      or any tasting: Tasting {
        identical(@memory, noted(noted(old @memory, (old self).senses_while(tasting)), @senses()))
      }
  }
  // So she learns nothing about a cell that's more than a step away.
  claim every method {
    every place: Place {
      @memory.cells[place] == (old @memory).cells[place] or hex.distance(@hive.player(), place) <= 1
    }
  }
  // And she learns about a field only from one of its foragers, who is waiting beside her.
  claim every method {
    every flower: Flower {
      @memory.flowers.get(flower) == (old @memory).flowers.get(flower)
        or @senses().has_offer_from(flower)
        or any tasting: Tasting { (old self).senses_while(tasting).has_offer_from(flower) }
    }
  }

// This is for claims, which can't call a method that edits.
fn noted(take known: Memory, felt: Senses) -> Memory {
  known.note(felt)
  known
}

pub data Reckoning { comb: Comb, survives: Bool }

pub fn Game.new(seed: u64) -> Game {
  claim identical(result.memory, noted(Memory.new(), result.senses()))

  var game = Game { hive: Hive.new(seed), memory: Memory.new() }
  game.memory.note(game.senses())
  game
}

pub spec fn Game.now(self) -> Int { @hive.now }

pub fn Game.senses(self) -> Senses {
  claim result == sense(@hive.comb, @hive.player(), @hive.now)
  claim result.underfoot.bee == :player
  claim every touch in result.beside { hex.distance(result.underfoot.place, touch.place) == 1 }

  sense(@hive.comb, @hive.player(), @hive.now)
}

fn Game.senses_while(self, tasting: Tasting) -> Senses {
  sense(@hive.comb, @hive.player(), @hive.now, tasting)
}

table tasting_in(action: Action) -> Tasting {
  :taste                      => :everyone
  :unload(giver)              => :only(giver)
  :walk(_) or :wait or :store => :nobody
}

// What she recalls of these flowers is this waiting forager's load, dated from her landing.
spec fn recalls_load_of(known: Memory, flower: Flower, bee: Bee?) -> Bool {
  bee is some(Bee { role: :waiting(arrival), load: some(load) })
    and load.flower == flower
    and known.taste(flower) == Taste { sweetness: load.sweetness, landed_at: arrival.landed_at }
}

spec fn recalls_tasted_load(known: Memory, flower: Flower, colony: Hive) -> Bool {
  any place: Place {
    colony.comb.role_at(place) is some(:waiting(arrival))
      and arrival.is_tasted
      and recalls_load_of(known, flower, colony.comb.spots[place].bee)
  }
}

pub fn Game.play(edit self, action: Action) -> Deed {
  // The hive plays that action, once, and she's told what came of it.
  claim Hive.play.calls.size == 1
  claim before Hive.play(_, played) { played == action }
  claim if succeeds { Hive.play returned result } else { Hive.play never returned _ }

  claim if succeeds { @now() > (old self).now() }

  claim if fails {
    identical(self, old self)
  } else if action is :taste | :unload(_) {
    at_once = (old self).senses_while(tasting_in(action))
    identical(@memory, noted(noted(old @memory, at_once), @senses()))
  } else {
    identical(@memory, noted(old @memory, @senses()))
  }

  // No taste is wasted, whatever becomes of the forager during that turn.
  claim if succeeds and action is :taste {
    every place in hex.neighbors((old @hive).player()) {
      if (old @hive).comb.spots[place].bee
          is some(Bee { role: :waiting(arrival), load: some(load) }) {
        @memory.has_taste_since(load.flower, arrival.landed_at)
      }
    }
  }

  // Nor is the sweetness of a load that she takes.
  claim if succeeds and action is :unload(giver) {
    (old @hive).comb.spots[giver].bee is some(Bee { role: :waiting(arrival), load: some(load) })
      and @memory.has_taste_since(load.flower, arrival.landed_at)
  }

  // Taking a load tells her of no other, except one that she has tasted before.
  claim if action is :unload(giver) {
    every flower: Flower {
      @memory.taste(flower) == (old @memory).taste(flower)
        or recalls_load_of(@memory, flower, (old @hive).comb.spots[giver].bee)
        or recalls_tasted_load(@memory, flower, old @hive)
        or recalls_tasted_load(@memory, flower, @hive)
    }
  }

  if action is :unload(giver) {
    proof hex.one_step_away_is_a_neighbor(@hive.player(), giver)
  }

  // A taste is felt at once, since the forager may be gone by the end of the turn.
  tasting = tasting_in(action)
  tasted = if tasting is :nobody { none } else { @senses_while(tasting) }
  deed = @hive.play(action)
  if tasted is some(felt) { @memory.note(felt) }
  spec midway = @memory
  @memory.note(@senses())

  // The prover can find this by itself, but only after a long search.
  prove every flower: Flower {
    @memory.taste(flower) == midway.taste(flower) or recalls_tasted_load(@memory, flower, @hive)
  }

  deed
}

spec fn honey_in_cell(spot: Spot) -> Int {
  if spot.stored is some(load) { load.drops * load.sweetness } else { 0 }
}

pub fn Game.reckoning(self) -> Reckoning? {
  claim (result is none) == (@hive.now < autumn)
  claim if result is some(end) {
    end.comb == @hive.comb
      and end.survives == (@hive.comb.spots.sum(spot => honey_in_cell(spot)) >= honey_needed)
  }

  if not @hive.is_over() { return none }
  Reckoning { comb: @hive.comb, survives: @hive.comb.honey() >= honey_needed }
}
