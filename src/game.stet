// One summer, from the player's side. The hive itself is private, so the screen can show only what
// she senses and remembers, until autumn comes.
import ./comb { Comb, Spot }
import ./hex
import ./hive { Action, Deed, Hive }
import ./memory { Memory }
import ./season { autumn }
import ./senses { Senses, sense }

// This lies between what the choosy bot and the others store, in game.tests.
pub const honey_needed = 2400

pub type Game { hive: Hive, pub readonly memory: Memory }

pub data Reckoning { comb: Comb, survives: Bool }

pub fn Game.new(seed: u64) -> Game {
  var game = Game { hive: Hive.new(seed), memory: Memory.new() }
  game.memory.note(game.senses())
  game
}

pub fn Game.senses(self) -> Senses {
  claim result.underfoot.bee == :player
  claim every touch in result.beside { hex.distance(result.underfoot.place, touch.place) == 1 }

  sense(@hive.comb, @hive.player(), @hive.now)
}

pub fn Game.play(edit self, action: Action) -> Deed {
  deed = @hive.play(action)
  @memory.note(@senses())
  deed
}

spec fn honey_in_cell(spot: Spot) -> Int {
  if spot.stored is some(load) { load.drops * load.sweetness } else { 0 }
}

pub fn Game.reckoning(self) -> Reckoning? {
  claim (result is none) == (@hive.now < autumn)
  claim if result is some(end) {
    end.survives == (@hive.comb.spots.sum(spot => honey_in_cell(spot)) >= honey_needed)
  }

  if not @hive.is_over() { return none }
  Reckoning { comb: @hive.comb, survives: @hive.comb.honey() >= honey_needed }
}
