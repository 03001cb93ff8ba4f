// Scenes for tests to start from. What needs a type's private fields is in that type's own tests.
import ./comb { Arrival, Bee, Comb }
import ./game { Game }
import ./hex { Direction, Place }
import ./hive
import ./memory { Memory }
import ./nectar { Load }
import ./season { Turn }
import ./senses { Offer, Senses, Touch, sense }

pub fn forager_with(
  load: Load,
  landed_at: Turn = 0,
  trip_turns: Int = 25,
  is_tasted: Bool = false,
) -> Bee {
  Bee { role: :waiting(Arrival { landed_at, trip_turns, is_tasted }), load }
}

pub fn comb_with(bees: [(Place, Bee)]) -> Comb {
  var wax = Comb.new()
  for (place, bee) in bees { wax.enter(place, bee) }
  wax
}

// The player stands at `here` with no load, and feels only these cells beside her.
pub fn feeling(now: Turn, here: Place, beside: [Touch]) -> Senses {
  Senses {
    now,
    carried: none,
    underfoot: Touch { place: here, stored: none, bee: :player },
    beside,
  }
}

// She feels only these foragers, who wait on her sides in order, from the one with that number.
pub fn crowd(now: Turn, offers: [Offer], first_side: Int = 1) -> Senses {
  sides = hex.neighbors(comb.starting_cell)[first_side - 1..]
  touches = List.filled_by(offers.size, at => Touch {
    place: sides[at],
    stored: none,
    bee: :waiting(offers[at]),
  })

  feeling(now, comb.starting_cell, touches)
}

pub type Wait = Int where 0 <= it <= 50
pub type Neighbor = nobody | resting | receiver | waiting(Load, Wait)

// A game at turn 50, with these bees on those of the player's sides that the comb has.
pub fn surrounded(here: Place, neighbors: [Neighbor; 6]) -> Game {
  bees = Direction.all.filter_map(side => {
    bee = match neighbors[Int(side)] {
      :nobody => return none
      :resting => Bee { role: :resting }
      :receiver => Bee { role: :receiver }
      :waiting(load, waited) => forager_with(load, landed_at: 50 - waited)
    }

    (try hex.step(here, side), bee)
  })

  game.around(hive.staged(50, here, bees))
}

// Foragers who flew together, and so differ in one feature at most, apart from their taste.
pub type Feature = nothing | flower | trip | drops | landing
pub data Sister { differs_in: Feature, is_sweet: Bool, is_tasted: Bool }

fn Sister.bee(self, waited: Wait) -> Bee {
  load = Load {
    flower: if @differs_in is :flower { :linden } else { :clover },
    sweetness: if @is_sweet { 9 } else { 1 },
    drops: if @differs_in is :drops { 6 } else { 5 },
  }

  forager_with(
    load,
    landed_at: 60 - waited - Int(@differs_in is :landing),
    trip_turns: 25 + Int(@differs_in is :trip),
    is_tasted: @is_tasted,
  )
}

// A game at turn 60, with these foragers on the cells nearest to the player, in that order.
pub fn among_sisters(here: Place, sisters: [Sister?], waited: Wait) -> Game {
  cells = hex.places.sorted_by(place => hex.distance(here, place))
  var bees = List<(Place, Bee)>()
  for at, sister in sisters {
    if sister is some(forager) { bees.push((cells[at + 1], forager.bee(waited))) }
  }

  game.around(hive.staged(60, here, bees))
}

// At turn 49 the player has a load, and is alone in the hive. Of the cells that could hold nectar,
// she remembers all as full but `thought_empty`, and all are full but `really_empty`.
pub fn nearly_full(here: Place, thought_empty: [Place], really_empty: [Place]) -> Game {
  load = Load { flower: :clover, sweetness: 4, drops: 5 }
  var known = Memory.new()
  as_felt = comb.full_but(thought_empty, load)
  for place in hex.places { known.note(sense(as_felt, place, 0)) }

  var wax = comb.full_but(really_empty, load)
  wax.enter(here, Bee { role: :player, load })
  game.around(hive.around(wax, 49), known)
}
