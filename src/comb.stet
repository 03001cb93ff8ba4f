// The cells, the bees that stand on them, and the record of every drop. Nectar can be moved only by
// the methods here.
import ./hex { Place, place_count }
import ./nectar { Drops, Flower, Load }
import ./season { Turn }

pub const door: Place = hex.at(0, 3)
pub const nest: Place = hex.at(8, 3)
pub const starting_cell: Place = hex.at(1, 3)  // where the player starts each summer
pub const floor_radius = 4
const nest_radius = 1

// Foragers wait and dance on the floor by the door, and the brood lies around the nest.
pub type Zone = floor | brood | storage

pub fn zone_of(place: Place) -> Zone {
  if hex.distance(place, door) <= floor_radius { return :floor }
  if hex.distance(place, nest) <= nest_radius { :brood } else { :storage }
}

pub data Arrival { landed_at: Turn, trip_turns: Int, is_tasted: Bool = false }
pub data Dance { flower: Flower, turns_left: Int }

pub type Role =
  | player
  | receiver
  | nurse
  | waiting(Arrival)  // This and the rest are foragers.
  | dancing(Dance)
  | leaving(Flower)
  | resting

pub data Bee { role: Role, load: Load? = none }

// One cell: what it holds, and who stands on it.
pub data Spot { stored: Load? = none, bee: Bee? = none }

spec fn drops_in(load: Load?) -> Int {
  if load is some(held) { held.drops } else { 0 }
}

spec fn drops_in_bee(spot: Spot) -> Int {
  if spot.bee is some(bee) { drops_in(bee.load) } else { 0 }
}

pub type Comb {
  pub readonly spots: [Spot; place_count] = [Spot {}; place_count],
  pub readonly drops_brought_home: Int = 0,
  pub readonly drops_eaten: Int = 0,
}
  // Every drop brought home is in a bee, in a cell or recorded as eaten.
  claim @drops_brought_home
    == @spots.sum(spot => drops_in_bee(spot))
      + @spots.sum(spot => drops_in(spot.stored))
      + @drops_eaten
  // Only storing and eating change what a cell holds.
  claim every method except [store, eat_drop] {
    every place: Place { @spots[place].stored == (old @spots)[place].stored }
  }
  // The totals can't be used to hide a loss or a gain.
  claim every method except [enter] { @drops_brought_home == old @drops_brought_home }
  claim every method except [eat_drop] { @drops_eaten == old @drops_eaten }

pub fn Comb.new() -> Comb { Comb {} }

pub fn Comb.is_free(self, place: Place) -> Bool { @spots[place].bee is none }
pub fn Comb.role_at(self, place: Place) -> Role? { @spots[place].bee?.role }
pub fn Comb.carried_at(self, place: Place) -> Load? { (try @spots[place].bee).load }

pub fn Comb.has_room(self, place: Place) -> Bool {
  @spots[place].stored is none and zone_of(place) is :storage
}

pub fn Comb.drops_in_bees(self) -> Int {
  claim result == @spots.sum(spot => drops_in_bee(spot))

  @spots.sum(spot => if spot.bee is some(bee) { bee.load?.drops else 0 } else { 0 })
}

pub fn Comb.drops_in_cells(self) -> Int {
  claim result == @spots.sum(spot => drops_in(spot.stored))

  @spots.sum(spot => spot.stored?.drops else 0)
}

pub fn Comb.honey(self) -> Int { @spots.sum(spot => spot.stored?.honey() else 0) }

// A bee comes into the hive, with whatever she carries.
pub fn Comb.enter(edit self, place: Place, bee: Bee) {
  require @is_free(place)

  claim @drops_brought_home == old @drops_brought_home + drops_in(bee.load)

  @spots[place].bee = bee
  if bee.load is some(load) { @drops_brought_home += load.drops }
}

pub fn Comb.leave(edit self, place: Place) {
  require @carried_at(place) is none

  @spots[place].bee = none
}

// Moves the bee at `from`. If another is in her way, they trade places.
pub fn Comb.move(edit self, from: Place, to: Place) {
  claim @spots[to].bee == (old @spots)[from].bee and @spots[from].bee == (old @spots)[to].bee

  mover = @spots[from].bee
  @spots[from].bee = @spots[to].bee
  @spots[to].bee = mover
}

pub fn Comb.set_role(edit self, place: Place, role: Role) {
  require not @is_free(place)

  @spots[place].bee = Bee { role, load: @carried_at(place) }
}

// One bee gives all of her load to the bee next to her.
pub fn Comb.hand_over(edit self, from: Place, to: Place) {
  require hex.distance(from, to) == 1 and @carried_at(to) is none

  giver = @spots[from].bee else panic("nobody is there to give")
  taker = @spots[to].bee else panic("nobody is there to take")
  @spots[from].bee = Bee { role: giver.role }
  @spots[to].bee = Bee { role: taker.role, load: giver.load }
}

// A bee puts her load in the cell that she stands on.
pub fn Comb.store(edit self, place: Place) {
  proved require @spots[place].stored is none and zone_of(place) is :storage

  claim @spots[place].stored == (old self).carried_at(place)
  claim every other: Place { other == place or @spots[other] == (old @spots)[other] }

  bee = @spots[place].bee else panic("nobody is there to store")
  @spots[place] = Spot { stored: bee.load, bee: Bee { role: bee.role } }
}

pub fn Comb.eat_drop(edit self, place: Place) {
  // One drop goes from that cell, and the rest of its nectar is as it was.
  claim (old @spots)[place].stored is some(before) and match @spots[place].stored {
    some(after) =>
      after.drops == before.drops - 1 and Load { ..after, drops: before.drops } == before
    none => before.drops == 1
  }

  claim @drops_eaten == old @drops_eaten + 1
  claim every other: Place { other == place or @spots[other] == (old @spots)[other] }

  load = @spots[place].stored else panic("there's nothing there to eat")
  @spots[place].stored = Drops.of(load.drops - 1).map(drops => Load { ..load, drops })
  @drops_eaten += 1
}
