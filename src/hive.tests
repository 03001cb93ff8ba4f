import ./nectar { Load, Sweetness }

const giver = hex.at(2, 3)
const taker = hex.at(3, 3)

fn linden(sweetness: Sweetness) -> Load { Load { flower: :linden, sweetness, drops: 5 } }

fn Hive.pass_turns(edit self, count: Int) {
  for _ in 0..count { @pass_turn() }
}

fn Hive.count(self, is_counted: fn(Role) -> Bool) -> Int {
  @comb.spots.count(spot => spot.bee is some(bee) and is_counted(bee.role))
}

// How many foragers are on their way to a field, or in it.
fn Hive.working(self, flower: Flower) -> Int {
  @count(role => role == :leaving(flower))
    + @flights.count(flight => flight.trip.load.flower == flower)
}

// A hive with just the player, and beside her a forager who has waited this long.
fn hive_with_forager(wait: Turn, load: Load) -> Hive {
  var hive = Hive.empty(1)
  hive.now = wait
  hive.comb.enter(giver, Bee { role: :waiting(Arrival { landed_at: 0, trip_turns: 25 }), load })
  hive.comb.enter(taker, Bee { role: :player })
  hive
}

test "a forager's wait decides how many bees fly to her flowers" {
  (wait, decision, flying) =
    each((2, Decision.dance, 3), (20, Decision.go_back, 1), (41, Decision.give_up, 0))
  var hive = hive_with_forager(Turn(wait), linden(7))
  hive.scatter(:resting, 5, door, floor_radius)
  expect hive.unload(giver, taker) == decision and hive.comb.carried_at(taker) == linden(7)

  hive.pass_turns(10)
  expect hive.working(:linden) == flying and hive.count(role => role is :resting) == 6 - flying
}

test "a dancer with nobody to recruit goes back alone" {
  var hive = hive_with_forager(0, linden(7))
  expect hive.unload(giver, taker) is :dance
  hive.pass_turns(10)
  expect hive.working(:linden) == 1
}

test "a forager comes home from her flowers, even if the player stands in the door" {
  var hive = Hive.empty(1)
  hive.comb.enter(door, Bee { role: :player })
  hive.comb.enter(taker, Bee { role: :leaving(:clover) })
  hive.pass_turns(3)
  [flight] = hive.flights else panic("she didn't take off")
  expect flight.trip.load.flower is :clover and hive.comb.drops_brought_home == 0

  hive.pass_turns(flight.trip.turns)
  arrival = Arrival { landed_at: hive.now, trip_turns: flight.trip.turns }
  expect hive.comb.spots[hex.at(0, 2)].bee
    == Bee { role: :waiting(arrival), load: flight.trip.load }
  expect hive.comb.drops_brought_home == flight.trip.load.drops
}

test "with no dance to follow, a scout sets out now and then" {
  var hive = Hive.empty(1)
  hive.scatter(:resting, 5, door, floor_radius)
  hive.pass_turns(2 * turns_per_scout)
  expect hive.count(role => role is :resting) == 3
}
