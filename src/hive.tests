import ./nectar { Sweetness }
import ./scenes { comb_with, forager_with }

const giver = hex.at(2, 3)
const taker = hex.at(3, 3)

fn linden(sweetness: Sweetness) -> Load { Load { flower: :linden, sweetness, drops: 5 } }

fn Hive.pass_turns(edit self, count: Int) {
  for _ in 0..count { @pass_turn() }
}

fn Hive.count(self, is_counted: fn(Role) -> Bool) -> Int {
  @comb.spots.count(spot => spot.bee is some(bee) and is_counted(bee.role))
}

// How many foragers are on their way to a field, or in it.
fn Hive.working(self, flower: Flower) -> Int {
  @count(role => role == :leaving(flower))
    + @flights.count(flight => flight.trip.load.flower == flower)
}

// A hive with just the player, and beside her a forager who has waited this long.
fn hive_with_forager(wait: Turn, load: Load) -> Hive {
  staged(wait, taker, [(giver, forager_with(load))])
}

test "a forager's wait decides how many bees fly to her flowers" {
  // Each wait ends just after a scout's turn, so that none sets out during the test.
  (wait, decision, flying) =
    each((2, Decision.dance, 4), (17, Decision.go_back, 1), (32, Decision.give_up, 0))
  var hive = hive_with_forager(Turn(wait), linden(7))
  hive.scatter(:resting, 5, door, floor_radius)
  expect hive.unload(giver, taker) == decision and hive.comb.carried_at(taker) == linden(7)

  hive.pass_turns(10)
  expect hive.working(:linden) == flying and hive.count(role => role is :resting) == 6 - flying
}

test "a dancer with nobody to recruit goes back alone" {
  var hive = hive_with_forager(0, linden(7))
  expect hive.unload(giver, taker) is :dance
  hive.pass_turns(10)
  expect hive.working(:linden) == 1
}

test "a dance in the crowd by the door is over in nine turns" {
  var hive = Hive.new(3)
  hive.pass_turns(5)
  first = hex.neighbors(hive.player())
      .first_where(place => hive.comb.role_at(place) is some(:waiting(_)))
    else panic("nobody is waiting")
  expect hive.play(:unload(first)) is :unloaded(_, :dance)

  hive.pass_turns(7)
  expect hive.count(role => role is :dancing(_)) == 1

  hive.pass_turn()
  expect hive.count(role => role is :dancing(_)) == 0
}

fn Hive.turns_left_in_dances(self) -> List<Int> {
  @comb.spots.filter_map(spot => {
    some(:dancing(dance)) = spot.bee?.role else return none
    dance.turns_left
  })
}

// Dancers count their own turns, so they show a turn that's lost or taken twice.
test "however a crowd jostles, a bee acts exactly once in each turn" (seed: u64) {
  dancer = Bee { role: :dancing(Dance { flower: :linden, turns_left: 9 }) }
  kinds: List<Bee?> = [
    none,
    dancer,
    Bee { role: :leaving(:clover) },
    Bee { role: :receiver, load: linden(3) },
    Bee { role: :nurse },
    Bee { role: :resting },
  ]

  var hive = Hive.empty(seed)
  for place in hex.places {
    if kinds[hive.rng.below(kinds.size)] is some(bee) { hive.comb.enter(place, bee) }
  }

  dancers = hive.count(role => role is :dancing(_))
  for turns_left in reverse 1..9 {
    hive.pass_turn()
    expect hive.turns_left_in_dances() == List.filled(dancers, turns_left)
  }
}

test "a forager comes home from her flowers, even if the player stands in the door" {
  var hive = Hive.empty(1)
  hive.comb.enter(door, Bee { role: :player })
  hive.comb.enter(taker, Bee { role: :leaving(:clover) })
  hive.pass_turns(3)
  [flight] = hive.flights else panic("she didn't take off")
  expect flight.trip.load.flower is :clover and hive.comb.drops_brought_home == 0

  hive.pass_turns(flight.trip.turns)
  arrival = Arrival { landed_at: hive.now, trip_turns: flight.trip.turns }
  expect hive.comb.spots[hex.at(0, 2)].bee
    == Bee { role: :waiting(arrival), load: flight.trip.load }
  expect hive.comb.drops_brought_home == flight.trip.load.drops
}

test "with no dance to follow, a scout sets out now and then" {
  var hive = Hive.empty(1)
  hive.scatter(:resting, 5, door, floor_radius)
  hive.pass_turns(2 * turns_per_scout)
  expect hive.count(role => role is :resting) == 3
}

test "all summer, a scout sets out every 15 turns, and takes the next field in turn" {
  var hive = Hive.empty(1), turns = List<Int>(), fields = List<Flower>()
  while not hive.is_over() {
    (hive.comb, hive.flights) = (Comb.new(), [])
    hive.comb.enter(taker, Bee { role: :resting })
    hive.pass_turn()
    for flower in Flower.all.filter(scouted => hive.working(scouted) > 0) {
      turns.push(hive.now)
      fields.push(flower)
    }
  }

  expect turns == List.filled_by(48, index => 15 * (index + 1))
  for first in 0..=fields.size - 5 { expect Set.of(fields[first..first + 5]).size == 5 }
}

test "a field doesn't lose its scout because nobody was resting when its turn came" {
  var hive = Hive.empty(1)
  hive.pass_turns(15)
  hive.comb.enter(taker, Bee { role: :resting })
  hive.pass_turns(15)
  expect Flower.all.filter(flower => hive.working(flower) > 0) == [:clover]
}

test "whenever foragers happen to be resting, any five scouts in a row try all five fields" (
  is_resting_in_round: [Bool; 48],
) {
  var hive = Hive.empty(1), fields = List<Flower>()
  for is_resting in is_resting_in_round {
    (hive.comb, hive.flights) = (Comb.new(), [])
    if is_resting { hive.comb.enter(taker, Bee { role: :resting }) }
    hive.pass_turns(15)
    fields += Flower.all.filter(flower => hive.working(flower) > 0)
  }

  expect fields.size == is_resting_in_round.count(is_resting => is_resting)
  for first in 0..=fields.size - 5 { expect Set.of(fields[first..first + 5]).size == 5 }
}

fn Hive.fill(edit self, cell: Place, load: Load) {
  @comb.enter(cell, Bee { role: :receiver, load })
  if @comb.has_room(cell) { @comb.store(cell) }
  @comb.leave(cell)
}

test "another receiver unloads a forager only once she trembles, and then stores the load" {
  var hive = hive_with_forager(0, linden(2))
  hive.comb.enter(hex.at(2, 2), Bee { role: :receiver })
  hive.pass_turns(forager.tremble_wait - 1)
  expect hive.count(role => role is :waiting(_)) == 1

  hive.pass_turns(14)
  expect hive.comb.spots.count(spot => spot.stored?.flower == :linden) == 1
  expect hive.comb.drops_in_cells() + hive.comb.drops_eaten == 5
}

test "another receiver takes the longest wait first, wherever that forager stands" {
  (longer, shorter) = each((giver, hex.at(4, 3)), (hex.at(4, 3), giver))
  bees = [
    (longer, forager_with(linden(7), landed_at: 0)),
    (shorter, forager_with(linden(7), landed_at: 1)),
    (taker, Bee { role: :receiver }),
  ]

  var hive = around(comb_with(bees), 30)
  expect hive.work_as_receiver(taker) is none
  expect hive.comb.carried_at(longer) is none and hive.comb.carried_at(shorter) == linden(7)
}

test "the colony eats from the cell that's closest to the brood" {
  var hive = Hive.empty(1)
  hive.fill(hex.at(5, 0), linden(3))
  hive.fill(hex.at(10, 3), linden(3))
  hive.pass_turns(2 * turns_per_meal)
  expect hive.comb.spots[hex.at(10, 3)].stored?.drops == 3 and hive.comb.drops_eaten == 2
}

test "all summer, the colony eats a drop every 8 turns" {
  var hive = Hive.empty(1)
  for cell in hex.places.filter(place => Comb.new().has_room(place)) { hive.fill(cell, linden(3)) }
  while not hive.is_over() {
    hive.pass_turn()
    expect hive.comb.drops_eaten == hive.now / 8
  }
}

test "on a full comb, a receiver keeps her load until a cell is eaten empty" {
  var hive = Hive.empty(1)
  for cell in hex.places.filter(place => Comb.new().has_room(place)) { hive.fill(cell, linden(3)) }
  hive.comb.enter(taker, Bee { role: :receiver, load: linden(9) })
  hive.pass_turns(5 * turns_per_meal)
  expect hive.comb.drops_in_bees() == 5

  hive.pass_turns(10)
  expect hive.comb.drops_in_bees() == 0
}

test "the player tastes a load, takes it, and carries it to an empty cell" {
  var hive = hive_with_forager(0, linden(7))
  expect hive.play(:taste) == :tasted and hive.comb.carried_at(giver) == linden(7)
  expect hive.play(:unload(giver)) == :unloaded(linden(7), :dance)
  expect hive.play(:walk(:right)) == :walked
  expect hive.play(:store) fails :on_floor
  expect hive.play(:walk(:right)) == :walked
  expect hive.play(:store) == :stored(linden(7))
  expect hive.now == 5 and hive.comb.honey() == 35
}

test "one taste reaches all six foragers around the player, and no others" {
  places = hex.neighbors(taker) + [door]
  var hive = staged(0, taker, places.map(place => (place, forager_with(linden(7)))))
  expect hive.play(:taste) == :tasted
  tasted = hex.places.filter(
    place => hive.comb.role_at(place) is some(:waiting(arrival)) and arrival.is_tasted
  )
  expect tasted == hex.neighbors(taker)
}

test "squeezing past a bee takes two turns" {
  var hive = hive_with_forager(0, linden(7))
  expect hive.play(:walk(:left)) == :squeezed_past and hive.now == 2 and hive.player() == giver
}

test "autumn cuts a squeeze short, and ends the game" {
  var hive = hive_with_forager(autumn - 1, linden(7))
  expect hive.play(:walk(:left)) == :squeezed_past and hive.is_over()
  expect hive.play(:wait) fails :season_over
}

test "what can't be done is refused, with its reason" {
  var hive = hive_with_forager(0, linden(7))
  expect hive.play(:store) fails :not_laden
  expect hive.play(:unload(hex.at(4, 3))) fails :no_forager

  hive.comb.move(taker, door)
  expect hive.play(:walk(:left)) fails :edge
  expect hive.play(:taste) fails :no_forager
  expect hive.play(:unload(giver)) fails :no_forager

  hive.comb.leave(door)
  hive.comb.enter(taker, Bee { role: :player, load: linden(1) })
  expect hive.play(:unload(giver)) fails :already_laden

  hive.comb.move(taker, nest)
  expect hive.play(:store) fails :on_brood

  hive.fill(hex.at(5, 3), linden(3))
  hive.comb.move(nest, hex.at(5, 3))
  expect hive.play(:store) fails :cell_in_use
}

test "a waiting forager stays beside the player" {
  var hive = hive_with_forager(0, linden(7))
  for _ in 0..30 {
    expect hive.play(:wait) == :waited and hive.comb.carried_at(giver) == linden(7)
  }
}

test "a player who stands in the foragers' way all summer is never pushed" {
  var hive = Hive.new(1)
  while not hive.is_over() {
    expect hive.play(:wait) == :waited and hive.player() == hex.at(1, 3)
  }
}

fn is_forager(role: Role) -> Bool { not (role is :player | :receiver | :nurse) }

test "whatever the player does, no bee is lost or made" (seed: u64, actions: List<Action>) {
  var hive = Hive.new(seed)
  for action in actions {
    _ = hive.play(action) catch Refusal(_) { continue }
    expect hive.count(role => is_forager(role)) + hive.flights.size == forager_count
    expect hive.count(role => not is_forager(role)) == 1 + receiver_count + nurse_count
  }
}

// The player stands at `here`, with these bees about her.
pub fn staged(now: Turn, here: Place, bees: [(Place, Bee)]) -> Hive {
  around(comb_with([(here, Bee { role: :player })] + bees), now)
}

// A hive that shares with `near` only the time, and the seven cells around the player.
pub fn spliced(near: Hive, far: Hive) -> Hive {
  Hive { ..far, comb: comb.spliced(near.comb, near.player(), far.comb), now: near.now }
}

// A hive with this comb, and no forager outside.
pub fn around(wax: Comb, now: Turn) -> Hive { Hive { ..Hive.empty(1), comb: wax, now } }

// Random generators can't be compared, so this compares what they'd draw next.
pub fn are_alike(one: Hive, other: Hive) -> Bool {
  var first = one.rng, second = other.rng
  (one.comb, one.now, one.last_scouted) == (other.comb, other.now, other.last_scouted)
    and one.fields == other.fields
    and one.flights == other.flights
    and first.float() == second.float()
}
