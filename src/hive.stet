// The whole colony, one turn at a time.
part foraging, housework, outcomes, player

import random { Rng }
import ./comb { Arrival, Bee, Comb, Dance, Role, door, floor_radius, nest }
import ./fields { Fields, Trip }
import ./forager { Decision }
import ./hex { Direction, Place }
import ./nectar { Flower, Load }
import ./season { Turn, autumn }

const forager_count = 16
const receiver_count = 3
const nurse_count = 18

// How far nurses stray from the nest.
const nursing_radius = 5

// A bee with nowhere to go takes a step about once in this many turns.
const turns_per_idle_step = 3

pub type Hive {
  pub readonly comb: Comb,
  pub readonly now: Turn = 0,
  fields: Fields,
  flights: List<Flight> = [],
  last_scouted: Flower = :bramble,
  rng: Rng,
  // Every forager who has landed, and every one who has been unloaded, as she was at that moment.
  landed: ProofOnly<List<Waiter>> = proof_only([]),
  unloaded: ProofOnly<List<Waiter>> = proof_only([]),
}
  // A forager waits until she's unloaded, and keeps the landing time, trip and load that she came
  // with.
  claim are_accounted_for(@landed, @comb, @unloaded)
  // Nor can her wait be changed by setting the clock.
  claim every method except [play, pass_turn] { @now == old @now }
  // Nothing in the hive changes the trip of a forager who is still out.
  claim every method {
    every flight in old @flights { flight.lands_at <= @now or @flights.has(flight) }
  }
  // Her flight ends only in her landing, with what she gathered. `play` has its own claim.
  claim every method except [play] {
    every flight in old @flights {
      @flights.has(flight) or @landed.has(waiter_from(flight.trip, @now))
    }
  }
  // Only the player's taste marks a load as tasted.
  claim every method except [play, taste] { tasted_count(@comb) <= tasted_count(old @comb) }
  // There's at most one player.
  claim every one: Place {
    every other: Place {
      if @comb.role_at(one) == :player and @comb.role_at(other) == :player { one == other }
    }
  }
  // She moves only by walking.
  claim every method except [play, walk] {
    every place: Place {
      (@comb.role_at(place) == :player) == ((old @comb).role_at(place) == :player)
    }
  }
  // Only her own actions change her load. `unload` does if she's the taker.
  claim every method except [play, walk, receive_from, store, unload] {
    leaves_player_alone(old @comb, @comb)
  }

// The player stands where she stood, with the same load, and no other bee has become her.
spec fn leaves_player_alone(before: Comb, after: Comb) -> Bool {
  every place: Place {
    if before.role_at(place) == :player or after.role_at(place) == :player {
      after.spots[place].bee == before.spots[place].bee
    }
  }
}

pub fn Hive.new(seed: u64) -> Hive {
  var hive = Hive.empty(seed)
  hive.comb.enter(comb.starting_cell, Bee { role: :player })
  hive.send_first_scouts()
  hive.scatter(:resting, forager_count - hive.flights.size, door, floor_radius)
  hive.scatter(:receiver, receiver_count, door, floor_radius + 1)
  hive.scatter(:nurse, nurse_count, nest, nursing_radius)
  hive
}

fn Hive.empty(seed: u64) -> Hive {
  var rng = random.new(seed)
  fields = Fields.new(edit rng)
  Hive { comb: Comb.new(), fields, rng }
}

fn Hive.scatter(edit self, role: Role, count: Size, center: Place, radius: Int) {
  proved require role is :resting | :receiver | :nurse

  free = hex.places.filter(place => @comb.is_free(place) and hex.distance(place, center) <= radius)
  for place in @rng.sample(free, count) { @comb.enter(place, Bee { role }) }
}

pub fn Hive.is_over(self) -> Bool { @now == autumn }

fn Hive.pass_turn(edit self) {
  require not @is_over()

  claim @now == old @now + 1

  // No forager is left outside once she's due.
  claim every flight in @flights { flight.lands_at > @now }

  // Every unloading that isn't the player's is held to the claims of `work_as_receiver`.
  claim never uses Hive.unload except [Hive.work_as_receiver]

  @now += 1
  @let_bees_act()
  @land_foragers()
  if @now % turns_per_scout == 0 { @send_scout() }
  if @now % turns_per_meal == 0 { @feed() }
}

fn Hive.let_bees_act(edit self) {
  // These marks move with the bees, so each acts once, wherever she steps or is pushed to.
  var has_acted = [false; hex.place_count]
  for place in hex.places {
    // The prover can find these by itself, but only after a long search.
    invariant are_accounted_for(@landed, @comb, @unloaded)
    invariant leaves_player_alone(old @comb, @comb)
    invariant tasted_count(@comb) <= tasted_count(old @comb)

    while not has_acted[place] and @comb.role_at(place) is some(role) {
      decreases has_acted.count(is_marked => not is_marked)
      invariant are_accounted_for(@landed, @comb, @unloaded)
      invariant leaves_player_alone(old @comb, @comb)
      invariant tasted_count(@comb) <= tasted_count(old @comb)

      has_acted[place] = true
      if @act(place, role) is some(next) {
        @comb.move(place, next)
        has_acted.swap(place, next)
      }
    }
  }
}

// Does one bee's work for a turn, and returns where she steps to, if anywhere.
fn Hive.act(edit self, place: Place, role: Role) -> Place? {
  proved require @comb.role_at(place) == role

  claim if result is some(next) {
    hex.distance(place, next) == 1 and role != :player and @comb.role_at(next) != :player
  }

  match role {
    :player => none
    :receiver => @work_as_receiver(place)
    :nurse => @wander(place, nest, nursing_radius)
    :waiting(_) => @look_for_receiver(place)
    :resting => @wander(place, door, floor_radius)
    :leaving(flower) => @head_out(place, flower)
    :dancing(dance) => {
      @dance(place, dance)
      none
    }
  }
}

// A bee with somewhere to go takes a clear step if there is one. Otherwise she goes around, or
// pushes past anyone but the player.
fn Hive.step_toward(edit self, from: Place, goal: Place) -> Place? {
  claim if result is some(next) {
    hex.distance(from, next) == 1 and @comb.role_at(next) != :player
  }

  remaining = hex.distance(from, goal)
  ways = hex.neighbors(from)
    .filter(way => hex.distance(way, goal) <= remaining and @comb.role_at(way) != :player)
  clear_ways = ways.filter(way => hex.distance(way, goal) < remaining and @comb.is_free(way))
  if @rng.choice(clear_ways) is some(clear) { return clear }

  detour = try @rng.choice(ways)
  if @comb.is_free(detour) or @rng.chance(0.5) { detour } else { none }
}

fn Hive.wander(edit self, from: Place, center: Place, radius: Int) -> Place? {
  if hex.distance(from, center) > radius { return @step_toward(from, center) }
  if @rng.below(turns_per_idle_step) != 0 { return none }

  ways =
    hex.neighbors(from).filter(way => @comb.is_free(way) and hex.distance(way, center) <= radius)
  @rng.choice(ways)
}
