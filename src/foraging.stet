// A forager's round: she flies out, comes home, waits to be unloaded, and decides what to do next.
part of hive

const turns_per_scout = 15
const recruits_per_dance = 3
const turns_per_recruit = 3

data Flight { lands_at: Int, trip: Trip }

// All that there is to a waiting forager, apart from whether she's been tasted.
data Waiter { landed_at: Int, trip_turns: Int, load: Load? }

spec fn waiter_from(trip: Trip, landed_at: Int) -> Waiter {
  Waiter { landed_at, trip_turns: trip.turns, load: trip.load }
}

spec fn waiter_of(bee: Bee?) -> Waiter? {
  some(Bee { role: :waiting(arrival), load }) = bee else return none
  Waiter { landed_at: arrival.landed_at, trip_turns: arrival.trip_turns, load }
}

// Those who have landed are exactly those who wait on the comb, and those who have been unloaded.
spec fn are_accounted_for(landed: [Waiter], wax: Comb, unloaded: [Waiter]) -> Bool {
  every waiter: Waiter {
    waiting = wax.spots.count(spot => waiter_of(spot.bee) == waiter)
    landed.count_of(waiter) == waiting + unloaded.count_of(waiter)
  }
}

// She lands at the first turn after `since` at which she's due.
spec fn Hive.is_out_or_has_landed(self, flight: Flight, since: Turn) -> Bool {
  due = max(flight.lands_at, since + 1)
  if due > @now { @flights.has(flight) } else { @landed.has(waiter_from(flight.trip, due)) }
}

// The game opens as a scout comes home from each field.
fn Hive.send_first_scouts(edit self) {
  for order, flower in Flower.all {
    @flights.push(Flight { lands_at: 1 + order, trip: @fields.visit(flower, @now, edit @rng) })
  }
}

// Now and then a resting forager tries a field by herself, which is how new blooms are found.
// Scouts take the fields in turn, so that bad luck can't hide one for long.
fn Hive.send_scout(edit self) {
  claim every place: Place {
    @comb.spots[place] == (old @comb).spots[place] or (old @comb).role_at(place) == :resting
  }

  // If nobody is resting, the field keeps its turn.
  flower = Flower.all[(Int(@last_scouted) + 1) % Flower.all.size]
  if @rouse_nearest(door, flower) { @last_scouted = flower }
}

// Sends the closest resting forager to a field. Those who have flowers of their own pay no heed.
// Returns false if nobody is resting.
fn Hive.rouse_nearest(edit self, from: Place, flower: Flower) -> Bool {
  claim @resting_count() == max((old self).resting_count() - 1, 0)

  prove every place: Place {
    (@comb.spots[place].bee?.role == :resting) == (@comb.role_at(place) == :resting)
  }

  recruit = hex.nearest(from, place => @comb.role_at(place) == :resting) else return false
  @comb.set_role(recruit, :leaving(flower))
  true
}

// She can take off from beside the door, so nobody can block it by standing there.
fn Hive.head_out(edit self, place: Place, flower: Flower) -> Place? {
  proved require @comb.role_at(place) == :leaving(flower)

  // From beside the door she flies to her own flowers, and is due back when her trip ends.
  claim if hex.distance(place, door) <= 1 {
    @comb.is_free(place)
      and @flights.last() is some(flight)
      and @flights == old @flights + [flight]
      and flight.trip.load.flower == flower
      and flight.lands_at == @now + flight.trip.turns
  } else {
    @comb.spots == (old @comb).spots and @flights == old @flights
  }

  if hex.distance(place, door) > 1 { return @step_toward(place, door) }

  trip = @fields.visit(flower, @now, edit @rng)
  @comb.leave(place)
  @flights.push(Flight { lands_at: @now + trip.turns, trip })
  none
}

fn Hive.land_foragers(edit self) {
  // Every forager who is due lands once, with what she gathered, and her wait starts now.
  spec due = (old @flights).filter(flight => flight.lands_at <= old @now)
  claim @landed == old @landed + due.map(flight => waiter_from(flight.trip, @now))
  claim @flights == (old @flights).filter(flight => flight.lands_at > @now)

  now = @now
  for landing in @flights.filter(flight => flight.lands_at <= now) {
    invariant are_accounted_for(@landed, @comb, @unloaded)
    invariant tasted_count(@comb) <= tasted_count(old @comb)

    place =
      hex.nearest(door, spot => @comb.is_free(spot)) else panic("there are more cells than bees")
    arrival = Arrival { landed_at: now, trip_turns: landing.trip.turns }
    @comb.enter(place, Bee { role: :waiting(arrival), load: landing.trip.load })
    @landed = proof_only(@landed + [waiter_from(landing.trip, now)])
  }

  @flights.retain(flight => flight.lands_at > now)
}

// She holds still beside the player, so that a load that's been tasted can usually be taken.
fn Hive.look_for_receiver(edit self, place: Place) -> Place? {
  if hex.neighbors(place).any(next => @comb.role_at(next) == :player) { return none }
  @wander(place, door, floor_radius)
}

// The bee at `taker` unloads the forager at `giver`, who then makes up her mind.
fn Hive.unload(edit self, giver: Place, taker: Place) -> Decision {
  proved require @comb.role_at(taker) is some(:player | :receiver)

  // It's her own wait and her own load that decide, and she then does as she decided.
  claim (old @comb).spots[giver].bee is some(Bee { role: :waiting(landed), load: some(brought) })
    and result == forager.decide(@now - landed.landed_at, brought.sweetness)
    and @comb.carried_at(taker) == brought
    and match result {
      :dance => @comb.role_at(giver) == :dancing(Dance { flower: brought.flower, turns_left: 9 })
      :go_back => @comb.role_at(giver) == :leaving(brought.flower)
      :give_up => @comb.role_at(giver) == :resting
    }

  // No other bee or cell is touched.
  claim every place: Place {
    place == giver or place == taker or @comb.spots[place] == (old @comb).spots[place]
  }

  some(:waiting(arrival)) = @comb.role_at(giver) else panic("only a waiting forager is unloaded")
  load = @comb.carried_at(giver) else panic("a waiting forager has a load")
  decision = forager.decide(@now - arrival.landed_at, load.sweetness)
  @unloaded = proof_only(
    @unloaded + [Waiter { landed_at: arrival.landed_at, trip_turns: arrival.trip_turns, load }]
  )
  @comb.hand_over(giver, taker)
  @comb.set_role(giver, match decision {
    :dance =>
      :dancing(Dance { flower: load.flower, turns_left: recruits_per_dance * turns_per_recruit })
    :go_back => :leaving(load.flower)
    :give_up => :resting
  })

  decision
}

spec fn Hive.resting_count(self) -> Int { @comb.spots.count(spot => spot.bee?.role == :resting) }

fn Hive.dance(edit self, place: Place, dance: Dance) {
  proved require @comb.role_at(place) == :dancing(dance)

  // All that a dance does to another bee is to send her, from rest, to the dancer's flowers.
  claim every other: Place {
    if other != place and @comb.role_at(other) != (old @comb).role_at(other) {
      (old @comb).role_at(other) == :resting and @comb.role_at(other) == :leaving(dance.flower)
    }
  }

  // Every third turn, it does recruit somebody, if anyone is resting.
  spec was_resting = (old self).resting_count()
  claim @resting_count()
    == if (dance.turns_left - 1) % 3 == 0 { max(was_resting - 1, 0) } else { was_resting }

  // The dance runs down a turn at a time, and then she sets off for her flowers.
  claim if dance.turns_left > 1 {
    @comb.role_at(place) == :dancing(Dance { ..dance, turns_left: dance.turns_left - 1 })
  } else {
    @comb.role_at(place) == :leaving(dance.flower)
  }

  turns_left = dance.turns_left - 1
  if turns_left % turns_per_recruit == 0 { _ = @rouse_nearest(place, dance.flower) }
  @comb.set_role(
    place,
    if turns_left > 0 { :dancing(Dance { ..dance, turns_left }) } else { :leaving(dance.flower) },
  )
}
