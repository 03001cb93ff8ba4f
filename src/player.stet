// What the player can do. Each action takes time, in which the rest of the colony carries on.
part of hive

const squeeze_turns = 2

pub type Action = walk(Direction) | wait | taste | unload(Place) | store

// What came of an action.
pub type Deed = walked | squeezed_past | waited | tasted | unloaded(Load, Decision) | stored(Load)

pub table Refusal | message: Str {
  season_over     | "Autumn has come."
  edge            | "The comb ends here."
  no_forager      | "No forager is waiting beside you."
  already_laden   | "You're full. Store your load in an empty cell first."
  not_laden       | "You have nothing to store."
  on_floor        | "The dance floor is kept clear. Empty cells lie to the right."
  on_brood        | "A larva lives in this cell."
  cell_in_use     | "This cell already holds nectar."
}

pub fn Hive.player(self) -> Place {
  claim @comb.role_at(result) == :player

  hex.places.first_where(place => @comb.role_at(place) == :player)
    else panic("the player never leaves")
}

// The player ends up where she walked to, or else where she stood.
spec fn goes_as_told(before: Comb, action: Action, after: Comb) -> Bool {
  every start: Place {
    end = if action is :walk(direction) { hex.step(start, direction) else start } else { start }
    if before.role_at(start) == :player { after.role_at(end) == :player }
  }
}

// She carries what she took, nothing once she has stored it, and otherwise what she had.
spec fn carries_as_told(had: Load?, deed: Deed, after: Comb) -> Bool {
  every place: Place {
    if after.role_at(place) == :player {
      match deed {
        :unloaded(load, _) => after.carried_at(place) == load
        :stored(_) => after.carried_at(place) is none
        else => after.carried_at(place) == had
      }
    }
  }
}

pub fn Hive.play(edit self, action: Action) -> Deed {
  // A mistaken key costs nothing, and nothing changes once autumn has come.
  claim if fails { identical(self, old self) }
  claim if old @now == autumn { fails }

  // What can be done is done, and the rest is refused for the right reason.
  claim every here: Place {
    if (old @comb).role_at(here) == :player {
      match outcome(old @comb, here, old @now, action) {
        :done(expected) => succeeds and result == expected
        :refused(reason) => fails refusal and refusal == reason
      }
    }
  }

  // An action takes a turn, and a squeeze takes two.
  claim if succeeds {
    @now == min(old @now + if result is :squeezed_past { 2 } else { 1 }, autumn)
  }

  // Nobody pushes the player.
  claim if succeeds { goes_as_told(old @comb, action, @comb) }

  // Her load changes just as she's told.
  spec had = (old @comb).carried_at((old self).player())
  claim if succeeds { carries_as_told(had, result, @comb) }

  // Only a taste marks a load as tasted.
  claim if action is not :taste { tasted_count(@comb) <= tasted_count(old @comb) }

  // No forager is lost outside, even in an action of two turns.
  claim every flight in old @flights { @is_out_or_has_landed(flight, old @now) }

  // These are the only ways for a bee to get a new job, to fly out or to land.
  claim never uses Comb.set_role except [Hive.unload, Hive.dance, Hive.send_scout, Hive.taste]
  claim never uses Comb.leave except [Hive.head_out]
  claim never uses Comb.enter except [Hive.land_foragers]

  // Nectar leaves a cell only as a meal.
  claim never uses Comb.eat_drop except [Hive.feed]

  if @is_over() { fail Refusal.season_over }

  deed: Deed = match action {
    :walk(direction) => @walk(direction)
    :wait => :waited
    :taste => @taste()
    :unload(giver) => @receive_from(giver)
    :store => @store()
  }

  turns = if deed is :squeezed_past { squeeze_turns } else { 1 }
  for _ in 0..min(turns, autumn - @now) {
    invariant goes_as_told(old @comb, action, @comb)
    invariant carries_as_told(had, deed, @comb)
    invariant if action is not :taste { tasted_count(@comb) <= tasted_count(old @comb) }
    invariant every flight in old @flights { @is_out_or_has_landed(flight, old @now) }

    @pass_turn()
  }

  deed
}

fn Hive.walk(edit self, direction: Direction) -> Deed {
  // She and any bee in her way trade places, and are otherwise just as they were.
  claim every start: Place {
    if (old @comb).role_at(start) == :player and hex.step(start, direction) is some(end) {
      @comb.spots[end].bee == (old @comb).spots[start].bee
        and @comb.spots[start].bee == (old @comb).spots[end].bee
    }
  }

  here = @player()
  next = hex.step(here, direction) else fail Refusal.edge
  is_clear = @comb.is_free(next)
  @comb.move(here, next)
  if is_clear { :walked } else { :squeezed_past }
}

spec fn tasted_count(wax: Comb) -> Int {
  wax.spots.count(spot => spot.bee?.role is some(:waiting(arrival)) and arrival.is_tasted)
}

// A taste is only a touch of the tongue, and takes none of the load.
fn Hive.taste(edit self) -> Deed {
  claim if fails { identical(self, old self) }

  // It reaches only the foragers who wait beside her.
  claim every place: Place {
    @comb.spots[place] == (old @comb).spots[place]
      or (hex.distance((old self).player(), place) == 1
        and (old @comb).role_at(place) is some(:waiting(_)))
  }

  // And it reaches all of them.
  claim every place in hex.neighbors((old self).player()) {
    if @comb.role_at(place) is some(:waiting(arrival)) { arrival.is_tasted }
  }

  offers = hex.neighbors(@player()).filter_map(place => {
    if @comb.role_at(place) is some(:waiting(arrival)) { (place, arrival) } else { none }
  })

  if offers.is_empty() { fail Refusal.no_forager }

  for (place, arrival) in offers {
    invariant are_accounted_for(@landed, @comb, @unloaded)
    invariant every at: Place {
      waiter_of(@comb.spots[at].bee) == waiter_of((old @comb).spots[at].bee)
    }

    @comb.set_role(place, :waiting(Arrival { ..arrival, is_tasted: true }))
  }

  :tasted
}

fn Hive.receive_from(edit self, giver: Place) -> Deed {
  here = @player()
  if hex.distance(giver, here) != 1 { fail Refusal.no_forager }
  some(Bee { role: :waiting(_), load: some(load) }) =
    @comb.spots[giver].bee else fail Refusal.no_forager
  if @comb.carried_at(here) is not none { fail Refusal.already_laden }

  :unloaded(load, @unload(giver, here))
}

fn Hive.store(edit self) -> Deed {
  here = @player()
  load = @comb.carried_at(here) else fail Refusal.not_laden
  if not @comb.has_room(here) { fail lack_of_room(comb.zone_of(here)) }

  @comb.store(here)
  :stored(load)
}

table lack_of_room(zone: comb.Zone) -> Refusal {
  :floor   => :on_floor
  :brood   => :on_brood
  :storage => :cell_in_use
}
