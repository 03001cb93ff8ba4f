// What the player remembers. It's built from her senses alone, so it can be out of date.
import ./hex { Place, place_count }
import ./nectar { Flower, Load, Sweetness }
import ./season { Turn }
import ./senses { Offer, Senses, Touch }

// Trips to a healthy field differ by less than this.
const lateness = 6

pub type Recollection = unknown | empty | holding(Load)

pub data Taste { sweetness: Sweetness, landed_at: Int }

// News of one field, from the last of its foragers to land.
pub data Impression { landed_at: Int, trip_turns: Int, quickest_trip: Int, taste: Taste? = none }

pub type Memory {
  pub readonly cells: [Recollection; place_count] = [Recollection.unknown; place_count],
  pub readonly flowers: Map<Flower, Impression> = Map(),
}

pub fn Memory.new() -> Memory {
  claim result.flowers.is_empty() and result.cells.all(cell => cell is :unknown)

  Memory {}
}

// She recalls the taste of a load from these flowers that landed at that turn or later.
pub spec fn Memory.has_taste_since(self, flower: Flower, turn: Int) -> Bool {
  @flowers.get(flower) is some(known) and known.taste is some(taste) and taste.landed_at >= turn
}

// This is true if there was nothing to taste.
spec fn Memory.has_taste_of(self, touch: Touch, now: Turn) -> Bool {
  some(:waiting(offer)) = touch.bee else return true
  offer.sweetness is none or @has_taste_since(offer.flower, now - offer.waited)
}

pub spec fn Memory.taste(self, flower: Flower) -> Taste? { (try @flowers.get(flower)).taste }

// The taste that she recalls of these flowers is the one that this touch gave.
spec fn Memory.has_taste_from(self, flower: Flower, touch: Touch, now: Turn) -> Bool {
  touch.bee is some(:waiting(offer))
    and offer.flower == flower
    and @taste(flower) is some(taste)
    and offer.sweetness == taste.sweetness
    and taste.landed_at == now - offer.waited
}

// She knows of a trip to these flowers that took no more than that many turns.
spec fn Memory.knows_trip_within(self, flower: Flower, turns: Int) -> Bool {
  @flowers.get(flower) is some(known) and known.quickest_trip <= turns
}

spec fn has_trip_within(touches: [Touch], flower: Flower, turns: Int) -> Bool {
  any touch in touches {
    touch.bee is some(:waiting(offer)) and offer.flower == flower and offer.trip_turns <= turns
  }
}

pub fn Memory.note(edit self, felt: Senses) {
  claim every place: Place {
    @cells[place] == (old @cells)[place]
      or place == felt.underfoot.place
      or felt.beside.any(touch => touch.place == place)
  }

  claim every flower: Flower {
    @flowers.get(flower) == (old @flowers).get(flower) or felt.has_offer_from(flower)
  }

  // She recalls what she tastes, and only a fresher taste replaces it.
  claim every touch in felt.beside { @has_taste_of(touch, felt.now) }
  claim every flower: Flower {
    if (old @flowers).get(flower) is some(known) and known.taste is some(taste) {
      @has_taste_since(flower, taste.landed_at)
    }
  }

  // She recalls no sweetness that she didn't taste.
  claim every flower: Flower {
    @taste(flower) == (old self).taste(flower)
      or any touch in felt.beside { @has_taste_from(flower, touch, felt.now) }
  }

  // The quickest trip that she knows of is the quickest that she has met, whenever it landed.
  claim every flower: Flower {
    every turns: Int {
      @knows_trip_within(flower, turns)
        == ((old self).knows_trip_within(flower, turns)
          or has_trip_within(felt.beside, flower, turns))
    }
  }

  @note_cell(felt.underfoot)
  for at, touch in felt.beside {
    invariant every earlier in felt.beside[..at] { @has_taste_of(earlier, felt.now) }
    invariant every flower: Flower {
      every turns: Int {
        @knows_trip_within(flower, turns)
          == ((old self).knows_trip_within(flower, turns)
            or has_trip_within(felt.beside[..at], flower, turns))
      }
    }

    @note_cell(touch)
    if touch.bee is some(:waiting(offer)) { @note_offer(offer, felt.now) }
  }
}

fn Memory.note_cell(edit self, touch: Touch) {
  @cells[touch.place] = if touch.stored is some(load) { :holding(load) } else { :empty }
}

fn Memory.note_offer(edit self, offer: Offer, now: Turn) {
  landed_at = now - offer.waited
  trip_turns = offer.trip_turns
  edit known = @flowers.get_or_insert(offer.flower, Impression {
    landed_at,
    trip_turns,
    quickest_trip: trip_turns,
  })

  known.quickest_trip = min(known.quickest_trip, trip_turns)

  // A forager who has waited long may bring older news than one who was met before her.
  if landed_at > known.landed_at {
    (known.landed_at, known.trip_turns) = (landed_at, trip_turns)
  }

  if known.taste is some(taste) and taste.landed_at > landed_at { return }
  if offer.sweetness is some(sweetness) { known.taste = Taste { sweetness, landed_at } }
}

// Whether a trip was clearly slower than the quickest one that she knows of to the same flowers.
pub fn Memory.is_late(self, flower: Flower, trip_turns: Int) -> Bool {
  claim result == @knows_trip_within(flower, trip_turns - 6)

  @flowers.get(flower) is some(known) and trip_turns >= known.quickest_trip + lateness
}

pub fn Memory.honey_counted(self) -> Int {
  @cells.sum(cell => if cell is :holding(load) { load.honey() } else { 0 })
}
