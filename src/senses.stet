// All that the player can tell about the hive at one moment.
import ./comb { Bee, Comb, Spot }
import ./hex { Direction, Place }
import ./nectar { Drops, Flower, Load, Sweetness }
import ./season { Turn }

// A waiting forager. Her scent gives her flower away, but only a taste tells the sweetness.
pub data Offer { flower: Flower, drops: Drops, sweetness: Sweetness?, trip_turns: Int, waited: Int }

// For all that the player can tell, the load may be this sweet.
pub fn Offer.may_be(self, sweetness: Sweetness) -> Bool {
  @sweetness is none or @sweetness == sweetness
}

pub type Presence =
  | player
  | receiver
  | nurse
  | waiting(Offer)
  | dancing(Flower)
  | leaving(Flower)
  | resting

pub data Touch { place: Place, stored: Load?, bee: Presence? }

pub data Senses { now: Turn, carried: Load?, underfoot: Touch, beside: List<Touch> }

// Whose loads the player is tasting, of the foragers beside her.
pub type Tasting = nobody | everyone | only(Place)

pub fn sense(wax: Comb, here: Place, now: Turn, tasting: Tasting = :nobody) -> Senses {
  claim result.beside.map(touch => touch.place) == hex.neighbors(here)
  claim every touch in result.beside {
    touch.stored == wax.spots[touch.place].stored
      and (touch.bee is none) == wax.is_free(touch.place)
  }

  // What she senses of a waiting forager is true, and includes the sweetness only with a taste.
  claim every touch in result.beside {
    if wax.spots[touch.place].bee is some(Bee { role: :waiting(arrival), load: some(load) }) {
      touch.bee is some(:waiting(offer))
        and (offer.flower, offer.drops, offer.trip_turns)
          == (load.flower, load.drops, arrival.trip_turns)
        and arrival.landed_at + offer.waited == now
        and if tasting is :everyone or tasting == :only(touch.place) or arrival.is_tasted {
          offer.sweetness == load.sweetness
        } else {
          offer.sweetness is none
        }
    } else {
      touch.bee is not some(:waiting(_))
    }
  }

  Senses {
    now,
    carried: wax.carried_at(here),
    underfoot: feel(here, wax.spots[here], now, tasting),
    beside: hex.neighbors(here).map(place => feel(place, wax.spots[place], now, tasting)),
  }
}

// Two combs feel just the same, however they differ more than a step away.
pub proof fn only_what_is_near_is_sensed(
  one: Comb,
  other: Comb,
  here: Place,
  now: Turn,
  tasting: Tasting,
) {
  require every place: Place {
    if hex.distance(here, place) <= 1 { one.spots[place] == other.spots[place] }
  }

  claim if sense(one, here, now, tasting) returns first {
    if sense(other, here, now, tasting) returns second { first == second }
  }
}

fn feel(place: Place, spot: Spot, now: Turn, tasting: Tasting) -> Touch {
  is_tasting = tasting is :everyone or tasting == :only(place)
  Touch { place, stored: spot.stored, bee: spot.bee.map(bee => presence_of(bee, now, is_tasting)) }
}

fn presence_of(bee: Bee, now: Turn, is_tasting: Bool) -> Presence {
  match bee.role {
    :player => :player
    :receiver => :receiver
    :nurse => :nurse
    :dancing(dance) => :dancing(dance.flower)
    :leaving(flower) => :leaving(flower)
    :resting => :resting
    :waiting(arrival) => {
      load = bee.load else panic("a waiting forager has a load")
      :waiting(Offer {
        flower: load.flower,
        drops: load.drops,
        sweetness: if is_tasting or arrival.is_tasted { load.sweetness } else { none },
        trip_turns: arrival.trip_turns,
        waited: now - arrival.landed_at,
      })
    }
  }
}

pub spec fn Senses.has_offer_from(self, flower: Flower) -> Bool {
  @beside.any(touch => touch.bee is some(:waiting(offer)) and offer.flower == flower)
}

// The foragers who wait beside the player, in reading order.
pub fn Senses.offers(self) -> List<(Place, Offer)> {
  claim result.size == @beside.count(touch => touch.bee is some(:waiting(_)))

  @beside.filter_map(touch => if touch.bee is some(:waiting(offer)) {
    (touch.place, offer)
  } else {
    none
  })
}

// A forager's number is the side of the player that she stands on, from 1 to 6 in reading order, so
// that it doesn't change as others come and go.
pub fn Senses.number_at(self, place: Place) -> Int {
  side = Direction.all.find_where(direction => hex.step(@underfoot.place, direction) == place)
    else panic("only a neighbor has a number")
  side + 1
}
