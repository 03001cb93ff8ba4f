// How the player tells one waiting forager from another. Bees have no names, so she goes by their
// looks. Those who flew together can share a look, so looks have to be counted.
import ../nectar { Drops, Flower, Sweetness }
import ../season { Turn }
import ../senses { Offer, Senses }

data Look { flower: Flower, trip_turns: Int, drops: Drops, landed_at: Int, sweetness: Sweetness? }

fn look_of(offer: Offer, now: Turn) -> Look {
  Look {
    flower: offer.flower,
    trip_turns: offer.trip_turns,
    drops: offer.drops,
    landed_at: now - offer.waited,
    sweetness: offer.sweetness,
  }
}

fn looks_in(felt: Senses) -> List<Look> {
  felt.offers().map(((_, offer)) => look_of(offer, felt.now))
}

fn count_alike(look: Look, felt: Senses) -> Int { looks_in(felt).count(other => other == look) }

// A forager is gone if fewer have her look than did at the start. The offer is as it was then.
pub fn is_gone(offer: Offer, start: Senses, felt: Senses) -> Bool {
  look = look_of(offer, start.now)
  count_alike(look, felt) < count_alike(look, start)
}

// Somebody is new if more foragers have some look than did at the start.
pub fn has_new_forager(start: Senses, felt: Senses) -> Bool {
  claim if felt.offers().size > start.offers().size { result }

  proof some_look_is_commoner(looks_in(start), looks_in(felt))
  looks_in(felt).any(look => count_alike(look, felt) > count_alike(look, start))
}

// A longer list has more of some look. The proof strikes out matching pairs, one at a time.
proof fn some_look_is_commoner(fewer: [Look], more: [Look]) {
  claim if more.size > fewer.size {
    any look in more {
      more.count(other => other == look) > fewer.count(other => other == look)
    }
  }

  if more.last() is some(last) and fewer.find(last) is some(at) {
    some_look_is_commoner(fewer[..at] + fewer[at + 1..], more[..more.size - 1])
  }
}
