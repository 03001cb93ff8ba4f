// Watching the foragers beside the player for a change of mind.
import ../forager { Decision, decide }
import ../nectar { Flower, Sweetness, sweetnesses }
import ../senses { Offer, Senses }
import ./looks

// What became of a forager whom the player kept waiting.
pub type Change = gone | would_now(Decision) | may_have_changed

// The foragers who may yet change their minds, lowest number first.
pub fn watched(start: Senses) -> List<Offer> {
  claim every touch in start.beside {
    if touch.bee is some(:waiting(offer)) {
      result.has(offer) or every turns: Int {
        if turns >= 0 { is_unmoved(offer, turns) }
      }
    }
  }

  start.offers().map(((_, offer)) => offer).filter(offer => {
    sweetnesses.any(
      sweetness => offer.may_be(sweetness) and decide(offer.waited, sweetness) != :give_up
    )
  })
}

// What's certain is told ahead of what may be.
pub fn first_change(start: Senses, felt: Senses) -> (Flower, Change)? {
  claim if result is none and start.now <= felt.now { are_unmoved(start, felt.now - start.now) }

  changes = watched(start).filter_map(offer => (offer.flower, try change_in(offer, start, felt)))
  changes.first_where(((_, change)) => change != :may_have_changed) else changes.first()
}

// The offer is as it was at the start.
fn change_in(offer: Offer, start: Senses, felt: Senses) -> Change? {
  claim if result is none { is_unmoved(offer, felt.now - start.now) }

  // A change of mind is told only of a tasted forager, and is then true.
  claim if result is some(:would_now(decision)) {
    offer.sweetness is some(tasted)
      and decision == mind_after(offer.waited + felt.now - start.now, tasted)
      and decision != mind_after(offer.waited, tasted)
  }

  if looks.is_gone(offer, start, felt) { return :gone }

  // An untasted load may have any sweetness, since going by the true one would give it away.
  waited = offer.waited + felt.now - start.now
  sweetness = try sweetnesses.first_where(
    guess => offer.may_be(guess) and decide(waited, guess) != decide(offer.waited, guess)
  )
  if offer.sweetness is none { :may_have_changed } else { :would_now(decide(waited, sweetness)) }
}

// After that many more turns, each forager beside the player would do as she would now.
pub spec fn are_unmoved(start: Senses, turns: Int) -> Bool {
  every touch in start.beside {
    if touch.bee is some(:waiting(offer)) { is_unmoved(offer, turns) }
  }
}

// That's so for her load's sweetness, or for any if it's untasted.
spec fn is_unmoved(offer: Offer, turns: Int) -> Bool {
  every sweetness: Sweetness {
    if (offer.sweetness else sweetness) == sweetness {
      mind_after(offer.waited + turns, sweetness) == mind_after(offer.waited, sweetness)
    }
  }
}

// This is what `decide` is proved to give, but for a wait of any size.
spec fn mind_after(wait: Int, sweetness: Sweetness) -> Decision {
  if wait <= 7 + sweetness { return :dance }
  if wait > 10 + 2 * sweetness { :give_up } else { :go_back }
}
