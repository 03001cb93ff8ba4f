// Simple players, who know no more than the screen shows.
import ./comb
import ./forager
import ./game { Game, Reckoning }
import ./hex { Direction, Place }
import ./hive { Action }
import ./senses { Offer, Senses }

pub type Bot =
  | idle      // never unloads anyone
  | contrary  // unloads only thin loads
  | obliging  // unloads the latest arrival, without a taste
  | fair      // unloads whoever has waited longest, without a taste
  | tasting   // unloads only sweet loads, however late they came
  | choosy    // does the same, but keeps a late forager waiting until she won't dance

pub fn Bot.choose(self, summer: Game) -> Action {
  if self is :idle { return :wait }

  felt = summer.senses()
  here = felt.underfoot.place
  if felt.carried is not none {
    cell = hex.nearest(
      here,
      place => comb.zone_of(place) is :storage and summer.memory.cells[place] is not :holding(_),
    ) else return :wait
    return if cell == here { :store } else { walk_toward(felt, cell) }
  }

  offers = felt.offers()
  if self is :tasting | :choosy | :contrary
      and offers.any(((_, offer)) => offer.sweetness is none) {
    return :taste
  }

  wanted = offers.filter(((_, offer)) => @wants(summer, offer))
  best = wanted.min_by(((_, offer)) => if self is :fair { -offer.waited } else { offer.waited })
  if best is some((place, _)) { return :unload(place) }
  if here == comb.starting_cell { :wait } else { walk_toward(felt, comb.starting_cell) }
}

fn Bot.wants(self, summer: Game, offer: Offer) -> Bool {
  match self {
    :idle => false
    :obliging | :fair => true
    :contrary => offer.sweetness is some(sweetness) and sweetness <= 5
    :tasting => offer.sweetness is some(sweetness) and sweetness >= 7
    :choosy => offer.sweetness is some(sweetness)
      and sweetness >= 7
      and not (summer.memory.is_late(offer.flower, offer.trip_turns)
        and forager.decide(offer.waited, sweetness) is :dance)
  }
}

fn walk_toward(felt: Senses, goal: Place) -> Action {
  costs = Direction.all.filter_map(direction => {
    next = try hex.step(felt.underfoot.place, direction)
    is_crowded = felt.beside.any(touch => touch.place == next and touch.bee is not none)
    (direction, (hex.distance(next, goal), is_crowded))
  })

  (direction, _) = costs.min_by(((_, cost)) => cost) else panic("every cell has a neighbor")
  :walk(direction)
}

pub fn Bot.play_summer(self, seed: u64) -> Reckoning {
  var summer = Game.new(seed)
  loop {
    if summer.reckoning() is some(end) { return end }
    _ = summer.play(@choose(summer)) catch refusal {
      panic("the bot was refused: {refusal.message}")
    }
  }
}
