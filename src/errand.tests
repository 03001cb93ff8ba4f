// These tests compare errands with a player who follows their rules by hand. She shares none of
// their code, and counts steps by spreading out from the goals.
import ./bots { Bot }
import ./comb
import ./forager { Decision }
import ./hex { Direction }
import ./nectar { Sweetness }
import ./scenes { Neighbor, Sister }
import ./senses { Offer }

fn goals_by_hand(task: Errand, known: Memory) -> List<Place> {
  if task is :find { return [Game.new(1).senses().underfoot.place] }
  hex.places.filter(place => {
    comb.zone_of(place) is not :floor | :brood and known.cells[place] is :unknown | :empty
  })
}

fn step_by_hand(goals: [Place], felt: Senses) -> Direction {
  var reached = Set.of(goals)
  loop {
    closest = felt.beside.filter(touch => reached.has(touch.place))
    if closest.first() is some(first) {
      chosen = closest.first_where(touch => touch.bee is none) else first
      return Direction.all[felt.number_at(chosen.place) - 1]
    }

    reached.extend(reached.keys().flat_map(place => hex.neighbors(place)))
  }
}

// She ticks off each forager against one that she had met, and sees if any is left over.
fn sees_newcomer(start: Senses, felt: Senses) -> Bool {
  var met = start.offers().map(((_, offer)) => offer)
  for (_, offer) in felt.offers() {
    at = met.find(Offer { ..offer, waited: offer.waited - (felt.now - start.now) }) else return true
    _ = met.remove(at)
  }

  false
}

fn mind_by_hand(waited: Int, sweetness: Int) -> Decision {
  if waited > 10 + 2 * sweetness { return :give_up }
  if waited > 7 + sweetness { :go_back } else { :dance }
}

// The waits at which a forager with a load of some sweetness changes her mind.
const turning_waits: List<Int> = [9, 10, 11, 12, 13, 14, 15, 16, 17, 19, 21, 23, 25, 27, 29]

fn keep_by_hand(edit summer: Game) -> Outing {
  start = summer.senses()
  trail: List<Place> = [start.underfoot.place]
  met = start.offers().map(((_, offer)) => offer)

  // An untasted load may be the sweetest.
  kept = met.filter(offer => mind_by_hand(offer.waited, offer.sweetness else 9) != :give_up)
  if kept.is_empty() { fail Refusal.nobody_to_watch }

  var turns = 0
  loop {
    _ = summer.play(:wait)
    turns += 1
    if start.now + turns == 720 { return Outing { ending: :cut_short, turns, trail } }

    // She ticks off each forager who's still here, and is left with those who have gone.
    var missing = copy met
    for (_, offer) in summer.senses().offers() {
      if missing.find(Offer { ..offer, waited: offer.waited - turns }) is some(at) {
        _ = missing.remove(at)
      }
    }

    for offer in kept {
      if missing.has(offer) {
        return Outing { ending: :saw(offer.flower, :gone), turns, trail }
      }

      sweetness = offer.sweetness else continue
      mind = mind_by_hand(offer.waited + turns, sweetness)
      if mind != mind_by_hand(offer.waited, sweetness) {
        return Outing { ending: :saw(offer.flower, :would_now(mind)), turns, trail }
      }
    }

    for offer in kept {
      if offer.sweetness is none and turning_waits.has(offer.waited + turns) {
        return Outing { ending: :saw(offer.flower, :may_have_changed), turns, trail }
      }
    }
  }
}

fn by_hand(task: Errand, edit summer: Game) -> Outing {
  start = summer.senses()
  if start.now == 720 { fail Refusal.as_by_hand(:season_over) }
  if task is :keep { return keep_by_hand(edit summer) }
  if task is :find and start.carried is not none { fail Refusal.as_by_hand(:already_laden) }
  if task is :carry and start.carried is none { fail Refusal.as_by_hand(:not_laden) }
  if goals_by_hand(task, summer.memory).is_empty() { fail Refusal.no_known_cell }

  var trail = List<Place>(), waits = 0
  loop {
    felt = summer.senses()
    turns = felt.now - start.now
    goals = goals_by_hand(task, summer.memory)
    trail.push_unique(felt.underfoot.place)
    if start.carried is some(load) and felt.carried is none {
      return Outing { ending: :stored(load), turns, trail }
    }

    if felt.now == 720 { return Outing { ending: :cut_short, turns, trail } }
    if goals.is_empty() { return Outing { ending: :out_of_cells, turns, trail } }
    if task is :find and sees_newcomer(start, felt) {
      return Outing { ending: :met_forager, turns, trail }
    }

    if waits == 10 { return Outing { ending: :nobody_new, turns, trail } }

    if not goals.has(felt.underfoot.place) {
      _ = summer.play(:walk(step_by_hand(goals, felt)))
    } else if task is :carry {
      _ = summer.play(:store)
    } else {
      _ = summer.play(:wait)
      waits += 1
    }
  }
}

type Answer = ran(Outing) | refused(Refusal)

fn expect_as_by_hand(task: Errand, edit summer: Game) {
  var twin = copy summer
  answer = Answer.ran(task.run(edit summer)) catch refusal { :refused(refusal) }
  expected = Answer.ran(by_hand(task, edit twin)) catch Refusal(reason) { :refused(reason) }
  expect answer == expected
  expect game.are_alike(summer, twin)
}

test "at each move of a summer, any errand would go as it does by hand" {
  var summer = Game.new(4)
  loop {
    for task in Errand.all {
      var trial = copy summer
      expect_as_by_hand(task, edit trial)
    }

    if summer.reckoning() is not none { return }
    _ = summer.play(Bot.choosy.choose(summer))
  }
}

test "in any crowd, an errand goes as it does by hand" (here: Place, neighbors: [Neighbor; 6]) {
  var summer = scenes.surrounded(here, neighbors)
  if each(false, true) and summer.senses().offers().first() is some((giver, _)) {
    _ = summer.play(:unload(giver))
  }

  for task in Errand.all { expect_as_by_hand(task, edit summer) }
}

test "in any crowd, tasted or not, k goes as it does by hand until it's refused" (
  here: Place,
  neighbors: [Neighbor; 6],
) {
  var summer = scenes.surrounded(here, neighbors)
  if each(false, true) and not summer.senses().offers().is_empty() { _ = summer.play(:taste) }

  loop {
    pressed_at = summer.senses().now
    expect_as_by_hand(:keep, edit summer)
    if summer.senses().now == pressed_at or pressed_at > 100 { return }
  }
}

// The floor, and the cells from which the player walks to it.
const near_floor = hex.places.filter(place => hex.distance(place, comb.door) <= 6)

test "among look-alikes, f goes as it does by hand, however often it's pressed" (
  at: u8,
  sisters: [Sister?; 18],
  waited: scenes.Wait,
) {
  var summer = scenes.among_sisters(near_floor[at % near_floor.size], sisters, waited)
  for _ in 0..4 { expect_as_by_hand(:find, edit summer) }
}

// No other receiver is here. A forager whom one unloads acts on her load's sweetness, and the
// player may then sense something else.
test "among look-alikes, no untasted load's sweetness changes where f stops" (
  at: u8,
  sisters: [Sister?; 18],
  is_sweet: [Bool; 18],
  waited: scenes.Wait,
) {
  others = List.filled_by(sisters.size, nth => sisters[nth].map(sister => {
    if sister.is_tasted { sister } else { Sister { ..sister, is_sweet: is_sweet[nth] } }
  }))

  here = near_floor[at % near_floor.size]
  var summer = scenes.among_sisters(here, sisters, waited)
  var twin = scenes.among_sisters(here, others, waited)
  for _ in 0..4 {
    expect Errand.find.run(edit summer) == Errand.find.run(edit twin)
  }
}

fn kept_alone(sweetness: Sweetness, waited: scenes.Wait) -> Answer {
  var neighbors = [Neighbor.nobody; 6]
  neighbors[0] = :waiting(Load { flower: :clover, sweetness, drops: 5 }, waited)
  var summer = scenes.surrounded(comb.starting_cell, neighbors)
  Answer.ran(Errand.keep.run(edit summer)) catch refusal { :refused(refusal) }
}

test "k neither gives away an untasted sweetness, nor waits past a change of mind" {
  (sweetness, waited) = (Sweetness(each(1..10)), scenes.Wait(each(0..31)))
  answer = kept_alone(sweetness, waited)
  expect answer == kept_alone(5, waited)

  mind = mind_by_hand(waited, sweetness)
  match answer {
    :ran(outing) => expect mind_by_hand(waited + outing.turns - 1, sweetness) == mind
    :refused(_) => expect mind is :give_up
  }
}

test "however a full comb is misremembered, carrying goes as it does by hand" (
  here: Place,
  thought_empty: List<Place>,
  really_empty: List<Place>,
) {
  var summer = scenes.nearly_full(here, thought_empty, really_empty)
  expect_as_by_hand(:carry, edit summer)
}
