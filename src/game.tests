import ./bots { Bot }
import ./comb { Arrival }
import ./hex { Direction }
import ./nectar { Load }
import ./season { Turn }

const summers = 20

fn wins(bot: Bot) -> Int {
  List.filled_by(summers, seed => bot.play_summer(u64(seed))).count(end => end.survives)
}

test "a player who chooses by taste usually wins, whether or not she heeds lateness" {
  expect wins(each(Bot.tasting, Bot.choosy)) >= 16
}

test "a player who unloads just anyone usually loses" {
  expect wins(each(Bot.obliging, Bot.fair)) <= 5
}

test "a player who does nothing, or favors thin loads, loses" {
  expect wins(each(Bot.idle, Bot.contrary)) == 0
}

test "a seed repeats a summer" {
  expect Bot.choosy.play_summer(7) == Bot.choosy.play_summer(7)
  expect Bot.choosy.play_summer(7) != Bot.choosy.play_summer(8)
}

test "the walk to an empty cell at least doubles over a good summer" {
  var summer = Game.new(u64(each(0..3))), walks = List<Int>(), taken_at = 0
  while summer.reckoning() is none {
    deed = summer.play(Bot.choosy.choose(summer))
    if deed is :unloaded(_, _) { taken_at = summer.hive.now }
    if deed is :stored(_) { walks.push(summer.hive.now - taken_at) }
  }

  expect walks.last_items(5).sum() >= 2 * walks.first_items(5).sum()
}

fn forager_with(load: Load, landed_at: Turn = 0) -> Bee {
  Bee { role: :waiting(Arrival { landed_at, trip_turns: 25 }), load }
}

// The player has just found herself at `here`, with these bees about her.
fn staged(now: Turn, here: Place, bees: [(Place, Bee)]) -> Game {
  colony = hive.staged(1, now, here, bees)
  Game { hive: colony, memory: noted(Memory.new(), sense(colony.comb, here, now)) }
}

test "a taste isn't lost when another receiver unloads that forager in the same turn" {
  bees = [
    (hex.at(2, 3), forager_with(Load { flower: :bramble, sweetness: 9, drops: 5 })),
    (hex.at(3, 3), Bee { role: :receiver }),
  ]

  var summer = Game { hive: hive.staged(1, 27, hex.at(1, 3), bees), memory: Memory.new() }
  expect summer.play(:taste) == :tasted and summer.senses().offers().is_empty()
  expect summer.memory.flowers.get(:bramble)?.taste?.sweetness == 9
}

test "a load that's taken is dated from its landing, and doesn't replace a fresher taste" {
  (landed_at, recalled) = each(
    (Turn(31), Taste { sweetness: 4, landed_at: 48 }),
    (Turn(50), Taste { sweetness: 8, landed_at: 50 }),
  )
  thin = Load { flower: :clover, sweetness: 4, drops: 5 }
  sweet = Load { ..thin, sweetness: 8 }
  (here, giver) = (hex.at(1, 3), hex.at(2, 3))
  var summer = staged(49, here, [(giver, forager_with(thin, landed_at: 48))])
  expect summer.play(:taste) == :tasted

  summer.hive = hive.staged(1, 51, here, [(giver, forager_with(sweet, landed_at))])
  _ = summer.play(:unload(giver))
  expect summer.senses().carried == sweet
  expect summer.memory.flowers[:clover].taste == recalled
}

pub type Wait = Int where 0 <= it <= 50
pub type Neighbor = nobody | resting | receiver | waiting(Load, Wait)

// A game at turn 50, with these bees on those of the player's sides that the comb has.
pub fn surrounded(here: Place, neighbors: [Neighbor; 6]) -> Game {
  bees = Direction.all.filter_map(side => {
    bee = match neighbors[Int(side)] {
      :nobody => return none
      :resting => Bee { role: :resting }
      :receiver => Bee { role: :receiver }
      :waiting(load, waited) => forager_with(load, landed_at: 50 - waited)
    }

    (try hex.step(here, side), bee)
  })

  staged(50, here, bees)
}

// Foragers who flew together, and so differ in one mark at most.
pub type Mark = same | flower | trip | drops | landing
pub data Sister { differs_in: Mark, is_sweet: Bool, is_tasted: Bool }

fn Sister.bee(self, waited: Wait) -> Bee {
  arrival = Arrival {
    landed_at: 60 - waited - Int(@differs_in is :landing),
    trip_turns: 25 + Int(@differs_in is :trip),
    is_tasted: @is_tasted,
  }

  load = Load {
    flower: if @differs_in is :flower { :linden } else { :clover },
    sweetness: if @is_sweet { 9 } else { 1 },
    drops: if @differs_in is :drops { 6 } else { 5 },
  }

  Bee { role: :waiting(arrival), load }
}

// A game at turn 60, with these foragers on the cells nearest to the player, in that order.
pub fn among_sisters(here: Place, sisters: [Sister?], waited: Wait) -> Game {
  cells = hex.places.sorted_by(place => hex.distance(here, place))
  var bees = List<(Place, Bee)>()
  for at, sister in sisters {
    if sister is some(forager) { bees.push((cells[at + 1], forager.bee(waited))) }
  }

  staged(60, here, bees)
}

// The player keeps her memory and her surroundings. The rest of the hive, and the fields, are
// `far`'s.
pub fn spliced(near: Game, far: Game) -> Game {
  Game { ..far, hive: hive.spliced(near.hive, far.hive), memory: near.memory }
}

pub fn true_comb(summer: Game) -> Comb { summer.hive.comb }

// At turn 49 the player has a load, and is alone in the hive. Of the cells that could hold nectar,
// she remembers all as full but `thought_empty`, and all are full but `really_empty`.
pub fn nearly_full(here: Place, thought_empty: [Place], really_empty: [Place]) -> Game {
  load = Load { flower: :clover, sweetness: 4, drops: 5 }
  var known = Memory.new()
  as_felt = comb.full_but(thought_empty, load)
  for place in hex.places { known.note(sense(as_felt, place, 0)) }

  var wax = comb.full_but(really_empty, load)
  wax.enter(here, Bee { role: :player, load })
  Game { hive: hive.around(wax, 49), memory: noted(known, sense(wax, here, 49)) }
}

pub fn are_alike(one: Game, other: Game) -> Bool {
  hive.are_alike(one.hive, other.hive) and one.memory == other.memory
}
