import ./nectar { Load }
import ./scenes { forager_with }
import ./season { Turn }

test "a taste isn't lost when another receiver unloads that forager in the same turn" {
  bees = [
    (hex.at(2, 3), forager_with(Load { flower: :bramble, sweetness: 9, drops: 5 })),
    (hex.at(3, 3), Bee { role: :receiver }),
  ]

  var summer = Game { hive: hive.staged(27, hex.at(1, 3), bees), memory: Memory.new() }
  expect summer.play(:taste) == :tasted and summer.senses().offers().is_empty()
  expect summer.memory.flowers.get(:bramble)?.taste?.sweetness == 9
}

test "a load that's taken is dated from its landing, and doesn't replace a fresher taste" {
  (landed_at, recalled) = each(
    (Turn(31), Taste { sweetness: 4, landed_at: 48 }),
    (Turn(50), Taste { sweetness: 8, landed_at: 50 }),
  )
  thin = Load { flower: :clover, sweetness: 4, drops: 5 }
  sweet = Load { ..thin, sweetness: 8 }
  (here, giver) = (hex.at(1, 3), hex.at(2, 3))
  var summer = around(hive.staged(49, here, [(giver, forager_with(thin, landed_at: 48))]))
  expect summer.play(:taste) == :tasted

  summer.hive = hive.staged(51, here, [(giver, forager_with(sweet, landed_at))])
  _ = summer.play(:unload(giver))
  expect summer.senses().carried == sweet
  expect summer.memory.flowers[:clover].taste == recalled
}

// The player has just found herself in this hive, and knew this much before.
pub fn around(take colony: Hive, take known: Memory = Memory.new()) -> Game {
  felt = sense(colony.comb, colony.player(), colony.now)
  Game { hive: colony, memory: noted(known, felt) }
}

// The player keeps her memory and her surroundings. The rest of the hive, and the fields, are
// `far`'s.
pub fn spliced(near: Game, far: Game) -> Game {
  Game { ..far, hive: hive.spliced(near.hive, far.hive), memory: near.memory }
}

pub fn true_comb(summer: Game) -> Comb { summer.hive.comb }

pub fn are_alike(one: Game, other: Game) -> Bool {
  hive.are_alike(one.hive, other.hive) and one.memory == other.memory
}
