import ./comb { Arrival }

fn comb_with_forager(is_tasted: Bool) -> Comb {
  var wax = Comb.new()
  role: comb.Role = :waiting(Arrival { landed_at: 10, trip_turns: 25, is_tasted })
  wax.enter(hex.at(2, 3), Bee { role, load: Load { flower: :linden, sweetness: 7, drops: 5 } })
  wax
}

test "a forager is sensed from one step away, and not from two" {
  expect sense(comb_with_forager(false), hex.at(3, 3), 14).offers().size == 1
  expect sense(comb_with_forager(false), hex.at(4, 3), 14).offers().is_empty()
}

test "sweetness is known only after a taste" {
  offer = Offer { flower: :linden, drops: 5, sweetness: none, trip_turns: 25, waited: 4 }
  expect sense(comb_with_forager(false), hex.at(3, 3), 14).offers()[0].1 == offer
  expect sense(comb_with_forager(true), hex.at(3, 3), 14).offers()[0].1
    == Offer { ..offer, sweetness: 7 }
}

test "every other bee is sensed as what she is, and a forager by her own flower" {
  (role, presence): (comb.Role, Presence) = each(
    (:receiver, :receiver),
    (:nurse, :nurse),
    (:resting, :resting),
    (:leaving(:heather), :leaving(:heather)),
    (:dancing(comb.Dance { flower: :thistle, turns_left: 4 }), :dancing(:thistle)),
  )
  var wax = Comb.new()
  wax.enter(hex.at(2, 3), Bee { role })
  expect sense(wax, hex.at(3, 3), 14).beside.filter_map(touch => touch.bee) == [presence]
}
