import ./scenes { comb_with, forager_with }

// What's sensed from there at turn 14, when the only bee is a forager in column 2 of row 3.
fn sensed_from(here: Place, is_tasted: Bool = false) -> Senses {
  load = Load { flower: :linden, sweetness: 7, drops: 5 }
  forager = forager_with(load, landed_at: 10, is_tasted: is_tasted)
  sense(comb_with([(hex.at(2, 3), forager)]), here, 14)
}

test "a forager is sensed from one step away, and not from two" {
  expect sensed_from(hex.at(3, 3)).offers().size == 1
  expect sensed_from(hex.at(4, 3)).offers().is_empty()
}

test "sweetness is known only after a taste" {
  offer = Offer { flower: :linden, drops: 5, sweetness: none, trip_turns: 25, waited: 4 }
  expect sensed_from(hex.at(3, 3)).offers()[0].1 == offer
  expect sensed_from(hex.at(3, 3), is_tasted: true).offers()[0].1 == Offer { ..offer, sweetness: 7 }
}

test "every other bee is sensed as what she is, and a forager by her own flower" {
  (role, presence): (comb.Role, Presence) = each(
    (:receiver, :receiver),
    (:nurse, :nurse),
    (:resting, :resting),
    (:leaving(:heather), :leaving(:heather)),
    (:dancing(comb.Dance { flower: :thistle, turns_left: 4 }), :dancing(:thistle)),
  )
  wax = comb_with([(hex.at(2, 3), Bee { role })])
  expect sense(wax, hex.at(3, 3), 14).beside.filter_map(touch => touch.bee) == [presence]
}
