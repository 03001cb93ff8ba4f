import ../scenes { crowd }

test "a forager is known by her flower, trip, drops, landing turn and taste, wherever she stands" {
  met = Offer { flower: :clover, drops: 5, sweetness: none, trip_turns: 25, waited: 4 }
  same = Offer { ..met, waited: 7 }
  (offer, is_new) = each(
    (same, false),
    (Offer { ..same, sweetness: 3 }, true),
    (Offer { ..same, flower: :linden }, true),
    (Offer { ..same, trip_turns: 26 }, true),
    (Offer { ..same, drops: 6 }, true),
    (Offer { ..same, waited: 4 }, true),
  )
  expect has_new_forager(crowd(50, [met]), crowd(53, [offer], first_side: each(1, 6))) == is_new
}

test "somebody is new only if more foragers have some look than before" {
  plain = Offer { flower: :clover, drops: 5, sweetness: none, trip_turns: 25, waited: 4 }
  (sweet, thin) = (Offer { ..plain, sweetness: 9 }, Offer { ..plain, sweetness: 1 })
  expect has_new_forager(crowd(50, [plain]), crowd(50, [plain, plain]))
  expect has_new_forager(crowd(50, [plain, plain]), crowd(50, [plain, plain, plain]))
  expect has_new_forager(crowd(50, [plain, sweet]), crowd(50, [plain, plain]))
  expect has_new_forager(crowd(50, [sweet, thin]), crowd(50, [sweet, sweet]))
  expect not has_new_forager(crowd(50, [plain, sweet]), crowd(50, [sweet, plain]))
  expect not has_new_forager(crowd(50, [plain, plain]), crowd(50, [plain]))
  expect not has_new_forager(crowd(50, [plain]), crowd(50, []))
}
