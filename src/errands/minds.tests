import ../scenes { crowd }

test "k knows a forager by her look, wherever she stands" {
  met = Offer { flower: :clover, drops: 5, sweetness: 9, trip_turns: 25, waited: 4 }
  same = Offer { ..met, waited: 7 }
  (offer, is_gone) = each(
    (same, false),
    (Offer { ..same, flower: :linden }, true),
    (Offer { ..same, trip_turns: 26 }, true),
    (Offer { ..same, drops: 6 }, true),
    (Offer { ..same, waited: 4 }, true),
  )
  expect first_change(crowd(50, [met]), crowd(53, [offer], first_side: each(1, 6)))
    == if is_gone { (Flower.clover, Change.gone) } else { none }
}

test "of two foragers who differ at most in taste, k misses the one that it watches, and no other" {
  sweet = Offer { flower: :clover, drops: 5, sweetness: 9, trip_turns: 25, waited: 20 }
  thin = Offer { ..sweet, sweetness: 1 }
  (twin, stayer, is_gone) = each((sweet, sweet, true), (thin, thin, true), (thin, sweet, false))
  expect first_change(crowd(50, [twin, sweet]), crowd(51, [Offer { ..stayer, waited: 21 }]))
    == if is_gone { (Flower.clover, Change.gone) } else { none }
}
