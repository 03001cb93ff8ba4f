const two_drops = Load { flower: :clover, sweetness: 7, drops: 2 }

fn Comb.ledger(self) -> (Int, Int, Int, Int) {
  (@drops_brought_home, @drops_in_bees(), @drops_in_cells(), @drops_eaten)
}

test "a load is followed from the door until it's eaten" {
  beside_door = hex.at(1, 3)
  cell = hex.at(5, 3)
  var comb = Comb.new()
  comb.enter(door, Bee { role: :resting, load: two_drops })
  comb.enter(beside_door, Bee { role: :player })
  expect comb.ledger() == (2, 2, 0, 0)

  comb.hand_over(door, beside_door)
  comb.leave(door)
  comb.move(beside_door, cell)
  expect comb.ledger() == (2, 2, 0, 0) and comb.carried_at(cell) == two_drops and comb.honey() == 0

  comb.store(cell)
  expect comb.ledger() == (2, 0, 2, 0) and comb.honey() == 14

  comb.eat_drop(cell)
  expect comb.ledger() == (2, 0, 1, 1) and comb.honey() == 7 and not comb.has_room(cell)

  comb.eat_drop(cell)
  expect comb.ledger() == (2, 0, 0, 2) and comb.has_room(cell)
}

test "bees who trade places keep their own loads" {
  beside_door = hex.at(1, 3)
  var comb = Comb.new()
  comb.enter(door, Bee { role: :receiver, load: two_drops })
  comb.enter(beside_door, Bee { role: :nurse })
  comb.move(door, beside_door)
  expect comb.spots[door].bee == Bee { role: :nurse }
  expect comb.spots[beside_door].bee == Bee { role: :receiver, load: two_drops }
}

test "there's no room for nectar on the floor or among the brood" {
  expect not Comb.new().has_room(each(door, hex.at(4, 3), nest, hex.at(9, 3)))
  expect Comb.new().has_room(each(hex.at(5, 3), hex.at(10, 3)))
}

// A comb that's like `near` within a step of `here`, and elsewhere like `far` without its player.
pub fn spliced(near: Comb, here: Place, far: Comb) -> Comb {
  var spots = far.spots
  for place in hex.places {
    if far.role_at(place) == :player { spots[place].bee = none }
    if hex.distance(here, place) <= 1 { spots[place] = near.spots[place] }
  }

  in_cells = spots.sum(spot => spot.stored?.drops else 0)
  in_bees = spots.filter_map(spot => (try spot.bee).load).sum(load => load.drops)
  drops_eaten = far.drops_eaten
  Comb { spots, drops_brought_home: in_cells + in_bees + drops_eaten, drops_eaten }
}

// A comb with no bees, and this load in every cell that could hold it, except those that are
// spared.
pub fn full_but(spared: [Place], load: Load) -> Comb {
  var wax = Comb.new()
  for place in hex.places {
    if not wax.has_room(place) or spared.has(place) { continue }
    wax.enter(place, Bee { role: :receiver, load })
    wax.store(place)
    wax.leave(place)
  }

  wax
}
