// What the other bees indoors do with nectar.
part of hive

const turns_per_meal = 8

fn Hive.work_as_receiver(edit self, place: Place) -> Place? {
  proved require @comb.role_at(place) == :receiver

  // The other receivers take the longest wait first, and never start a dance.
  claim before Hive.unload(colony, giver, _) { colony.is_next_in_line(giver) }
  claim Hive.unload never returned :dance

  if @comb.carried_at(place) is not none { return @carry_to_storage(place) }

  caller = @longest_trembling() else return @wander(place, door, floor_radius + 1)
  if hex.distance(place, caller) > 1 { return @step_toward(place, caller) }

  _ = @unload(caller, place)
  none
}

// If the comb is full, she holds her load until a cell has been eaten empty.
fn Hive.carry_to_storage(edit self, place: Place) -> Place? {
  proved require @comb.role_at(place) == :receiver

  if @comb.has_room(place) {
    @comb.store(place)
    return none
  }

  cell = hex.nearest(place, spot => @comb.has_room(spot) and @comb.role_at(spot) != :player)
  @step_toward(place, try cell)
}

// How long the bee at a place has waited to be unloaded, which is 0 unless she's a waiting forager.
spec fn Hive.wait_at(self, place: Place) -> Int {
  if @comb.role_at(place) is some(:waiting(arrival)) { @now - arrival.landed_at } else { 0 }
}

// She has waited 24 turns, and nobody has waited longer.
spec fn Hive.is_next_in_line(self, place: Place) -> Bool {
  @wait_at(place) >= 24 and every other: Place { @wait_at(other) <= @wait_at(place) }
}

fn Hive.longest_trembling(self) -> Place? {
  claim match result {
    some(caller) => @is_next_in_line(caller)
    none => every place: Place { @wait_at(place) < 24 }
  }

  trembling = hex.places.filter_map(place => {
    some(:waiting(arrival)) = @comb.role_at(place) else return none
    if @now - arrival.landed_at >= forager.tremble_wait { (arrival.landed_at, place) } else { none }
  })

  (_, earliest) = try trembling.min()
  earliest
}

// The colony eats a drop from the cell that's closest to the brood.
fn Hive.feed(edit self) {
  if hex.nearest(nest, place => @comb.spots[place].stored is not none) is some(cell) {
    @comb.eat_drop(cell)
  }
}
