// The shape of the comb: rows of six-sided cells, with the even rows set half a cell to the right.

pub const columns = 19
pub const rows = 7
pub const place_count = columns * rows

// A cell's position, counted along each row in turn.
pub type Place = Int where 0 <= it < place_count

pub const places: List<Place> = List.filled_by(place_count, place => Place(place))

// `across` is in half cells.
pub table Direction | across: Int | down: Int {
  up_left           | -1          | -1
  up_right          | 1           | -1
  left              | -2          | 0
  right             | 2           | 0
  down_left         | -1          | 1
  down_right        | 1           | 1
}

pub fn at(column: Int, row: Int) -> Place {
  require 0 <= column < columns and 0 <= row < rows

  row * columns + column
}

pub fn row_of(place: Place) -> Int { place / columns }

// How far a place is from the left edge, in half cells.
pub fn across(place: Place) -> Int { place % columns * 2 + 1 - row_of(place) % 2 }

// The number of steps in the shortest walk between two places.
pub fn distance(from: Place, to: Place) -> Int {
  down = (row_of(from) - row_of(to)).abs()
  sideways = (across(from) - across(to)).abs()

  // Each change of row also covers half a cell sideways.
  down + max(sideways - down, 0) / 2
}

// Returns none at the edge of the comb.
pub fn step(from: Place, direction: Direction) -> Place? {
  claim if result is some(to) { distance(from, to) == 1 }

  row = row_of(from) + direction.down
  half_cells = across(from) + direction.across
  if 0 <= row < rows and 0 <= half_cells < columns * 2 { at(half_cells / 2, row) } else { none }
}

// The places that touch this one, in reading order.
pub fn neighbors(place: Place) -> List<Place> {
  claim every neighbor in result { distance(place, neighbor) == 1 }

  Direction.all.filter_map(direction => step(place, direction))
}

pub proof fn one_step_away_is_a_neighbor(place: Place, other: Place) {
  claim if distance(other, place) == 1 { neighbors(place).has(other) }
}

pub spec fn has_step_toward(from: Place, goal: Place) -> Bool {
  from == goal or any side in Direction.all {
    step(from, side) is some(next) and distance(next, goal) < distance(from, goal)
  }
}

pub proof fn some_side_is_closer(from: Place, goal: Place) { claim has_step_toward(from, goal) }

// The closest place to `from` that's wanted, which may be `from` itself.
pub fn nearest(from: Place, is_wanted: fn(Place) -> Bool) -> Place? {
  claim if result is some(found) { is_wanted(found) }
  claim every place: Place {
    if is_wanted(place) {
      result is some(found) and distance(from, found) <= distance(from, place)
    }
  }

  prove every place: Place { places[place] == place }
  places.filter(place => is_wanted(place)).min_by(place => distance(from, place))
}
