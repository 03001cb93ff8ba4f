test "a cell touches six others, or fewer at an edge" {
  expect neighbors(at(5, 3)) == [at(4, 2), at(5, 2), at(4, 3), at(6, 3), at(4, 4), at(5, 4)]
  expect neighbors(at(5, 2)) == [at(5, 1), at(6, 1), at(4, 2), at(6, 2), at(5, 3), at(6, 3)]
  expect neighbors(at(0, 3)) == [at(0, 2), at(1, 3), at(0, 4)]
  expect neighbors(at(18, 6)) == [at(18, 5), at(17, 6)]
}

test "distance is the length of the shortest walk" {
  goal = Place(each(0..place_count))
  expect distance(goal, goal) == 0
  for place in places.filter(other => other != goal) {
    expect neighbors(place).map(next => distance(next, goal)).min() == distance(place, goal) - 1
  }
}

test "the nearest wanted place is found, if there is one" {
  expect nearest(at(9, 3), place => place == at(2, 3) or place == at(12, 5)) == at(12, 5)
  expect nearest(at(9, 3), _ => false) is none
}
