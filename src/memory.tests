import ./scenes { crowd, feeling }

fn meeting(now: Turn, waited: Int, trip_turns: Int, sweetness: Sweetness?) -> Senses {
  crowd(now, [Offer { flower: :clover, drops: 5, sweetness, trip_turns, waited }])
}

test "a cell is remembered as it was last felt" {
  load = Load { flower: :clover, sweetness: 7, drops: 5 }
  var memory = Memory.new()
  memory.note(feeling(1, 0, [Touch { place: 1, stored: load, bee: none }]))
  memory.note(feeling(2, 0, [Touch { place: 19, stored: none, bee: none }]))
  expect memory.cells[..3] == [:empty, :holding(load), :unknown] and memory.honey_counted() == 35

  memory.note(feeling(3, 0, [Touch { place: 1, stored: none, bee: none }]))
  expect memory.honey_counted() == 0
}

test "a trip is late only by comparison with another to the same flowers" {
  var memory = Memory.new()
  memory.note(meeting(50, 0, 25, none))
  memory.note(meeting(90, 0, 40, none))
  expect memory.is_late(:clover, 31) and not memory.is_late(:clover, 30)
  expect not memory.is_late(:linden, 40)
}

test "the quickest trip counts, even if that forager landed before one who was met earlier" {
  var memory = Memory.new()
  memory.note(meeting(50, 0, 30, none))
  memory.note(meeting(51, 20, 25, none))
  expect memory.is_late(:clover, 31) and not memory.is_late(:clover, 30)

  memory.note(meeting(90, 0, 31, none))
  expect memory.is_late(:clover, 31) and not memory.is_late(:clover, 30)
}

test "old news doesn't replace new, and a taste is kept until the next" {
  var memory = Memory.new()
  memory.note(meeting(50, 2, 40, 4))
  memory.note(meeting(51, 20, 30, 8))
  expect memory.flowers[:clover].trip_turns == 40

  memory.note(meeting(60, 0, 45, none))
  expect memory.flowers[:clover].trip_turns == 45
  expect memory.flowers[:clover].taste == Taste { sweetness: 4, landed_at: 48 }
}
