import ./hex
import ./senses { Touch }

test "six foragers all fit, and those who were slower than the rest are marked late" {
  here = hex.at(2, 3)
  var felt = Senses {
    now: 200,
    carried: none,
    underfoot: Touch { place: here, stored: none, bee: :player },
    beside: [],
  }

  for index, place in hex.neighbors(here) {
    offer = Offer {
      flower: :heather,
      drops: 6,
      sweetness: 9,
      trip_turns: 25 + 2 * index,
      waited: 120,
    }

    felt.beside.push(Touch { place, stored: none, bee: :waiting(offer) })
  }

  var known = Memory.new(), session = ui.Session.new((80, table_rows))
  known.note(felt)
  shown =
    session.render((edit provider) => with ui.View = edit provider { tables(felt, known) }).text()
  expect shown.contains("1 Heather   25      120     6 × 9  give up")
  expect shown.contains("6 Heather   35 late 120     6 × 9  give up")
}
