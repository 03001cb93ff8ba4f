import ./bots { Bot }
import ./game
import ./playing { new_summer, screen_after, screen_of }
import ./screen { drawn_cells }

test "at first, only the seven cells around the player are drawn" {
  expect screen_after("").contains(">@<") and screen_after("").count("\u{2571}") == 10
}

test "bees aren't drawn in the cells that the player has left behind" {
  shown = screen_after("d".repeat(18))
  walked_row = shown.lines().first_where(line => line.contains(">@<")) else panic("no player")
  expect walked_row.starts_with("»...│...│...│...│...│   │   │ c │ c │ c │   │   │   │   │")
}

fn look_of_cell(wax: Comb, place: hex.Place) -> Text {
  if wax.spots[place].stored?.honey() is some(honey) {
    return if honey <= 18 { "░░░" } else if honey <= 34 { "▒▒▒" } else { "███" }
  }

  match comb.zone_of(place) {
    :floor => "..."
    :brood => " c "
    :storage => "   "
  }
}

fn looks_of_bee(role: comb.Role) -> List<Text> {
  match role {
    :player => [">@<", "(@)"]
    :receiver => [">r<"]
    :nurse => [">n<"]
    :waiting(_) => [">1<", ">2<", ">3<", ">4<", ">5<", ">6<"]
    :dancing(_) => ["~8-", "-8~"]
    :leaving(_) => ["«o<"]
    :resting => [">z<"]
  }
}

test "all summer, cells are drawn and counted as last touched, and only touching bees are drawn" {
  var state = new_summer()
  var last_touched = List.filled(hex.place_count, (Text(" · "), 0))
  while state.game.reckoning() is none {
    wax = game.true_comb(state.game)
    here = state.game.senses().underfoot.place
    shown = screen_of(state)
    drawn = drawn_cells(shown)
    for place in hex.places {
      is_touched = hex.distance(here, place) <= 1
      if is_touched {
        last_touched[place] = (look_of_cell(wax, place), wax.spots[place].stored?.honey() else 0)
      }

      if is_touched and wax.role_at(place) is some(role) {
        expect looks_of_bee(role).has(drawn[place])
      } else {
        expect drawn[place] == last_touched[place].0
      }
    }

    expect shown.contains("Honey counted {last_touched.sum(((_, honey)) => honey)}/2400")
    state.play(Bot.choosy.choose(state.game))
  }
}
