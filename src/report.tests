import ./bots { Bot }
import ./playing { at_autumn, frame_after, screen_after, screen_of, state_after }

test "autumn brings a verdict, and a ledger that adds up" {
  (bot, verdict) = each((Bot.choosy, "will see spring!"), (Bot.idle, "won't last the winter."))
  shown = screen_of(at_autumn(bot))
  expect shown.contains(verdict) and shown.contains("seed 1 ") and not shown.contains("…")

  ledger = shown.lines().first_where(line => line.contains("came home")) else panic("no ledger")
  numbers = ledger.words().filter_map(word => word.to_int())
  expect numbers.size == 4 and numbers[0] == numbers[1..].sum()
}

test "summer 1 always ends the same way for a player who only waits" {
  shown = screen_after("s".repeat(720))
  expect shown.contains("The comb holds 1147 honey")
  expect shown.contains("322 drops came home: 223 in cells, 13 in bees, 86 eaten.")
}

test "the report's rows for the flowers add up to the comb's honey" {
  shown = screen_after("s".repeat(720))
  harvests = [
    ("Bramble", 261, 10),
    ("Clover", 262, 11),
    ("Heather", 148, 6),
    ("Linden", 64, 8),
    ("Thistle", 412, 12),
  ]

  for (title, honey, cells) in harvests {
    row = shown.lines().first_where(text => text.starts_with(title)) else panic("no row")
    expect row.trim().ends_with(" {honey} honey in {cells} cells")
  }

  expect shown.contains("The comb holds {harvests.sum(((_, honey, _)) => honey)} honey")
}

test "the report outlasts stray keys, until n starts the next summer" {
  var state = at_autumn(:idle)
  expect frame_after(edit state, "sd 1tcfk\r").text().contains("Autumn comes")
  expect frame_after(edit state, "n").text().contains("Day 1/24") and state.seed == 2
}

test "the summer after the one with the largest seed is summer 0" {
  waits = "s".repeat(720)
  shown = screen_of(state_after(waits + "n" + waits, seed: 4294967295))
  expect shown.contains("seed 0 ") and shown.contains("The comb holds 888 honey")
  expect shown == screen_of(state_after(waits, seed: 0))
}
