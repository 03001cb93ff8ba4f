// Whether the player's choices matter, as bots show it. Look here after changing a number that
// affects play.
import ./bots { Bot }
import ./game { Game }

const summers = 20

fn wins(bot: Bot) -> Int {
  List.filled_by(summers, seed => bot.play_summer(u64(seed))).count(end => end.survives)
}

test "a player who chooses by taste usually wins, whether or not she heeds lateness" {
  expect wins(each(Bot.tasting, Bot.choosy)) >= 16
}

test "a player who unloads just anyone usually loses" {
  expect wins(each(Bot.obliging, Bot.fair)) <= 5
}

test "a player who does nothing, or favors thin loads, loses" {
  expect wins(each(Bot.idle, Bot.contrary)) == 0
}

test "a seed repeats a summer" {
  expect Bot.choosy.play_summer(7) == Bot.choosy.play_summer(7)
  expect Bot.choosy.play_summer(7) != Bot.choosy.play_summer(8)
}

test "the walk to an empty cell at least doubles over a good summer" {
  var summer = Game.new(u64(each(0..3))), walks = List<Int>(), taken_at = 0
  while summer.reckoning() is none {
    deed = summer.play(Bot.choosy.choose(summer))
    if deed is :unloaded(_, _) { taken_at = summer.senses().now }
    if deed is :stored(_) { walks.push(summer.senses().now - taken_at) }
  }

  expect walks.last_items(5).sum() >= 2 * walks.first_items(5).sum()
}
