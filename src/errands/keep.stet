// The errand `k`: the player waits where she stands, until a forager beside her is gone or changes
// her mind.
import ../errand { Ending, Outing, Refusal }
import ../game { Game }
import ../season { autumn }
import ../senses { Senses }
import ./minds { are_unmoved, first_change, watched }

pub fn refusal(felt: Senses) -> Refusal? {
  if watched(felt).is_empty() { :nobody_to_watch } else { none }
}

pub fn run(edit summer: Game) -> Outing {
  // It counts all its turns.
  claim result.turns >= 1 and summer.now() == (old summer).now() + result.turns

  // It's one wait for each turn, and nothing else.
  claim before Game.play(_, action) { action is :wait }
  claim Game.play.calls.size == result.turns

  // It never waits past a change of mind: nobody had changed hers before its last wait.
  claim are_unmoved((old summer).senses(), result.turns - 1)

  // It stops as soon as it has a reason to, and that reason is true of what she then knows.
  claim before Game.play(_, _) { ending_after never returned some(_) }
  claim match result.ending {
    :saw(flower, change) => first_change((old summer).senses(), summer.senses()) == (flower, change)
    :cut_short => summer.now() == autumn
    else => false
  }

  start = summer.senses()
  loop {
    decreases autumn - summer.now()
    invariant are_unmoved(start, summer.now() - start.now)

    spec before = summer.now()
    _ = summer.play(:wait) catch _ { panic("an errand does only what's possible") }
    prove summer.now() == before + 1
    felt = summer.senses()
    if ending_after(start, felt) is some(ending) {
      return Outing { ending, turns: felt.now - start.now, trail: [start.underfoot.place] }
    }
  }
}

fn ending_after(start: Senses, felt: Senses) -> Ending? {
  if felt.now == autumn { return :cut_short }

  (flower, change) = try first_change(start, felt)
  :saw(flower, change)
}
