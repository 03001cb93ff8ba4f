// Errands, which play several of the player's actions for one key. This is what they all share.
// Each has a module in errands/, where every choice is made by a function that's given only what
// she senses and remembers.
import ./errands/carry
import ./errands/find
import ./errands/keep
import ./errands/minds { Change }
import ./game { Game }
import ./hex { Place }
import ./hive { Hive }
import ./memory { Memory }
import ./nectar { Flower, Load }
import ./season { autumn }
import ./senses { Senses }

pub type Errand = carry | find | keep

// Why an errand doesn't start. The hive would refuse some of them by hand too.
pub type Refusal = as_by_hand(hive.Refusal) | no_known_cell | nobody_to_watch

pub fn Refusal.message(self) -> Str {
  match self {
    :as_by_hand(reason) => reason.message
    :no_known_cell => "You know of no empty cell."
    :nobody_to_watch => "Nobody beside you will change her mind."
  }
}

pub type Ending =
  | stored(Load)
  | out_of_cells
  | met_forager
  | nobody_new
  | saw(Flower, Change)
  | cut_short

// What came of an errand. The trail is the cells that the player stood on, from first to last.
pub data Outing { ending: Ending, turns: Int, trail: List<Place> }

pub fn Errand.run(self, edit summer: Game) -> Outing {
  // It always ends, and its message counts all its turns.
  claim terminates
  claim if succeeds {
    result.turns >= 1 and summer.now() == (old summer).now() + result.turns
  }

  // A refused errand costs nothing, and any other is run.
  claim match @refusal((old summer).senses(), (old summer).memory) {
    some(expected) => fails reason and reason == expected and identical(summer, old summer)
    none => succeeds
  }

  // It acts only as the player does by hand, and never tastes or unloads for her.
  claim never uses Hive.play except [Game.play]
  claim before Game.play(_, action) {
    action is :walk(_) or action == if self is :carry { :store } else { :wait }
  }

  // All that's played is one run of the errand that was asked for, so that errand's claims hold.
  claim never uses Game.play except [carry.run, find.run, keep.run]
  claim carry.run.calls.size + find.run.calls.size + keep.run.calls.size <= 1
  claim if succeeds {
    match self {
      :carry => carry.run returned result
      :find => find.run returned result
      :keep => keep.run returned result
    }
  }

  if @refusal(summer.senses(), summer.memory) is some(reason) { fail reason }

  match self {
    :carry => carry.run(edit summer)
    :find => find.run(edit summer)
    :keep => keep.run(edit summer)
  }
}

fn Errand.refusal(self, felt: Senses, known: Memory) -> Refusal? {
  if felt.now == autumn { return :as_by_hand(:season_over) }

  match self {
    :carry => carry.refusal(felt, known)
    :find => find.refusal(felt)
    :keep => keep.refusal(felt)
  }
}
