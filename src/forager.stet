// What a forager decides when she's unloaded. All that she knows is how many turns she waited, and
// how sweet her load was.
import ./nectar { Sweetness }

pub table Decision | keenness: Int {
  give_up          | 0
  go_back          | 1
  dance            | 2
}

// After this many turns a forager trembles, which calls the other receivers to her.
pub const tremble_wait = 24

// The longest wait after which she still dances.
fn dance_limit(sweetness: Sweetness) -> Int { 7 + sweetness }

// The longest wait after which she still goes back to her flowers.
fn patience(sweetness: Sweetness) -> Int { 10 + 2 * sweetness }

pub fn decide(wait: Int, sweetness: Sweetness) -> Decision {
  claim (result is :dance) == (wait <= 7 + sweetness)
  claim (result is :give_up) == (wait > 10 + 2 * sweetness)

  // Whatever she carries, the player can make her dance, and can make her give up.
  claim if wait <= 8 { result is :dance }
  claim if wait > 28 { result is :give_up }

  // The other receivers come too late to start a dance.
  claim if wait >= tremble_wait { result is not :dance }

  if wait <= dance_limit(sweetness) { return :dance }
  if wait <= patience(sweetness) { :go_back } else { :give_up }
}

pub proof fn worse_is_never_keener(
  shorter: Int,
  longer: Int,
  thinner: Sweetness,
  sweeter: Sweetness,
) {
  require shorter <= longer and thinner <= sweeter

  claim decide(longer, thinner).keenness <= decide(shorter, sweeter).keenness
}

test "the thinnest load is danced for up to 8 turns, and given up after 12" {
  expect [8, 9, 12, 13].map(wait => decide(wait, 1)) == [:dance, :go_back, :go_back, :give_up]
}

test "the sweetest load is danced for up to 16 turns, and given up after 28" {
  expect [16, 17, 28, 29].map(wait => decide(wait, 9)) == [:dance, :go_back, :go_back, :give_up]
}
