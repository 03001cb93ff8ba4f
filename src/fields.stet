// The world outside, which the player never sees.
//
// Each summer has three rich blooms that follow one another, a thin weed close to the hive, and a
// middling field far from it. Which flower plays which part is left to chance.
import random { Rng }
import ./nectar { Drops, Flower, Load, Sweetness, max_drops, max_sweetness }
import ./season { Turn, autumn, turns_per_day }

// A fading field keeps its taste for this long, so that late foragers are the first warning.
const turns_until_thinner = 2 * turns_per_day
const turns_per_sweetness_lost = 10
const turns_per_drop_lost = 40

// How much longer a trip takes once the flowers are nearly gone.
const longest_search = 24

data Field { opens: Int, fades: Int, sweetness: Sweetness, flight_turns: Int }

// `patches` is in the order of `Flower.all`.
pub type Fields { patches: List<Field> }

pub data Trip { turns: Int, load: Load }

pub fn Fields.new(edit rng: Rng) -> Fields {
  first_change = rng.between(6, 8) * turns_per_day
  second_change = rng.between(14, 16) * turns_per_day
  overlap = 2 * turns_per_day
  var patches: List<Field> = [
    rich_bloom(edit rng, 0, first_change),
    rich_bloom(edit rng, first_change - overlap, second_change),
    rich_bloom(edit rng, second_change - overlap, autumn),
    Field { opens: 0, fades: autumn, sweetness: 2, flight_turns: rng.between(14, 18) },
    Field { opens: 0, fades: autumn, sweetness: 4, flight_turns: rng.between(44, 52) },
  ]

  rng.shuffle(edit patches)
  Fields { patches }
}

fn rich_bloom(edit rng: Rng, opens: Int, fades: Int) -> Field {
  Field { opens, fades, sweetness: 8, flight_turns: rng.between(22, 30) }
}

// The trip of a forager who sets out now.
pub fn Fields.visit(self, flower: Flower, now: Turn, edit rng: Rng) -> Trip {
  claim result.load.flower == flower

  field = @patches[Int(flower)]
  fading_for = max(now - field.fades, 0)
  spent_for = max(fading_for - turns_until_thinner, 0)
  out_of_season_by = max(field.opens - now, 0) + spent_for

  // A field in bud gives full but watery loads, so only a taste can tell it from a rich one.
  sweetness = field.sweetness - out_of_season_by / turns_per_sweetness_lost + rng.between(-1, 1)
  drops = max_drops - spent_for / turns_per_drop_lost - rng.below(2)
  Trip {
    turns: field.flight_turns + min(fading_for / 2, longest_search) + rng.below(4),
    load: Load {
      flower,
      sweetness: Sweetness(sweetness.clamp(1, max_sweetness)),
      drops: Drops(max(drops, 2)),
    },
  }
}
