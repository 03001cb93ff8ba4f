fn all_alike() -> Fields {
  field = Field { opens: 60, fades: 200, sweetness: 8, flight_turns: 25 }
  Fields { patches: List.filled(Flower.all.size, field) }
}

test "all summer, there's something sweet to find and something thin to avoid" (
  seed: u64,
  now: Turn,
) {
  var rng = random.new(seed)
  fields = Fields.new(edit rng)
  tastes = Flower.all.map(flower => fields.visit(flower, now, edit rng).load.sweetness)
  expect tastes.any(taste => taste >= 7) and tastes.any(taste => taste <= 3)
}

test "a field in bud grows sweeter until it opens" (seed: u64) {
  var rng = random.new(seed)
  early = all_alike().visit(:clover, 0, edit rng).load
  expect early.sweetness <= 3 and early.drops >= 5
  expect 4 <= all_alike().visit(:clover, 30, edit rng).load.sweetness <= 6
  expect all_alike().visit(:clover, 60, edit rng).load.sweetness >= 7
}

test "a fading field makes its foragers late before it makes their loads thin" (seed: u64) {
  var rng = random.new(seed)
  fresh = all_alike().visit(:clover, 200, edit rng)
  expect 25 <= fresh.turns <= 28 and fresh.load.sweetness >= 7 and fresh.load.drops >= 5

  fading = all_alike().visit(:clover, 230, edit rng)
  expect fading.turns >= 40 and fading.load.sweetness >= 7 and fading.load.drops >= 5

  spent = all_alike().visit(:clover, 450, edit rng)
  expect spent.turns >= 49 and spent.load == Load { flower: :clover, sweetness: 1, drops: 2 }
}
