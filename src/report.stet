// The page that ends a summer: the whole comb, and where every drop went.
import extra/term_ui as ui
import ./comb { Comb }
import ./comb_view
import ./game { Reckoning, honey_needed }
import ./nectar { Flower }
import ./palette
import ./panels { line, run }

const gauge_width = 30

pub fn show(end: Reckoning) {
  verdict(end)
  ui.canvas(
    height: :fixed(comb_view.height),
    (edit frame) => comb_view.draw_whole(edit frame, end.comb),
  )
  for flower in Flower.all { harvest(end.comb, flower) }
  ui.spacer()
  ledger(end.comb)
}

fn verdict(end: Reckoning) {
  stores = "Autumn comes. The comb holds {end.comb.honey()} honey of {honey_needed}"
  if end.survives {
    ui.label("{stores}: the colony will see spring!", style: palette.good)
  } else {
    ui.label("{stores}: it won't last the winter.", style: palette.bad)
  }
}

fn harvest(wax: Comb, flower: Flower) {
  loads = wax.spots.filter_map(spot => spot.stored).filter(load => load.flower == flower)
  honey = loads.sum(load => load.honey())
  name = run(flower.title, palette.scent(flower), 9)
  amount = run("  {honey} honey in {loads.size.with_noun("cell", "cells")}", palette.plain)
  line([name] + panels.gauge(honey, honey_needed, gauge_width, palette.scent(flower)) + [amount])
}

fn ledger(wax: Comb) {
  whereabouts =
    "{wax.drops_in_cells()} in cells, {wax.drops_in_bees()} in bees, {wax.drops_eaten} eaten"
  ui.label("{wax.drops_brought_home} drops came home: {whereabouts}.")
}
