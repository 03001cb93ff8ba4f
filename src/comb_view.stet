// Draws the comb: bright where the player can feel it, dim where she remembers it, and otherwise
// dark.
import extra/tui { Frame, Run, Style }
import ./comb { Comb }
import ./hex { Place }
import ./memory { Memory }
import ./nectar { Load }
import ./palette
import ./senses { Presence, Senses }

pub const height = hex.rows * 2 + 1

// These are the box-drawing forms of / and \, which meet at their ends.
const upper_walls = "\u{2571} \u{2572}"
const lower_walls = "\u{2572} \u{2571}"

data Light { wax: Style, honey: Style }

const felt_now = Light { wax: palette.wax, honey: palette.honey }
const remembered = Light { wax: palette.remembered_wax, honey: palette.remembered_honey }

pub fn draw(edit frame: Frame, felt: Senses, known: Memory, trail: [Place]) {
  for place in hex.places {
    match known.cells[place] {
      :unknown => fill(edit frame, place, Run { text: " · ", style: palette.darkness })
      :empty => draw_cell(edit frame, place, none, remembered)
      :holding(load) => draw_cell(edit frame, place, load, remembered)
    }
  }

  for touch in felt.beside + [felt.underfoot] {
    draw_cell(edit frame, touch.place, touch.stored, felt_now)
    if touch.bee is some(bee) {
      var glyph = bee_glyph(bee, touch.place, felt)

      // A bee hides her cell, so its nectar shows behind her.
      if touch.stored is not none { glyph.style.background = palette.remembered_honey.color }
      fill(edit frame, touch.place, glyph)
    }
  }

  // Neighbors share their walls, so the trail's are drawn last.
  for place in trail { draw_walls(edit frame, place, palette.trail) }
}

pub fn draw_whole(edit frame: Frame, wax: Comb) {
  for place in hex.places {
    draw_cell(edit frame, place, wax.spots[place].stored, felt_now)
  }
}

fn center_of(place: Place) -> (Int, Int) { (hex.across(place) * 2 + 2, hex.row_of(place) * 2 + 1) }

fn fill(edit frame: Frame, place: Place, glyph: Run) {
  (column, row) = center_of(place)
  frame.put(column - 1, row, glyph.text, glyph.style)
}

fn draw_walls(edit frame: Frame, place: Place, style: Style) {
  (column, row) = center_of(place)
  frame.put(column - 1, row - 1, upper_walls, style)
  frame.put(column - 2, row, if place == comb.door { "»" } else { "│" }, style)
  frame.put(column + 2, row, "│", style)
  frame.put(column - 1, row + 1, lower_walls, style)
}

fn draw_cell(edit frame: Frame, place: Place, stored: Load?, light: Light) {
  draw_walls(edit frame, place, light.wax)
  glyph = match stored {
    some(load) => Run { text: nectar_glyph(load.honey()), style: light.honey }
    none => Run { text: empty_glyph(comb.zone_of(place)), style: light.wax }
  }

  fill(edit frame, place, glyph)
}

table nectar_glyph(honey: Int) -> Str {
  0..=18  => "░░░"
  19..=34 => "▒▒▒"
  else    => "███"
}

table empty_glyph(zone: comb.Zone) -> Str {
  :floor   => "..."
  :brood   => " c "
  :storage => "   "
}

fn bee_glyph(bee: Presence, place: Place, felt: Senses) -> Run {
  match bee {
    :player if felt.carried is none => Run { text: ">@<", style: palette.strong }
    :player => Run { text: "(@)", style: Style { ..palette.honey, bold: true } }
    :receiver => Run { text: ">r<", style: palette.plain }
    :nurse => Run { text: ">n<", style: palette.plain }
    :resting => Run { text: ">z<", style: palette.plain }
    :dancing(flower) => Run {
      text: if felt.now % 2 == 0 { "~8-" } else { "-8~" },
      style: palette.scent(flower),
    }
    :leaving(flower) => Run { text: "«o<", style: palette.scent(flower) }
    :waiting(offer) => Run {
      text: ">{felt.number_at(place)}<",
      style: Style { ..palette.scent(offer.flower), reverse: true },
    }
  }
}
