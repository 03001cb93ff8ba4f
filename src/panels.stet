// The words around the comb.
import extra/term_ui as ui
import extra/tui { Run, Style }
import ./app { News }
import ./comb
import ./errand { Outing }
import ./errands/minds { Change }
import ./forager { Decision }
import ./game { honey_needed }
import ./memory { Memory, Taste }
import ./nectar { Flower, Sweetness }
import ./palette
import ./season { Turn, autumn, days, turns_per_day }
import ./senses { Offer, Senses }

const gauge_width = 12
const offers_width = 49

// There's a row for each side of the player's cell.
const table_rows = 6

pub fn run(text: Str, style: Style, width: Size = 0) -> Run {
  Run { text: text.pad_end(width), style }
}

pub fn line(take runs: List<Run>) { ui.styled_text(runs, wraps: false) }

// The gauge stays full once the amount has passed the goal.
pub fn gauge(amount: Int, goal: Int, width: Size, style: Style) -> List<Run> {
  filled = min(amount * width / goal, width)
  [run("━".repeat(filled), style), run("─".repeat(width - filled), palette.quiet)]
}

pub fn keys(meanings: [(Str, Str)]) {
  line(meanings.flat_map(((key, meaning)) => [
    run(key, palette.wax),
    run(" {meaning}  ", palette.quiet),
  ]))
}

pub fn status(felt: Senses, known: Memory) {
  honey = known.honey_counted()
  carrying = if felt.carried is some(load) {
    "   Carrying {load.drops} × {load.sweetness}"
  } else {
    ""
  }

  line(
    [run("Day {felt.now / turns_per_day + 1}/{days}", palette.plain, 10)]
      + gauge(felt.now, autumn, gauge_width, palette.good)
      + [run("   Honey counted {honey}/{honey_needed}", palette.plain, 27)]
      + gauge(honey, honey_needed, gauge_width, palette.honey)
      + [run(carrying, palette.honey)]
  )
}

// Says what just happened, or else what there is to do.
pub fn message(news: News, felt: Senses) {
  match news {
    :refused(refusal) => ui.label(refusal.message, style: palette.bad)
    :done(:unloaded(load, decision)) =>
      ui.label(reaction(load.flower, decision), style: mood(decision))
    :done(:stored(load)) => ui.label("You store {load.honey()} honey.", style: palette.honey)
    :done(:squeezed_past) => ui.label("You squeeze past. {hint(felt)}")
    :not_run(refusal) => ui.label(refusal.message(), style: palette.bad)
    :ran(outing) => errand_message(outing)
    :opening | :done(:walked | :waited | :tasted) => ui.label(hint(felt))
  }
}

fn errand_message(outing: Outing) {
  turns = outing.turns.with_noun("turn", "turns")
  match outing.ending {
    :stored(load) => ui.label("You store {load.honey()} honey after {turns}.", style: palette.honey)
    :out_of_cells => ui.label("You know of no empty cell after {turns}.", style: palette.bad)
    :met_forager => ui.label("You meet a forager after {turns}.")
    :nobody_new => ui.label("Nobody new comes in {turns}.")
    :saw(flower, change) => ui.label("The {flower.name} forager {news_of(change)}, after {turns}.")
    :cut_short => {}  // The report shows instead.
  }
}

fn news_of(change: Change) -> Text {
  match change {
    :gone => "is gone"
    :would_now(decision) => "would now {words_for(decision)}"
    :may_have_changed => "may have changed her mind"
  }
}

fn words_for(decision: Decision) -> Text { decision.name.replace("_", " ") }

fn reaction(flower: Flower, decision: Decision) -> Text {
  match decision {
    :dance => "She dances, and calls resting foragers to the {flower.name}!"
    :go_back => "She heads back to the {flower.name}, but tells nobody."
    :give_up => "She gives up on the {flower.name}, and rests until she's called."
  }
}

fn hint(felt: Senses) -> Str {
  zone = comb.zone_of(felt.underfoot.place)
  if felt.carried is not none {
    if zone is :storage and felt.underfoot.stored is none {
      return "This cell is empty. Press Space to store your load."
    }

    return "Find an empty cell for your load. Press c to carry it there."
  }

  offers = felt.offers()
  if offers.any(((_, offer)) => offer.sweetness is none) {
    return "Press t to taste, or a forager's number to unload her."
  }

  if not offers.is_empty() {
    return "Unload a forager by her number, or look for a better one."
  }

  if zone is :floor {
    "Foragers come in at the door (»). Look around, or wait."
  } else {
    "The foragers are on the dance floor, to the left. Press f."
  }
}

pub fn tables(felt: Senses, known: Memory) {
  ui.row(height: :fixed(table_rows), () => {
    ui.column(width: :fixed(offers_width), () => offer_table(felt, known))
    ui.column(width: :fill, () => flower_table(felt.now, known))
  })
}

fn offer_table(felt: Senses, known: Memory) {
  offers = felt.offers()
  if offers.size < table_rows {
    ui.label("Beside you  trip    waited  load   she would", style: palette.quiet)
  }

  for (place, offer) in offers {
    line(
      [
        run("{felt.number_at(place)} {offer.flower.title}", palette.scent(offer.flower), 12),
        trip(offer.flower, offer.trip_turns, known),
        run("{offer.waited}", palette.plain, 8),
      ] + prospect(offer)
    )
  }
}

// What a forager carries, and what she'd do if she were unloaded now.
fn prospect(offer: Offer) -> List<Run> {
  sweetness = offer.sweetness else return [run("{offer.drops} × ?", palette.plain)]
  decision = forager.decide(offer.waited, sweetness)
  [
    run("{offer.drops} × {sweetness}", flavor(sweetness), 7),
    run(words_for(decision), mood(decision)),
  ]
}

fn flower_table(now: Turn, known: Memory) {
  ui.label("You recall trip    taste", style: palette.quiet)
  for flower in Flower.all {
    var runs: List<Run> = [run(flower.title, palette.scent(flower), 11)]
    if known.flowers.get(flower) is some(impression) {
      runs.push(trip(flower, impression.trip_turns, known))
      if impression.taste is some(taste) { runs += last_taste(taste, now) }
    }

    line(runs)
  }
}

fn last_taste(taste: Taste, now: Turn) -> List<Run> {
  age = (now - taste.landed_at) / turns_per_day
  [
    run("{taste.sweetness}", flavor(taste.sweetness)),
    run(if age > 0 { " {age}d ago" } else { "" }, palette.quiet),
  ]
}

fn trip(flower: Flower, turns: Int, known: Memory) -> Run {
  if known.is_late(flower, turns) {
    run("{turns} late", palette.bad, 8)
  } else {
    run("{turns}", palette.plain, 8)
  }
}

table flavor(sweetness: Sweetness) -> Style {
  1..=3 => palette.quiet
  4..=6 => palette.plain
  else  => palette.honey
}

table mood(decision: Decision) -> Style {
  :dance   => palette.good
  :go_back => palette.plain
  :give_up => palette.bad
}
