// The pages that explain the game.
import extra/term_ui as ui
import ./errands/find { max_waits }
import ./game { honey_needed }
import ./palette
import ./panels { line, run }
import ./season { days }

const legend: [(Str, Str, Str, Str, Str, Str); 6] = [
  ("  w e", "", ">@<", "you, or (@) laden", "...", "dance floor"),
  (" a s d", "walk; s waits", ">1<", "waiting forager", " c", "brood"),
  ("  z x", "(or the arrows)", "~8-", "dancing forager", "│ │", "empty cell"),
  ("   t", "taste", "«o<", "leaving forager", "░▒█", "poor to rich honey"),
  ("  1-6", "unload", ">z<", "resting forager", " ·", "not felt yet"),
  (" Space", "store", ">n<", "nurse; r, receiver", " »", "the door"),
]

pub fn show() {
  ui.label("T H E   R E C E I V I N G   B E E", style: palette.wax, align: :center)
  ui.column(height: :fill, gap: 1, padding: (2, 1), () => {
    ui.text(
      "Unload the foragers, and carry their nectar to empty cells. A load makes its drops × its sweetness in honey. The colony needs {honey_needed} in {days} days. Your count is from memory of the cells, and the colony eats, so store a little extra."
    )
    ui.column(() => {
      ui.label("You can't carry it all. But you choose who waits, and a forager who is")
      line([
        run("  unloaded quickly", palette.good, 22),
        run("dances, and recruits resting foragers to her flowers;", palette.plain),
      ])
      line([run("  kept a while", palette.strong, 22), run("goes back alone;", palette.plain)])
      line([
        run("  left waiting", palette.bad, 22),
        run("gives up on them. Sweet loads make her more patient.", palette.plain),
      ])
      ui.label("Other receivers unload those that you leave, but too late for a dance.")
    })

    ui.column(() => {
      ui.text(
        "Fields bloom and fade where you can't see. Taste loads to find the rich ones. When their foragers start coming home late, look for the next."
      )
      ui.label("Time passes only when you act. Squeezing past a bee takes two turns.")
    })

    ui.column(() => {
      for (key, action, bee, who, cell, what) in legend {
        line([
          run(key, palette.wax, 8),
          run(action, palette.plain, 18),
          run(bee, palette.strong, 5),
          run(who, palette.plain, 21),
          run(cell, palette.honey, 5),
          run(what, palette.plain),
        ])
      }
    })
  })
}

pub fn show_errands() {
  ui.label("E R R A N D S", style: palette.wax, align: :center)
  ui.column(height: :fill, gap: 1, padding: (2, 1), () => {
    ui.text(
      "An errand walks or waits for one key. It costs every turn that it would by hand, and the hive carries on. It never tastes or unloads for you."
    )
    explain_errand(
      "c",
      "carries your load to an empty cell, and stores it.",
      "You make for the nearest cell, off the dance floor and the brood, that you don't remember as holding nectar. If it proves full, you go on to the next. If you know of no other, you stop and keep your load. You don't stop for foragers.",
    )
    explain_errand(
      "f",
      "finds you a forager, when you have no load.",
      "You walk to your starting cell, and wait there. You stop as soon as a new forager waits beside you, or after {max_waits} waits. Those beside you when you press f aren't new, so you can turn one down and press f again.",
    )
    explain_errand(
      "k",
      "keeps the foragers beside you waiting, until one changes her mind.",
      "You wait, laden or not, until one is gone or would do something else if unloaded. Latecomers and those who would give up don't count. Taste first, or you stop whenever one may have changed her mind.",
    )
    line([
      run("The cells that you stood on have ", palette.plain),
      run("blue walls", palette.trail),
      run(", until time next passes.", palette.plain),
    ])
  })
}

fn explain_errand(key: Str, summary: Str, details: Str) {
  ui.column(() => {
    line([run(key, palette.wax, 3), run(summary, palette.strong)])
    ui.column(padding: (3, 0), () => ui.text(details))
  })
}
