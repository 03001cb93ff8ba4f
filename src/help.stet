// The pages that explain the game.
import unicode
import extra/term_ui as ui
import extra/tui { Run, Style }
import ./errands/find { max_waits }
import ./game { honey_needed }
import ./palette
import ./panels { line, run }
import ./season { days }

const legend_rows = 6

// A key or something that's drawn on the comb, and what it means.
data Entry { symbol: Str, meaning: Str }

// The first three lines draw the keys as they lie on the keyboard.
const key_legend: [Entry; legend_rows] = [
  Entry { symbol: "w e", meaning: "" },
  Entry { symbol: "a s d", meaning: "walk; s waits" },
  Entry { symbol: "z x", meaning: "(or the arrows)" },
  Entry { symbol: "t", meaning: "taste" },
  Entry { symbol: "1-6", meaning: "unload" },
  Entry { symbol: "Space", meaning: "store" },
]

const bee_legend: [Entry; legend_rows] = [
  Entry { symbol: ">@<", meaning: "you, or (@) laden" },
  Entry { symbol: ">1<", meaning: "waiting forager" },
  Entry { symbol: "~8-", meaning: "dancing forager" },
  Entry { symbol: "«o<", meaning: "leaving forager" },
  Entry { symbol: ">z<", meaning: "resting forager" },
  Entry { symbol: ">n<", meaning: "nurse; r, receiver" },
]

const cell_legend: [Entry; legend_rows] = [
  Entry { symbol: "...", meaning: "dance floor" },
  Entry { symbol: "c", meaning: "brood" },
  Entry { symbol: "│ │", meaning: "empty cell" },
  Entry { symbol: "░▒█", meaning: "poor to rich honey" },
  Entry { symbol: "·", meaning: "not felt yet" },
  Entry { symbol: "»", meaning: "the door" },
]

// The symbol is centered in its width, and the gap parts it from the meaning.
data Column { style: Style, symbol_width: Size, gap: Size, meaning_width: Size = 0 }

const key_column = Column { style: palette.wax, symbol_width: 7, gap: 1, meaning_width: 18 }
const bee_column = Column { style: palette.strong, symbol_width: 3, gap: 2, meaning_width: 21 }
const cell_column = Column { style: palette.honey, symbol_width: 3, gap: 2 }

fn Column.runs(self, entry: Entry) -> List<Run> {
  [
    run(unicode.center(entry.symbol, @symbol_width), @style, @symbol_width + @gap),
    run(entry.meaning, palette.plain, @meaning_width),
  ]
}

// The three legends stand side by side.
const legend_lines: List<List<Run>> = List.filled_by(legend_rows, row => {
  key_column.runs(key_legend[row])
    + bee_column.runs(bee_legend[row])
    + cell_column.runs(cell_legend[row])
})

pub fn show() {
  ui.label("T H E   R E C E I V I N G   B E E", style: palette.wax, align: :center)
  ui.column(height: :fill, gap: 1, padding: (2, 1), () => {
    ui.text(
      "Unload the foragers, and carry their nectar to empty cells. A load makes its drops × its sweetness in honey. The colony needs {honey_needed} in {days} days. Your count is from memory of the cells, and the colony eats, so store a little extra."
    )
    ui.column(() => {
      ui.label("You can't carry it all. But you choose who waits, and a forager who is")
      line([
        run("  unloaded quickly", palette.good, 22),
        run("dances, and recruits resting foragers to her flowers;", palette.plain),
      ])
      line([run("  kept a while", palette.strong, 22), run("goes back alone;", palette.plain)])
      line([
        run("  left waiting", palette.bad, 22),
        run("gives up on them. Sweet loads make her more patient.", palette.plain),
      ])
      ui.label("Other receivers unload those that you leave, but too late for a dance.")
    })

    ui.column(() => {
      ui.text(
        "Fields bloom and fade where you can't see. Taste loads to find the rich ones. When their foragers start coming home late, look for the next."
      )
      ui.label("Time passes only when you act. Squeezing past a bee takes two turns.")
    })

    ui.column(() => {
      for runs in legend_lines { line(runs) }
    })
  })
}

pub fn show_errands() {
  ui.label("E R R A N D S", style: palette.wax, align: :center)
  ui.column(height: :fill, gap: 1, padding: (2, 1), () => {
    ui.text(
      "An errand walks or waits for one key. It costs every turn that it would by hand, and the hive carries on. It never tastes or unloads for you."
    )
    explain_errand(
      "c",
      "carries your load to an empty cell, and stores it.",
      "You make for the nearest cell, off the dance floor and the brood, that you don't remember as holding nectar. If it proves full, you go on to the next. If you know of no other, you stop and keep your load. You don't stop for foragers.",
    )
    explain_errand(
      "f",
      "finds you a forager, when you have no load.",
      "You walk to your starting cell, and wait there. You stop as soon as a new forager waits beside you, or after {max_waits} waits. Those beside you when you press f aren't new, so you can turn one down and press f again.",
    )
    explain_errand(
      "k",
      "keeps the foragers beside you waiting, until one changes her mind.",
      "You wait, laden or not, until one is gone or would do something else if unloaded. Latecomers and those who would give up don't count. Taste first, or you stop whenever one may have changed her mind.",
    )
    line([
      run("The cells that you stood on have ", palette.plain),
      run("blue walls", palette.trail),
      run(", until time next passes.", palette.plain),
    ])
  })
}

fn explain_errand(key: Str, summary: Str, details: Str) {
  ui.column(() => {
    line([run(key, palette.wax, 3), run(summary, palette.strong)])
    ui.column(padding: (3, 0), () => ui.text(details))
  })
}
