# Notes

## Open questions
- Is rule 15 what was meant? Its ticket says "never", with no condition. But when another receiver unloads an untasted forager, her sweetness can decide whether she goes back or rests (rule 2), and so who comes beside the player next. `f` stops for whoever does come.

## Rules that must always hold
1. Every drop brought home is in a bee, in a cell or recorded as eaten.
2. A forager decides from her own wait and the sweetness of her load, and nothing else. Unloaded quickly, she dances. Left waiting, she gives up. A longer wait or a thinner load never makes her keener.
3. A dancer recruits others to her own flowers.
4. I sense only the cells and bees next to me, and never see outside.
5. Nectar goes only into an empty cell, so my walks lengthen as the comb fills.
6. The colony lives if, and only if, its cells hold enough when autumn comes.
7. Whom I keep waiting matters: choosing well usually wins, and unloading just anyone usually loses.
8. While neither of us moves, a waiting forager keeps her number, and that key unloads nobody else.
9. After I take a load, I recall a taste from her field that's at least as fresh as that load, and taking it tells me no other load's sweetness.
10. An errand leaves the hive and my memory exactly as its steps, waits and storing would by hand.
11. An errand goes only by what I sense and remember. Nothing farther off changes a step, or where it stops.
12. An errand always ends, and never tastes or unloads for me.
13. `k` never waits past the turn at which a forager that it watches changes her mind.
14. `f` never goes on after a step or wait that leaves more foragers waiting beside me than when I pressed it.
15. An untasted load's sweetness never changes where `f` stops, so long as what I sense is the same.

## Other rules
- Time passes only when the player acts.
- She remembers cells, and not bees. Cells stay on the screen, dimly, as she last felt them, and may be out of date.
- The whole comb is shown once the game is over, and the fields never are.
- The help has two pages, and each fits 80 by 24. It opens on the first, which says that the count is from memory and that the colony eats, and advises storing a little extra. It names `c`, `f` and `k`, and `m` turns to the second, which explains them, and back.
- A load is up to 6 drops, of sweetness 1 to 9. Its honey is their product. A bee or a cell holds one load.
- A forager dances if she waited at most 7 turns plus her sweetness. She gives up if she waited more than 10 plus twice her sweetness.
- A dance recruits up to three foragers, and only from those who are resting.
- Every 15 turns a resting forager scouts, taking the five fields in turn. If nobody is resting, that field is still next.
- Three rich fields bloom one after another, beside a thin near one and a middling far one. The seed decides which flower is which.
- Lateness is an early warning: a fading field makes its foragers late two days before their loads grow thin. Taste alone is enough to win.
- The table lists only the sides that have a waiting forager, by number. Any other side's number does nothing, and costs no turn.
- A neighbor's flower, drops, trip and wait are sensed at once. Her sweetness takes a taste, which costs a turn and no nectar.
- Taking a load counts as tasting it. A refused unloading teaches nothing.
- A taste is dated from the forager's landing, and doesn't replace that of a load from her field that landed later. If two landed in the same turn, either may be recalled.
- A forager who's being tasted isn't kept for the player. Another bee may unload her or push her away in that turn, and the taste is still remembered.
- A trip is marked late if it took at least 6 turns more than the quickest that the player has met from that field.
- Three other receivers unload foragers who have waited 24 turns, the longest first. That's too late for a dance, so every dance is the player's doing.
- The colony eats a drop every 8 turns, from the cell closest to the brood. An empty comb does it no harm before autumn.
- Walking into a bee trades places with her, and takes two turns. Nobody pushes the player. Other bees push past each other, and each still acts once a turn.
- The goals of `c` are the cells, off the floor and the brood, that the player doesn't remember as holding nectar, felt or not. She stores if she stands on one, and otherwise steps and judges afresh. She doesn't stop for foragers. If the goals run out, she stops and keeps her load.
- The goal of `f` is the cell where she starts each summer, and there she waits. It ends after the first step or wait that leaves more foragers of some look waiting beside her than when the key was pressed, or else after its tenth wait.
- Two foragers look alike if they have the same flower, trip, drops and landing turn, and are both untasted or were both tasted as equally sweet. Their sides don't matter.
- `k` waits where the player stands, laden or not. It watches the foragers who are waiting beside her when the key is pressed, except those who she can tell would already give up. It ends after the first wait at which one of them is gone, or would do something else than when the key was pressed. If there are several, it tells of the one whose number was then the lowest. One who is gone is told of as gone, whatever she would do.
- `k` also knows a forager by her look. She's gone once fewer of that look are beside the player than when the key was pressed.
- `k` takes an untasted load to be of any sweetness. So it watches that forager unless she has waited over 28 turns, and stops when her wait reaches 9 to 17, or an odd number up to 29, even if that's at every turn. It then says "The clover forager may have changed her mind, after 5 turns.", unless another is gone or has surely changed hers.
- Each step of an errand goes to the side that's fewest steps from any goal. Among ties, it takes a side with no bee, and then the lowest number.
- `c` is refused with no load, or else with no goal, `f` with a load, and `k` with nobody to watch. That costs nothing. None of these keys does anything on the help, the report or the question about quitting.
- An errand's end shows at once, and its message counts all its turns. Autumn stops it where it is, and a load that isn't stored isn't honey.
- The cells that she stood on during an errand, the first and last included, have walls of their own color until time next passes. So a refusal or the help leaves them.
- The hints for finding a cell and for going back to the floor name `c` and `f`. The line of keys names those and `k`, and has no room for Space.
- Quitting a summer in progress asks first, unless the terminal is too small to play in. Ctrl-C never asks. Nothing is saved.
