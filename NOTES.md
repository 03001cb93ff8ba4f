# Notes

## Rules that must always hold
1. Every drop brought home is in a bee, in a cell or recorded as eaten.
2. A forager decides from her own wait and the sweetness of her load, and nothing else. Unloaded quickly, she dances, and recruits others to her own flowers. Left waiting, she gives up. A longer wait or a thinner load never makes her keener.
3. I sense only the cells and bees next to me, and never see outside.
4. Nectar goes only into an empty cell, so my walks lengthen as the comb fills.
5. The colony lives if, and only if, its cells hold enough when autumn comes.
6. Whom I keep waiting matters: choosing well usually wins, and unloading just anyone usually loses.
7. While neither of us moves, a waiting forager keeps her number, and that key unloads nobody else.
8. After I take a load, I recall a taste from her field that's at least as fresh as that load, and taking it tells me no other load's sweetness.
9. An errand always ends, and leaves the hive and my memory exactly as its steps, waits and storing would by hand. It never tastes or unloads for me.
10. An errand goes only by what I sense and remember. So long as those are the same, nothing farther off, and no untasted load's sweetness, changes a step or where it stops.
11. `f` never goes on after a step or wait that leaves more foragers waiting beside me than when I pressed it.
12. `k` never waits past the turn at which a forager that it watches changes her mind.

## Other rules
These are the ones that neither SPEC.md nor README.md gives.

### The colony
- A load is up to 6 drops, of sweetness 1 to 9. A bee or a cell holds one load.
- A forager dances if she waited at most 7 turns plus her sweetness. She gives up if she waited more than 10 plus twice her sweetness.
- Every 15 turns a resting forager scouts, taking the five fields in turn. If nobody is resting, that field is still next.
- Three rich fields bloom one after another, beside a thin near one and a middling far one. The seed decides which flower is which. A fading field makes its foragers late two days before their loads grow thin.
- There are three other receivers.
- The colony eats a drop every 8 turns, from the cell closest to the brood. An empty comb does it no harm before autumn.
- When I walk into a bee, we trade places. Other bees push past each other too.
- A taste takes no nectar, and doesn't stop another bee from unloading the forager or pushing her away in that turn. It doesn't replace my taste of a load from her field that landed later. If two landed in the same turn, I may recall either.

### Errands
- `c` is refused if I have no load, or else if I know of no cell to make for.
- `k` knows a forager by her look, as `f` does, whichever side she's on. She's gone once fewer of that look are beside me than when I pressed it. It takes an untasted load to be of any sweetness, so it watches that forager unless she has waited over 28 turns, and stops when her wait reaches 9 to 17, or an odd number up to 29, even if that's at every turn.
- `k` tells of one forager. One who is gone or has surely changed her mind comes ahead of one who "may have changed her mind", and otherwise it's the one whose number was lowest when I pressed it. One who is gone is told of as gone, whatever she would do.
- An errand's end shows at once. Autumn stops it where it is, and a load that isn't stored isn't honey.
- The errands' keys do nothing on the help, the report or the question about quitting.

### The screen
- I remember cells, and not bees. A cell that I've left stays on the screen, dimly. The whole comb is shown once the game is over, and the fields never are.
- The table lists only the sides that have a waiting forager, by number, and marks a late trip. Any other side's number does nothing, and costs no turn.
- The help has two pages, and each fits 80 by 24. It opens on the first, which says that the count is from memory and that the colony eats, advises storing a little extra, and names `c`, `f` and `k`. The second explains them.
- The hints for finding a cell and for going back to the floor name `c` and `f`. The line of keys names those and `k`, and has no room for Space.
- Quitting a summer in progress asks first, unless the terminal is too small to play in. Ctrl-C never asks. Nothing is saved.
