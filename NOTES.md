# Notes

## Open questions
None.

## Rules that must always hold
1. Every drop brought home is in a bee, in a cell or recorded as eaten.
2. A forager decides from her own wait and the sweetness of her load, and nothing else. Unloaded quickly, she dances. Left waiting, she gives up. A longer wait or a thinner load never makes her keener.
3. A dancer recruits others to her own flowers.
4. I sense only the cells and bees next to me, and never see outside.
5. Nectar goes only into an empty cell, so my walks lengthen as the comb fills.
6. The colony lives if, and only if, its cells hold enough when autumn comes.
7. Whom I keep waiting matters: choosing well usually wins, and unloading just anyone usually loses.
8. While neither of us moves, a waiting forager keeps her number, and that key unloads nobody else.
9. After I take a load, I recall a taste from her field that's at least as fresh as that load, and taking it tells me no other load's sweetness.

## Other rules
- Time passes only when the player acts.
- She remembers cells, and not bees. Cells stay on the screen, dimly, as she last felt them, and may be out of date.
- The whole comb is shown once the game is over, and the fields never are.
- The help fits 80 by 24. It says that the count is from memory and that the colony eats, and advises storing a little extra.
- A load is up to 6 drops, of sweetness 1 to 9. Its honey is their product. A bee or a cell holds one load.
- A forager dances if she waited at most 7 turns plus her sweetness. She gives up if she waited more than 10 plus twice her sweetness.
- A dance recruits up to three foragers, and only from those who are resting.
- Every 15 turns a resting forager scouts, taking the five fields in turn. If nobody is resting, that field is still next.
- Three rich fields bloom one after another, beside a thin near one and a middling far one. The seed decides which flower is which.
- Lateness is an early warning: a fading field makes its foragers late two days before their loads grow thin. Taste alone is enough to win.
- The table lists only the sides that have a waiting forager, by number. Any other side's number does nothing, and costs no turn.
- A neighbor's flower, drops, trip and wait are sensed at once. Her sweetness takes a taste, which costs a turn and no nectar.
- Taking a load counts as tasting it. A refused unloading teaches nothing.
- A taste is dated from the forager's landing, and doesn't replace that of a load from her field that landed later. If two landed in the same turn, either may be recalled.
- A forager who's being tasted isn't kept for the player. Another bee may unload her or push her away in that turn, and the taste is still remembered.
- A trip is marked late if it took at least 6 turns more than the quickest that the player has met from that field.
- Three other receivers unload foragers who have waited 24 turns, the longest first. That's too late for a dance, so every dance is the player's doing.
- The colony eats a drop every 8 turns, from the cell closest to the brood. An empty comb does it no harm before autumn.
- Walking into a bee trades places with her, and takes two turns. Nobody pushes the player. Other bees push past each other, and each still acts once a turn.
- Quitting a summer in progress asks first, unless the terminal is too small to play in. Ctrl-C never asks. Nothing is saved.
