# Notes

## Open questions
- Does time run while the player thinks? It doesn't here: each action is a turn.
- May the player remember what she has sensed? She does here. Cells stay on the screen, dimly, as she last felt them, and may be out of date. Bees don't.
- Who unloads a forager that the player never does? Here a few other receivers do, but only once it's too late for her to dance. So every dance is the player's doing.

## Rules that must always hold
1. Every drop brought home is in a bee, in a cell or recorded as eaten.
2. A forager decides from her own wait and the sweetness of her load, and nothing else. Unloaded quickly, she dances. Left waiting, she gives up. A longer wait or a thinner load never makes her keener.
3. A dancer recruits others to her own flowers.
4. I sense only the cells and bees next to me, and never see outside.
5. Nectar goes only into an empty cell, so my walks lengthen as the comb fills.
6. The colony lives if, and only if, its cells hold enough when autumn comes.
7. Whom I keep waiting matters: choosing well usually wins, and unloading just anyone usually loses.
