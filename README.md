# The Receiving Bee

A game for a terminal of at least 80 by 24. In a dark hive, you unload returning foragers and carry their nectar to empty cells. A forager unloaded quickly dances, and recruits others to her flowers. One left waiting gives up on them. You never see outside, but a taste tells you how rich a field is, and late foragers that it's fading. The comb must hold 2400 honey when autumn comes, after 720 turns.

    stet build
    tmp/main        # a summer chosen by chance
    tmp/main 1      # the summer whose seed is 1

| Key | What it does |
|-|-|
| `w` `e` `a` `d` `z` `x`, or the arrows | Walk. The letters lie around `s` as a cell's neighbors do. |
| `s` | Wait a turn. |
| `t` | Taste the loads of the foragers beside you. |
| `1` to `6` | Unload the forager who has that number. |
| Space | Store your load in the empty cell that you stand on. |
| `?`, `q` | Show the help, or quit. |

For a first load in summer 1, press Enter, then `ssssst2dddd`, and then Space.

## What's proved
- Every drop brought home is in a bee, in a cell or recorded as eaten.
- Nectar is stored only in an empty cell, and never on the dance floor or among the brood.
- When a forager is unloaded, her own wait and her load's sweetness decide whether she starts to dance, sets off for her flowers, or rests. Within 8 turns she always dances, and after 28 she always gives up. A longer wait or a thinner load never makes her keener.
- If a dance gives another bee a new job, she was resting, and is sent to the dancer's flowers.
- What you sense is the same whatever lies more than a step away.
- There's a verdict only in autumn, and the colony lives exactly when its cells then hold enough.
- A refused action changes nothing in the hive.

These are about calls that return. That the game never panics is only tested.

## What's only tested
- That a dance does find recruits, and that they fly out and come back.
- The comb's geometry, the fields, the other bees, your memory, the keys, and all that's drawn.
- That walks lengthen as the comb fills, and that your choices matter. Bots that choose by taste win at least 16 of 20 summers, and bots that unload just anyone win at most 5. It isn't shown that heeding lateness helps: a bot that ignores it does about as well.

It's checked at run time that a load is handed only to a neighbor who has none, that no bee flies out with a load, and that none lands on another.
