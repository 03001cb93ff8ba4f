# The Receiving Bee

This is a game for the terminal. You're a bee in a dark hive, who unloads returning foragers and carries their nectar to empty cells. A forager unloaded quickly dances, and recruits others to her flowers. One left waiting gives up on them. So you steer the whole colony's harvest by whom you keep waiting. The comb must hold 2400 honey when autumn comes, after 720 turns.

## Build it, and store a first load
You need Stet, and a terminal of at least 80 by 24. In this folder, run:

    stet build
    tmp/main 1

The number is a seed, and the same seed always gives the same summer. Leave it out for a summer chosen by chance.

The game opens on its help. Press Enter to play, and then `f` to find a forager. Part of the screen now shows this:

       ╱ ╲ ╱ ╲
      │...│...│ ·   ·
     ╱ ╲ ╱ ╲ ╱ ╲
    »>3<│>@<│>r<│ ·
     ╲ ╱ ╲ ╱ ╲ ╱
      │...│>z<│ ·   ·
       ╲ ╱ ╲ ╱

    You meet a forager after 1 turn.
    Beside you  trip    waited  load   she would
    3 Bramble   29      0       5 × ?

You are `>@<`, and the forager is `>3<`. She has brought 5 drops from the bramble, and you don't yet know how sweet they are.

1. Press `3` to unload her. The game says "She dances, and calls resting foragers to the bramble!", and the top line shows "Carrying 5 × 9".
2. Press `c` to carry the load to an empty cell. The game says "You store 45 honey after 5 turns.", and the top line shows "Honey counted 45/2400".

Press `q` and then `y` to quit.

## How to play
Time passes only when you act. A load makes its drops times its sweetness in honey, so unload sweet loads quickly, and keep thin ones waiting. You never see outside, but a taste tells you how rich a field is, and late foragers tell you that it's fading.

"Honey counted" adds up the cells as you remember them. The colony eats, and the count misses the meals that you haven't felt, so it can reach 2400 and the colony still die. Store a little extra.

| Key | What it does |
|-|-|
| `w` `e` `a` `d` `z` `x`, or the arrows | Walk. The letters lie around `s` as a cell's neighbors do. |
| `s` | Wait a turn. |
| `t` | Taste the loads of the foragers beside you. |
| `1` to `6` | Unload the forager on that side of you: 1 up-left, 2 up-right, 3 left, 4 right, 5 down-left, 6 down-right. That tastes her load too. |
| Space | Store your load in the empty cell that you stand on. |
| `c` | Carry your load to an empty cell, and store it. |
| `f` | Find a forager. |
| `k` | Keep the foragers beside you waiting, until one changes her mind. |
| `?`, `q` | Show the help, or quit. In the help, `m` turns the page. |

### Errands
`c`, `f` and `k` are errands, which play several turns for one key. They cost every turn that they would by hand, and the cells that you stood on have blue walls until time next passes.
- `c` makes for the nearest cell, off the dance floor and the brood, that you don't remember as holding nectar, and judges afresh after each step. It doesn't stop for foragers. If you know of no such cell, you stop and keep your load.
- `f` walks to the cell where you started the summer, and waits there. It stops as soon as a new forager waits beside you, or after ten waits. Those who were beside you when you pressed it aren't new, even if they're pushed away and come back, so you can turn one down and press `f` again. It's refused if you have a load.
  - Foragers look alike if they have the same flower, trip, drops and wait, and are both untasted or were tasted as equally sweet. `f` counts them, and stops when more of some look are beside you than when you pressed it. So it doesn't stop for one who arrives in place of a look-alike who has left, since you can't tell them apart.
- `k` waits where you stand, with or without a load. It watches the foragers who are beside you when you press it, except those who would already give up, and stops as soon as one is gone or would do something else if unloaded. So you can take a load without starting a dance. Those who come later don't stop it, and it's refused with nobody to watch. Taste first: `k` knows no more than you do, so it stops whenever an untasted forager may have changed her mind.

## What's proved
`stet prove` proves these rules, within the limits that the next section gives.

**Nectar**
- Every drop brought home is in a bee, in a cell or recorded as eaten.
- Nectar is stored only in an empty cell, and never on the dance floor or among the brood. It then stays as it is until it's eaten.
- There's a verdict only in autumn, and the colony lives exactly when its cells then hold enough.

**Foragers**
- A forager lands when she's due, with the load that she gathered, and waits until she's unloaded. Nothing changes her landing time, her trip or her load meanwhile. Bees have no names, so the proof knows her by those three together.
- When she's unloaded, her wait and her load's sweetness decide whether she dances, goes back to her flowers, or gives up and rests. She always dances if she waited 8 turns or fewer, and always gives up if she waited more than 28. A longer wait or a thinner load never makes her keener.
- A dance lasts nine turns. On every third turn it recruits a bee, if any is resting, and sends her to the dancer's flowers. It changes no other bee's job. A bee who takes off flies to the flowers that she was sent to.
- Another receiver unloads only a forager who has waited at least 24 turns, and whom nobody has outwaited. That never starts a dance.

**You**
- What you sense is the same whatever lies more than a step away. So is what you're told of an action, or why it's refused.
- Your memory starts from what you first sense, and an action adds only what you taste, and what you sense once it's over. It learns nothing of a cell more than a step away, or of a field unless one of its foragers waits beside you.
- You remember a taste, even if the forager is gone by the end of the turn, unless you recall one from her field that's at least as fresh. A taste is as old as her landing.
- Taking a load counts as tasting it, and tells you the sweetness of no other untasted load.
- Your memory takes a trip to be late exactly when it took at least 6 turns more than the quickest that you've met from that field.
- You sense a waiting forager's true flower, drops, trip and wait, and her sweetness only once she's been tasted.
- Nobody pushes you, takes your load or hands you one unasked. You carry a load from when you take it until you store it.
- An action that's possible is accepted, and takes one turn, or two for a squeeze unless autumn comes first. A refused one changes nothing in the hive or in your memory.

**Errands**
- An errand always ends, and counts all its turns. A refused one changes nothing in the hive or in your memory.
- It plays its actions one at a time, as your keys do. `c` only walks and stores, `f` only walks and waits, and `k` only waits. So none tastes or unloads for you.
- `f` never goes on, or says that nobody new came, after a step or wait that leaves more foragers waiting beside you than when you pressed it.
- `k` never waits past the turn at which a forager who was beside you when you pressed it changes her mind. If she's untasted, that holds whatever her sweetness.
- Each action is chosen from what you then sense and remember, and nothing else.
- Each step takes you closer to a goal, which is a cell that the errand is then making for. You step to the side that's fewest steps from any goal. Ties go to a side with no bee, and then to the lowest number.

## Where the proofs stop
- They say nothing about a crash. That the game never crashes is only tested.
- They end at your senses and memory, and don't cover the screen or the keys.
- They take the comb's geometry as given: what a step is, and where the floor and the brood lie.
- They say what happens when another bee dances, takes off or unloads a forager. That she gets on with her job, once in each turn, and finds her way, is only tested. So it's only tested that a dance keeps going, and that another receiver ever comes.

## What's only tested
`stet test --scripts` runs the tests, which try the rules below on chosen and random cases. No proof covers them.

**The screen and the keys**
- The screen gives away nothing beyond your touch. At each move of one whole summer, it's the same when the fields and the rest of the hive are swapped for another summer's.
- It draws each cell as you last touched it, and only the bees beside you.
- The comb, the table and the keys all number a forager by her side, whoever else is around you.
- The other keys do what this page says, and an errand shows the right message and leaves the right trail.

**Errands**
- An errand makes for the right cells, is refused when it should be, and stops where it should. The hive never refuses one of its actions. To test that, errands are compared with a player who follows their rules by hand, from her senses and memory alone, and both have to leave the same hive and the same memory. They're compared at each move of one whole summer, in random crowds, among random look-alikes, and on random combs that she misremembers.
- `f` tells foragers apart by their looks. It stops for a newcomer who only takes the place of one with another look, and it stops no sooner than its rules say.
- An untasted load's sweetness doesn't change where `f` stops. That's tested with no other receiver about, since a forager whom one unloads decides by her own load, which can change who comes beside you.
- `k` stops when a forager is gone, stops no sooner than its rules say, and tells of the right forager. An untasted forager's sweetness changes neither where it stops nor what it says.

**The hive and your memory**
- The comb has the right shape, the fields bloom and fade, and scouts set out and meals are eaten on time.
- You remember a cell as you last felt it, and recall a field's latest trip as that of the last to land, of the foragers that you've met.
- Your walks lengthen as the comb fills.
- Your choices matter. Bots that choose by taste win at least 16 of 20 summers, and bots that unload just anyone win at most 5. Heeding lateness helps little, since a bot that ignores it does nearly as well.

It's checked at run time that a load is handed only to a neighbor who has none, that no bee flies out with a load, and that none lands on another.
