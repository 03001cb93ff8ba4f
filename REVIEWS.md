# Reviews

## 2027-01-08, after the errand `k`
No bug found.

### For the owner to decide
The owner has since decided both: `k` stays as it is, and `f` counts twins. The keys come after Enter.
1. **`k` saves few keys if a forager is untasted.** The ticket has it stop when she changes her mind, but it stops whenever she might have. In summer 1, after `s`, the first `k` takes 9 turns, and each of the next eleven takes 1 and says "may have changed her mind". Tasting first doesn't always help, since a forager can land during the taste: `stk` stops that way too.
2. **`f` overlooks a forager who looks just like one beside you.** In summer 825, after `fff2cffffff3cff`, three foragers are beside you. `f` then says "Nobody new comes in 10 turns.", though a fourth came at the sixth wait and is in the table. She has the same flower, trip, drops and landing turn as the one on side 5, so by the errands' ticket she isn't new. The lost turns can cost a dance. It happened in 8 of about 22,000 presses of `f` on the starting cell. `k` counts such twins, and `f` could too.

### What was tried
- The built program on a terminal: the ticket's eight cases, README.md's openings, bad seeds, no terminal, and the summer after the largest seed. Also keys behind the help, the report and the question about quitting, odd keys, a paste, resizing down to 1 by 1, and Ctrl-C.
- 3,000 summers of random keys, with no panic. Each of their 83,000 runs of `k` was replayed with `s` against the true hive. It always left the same comb and memory, and never waited past a change of mind or a watched forager's going.
- The balance with errands, over 300 summers. Taking only sweet loads won 94%, unloading just anyone 8 to 16%, and only waiting none.
- Standing all summer on each cell, in three summers. It never jammed the other bees.
- The gap in "Honey counted", over 1,000 summers of `f123456c`. At autumn it was at most 55 too high, and it never showed 2400 for a colony that died.

## 2027-01-08, a second look
No bug found, and nothing new for the owner to decide. The two points above still stand.

### What was tried
- The gap that README.md names in the other bees' work, over 4,000 summers. Each of about 26,000 dances ran down a turn at a time. The other receivers never stalled: once a forager was first in line, one was unloaded within about 40 turns. They do fall behind in a busy hive, and the longest wait seen was 140 turns.
- Winning without a choice: 22 loops of keys that ignore sweetness, over 500 summers each. They took other sides first, stood on other cells, or kept everyone waiting, by `k` or for a fixed time. The best won 13%, against 91% for taking only sweet loads.
- Summers that can't be won. There's none among seeds 0 to 1999: a player who goes by taste won each on some try.
- Lateness against the true fields, over 5,000 summers. No forager was marked late before her field faded. Of those who set out a day or more after it faded, under 1% went unmarked, since the mark goes by the quickest trip that the player has met. No bee was lost, and the comb was never full at autumn (at most 93 of 99 cells).
- The built program in tmux, on screens from 80 by 24 to 250 by 70. In 60 runs of random keys, the screen was the same whether they came singly or in one burst, and after a repaint.
- Ctrl-Z with `fg` and `bg`, four signals during the question about quitting, a closed terminal, NO_COLOR, and other values of TERM. Also a screen of 1000 by 300, about 200 summers in one run (memory stayed under 3 MB), and replaying a chance summer from the seed on its report.
