# Moles on a Doughnut

A terminal game about quantum error correction. The garden is a toric code: a grid that wraps both ways. Moles dig hidden tunnels (the errors), and a hill `▲` stands wherever an odd number of them meet (the syndrome). Push the hills into each other until none is left. You lose if your paths and the tunnels together make a loop around the world (a logical error). Then watch a union-find decoder try the same hills, and see what the shortest repair would have done.

    stet build                               # writes tmp/main, which calls itself moles
    tmp/main                                 # play, on a UTF-8 terminal of 80 by 24 or more
    tmp/main play --seed 7 --side 8 --moles 10
    tmp/main replay --seed 1 sknshnsle       # print a game again
    tmp/main practice                        # score the decoder on 50,000 gardens
    tmp/main practice --decoder shortest     # score the shortest repair on the same ones

## Playing
| Key | What it does | In a replay |
|-|-|-|
| Arrows, or `h` `j` `k` `l` | Walk. With the spade in, each step digs an edge or fills it. Once a garden is handed in, turn the doughnut | `h` `j` `k` `l` |
| Space | Put the spade in at a hill, or take it out | `s` |
| Tab or `n` | Jump to the next hill | `n` |
| Backspace or `u` | Undo a step of digging | `u` |
| Enter | Hand in a garden that has no hills, or go on to the next | `e` |
| `t` | In the review, try the day's garden again | `t` |
| `g` | Give up a second or later try, and go back to the review | `g` |
| `c` | Turn the doughnut so that the cursor is in the middle | |
| `r` | Watch the decoder again | |
| `s` | In the review, swap the decoder's repair for the shortest, or back | Use `--shortest` |
| `q` | Quit, and print the score and the line that replays the game | |

A game is a week of seven gardens, from 5×5 with 6% of the edges dug to 9×9 with 12%. A safe garden is worth 3 points, and 1 more if the repair flips fewer edges than the other side's.

When a garden doesn't fit on the screen, the review says how many columns and rows it shows, as in "9×9 of 12×12". It always opens with some of your red loop in view, or some of the decoder's if only the decoder lost. Both pictures show the same part, and the arrows turn them from there.

You can try a garden again as often as you like, with the same tunnels and hills. Each try gets its film, verdict and lesson, and a replay shows them all. Only the day's first try scores, since you've seen the tunnels by the second. `g` gives up a later try, with or without hills left. You're back in the review of the last one that you handed in, a replay doesn't show the dropped try, and the next one takes its number.

A replay's moves are one argument on the command line, so it can have at most 131,071 of them, which is Linux's limit. A longer game ends with a line that has just the first 131,071, and a warning above it. Its score is still the whole game's.

## The shortest repair
The shortest repair clears the hills that a garden began with in the fewest flips that any repair can. It sees only the hills, and the same hills always get the same one. It's judged against the same tunnels as the other two, and earns no points. Finding it takes about a millisecond at 32×32 and 50%.

Each garden that's handed in gets the first lesson that fits, in the review and in a replay. N is the shortest repair's flips.

| Your repair | The shortest | The lesson |
|-|-|-|
| safe, with N flips | either | Perfect: no repair is shorter than yours. |
| lost, with N flips | either | Bad luck: no repair is shorter than yours. |
| either | safe while the decoder's loses with N flips, or lost while the decoder's is safe with N | Toss-up: one repair of N flips is safe, and another loses. |
| safe | safe | Safe, but N flips would have done. |
| safe | lost | Lucky: a shortest repair, of N flips, loses. |
| lost | safe | Avoidable: a shortest repair, of N flips, is safe. |
| lost | lost | Bad luck: a shortest repair, of N flips, loses too. |

Equally short repairs can get different verdicts. A toss-up is such a tie between the shortest and the decoder's. No other ties are looked for, so under any other lesson, a repair of N flips that isn't shown may fare differently. Once you've lost a day, the score table counts the lost days by the lessons of their first tries, as avoidable or bad luck. A lost toss-up is bad luck.

## Practice
Repeat `--side` and `--moles` to compare. Below about 10% a larger garden is safer, and above that it's worse. This is the decoder's threshold.

    $ tmp/main practice --side 5 --side 17 --moles 7 --moles 13
     side  moles    gardens       safe   loop E-W   loop N-S  both ways  win rate
        5     7%     50,000     44,386      2,477      2,375        762    88.77%
       17     7%     50,000     48,774        526        576        124    97.54%
        5    13%     50,000     28,829      8,252      8,063      4,856    57.65%
       17    13%     50,000     20,126     10,822     10,749      8,303    40.25%

On four cores with AVX-512, the default 50,000 gardens of 9×9 take about 0.01 s. A search for the threshold, with sides 5, 9, 17 and 33 at five rates from 4% to 12%, is a million gardens, and takes about 0.6 s and 2.5 MB. The largest garden, 1024×1024, takes about 0.1 s on one core.

Practice stores gardens with sides up to 64 as bits, and has a faster decoder and judge for them. That decoder grows, merges and peels as the game's does, and makes the same repairs. Larger gardens use the game's own, which take six or seven times as long for each spot.

`--decoder shortest` scores the shortest repair on the very same gardens, at sides up to 32. The default is `--decoder union-find`, which gives up a few wins in a hundred for its speed. These are for 50,000 gardens, on the same four cores.

| Side | Moles | Union-find wins | Shortest wins | Union-find takes | Shortest takes |
|-:|-:|-:|-:|-:|-:|
| 9 | 8% | 87.99% | 91.06% | 0.01 s | 0.3 s |
| 9 | 10% | 73.11% | 77.40% | 0.01 s | 0.4 s |
| 17 | 8% | 93.00% | 95.33% | 0.04 s | 1.2 s |
| 17 | 10% | 73.24% | 78.16% | 0.04 s | 1.7 s |
| 32 | 8% | 97.38% | 98.36% | 0.12 s | 4.7 s |
| 32 | 50% | 25.10% | 25.27% | 0.19 s | 14 s |

## What's proved
These proofs are about the answers that the program gives. Except in the game's decoder, they don't rule out a panic (a crash) or a hang.

**The hills and the verdict**
- At every point in a game, the board has a hill exactly where an odd number of dug edges meet. So do the gardens that practice gives its decoder, at every side.
- In a game and in practice, a verdict is "safe" exactly when no hill is left and a plain count of the crossings at each seam is even. Otherwise it says that hills are left, or names the directions whose count is odd. The same tunnels get the same hills and verdict in practice as in a game.
- In a game, the repair that's judged is the one on the board. It, the decoder's and the shortest are applied to the same tunnels and get that same verdict.
- The tunnels that are blamed for a loss are among those left in the ground, and by themselves they get the garden's verdict. A safe garden has none. That harmless rings are left out unless they touch a blamed loop, and that just the blamed tunnels are drawn in red, is only tested.

**The decoder**
- The game's decoder always ends, never panics and clears every hill, in every garden up to 1024×1024. Practice's union-find uses it for sides above 64. Its clusters grow from each spot at most twice. That its whole time is nearly linear is only tested.
- Practice never scores a garden that has a hill left, at any side. For union-find at sides up to 64, that's because each of the fast decoder's repairs is checked as the program runs, and the game's decoder would redo any that left a hill. Nothing is proved about how the fast decoder finds its repairs, or that it ends without a panic.

**The shortest repair**
- That it clears every hill, and that no repair that clears them has fewer flips, is checked on every call. The search gives its reasons along with its answer, and the check of those is proved: whatever passes has no shorter rival among all sets of edges. If the check failed, the program would panic and not show or score that repair. That the search always ends and passes is only tested.
- The one that's judged at a hand-in depends only on the garden's side and the hills that it began with.
- Each garden gets the lesson that the table above gives it. So you're told that no repair is shorter than yours exactly when that's true. When a lesson says that N flips are safe, or that they lose, none of the three repairs that you can see has N flips and does the opposite.
- Every lost day is counted once, and no safe day is. It's counted as avoidable exactly when the shortest repair is safe, has fewer flips than yours and isn't in a toss-up, and otherwise as bad luck. The words of the lessons and of that line are only tested.

**Playing**
- A step with the spade in flips the edge that was walked along and no other, and a step without it flips none. A flip changes the hills only at that edge's two ends.
- Undo puts the board back just as it was before the last step of digging, wherever the cursor has been since. Undoing every step leaves nothing flipped.
- Enter hands a garden in exactly when it has no hills. A day is scored once, when its first try is handed in, and its result never changes. That Enter then goes on to the next day, and that the week lasts until Sunday, is only tested.
- A safe garden scores 3 points, or 4 if its repair flips fewer edges than the opponent's, and any other scores none. Your total and the decoder's are the sums of those days.
- Until you hand in, no move gives the tunnels away: it would do just the same with any other tunnels that make the same hills. The decoder's repair in a game depends only on the hills.
- Whenever the review is opened, at any size of screen, the part that's chosen for its pictures has some of the tunnels that are blamed for your loss, or for the decoder's if only it lost. That the film's end and `g` both open it in that way, and that this part is then drawn and its size given, is only tested.
- A game records every move. The compiler keeps it from using a clock or any randomness but its seed.

**Trying again**
- Every try has the tunnels that its day was dealt, and starts with their hills, nothing flipped, nothing to undo, the spade out and the cursor on the first hill. That the doughnut is turned back is only tested.
- A day's tunnels depend only on the seed, the side, the rate and the day, so trying again never changes a later garden.
- `t` starts the day's next try once a garden is handed in, and does nothing while you dig or once the week is over. That the key does nothing during the film is only tested.
- `g` takes a later try back to the review, with the board and the try's number as they were before `t`, and does nothing anywhere else. It changes neither the score, the tries that were handed in nor a later garden. What the screen then shows is only tested.
- Each hand-in is recorded once, in order, with its day and its number. In a game without `t`, every one is scored. That such a game looks as it did before there was a `t` is only tested.

**Practice's table**
- Each of a row's gardens is counted once, under the verdict that it was given, so the four counts add up to the number of gardens. It's only tested that a garden gets the right tunnels, that its verdict is for those tunnels with the decoder's repair, and that the counts are printed in the right row and columns.

## What's only tested
- **How well the decoder plays.** Its clusters are compared with a plain version's, round by round. Tests check on sampled gardens that it wins when there are fewer tunnels than half the side, and find its threshold between 7% and 13%.
- **The fast digging and decoder.** Their tunnels and repairs are compared with those of the game's code, edge for edge, on generated gardens, and the repairs at every side and on every pattern of hills at 3×3 and 4×4. These tests don't let the game's decoder step in. A script compares the million-garden table with the one that the game's code gave.
- **The search for the shortest repair.** Its length is compared with every set of edges at 3×3, and with every way to pair up to a dozen hills at larger sides. It has to pass its check on every pattern of hills at 4×4, and on generated gardens up to 32×32. A script times the default practice and the largest hand-in, and compares a table on one core and on all.
- **Nearly linear time.** This is for union-find alone. Tests count both decoders' visits and their use of the queue, and the fast one's frontier steps, depth of search and peeling sweeps. Those are on sample gardens, from the emptiest to the fullest. Scripts time the built program at its real sizes, and compare its time for each spot at sides from 9 to 512.
- **That the screen keeps the secret.** It can't read today's tunnels, which are private to the game's module. A test plays two gardens with the same hills and different tunnels, and compares each screen with its colors, the printed replay and the decoder's film, up to the review.
- **A very long game.** Tests print the line that replays a game on both sides of the limit. `PROGRAM=tmp/main slow/long_game.py` plays past it on a terminal and runs that line. It's too slow for `stet test`, so run it by hand after `stet build`.
- **The rest:** that a replay gives the same game and prints every try, the spade and the jump to a hill, which move each key makes, the pictures, the words and numbers that are shown, and the command line.

## The code
| In src/ | What it has |
|-|-|
| torus, tunnels | The grid, the hills and the verdict |
| decoder | The union-find decoder, which the game uses |
| clusters, frontiers, size_queue, trees, neighbors | Its parts, each with its own claims |
| shortest, moats | The shortest repair, and the proved check on it |
| pairing, matching | The search for it, by Edmonds's method |
| practice, tally | Scoring either on all cores |
| field, digging | Many small gardens as bits, their judge, and digging them with vectors |
| field_decoder, forest, growth, waiting, marks | The faster union-find decoder for those gardens, and the check on its repairs |
| board, outcome, game | The rules of play, which know nothing of the screen |
| picture, scenes, film, report | Pictures of a garden, the decoder's animation, and the words for a result |
| view, replay, main | The screen and its keys, replays as text, and the command line |
| labels, proofs/ | Definitions and lemmas that only proofs use |
