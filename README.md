# Moles on a Doughnut

A terminal game about quantum error correction. The garden is a toric code: a grid that wraps both ways. Moles dig hidden tunnels (the errors), and a hill `▲` stands wherever an odd number of them meet (the syndrome). Push the hills into each other until none is left. You lose if your paths and the tunnels together make a loop around the world (a logical error). Then watch a union-find decoder try the same hills.

    stet build                               # writes tmp/main, which calls itself moles
    tmp/main                                 # play, on a UTF-8 terminal of 80 by 24 or more
    tmp/main play --seed 7 --side 8 --moles 10
    tmp/main replay --seed 1 sknshnsle       # print a game again
    tmp/main practice                        # score the decoder on 50,000 gardens

## Playing
| Key | What it does | In a replay |
|-|-|-|
| Arrows, or `h` `j` `k` `l` | Walk. With the spade in, each step digs an edge or fills it. Once a garden is handed in, turn the doughnut | `h` `j` `k` `l` |
| Space | Put the spade in at a hill, or take it out | `s` |
| Tab or `n` | Jump to the next hill | `n` |
| Backspace or `u` | Undo a step of digging | `u` |
| Enter | Hand in a garden that has no hills, or go on to the next | `e` |
| `c` | Turn the doughnut so that the cursor is in the middle | |
| `r` | Watch the decoder again | |
| `q` | Quit, and print the score and the line that replays the game | |

A game is a week of seven gardens, from 5×5 with 6% of the edges dug to 9×9 with 12%. A safe garden is worth 3 points, and 1 more if the repair flips fewer edges than the other side's.

A replay's moves are one argument on the command line, so it can have at most 131,071 of them, which is Linux's limit.

## Practice
Repeat `--side` and `--moles` to compare. Below about 10% a larger garden is safer, and above that it's worse. This is the decoder's threshold.

    $ tmp/main practice --side 5 --side 17 --moles 7 --moles 13
     side  moles    gardens       safe   loop E-W   loop N-S  both ways  win rate
        5     7%     50,000     44,386      2,477      2,375        762    88.77%
       17     7%     50,000     48,774        526        576        124    97.54%
        5    13%     50,000     28,829      8,252      8,063      4,856    57.65%
       17    13%     50,000     20,126     10,822     10,749      8,303    40.25%

On four cores with AVX-512, the default 50,000 gardens of 9×9 take about 0.01 s. A search for the threshold, with sides 5, 9, 17 and 33 at five rates from 4% to 12%, is a million gardens, and takes about 0.6 s and 2.5 MB. The largest garden, 1024×1024, takes about 0.1 s on one core.

Practice stores gardens with sides up to 64 as bits, and has a faster decoder and judge for them. That decoder grows, merges and peels as the game's does, and makes the same repairs. Larger gardens use the game's own, which take six or seven times as long for each spot.

## What's proved
**The hills and the verdict**
- At every point in a game, the board has a hill exactly where an odd number of dug edges meet. So do the gardens that practice gives its decoder, at every side.
- In a game and in practice, a verdict is "safe" exactly when no hill is left and a plain count of the crossings at each seam is even. Otherwise it says that hills are left, or names the directions whose count is odd. A garden that's stored as bits has the same hills and verdict as it would in a game.
- In a game, the repair that's judged is the one on the board. It and the decoder's are applied to the same tunnels and get that same verdict.
- The tunnels that are blamed for a loss are among those left in the ground, and by themselves they get the garden's verdict. A safe garden has none. That harmless rings are left out unless they touch a blamed loop, and that just the blamed tunnels are drawn in red, is only tested.

**The decoder**
- The game's decoder always ends, never panics and clears every hill, in every garden up to 1024×1024. Practice uses it for sides above 64. In all of its rounds together, it makes at most two visits to a frontier for each spot.
- Practice never scores a garden that has a hill left, at any side. For sides up to 64, that's because a proved test checks each repair as the program runs, and would hand a field that failed to the game's decoder. Nothing is proved about how the fast decoder finds its repairs, or that it ends without a panic.

**Playing**
- A step with the spade in flips the edge that was walked along and no other, and a step without it flips none. A flip changes the hills only at that edge's two ends.
- Undo puts the board back just as it was before the last step of digging, wherever the cursor has been since. Undoing every step leaves nothing flipped.
- Enter hands a garden in exactly when it has no hills. Each day is scored once, and its result never changes.
- A safe garden scores 3 points, or 4 if its repair flips fewer edges than the other side's, and any other scores none. Each side's total is the sum of its days.
- Until a repair is handed in, a move leaves two games that have the same hills and different tunnels the same in all but those tunnels. The decoder's repair in a game depends only on the hills.
- A game records every move. The compiler keeps it from using a clock or any randomness but its seed.

**Practice's table**
- Each row is made from a tally that has every garden number once, and whose four counts add up to the number of gardens. Each verdict that's counted comes from a judge. Which tunnels a number gets, that the judge is given those tunnels with the decoder's repair, which row a tally goes in, and the row's text are only tested.

Except for the game's decoder, these proofs are about calls that return, and don't rule out a panic.

## What's only tested
- **How well the decoder plays.** Its clusters are compared with a plain version's, round by round. Tests check on sampled gardens that it wins when there are fewer tunnels than half the side, and find its threshold between 7% and 13%.
- **The fast digging and decoder.** Their tunnels and repairs are compared with those of the game's code, edge for edge, on generated gardens, and the repairs at every side and on every pattern of hills at 3×3 and 4×4. These tests don't let the game's decoder step in. A script compares the million-garden table with the one that the game's code gave.
- **Nearly linear time.** Tests count both decoders' visits and their use of the queue, and the fast one's frontier steps, depth of search and peeling sweeps. Those are on sample gardens, from the emptiest to the fullest. Scripts time the built program at its real sizes, and compare its time for each spot at sides from 9 to 512.
- **That the screen keeps the secret.** It can't read today's tunnels, which are private to the game's module. A test plays two gardens with the same hills and different tunnels, and compares each screen with its colors, the printed replay and the decoder's film, up to the review.
- **The rest:** that a replay gives the same game, the spade and the jump to a hill, which move each key makes, the pictures, the words and numbers that are shown, and the command line.

## The code
| In src/ | What it has |
|-|-|
| torus, tunnels | The grid, the hills and the verdict |
| decoder | The union-find decoder, which the game uses |
| clusters, frontiers, size_queue, trees, neighbors | Its parts, each with its own claims |
| practice, tally | Scoring it on all cores |
| field, digging | Many small gardens as bits, their judge, and digging them with vectors |
| field_decoder, forest, growth, waiting, marks | The faster decoder for those gardens, and the check on its repairs |
| board, outcome, game | The rules of play, which know nothing of the screen |
| picture, scenes, film, report | Pictures of a garden, the decoder's animation, and the words for a result |
| view, replay, main | The screen and its keys, replays as text, and the command line |
| labels, proofs/ | Definitions and lemmas that only proofs use |
