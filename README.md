# Moles on a Doughnut

A terminal game about quantum error correction. The garden is a toric code: a grid that wraps both ways. Moles dig hidden tunnels (the errors), and a hill `▲` stands wherever an odd number of them meet (the syndrome). Push the hills into each other until none is left. You lose if your paths and the tunnels together make a loop around the world (a logical error). Then watch a union-find decoder try the same hills.

    stet build                               # writes tmp/main, which calls itself moles
    tmp/main                                 # play, on a UTF-8 terminal of 80 by 24 or more
    tmp/main play --seed 7 --side 8 --moles 10
    tmp/main replay --seed 1 sknshnsle       # print a game again
    tmp/main practice                        # score the decoder on 50,000 gardens

## Playing
| Key | What it does | In a replay |
|-|-|-|
| Arrows, or `h` `j` `k` `l` | Walk. With the spade in, each step digs an edge or fills it | `h` `j` `k` `l` |
| Space | Put the spade in at a hill, or take it out | `s` |
| Tab or `n` | Jump to the next hill | `n` |
| Backspace or `u` | Undo a step of digging | `u` |
| Enter | Hand in a garden that has no hills, or go on to the next | `e` |
| `c` | Turn the doughnut so that the cursor is in the middle | |
| `r` | Watch the decoder again | |
| `q` | Quit, and print the score and the line that replays the game | |

A game is a week of seven gardens, from 5×5 with 6% of the edges dug to 9×9 with 12%. A safe garden is worth 3 points, and 1 more if the repair flips fewer edges than the other side's.

## Practice
Repeat `--side` and `--moles` to compare. Below about 10% a larger garden is safer, and above that it's worse. This is the decoder's threshold.

    $ tmp/main practice --side 5 --side 17 --moles 7 --moles 13
     side  moles    gardens       safe   loop E-W   loop N-S  both ways  win rate
        5     7%     50,000     44,386      2,477      2,375        762    88.77%
       17     7%     50,000     48,774        526        576        124    97.54%
        5    13%     50,000     28,829      8,252      8,063      4,856    57.65%
       17    13%     50,000     20,126     10,822     10,749      8,303    40.25%

On four cores with AVX-512, the default 50,000 gardens of 9×9 take about 0.01 s. A search for the threshold, with sides 5, 9, 17 and 33 at five rates from 4% to 12%, is a million gardens, and takes about 0.6 s and 2.5 MB. The largest garden, 1024×1024, takes about 0.1 s on one core.

Practice stores gardens with sides up to 64 as bits, and has a faster decoder and judge for them. That decoder grows, merges and peels as the game's does, and makes the same repairs. Larger gardens use the game's own, which take six or seven times as long for each spot.

## What's proved
- At every point in a game, the board has a hill exactly where an odd number of dug edges meet. Drawing it is only tested.
- A step with the spade in flips the edge that was walked along and no other, and a step without it flips none. A flip changes the hills only at that edge's two ends.
- In a game, and in practice with a side above 64, a verdict is "safe" exactly when no hill is left and a plain count of the crossings at each seam is even. Otherwise it says that hills are left, or names the directions whose count is odd.
- In a game, the repair that's judged is the one on the board. It and the decoder's are applied to the same tunnels and get that same verdict, and only a safe garden scores.

## What's checked at run time, or only tested
- That the decoder clears every hill is checked on every garden, and the program would panic if it didn't. It's tested on every pattern of hills at 3×3 and 4×4, and on random gardens up to 1024×1024.
- Practice with a side up to 64 is only tested. Its tunnels, hills, repairs and verdicts are compared with those of the game's code, edge for edge, on generated gardens, and its repairs on every pattern of hills at 3×3 and 4×4. A script compares the million-garden table with the one that the game's code gave.
- The decoder's clusters are tested against a plain version, round by round. Tests also count its work, check on sampled gardens that it wins when there are fewer tunnels than half the side, and find its threshold between 7% and 13%.
- Replays, undo, the size of each score, the practice totals, the screens and the command line are only tested.
- The tunnels are kept secret by the modules' privacy: the decoder is given only hills, and the screen can't read the tunnels until a repair is handed in.

## The code
| In src/ | What it has |
|-|-|
| torus, tunnels | The grid, the hills and the verdict |
| decoder, practice | The union-find decoder, and scoring it on all cores |
| field, digging | Many small gardens as bits, their judge, and digging them with vectors |
| field_decoder, forest, growth, waiting, marks | The faster decoder for those gardens |
| board, outcome, game | The rules of play, which know nothing of the screen |
| picture, scenes, film, report | Pictures of a garden, the decoder's animation, and the words for a result |
| view, replay, main | The screen and its keys, replays as text, and the command line |
