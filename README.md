# Moles on a Doughnut

This is a terminal game that gives you a feel for quantum error correction. The garden is a toric code, which is a grid that wraps both ways. Moles dig hidden tunnels (the errors), and a hill `▲` stands wherever an odd number of them meet (the syndrome). You push the hills into each other until none is left, and you lose if your paths and the tunnels together make a loop around the world (a logical error). A union-find decoder then tries the same hills, and you compete with it for points.

Build it, and play on a UTF-8 terminal of 80 by 24 or more. The program calls itself `moles`, and `--help` lists its options.

    stet build
    tmp/main

## A first garden
`tmp/main play --seed 2` deals this garden, which `replay` prints as text. It has four hills, and the brackets are your cursor. The border marks the two seams, where the garden wraps.

    $ tmp/main replay --seed 2
    Monday, 5×5, 6% moles
    ┼───────────────────┼
    │ ·   ·   ·   ·   · │
    │                   │
    │ ·   ·   ·   ·   · │
    │                   │
    │[▲]  ▲   ·   ·   · │
    │                   │
    │ ·   ·   ·   ▲   ▲ │
    │                   │
    │ ·   ·   ·   ·   · │
    ┼───────────────────┼

              You                               Decoder
    Total       0                                 0

Press Space to put the spade in, and Right to push the hill into its neighbor. Press Tab to jump to the next hill, and then Space and Right again. No hill is left, so press Enter to hand the garden in. You watch a film of the decoder at work, and then a review shows the tunnels and the verdicts. A replay writes those six moves as `slnsle`.

    $ tmp/main replay --seed 2 slnsle
    Monday, 5×5, 6% moles
    You: safe, 2 flips                      Decoder: safe, 2 flips
    ┼───────────────────┼                   ┼───────────────────┼
    │ ·   ·   ·   ·   · │                   │ ·   ·   ·   ·   · │
    │                   │                   │                   │
    │ ·   ·   ·   ·   · │                   │ ·   ·   ·   ·   · │
    │                   │                   │                   │
    │ ▲╌╌╌▲   ·   ·   · │                   │ ▲╌╌╌▲   ·   ·   · │
    │                   │                   │                   │
    │ ·   ·   ·   ▲╌╌╌▲ │                   │ ·   ·   ·   ▲╌╌╌▲ │
    │                   │                   │                   │
    │ ·   ·   ·   ·   · │                   │ ·   ·   ·   ·   · │
    ┼───────────────────┼                   ┼───────────────────┼
    Perfect: no repair is shorter than yours.

              You                               Decoder
    Monday      3  safe, 2 flips                  3  safe, 2 flips
    Total       3                                 3

The dashed lines are tunnels that were filled, and no loop is left, so both repairs are safe. To see a loss, run `tmp/main replay --seed 8 sjnsklle`, which draws the loop in solid blocks.

## Playing
A game is a week of seven gardens, from 5×5 with 6% of the edges dug to 9×9 with 12%. `play --side 8 --moles 10` sets those for every day. A safe garden is worth 3 points, and 1 more if your repair flips fewer edges than the decoder's. The decoder scores in the same way. You can try a garden again as often as you like, but only the first try scores.

| Key | What it does | In a replay |
|-|-|-|
| Arrows, or `h` `j` `k` `l` | Walk. With the spade in, each step digs an edge or fills it. After a hand-in, turn the doughnut | `h` `j` `k` `l` |
| Space | Put the spade in at a hill, or take it out | `s` |
| Tab or `n` | Jump to the next hill | `n` |
| Backspace or `u` | Undo a step of digging | `u` |
| Enter | Hand in a garden that has no hills, skip the film, or go on to the next day | `e` |
| `t` | In the review, try the day's garden again | `t` |
| `g` | Give up a second or later try, and go back to the review | `g` |
| `c` | Turn the doughnut so that the cursor is in the middle | |
| `r` | In the review, watch the decoder again | |
| `s` | In the review, swap the decoder's repair for the shortest, or back | Use `--shortest` |
| `q` | Quit, and print the score and the line that replays the game | |

The shortest repair clears the hills in the fewest flips that any repair can. It earns no points, but each review ends with a lesson that compares it with yours, such as "Avoidable: a shortest repair, of 3 flips, is safe." NOTES.md lists the lessons, along with the game's finer rules.

## Practice
`tmp/main practice` scores the decoder on 50,000 gardens of 9×9, in well under a second. Repeat `--side` and `--moles` to compare. Below about 10% a larger garden is safer, and above that it's worse. This is the decoder's threshold.

    $ tmp/main practice --side 5 --side 17 --moles 7 --moles 13
     side  moles    gardens       safe   loop E-W   loop N-S  both ways  win rate
        5     7%     50,000     44,386      2,477      2,375        762    88.77%
       17     7%     50,000     48,774        526        576        124    97.54%
        5    13%     50,000     28,829      8,252      8,063      4,856    57.65%
       17    13%     50,000     20,126     10,822     10,749      8,303    40.25%

Add `--decoder shortest` to score the shortest repair on the very same gardens. It's much slower, and near the threshold it wins a few more in a hundred.

## What's proved
These proofs are about the answers that the program gives. They rule out a crash or a hang only where they say so.

- In a game and in practice, a hill stands exactly where an odd number of dug edges meet. A verdict is "safe" exactly when no hill is left and each seam is crossed an even number of times.
- The game's decoder always ends, never crashes and clears every hill. Practice uses a faster one at sides up to 64. Each of that one's repairs is checked as the program runs, and the game's decoder would redo any that left a hill.
- That the shortest repair clears the hills, and that none is shorter, is checked on every call. The check is proved, and the program would crash sooner than use a repair that failed it.
- A step of digging flips just the edge that you walk along, and undo takes it back.
- Until you hand in, a move does just what it would with any other tunnels that make the same hills. In a game, the other two repairs depend only on the hills, and all three are judged against the same tunnels.
- Each day is scored once, by its first try, with the points above. Every try starts from the garden that was dealt, and neither trying again nor giving up changes the score or a later garden.
- Each garden gets the lesson that NOTES.md gives it, and every lost day is counted once.
- The part of the garden that's chosen when a review opens has some of the loop that you lost to.
- Practice counts each garden once, under the verdict that it was given.

## What's only tested
- The decoder takes nearly linear time, and its threshold is between 7% and 13%.
- Practice's fast code digs the same tunnels and makes the same repairs as the game's, and doesn't crash. Each count is for the right gardens, and is printed in the right place.
- The search for the shortest repair ends, and passes its check.
- The screens don't give the tunnels away before the review.
- After the film or `g`, the review draws that chosen part of the garden, with the loop in red.
- A replay gives the same game again.
- The keys, the spade, the jump to a hill, the pictures, the words and the command line work as described.

`stet prove` checks the proofs, and `stet test --scripts` runs the tests. One more test is too slow for that, so after `stet build`, run `PROGRAM=tmp/main slow/long_game.py`.

## The code
src/main.stet reads the command line, and the rest is in these folders.

| In src/ | What it has |
|-|-|
| garden | The grid, the tunnels, the hills and the verdict |
| game | The rules of play, which know nothing of the screen |
| plain_decoder | The union-find decoder that the game uses |
| fast_decoder | The same decoder for many small gardens at once |
| shortest | The search for the shortest repair, and the check on it |
| practice | Digging and scoring many gardens on all cores |
| display | Pictures, the film, the words for a result, and replays as text |
| screens | The live screens, their state and their keys |
| transcripts | Tests of all that a replay prints |
