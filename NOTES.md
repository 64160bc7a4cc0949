# Notes

## Rules that must always hold
1. A molehill stands exactly where an odd number of tunnels meet, before and after each of my moves.
2. I win exactly when no hill is left and the tunnels cross each seam an even number of times. The decoder and the shortest repair are judged by the same count.
3. The decoder clears every molehill, in every garden.
4. The shortest repair clears every hill, and no repair that clears them has fewer flips.
5. Nobody peeks. The decoder and the shortest repair see only the hills, and so do I until I hand in the repair that's scored.
6. The same seed and the same moves give the same game.
7. Decoding takes nearly linear time, so fifty thousand small gardens are scored in seconds.
8. A lesson is true of the repairs that I can see. Every day that I lose is counted once, as either avoidable or bad luck.
9. Every try starts from the very garden that the day was dealt, with nothing left of an earlier try.
10. Each day is scored once, by its first try. A later try, whether I hand it in or give it up, never changes either side's points, the lost days, the tries that I already handed in or the gardens of later days.
11. When I lose, the review opens with some of my loop in view.

## Other rules
### Digging and trying again
- The spade comes out by itself when two hills meet.
- A repair's flips are the edges that it leaves changed, so going back over an edge costs nothing.
- A repair can't be changed once it's handed in. A hand-in takes under a second, even at 32×32 and 50%.
- A garden in a game always starts with at least four hills.
- A later try has to be handed in or given up before the week goes on, and can be given up with or without hills left. Each one that's handed in gets its film, verdict and lesson.
- On a later try, both the guide and the review say "Only try 1 scores." in place of the points.

### Lessons
A try that's handed in gets the first lesson that fits, in the review and in a replay. N is the shortest repair's flips.

| Your repair | The shortest | The lesson |
|-|-|-|
| safe, with N flips | either | Perfect: no repair is shorter than yours. |
| lost, with N flips | either | Bad luck: no repair is shorter than yours. |
| either | safe while the decoder's loses with N flips, or lost while the decoder's is safe with N | Toss-up: one repair of N flips is safe, and another loses. |
| safe | safe | Safe, but N flips would have done. |
| safe | lost | Lucky: a shortest repair, of N flips, loses. |
| lost | safe | Avoidable: a shortest repair, of N flips, is safe. |
| lost | lost | Bad luck: a shortest repair, of N flips, loses too. |

- The same hills always get the same shortest repair. No tie is looked for but one with the decoder's, so a repair of N flips that isn't shown may fare differently.
- Once a day is lost, the score table counts the lost days by their lessons. A lost toss-up is bad luck.

### The screens
- The lesson and the shortest repair stay hidden until the film is over or skipped, and `s` and `t` do nothing until then.
- A review opens on the decoder's repair, also when it comes back after `r` or `g`. It's turned as the film left it, or after `g` as it was before `t`. Only if that would hide all of your loop, or of the decoder's if only it lost, does it turn to put a spot of that loop in the middle.
- A garden that's too large for the terminal scrolls with the cursor, or with the arrows once it's handed in. The film starts on its middle, which is the spot where `c` was last pressed in that try, if it was. Each try starts with the doughnut unturned.
- Both pictures of a review show the same part of the garden. If that isn't all of it, the review says how many columns and rows it is, as in "9×9 of 12×12".
- At 80 by 24, the review of a 9×9 garden fits whole. No review has a line cut short at that size.
- A loss is drawn in red as whole groups of tunnels that touch, so a harmless ring is red too if it touches the loop.

### Replays
- A replay shows every try that was handed in. One that was given up isn't shown, and the next takes its number.
- A replay ignores a move that does nothing at that point, as the game does, and refuses a letter that isn't a move.
- A replay's moves are one argument, so it can have at most 131,071, which is Linux's limit. A longer game ends with a line that has just the first 131,071, and a warning above it. Its score is still the whole game's.

### Practice and the command line
- A game's side is 3 to 32 and its rate 1% to 50%. In practice they're 3 to 1024, or 3 to 32 with `--decoder shortest`, and 0% to 100%. Rates are whole percents.
- Practice takes gardens as they come, and one with no hills can still be lost to a loop that the moles dug.
- Practice uses seed 1 and 8% moles unless it's given others, and its table is the same on any number of cores. Win rates round down, and the time goes to standard error.
- Practice prints each row as soon as it and those above it are ready. With the union-find decoder, a side up to 64 is scored at up to eight rates at once, so later rows may come together.
- The exit code is 2 for a bad command line, 1 if there's no terminal to play on, 101 if the output couldn't be written, and 130 after Ctrl-C, which still prints the score. Practice reports lost output only once its table is done, but a closed pipe stops it at the next row.
