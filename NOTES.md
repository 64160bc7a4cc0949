# Notes

## Rules that must always hold
1. A molehill stands exactly where an odd number of tunnels meet, before and after each of my moves.
2. I win exactly when no hill is left and the tunnels cross each seam an even number of times. The decoder and the shortest repair are judged by the same count.
3. The decoder clears every molehill, in every garden.
4. The shortest repair clears every hill, and no repair that clears them has fewer flips.
5. Nobody peeks. The decoder and the shortest repair see only the hills, and so do I until I hand in the repair that's scored.
6. The same seed and the same moves give the same game.
7. Decoding takes nearly linear time, so fifty thousand small gardens are scored in seconds.
8. A lesson is true of the repairs that I can see. Every day that I lose is counted once, as either avoidable or bad luck.
9. Every try starts from the very garden that the day was dealt, with nothing left of an earlier try.
10. Each day is scored once, by its first try. A later try, whether I hand it in or give it up, never changes either side's points, the lost days, the tries that I already handed in or the gardens of later days.
11. When I lose, the review opens with some of my loop in view.

## Other rules
- Paths start only at a hill, and the spade comes out by itself when two hills meet.
- A garden can't be handed in while it has hills, and its repair can't be changed afterward. That goes for every try. A later try has to be handed in or given up before the week goes on.
- On a later try, both the guide and the review say "Only try 1 scores." in place of the points.
- A repair's flips are the edges that it leaves changed, so going back over an edge costs nothing.
- A hand-in takes under a second, even at 32×32 and 50%.
- The lesson and the shortest repair stay hidden until the film is over or skipped, and `s` does nothing until then. A review opens on the decoder's repair, also when it comes back after `r` or `g`. It's turned as the film left it, or after `g` as it was before `t`. Only if that would hide all of the loop does it turn to put a spot of the loop in the middle.
- At 80 by 24, the review of a 9×9 garden fits whole. No review has a line cut short at that size.
- A loss is drawn in red as whole groups of tunnels that touch, so a harmless ring is red too if it touches the loop.
- A garden in a game always starts with at least four hills. Practice takes gardens as they come, and one with no hills can still be lost to a loop that the moles dug.
- A game's side is 3 to 32 and its rate 1% to 50%. In practice they're 3 to 1024, or 3 to 32 with `--decoder shortest`, and 0% to 100%. Rates are whole percents.
- A garden that's too large for the terminal scrolls with the cursor, or with the arrows once it's handed in. The film starts on its middle, which is the spot where `c` was last pressed in that try, if it was. Each try starts with the doughnut unturned.
- Practice uses seed 1 unless it's given another, and its table is the same on any number of cores. Win rates round down, and the time goes to standard error.
- Practice prints each row as soon as it and those above it are ready. With the union-find decoder, a side up to 64 is scored at up to eight rates at once, so later rows may come together.
- A replay ignores a move that does nothing at that point, as the game does, and refuses a letter that isn't a move.
- The exit code is 2 for a bad command line, 1 if there's no terminal to play on, 101 if the output couldn't be written, and 130 after Ctrl-C, which still prints the score. Practice reports lost output only once its table is done, but a closed pipe stops it at the next row.
