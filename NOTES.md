# Notes

## Open questions
None.

## Rules that must always hold
1. A molehill stands exactly where an odd number of tunnels meet, before and after each of my moves.
2. I win exactly when no hill is left and the tunnels cross each seam an even number of times. The decoder is judged in the same way.
3. The decoder clears every molehill, in every garden.
4. Nobody peeks. The decoder sees only the hills, and so do I until I hand in my repair.
5. The same seed and the same moves give the same game.
6. Decoding takes nearly linear time, so fifty thousand small gardens are scored in seconds.
