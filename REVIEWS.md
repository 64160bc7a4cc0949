# Reviews

## 2027-01-06, at 2ac3d1a
No bug found.

### What I tried
- **Replays, against a model written apart from the program.** 400 weeks with 3,731 tries, at sides from 3 to 32 and rates from 1% to 50%, with stray moves, undo and `t` mixed in. Every heading, drawn tunnel, verdict, lesson and total matched, with and without `--shortest`. In 2,574 gardens, the shortest repair's length matched another library's matching. The 14 given cases match too.
- **Practice.** 18.6 million gardens with union-find at every side from 3 to 64, and 2.2 million with the shortest repair at every side from 3 to 32, each at 15 rates from 0% to 100%. Nothing panicked, and every row adds up. Also sides from 65 to 1024, a side or rate given twice, and one core against four.
- **The screen, on a real terminal.** A week with every day tried twice, `t` during the film and after Sunday, `t` after turning the doughnut, and 30 tries typed in one burst. Gardens from 3×3 to 32×32, resizing down to 1 by 1 and back, pasted text, Ctrl-C, and signals during the film.
- **The command line.** The edges of the ranges, letters that aren't moves, no terminal, a full disk, and the longest replay, which took 0.9 s.

### For the owner to decide
README.md or NOTES.md allows each of these, but a player could be put out by it.
1. **A loss can be called bad luck while a safe shortest repair is on the screen.** `replay --seed 85 slnshnsjnsjnskkle` shows "Decoder: safe, 6 flips", and under it "Bad luck: a shortest repair, of 6 flips, loses too." The day counts as bad luck. Two repairs of 6 flips tie, and the lesson is about the one that's hidden until `s` or `--shortest`. In 1,000 weeks by a simple player, 22 of the 654 lessons of this kind were like that. Should such a day be avoidable, or the lesson mention the tie?
2. **A stray `t` can't be taken back.** In `replay --seed 8 sjnskllete`, the last Enter does nothing. The whole garden has to be dug again, for no points, before the week goes on. `t` is next to `r`, which watches the decoder, and at 32×32 and 50% a garden has about 500 hills. Should there be a way to give up a later try?
3. **Only the first try scores.** In `replay --seed 8 sjnsklletshhnsle`, try 2 is "Perfect" and Monday's row stays at 0. This is the open question in NOTES.md. I'd keep it, since the review has shown the tunnels by then.

## 2027-01-07, at a3e605d
No bug found. The last review checked the answers in replays, so this one looked at the live screen, the film and the fast decoder.

### What I tried
- **The screen, against a model written apart from the program.** 79 weeks on a pseudo-terminal, at sides from 3 to 32 and sizes from 80 by 24 to 200 by 60. After each of 86,000 keys, the hills, edges, seams and cursor matched, with scrolling, `c`, undo and `t`. So did your side of 687 reviews, with its colors and after turning, and 859 frames of growing clusters in 184 films. Each week's last line replayed it to the same score.
- **The fast decoder, against the game's.** 25 million gardens at every side from 3 to 64, with 9 to 17 rates at once and seeds from 0 to 2^64 - 1. The tables matched those of a scratch build that has only the game's decoder, and the fast one never needed its fallback. A smaller table was the same under valgrind, which has no AVX-512.
- **Practice, against the game.** In 4,072 cases, over both decoders, a practice garden was counted in the column of the verdict that the same garden gets in a game.
- **Terminals and long games.** Ctrl-Z and `fg`, closing the terminal, other codes for the arrows and Enter, Escape, function keys, bytes that aren't UTF-8, and odd values of TERM, LANG and NO_COLOR. After 110 tries at 32×32 and 50%, a key took under 2 ms, and the game 10 MB.
- **The command line.** Numbers such as `50,000`, `8%` and 2^63, and control characters as moves, are refused with exit code 2.

### For the owner to decide
README.md or NOTES.md allows both of these.
1. **The review of a large garden can open with the losing loop out of sight.** At 80 by 24, run `play --seed 295 --side 12 --moles 6`, and make the moves `sllnsknsjnsjnsjnslnshnsljnsknsknslllnslle`, where `s` is Space and `e` is Enter. The review says "east-west loop", but your picture has only filled tunnels, and nothing says that it's just 9×9 of the garden. Up, three times, shows the loop. By the model, that happens to 2 of a simple player's 107 losses at side 12, and 86 of 237 at side 32. The usual week always fits. Should the review open on the loop, or say that there's more to see?
2. **A game that's too long to replay still ends with a line to replay it.** After 131,100 presses of `l`, `q` prints the line with no warning, and running it gives "Argument list too long". It would take about 150 tries at 32×32 and 50%, so I'd leave it.
