# Reviews

## 2027-01-06, at 2ac3d1a
No bug found.

### What I tried
- **Replays, against a model written apart from the program.** 400 weeks with 3,731 tries, at sides from 3 to 32 and rates from 1% to 50%, with stray moves, undo and `t` mixed in. Every heading, drawn tunnel, verdict, lesson and total matched, with and without `--shortest`. In 2,574 gardens, the shortest repair's length matched another library's matching. The 14 given cases match too.
- **Practice.** 18.6 million gardens with union-find at every side from 3 to 64, and 2.2 million with the shortest repair at every side from 3 to 32, each at 15 rates from 0% to 100%. Nothing panicked, and every row adds up. Also sides from 65 to 1024, a side or rate given twice, and one core against four.
- **The screen, on a real terminal.** A week with every day tried twice, `t` during the film and after Sunday, `t` after turning the doughnut, and 30 tries typed in one burst. Gardens from 3×3 to 32×32, resizing down to 1 by 1 and back, pasted text, Ctrl-C, and signals during the film.
- **The command line.** The edges of the ranges, letters that aren't moves, no terminal, a full disk, and the longest replay, which took 0.9 s.

### For the owner to decide
README.md or NOTES.md allows each of these, but a player could be put out by it.
1. **A loss can be called bad luck while a safe shortest repair is on the screen.** `replay --seed 85 slnshnsjnsjnskkle` shows "Decoder: safe, 6 flips", and under it "Bad luck: a shortest repair, of 6 flips, loses too." The day counts as bad luck. Two repairs of 6 flips tie, and the lesson is about the one that's hidden until `s` or `--shortest`. In 1,000 weeks by a simple player, 22 of the 654 lessons of this kind were like that. Should such a day be avoidable, or the lesson mention the tie?
2. **A stray `t` can't be taken back.** In `replay --seed 8 sjnskllete`, the last Enter does nothing. The whole garden has to be dug again, for no points, before the week goes on. `t` is next to `r`, which watches the decoder, and at 32×32 and 50% a garden has about 500 hills. Should there be a way to give up a later try?
3. **Only the first try scores.** In `replay --seed 8 sjnsklletshhnsle`, try 2 is "Perfect" and Monday's row stays at 0. This is the open question in NOTES.md. I'd keep it, since the review has shown the tunnels by then.
