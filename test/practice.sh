#!/bin/sh
# Runs the built program at its real sizes. It panics if the decoder ever leaves a hill.
set -e

# Fifty thousand small gardens take well under a second, so this limit allows for a busy machine.
timeout 10 "$PROGRAM" practice > small.txt
diff - small.txt <<'END'
 side  moles    gardens       safe   loop E-W   loop N-S  both ways  win rate
    9     8%     50,000     43,998      2,538      2,572        892    87.99%
END

# Side 64 is the last that the fast decoder takes, and 65 is the first that goes to the plain one.
timeout 60 "$PROGRAM" practice --seed 3 --side 64 --side 65 \
  --moles 9 --moles 11 --gardens 300 > border.txt
diff - border.txt <<'END'
 side  moles    gardens       safe   loop E-W   loop N-S  both ways  win rate
   64     9%        300        287          4          7          2    95.66%
   65     9%        300        290          5          4          1    96.66%
   64    11%        300        128         66         65         41    42.66%
   65    11%        300        126         58         62         54    42.00%
END

# The largest garden has a million spots. A decoder that took quadratic time would never finish.
timeout 60 "$PROGRAM" practice --side 1024 --gardens 4 --moles 1 --moles 8 --moles 50 > large.txt
test "$(grep -c '100.00%$' large.txt)" = 2
test "$(wc -l < large.txt)" = 4
