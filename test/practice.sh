#!/bin/sh
# Runs the built program at its real sizes. It panics if the decoder ever leaves a hill.
set -e

# Fifty thousand small gardens take well under a second, so this limit allows for a busy machine.
timeout 10 "$PROGRAM" practice > small.txt
grep -qx '    9     8%     50,000     43,998      2,538      2,572        892    87.99%' small.txt

# The largest garden has a million spots. A decoder that took quadratic time would never finish.
timeout 60 "$PROGRAM" practice --side 1024 --gardens 4 --moles 1 --moles 8 --moles 50 > large.txt
test "$(grep -c '100.00%$' large.txt)" = 2
test "$(wc -l < large.txt)" = 4
