#!/bin/sh
# Runs the search for the decoder's threshold, which is a million gardens. The table was printed by
# the first version of the program, and a faster one has to print the same.
set -e

timeout 60 "$PROGRAM" practice --side 5 --side 9 --side 17 --side 33 \
  --moles 4 --moles 6 --moles 8 --moles 10 --moles 12 > table.txt

diff - table.txt <<'END'
 side  moles    gardens       safe   loop E-W   loop N-S  both ways  win rate
    5     4%     50,000     48,889        528        511         72    97.77%
    9     4%     50,000     49,818         81         93          8    99.63%
   17     4%     50,000     49,994          3          3          0    99.98%
   33     4%     50,000     50,000          0          0          0   100.00%
    5     6%     50,000     46,256      1,728      1,595        421    92.51%
    9     6%     50,000     48,413        730        717        140    96.82%
   17     6%     50,000     49,693        139        147         21    99.38%
   33     6%     50,000     49,991          0          9          0    99.98%
    5     8%     50,000     42,104      3,490      3,210      1,196    84.20%
    9     8%     50,000     43,998      2,538      2,572        892    87.99%
   17     8%     50,000     46,500      1,517      1,514        469    93.00%
   33     8%     50,000     48,777        543        581         99    97.55%
    5    10%     50,000     36,875      5,505      5,136      2,484    73.75%
    9    10%     50,000     36,559      5,472      5,326      2,643    73.11%
   17    10%     50,000     36,623      5,386      5,314      2,677    73.24%
   33    10%     50,000     36,754      5,309      5,357      2,580    73.50%
    5    12%     50,000     31,499      7,337      7,152      4,012    62.99%
    9    12%     50,000     28,441      8,243      8,344      4,972    56.88%
   17    12%     50,000     24,633      9,436      9,521      6,410    49.26%
   33    12%     50,000     19,198     11,157     10,996      8,649    38.39%
END
