#!/bin/sh
# Runs README.md's first study with the default options. If this output changes, change it there too.
set -e

"$PROGRAM" > printed.txt <<'END'
loss 10%
repeat 5%
delay 20% up to 8
join 1000
run 60
settle
crash 50%
run 10 report every 5
settle
END

diff - printed.txt <<'END'
 round    live  crashed   links  one-sided  pieces  largest  spares  dead-spares
   123    1000        0    2489          0       1     1000   29999            0
settled in 63 rounds: repaired, and every link is known at both ends
   128     500      500     623       1242      48      136   14999         7468
   133     500      500     912          8       8      492   14784         7334
   171     500      500    1233          0       1      500   14999         1792
settled in 38 rounds: repaired, and every link is known at both ends
messages: 926647 sent, 40120 lost, 17896 repeated, 76480 delayed; stale disconnects ignored: 101
END
