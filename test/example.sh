#!/bin/sh
# Runs README.md's example with the default options. If this output changes, change it there too.
set -e

"$PROGRAM" > printed.txt <<'END'
loss 10%
repeat 5%
delay 20% up to 8
join 1000
run 60
settle
crash 50%
run 10 report every 5
settle
END

diff - printed.txt <<'END'
 round    live  crashed   links  one-sided  pieces  largest  spares  dead-spares
   109    1000        0    2493          0       1     1000   29999            0
settled in 49 rounds: repaired, and every link is known at both ends
   114     500      500     619       1250      42      143   14999         7676
   119     500      500     897          6       8      490   14780         7559
   166     500      500    1240          0       1      500   14999         1466
settled in 47 rounds: repaired, and every link is known at both ends
messages: 866444 sent, 40219 lost, 17876 repeated, 76261 delayed; stale disconnects ignored: 85
END
