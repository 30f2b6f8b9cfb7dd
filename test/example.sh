#!/bin/sh
# Runs README.md's example with the default options. If this output changes, change it there too.
set -e

"$PROGRAM" > printed.txt <<'END'
loss 10%
repeat 5%
delay 20% up to 8
join 1000
run 60
settle
crash 50%
run 10 report every 5
settle
END

diff - printed.txt <<'END'
 round    live  crashed   links  one-sided  pieces  largest  spares  dead-spares
   111    1000        0    2491          0       1     1000   30000            0
settled in 51 rounds: repaired, and every link is known at both ends
   116     500      500     625       1240      52      148   15000         7502
   121     500      500     898          6       5      496   14796         7352
   153     500      500    1222          0       1      500   14998         2449
settled in 32 rounds: repaired, and every link is known at both ends
messages: 832143 sent, 40126 lost, 18095 repeated, 76536 delayed; stale disconnects ignored: 99
END
