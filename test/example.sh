#!/bin/sh
# Runs README.md's example with the default options. If this output changes, change it there too.
set -e

"$PROGRAM" > printed.txt <<'END'
loss 10%
repeat 5%
delay 20% up to 8
join 1000
run 60
settle
crash 50%
run 10 report every 5
settle
END

diff - printed.txt <<'END'
 round    live  crashed   links  one-sided  pieces  largest  spares  dead-spares
   112    1000        0    2496          0       1     1000   30000            0
settled in 52 rounds: repaired, and every link is known at both ends
   117     500      500     625       1243      49      150   15000         7447
   122     500      500     909         10      13      482   14777         7289
   149     500      500    1227          0       1      500   14995         2693
settled in 27 rounds: repaired, and every link is known at both ends
messages: 822020 sent, 40093 lost, 17936 repeated, 76360 delayed; stale disconnects ignored: 103
END
