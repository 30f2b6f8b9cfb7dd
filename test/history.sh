#!/bin/sh
# Runs three nodes for a long time, after many others have crashed.
set -e

printf 'join 100000\ncrash 100%%\njoin 3\nrun 100000\nreport\n' | timeout 10 "$PROGRAM" > printed.txt
diff - printed.txt <<'END'
 round    live  crashed   links  one-sided  pieces  largest  spares  dead-spares
100000       3   100000       3          0       1        3       0            0
messages: 789917 sent, 0 lost, 0 repeated, 0 delayed; stale disconnects ignored: 0
END
