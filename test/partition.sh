#!/bin/sh
# Runs README.md's study of a partition, and shows its limits.
# If this output changes, change it there too.
set -e

"$PROGRAM" > printed.txt <<'END'
join 200
run 60
partition 30%
settle
sides
run 200
heal
settle
sides
END

diff - printed.txt <<'END'
 round    live  crashed   links  one-sided  pieces  largest  spares  dead-spares
   127     200        0     497          0       2      140    5998            0
settled in 67 rounds on 2 sides: repaired, and every link is known at both ends
side 0: live 140, pieces 1, links out 0, spares out 302
side 1: live 60, pieces 1, links out 0, spares out 466
   333     200        0     490          0       1      200    5993            0
settled in 6 rounds: repaired, and every link is known at both ends
side 0: live 140, pieces 1, links out 20, spares out 132
side 1: live 60, pieces 1, links out 20, spares out 209
messages: 421583 sent, 0 lost, 0 repeated, 0 delayed, 7398 blocked; stale disconnects ignored: 0
END

# A small side stays in pieces.
printf 'join 200\nrun 60\npartition 5%%\nsettle\nsides\n' | "$PROGRAM" > small.txt
grep -q 'on 2 sides: NOT fully repaired' small.txt
grep -q '^side 1: live 10, pieces 3,' small.txt

# Sides that have forgotten each other stay apart. Here the only contact has crashed.
"$PROGRAM" > apart.txt <<'END'
join 1
join 199 via node 0
run 60
crash node 0
partition 30%
run 1000
heal
settle
sides
END

grep -q 'rounds: NOT fully repaired' apart.txt
test "$(grep -c 'pieces 1, links out 0, spares out 0$' apart.txt)" = 2
