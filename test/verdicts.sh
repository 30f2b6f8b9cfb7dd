#!/bin/sh
# Runs studies of what `settle` calls repaired. Most turn on whether neighbors agree on their piece id.
set -e
. "$(dirname "$0")/helpers.sh"

# This network would split in round 343, so it mustn't be called repaired before that.
printf 'join 1000\nsettle\nrun 200 report every 100\n' | "$PROGRAM" --active 3 --passive 1 --seed 18 > printed.txt
diff - printed.txt <<'END'
 round    live  crashed   links  one-sided  pieces  largest  spares  dead-spares
   474    1000        0    1484          0       1     1000    1000            0
settled in 474 rounds: repaired, and every link is known at both ends
   574    1000        0    1488          0       1     1000    1000            0
   674    1000        0    1488          0       1     1000    1000            0
messages: 2977200 sent, 0 lost, 0 repeated, 0 delayed; stale disconnects ignored: 0
END

# This one is in one piece when a wait ends in round 171, and its neighbors earn it another.
printf 'join 1000\nsettle\n' | "$PROGRAM" --active 3 --passive 1 --seed 6 > printed.txt
diff - printed.txt <<'END'
 round    live  crashed   links  one-sided  pieces  largest  spares  dead-spares
   488    1000        0    1480          0       1     1000    1000            0
settled in 488 rounds: repaired, and every link is known at both ends
messages: 2169868 sent, 0 lost, 0 repeated, 0 delayed; stale disconnects ignored: 0
END

# A later split is still possible, as README.md says.
printf 'join 200\nsettle\nrun 100 report every 1\n' | "$PROGRAM" --active 3 --seed 334 > later.txt
grep -q 'rounds: repaired' later.txt
test "$(columns later.txt pieces | sort -n | tail -n 1)" -gt 1

# This network is in one piece and has had no fault, but some node is still two neighbors short.
printf 'join 100\nsettle\n' | "$PROGRAM" --active 99 --seed 2 > printed.txt
diff - printed.txt <<'END'
 round    live  crashed   links  one-sided  pieces  largest  spares  dead-spares
   206     100        0    4946          0       1      100       0            0
settled in 206 rounds: NOT fully repaired, and every link is known at both ends
messages: 1784848 sent, 0 lost, 0 repeated, 0 delayed; stale disconnects ignored: 0
END
