#!/bin/sh
# Runs README.md's study of an outage, and shows its limits. If this output changes, change it there too.
set -e
. "$(dirname "$0")/helpers.sh"

"$PROGRAM" > printed.txt <<'END'
join 200
run 60
crash 100%
restart 100% warm
run 3 report every 1
settle
END

diff - printed.txt <<'END'
 round    live  crashed   links  one-sided  pieces  largest  spares  dead-spares
    61     200        0     181          0      19       23    5918            0
    62     200        0     333          0       1      200    5785            0
    63     200        0     439          0       1      200    5757            0
    70     200        0     496          0       1      200    5999            0
settled in 7 rounds: repaired, and every link is known at both ends
messages: 89334 sent, 0 lost, 0 repeated, 0 delayed; stale disconnects ignored: 0
END

# The few nodes that come back don't all know of each other.
printf 'join 200\nrun 60\ncrash 100%%\nrestart 5%% warm\nsettle\n' | "$PROGRAM" > few.txt
test "$(columns few.txt live pieces)" = "10 3"
grep -q 'rounds: NOT fully repaired' few.txt

# Each node had 30 spares as well as its neighbors, and comes back with 30 in all.
printf 'join 200\nrun 60\nreport\ncrash 100%%\nrestart 100%% warm\nreport\n' | "$PROGRAM" > full.txt
test "$(columns full.txt spares | tr '\n' ';')" = '6000;6000;'
test "$(columns full.txt links | head -n 1)" -gt 0
test "$(columns full.txt links | tail -n 1)" = 0
