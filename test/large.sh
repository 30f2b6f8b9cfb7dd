#!/bin/sh
# Runs a large network through faults, a mass crash and a mass restart, in the built program.
set -e
. "$(dirname "$0")/helpers.sh"

# Prints three columns of a file's reports, with a semicolon after each row.
shape() { columns "$1" live one-sided pieces | tr '\n' ';'; }

cat > script.txt <<'END'
loss 10%
repeat 5%
delay 20% up to 8
join 5000
run 60
settle
crash 60%
run 20
settle
restart 100%
run 20
settle
END

"$PROGRAM" script.txt > first.txt
cat first.txt

test "$(shape first.txt)" = "5000 0 1;2000 0 1;5000 0 1;"
test "$(grep -c 'rounds: repaired' first.txt)" = 3
grep -q 'stale disconnects ignored: [1-9]' first.txt

"$PROGRAM" < script.txt > second.txt
cmp first.txt second.txt

# The same network is cut in three, with joins, crashes and restarts during the cut, and then healed.
"$PROGRAM" > cut.txt <<'END'
loss 10%
repeat 5%
delay 20% up to 8
join 5000
run 60
partition nodes 0 to 1999
partition 30%
run 5
join 500
crash 10%
restart 100%
settle
sides
heal
settle
END

cat cut.txt
test "$(shape cut.txt)" = "5500 0 3;5500 0 1;"
test "$(grep -c 'pieces 1, links out 0,' cut.txt)" = 3
grep -q 'rounds on 3 sides: repaired' cut.txt
grep -q 'rounds: repaired' cut.txt

# The same network crashes altogether, and comes back warm in two halves.
"$PROGRAM" > warm.txt <<'END'
loss 10%
repeat 5%
delay 20% up to 8
join 5000
run 60
crash 100%
restart 50% warm
settle
restart 100% warm
settle
END

cat warm.txt
test "$(shape warm.txt)" = "2500 0 1;5000 0 1;"
test "$(grep -c 'rounds: repaired' warm.txt)" = 2
