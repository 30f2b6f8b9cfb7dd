#!/bin/sh
# Runs a few nodes for a long time, after many others have crashed. Each script takes about a second,
# and would take minutes if the time of a round or a command grew with the crashed nodes.
set -e

printf 'join 100000\ncrash 100%%\njoin 3\nrun 100000\nreport\n' | timeout 15 "$PROGRAM" > printed.txt
diff - printed.txt <<'END'
 round    live  crashed   links  one-sided  pieces  largest  spares  dead-spares
100000       3   100000       3          0       1        3       0            0
messages: 789917 sent, 0 lost, 0 repeated, 0 delayed; stale disconnects ignored: 0
END

# Runs some lines 50,000 times. Node 0 stays live, so the crashed nodes lie between live ones.
run_many_times() {
  {
    printf 'join 300000\ncrash 100%%\nrestart node 0\njoin 2\n'
    seq 50000 | sed "s/.*/$1/"
  } > script.txt

  if ! timeout 15 "$PROGRAM" --patience 1 script.txt > printed.txt; then
    printf 'failed, or took too long: %s\n' "$1"
    exit 1
  fi
}

run_many_times 'run 1'
run_many_times 'report'
run_many_times 'sides'
run_many_times 'settle'
run_many_times 'partition 50%\nsettle\nheal\nrun 2'
run_many_times 'crash node 0\nrestart node 0\nrun 1'

# Here contacts keep crashing, so that checks have to find the largest piece.
run_many_times 'join 3\ncrash 50%\nrun 1'

# The few live nodes find each other among the crashed ones. The last line names a missing node.
status=0
"$PROGRAM" > printed.txt 2> error.txt <<'END' || status=$?
join 10000
crash 100%
restart node 9999
restart node 4096
show node 4096
crash node 9999
join 1
show node 10000
run 1
report
show node 10001
END

test "$status" = 2
grep -q "line 11: there's no node 10001" error.txt
diff - printed.txt <<'END'
node 4096: active [] passive [9999]
node 10000: active [] passive [4096]
 round    live  crashed   links  one-sided  pieces  largest  spares  dead-spares
     1       2     9999       1          0       1        2       2            2
END
