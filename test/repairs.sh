#!/bin/sh
# Runs studies that have to end in a repaired network, with each of 20 seeds, in the built program.
# Two of them are also followed exactly, with one seed.
set -e

# Takes a script, and then any options.
expect_repair() {
  script=$1
  shift
  for seed in $(seq 20); do
    printf '%b\n' "$script" | "$PROGRAM" --seed "$seed" "$@" > printed.txt
    if ! grep -q 'rounds: repaired' printed.txt; then
      echo "not repaired with --seed $seed $*"
      cat printed.txt
      exit 1
    fi
  done
}

# Some newcomers' contacts crash before they can answer.
expect_repair 'join 200\nrun 60\njoin 40\ncrash 20%\nsettle'

# Nodes that restart before a round has run can join through each other in a circle.
expect_repair 'join 200\ncrash 30%\nrestart 100%\nsettle'
printf 'join 200\ncrash 30%%\nrestart 100%%\nsettle\n' | "$PROGRAM" --seed 2 > printed.txt
diff - printed.txt <<'END'
 round    live  crashed   links  one-sided  pieces  largest  spares  dead-spares
    11     200        0     494          0       1      200    3847            0
settled in 11 rounds: repaired, and every link is known at both ends
messages: 14004 sent, 0 lost, 0 repeated, 0 delayed; stale disconnects ignored: 0
END

# The nodes that joined through the founder crash before they can reach it.
expect_repair 'join 200\ncrash 20%\nsettle'
printf 'join 200\ncrash 20%%\nsettle\n' | "$PROGRAM" > printed.txt
diff - printed.txt <<'END'
 round    live  crashed   links  one-sided  pieces  largest  spares  dead-spares
    35     160       40     395          0       1      160    4390           92
settled in 35 rounds: repaired, and every link is known at both ends
messages: 34791 sent, 0 lost, 0 repeated, 0 delayed; stale disconnects ignored: 0
END

# With lists this small, pieces take a long time to find each other.
expect_repair 'join 200\nsettle' --active 3 --passive 1
