#!/bin/sh
# Runs studies that have to end in a repaired network, with each of 20 seeds, in the built program.
set -e

# Takes a script, and then any options.
expect_repair() {
  script=$1
  shift
  for seed in $(seq 20); do
    printf '%b\n' "$script" | "$PROGRAM" --seed "$seed" "$@" > printed.txt
    if ! grep -q 'rounds: repaired' printed.txt; then
      echo "not repaired with --seed $seed $*"
      cat printed.txt
      exit 1
    fi
  done
}

# Some newcomers' contacts crash before they can answer.
expect_repair 'join 200\nrun 60\njoin 40\ncrash 20%\nsettle'

# Nodes that restart before a round has run can join through each other in a circle.
expect_repair 'join 200\ncrash 30%\nrestart 100%\nsettle'

# The nodes that joined through the founder crash before they can reach it.
expect_repair 'join 200\ncrash 20%\nsettle'

# With lists this small, pieces take a long time to find each other.
expect_repair 'join 200\nsettle' --active 3 --passive 1
