#!/bin/sh
# Names 100,000 nodes one at a time, as a replayed log does. Each script takes under a second, and
# would take minutes if a line's time grew with the network.
set -e

# Runs the first lines, then the second for each node with its id for &, and then a report.
replay() {
  { printf '%b\n' "$1"; seq 0 99999 | sed "s/.*/$2/"; echo report; } > script.txt
  if ! timeout 15 "$PROGRAM" script.txt > printed.txt; then
    printf 'failed, or took too long: %s, and then for each node %s\n' "$1" "$2"
    exit 1
  fi
}

replay 'join 100000' 'crash node &\nrestart node & warm'
test "$(awk '$1 == 0 { print $2, $3, $6 }' printed.txt)" = "100000 0 100000"

replay 'join 100000' 'crash node &\nrestart node &'
replay 'join 1' 'join 1 via node &'
