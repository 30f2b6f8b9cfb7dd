#!/bin/sh
# Names 100,000 nodes one at a time, as a replayed log does. Each script takes under a second, and
# would take minutes if a line's time grew with the network.
set -e
. "$(dirname "$0")/helpers.sh"

# Runs the first lines, then the second for each node with its id for &, and then a report. The
# last argument is how many nodes should be live by then.
replay() {
  { printf '%b\n' "$1"; seq 0 99999 | sed "s/.*/$2/"; echo report; } > script.txt
  if ! timeout 15 "$PROGRAM" script.txt > printed.txt; then
    printf 'failed, or took too long: %s, and then for each node %s\n' "$1" "$2"
    exit 1
  fi

  test "$(columns printed.txt round live)" = "0 $3"
}

replay 'join 1' 'join 1 via node &' 100001

# These are all the commands that take one node, on a network that's whole, cut in two, and healed.
for cut in '' 'partition 50%' 'partition 50%\nheal'; do
  start="join 100000\n$cut"
  replay "$start" 'crash node &\nrestart node & warm' 100000
  replay "$start" 'crash node &\nrestart node &' 100000
  replay "$start" 'join 1 via node &\ncrash node &' 100000
  replay "$start" 'join 1\nshow node &' 200000
  replay "$start\ncrash 100%" 'restart node &' 100000
  replay "$start" 'partition node &\ncrash node &\nrestart node &' 100000
  replay "$start" 'partition node &\ncrash node &\nrestart node &\nheal' 100000
done
