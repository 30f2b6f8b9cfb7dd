# Notes

## Open questions
None.

## Rules that must always hold
1. Neither of a node's lists exceeds its limit or holds the node itself, and no peer is in both.
2. A disconnect from an older generation never cuts a newer link.
3. Each new connection between two nodes has a later generation, even across restarts. A connection is
   a link that both ends have taken up.
4. A node that drops a neighbor, to make room or for any other reason of its own, tells it.
5. Once the network settles, partitioned or not, every link is known at both ends, with the same
   generation, and none crosses a partition.
6. A node whose neighbor goes silent drops it, and asks a spare to take its place.
7. The same seed and the same script give the same run.
8. A node gets a new contact exactly when its check calls for one.
9. `settle` never gives up before its last wait while one piece knows of another that no partition
   separates it from, or while two neighbors disagree on their piece id.
10. No message is delivered across a partition, and no other is blocked. No node is told of one.
11. A warm restart brings back no link, and no peer that wasn't in the node's lists at its latest crash.
12. `settle` never says "repaired" while two neighbors disagree on their piece id, or no node is live.

## Other rules that a user would notice
- One counter and the peers in both lists survive a crash. Each node is taken to have a disk that holds
  them, written before the node sends anything.
- If a warm node's old peers outnumber `--passive`, it keeps the first that fit, suspect or not.
- A restart without `warm` empties both lists. Messages that were sent before the crash can still
  arrive after any restart.
- A node that starts with empty lists when no other is live founds the network, whether it joins or
  restarts. One that comes back warm with any peer is no founder, and has no check.
- Besides its two lists, a node remembers the last contact that it was given, until it crashes. A warm
  restart brings that peer back only if it was in a list, and then as a plain spare.
- A new contact goes to the front of the node's spares, and a full list gives up a spare for it.
- A node asks one spare at a time, repeats the request each round, and gives up after its patience.
  A refusal ends the wait, and so does a scout from another piece. A disconnect doesn't, so the node
  asks again, and marks the peer as a suspect if it gets no link or refusal in time.
- A spare that doesn't answer is kept, but isn't passed on in shuffles, and is the first to be evicted.
  With `--passive 1`, a peer that has gone silent is forgotten if the one spare there isn't a suspect.
- A node that's granted a link after it has filled up keeps the link, and drops another neighbor.
- One end can grant a link that the other never takes, as when a request is repeated late or two
  requests cross. It's later than every link that the granting end has had with that peer, though the
  peer may have granted a later one. It's withdrawn or superseded by the time the network settles, but
  a full node will have dropped a neighbor for it.
- A node that takes up a late grant and then its disconnect may turn down a newer grant that follows.
- A piece that's cut off can take over 50 rounds to notice, if its nodes are all full.
- `settle` waits for every late message, and then for the patience and one more round, before it first
  looks for a repair. It exits with 0 even if it gives up.
- The time to ask every spare is the patience times `--passive`, or times the number of nodes, crashed
  ones and those of every side included, if that's less.
- The faults that were set before `settle` apply again after it.
- A percentage of nodes is rounded down.
- The whole script is read before any of it runs. A command that names the wrong node stops the run.
- A range is checked by its two ends, so the message for one that runs past the last node names an end.
- A message to a crashed node is missed, and not blocked, whatever its side. One from a node that has
  since crashed is judged by the side that the node is on when it arrives.
- A newcomer takes its contact's side only as it joins. A new contact from its check doesn't move it,
  even after `heal`.
- Nodes that restart in one command count as live for those that follow them in it. So if a whole side
  restarts without `warm`, the first node joins through another side, and the rest through their own.
  A node that has come back warm can be the contact of a later one whose lists were empty.
- Reports and traces don't change a run. A trace doesn't show a crash, or the links that a node
  loses by its own crash.
