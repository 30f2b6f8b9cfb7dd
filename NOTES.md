# Notes

## Rules that must always hold
1. Neither of a node's lists exceeds its limit or holds the node itself, and no peer is in both.
2. Each new connection between two nodes has a later generation, even across restarts, and a disconnect
   from an older generation never cuts it. A connection is a link that both ends have taken up.
3. A node that drops a neighbor, to make room or for any other reason of its own, tells it.
4. A node whose neighbor goes silent drops it, and asks a spare to take its place.
5. Once the network settles, partitioned or not, every link is known at both ends, with the same
   generation, and none crosses a partition.
6. `settle` never says "repaired" while no node is live, or two neighbors disagree on their piece id. It
   never gives up before its last wait while they disagree, or while one piece knows of another that no
   partition separates it from.
7. The same seed and the same script give the same run.
8. A node gets a new contact exactly when its check calls for one.
9. No message is delivered across a partition, and no other is blocked. No node is told of one.
10. A warm restart brings back no link, and no peer that wasn't in the node's lists at its latest crash.

## Other rules that a user would notice
- Each node is taken to have a disk that holds its counter and both lists, and that's written before the
  node sends anything.
- Besides its two lists, a node remembers the last contact that it was given, until it crashes. A new
  contact goes to the front of its spares, and a full list gives up a spare for it.
- A node's wait for a link ends with a refusal, or with a scout from another piece. A disconnect doesn't
  end it, so the node asks again, and marks the peer as a suspect if it gets no link or refusal in time.
- A suspect is kept, but isn't passed on in shuffles, and is the first spare to be evicted. With
  `--passive 1`, a peer that has gone silent is forgotten if the one spare there isn't a suspect.
- A node that's granted a link after it has filled up keeps the link, and drops another neighbor.
- One end can grant a link that the other never takes, as when a request is repeated late or two
  requests cross, or when the asker has just taken up a late grant and then its disconnect. Such a link
  is later than every link that the granting end has had with that peer, though the peer may have
  granted a later one. It's withdrawn or superseded by the time the network settles, but a full node
  will have dropped a neighbor for it.
- The time to ask every spare is the patience times `--passive`, or times the number of nodes, crashed
  ones and those of every side included, if that's less.
- A percentage of nodes is rounded down.
- The whole script is read before any of it runs. A command that names the wrong node stops the run. A
  range is checked by its two ends, so the message for one that runs past the last node names an end.
- A message to a crashed node is missed, and not blocked, whatever its side. One that a node sent before
  it crashed can still arrive, even after it restarts, and is judged by the side that the node is on
  when it arrives.
- Nodes that restart in one command count as live for those that follow them in it. So if a whole side
  restarts without `warm`, the first node joins through another side, and the rest through their own.
  A node that has come back warm can be the contact of a later one whose lists were empty.
- A trace doesn't show a crash, or the links that a node loses by its own crash.
