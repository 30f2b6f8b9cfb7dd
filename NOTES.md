# Notes

## Open questions
- **What counts as a connection?** The spec wants each new one to have a later generation. Here a
  connection is a link that both ends have taken up. One end can also grant a link that the other
  never takes, as when a request is repeated late. Such a link is later than every link that the
  granting end has had with that peer, and it's withdrawn by the time the network settles.
- **What survives a crash?** Generations can't rise across restarts unless something does. Each node
  is taken to have a disk that holds one counter, written before the node sends anything.

## Rules that must always hold
1. Neither of a node's lists exceeds its limit or holds the node itself, and no peer is in both.
2. A disconnect from an older generation never cuts a newer link.
3. Each new connection between two nodes has a later generation, even across restarts.
4. A node that drops a neighbor, to make room or for any other reason of its own, tells it.
5. Once the network settles, every link is known at both ends, with the same generation.
6. A node whose neighbor goes silent drops it, and asks a spare to take its place.
7. The same seed and the same script give the same run.
