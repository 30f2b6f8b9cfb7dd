# peerviews

In a large peer-to-peer network, no node can keep track of everyone. This program has membership rules
for nodes that each know only a few others, and a simulator in which an engineer can study how well
those rules hold a network together. The simulated network loses, delays, repeats and reorders
messages, crashes nodes, and can be partitioned. The design follows HyParView, with a generation number
on each link.

## What a node does
A node keeps two-way links to a few *neighbors* in its active list, and a larger reserve of *spares* in
its passive list. A newcomer starts with one *contact*, which is the member that it joins through. Time
passes in *rounds*, and every live node's timer ticks once in each.

- **It asks for links.** A node with a free slot asks its spares in turn. A full node refuses, unless
  the asker has room for two or more. Then it drops a random neighbor, tells it, and points it to the
  newcomer.
- **It numbers each link.** Each node saves one counter, and a link's *generation* exceeds both ends'
  counters. A disconnect names the generation that it ends, so a stale one can't cut a newer link.
- **It notices failures.** Neighbors send heartbeats. One that's silent for more rounds than the
  *patience* becomes a spare, and a spare that has failed to answer is called a *suspect*. A heartbeat
  for a link that the receiver doesn't hold is answered with a disconnect.
- **It swaps spares.** Every five rounds, a node swaps a sample of the peers that it knows with the node
  at the end of a random walk. A newcomer's contact starts such walks for it.
- **It mends splits.** A *piece* is a part of the network that links connect. Heartbeats carry the
  *piece id*, which is the lowest id in the piece, as far as the node knows. Nodes compare that with
  their spares and their contact, and link if it differs.

These rules are in src/node.stet and src/piece.stet, and the messages are in src/messages.stet.

## Running a study
`stet build` writes the program to tmp/main. It reads a script from the file that you name, or else from
standard input. This study lets 1,000 nodes settle on a faulty network, and then crashes half of them.

```sh
tmp/main --seed 1 <<'END'
loss 10%
repeat 5%
delay 20% up to 8
join 1000
run 60
settle
crash 50%
run 10 report every 5
settle
END
```
```text
 round    live  crashed   links  one-sided  pieces  largest  spares  dead-spares
   123    1000        0    2489          0       1     1000   29999            0
settled in 63 rounds: repaired, and every link is known at both ends
   128     500      500     623       1242      48      136   14999         7468
   133     500      500     912          8       8      492   14784         7334
   171     500      500    1233          0       1      500   14999         1792
settled in 38 rounds: repaired, and every link is known at both ends
messages: 926647 sent, 40120 lost, 17896 repeated, 76480 delayed; stale disconnects ignored: 101
```
Each row describes the network after a round. `links` counts those that are held at both ends, and
`one-sided` those that only one end holds. `largest` is the size of the biggest piece, and `dead-spares`
counts the spares that have crashed. Here the crash leaves the survivors in 48 pieces after five rounds,
and they're back in one by the end.

A script has one command on each line, and a `#` starts a comment.

| Command | What it does |
|-|-|
| `join 20`, `join 20 via node 3` | Adds nodes, numbered from 0. Each joins through a random live node, or the one named |
| `crash node 3`, `crash 30%` | Crashes one node, or a random share of the live ones |
| `restart node 3`, `restart 100%` | Restarts crashed nodes, which forget everyone and join through a random live node |
| `restart node 3 warm`, `restart 50% warm` | Restarts the same nodes, which go back to the peers that they knew |
| `partition node 3`, `partition nodes 10 to 19`, `partition 30%` | Moves nodes, or a random share of the live ones, to a new side of a partition |
| `heal` | Ends the whole partition |
| `loss 10%`, `repeat 5%` | Sets the chance that a message is lost, or arrives twice |
| `delay 20% up to 8` | Sets the chance that a message is late, by 1 to 8 rounds |
| `run 50`, `run 50 report every 10` | Runs rounds. In each, every node's timer fires once |
| `settle` | Suspends the faults until late messages have arrived and repairs are done, and reports |
| `report` | Prints a row of the table above |
| `sides` | Prints a line for each side that has live nodes |
| `show`, `show node 3` | Prints lists. `7@12` is a link to node 7 at generation 12, and `9?` a spare that didn't answer |
| `trace links`, `trace messages`, `trace off` | Prints links opening and closing, or every message too |

The options `--active` (5 by default) and `--passive` (30) limit the two lists, and `--patience` (5) sets
the rounds that a silent peer is given. `--active` has to be from 3 to 65535, since with two links each,
even a network without faults keeps splitting itself. `--seed` (1) decides every random choice, so a
study can be repeated exactly, and adding reports or traces doesn't change its run.

The program exits with 2 for a mistake in the options or the script, with 1 if a run breaks a rule that
it checks, and with 102 if it's refused memory. It exits with 0 even if the network isn't repaired.

### A study of a partition
This study cuts off 60 of 200 nodes, lets each side repair itself, and heals the cut much later.

```sh
tmp/main --seed 1 <<'END'
join 200
run 60
partition 30%
settle
sides
run 200
heal
settle
sides
END
```
```text
 round    live  crashed   links  one-sided  pieces  largest  spares  dead-spares
   127     200        0     497          0       2      140    5998            0
settled in 67 rounds on 2 sides: repaired, and every link is known at both ends
side 0: live 140, pieces 1, links out 0, spares out 302
side 1: live 60, pieces 1, links out 0, spares out 466
   333     200        0     490          0       1      200    5993            0
settled in 6 rounds: repaired, and every link is known at both ends
side 0: live 140, pieces 1, links out 20, spares out 132
side 1: live 60, pieces 1, links out 20, spares out 209
messages: 421583 sent, 0 lost, 0 repeated, 0 delayed, 7398 blocked; stale disconnects ignored: 0
```
A side's `pieces` use only the links within it. `links out` are held at both ends and lead to another
side, and `spares out` are its nodes' spares, suspect or not, that are live on another side. Here the
sides are one piece again within six rounds of `heal`, but only 20 of the 490 links join them so far.

### A study of an outage
A real peer keeps an address book on disk. In this study every node crashes, and the network comes
back from those books alone, by a *warm* restart.

```sh
tmp/main --seed 1 <<'END'
join 200
run 60
crash 100%
restart 100% warm
run 3 report every 1
settle
END
```
```text
 round    live  crashed   links  one-sided  pieces  largest  spares  dead-spares
    61     200        0     181          0      19       23    5918            0
    62     200        0     333          0       1      200    5785            0
    63     200        0     439          0       1      200    5757            0
    70     200        0     496          0       1      200    5999            0
settled in 7 rounds: repaired, and every link is known at both ends
messages: 89334 sent, 0 lost, 0 repeated, 0 delayed; stale disconnects ignored: 0
```

## The simulator in detail
### Settling
`settle` suspends loss, repeats and delay, which apply again afterwards. It first waits for every late
message, and then for the patience and one more round, so that links to crashed nodes run out.

After that, it stops as soon as it finds the network *repaired* at the end of a round. That means that
it's in one piece, no node lacks two neighbors that it could have, and every two neighbors go by the
same piece id, which `trace messages` shows as `piece 0`.

It waits for a repair for 50 rounds plus the time to ask every spare. It then waits again for as long if
two neighbors disagree on their piece id, or if any live node has a live node of another piece as a
spare, suspect or not, or as its contact. It stops after 40 waits in all. If no node is live, even before
any has joined, it makes none of those waits, and says
`settled in 6 rounds: NOT fully repaired, since no node is live`.

### The newcomer's check
A real newcomer would try another member if its contact crashed, so the simulator does that for it. A
node is checked once, when as many rounds as the patience have run since `join` or `restart` gave it a
contact. If at the end of that round its contact is down and it's outside the largest piece, it gets a
random node of that piece as its new contact. It keeps its lists, and the same check follows for the new
contact. Both traces show this as `round 2: node 2 is introduced to 1`.

A contact counts as down if it has crashed since it was given, even if it's back. Of equal pieces, the
one with the lowest id counts as largest. A *founder* is a node that joins or restarts with empty lists
when no other is live. It's checked as long after it starts, and counts as having a contact that's down.
A crash cancels a node's check, and no other node gets this help.

### Partitions
Nodes start on side 0, and each `partition` takes the next number from 1, even if it moves no node. A
range includes both ends, and named nodes may be crashed. A percentage picks the nodes that `crash`
would have. A newcomer takes its contact's side as it joins, or side 0 if it has none, and after that
only `partition` moves it. After `heal`, sides matter only to `sides` and to `show`, which writes
`node 3 (side 1):`. The next `partition` puts everyone on side 0, and numbers from 1 again.

No node is told of a partition. After loss, repeats and delay, a message is blocked if it arrives for a
live node while a partition has its sender on another side. So a late one can be blocked by a later cut,
or get through after `heal`. `trace messages` says `blocked`, and once any `partition` has run, the last
line counts each blocked copy. `report` counts a link across the cut for as long as both ends hold it.

`settle` doesn't suspend a partition. While one is in force, these rules go by sides:
- A restarted node's contact is a live node of its own side, or of any side if its own has none.
- A newcomer's check counts a contact on another side as down. It uses the largest piece of the
  newcomer's own side, by the links within that side.
- The network is repaired when each side is in one piece, no node lacks two neighbors that its side
  could give it, and neighbors agree on their piece id. A spare or a contact on another side earns no
  further wait. The verdict counts the sides that have live nodes, if there are two or more.

### Warm restarts
A node that restarts warm has no links. Its spares are the peers that it had in either list at its
latest crash: first its old neighbors, lowest id first, and then its old spares, in their order. A
suspect is still a suspect. If they outnumber `--passive`, the last ones are left out, suspect or not.
So with the default limits, a node whose lists were full keeps its 5 neighbors and 25 of its spares.

The node isn't told which of them have crashed since, or are on another side. It gets no contact, and so
no newcomer's check. If both of its lists were empty, it restarts just as it would without `warm`. A
restart without `warm` forgets everyone, so a later warm one brings back only what the node has learned
since.

## What's proved, checked and tested
**These are proved of a node,** whatever messages it gets and in whatever order:
- Neither list exceeds its limit, holds the node itself or holds a peer twice, and no peer is in both.
- A disconnect from an older generation leaves every link as it was. Any other cuts just its sender's.
- A node sends a disconnect to each neighbor that it drops, unless that neighbor disconnected first.
  It only drops one to make room if it's full.
- A node grants a request if it has a free slot, or if the request is marked as joining or urgent. The
  grant's generation is later than the one that the request names.
- A node that's waiting for a peer takes up its grant if the generation is late enough, and an older
  disconnect can't spoil that. It's only tested that the node asks for a late enough generation.
- No message ends that wait but the request's own refusal, one that opens the link, or a scout (the
  message by which nodes compare pieces). With no answer, the node asks once at each tick of its timer,
  as many times as the patience. It's only tested that it then moves on to another spare.
- A heartbeat renews a link exactly if it's from that link's peer, for that link's generation. A tick
  drops exactly the links that have gone longer than the patience since they were opened or renewed.
- If a tick drops a neighbor, or leaves a node with a free slot and a spare, the node asks for a link.
  Unless it's already waiting for a peer, it asks its first spare. That isn't a neighbor that it has
  just dropped, if it wasn't waiting and had a spare that isn't a suspect.

**These are proved of the simulated network,** whatever faults, crashes, restarts and partitions came
before:
- Once `settle` has waited, every link is known at both ends with the same generation, and none crosses
  a partition. So its check for one-sided links can't fail. One round with no faults and no late
  messages makes the live nodes of each side agree, and links to crashed nodes or across a partition
  run out within the patience and one more round. src/agreement.stet has the argument.
- No message reaches a node across a partition. Every other that arrives for a live node is handed to
  it, and the count of blocked ones is exact.
- The nodes that are moved to a new side are cut off from all the rest, and not from each other. After
  healing, no node is cut off. Which nodes a command moves, and a newcomer's side, are only tested.
- Each link that a node has with a peer has a later generation than all of its earlier links with
  that peer, even across crashes and restarts.
- A crash saves a node's lists, and they stay as they are while it's down. If they held any peer, a warm
  restart gives the node no link and no contact, and as spares just those peers, as many as fit. Each
  is a suspect exactly if it was one. Their order, which are left out, and the restart of a node whose
  lists were empty, are only tested.
- Every node runs with its own id, and with the network's limits and patience.
- The list of live nodes, which rounds and reports go through, has each of them once, in order of id,
  and no other. Drawing a random contact from it, or from one side's nodes, is only tested.
- The count of one-sided links is 0 exactly when there are none.
- `settle` only says "repaired" if a node is live, every two neighbors go by the same piece id, and no
  node lacks two neighbors that it could have, from its own side during a partition. That the network,
  or each side, is then in one piece is only tested, and so is that heartbeats carry that id.
- `settle` gives the verdict that no node is live exactly when none is.
- While two neighbors disagree on their piece id, or `settle` finds that one piece knows of another with
  no partition between them, it doesn't give up until it has run for longer than 40 waits. Finding such
  pieces, and the time to ask every spare, which is part of a wait, are only tested.
- If a run's own checks (below) find a broken rule, the program exits with 1.

**The proofs have gaps.** They cover calls that return, so it isn't proved that a round or a `settle`
ends, or that nothing panics. Agreement is proved for the simulator's rounds, in which every message
and its replies arrive before the next tick once the faults are suspended. A host that ran these nodes
on a real network would have to save the counter itself. No proof covers how options and scripts are
read, or how results are printed.

**Two of the proved rules are also checked in every run.** The program checks that generations rise, and,
at each `settle`, that every link is known at both ends. The compiler checks that a run can't use the
clock or the host's randomness.

**The rest is only tested.** That covers joining, shuffles, when a request is marked as urgent, the order
of spares, repair after crashes, outages and cuts, the reuniting of pieces and sides, a restarted node's
contact, the rates of faults, that a seed repeats its run, the check that generations rise, and the
commands, reports and traces. The counts that `report` and `sides` print are compared with a plain
version's on generated runs. So are which nodes get a new contact and when, and the round in which
`settle` stops.

## Limits
Staying in one piece is likely, but not guaranteed. The studies below use the default options unless
they name others.

### Nodes can stay apart
- Survivors of a crash that know nothing of each other stay apart. After a mass crash, even survivors
  that knew each other can end up apart. With `join 1000`, `run 60`, `crash 90%`, node 743 has node 529
  as a spare, but after `settle`, 529 is alone and forgotten.
- The newcomer's check comes only once. A founder whose check has passed can still be left behind, and a
  contact that crashes after the check isn't replaced. Steady churn by `join` readily strands nodes:
  after `join 200`, `run 60`, and 1,000 times `crash 5%`, `join 10`, `run 1`, `settle` fails to repair
  19 of 20 seeds.
- A small side of a partition may stay in pieces, since its nodes may know none of the others. With
  `partition 5%` in the study of a partition, the first `settle` leaves side 1's ten nodes in three
  pieces.
- Sides that have forgotten each other stay apart after `heal`. Spares on another side stop answering,
  so they're the first to be evicted, and `spares out` can fall to 0. The only way back is then a node
  whose contact is live on another side, which `sides` doesn't count.
- After everyone has restarted warm, a long cut doesn't heal, since no node has a contact. If the study
  of an outage goes on from its restart with `run 20`, `partition 50%`, `run 1000`, `heal`, `settle`, it
  isn't repaired with any of 10 seeds. Without the outage, it's repaired with all of them.
- A warm node whose old peers are all out of reach may stay alone, and a few that know only each other
  may stay apart. With `restart 5% warm` in the study of an outage, the ten nodes end up in three pieces.
- A warm restart of everyone with very few spares splits the network. With 200 nodes, that happened with
  20 of 20 seeds at `--passive 1`, and with none at `--passive 5`.

### A verdict can mislead
- "NOT fully repaired" can mean only that some node is two neighbors short. It's said of `join 100`,
  `settle` with `--active 99 --seed 2`, though that network is in one piece and has had no fault. It's
  also said of pieces that need more than the 40 waits.
- A network can split after it's called repaired, even without faults. With `--active 3`, `join 200`,
  `settle` is followed by a split within 100 rounds with 1 of 400 seeds (`--seed 334`). A piece that's
  cut off can take over 50 rounds to notice, if its nodes are all full.
- In a large network, restarting node 0 can cut healthy links. While its id spreads again, nodes take
  their own piece for another, and drop neighbors to link to it. Among 20,000 nodes, after 80 rounds
  down, that cut 374 links, where restarting node 1 cut 2.

### Time and memory
- Nothing but memory limits the number of nodes. A run of 100,000 nodes was measured at about 160 MB and
  0.6 s for each round.
- Crashed nodes keep their memory, but don't slow rounds or reports down. Nor does a large network slow
  down a line that names one node, so a long log of failures can be replayed.
- `settle` runs every round of a long delay, and prints nothing meanwhile. After
  `delay 100% up to 4294967295` and a round, it has billions of rounds to run.
