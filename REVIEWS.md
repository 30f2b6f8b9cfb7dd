# Reviews

## 2027-01-07, after warm restarts
One bug, which is about speed. No wrong answer or broken rule was found.

### Tried
- 3,000 random scripts, with random limits, that mix faults, joins, crashes, both kinds of restart,
  partitions and `settle`. A separate checker followed `trace messages` and `show`, and checked the
  lists, generations, each message's fate, warm spares, `report`, `sides`, the verdicts, and the counts
  of lost, blocked and stale messages. All agreed, and traces and reports changed no run's totals.
- Odd scripts (empty, CR LF, a byte order mark, bad UTF-8, huge numbers, a misplaced `warm`), extreme
  seeds and limits, a folder or a link as the script, a full disk, and the program piped into itself.
- 100,000 nodes, networks joined as a chain or a star, crashes of up to 95%, and long cuts.

### Bug: a script that names its nodes one at a time takes minutes on a large network
This restarts each of 100,000 nodes in turn, and runs no round:

```sh
{ echo 'join 100000'; seq 0 99999 | sed 's/.*/crash node &\nrestart node & warm/'; echo report; } | tmp/main
```
It should take about a second. Each line touches one node, README.md offers networks of this size,
and `crash 100%` with `restart 100% warm` prints the same report in 0.2 s. **It took 4 min 24 s.**
Naming nodes is the only way to replay a log of failures, or to choose who joins through whom.

Joins do the same. `join 1`, and then `join 1 via node K` for K = 0, 1, 2 and so on, took 16 s for
50,000 nodes and 72 s for 100,000, and was stopped after 5 minutes for 200,000.
`join 199999 via node 0` takes 0.1 s.

### For the owner to decide
These follow the written rules, but could mislead a study. Options are the defaults unless given.
1. **After a warm restart, a long cut doesn't heal.** Take `join 200`, `run 60`, `crash 100%`,
   `restart 100% warm`, `run 20`, `partition 50%`, `run 1000`, `heal`, `settle`. The halves stayed apart
   with all of 10 seeds. Without the crash and restart, they reunited with all 10. So healing a long
   cut rests on the nodes' contacts, which a warm restart doesn't bring back. README.md gives each
   limit, but not the two together. Should a node's disk hold its contact too?
2. **Survivors that knew each other can end up apart.** After `join 1000`, `run 60`, `crash 90%`, the
   lists still connect all 100 survivors, and node 743 has 529 as a spare. After `settle`, 529 is alone
   and forgotten. With 20,000 nodes and `crash 95%`, the lists connect 484 survivors, but the largest
   piece ends up with 328. README.md speaks only of survivors that know nothing of each other.
3. **The founder can be stranded,** since it gets no check. `join 200`, `crash 20%`, `settle` leaves
   node 0 and five others apart from the rest. It said "NOT fully repaired" with 5 of 20 seeds.
4. **"NOT fully repaired" can be said of a network in one piece that has had no fault.** `join 100`,
   `settle` with `--active 99` said it with 8 of 20 seeds, such as `--seed 2`. Some nodes are still two
   neighbors short when the wait ends, and the verdict doesn't say so.
5. **A warm restart with few spares splits the network,** even if everyone comes back. README.md's study
   of an outage, without its `run 3`, was not repaired with 20 of 20 seeds at `--passive 1`, 17 at 2,
   2 at 3, and none at 5. Old neighbors that don't fit are forgotten (see NOTES.md's open question).
6. **`settle` runs every round of a long delay,** and prints nothing meanwhile. `join 3`,
   `delay 100% up to 4294967295`, `run 1`, `settle` was stopped after 20 s.

A round of 100,000 nodes took 0.7 s here, where README.md says a fifth of a second. That may be the
machine. The memory was as it says.

## 2027-01-07, a second look
Two more bugs: a network without faults that splits itself, and another about speed. No rule of
NOTES.md was found broken. The program is the same as above, so that review's bug is still open.

### Tried
- What happens after "repaired". 1,824 faultless networks of 2 to 300 nodes, with various limits, were
  watched from 200 to 600 rounds after `settle`, and none closed a link. Larger ones, of up to 100,000
  nodes, were watched from the verdict on (bug 1).
- Long studies: up to 100,000 rounds of churn (bug 2), rolling restarts, cuts that come and go, long
  spells of total loss, and the crash and return of node 0.
- Chance. The rates of faults, the lengths of delays, and the picks of contacts and of a percentage
  were as described. In long runs dead spares died out, and every live node was still someone's spare.
- The command line, closed input and output, a UTF-16 script, and a `join` too large for memory. Each
  ran as it should, or was refused with a message.

### Bug 1: with `--active 3`, a network without faults splits after it's called repaired
```sh
printf 'join 1000\nsettle\nrun 1\nreport\n' | tmp/main --active 3 --passive 1 --seed 18
```
Nothing is lost, late, crashed or cut, so the network should stay in one piece, or `settle` shouldn't
yet call it repaired. **It says "repaired" at round 342, and at round 343 the network is in two pieces,
of 564 and 436 nodes.** It's in two at round 463 as well. The owner called this a fault of `--active 2`
(the ticket in 9e62f09), and README.md gives it as the reason why 3 is the least allowed. README.md
does say that one piece isn't guaranteed, but not that a whole network can split by itself.

These are the seeds, of 1 to 20, with which `join N`, `settle` said "repaired" and the network then
split. The splits that were followed up all healed in the end, some after hundreds of rounds.

| Nodes | Options | Rounds watched | Seeds that split |
|-|-|-|-|
| 5,000 | `--active 3` | 200 | 4, 7, 8, 12, 14, 15, 16, 17, 20 |
| 1,000 | `--active 3` | 200 | 17 |
| 1,000 | `--active 3 --passive 1` | 500 | 1, 2, 5, 6, 15, 17, 18 |
| 200 | `--active 3 --passive 1` | 200 | 16 |
| 5,000 | `--active 4 --passive 1` | 200 | 4 |
| 5,000 | the defaults, `--active 4`, or `--passive 1` | 200 | none |

### Bug 2: a long study of churn takes minutes, though only 200 nodes are live
In each round, ten nodes leave for good and ten new ones join:

```sh
{ printf 'join 200\nrun 60\n'; seq 50000 | sed 's/.*/crash 5%\njoin 10\nrun 1/'; echo report; } | tmp/main
```
It should take about half a minute. With `restart 100%` in place of `join 10`, it has as many live
nodes and rounds, sends more messages, and takes 30 s. **It took 6 min 18 s.** The time grows with the
square of the study's length: 5,000 rounds took 4.6 s, and 25,000 took 88 s. Unlike the scripts of the
earlier review, this one names no node. Rounds alone slow down too: `join 200`, `run 50000` took 19 s,
and 37 s after `join 100000`, `crash 100%`.

### For the owner to decide
These follow the written rules, but could mislead a study. Options are the defaults unless given.
1. **Nodes can join through each other in a circle, and stay apart for good.** `join 200`, `crash 30%`,
   `restart 100%`, `settle` wasn't repaired with 13 of 20 seeds, though every node is live. With
   `--seed 2` it leaves pieces of 111 and 89, which are the same 3,000 rounds later. In a settled
   network of 200, crashing and restarting each node in turn did it with 17 of 20 seeds. A `run 1` after
   the `join`, or after every 50 restarts, avoided it. NOTES.md says that a contact that has restarted
   isn't replaced, but README.md doesn't warn of this. Should the check look at such a newcomer too?
2. **Restarting node 0 cuts healthy links all over the network.** Take `join 20000`, `run 60`,
   `crash node 0`, `run 80`, `restart node 0`, `trace links`, `run 40`. Nodes drop 374 neighbors to make
   room, against 2 for node 1. With `--active 3` they drop 1,336 against 3, and the network is in up
   to five pieces. So the cost of a restart depends on the node's id, which only a comment in
   src/piece.stet hints at.
3. **Churn by `join` strands nodes, where churn by `restart` doesn't.** Bug 2's script, with 1,000
   rounds and then `settle`, wasn't repaired with 19 of 20 seeds. With `--seed 2` it left nine pieces,
   and 33 nodes outside the largest. With `restart 100%` it always was. README.md gives the limits that
   allow this, but not how readily steady churn meets them.
4. **A network with no live node is called "repaired",** as after `join 20`, `run 20`, `crash 100%`,
   `settle`. A study that counts verdicts would score a total outage as a success.
5. **A full mesh is slow.** `join 500`, `settle` with `--active 499 --passive 500` was stopped after
   100 s. With 1,000 nodes, a message takes several times as long at `--active 300` as at 5.
6. **A script whose lines end in CR alone is one line.** If it begins with a comment, nothing runs, and
   the program exits with 0.
