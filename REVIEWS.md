# Reviews

## 2027-01-07, after warm restarts
One bug, which is about speed. No wrong answer or broken rule was found.

### Tried
- 3,000 random scripts, with random limits, that mix faults, joins, crashes, both kinds of restart,
  partitions and `settle`. A separate checker followed `trace messages` and `show`, and checked the
  lists, generations, each message's fate, warm spares, `report`, `sides`, the verdicts, and the counts
  of lost, blocked and stale messages. All agreed, and traces and reports changed no run's totals.
- Odd scripts (empty, CR LF, a byte order mark, bad UTF-8, huge numbers, a misplaced `warm`), extreme
  seeds and limits, a folder or a link as the script, a full disk, and the program piped into itself.
- 100,000 nodes, networks joined as a chain or a star, crashes of up to 95%, and long cuts.

### Bug: a script that names its nodes one at a time takes minutes on a large network
This restarts each of 100,000 nodes in turn, and runs no round:

```sh
{ echo 'join 100000'; seq 0 99999 | sed 's/.*/crash node &\nrestart node & warm/'; echo report; } | tmp/main
```
It should take about a second. Each line touches one node, README.md offers networks of this size,
and `crash 100%` with `restart 100% warm` prints the same report in 0.2 s. **It took 4 min 24 s.**
Naming nodes is the only way to replay a log of failures, or to choose who joins through whom.

Joins do the same. `join 1`, and then `join 1 via node K` for K = 0, 1, 2 and so on, took 16 s for
50,000 nodes and 72 s for 100,000, and was stopped after 5 minutes for 200,000.
`join 199999 via node 0` takes 0.1 s.

### For the owner to decide
These follow the written rules, but could mislead a study. Options are the defaults unless given.
1. **After a warm restart, a long cut doesn't heal.** Take `join 200`, `run 60`, `crash 100%`,
   `restart 100% warm`, `run 20`, `partition 50%`, `run 1000`, `heal`, `settle`. The halves stayed apart
   with all of 10 seeds. Without the crash and restart, they reunited with all 10. So healing a long
   cut rests on the nodes' contacts, which a warm restart doesn't bring back. README.md gives each
   limit, but not the two together. Should a node's disk hold its contact too?
2. **Survivors that knew each other can end up apart.** After `join 1000`, `run 60`, `crash 90%`, the
   lists still connect all 100 survivors, and node 743 has 529 as a spare. After `settle`, 529 is alone
   and forgotten. With 20,000 nodes and `crash 95%`, the lists connect 484 survivors, but the largest
   piece ends up with 328. README.md speaks only of survivors that know nothing of each other.
3. **The founder can be stranded,** since it gets no check. `join 200`, `crash 20%`, `settle` leaves
   node 0 and five others apart from the rest. It said "NOT fully repaired" with 5 of 20 seeds.
4. **"NOT fully repaired" can be said of a network in one piece that has had no fault.** `join 100`,
   `settle` with `--active 99` said it with 8 of 20 seeds, such as `--seed 2`. Some nodes are still two
   neighbors short when the wait ends, and the verdict doesn't say so.
5. **A warm restart with few spares splits the network,** even if everyone comes back. README.md's study
   of an outage, without its `run 3`, was not repaired with 20 of 20 seeds at `--passive 1`, 17 at 2,
   2 at 3, and none at 5. Old neighbors that don't fit are forgotten (see NOTES.md's open question).
6. **`settle` runs every round of a long delay,** and prints nothing meanwhile. `join 3`,
   `delay 100% up to 4294967295`, `run 1`, `settle` was stopped after 20 s.

A round of 100,000 nodes took 0.7 s here, where README.md says a fifth of a second. That may be the
machine. The memory was as it says.
