// Knows which nodes are live, so that nothing has to go through the crashed ones, and draws the
// contacts that nodes join through.
import random { Rng }
import ./partition { Partition, Side }
import ./roster { Roster }
import ./view { Peer }

pub type LiveNodes {
  pub readonly all: Roster = Roster.new(),

  // The live nodes of each side that's in force. Keeping these takes time, and only a restart
  // during a partition needs them, so there are none until `track_sides` is called.
  by_side: List<Roster>? = none,
}

// The random choices for a node that restarts: its own generator's seed, and its contact.
pub data Draw { peer: Peer, seed: u64, contact: Peer? = none }

pub fn LiveNodes.new() -> LiveNodes { LiveNodes {} }

pub inline fn LiveNodes.add(edit self, peer: Peer, partition: Partition) {
  @all.add(peer)
  if edit @by_side is some(sides) { sides[partition.side_in_force(peer)].add(peer) }
}

pub inline fn LiveNodes.remove(edit self, peer: Peer, partition: Partition) {
  @all.remove(peer)
  if edit @by_side is some(sides) { sides[partition.side_in_force(peer)].remove(peer) }
}

// Moves the live ones among these nodes to a new side. `partition` has to be as it was before.
pub fn LiveNodes.split_off(
  edit self,
  peers: [Peer],
  partition: Partition,
  is_up: fn(Peer) -> Bool,
) {
  if edit @by_side is some(sides) {
    var moved = Roster.new()
    for peer in peers {
      if not is_up(peer) { continue }
      sides[partition.side_in_force(peer)].remove(peer)
      moved.add(peer)
    }

    sides.push(moved)
  }
}

pub fn LiveNodes.heal(edit self) {
  if edit @by_side is some(sides) {
    for side in sides.split_off(1) {
      for peer in side.list() { sides[0].add(peer) }
    }
  }
}

// Begins to keep the live nodes of each side, unless it already does.
pub fn LiveNodes.track_sides(edit self, partition: Partition) {
  if @by_side is not none { return }

  var sides = List.filled(partition.newest_side + 1, Roster.new())
  for peer in @all.list() { sides[partition.side_in_force(peer)].add(peer) }
  @by_side = sides
}

// Draws a newcomer's contact from all the live nodes. `newest` are those with the highest ids, in
// order. Naming them changes no pick, but saves a large join a search of the roster for each one.
pub inline fn LiveNodes.draw_for_join(self, newest: [Peer], edit rng: Rng) -> Peer? {
  if @all.size == 0 { return none }
  at = rng.below(@all.size)
  older = @all.size - newest.size
  if at < older { @all.at(at) } else { newest[at - older] }
}

// Nodes that restart together can join through each other. They count after those that were already
// live, and not in order of id, so the draws are made before any of them is added. During a
// partition, a node's own side comes first, so the sides have to be tracked by then.
pub fn LiveNodes.draw_for_restart(
  self,
  peers: [Peer],
  partition: Partition,
  edit rng: Rng,
  needs_contact: fn(Peer) -> Bool,
) -> List<Draw> {
  claim result.map(draw => draw.peer) == peers

  var draws = List<Draw>(), earlier_by_side = Map<Side, List<Peer>>()
  for at, peer in peers {
    var draw = Draw { peer, seed: rng.next() }
    is_newcomer = needs_contact(peer)
    if partition.is_in_force {
      sides = @by_side else panic("the sides are tracked before a restart during a partition")
      side = partition.side_of(peer)
      edit earlier = earlier_by_side.get_or_insert(side, [])
      if is_newcomer { draw.contact = choose(sides[side], earlier, edit rng) }
      earlier.push(peer)
    }

    if is_newcomer and draw.contact is none { draw.contact = choose(@all, peers[..at], edit rng) }
    draws.push(draw)
  }

  draws
}

// Picks any one of a roster's members, or of the `others`.
fn choose(roster: Roster, others: [Peer], edit rng: Rng) -> Peer? {
  if roster.size + others.size == 0 { return none }
  at = rng.below(roster.size + others.size)
  if at < roster.size { roster.at(at) } else { others[at - roster.size] }
}
