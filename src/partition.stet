// Which side of a partition each node is on. Only the simulator knows, and no node is told.
import ./view { Peer }

pub type Side = Int where it >= 0

pub type Partition {
  pub readonly is_in_force: Bool = false,  // Once it's healed, its sides are only for reports.
  pub readonly newest_side: Side = 0,
  moved: Map<Peer, Side> = Map(),  // the nodes that aren't on side 0
}
  claim every _, side in @moved { side <= @newest_side }

pub fn Partition.new() -> Partition { Partition {} }

pub fn Partition.side_of(self, peer: Peer) -> Side { @moved.get(peer) else 0 }

// A node's side as far as messages go, so 0 for everyone once the partition is healed.
pub fn Partition.side_in_force(self, peer: Peer) -> Side {
  if @is_in_force { @side_of(peer) } else { 0 }
}

// Whether a partition is in force, and has these two nodes on different sides.
pub fn Partition.separates(self, a: Peer, b: Peer) -> Bool {
  // The sides that `settle` judges are the ones that messages can't leave.
  claim result == (@side_in_force(a) != @side_in_force(b))

  @is_in_force and @side_of(a) != @side_of(b)
}

// Whether there has ever been a partition, healed or not.
pub fn Partition.has_happened(self) -> Bool { @newest_side > 0 }

// Moves these nodes to a new side. If no partition is in force, everyone starts from side 0.
pub fn Partition.split_off(edit self, peers: [Peer]) {
  claim @is_in_force and @newest_side == if old @is_in_force { old @newest_side + 1 } else { 1 }
  claim every peer: Peer {
    @side_of(peer) == if peers.has(peer) { @newest_side } else { (old self).side_in_force(peer) }
  }

  // The nodes that it moves are cut off from all the rest, and not from each other.
  claim every moved in peers {
    every other: Peer { @separates(moved, other) == not peers.has(other) }
  }

  if not @is_in_force { self = Partition { is_in_force: true } }
  @newest_side += 1
  for peer in peers { @moved[peer] = @newest_side }
}

// Puts a newcomer on its contact's side.
pub fn Partition.admit(edit self, newcomer: Peer, contact: Peer) {
  if @moved.get(contact) is some(side) { @moved[newcomer] = side }
}

pub fn Partition.heal(edit self) {
  claim every a: Peer {
    every b: Peer {
      not @separates(a, b) and @side_of(a) == (old self).side_of(a)
    }
  }

  @is_in_force = false
}
