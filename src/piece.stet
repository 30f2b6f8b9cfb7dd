// Lets a node tell which piece of the network it's in. A piece whose nodes are all full never asks
// for links, so without this it would stay cut off even though it has spares in another piece.
//
// A piece is named by its lowest id. That node is the source of a beacon, which heartbeats pass on,
// and which ages at every tick, so that it dies out where its source can no longer be reached.
// A wrong name delays a needed link, or costs a needless one, for which full nodes drop others.
import ./view { Peer }

// This has to exceed the ticks that a beacon takes to cross a network that's in one piece. With two
// links each, a network of more than 81 nodes is too long for it, and so keeps cutting its links.
const max_beacon_age = 40

// Neighbors disagree while a new name is spreading, so a name isn't used until it has lasted.
const ticks_until_steady = 10

// How long a piece that has been cut off takes to go by a name of its own, without faults.
pub const ticks_to_rename = max_beacon_age + ticks_until_steady

pub data Beacon { source: Peer, age: Size }

pub type Piece { owner: Peer, pub readonly beacon: Beacon, unchanged_ticks: Size = 0 }

pub fn Piece.new(owner: Peer) -> Piece { Piece { owner, beacon: Beacon { source: owner, age: 0 } } }

pub fn Piece.name(self) -> Peer? {
  if @unchanged_ticks >= ticks_until_steady { @beacon.source } else { none }
}

pub fn Piece.tick(edit self) {
  @unchanged_ticks += 1
  if @beacon.source == @owner { return }
  if @beacon.age < max_beacon_age { @beacon.age += 1 } else { self = Piece.new(@owner) }
}

// Keeps the lowest source, and the freshest news of it.
pub fn Piece.hear(edit self, beacon: Beacon) {
  if beacon.age >= max_beacon_age or (beacon.source, beacon.age) >= (@beacon.source, @beacon.age) {
    return
  }

  if beacon.source != @beacon.source { @unchanged_ticks = 0 }
  @beacon = beacon
}
