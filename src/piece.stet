// Lets a node tell which piece of the network it's in. A piece whose nodes are all full never asks
// for links, so without this it would stay cut off even though it has spares in another piece.
//
// A piece's id is that of its lowest node. That node sends out a beacon, which heartbeats pass on,
// and which ages at every tick, so that it dies out where the node can no longer be reached.
// A wrong id delays a needed link, or costs a needless one, for which full nodes drop others.
import ./view { Peer }

// This has to exceed the ticks that a beacon takes to cross a network that's in one piece. With two
// links each, a network of more than 81 nodes is too long for it, and so keeps cutting its links.
// Only tests run such a network, since the command refuses an `--active` below 3.
const max_beacon_age = 40

// Neighbors disagree while a new id is spreading, so scouts don't use one until it has lasted.
const ticks_until_steady = 10

// How long a piece that has been cut off takes to go by an id of its own, without faults.
pub const ticks_to_change_id = max_beacon_age + ticks_until_steady

pub data Beacon { piece_id: Peer, age: Size }

pub type Piece { owner: Peer, pub readonly beacon: Beacon, unchanged_ticks: Size = 0 }

pub fn Piece.new(owner: Peer) -> Piece {
  Piece { owner, beacon: Beacon { piece_id: owner, age: 0 } }
}

// The piece's id, or none if that has changed too recently to compare with another's.
pub fn Piece.steady_id(self) -> Peer? {
  if @unchanged_ticks >= ticks_until_steady { @beacon.piece_id } else { none }
}

pub fn Piece.tick(edit self) {
  @unchanged_ticks += 1
  if @beacon.piece_id == @owner { return }
  if @beacon.age < max_beacon_age { @beacon.age += 1 } else { self = Piece.new(@owner) }
}

// Keeps the lowest id, and the freshest news of it.
pub fn Piece.hear(edit self, beacon: Beacon) {
  if beacon.age >= max_beacon_age
      or (beacon.piece_id, beacon.age) >= (@beacon.piece_id, @beacon.age) {
    return
  }

  if beacon.piece_id != @beacon.piece_id { @unchanged_ticks = 0 }
  @beacon = beacon
}
