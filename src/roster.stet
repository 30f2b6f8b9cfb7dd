// A set of nodes in order of id, which can find the one at any position without listing the rest.
// It's a tree that divides the ids into ranges, and counts the members in each.
import bitset { BitSet }
import ./view { Peer }

const ids_per_leaf = 4096

// A leaf holds each member's distance from `start`. A branch has the members below `middle` in one
// part, and the rest in the other.
type Shape =
  | empty
  | leaf(start: Peer, offsets: BitSet)
  | branch(middle: Peer, below: Roster, rest: Roster)

pub type Roster { pub readonly size: Size = 0, shape: Shape = :empty }
  claim if @shape is :branch(middle, below, rest) {
    every peer: Peer {
      not (if peer < middle { rest.has(peer) } else { below.has(peer) })
    }
  }

pub spec fn is_rising(peers: [Peer]) -> Bool {
  every j in 0..peers.size {
    every i in 0..j { peers[i] < peers[j] }
  }
}

spec fn Shape.has(self, peer: Peer) -> Bool {
  match self {
    :empty => false
    :leaf(start, offsets) => offsets.has(peer - start)
    :branch(_, below, rest) => below.shape.has(peer) or rest.shape.has(peer)
  }
}

pub spec fn Roster.has(self, peer: Peer) -> Bool { @shape.has(peer) }

pub fn Roster.new() -> Roster { Roster {} }

// The member that has this many others before it.
pub fn Roster.at(self, position: Size) -> Peer {
  require position < @size

  match @shape {
    :empty => panic("a roster counts its members")
    :leaf(start, offsets) => start + number_at(offsets, position)
    :branch(_, below, rest) => if position < below.size {
      below.at(position)
    } else {
      rest.at(position - below.size)
    }
  }
}

// Skips 64 numbers at a time, until it comes to the word that has the one at this position.
fn number_at(numbers: BitSet, position: Size) -> Size {
  var left = position
  for at, word in numbers.key() {
    if left < word.count_ones() {
      var bits = word
      for _ in 0..left { bits &= bits - 1 }  // This clears the lowest bit.
      return 64 * at + bits.trailing_zeros()
    }

    left -= word.count_ones()
  }

  panic("a roster counts its members")
}

pub fn Roster.list(self) -> List<Peer> {
  claim is_rising(result)
  claim every peer: Peer { result.has(peer) == @has(peer) }

  var peers = List<Peer>()
  peers.reserve(@size)
  @append_to(edit peers)
  peers
}

fn Roster.append_to(self, edit found: List<Peer>) {
  proved require is_rising(found)
  proved require every peer: Peer {
    if @has(peer) {
      every earlier in found { earlier < peer }
    }
  }

  claim is_rising(found)
  claim every peer: Peer { found.has(peer) == ((old found).has(peer) or @has(peer)) }

  match @shape {
    :empty => {}
    :leaf(start, offsets) => for offset in offsets.list() { found.push(start + offset) }
    :branch(_, below, rest) => {
      below.append_to(edit found)
      rest.append_to(edit found)
    }
  }
}

pub fn Roster.add(edit self, peer: Peer) { @add_within(peer, 0, Int.max_value()) }

// This part of the tree is for the ids in `start..end`.
fn Roster.add_within(edit self, peer: Peer, start: Peer, end: Peer) {
  claim every other: Peer { @has(other) == (other == peer or (old self).has(other)) }

  // A range is halved, but the last, which has no real end, is cut at twice its start. So the depth
  // grows with the logarithm of an id, in whatever order the members come.
  if @shape is :empty {
    middle = start + min((end - start) / 2, max(start, ids_per_leaf))
    @shape = if end - start > ids_per_leaf {
      :branch(middle, Roster {}, Roster {})
    } else {
      :leaf(start, BitSet.new())
    }
  }

  match edit @shape {
    :empty => panic("the range has just been given a shape")
    :leaf(first, offsets) => if not offsets.add(peer - first) {
      panic("a member can't be added again")
    }
    :branch(middle, below, rest) => if peer < middle {
      below.add_within(peer, start, middle)
    } else {
      rest.add_within(peer, middle, end)
    }
  }

  @size += 1
}

pub fn Roster.remove(edit self, peer: Peer) {
  claim every other: Peer { @has(other) == (other != peer and (old self).has(other)) }

  is_vacated = match edit @shape {
    :empty => panic("only a member can be removed")
    :leaf(start, offsets) => {
      if not offsets.remove(peer - start) { panic("only a member can be removed") }
      offsets.is_empty()
    }
    :branch(middle, below, rest) => {
      if peer < middle { below.remove(peer) } else { rest.remove(peer) }
      below.shape is :empty and rest.shape is :empty
    }
  }

  // An empty range is let go, so that past members take no time to list.
  if is_vacated { @shape = :empty }
  @size -= 1
}
