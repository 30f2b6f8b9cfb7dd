// Measures the whole network from outside, as no node could. It only goes through the live nodes,
// since a long study can leave far more that have crashed.
import bitset { BitSet }
import ./network { Network }
import ./node { Node }
import ./partition { Side }
import ./rules {
  any_is_live, are_links_mutual, are_links_returned, holds_link, lacks_neighbors, live_on_side,
  neighbors_share_ids,
}
import ./view { Generation, Peer }

pub data Census {
  live: Size = 0,
  crashed: Size = 0,
  links: Size = 0,      // held at both ends, with the same generation
  one_sided: Size = 0,  // held by a live node, but not by its peer
  wanting: Size = 0,    // nodes with two or more free slots that the live nodes in reach could fill
  spares: Size = 0,
  dead_spares: Size = 0,    // those that name a crashed node
  pieces: List<Size> = [],  // the size of each part that links connect, largest first
  sides: Size = 1,          // how many a partition divides the live nodes into
}

pub data SideCensus {
  side: Side,
  live: Size = 0,
  pieces: Size = 0,      // by the links within the side
  links_out: Size = 0,   // held at both ends, to a node of another side
  spares_out: Size = 0,  // those that name a live node of another side
}

pub fn of(network: Network) -> Census {
  claim (result.one_sided == 0) == are_links_mutual(network.hosts)
  claim if result.one_sided == 0 {
    (result.wanting == 0)
      == every owner in 0..network.hosts.size { not lacks_neighbors(network, owner) }
  }

  claim (result.live > 0) == any_is_live(network.hosts)
  claim network.partition.is_in_force or result.sides == 1

  side_sizes = count_by_side(network)
  owners = network.live_peers()
  sides = max(side_sizes.count(size => size > 0), 1)
  var census = Census { live: owners.size, crashed: network.hosts.size - owners.size, sides }
  for at, owner in owners {
    invariant (census.one_sided == 0)
      == every done in owners[..at] { are_links_returned(network.hosts, done) }
    invariant if census.one_sided == 0 {
      (census.wanting == 0) == every done in owners[..at] { not lacks_neighbors(network, done) }
    }

    member = live_node(network, owner)
    var neighbors: Size = 0
    spec earlier = census.one_sided
    for peer, link in member.view.active {
      invariant (census.one_sided == earlier) == every done, held in member.view.active {
        _rest.has(done) or holds_link(network.hosts, done, owner, held.generation)
      }

      invariant if census.one_sided == 0 { neighbors + _rest.size() == member.view.active.size }

      if holds(network, peer, owner, link.generation) {
        neighbors += 1
        if owner < peer { census.links += 1 }
      } else {
        census.one_sided += 1
      }
    }

    others = side_sizes[network.partition.side_in_force(owner)] - 1
    possible_neighbors = min(network.settings.limits.active, others)
    if possible_neighbors - neighbors >= 2 { census.wanting += 1 }
    census.spares += member.view.passive.size
    census.dead_spares += member.view.passive.count(spare => not network.is_up(spare.peer))
  }

  census.pieces = pieces(network).map(members => members.size)
  census
}

// How many live nodes each side has. Unless a partition is in force, they're all on side 0.
fn count_by_side(network: Network) -> List<Size> {
  claim every side, count in result { count == live_on_side(network, side, network.hosts.size) }

  var counts = List.filled(network.partition.newest_side + 1, Size(0))
  live = network.live_peers()
  for at, peer in live {
    invariant every side, count in counts {
      count == live[..at].count(done => network.partition.side_in_force(done) == side)
    }

    counts[network.partition.side_in_force(peer)] += 1
  }

  counts
}

// Measures each side that has live nodes, in order, whether or not the partition has been healed.
pub fn of_sides(network: Network) -> List<SideCensus> {
  partition = network.partition
  var found = Map<Side, SideCensus>()
  for members in pieces_within(network, peer => partition.side_of(peer)) {
    side = partition.side_of(members[0])
    edit census = found.get_or_insert(side, SideCensus { side })
    census.live += members.size
    census.pieces += 1
    for owner in members {
      member = live_node(network, owner)
      census.links_out += member.view.active.count((peer, link) => {
        partition.side_of(peer) != side and holds(network, peer, owner, link.generation)
      })

      census.spares_out += member.view.passive.count(spare => {
        partition.side_of(spare.peer) != side and network.is_up(spare.peer)
      })
    }
  }

  found.values().sorted_by(census => census.side)
}

inline fn live_node(network: Network, peer: Peer) -> read Node {
  :up(member) = network.hosts[peer] else panic("the roster and the pieces have only live nodes")
  member
}

fn holds(network: Network, owner: Peer, peer: Peer, generation: Generation) -> Bool {
  network.hosts[owner] is :up(member) and member.view.active.get(peer)?.generation == generation
}

// The live nodes of each part that links connect, largest first. Of equal pieces, the one with the
// lowest id comes first.
pub fn pieces(network: Network) -> List<List<Peer>> { pieces_within(network, _ => 0) }

// The same, but without the links that lead from one side to another.
fn pieces_within(network: Network, side_of: fn(Peer) -> Side) -> List<List<Peer>> {
  // A bit for each crashed node is too little to notice, and a Set would slow a large report down.
  var found = List<List<Peer>>(), seen = BitSet.new()
  for start in network.live_peers() {
    if not seen.add(start) { continue }
    var members = List<Peer>(), frontier: List<Peer> = [start]
    while frontier.pop() is some(owner) {
      members.push(owner)
      for peer, link in live_node(network, owner).view.active {
        if seen.has(peer) or side_of(peer) != side_of(start) { continue }
        if not holds(network, peer, owner, link.generation) { continue }
        seen.add(peer)
        frontier.push(peer)
      }
    }

    found.push(members)
  }

  found.sort_by(members => -members.size)
  found
}

// The largest piece of each side that has live nodes, in order of id. Unless a partition is in
// force, the whole network is side 0.
pub fn largest_pieces(network: Network) -> Map<Side, List<Peer>> {
  partition = network.partition
  var largest = Map<Side, List<Peer>>()
  for members in pieces_within(network, peer => partition.side_in_force(peer)) {
    side = partition.side_in_force(members[0])
    if not largest.has(side) { largest[side] = members.sorted() }
  }

  largest
}

// Whether any two live neighbors go by different piece ids. Nodes of one piece may then still take
// each other for strangers, and cut links to make room for a bridge that isn't needed.
pub fn neighbors_disagree(network: Network) -> Bool {
  claim result == not neighbors_share_ids(network.hosts)

  network.live_peers().any(owner => {
    network.hosts[owner] is :up(member) and member.view.active.any((peer, _) => {
      network.hosts[peer] is :up(neighbor) and neighbor.piece_id() != member.piece_id()
    })
  })
}

// Whether any live node has a live node of another piece as a spare or as its contact, with no
// partition between them. Its scouts may then still unite the two.
pub fn one_piece_knows_another(network: Network) -> Bool {
  pieces(network).any(members => knows_outsider(network, members))
}

fn knows_outsider(network: Network, members: [Peer]) -> Bool {
  inside = Set.of(members)
  members.any(owner => {
    live_node(network, owner).acquaintances().any(peer => {
      network.is_up(peer) and not inside.has(peer) and not network.partition.separates(owner, peer)
    })
  })
}
