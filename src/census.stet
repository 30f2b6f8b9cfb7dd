// Measures the whole network from outside, as no node could.
import ./network { Network }
import ./rules { are_links_mutual, are_links_returned, holds_link, lacks_neighbors }
import ./view { Generation, Peer }

pub data Census {
  live: Size = 0,
  crashed: Size = 0,
  links: Size = 0,      // held at both ends, with the same generation
  one_sided: Size = 0,  // held by a live node, but not by its peer
  wanting: Size = 0,    // nodes with two or more free slots that other live nodes could fill
  spares: Size = 0,
  dead_spares: Size = 0,    // those that name a crashed node
  pieces: List<Size> = [],  // the size of each part that links connect, largest first
}

pub fn of(network: Network) -> Census {
  claim (result.one_sided == 0) == are_links_mutual(network.hosts)
  claim if result.one_sided == 0 {
    (result.wanting == 0)
      == every owner in 0..network.hosts.size { not lacks_neighbors(network, owner) }
  }

  var census = Census { live: network.live_peers().size, crashed: network.crashed_peers().size }
  possible_neighbors = min(network.settings.limits.active, census.live - 1)
  var neighbors = List.filled(network.hosts.size, List<Peer>())
  for owner, host in network.hosts {
    invariant (census.one_sided == 0)
      == every done in 0..owner { are_links_returned(network.hosts, done) }
    invariant if census.one_sided == 0 {
      (census.wanting == 0) == every done in 0..owner { not lacks_neighbors(network, done) }
    }

    invariant neighbors.size == network.hosts.size
    invariant every later in owner..neighbors.size { neighbors[later].is_empty() }

    :up(member) = host else continue
    spec earlier = census.one_sided
    for peer, link in member.view.active {
      invariant census.one_sided >= earlier
      invariant (census.one_sided == earlier) == every done, held in member.view.active {
        _rest.has(done) or holds_link(network.hosts, done, owner, held.generation)
      }

      invariant neighbors.size == network.hosts.size
      invariant every later in owner + 1..neighbors.size { neighbors[later].is_empty() }
      invariant if census.one_sided == 0 {
        neighbors[owner].size + _rest.size() == member.view.active.size
      }

      if holds(network, peer, owner, link.generation) {
        neighbors[owner].push(peer)
        if owner < peer { census.links += 1 }
      } else {
        census.one_sided += 1
      }
    }

    if possible_neighbors - neighbors[owner].size >= 2 { census.wanting += 1 }
    census.spares += member.view.passive.size
    census.dead_spares += member.view.passive.count(spare => not network.is_up(spare.peer))
  }

  census.pieces = piece_sizes(network.live_peers(), neighbors)
  census
}

fn holds(network: Network, owner: Peer, peer: Peer, generation: Generation) -> Bool {
  network.hosts[owner] is :up(member) and member.view.active.get(peer)?.generation == generation
}

fn piece_sizes(peers: [Peer], neighbors: [List<Peer>]) -> List<Size> {
  var sizes = List<Size>(), is_seen = List.filled(neighbors.size, false)
  for start in peers {
    var size: Size = 0, frontier: List<Peer> = [start]
    while frontier.pop() is some(peer) {
      if is_seen[peer] { continue }
      is_seen[peer] = true
      size += 1
      frontier.extend(neighbors[peer])
    }

    if size > 0 { sizes.push(size) }
  }

  sizes.sorted_by(size => -size)
}
