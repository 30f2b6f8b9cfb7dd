// The terms in which the rules about a whole network are claimed. Nothing in this file runs.
import ./network { Host, Network }
import ./view { Generation, Peer }

pub spec fn is_live(hosts: [Host], peer: Peer) -> Bool { hosts.get(peer) is some(:up(_)) }

// Whether `owner` is live, and holds a link to `peer` at this generation.
pub spec fn holds_link(hosts: [Host], owner: Peer, peer: Peer, generation: Generation) -> Bool {
  owner < hosts.size
    and hosts[owner] is :up(member)
    and member.view.active.get(peer) is some(link)
    and link.generation == generation
}

// Whether each link that `owner` holds is known at its other end, with the same generation.
pub spec fn are_links_returned(hosts: [Host], owner: Peer) -> Bool {
  if owner < hosts.size and hosts[owner] is :up(member) {
    every peer, link in member.view.active { holds_link(hosts, peer, owner, link.generation) }
  }
}

pub spec fn are_links_mutual(hosts: [Host]) -> Bool {
  every owner in 0..hosts.size { are_links_returned(hosts, owner) }
}

// Whether each link between two live nodes is known at both ends, with the same generation.
pub spec fn live_nodes_agree(hosts: [Host]) -> Bool {
  every owner, host in hosts {
    if host is :up(member) {
      every peer, link in member.view.active {
        if is_live(hosts, peer) { holds_link(hosts, peer, owner, link.generation) }
      }
    }
  }
}

// Whether `owner` is live, and could have at least two more neighbors than it has.
pub spec fn lacks_neighbors(network: Network, owner: Peer) -> Bool {
  owner < network.hosts.size
    and network.hosts[owner] is :up(member)
    and member.view.active.size + 2 <= network.settings.limits.active
    and member.view.active.size + 2 < network.hosts.count(host => host is :up(_))
}

// A node that's down has finished with every generation up to its saved counter.
pub spec fn stage(hosts: [Host], owner: Peer, peer: Peer) -> Int {
  match hosts.get(owner) {
    some(:up(member)) => member.stage(peer)
    some(:down(saved)) => 2 * saved + 1
    none => 1
  }
}

// What a stage that never falls means for a user: once a link has gone, however it went, any link
// that the node has with that peer afterwards has a later generation.
pub proof fn next_link_is_later(
  linked: [Host],
  unlinked: [Host],
  relinked: [Host],
  owner: Peer,
  peer: Peer,
  first: Generation,
  next: Generation,
) {
  require stage(linked, owner, peer) <= stage(unlinked, owner, peer) <= stage(relinked, owner, peer)
  require holds_link(linked, owner, peer, first), not holds_link(unlinked, owner, peer, first)
  require holds_link(relinked, owner, peer, next)
  claim next > first
}
