// The terms in which the rules about a whole network are claimed. Nothing in this file runs.
import ./network { Host, Network }
import ./partition { Partition }
import ./roster { is_rising }
import ./view { Generation, Peer, View }

pub spec fn is_live(hosts: [Host], peer: Peer) -> Bool { hosts.get(peer) is some(:up(_)) }

pub spec fn any_is_live(hosts: [Host]) -> Bool {
  any host in hosts { host is :up(_) }
}

// The live nodes below `count`, in order of id.
pub spec fn live_below(hosts: [Host], count: Int) -> [Peer] {
  claim is_rising(result)
  claim every peer: Peer { result.has(peer) == (peer < count and is_live(hosts, peer)) }
  claim if 0 <= count <= hosts.size { result.size == hosts[..count].count(host => host is :up(_)) }

  if count <= 0 { return [] }
  earlier = live_below(hosts, count - 1)
  if is_live(hosts, count - 1) { earlier + [count - 1] } else { earlier }
}

// The lists that a crashed node has saved.
pub spec fn last_view_of(hosts: [Host], peer: Peer) -> View? {
  if hosts.get(peer) is some(:down(_, saved)) { saved } else { none }
}

// Whether `peer`, if it had saved any peers, is now live with just those, and without a contact.
pub spec fn has_started_warm(before: [Host], after: [Host], peer: Peer) -> Bool {
  if last_view_of(before, peer) is some(view) and view.active.size + view.passive.size > 0 {
    after.get(peer) is some(:up(member))
      and member.view.is_warm_start_of(view)
      and member.contact is none
  }
}

pub spec fn others_are_untouched(before: [Host], after: [Host], peer: Peer) -> Bool {
  after.size == before.size
    and every id, host in before { id == peer or identical(after[id], host) }
}

// Whether `peer` is live, and no partition lies between it and `owner`.
pub spec fn is_in_reach(hosts: [Host], partition: Partition, owner: Peer, peer: Peer) -> Bool {
  is_live(hosts, peer) and not partition.separates(owner, peer)
}

// Whether `owner` is live, and holds a link to `peer` at this generation.
pub spec fn holds_link(hosts: [Host], owner: Peer, peer: Peer, generation: Generation) -> Bool {
  owner < hosts.size
    and hosts[owner] is :up(member)
    and member.view.active.get(peer) is some(link)
    and link.generation == generation
}

// Whether each link that `owner` holds is known at its other end, with the same generation.
pub spec fn are_links_returned(hosts: [Host], owner: Peer) -> Bool {
  if owner < hosts.size and hosts[owner] is :up(member) {
    every peer, link in member.view.active { holds_link(hosts, peer, owner, link.generation) }
  }
}

pub spec fn are_links_mutual(hosts: [Host]) -> Bool {
  every owner in 0..hosts.size { are_links_returned(hosts, owner) }
}

pub spec fn no_link_crosses(hosts: [Host], partition: Partition) -> Bool {
  every owner, host in hosts {
    if host is :up(member) {
      every peer, _ in member.view.active { not partition.separates(owner, peer) }
    }
  }
}

// Whether each link between two live nodes is known at both ends, with the same generation, unless
// it crosses a partition.
pub spec fn live_nodes_agree(hosts: [Host], partition: Partition) -> Bool {
  every owner, host in hosts {
    if host is :up(member) {
      every peer, link in member.view.active {
        if is_in_reach(hosts, partition, owner, peer) {
          holds_link(hosts, peer, owner, link.generation)
        }
      }
    }
  }
}

// Whether every two live neighbors go by the same piece id.
pub spec fn neighbors_share_ids(hosts: [Host]) -> Bool {
  every host in hosts {
    if host is :up(member) {
      every peer, _ in member.view.active {
        if hosts.get(peer) is some(:up(neighbor)) { neighbor.piece_id() == member.piece_id() }
      }
    }
  }
}

// How many of the nodes below `count` are live on this side.
pub spec fn live_on_side(network: Network, side: Int, count: Int) -> Int {
  live_below(network.hosts, count).count(peer => network.partition.side_in_force(peer) == side)
}

// Whether `owner` is live, and its side could give it at least two more neighbors than it has.
pub spec fn lacks_neighbors(network: Network, owner: Peer) -> Bool {
  owner < network.hosts.size
    and network.hosts[owner] is :up(member)
    and member.view.active.size + 2 <= network.settings.limits.active
    and member.view.active.size + 2
      < live_on_side(network, network.partition.side_in_force(owner), network.hosts.size)
}

// A node that's down has finished with every generation up to its saved counter.
pub spec fn stage(hosts: [Host], owner: Peer, peer: Peer) -> Int {
  match hosts.get(owner) {
    some(:up(member)) => member.stage(peer)
    some(:down(saved, _)) => 2 * saved + 1
    none => 1
  }
}

// What a stage that never falls means for a user: once a link has gone, however it went, any link
// that the node has with that peer afterwards has a later generation.
pub proof fn next_link_is_later(
  linked: [Host],
  unlinked: [Host],
  relinked: [Host],
  owner: Peer,
  peer: Peer,
  first: Generation,
  next: Generation,
) {
  require stage(linked, owner, peer) <= stage(unlinked, owner, peer) <= stage(relinked, owner, peer)
  require holds_link(linked, owner, peer, first), not holds_link(unlinked, owner, peer, first)
  require holds_link(relinked, owner, peer, next)
  claim next > first
}
