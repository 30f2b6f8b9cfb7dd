// What the tests of a whole network share.
import ./network { Network, Settings }
import ./node { Patience }
import ./view { ActiveLimit, Limits, PassiveLimit, Peer, View }

// With this few, generated values often name the same node or the same number.
pub type Few = Int where 0 <= it <= 7

pub fn as_peers(ids: Set<Few>) -> List<Peer> { ids.map(id => Peer(id)) }

// A network that these nodes have just joined. The defaults are the command's.
pub fn network_of(
  count: Size,
  seed: Int = 1,
  active: ActiveLimit = 5,
  passive: PassiveLimit = 30,
  patience: Patience = 5,
) -> Network {
  var network = Network.new(Settings { limits: Limits { active, passive }, patience, seed })
  network.join(count)
  network
}

pub fn run_rounds(edit network: Network, rounds: Int) {
  for _ in 0..rounds { network.run_round() }
}

// The live nodes in order of id, found without the network's help.
pub fn plain_live(network: Network) -> List<Peer> {
  List.filled_by(network.hosts.size, id => Peer(id)).filter(peer => network.hosts[peer] is :up(_))
}

// The live nodes on a node's side, or all of them if no partition is in force.
pub fn own_side(network: Network, owner: Peer) -> List<Peer> {
  partition = network.partition
  plain_live(network).filter(peer => {
    not partition.is_in_force or partition.side_of(peer) == partition.side_of(owner)
  })
}

pub fn live_views(network: Network) -> Map<Peer, View> {
  var views = Map<Peer, View>()
  for peer, host in network.hosts {
    if host is :up(member) { views[peer] = member.view }
  }

  views
}
