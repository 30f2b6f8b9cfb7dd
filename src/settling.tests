import ./helpers { Few, as_peers, live_views, network_of, own_side, run_rounds }
import ./steps { mix, play }
import ./view { Generation }

const bad_weather = Faults { loss: 20, repeat: 20, delay: 30, max_delay: 12 }

fn Outcome.is_repaired(self) -> Bool { @verdict is :repaired(_) }

type Sixteen = Int where 0 <= it < 16

fn among_sixteen(ids: Set<Sixteen>) -> List<Peer> { ids.map(id => Peer(id)) }

test "a network repairs itself after half of it crashes, and again when that half returns" {
  var network = network_of(60, each(1..=4))
  network.set_faults(bad_weather)
  run_rounds(edit network, 30)
  network.crash(network.live_peers().filter(peer => peer % 2 == 0))
  expect settle(edit network).is_repaired() and census.of(network).pieces == [30]
  expect network.wire.faults == bad_weather

  network.restart(network.crashed_peers())
  run_rounds(edit network, 10)
  expect settle(edit network).is_repaired() and census.of(network).pieces == [60]
  expect network.monitor.stale_disconnects > 0
}

test "a network comes back from an outage that cut every link" {
  var network = network_of(30, each(1..=4))
  run_rounds(edit network, 20)
  network.set_faults(Faults { loss: 100 })
  run_rounds(edit network, 200)
  expect census.of(network).links == 0
  expect settle(edit network).is_repaired() and census.of(network).pieces == [30]
}

test "a network comes back by itself when all of it crashes and restarts warm" {
  var network = network_of(60, each(1..=4))
  network.set_faults(bad_weather)
  run_rounds(edit network, 30)
  network.crash(network.live_peers())
  network.restart(network.crashed_peers(), is_warm: true)
  expect census.of(network).links == 0
  expect settle(edit network).is_repaired() and census.of(network).pieces == [60]
}

// Newcomers that join through each other form pieces that fill up before they've met.
test "a crowd that joins at once ends up in one piece, and then leaves its links alone" {
  var network = network_of(100, each(1..=6), active: 4)
  network.set_faults(Faults { delay: 30, max_delay: 4 })
  run_rounds(edit network, 20)
  expect settle(edit network).is_repaired()

  network.set_faults(Faults {})
  run_rounds(edit network, 10)
  before = live_views(network)
  run_rounds(edit network, 60)
  for owner, view in live_views(network) {
    for peer, link in before[owner].active {
      expect view.active.get(peer)?.generation == link.generation
    }
  }
}

test "full pieces unite even with the least patience" {
  var network = network_of(12, 6, active: 3, patience: 1)
  run_rounds(edit network, 10)
  expect census.of(network).pieces.size == 2 and census.of(network).links == 12 * 3 / 2
  expect settle(edit network).is_repaired()
}

test "a newcomer whose contact crashes after its check is reported as cut off" {
  var network = network_of(3)
  run_rounds(edit network, 5)
  network.set_faults(Faults { loss: 100 })
  network.join(1, contact: 0)
  run_rounds(edit network, 5)
  network.crash([0])
  outcome = settle(edit network)
  expect not outcome.is_repaired() and census.of(network).pieces == [2, 1]
  expect outcome.rounds == 6 + 50 + 4 * 5  // the patience and a round, 50 more, and every spare
}

// The survivors outnumber the newcomers, since a newcomer in the largest piece gets no help.
test "no newcomer is lost, whichever members crash before they can answer" (
  victims: Set<Few>,
  newcomers: Few,
  seed: Int,
) {
  var network = network_of(20, seed)
  run_rounds(edit network, 20)
  network.join(newcomers)
  network.crash(as_peers(victims))
  expect settle(edit network).is_repaired()
}

test "no node is left apart, whichever crash or restart before a round has run" (
  victims: Set<Sixteen>,
  returning: Set<Sixteen>,
  seed: Int,
) {
  var network = network_of(20, seed)
  network.crash(among_sixteen(victims))
  network.restart(among_sixteen(returning.intersection(victims)))
  _ = settle(edit network)
  expect census.of(network).pieces.size == 1
}

test "even one link that's only known at one end is a violation" {
  var network = network_of(2)
  run_rounds(edit network, 1)
  expect verdict_on(network) == :repaired(1)
  network.crash([1])
  expect verdict_on(network) fails :one_sided_links(1)
}

test "a network in one piece isn't repaired until its nodes have enough neighbors" {
  var network = network_of(1)
  network.join(3, contact: 0)
  run_rounds(edit network, 1)
  expect census.of(network).pieces == [4] and census.of(network).links == 3
  expect verdict_on(network) == :unrepaired(1)

  expect settle(edit network).is_repaired()
  for _, view in live_views(network) { expect view.active.size >= 2 }
}

// With this little patience, the wait for one-sided links ends long before the lists have filled.
test "settling goes on until no node lacks two neighbors" {
  var network = network_of(1, each(1..=4), active: 8, patience: 1)
  network.join(8, contact: 0)
  expect settle(edit network).is_repaired()
  for _, view in live_views(network) { expect view.active.size >= 7 }
}

// Follows the links that both ends hold, without the help of the monitor or the census.
type History { latest: Map<(Peer, Peer), Generation> = Map(), open: Set<(Peer, Peer)> = Set() }

// Returns whether every link is mutual.
fn History.check(edit self, network: Network) -> Bool {
  views = live_views(network)
  var open = Set<(Peer, Peer)>(), is_mutual = true
  for owner, view in views {
    for peer, link in view.active {
      if views.get(peer) is some(other) and other.active.get(owner)?.generation == link.generation {
        if @latest.get((owner, peer)) is some(earlier) {
          expect link.generation > earlier
            or link.generation == earlier and @open.has((owner, peer))
        }

        @latest[(owner, peer)] = link.generation
        open.add((owner, peer))
      } else {
        is_mutual = false
      }
    }
  }

  @open = open
  is_mutual
}

// Small lists and few nodes make the same pairs link, drop each other and link again.
test "whatever happens, connections get later generations, and settle with both ends agreed" (
  seed: Int,
  active: Few,
  passive: Few,
  patience: Few,
) {
  var network =
    network_of(8, seed, active: 2 + active / 3, passive: 1 + passive, patience: 1 + patience)
  var history = History {}
  network.set_faults(bad_weather)
  steps = mix([:join, :crash, :restart, :reboot, :some_rounds, :faults, :split_off, :heal], 40)
  play(edit network, steps, (_, call, after) => if call is :run_round { _ = history.check(after) })

  network.set_faults(Faults {})
  _ = settle(edit network)
  for _ in 0..5 {
    expect history.check(network)
    expect history.open.all(((owner, peer)) => own_side(network, owner).has(peer))
    network.run_round()
  }
}

// Whether some live node has a live node of its side but another piece as a spare or contact.
fn has_acquainted_pieces(network: Network) -> Bool {
  for members in census.pieces(network) {
    for owner in members {
      :up(member) = network.hosts[owner] else panic("a piece has only live nodes")
      var known = member.view.passive.map(spare => spare.peer)
      if member.contact is some(contact) { known.push(contact) }
      side = own_side(network, owner)
      if known.any(peer => side.has(peer) and not members.has(peer)) { return true }
    }
  }

  false
}

// The piece id in the heartbeat that a node would send a neighbor now. A repeated request draws
// one.
fn id_told(network: Network, owner: Peer, neighbor: Peer) -> Peer {
  :up(member) = network.hosts[owner] else panic("a settled network has no link to a crashed node")
  var asked = copy member
  :linked(_, beacon) = asked.handle(:receive(neighbor, :request(0, :polite)))[0].message
    else panic("a neighbor is told of its link")
  beacon.piece_id
}

fn has_disagreeing_neighbors(network: Network) -> Bool {
  live_views(network).any((owner, view) => {
    view.active.any((peer, _) => id_told(network, owner, peer) != id_told(network, peer, owner))
  })
}

// Whether each side is in one piece, no node lacks two neighbors that its side could give it, and
// neighbors go by the same piece id.
fn plain_is_repaired(network: Network) -> Bool {
  pieces = census.pieces(network).map(members => members.sorted())
  has_grown = live_views(network).all((owner, view) => {
    side = own_side(network, owner)
    pieces.has(side) and view.active.size + 2 > min(view.limits.active, side.size - 1)
  })

  has_grown and not has_disagreeing_neighbors(network)
}

fn plain_verdict(network: Network) -> Verdict {
  sides = Set.of(network.live_peers().map(peer => own_side(network, peer))).size
  if plain_is_repaired(network) { :repaired(sides) } else { :unrepaired(sides) }
}

// A slow `settle`, which follows README.md's words. The network must have had no faults.
fn plain_settle(edit network: Network) -> Outcome {
  patience = network.settings.patience
  wait = 50 + patience * min(network.settings.limits.passive, network.hosts.size)
  var rounds: Size = patience + 1
  run_rounds(edit network, rounds)
  if live_views(network).is_empty() { return Outcome { rounds, verdict: :outage } }
  for _ in 0..40 {
    for _ in 0..wait {
      if plain_is_repaired(network) { return Outcome { rounds, verdict: plain_verdict(network) } }
      network.run_round()
      rounds += 1
    }

    if not has_acquainted_pieces(network) and not has_disagreeing_neighbors(network) { break }
  }

  Outcome { rounds, verdict: plain_verdict(network) }
}

// With so few spares, pieces are slow to meet, and a crash can leave them strangers.
test "settle waits while one piece knows of another or neighbors disagree, and no longer" (
  victims: Set<Sixteen>,
  has_two_spares: Bool,
  seed: Int,
) {
  passive = if has_two_spares { 2 } else { 1 }
  var network = network_of(16, seed, active: 3, passive: passive, patience: 1)
  run_rounds(edit network, 3)
  network.crash(among_sixteen(victims))
  var twin = copy network
  expect settle(edit network) == plain_settle(edit twin)
}

test "settle waits for each side of a partition, and for the whole once it's healed" (
  first_cut: Set<Sixteen>,
  second_cut: Set<Sixteen>,
  victims: Set<Sixteen>,
  seed: Int,
) {
  var network = network_of(16, seed, active: 3, passive: 3, patience: 1)
  run_rounds(edit network, 10)
  for cut in [first_cut, second_cut] { network.split_off(among_sixteen(cut)) }
  network.crash(among_sixteen(victims))
  var twin = copy network
  expect settle(edit network) == plain_settle(edit twin)

  network.heal()
  twin.heal()
  expect settle(edit network) == plain_settle(edit twin)
}

test "a network is only repaired if a node is live, however few there are" (
  count: Few,
  survivors: Few,
  seed: Int,
) {
  var network = network_of(count, seed)
  run_rounds(edit network, 10)
  network.crash(network.live_peers().filter(peer => peer >= survivors))
  var twin = copy network
  expect settle(edit network) == plain_settle(edit twin)
}

// With two links each, a network of this size keeps splitting itself.
test "settle gives up after 40 waits, even if one piece still knows of another" {
  var network = network_of(90, 1, active: 2, passive: 2, patience: 1)
  expect settle(edit network) == Outcome { rounds: 2 + 40 * (50 + 2), verdict: :unrepaired(1) }
  expect has_acquainted_pieces(network)
}
