import ./census
import ./helpers { Few, as_peers, network_of, own_side, plain_live, run_rounds }
import ./steps { Call, Step, mix, play }
import ./view { Spare }

fn small_network(count: Size, seed: Int = 1) -> Network {
  network_of(count, seed, active: 4, passive: 12, patience: 3)
}

// A network of nodes that a test has prepared by hand.
pub fn network_with(settings: Settings, hosts: [Host]) -> Network {
  var fresh = Network.new(settings)
  fresh.checks.add_nodes(hosts.size)
  var live = LiveNodes.new()
  for peer, host in hosts {
    if host is :up(_) { live.add(peer, fresh.partition) }
  }

  Network { ..fresh, hosts, live }
}

fn Network.view_of(self, peer: Peer) -> View {
  :up(member) = @hosts[peer] else panic("the node is down")
  member.view
}

fn Network.generations_of(self, peer: Peer) -> Map<Peer, Generation> {
  Map.of(@view_of(peer).active.entry_list(), entry => (entry.key, entry.value.generation))
}

// The contact of each live node that has one.
fn Network.contacts(self) -> Map<Peer, Peer> {
  var contacts = Map<Peer, Peer>()
  for peer, host in @hosts {
    if host is :up(member) and member.contact is some(contact) { contacts[peer] = contact }
  }

  contacts
}

// ## Rounds, crashes and generations

test "in a network that's small enough, everyone links to everyone" (seed: Int) {
  var network = small_network(5, seed)
  run_rounds(edit network, 30)
  for peer in 0..5 { expect network.generations_of(peer).size == 4 }
}

test "a crashed node is dropped when its neighbors' patience runs out" {
  var network = small_network(3)
  run_rounds(edit network, 10)
  network.crash([2])
  expect network.live_peers() == [0, 1] and network.crashed_peers() == [2]
  run_rounds(edit network, 3)
  expect network.generations_of(0).has(2)
  run_rounds(edit network, 1)
  expect network.generations_of(0).keys() == [1] and network.generations_of(1).keys() == [0]
}

test "when both ends restart, their next link still has a later generation" {
  var network = small_network(2)
  run_rounds(edit network, 1)
  first = network.generations_of(0)[1]
  network.crash([0, 1])
  network.restart([0, 1], is_warm: each(false, true))
  expect network.generations_of(0).is_empty()
  run_rounds(edit network, 1)
  expect network.generations_of(0)[1] > first
  expect network.generations_of(0)[1] == network.generations_of(1)[0]
}

test "the monitor notices if the saved counters are lost" {
  var network = small_network(2)
  run_rounds(edit network, 1)
  network.crash([0, 1])
  network.hosts = [:down(0, none), :down(0, none)]
  network.restart([0, 1])
  expect network.run_round() fails :generation_fell(0, 1, 2, 2)
}

// ## Drawing contacts

test "newcomers can all join through one member" {
  var network = small_network(1)
  network.join(4, contact: 0)
  run_rounds(edit network, 1)
  expect network.generations_of(0).keys().sorted() == [1, 2, 3, 4]
}

test "newcomers that start together may join through each other" {
  network = small_network(20)
  contacts = network.hosts.filter_map(host => if host is :up(member) {
    member.view.passive.first()?.peer
  } else {
    none
  })

  expect contacts.size == 19 and Set.of(contacts).size > 5
}

test "a newcomer picks its contact as ever, and takes its side, also after healing" (
  is_healed: Bool,
  seed: Int,
) {
  var network = small_network(6, seed), whole = small_network(6, seed)
  network.split_off([0, 1])
  network.split_off([2, 3])
  if is_healed { network.heal() }
  network.join(20)
  whole.join(20)
  expect network.contacts() == whole.contacts()
  for peer in 6..26 {
    expect network.partition.side_of(peer) == network.partition.side_of(network.contacts()[peer])
  }
}

test "a founder is on side 0, even if every node before it is on another" {
  var network = small_network(2)
  network.split_off([0, 1])
  network.crash([0, 1])
  network.join(2)
  expect network.partition.side_of(2) == 0 and network.partition.side_of(3) == 0
}

test "during a partition, a node restarts through its own side if that has a live node" (
  moved: Set<Few>,
  victims: Set<Few>,
  seed: Int,
) {
  var network = small_network(8, seed)
  network.split_off(as_peers(moved))
  network.crash(as_peers(victims))
  var live = network.live_peers()
  network.restart(as_peers(victims))
  for peer in victims {
    expect network.partition.side_of(peer) == if moved.has(peer) { 1 } else { 0 }
    own = live.filter(other => network.partition.side_of(other) == network.partition.side_of(peer))
    if network.contacts().get(peer) is some(contact) {
      expect if own.is_empty() { live.has(contact) } else { own.has(contact) }
    } else {
      expect live.is_empty()
    }

    live.push(peer)
  }
}

test "contacts for restarts are spread over the side, and over all sides after healing" {
  (is_healed, expected): (Bool, List<Peer>) = each((false, [2, 3]), (true, [0, 1, 2, 3]))
  var network = small_network(5), contacts = Set<Peer>()
  network.split_off([2, 3, 4])
  if is_healed { network.heal() }
  for _ in 0..40 {
    network.crash([4])
    network.restart([4])
    contacts.add(network.contacts()[4])
  }

  expect contacts.keys().sorted() == expected
}

// Expects the contacts that a plain list of the live nodes gives newcomers. Each node draws its own
// seed first.
fn expect_join_contacts(before: Network, count: Size, after: Network) {
  var rng = copy before.rng, members = plain_live(before)
  contacts = after.contacts()
  for peer in before.hosts.size..before.hosts.size + count {
    _ = rng.next()
    expect contacts.get(peer) == rng.choice(members)
    members.push(peer)
  }
}

// The same for a restart, where a node's own side comes first, and a warm node may need no contact.
fn expect_restart_contacts(before: Network, peers: [Peer], is_warm: Bool, after: Network) {
  var rng = copy before.rng, members = plain_live(before)
  contacts = after.contacts()
  for peer in peers {
    _ = rng.next()
    own = members.filter(other => not after.partition.separates(peer, other))
    if is_warm and before.hosts[peer] is :down(_, some(view)) and not view.is_empty() {
      expect not contacts.has(peer)
    } else {
      expect contacts.get(peer) == rng.choice(if own.is_empty() { members } else { own })
    }

    members.push(peer)
  }
}

test "contacts are drawn from the live nodes in order of id, and then those that have just started" (
  seed: Int,
) {
  var network = small_network(8, seed)
  steps =
    mix([:join_some, :crash_some, :crash_all, :restart_some, :restart_all, :split_off, :heal], 30)
  play(edit network, steps, (before, call, after) => {
    if call is :join(count) { expect_join_contacts(before, count, after) }
    if call is :restart(peers, is_warm) { expect_restart_contacts(before, peers, is_warm, after) }
    expect after.live_peers() == plain_live(after)
  })
}

// ## The newcomer's check

// A newcomer or a founder that has yet to be checked. `age` counts the rounds since it started or
// got its contact, which is lost once it has crashed. A founder's is lost from the start.
data Unchecked { age: Int = 0, is_contact_lost: Bool = false }

// Follows the checks by README.md's words, without looking at the network's own record of them.
type Watcher { unchecked: Map<Peer, Unchecked> = Map() }

fn Watcher.watch(edit self, before: Network, call: Call, after: Network) {
  match call {
    :join(_) => for peer in before.hosts.size..after.hosts.size { @note_start(after, peer) }
    :restart(peers, _) => for peer in peers { @note_start(after, peer) }
    :crash(peers) => for peer in peers { @note_crash(after, peer) }
    :run_round => @expect_new_contacts(before, after)
    :split_off(_) | :heal | :set_faults(_) => {}
  }
}

// A node that has come back warm has spares but no contact, and isn't checked.
fn Watcher.note_start(edit self, network: Network, peer: Peer) {
  if network.contacts().has(peer) {
    @unchecked[peer] = Unchecked {}
  } else if network.view_of(peer).passive.is_empty() {
    @unchecked[peer] = Unchecked { is_contact_lost: true }
  }
}

fn Watcher.note_crash(edit self, network: Network, peer: Peer) {
  _ = @unchecked.swap_remove(peer)
  for other, contact in network.contacts() {
    if contact == peer and edit @unchecked.get(other) is some(node) { node.is_contact_lost = true }
  }
}

// Expects a round to have given new contacts to just the nodes whose checks call for them.
fn Watcher.expect_new_contacts(edit self, before: Network, after: Network) {
  expect after.partition == before.partition

  (earlier, contacts) = (before.contacts(), after.contacts())
  for peer in plain_live(after) {
    side = own_side(after, peer)
    is_cut_off = earlier.get(peer) is some(contact) and not side.has(contact)
    var needs_help = false
    if @unchecked.swap_remove(peer) is some(node) {
      if node.age + 1 < after.settings.patience {
        @unchecked[peer] = Unchecked { ..node, age: node.age + 1 }
      } else {
        needs_help = (node.is_contact_lost or is_cut_off)
          and not census.plain_pieces_among(after, side)[0].has(peer)
      }
    }

    if needs_help {
      expect contacts.get(peer) is some(contact)
        and census.plain_pieces_among(after, side)[0].has(contact)
      @unchecked[peer] = Unchecked {}
    } else {
      expect contacts.get(peer) == earlier.get(peer)
    }
  }
}

type ShortPatience = Int where 1 <= it <= 3

test "a node gets a new contact exactly when its check calls for one" (
  patience: ShortPatience,
  seed: Int,
) {
  var network = network_of(8, seed, active: 3, passive: 2, patience: patience), watcher = Watcher {}
  for peer in 0..8 { watcher.note_start(network, peer) }
  kinds: List<Step> = [
    :join,
    :crash,
    :crash_all,
    :reboot,
    :restart_all,
    :outage,
    :split_off,
    :heal,
    :round,
    :two_rounds,
  ]
  steps = mix(kinds, 40) + List.filled(patience + 1, Step.round)
  play(edit network, steps, (before, call, after) => watcher.watch(before, call, after))
}

test "new contacts are spread over the largest piece" {
  var network = small_network(5)
  run_rounds(edit network, 30)
  network.join(40, contact: 0)
  network.crash([0])
  run_rounds(edit network, 3)
  contacts = network.contacts().filter((peer, _) => peer >= 5).values()
  expect Set.of(contacts).keys().sorted() == [1, 2, 3, 4]
}

test "a stranded newcomer keeps the links that it has, and brings its piece along" {
  var network = small_network(5)
  run_rounds(edit network, 30)
  network.join(1, contact: 0)
  network.join(1, contact: 5)
  network.crash([0])
  run_rounds(edit network, 2)
  links = network.generations_of(5)
  run_rounds(edit network, 1)
  expect network.contacts()[5] != 0 and network.contacts()[6] == 5
  expect links.has(6) and network.generations_of(5) == links
  run_rounds(edit network, 1)
  expect census.of(network).pieces == [6]
}

// ## Warm restarts

// The spares that a warm restart would give a live node, by README.md's words.
fn Network.address_book(self, owner: Peer) -> List<Spare> {
  view = @view_of(owner)
  var book = List<Spare>()
  for peer in 0..@hosts.size {
    if view.active.has(peer) { book.push(Spare { peer }) }
  }

  for spare in view.passive { book.push(spare) }
  while book.size > @settings.limits.passive { _ = book.pop() }
  book
}

// Expects a node that has restarted warm to have just `book`, or to have started cold if that's
// empty.
fn expect_warm_start(before: Network, peer: Peer, book: [Spare], after: Network) {
  var cold = copy before, rng = copy after.rng
  cold.restart([peer])
  if book.is_empty() {
    expect after.view_of(peer) == cold.view_of(peer) and after.contacts() == cold.contacts()
    expect after.checks == cold.checks and rng.next() == cold.rng.next()
  } else {
    expect after.view_of(peer).active.is_empty() and after.view_of(peer).passive == book
    expect not after.contacts().has(peer) and not after.checks.pending.has(peer)
    expect after.partition == cold.partition
  }
}

test "a warm restart brings back the peers of the latest crash, whatever has happened since" (
  passive: Few,
  seed: Int,
) {
  var network = network_of(8, seed, active: 3, passive: 1 + passive, patience: 2)
  var books = Map<Peer, List<Spare>>()
  steps = mix([:crash_or_restart, :outage, :split_off, :some_rounds], 40)
  play(edit network, steps, (before, call, after) => {
    if call is :crash([peer]) { books[peer] = before.address_book(peer) }
    if call is :restart([peer], true) { expect_warm_start(before, peer, books[peer], after) }
  })

  for peer in network.crashed_peers() {
    before = copy network
    network.restart([peer], is_warm: true)
    expect_warm_start(before, peer, books[peer], network)
  }
}

// Node 0 founded the network, and crashes before it hears of anyone.
test "a node that knew no one can join through one that has just come back warm" (seed: Int) {
  var network = small_network(1, seed)
  network.join(3, contact: 0)
  network.split_off([0, 1])
  network.crash([0, 1])
  network.restart([1, 0], is_warm: true)
  expect network.contacts() == Map.of_pairs([(0, 1), (2, 0), (3, 0)])
  expect network.checks.pending.has(0) and not network.checks.pending.has(1)
}

test "a warm restart doesn't bring back the check that a crash canceled" {
  var network = small_network(5)
  run_rounds(edit network, 30)
  network.join(1, contact: 0)
  network.crash([0, 5])
  network.restart([5], is_warm: true)
  run_rounds(edit network, 20)
  expect not network.contacts().has(5) and census.of(network).pieces == [4, 1]
}
