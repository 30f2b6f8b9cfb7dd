import ./census
import ./helpers { Few, as_peers, network_of, own_side, plain_live, run_rounds }
import ./view { Spare }

fn small_network(count: Size, seed: Int = 1) -> Network {
  network_of(count, seed, active: 4, passive: 12, patience: 3)
}

// A network of nodes that a test has prepared by hand.
pub fn network_with(settings: Settings, hosts: [Host]) -> Network {
  var fresh = Network.new(settings)
  fresh.checks.add_nodes(hosts.size)
  var live = LiveNodes.new()
  for peer, host in hosts {
    if host is :up(_) { live.add(peer, fresh.partition) }
  }

  Network { ..fresh, hosts, live }
}

fn Network.view_of(self, peer: Peer) -> View {
  :up(member) = @hosts[peer] else panic("the node is down")
  member.view
}

fn Network.generations_of(self, peer: Peer) -> Map<Peer, Generation> {
  Map.of(@view_of(peer).active.entry_list(), entry => (entry.key, entry.value.generation))
}

test "in a network that's small enough, everyone links to everyone" (seed: Int) {
  var network = small_network(5, seed)
  run_rounds(edit network, 30)
  for peer in 0..5 { expect network.generations_of(peer).size == 4 }
}

test "newcomers can all join through one member" {
  var network = small_network(1)
  network.join(4, contact: 0)
  run_rounds(edit network, 1)
  expect network.generations_of(0).keys().sorted() == [1, 2, 3, 4]
}

test "newcomers that start together may join through each other" {
  network = small_network(20)
  contacts = network.hosts.filter_map(host => if host is :up(member) {
    member.view.passive.first()?.peer
  } else {
    none
  })

  expect contacts.size == 19 and Set.of(contacts).size > 5
}

test "a crashed node is dropped when its neighbors' patience runs out" {
  var network = small_network(3)
  run_rounds(edit network, 10)
  network.crash([2])
  expect network.live_peers() == [0, 1] and network.crashed_peers() == [2]
  run_rounds(edit network, 3)
  expect network.generations_of(0).has(2)
  run_rounds(edit network, 1)
  expect network.generations_of(0).keys() == [1] and network.generations_of(1).keys() == [0]
}

test "when both ends restart, their next link still has a later generation" {
  var network = small_network(2)
  run_rounds(edit network, 1)
  first = network.generations_of(0)[1]
  network.crash([0, 1])
  network.restart([0, 1], is_warm: each(false, true))
  expect network.generations_of(0).is_empty()
  run_rounds(edit network, 1)
  expect network.generations_of(0)[1] > first
  expect network.generations_of(0)[1] == network.generations_of(1)[0]
}

test "the monitor notices if the saved counters are lost" {
  var network = small_network(2)
  run_rounds(edit network, 1)
  network.crash([0, 1])
  network.hosts = [:down(0, none), :down(0, none)]
  network.restart([0, 1])
  expect network.run_round() fails :generation_fell(0, 1, 2, 2)
}

// The contact of each live node that has one.
fn Network.contacts(self) -> Map<Peer, Peer> {
  var contacts = Map<Peer, Peer>()
  for peer, host in @hosts {
    if host is :up(member) and member.contact is some(contact) { contacts[peer] = contact }
  }

  contacts
}

// A newcomer or a founder that has yet to be checked. `age` counts the rounds since it started or
// got its contact, which is lost once it has crashed. A founder's is lost from the start.
data Unchecked { age: Int = 0, is_contact_lost: Bool = false }

// Follows the checks by README.md's words, without looking at the network's own record of them.
type Watched { network: Network, unchecked: Map<Peer, Unchecked> = Map() }

fn Watched.join(edit self) {
  @network.join(1)
  @note_start(@network.hosts.size - 1)
}

fn Watched.restart(edit self, peers: [Peer], is_warm: Bool) {
  @network.restart(peers, is_warm)
  for peer in peers { @note_start(peer) }
}

// A node that has come back warm has spares but no contact, and isn't checked.
fn Watched.note_start(edit self, peer: Peer) {
  if @network.contacts().has(peer) {
    @unchecked[peer] = Unchecked {}
  } else if @network.view_of(peer).passive.is_empty() {
    @unchecked[peer] = Unchecked { is_contact_lost: true }
  }
}

fn Watched.crash(edit self, peer: Peer) {
  if not @network.is_up(peer) { return }
  @network.crash([peer])
  _ = @unchecked.swap_remove(peer)
  for other, contact in @network.contacts() {
    if contact == peer and edit @unchecked.get(other) is some(node) { node.is_contact_lost = true }
  }
}

// Runs a round, and expects new contacts for just the nodes whose checks call for them.
fn Watched.run_round(edit self) {
  before = @network.contacts()
  sides = copy @network.partition
  @network.run_round()
  after = @network.contacts()
  expect @network.partition == sides

  for peer in @network.live_peers() {
    seen = own_side(@network, peer)
    is_cut_off = before.get(peer) is some(contact) and not seen.has(contact)
    var needs_help = false
    if @unchecked.swap_remove(peer) is some(node) {
      if node.age + 1 < @network.settings.patience {
        @unchecked[peer] = Unchecked { ..node, age: node.age + 1 }
      } else {
        needs_help = (node.is_contact_lost or is_cut_off)
          and not census.plain_pieces_among(@network, seen)[0].has(peer)
      }
    }

    if needs_help {
      expect after.get(peer) is some(contact)
        and census.plain_pieces_among(@network, seen)[0].has(contact)
      @unchecked[peer] = Unchecked {}
    } else {
      expect after.get(peer) == before.get(peer)
    }
  }
}

type ShortPatience = Int where 1 <= it <= 3

type Churn =
  | join
  | crash(Few)
  | crash_all
  | reboot(Few, is_warm: Bool)
  | restart_all(is_warm: Bool)
  | outage(Bool)
  | split_off(Set<Few>)
  | heal
  | round
  | two_rounds

type Churns = List<Churn> where it.size <= 40

test "a node gets a new contact exactly when its check calls for one" (
  steps: Churns,
  patience: ShortPatience,
  seed: Int,
) {
  var watched = Watched { network: network_of(0, seed, active: 3, passive: 2, patience: patience) }
  for _ in 0..8 { watched.join() }
  for step in steps {
    match step {
      :join => watched.join()
      :crash(peer) => watched.crash(peer)
      :crash_all => for peer in watched.network.live_peers() { watched.crash(peer) }
      :reboot(peer, is_warm) => {
        watched.crash(peer)
        watched.restart([peer], is_warm)
      }
      :restart_all(is_warm) => watched.restart(watched.network.crashed_peers().reversed(), is_warm)
      :outage(is_on) => watched.network.set_faults(Faults { loss: if is_on { 100 } else { 0 } })
      :split_off(peers) => watched.network.split_off(as_peers(peers))
      :heal => watched.network.heal()
      :round => watched.run_round()
      :two_rounds => for _ in 0..2 { watched.run_round() }
    }
  }

  for _ in 0..=patience { watched.run_round() }
}

test "new contacts are spread over the largest piece" {
  var network = small_network(5)
  run_rounds(edit network, 30)
  network.join(40, contact: 0)
  network.crash([0])
  run_rounds(edit network, 3)
  contacts = network.contacts().filter((peer, _) => peer >= 5).values()
  expect Set.of(contacts).keys().sorted() == [1, 2, 3, 4]
}

test "a stranded newcomer keeps the links that it has, and brings its piece along" {
  var network = small_network(5)
  run_rounds(edit network, 30)
  network.join(1, contact: 0)
  network.join(1, contact: 5)
  network.crash([0])
  run_rounds(edit network, 2)
  links = network.generations_of(5)
  run_rounds(edit network, 1)
  expect network.contacts()[5] != 0 and network.contacts()[6] == 5
  expect links.has(6) and network.generations_of(5) == links
  run_rounds(edit network, 1)
  expect census.of(network).pieces == [6]
}

test "a newcomer picks its contact as ever, and takes its side, also after healing" (
  is_healed: Bool,
  seed: Int,
) {
  var network = small_network(6, seed), whole = small_network(6, seed)
  network.split_off([0, 1])
  network.split_off([2, 3])
  if is_healed { network.heal() }
  network.join(20)
  whole.join(20)
  expect network.contacts() == whole.contacts()
  for peer in 6..26 {
    expect network.partition.side_of(peer) == network.partition.side_of(network.contacts()[peer])
  }
}

test "a founder is on side 0, even if every node before it is on another" {
  var network = small_network(2)
  network.split_off([0, 1])
  network.crash([0, 1])
  network.join(2)
  expect network.partition.side_of(2) == 0 and network.partition.side_of(3) == 0
}

test "during a partition, a node restarts through its own side if that has a live node" (
  moved: Set<Few>,
  victims: Set<Few>,
  seed: Int,
) {
  var network = small_network(8, seed)
  network.split_off(as_peers(moved))
  network.crash(as_peers(victims))
  var live = network.live_peers()
  network.restart(as_peers(victims))
  for peer in victims {
    expect network.partition.side_of(peer) == if moved.has(peer) { 1 } else { 0 }
    own = live.filter(other => network.partition.side_of(other) == network.partition.side_of(peer))
    if network.contacts().get(peer) is some(contact) {
      expect if own.is_empty() { live.has(contact) } else { own.has(contact) }
    } else {
      expect live.is_empty()
    }

    live.push(peer)
  }
}

test "contacts for restarts are spread over the side, and over all sides after healing" {
  (is_healed, expected): (Bool, List<Peer>) = each((false, [2, 3]), (true, [0, 1, 2, 3]))
  var network = small_network(5), contacts = Set<Peer>()
  network.split_off([2, 3, 4])
  if is_healed { network.heal() }
  for _ in 0..40 {
    network.crash([4])
    network.restart([4])
    contacts.add(network.contacts()[4])
  }

  expect contacts.keys().sorted() == expected
}

// Adds newcomers, and expects the contacts that a plain list of the live nodes gives. Each node
// draws its own seed first.
fn Network.join_checked(edit self, count: Size) {
  var rng = copy @rng, members = plain_live(self)
  first = @hosts.size
  @join(count)
  contacts = @contacts()
  for peer in first..first + count {
    _ = rng.next()
    expect contacts.get(peer) == rng.choice(members)
    members.push(peer)
  }
}

// The same for a restart, where a node's own side comes first, and a warm node may need no contact.
fn Network.restart_checked(edit self, peers: [Peer], is_warm: Bool) {
  var rng = copy @rng, members = plain_live(self)
  before = copy @hosts
  @restart(peers, is_warm)
  contacts = @contacts()
  for peer in peers {
    _ = rng.next()
    own = members.filter(other => not @partition.separates(peer, other))
    if is_warm and before[peer] is :down(_, some(view)) and not view.is_empty() {
      expect not contacts.has(peer)
    } else {
      expect contacts.get(peer) == rng.choice(if own.is_empty() { members } else { own })
    }

    members.push(peer)
  }
}

type Turnover =
  | join(Few)
  | crash(Set<Few>)
  | crash_all
  | restart(Set<Few>, is_warm: Bool)
  | restart_all(is_warm: Bool)
  | split_off(Set<Few>)
  | heal

type Turnovers = List<Turnover> where it.size <= 30

test "contacts are drawn from the live nodes in order of id, and then those that have just started" (
  steps: Turnovers,
  seed: Int,
) {
  var network = small_network(8, seed)
  for step in steps {
    match step {
      :join(count) => network.join_checked(count)
      :crash(peers) => network.crash(as_peers(peers).filter(peer => network.is_up(peer)))
      :crash_all => network.crash(plain_live(network))
      :restart(peers, is_warm) =>
        network.restart_checked(as_peers(peers).filter(peer => not network.is_up(peer)), is_warm)
      :restart_all(is_warm) => network.restart_checked(network.crashed_peers().reversed(), is_warm)
      :split_off(peers) => network.split_off(as_peers(peers))
      :heal => network.heal()
    }

    expect network.live_peers() == plain_live(network)
  }
}

// The spares that a warm restart would give a live node, by README.md's words.
fn Network.address_book(self, owner: Peer) -> List<Spare> {
  view = @view_of(owner)
  var book = List<Spare>()
  for peer in 0..@hosts.size {
    if view.active.has(peer) { book.push(Spare { peer }) }
  }

  for spare in view.passive { book.push(spare) }
  while book.size > @settings.limits.passive { _ = book.pop() }
  book
}

// Restarts a node warm, and expects it to have just `book`, or to start cold if that's empty.
fn Network.restart_with(edit self, peer: Peer, book: [Spare]) {
  var cold = copy self
  cold.restart([peer])
  @restart([peer], is_warm: true)
  if book.is_empty() {
    expect @view_of(peer) == cold.view_of(peer) and @contacts() == cold.contacts()
    expect @checks == cold.checks and @rng.next() == cold.rng.next()
  } else {
    expect @view_of(peer).active.is_empty() and @view_of(peer).passive == book
    expect not @contacts().has(peer) and not @checks.pending.has(peer)
    expect @partition == cold.partition
  }
}

type Mishap = crash_or_restart(Few, is_warm: Bool) | outage(Bool) | split_off(Set<Few>) | run(Few)
type Mishaps = List<Mishap> where it.size <= 40

test "a warm restart brings back the peers of the latest crash, whatever has happened since" (
  steps: Mishaps,
  passive: Few,
  seed: Int,
) {
  var network = network_of(8, seed, active: 3, passive: 1 + passive, patience: 2)
  var books = Map<Peer, List<Spare>>()
  for step in steps {
    match step {
      :crash_or_restart(peer, is_warm) => if network.is_up(peer) {
        books[peer] = network.address_book(peer)
        network.crash([peer])
      } else if is_warm {
        network.restart_with(peer, books[peer])
      } else {
        network.restart([peer])
      }
      :outage(is_on) => network.set_faults(Faults { loss: if is_on { 100 } else { 0 } })
      :split_off(peers) => network.split_off(as_peers(peers))
      :run(rounds) => run_rounds(edit network, rounds)
    }
  }

  for peer in network.crashed_peers() { network.restart_with(peer, books[peer]) }
}

// Node 0 founded the network, and crashes before it hears of anyone.
test "a node that knew no one can join through one that has just come back warm" (seed: Int) {
  var network = small_network(1, seed)
  network.join(3, contact: 0)
  network.split_off([0, 1])
  network.crash([0, 1])
  network.restart([1, 0], is_warm: true)
  expect network.contacts() == Map.of_pairs([(0, 1), (2, 0), (3, 0)])
  expect network.checks.pending.has(0) and not network.checks.pending.has(1)
}

test "a warm restart doesn't bring back the check that a crash canceled" {
  var network = small_network(5)
  run_rounds(edit network, 30)
  network.join(1, contact: 0)
  network.crash([0, 5])
  network.restart([5], is_warm: true)
  run_rounds(edit network, 20)
  expect not network.contacts().has(5) and census.of(network).pieces == [4, 1]
}
