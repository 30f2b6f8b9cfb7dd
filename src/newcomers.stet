// The newcomer's check. A real newcomer would try another member if its contact crashed, so each
// stranded one is given a new contact, and so is a stranded founder. No other node is, since
// whether survivors find each other is what's being studied.
part of network

// A node is checked at the end of `round`. Its contact had crashed `contact_crashes` times when it
// was given, which shows whether it has crashed since.
data Check { round: Int, contact_crashes: Size }

type Checks {
  pending: Map<Peer, Check> = Map(),
  crashes: List<Size> = [],  // how many times each node has crashed
}

fn Checks.add_nodes(edit self, count: Size) { @crashes.grow_by(count, 0) }

inline fn Checks.schedule(edit self, peer: Peer, contact: Peer?, round: Int) {
  contact_crashes = if contact is some(member) { @crashes[member] } else { 0 }
  @pending[peer] = Check { round, contact_crashes }
}

// A crash cancels the node's own check, and counts against it as a contact.
fn Checks.note_crash(edit self, peer: Peer) {
  @crashes[peer] += 1
  _ = @pending.swap_remove(peer)
}

// Gives a node a contact to join through, or none if it's a founder, and sets the time of its
// check.
fn Network.introduce(edit self, peer: Peer, contact: Peer?) {
  claim fails or Network.dispatch never failed
  claim links_stand_still(old @hosts, @hosts) and identical(@wire, old @wire)
  claim @settings == old @settings and identical(@partition, old @partition)
  claim others_are_untouched(old @hosts, @hosts, peer)

  if contact is some(member) { @dispatch(peer, :introduce(member)) }
  @checks.schedule(peer, contact, @wire.round + @settings.patience)
}

// Checks the nodes whose time has come. One is stranded if it has lost its contact, and is outside
// the largest piece of its side.
fn Network.check_newcomers(edit self) {
  claim fails or Network.dispatch never failed

  // A new contact changes no link and sends nothing, so the nodes agree as well as they did.
  claim links_stand_still(old @hosts, @hosts) and identical(@wire, old @wire)
  claim @settings == old @settings and identical(@partition, old @partition)

  now = @wire.round
  orphans = @checks.pending.filter_map((peer, check) => {
    if check.round == now and @has_lost_contact(peer, check) { peer } else { none }
  })

  @checks.pending.retain((_, check) => check.round != now)
  if orphans.is_empty() { return }

  largest = census.largest_pieces(self)
  in_largest = Set.of(largest.values().flatten())
  for peer in orphans.sorted() {
    if in_largest.has(peer) { continue }
    members = largest[@partition.side_in_force(peer)]
    contact = members[@rng.below(members.size)]
    trace.print_introduction(@tracing, now, peer, contact)
    @introduce(peer, contact)
  }
}

// A contact that has crashed counts as lost even if it's back, since it may have rejoined through
// this very node. A founder has none, which counts the same.
fn Network.has_lost_contact(self, peer: Peer, check: Check) -> Bool {
  :up(member) = @hosts[peer] else panic("a crash cancels a node's check")
  contact = member.contact else return true
  not @is_up(contact)
    or @partition.separates(peer, contact)
    or @checks.crashes[contact] > check.contact_crashes
}
