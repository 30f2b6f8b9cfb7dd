// A simulated network of nodes, which runs in rounds. In each, every live node's timer fires once,
// and then the messages that are due are delivered, along with the replies that they cause. Last,
// the newcomers and founders whose time has come are checked, and get a contact if they're
// stranded, which is all in newcomers.stet.
part newcomers

import random { Rng }
import ./agreement {
  all_converge, dead_links_fade, have_ticked, highest_sent, is_posted, links_stand_still,
  order_is_ignored, same_are_live, senders_are_live, ticks_to_drop,
}
import ./census
import ./live_nodes { LiveNodes }
import ./messages { Envelope }
import ./monitor { Monitor, ends_of }
import ./node { Event, Node, Patience }
import ./partition { Partition }
import ./rules {
  has_started_warm, is_live, live_below, last_view_of, live_nodes_agree, others_are_untouched,
  stage,
}
import ./trace
import ./view { Generation, Limits, Peer, View }
import ./wire { Faults, Packet, Wire }

pub data Settings { limits: Limits, patience: Patience, seed: Int }

// A crash loses everything but the counter and the lists, which a node saves after each event. Only
// a warm restart reads the lists, and a node that has yet to start has none.
pub type Host = up(Node) | down(saved: Generation, last_view: View?)

pub type Network {
  pub readonly settings: Settings,
  pub readonly hosts: List<Host> = [],  // A node's id is its position here.
  pub readonly wire: Wire,
  pub readonly monitor: Monitor = Monitor.new(),
  pub readonly partition: Partition = Partition.new(),
  pub readonly blocked: Size = 0,  // the packets that partitions have stopped
  pub tracing: trace.Level = :off,
  pub readonly live: LiveNodes = LiveNodes.new(),
  checks: Checks = Checks {},
  rng: Rng,
}
  // Each node has its own id, and the limits and the patience that the network was given.
  claim every id, host in @hosts {
    if host is :up(member) {
      member.view.owner == id
        and member.view.limits == @settings.limits
        and member.patience == @settings.patience
    }
  }

  claim every id, host in @hosts {
    if host is :down(_, some(view)) { view.owner == id and view.limits == @settings.limits }
  }

  claim every peer: Peer { @live.all.has(peer) == is_live(@hosts, peer) }

  // A node's saved lists stay as they are for as long as it's down.
  claim every method {
    every id, host in old @hosts {
      if host is :down(_, _) { is_live(@hosts, id) or identical(@hosts[id], host) }
    }
  }

  // Generations rise through joins, rounds, crashes and restarts alike.
  claim every method {
    every owner: Peer {
      every peer: Peer { stage(@hosts, owner, peer) >= stage(old @hosts, owner, peer) }
    }
  }

pub fn Network.new(settings: Settings) -> Network {
  var rng = random.new(settings.seed)
  Network { settings, wire: Wire.new(random.new(rng.next())), rng }
}

pub fn Network.set_faults(edit self, faults: Faults) { @wire.faults = faults }

pub fn Network.is_up(self, peer: Peer) -> Bool { @hosts[peer] is :up(_) }

pub fn Network.live_peers(self) -> List<Peer> {
  claim result.size == @hosts.count(host => host is :up(_))
  claim result == live_below(@hosts, @hosts.size)

  peers = @live.all.list()
  proof same_members_sorted(peers, live_below(@hosts, @hosts.size), (a, b) => a < b)
  peers
}

pub fn Network.crashed_peers(self) -> List<Peer> {
  List.filled_by(@hosts.size, peer => Peer(peer)).filter(peer => not @is_up(peer))
}

// Adds newcomers. Without a `contact`, each joins through a random live node of any side, which may
// be one that has only just started. If there's none, it founds the network.
pub fn Network.join(edit self, count: Size, contact: Peer? = none) {
  first: Peer = @hosts.size
  newcomers = List.filled_by(count, offset => Peer(first + offset))
  @hosts.grow_by(count, :down(0, none))
  @checks.add_nodes(count)
  for at, peer in newcomers {
    seed = @rng.next()
    chosen = contact else @live.draw_for_join(newcomers[..at], edit @rng)
    if chosen is some(member) { @partition.admit(peer, member) }
    @start(peer, seed, is_warm: false)
    @introduce(peer, chosen)
  }
}

// Starts crashed nodes, which join as newcomers do. But each keeps its side, and during a partition
// it joins through a node of that side if one is live. In a warm restart, a node that knew any
// peers goes back to those, and gets no contact.
pub fn Network.restart(edit self, peers: [Peer], is_warm: Bool = false) {
  // A node that knew any peers comes back warm with no link, no contact and no other peer.
  claim if succeeds and is_warm {
    every peer in peers { has_started_warm(old @hosts, @hosts, peer) }
  }

  if @partition.is_in_force { @live.track_sides(@partition) }
  var draws = @live.draw_for_restart(peers, @partition, edit @rng, peer => {
    will_know_no_one(@hosts[peer], is_warm)
  })

  // With the draws made, any order gives the same network, and that of id is much the quickest.
  draws.sort_by_int(draw => draw.peer)
  for at, draw in draws {
    invariant every id, host in @hosts { host is :up(_) or identical(host, (old @hosts)[id]) }
    invariant every done in draws[..at] {
      is_live(@hosts, done.peer) and if is_warm { has_started_warm(old @hosts, @hosts, done.peer) }
    }

    is_newcomer = will_know_no_one(@hosts[draw.peer], is_warm)
    @start(draw.peer, draw.seed, is_warm)
    if is_newcomer { @introduce(draw.peer, draw.contact) }
  }
}

// Whether a node that's down would start with empty lists.
fn will_know_no_one(host: Host, is_warm: Bool) -> Bool {
  not (is_warm and host is :down(_, some(view)) and not view.is_empty())
}

fn Network.start(edit self, peer: Peer, seed: u64, is_warm: Bool) {
  claim not is_live(old @hosts, peer) and is_live(@hosts, peer)
  claim if is_warm { has_started_warm(old @hosts, @hosts, peer) }
  claim others_are_untouched(old @hosts, @hosts, peer)

  :down(saved, last_view) = @hosts[peer] else panic("only a node that's down can be started")
  rng = random.new(seed)
  started = if is_warm and last_view is some(view) {
    Node.start_warm(view, @settings.patience, saved, rng)
  } else {
    Node.start(peer, @settings.limits, @settings.patience, saved, rng)
  }

  @hosts[peer] = :up(started)
  @live.add(peer, @partition)
}

// What a node has already sent stays on the wire, and may arrive after it restarts.
pub fn Network.crash(edit self, peers: [Peer]) {
  // Each node saves the lists that it has now.
  claim every peer in peers {
    (old @hosts)[peer] is :up(member)
      and last_view_of(@hosts, peer) is some(view)
      and identical(view, member.view)
  }

  for peer in peers {
    // Taking the node out saves copying its lists.
    host = replace(edit @hosts[peer], :down(0, none))
    :up(crashed) = take host else panic("only a live node can crash")
    @hosts[peer] = :down(crashed.counter, crashed.view)
    @live.remove(peer, @partition)
    @checks.note_crash(peer)
  }
}

// Moves these nodes to a new side of a partition.
pub fn Network.split_off(edit self, peers: [Peer]) {
  @live.split_off(peers, @partition, peer => @hosts[peer] is :up(_))
  @partition.split_off(peers)
}

pub fn Network.heal(edit self) {
  @live.heal()
  @partition.heal()
}

pub fn Network.run_round(edit self) {
  spec is_quiet = (old @wire).is_calm() and (old @wire).is_empty()

  claim @wire.faults == old @wire.faults
    and @settings == old @settings
    and identical(@partition, old @partition)
  claim @wire.round == old @wire.round + 1 and @hosts.size == old @hosts.size

  // A round doesn't hide what the monitor finds.
  claim fails or Network.dispatch never failed

  // Nor does it drop a packet that it has taken from the wire.
  claim after Wire.take_due(_) returned some(packet) { Network.deliver(_, packet) called }

  // However the nodes stand, one round without faults or late messages makes the live ones of
  // each side agree.
  claim if succeeds and is_quiet {
    live_nodes_agree(@hosts, @partition) and @wire.is_calm() and @wire.is_empty()
  }

  // It also brings each link to a crashed node, or across a partition, nearer its end.
  claim same_are_live(old @hosts, @hosts)
  claim if succeeds and is_quiet { dead_links_fade(old @hosts, @hosts, @partition, @hosts.size) }

  @wire.start_round()
  live = @live_peers()
  for at, peer in live {
    invariant @hosts.size == old @hosts.size
    invariant if is_quiet {
      @wire.is_calm() and have_ticked(@hosts, @wire.due, live.get(at) else @hosts.size)
    }

    invariant same_are_live(old @hosts, @hosts)
      and dead_links_fade(old @hosts, @hosts, @partition, live.get(at) else @hosts.size)
    invariant if is_quiet { senders_are_live(@hosts, @wire.due) }

    @dispatch(peer, :tick)
  }

  loop {
    invariant if is_quiet {
      @wire.is_calm() and all_converge(@hosts, @partition, @wire.due)
    }

    invariant @hosts.size == old @hosts.size and same_are_live(old @hosts, @hosts)
    invariant if is_quiet {
      senders_are_live(@hosts, @wire.due)
        and dead_links_fade(old @hosts, @hosts, @partition, @hosts.size)
    }

    spec due = @wire.due
    packet = @wire.take_due() else break
    prove every a: Peer {
      every b: Peer {
        highest_sent(due, a, b) == highest_sent(@wire.due + [packet], a, b)
      }
    } by {
      order_is_ignored(due, @wire.due + [packet], a, b)
    }

    @deliver(packet)
  }

  @check_newcomers()
}

// The sides count as they are when a packet arrives, and not as they were when it was sent.
fn Network.deliver(edit self, packet: Packet) {
  // A packet for a live node is blocked and counted if it would cross a partition. If it wouldn't,
  // it's handed to the node.
  spec is_blocked =
    is_live(old @hosts, packet.to) and (old @partition).separates(packet.from, packet.to)

  claim @blocked == old @blocked + if is_blocked { 1 } else { 0 }
  claim if is_blocked {
    identical(@hosts, old @hosts) and identical(@wire, old @wire)
  }

  claim is_blocked or Network.dispatch(_, packet.to, :receive(packet.from, packet.message)) called
  claim fails or Network.dispatch never failed

  // Each of these keeps one of run_round's invariants.
  claim @wire.faults == old @wire.faults and @wire.round == old @wire.round
  claim @settings == old @settings and identical(@partition, old @partition)
  claim @hosts.size == old @hosts.size and same_are_live(old @hosts, @hosts)
  claim if (old @wire).is_calm() { @wire.is_calm() }
  claim if succeeds and (old @wire).is_calm() {
    if all_converge(old @hosts, @partition, old @wire.due + [packet]) {
      all_converge(@hosts, @partition, @wire.due)
    }
  }

  claim if (old @wire).is_calm() and senders_are_live(old @hosts, old @wire.due) {
    senders_are_live(@hosts, @wire.due)
  }

  claim if is_live(old @hosts, packet.from) { dead_links_fade(old @hosts, @hosts, @partition, 0) }

  fate: trace.Fate = if not @is_up(packet.to) {
    :missed
  } else if @partition.separates(packet.from, packet.to) {
    :blocked
  } else {
    :delivered
  }

  trace.print_packet(@tracing, @wire.round, packet, fate)
  if fate is :blocked {
    @blocked += 1
  } else {
    @dispatch(packet.to, :receive(packet.from, packet.message))
  }
}

// A node that's down misses the event.
fn Network.dispatch(edit self, peer: Peer, event: Event) {
  // This is the only way to a node, so no message reaches one across a partition.
  proved require if event is :receive(from, _) and is_live(@hosts, peer) {
    not @partition.separates(from, peer)
  }

  claim if is_live(old @hosts, peer) { Node.handle(_, event) called }
  claim fails or Monitor.observe never failed

  // Each of these keeps one of run_round's invariants.
  claim @wire.faults == old @wire.faults
    and @settings == old @settings
    and identical(@partition, old @partition)
  claim @hosts.size == old @hosts.size
  claim if (old @wire).is_calm() { @wire.is_calm() }
  claim if succeeds
      and (old @wire).is_calm()
      and event is :tick
      and have_ticked(old @hosts, old @wire.due, peer) {
    have_ticked(@hosts, @wire.due, peer + 1)
  }

  claim if succeeds and (old @wire).is_calm() and event is :receive(from, message) {
    if all_converge(old @hosts, @partition, old @wire.due + [Packet { from, to: peer, message }]) {
      all_converge(@hosts, @partition, @wire.due)
    }
  }

  claim same_are_live(old @hosts, @hosts)
  claim if (old @wire).is_calm() and senders_are_live(old @hosts, old @wire.due) {
    senders_are_live(@hosts, @wire.due)
  }

  claim every owner: Peer {
    every other: Peer {
      left = ticks_to_drop(old @hosts, owner, other)
      (owner == peer and event is :receive(from, _) and from == other)
        or ticks_to_drop(@hosts, owner, other)
          <= if owner == peer and event is :tick { max(left - 1, 0) } else { left }
    }
  }

  claim if event is :introduce(_) {
    links_stand_still(old @hosts, @hosts) and identical(@wire, old @wire)
  }

  if edit @hosts[peer] is :up(target) {
    before = ends_of(target.view)
    outbox = target.handle(event)
    after = ends_of(target.view)
    trace.print_changes(@tracing, @wire.round, peer, event, before, after)
    @monitor.observe(peer, event, before, after)
    post(edit @wire, @tracing, peer, outbox)
  }
}

// Puts a node's messages on the wire.
fn post(edit wire: Wire, tracing: trace.Level, from: Peer, take outbox: List<Envelope>) {
  claim wire.faults == old wire.faults
  claim if (old outbox).is_empty() { identical(wire, old wire) }
  claim if (old wire).is_calm() {
    wire.is_calm() and is_posted(old wire.due, wire.due, from, old outbox)
  }

  for at, envelope in take outbox {
    invariant if (old wire).is_calm() {
      wire.is_calm() and is_posted(old wire.due, wire.due, from, (old outbox)[..at])
    }

    packet = Packet { from, to: envelope.to, message: envelope.message }
    if not wire.send(packet) { trace.print_packet(tracing, wire.round, packet, :lost) }
  }
}
