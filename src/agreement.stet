// Why two nodes come to agree on their link. This file is only for proofs, and nothing in it runs.
//
// Each node is at some stage with the other (see Node.stage), and a message about their link
// announces a stage. The two agree unless one is at an even stage and the other isn't at the same.
//
// A round without faults makes them agree, however they stood:
// 1. Each node's tick announces every link that it holds, so each pair then `converges`.
// 2. Each delivery `keeps_in_step`, so each pair still converges, in whatever order messages come.
// 3. The round ends with nothing on its way, and a pair that converges then agrees.
// That holds for each pair that no partition separates, since none of its messages is blocked.
// Nothing comes from a node that's down or across a partition, so each round also brings the links
// to such a node nearer their end.
import ./messages { Envelope, Message }
import ./network { Host }
import ./partition { Partition }
import ./rules { is_in_reach, is_live, stage }
import ./view { Peer }
import ./wire { Packet }

// This is lower than any stage, and isn't even.
pub const unsaid = -1

pub spec fn is_linked(reached: Int) -> Bool { reached % 2 == 0 }

pub spec fn announced(message: Message) -> Int {
  match message {
    :linked(generation, _) => 2 * generation
    :disconnect(generation, _) => 2 * generation + 1
    else => unsaid
  }
}

// The highest stage that these messages announce to a peer.
pub spec fn highest_told(outbox: [Envelope], peer: Peer) -> Int {
  claim result >= unsaid

  sent = outbox.last() else return unsaid
  earlier = highest_told(outbox[..outbox.size - 1], peer)
  if sent.to == peer { max(earlier, announced(sent.message)) } else { earlier }
}

// The highest stage that these packets announce from one node to another.
pub spec fn highest_sent(packets: [Packet], from: Peer, to: Peer) -> Int {
  claim result >= unsaid
  claim every packet in packets {
    if packet.from == from and packet.to == to { announced(packet.message) <= result }
  }

  claim result == unsaid or any packet in packets {
    packet.from == from and packet.to == to and announced(packet.message) == result
  }

  packet = packets.last() else return unsaid
  earlier = highest_sent(packets[..packets.size - 1], from, to)
  if packet.from == from and packet.to == to {
    max(earlier, announced(packet.message))
  } else {
    earlier
  }
}

pub proof fn order_is_ignored(first: [Packet], second: [Packet], from: Peer, to: Peer) {
  require is_permutation(first, second)
  claim highest_sent(first, from, to) == highest_sent(second, from, to)
}

// What a node owes a peer in one event, which takes it from one stage to another. `heard` is what
// the event announced from that peer, and `told` is the highest that the node announces in return.
pub spec fn keeps_in_step(before: Int, heard: Int, after: Int, told: Int) -> Bool {
  // It never goes back, and it catches up with what it hears.
  after >= max(before, heard)
    // It announces no stage that it hasn't reached, and no link but the one that it holds.
    and told <= after
    and (not is_linked(told) or told == after)
    // If it opens a link, then the peer granted that link or is told of it.
    and (after == before or not is_linked(after) or heard == after or told == after)
    // If it leaves a link, then the peer ended that link or is told.
    and (after == before or not is_linked(before) or heard > before or told > before)
    // If it hears of a link and is left with none, then it says so.
    and (not is_linked(heard) or is_linked(after) or told > heard)
}

// Whether a node at the stage `own` is sure to end up agreeing with a peer at the stage `other`, if
// nothing is lost. `outgoing` and `incoming` are the highest stages that are on their way.
pub spec fn converges(own: Int, other: Int, outgoing: Int, incoming: Int) -> Bool {
  outgoing <= own
    // A link is known to the peer, or soon will be, or the news that ends it is coming.
    and (not is_linked(own) or other == own or outgoing == own or incoming > own)
    // A grant that's on its way is still held, or the peer is past it and won't take it up.
    and (not is_linked(outgoing) or outgoing == own or other > outgoing)
}

// Two nodes still converge after one of them has taken an event. The prover finds this by itself in
// Network.dispatch, but it's the heart of the argument, so it's stated here for the reader.
pub proof fn step_keeps_converging(
  before: Int,
  heard: Int,
  after: Int,
  told: Int,
  other: Int,
  outgoing: Int,
  incoming: Int,
) {
  require keeps_in_step(before, heard, after, told)
  require converges(before, other, outgoing, max(incoming, heard))
  require converges(other, before, max(incoming, heard), outgoing)
  claim converges(after, other, max(outgoing, told), incoming)
  claim converges(other, after, incoming, max(outgoing, told))
}

spec fn pair_converges(hosts: [Host], due: [Packet], a: Peer, b: Peer) -> Bool {
  converges(
    stage(hosts, a, b),
    stage(hosts, b, a),
    highest_sent(due, a, b),
    highest_sent(due, b, a),
  )
}

// Whether all live nodes in reach of each other converge, given the packets that are on their way.
pub spec fn all_converge(hosts: [Host], partition: Partition, due: [Packet]) -> Bool {
  every a: Peer {
    every b: Peer {
      if a != b and is_live(hosts, a) and is_in_reach(hosts, partition, a, b) {
        pair_converges(hosts, due, a, b)
      }
    }
  }
}

// Whether all that `a` has on its way to `b` is up to date, and tells it of any link.
spec fn has_announced(hosts: [Host], due: [Packet], a: Peer, b: Peer) -> Bool {
  own = stage(hosts, a, b)
  outgoing = highest_sent(due, a, b)
  outgoing == own or (outgoing < own and not is_linked(own) and not is_linked(outgoing))
}

// Whether the nodes below `count` have had their tick in this round, and the rest have sent
// nothing.
pub spec fn have_ticked(hosts: [Host], due: [Packet], count: Int) -> Bool {
  every a: Peer {
    every b: Peer {
      if a != b and is_live(hosts, a) {
        if a < count { has_announced(hosts, due, a, b) } else { highest_sent(due, a, b) == unsaid }
      }
    }
  }
}

// Whether the packets that are due have grown by this outbox, as far as stages and senders go.
pub spec fn is_posted(before: [Packet], after: [Packet], from: Peer, outbox: [Envelope]) -> Bool {
  (every packet in after { packet.from == from or before.has(packet) }) and every a: Peer {
    every b: Peer {
      told = if a == from { highest_told(outbox, b) } else { unsaid }
      highest_sent(after, a, b) == max(highest_sent(before, a, b), told)
    }
  }
}

// How many more ticks `owner` would take to drop a silent `peer`. It's 0 if there's no link.
pub spec fn ticks_to_drop(hosts: [Host], owner: Peer, peer: Peer) -> Int {
  if hosts.get(owner) is some(:up(member)) { member.ticks_to_drop(peer) } else { 0 }
}

// Whether each link to a node that's out of reach is nearer its end by a tick, for the owners below
// `count`, and no further from it for the rest.
pub spec fn dead_links_fade(
  before: [Host],
  after: [Host],
  partition: Partition,
  count: Int,
) -> Bool {
  every owner: Peer {
    every peer: Peer {
      left = ticks_to_drop(before, owner, peer)
      is_in_reach(before, partition, owner, peer)
        or ticks_to_drop(after, owner, peer) <= if owner < count { max(left - 1, 0) } else { left }
    }
  }
}

pub spec fn same_are_live(before: [Host], after: [Host]) -> Bool {
  every peer: Peer { is_live(after, peer) == is_live(before, peer) }
}

// Whether the same nodes are live, and each holds the same links, with as long left to run.
pub spec fn links_stand_still(before: [Host], after: [Host]) -> Bool {
  after.size == before.size and same_are_live(before, after) and every owner: Peer {
    every peer: Peer {
      stage(after, owner, peer) == stage(before, owner, peer)
        and ticks_to_drop(after, owner, peer) == ticks_to_drop(before, owner, peer)
    }
  }
}

pub spec fn senders_are_live(hosts: [Host], packets: [Packet]) -> Bool {
  every packet in packets { is_live(hosts, packet.from) }
}
