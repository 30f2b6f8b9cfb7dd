// Why two nodes come to agree on their link. This file is only for proofs, and nothing in it runs.
//
// Each node is at some stage with the other (see Node.stage), and a message about their link
// announces a stage. The two agree unless one is at an even stage and the other isn't at the same.
import ./messages { Envelope, Message }
import ./view { Peer }

// This is lower than any stage, and isn't even.
pub const unsaid = -1

pub spec fn is_linked(stage: Int) -> Bool { stage % 2 == 0 }

pub spec fn announced(message: Message) -> Int {
  match message {
    :linked(generation, _) => 2 * generation
    :disconnect(generation, _) => 2 * generation + 1
    else => unsaid
  }
}

// The highest stage that these messages announce to a peer.
pub spec fn highest_told(outbox: [Envelope], peer: Peer) -> Int {
  claim result >= unsaid

  sent = outbox.last() else return unsaid
  earlier = highest_told(outbox[..outbox.size - 1], peer)
  if sent.to == peer { max(earlier, announced(sent.message)) } else { earlier }
}

// What a node owes a peer in one event, which takes it from one stage to another. `heard` is what
// the event announced from that peer, and `told` is the highest that the node announces in return.
pub spec fn keeps_in_step(before: Int, heard: Int, after: Int, told: Int) -> Bool {
  // It never goes back, and it catches up with what it hears.
  after >= max(before, heard)
    // It announces no stage that it hasn't reached, and no link but the one that it holds.
    and told <= after
    and (not is_linked(told) or told == after)
    // If it opens a link, then the peer granted that link or is told of it.
    and (after == before or not is_linked(after) or heard == after or told == after)
    // If it leaves a link, then the peer ended that link or is told.
    and (after == before or not is_linked(before) or heard > before or told > before)
    // If it hears of a link and is left with none, then it says so.
    and (not is_linked(heard) or is_linked(after) or told > heard)
}
