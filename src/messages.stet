// What nodes say to each other. Any message may be lost, delayed or repeated.
import ./piece { Beacon }
import ./view { Generation, Peer }

// How badly a node needs the link that it's asking for.
pub table Need | makes_room: Bool {
  joining      | true   // It has no neighbors.
  urgent       | true   // It has two or more free slots, or the link would unite two pieces.
  polite       | false  // It has one free slot.
}

pub type Message =
  // Asks for a link whose generation is later than `after`.
  | request(after: Generation, need: Need)
  // Turns down the request that had this `after`.
  | refuse(after: Generation)
  // Says that the sender holds a link to the receiver, with this generation. It grants a request,
  // and is then repeated at every tick as a heartbeat.
  | linked(generation: Generation, beacon: Beacon)
  // Says that the sender doesn't hold this generation or an earlier one, and never will. If it was
  // making room, `newcomer` took the slot, and probably has one free for the receiver.
  | disconnect(generation: Generation, newcomer: Peer?)
  // Walks `hops` more links. The node where it ends keeps `origin` and the sample as spares.
  | shuffle(origin: Peer, sample: List<Peer>, hops: u8)
  // Gives a sample of the sender's contacts, in return for a shuffle or to welcome a newcomer.
  | contacts(sample: List<Peer>)
  // Tells a spare, or the contact, which piece of the network the sender is in.
  | scout(piece_id: Peer)

pub data Envelope { to: Peer, message: Message }
