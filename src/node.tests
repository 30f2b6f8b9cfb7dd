import ./piece { Beacon }

const limits = Limits { active: 2, passive: 4 }
const patience = 3

fn new_node(id: Peer, saved: Generation = 0) -> Node {
  Node.start(id, limits, patience, saved, random.new(id))
}

// A grant or a heartbeat in the piece whose id is 0.
fn linked(generation: Generation) -> Message { :linked(generation, Beacon { piece_id: 0, age: 0 }) }

fn Node.hear(edit self, from: Peer, message: Message) -> List<Envelope> {
  @handle(:receive(from, message))
}

fn Node.generation_with(self, peer: Peer) -> Generation? { @view.active.get(peer)?.generation }

fn Node.spare_peers(self) -> List<Peer> { @view.passive.map(spare => spare.peer) }

// Introduces a contact, and returns the request that the node sends it at its next tick.
fn Node.ask(edit self, contact: Peer) -> Message {
  _ = @handle(:introduce(contact))
  sent = @handle(:tick).first_where(envelope => envelope.message is :request(_, _))
  (sent else panic("the node should ask its contact")).message
}

// Runs a handshake in which nothing is lost, and returns the new link's generation.
fn connect(edit asker: Node, edit contact: Node) -> Generation {
  for envelope in contact.hear(asker.view.owner, asker.ask(contact.view.owner)) {
    if envelope.to == asker.view.owner { _ = asker.hear(contact.view.owner, envelope.message) }
  }

  generation = asker.generation_with(contact.view.owner) else panic("the asker has no link")
  expect contact.generation_with(asker.view.owner) == generation
  generation
}

// Node 0, linked to node 1 at generation 2 and to node 2 at generation 3.
fn full_node() -> Node {
  var node = new_node(0)
  for peer in 1..=2 { _ = node.hear(peer, :request(1, :polite)) }
  node
}

test "a link's generation is later than both ends' counters" {
  (first, second) = each((40, 7), (7, 40))
  var a = new_node(0, first), b = new_node(1, second)
  expect connect(edit a, edit b) > 40
}

test "a full node that makes room tells the neighbor that it drops, and keeps it as a spare" {
  var node = full_node()
  sent = node.hear(3, :request(1, each(Need.joining, Need.urgent)))
  dropped = if node.view.active.has(1) { 2 } else { 1 }
  expect sent.has(Envelope { to: dropped, message: :disconnect(dropped + 1, 3) })
  expect sent.has(Envelope { to: 3, message: linked(4) })
  expect node.view.active.size == 2 and node.spare_peers() == [dropped]
}

test "a dropped neighbor asks the newcomer that took its place" {
  var node = full_node()
  _ = node.handle(:introduce(5))
  _ = node.hear(1, :disconnect(2, 7))
  expect node.handle(:tick).has(Envelope { to: 7, message: :request(4, :polite) })
}

test "a full node refuses a polite request, and the asker tries its next spare" {
  var full = full_node(), asker = new_node(3)
  expect full.hear(3, :request(1, :polite)) == [Envelope { to: 3, message: :refuse(1) }]

  _ = asker.handle(:introduce(4))
  expect asker.ask(0) == :request(1, :joining)
  _ = asker.hear(0, :refuse(1))
  expect asker.handle(:tick) == [Envelope { to: 4, message: :request(2, :joining) }]
}

test "a refusal of an earlier request, or from another peer, doesn't end the wait" {
  var node = new_node(0, 10)
  _ = node.handle(:introduce(4))
  request = node.ask(1)
  _ = node.hear(1, :refuse(10))
  _ = node.hear(4, :refuse(11))
  expect node.handle(:tick) == [Envelope { to: 1, message: request }]
}

test "a node with two free slots insists, and one with a single free slot doesn't" {
  (active, need) = each((3, Need.urgent), (2, Need.polite))
  var node = Node.start(0, Limits { active, passive: 4 }, patience, 0, random.new(0))
  _ = node.hear(1, :request(1, :polite))
  expect node.ask(2) == :request(3, need)
}

test "a repeated request gets the same link" {
  var node = full_node()
  expect node.hear(1, :request(1, :urgent)) == [Envelope { to: 1, message: linked(2) }]
  expect node.generation_with(1) == 2 and node.generation_with(2) == 3
}

test "requests that cross end in one link" {
  var a = new_node(0), b = new_node(1, 10)
  from_a = a.ask(1)
  from_b = b.ask(0)
  _ = a.hear(2, :disconnect(50, none))  // This puts the two grants at different generations.
  grant_of_a = a.hear(1, from_b)[0].message
  grant_of_b = b.hear(0, from_a)[0].message
  _ = a.hear(1, grant_of_b)
  _ = b.hear(0, grant_of_a)
  expect a.generation_with(1) == 51 and b.generation_with(0) == 51
}

test "a disconnect from before a restart doesn't cut the new link" {
  var a = new_node(0), b = new_node(1)
  first = connect(edit a, edit b)
  a = new_node(0, a.counter)
  if each(false, true) { b = new_node(1, b.counter) }
  second = connect(edit a, edit b)
  expect second > first

  _ = a.hear(1, :disconnect(first, none))
  _ = b.hear(0, :disconnect(first, none))
  expect a.generation_with(1) == second and b.generation_with(0) == second

  _ = a.hear(1, :disconnect(second, none))
  expect a.generation_with(1) is none and a.spare_peers() == [1]
}

test "a grant is turned down if it's from an earlier request, or its disconnect came first" {
  var node = new_node(0, 10)
  expect node.ask(1) == :request(11, :joining)
  expect node.hear(1, linked(11)) == [Envelope { to: 1, message: :disconnect(11, none) }]

  _ = node.hear(1, :disconnect(12, none))
  expect node.hear(1, linked(12)) == [Envelope { to: 1, message: :disconnect(12, none) }]
  expect node.view.active.is_empty()
}

test "a disconnect from before a restart doesn't cut a new link whose grant is on its way" {
  var a = new_node(0), b = new_node(1, 40)
  _ = b.hear(0, a.ask(1))  // a crashes before this grant arrives.
  for _ in 0..patience { _ = b.handle(:tick) }
  stale = b.handle(:tick)[0].message
  expect stale == :disconnect(41, none)

  a = new_node(0, a.counter)
  grant = b.hear(0, a.ask(1))[0].message
  expect b.generation_with(0) == 43

  for message in [stale, grant] {
    for reply in a.hear(1, message) { _ = b.hear(0, reply.message) }
  }

  expect b.generation_with(0) == 43 and a.generation_with(1) == 43
}

test "a node doesn't link to itself" {
  var node = new_node(0)
  expect node.hear(0, :request(1, :joining)) == [] and node.view.active.is_empty()
}

test "a silent neighbor is dropped and told, and a spare is asked to replace it" {
  var node = full_node()
  _ = node.handle(:introduce(5))
  for _ in 0..patience {
    expect node.handle(:tick)
      == [Envelope { to: 1, message: linked(2) }, Envelope { to: 2, message: linked(3) }]
    _ = node.hear(2, linked(3))
    _ = node.hear(1, linked(1))  // A heartbeat from an older generation doesn't count.
  }

  expect node.handle(:tick) == [
    Envelope { to: 1, message: :disconnect(2, none) },
    Envelope { to: 2, message: linked(3) },
    Envelope { to: 5, message: :request(4, :polite) },
  ]
  expect node.view.passive == [Spare { peer: 5 }, Spare { peer: 1, is_suspect: true }]
}

test "a silent neighbor doesn't push out the only spare that could replace it" {
  var node = Node.start(0, Limits { active: 2, passive: 1 }, patience, 0, random.new(0))
  for peer in 1..=2 { _ = node.hear(peer, :request(1, :polite)) }
  _ = node.handle(:introduce(5))
  for _ in 0..patience { _ = node.handle(:tick) }
  expect node.handle(:tick).filter(sent => sent.message is :request(_, _))
    == [Envelope { to: 5, message: :request(4, :joining) }]
}

test "nothing but a heartbeat keeps a link alive" {
  message: Message = each(
    :request(1, :polite),
    :refuse(1),
    :disconnect(1, none),
    :shuffle(1, [], 0),
    :contacts([]),
    :scout(0),
  )

  var node = full_node()
  for _ in 0..=patience {
    _ = node.hear(1, message)
    _ = node.hear(2, linked(3))
    _ = node.handle(:tick)
  }

  expect node.view.active.keys() == [2]
}

test "a node that's cut off keeps asking each of its spares in turn" {
  var node = new_node(0), asked = List<Peer>()
  for contact in [2, 1] { _ = node.handle(:introduce(contact)) }
  for _ in 0..3 * patience {
    for sent in node.handle(:tick) {
      if sent.message is :request(_, _) { asked.push(sent.to) }
    }
  }

  expect asked == [1, 1, 1, 2, 2, 2, 1, 1, 1]
  expect node.view.passive.all(spare => spare.is_suspect)
}

test "a heartbeat makes up for a lost grant" {
  var a = new_node(0), b = new_node(1)
  _ = b.hear(0, a.ask(1))
  _ = a.hear(1, b.handle(:tick)[0].message)
  expect a.generation_with(1) == 2 and b.generation_with(0) == 2
}

test "a heartbeat to a restarted node ends the link that it has forgotten" {
  var a = new_node(0), b = new_node(1)
  _ = connect(edit a, edit b)
  b = new_node(1, b.counter)
  _ = a.hear(1, b.hear(0, a.handle(:tick)[0].message)[0].message)
  expect a.view.active.is_empty() and b.view.active.is_empty()
}

test "a contact gives a newcomer a sample, and starts a shuffle for it down each other link" {
  var node = new_node(0)
  _ = node.hear(1, :request(1, :polite))
  sent = node.hear(2, :request(1, :joining))
  expect sent.size == 3 and sent[2] == Envelope { to: 1, message: :shuffle(2, [], 4) }
  expect sent[1].to == 2 and sent[1].message is :contacts(sample) and sample.sorted() == [1, 2]
}

test "a node starts a shuffle at every fifth tick" {
  var node = full_node(), shuffled_at = List<Int>()
  for tick in 1..=15 {
    for peer in 1..=2 { _ = node.hear(peer, linked(peer + 1)) }
    if node.handle(:tick).any(sent => sent.message is :shuffle(0, _, 4)) { shuffled_at.push(tick) }
  }

  expect shuffled_at == [5, 10, 15]
}

test "a shuffle walks on, and the node where it ends swaps samples with its origin" {
  var node = full_node(), origin = new_node(9)
  expect node.hear(1, :shuffle(9, [8], 1)) == [Envelope { to: 2, message: :shuffle(9, [8], 0) }]
  expect node.spare_peers() == []

  sent = node.hear(1, :shuffle(9, [8, 0, 2], 0))
  expect node.spare_peers() == [8, 9] and sent.map(envelope => envelope.to) == [9]
  _ = origin.hear(0, sent[0].message)
  expect origin.spare_peers().sorted() == [0, 1, 2]
}

test "a shuffle ends early if it has no way on" {
  var node = full_node()
  sent = node.hear(1, :shuffle(2, [8], 3))
  expect node.spare_peers() == [8] and sent.size == 1 and sent[0].message is :contacts(_)
}

// Ticks a node from `full_node` while its neighbors send heartbeats, and returns what it sends.
fn Node.tick_in_company(edit self, ticks: Int) -> List<Envelope> {
  var sent = List<Envelope>()
  for _ in 0..ticks {
    for peer in 1..=2 { _ = @hear(peer, linked(peer + 1)) }
    sent.append(@handle(:tick))
  }

  sent
}

test "once its piece's id is steady, a node tells it to a spare" {
  var node = full_node()
  _ = node.handle(:introduce(5))
  expect not node.tick_in_company(9).any(sent => sent.message is :scout(_))
  expect node.tick_in_company(1).has(Envelope { to: 5, message: :scout(0) })
}

test "a full node insists on a link to a scout, but only to one from another piece" {
  var node = full_node()
  _ = node.tick_in_company(10)
  _ = node.hear(7, :scout(0))
  expect not node.tick_in_company(1).any(sent => sent.message is :request(_, _))

  _ = node.hear(8, :scout(6))
  _ = node.hear(9, :scout(6))  // One bridge at a time is enough.
  expect node.tick_in_company(1).has(Envelope { to: 8, message: :request(4, :urgent) })
  expect node.hear(8, linked(5))[0].message is :disconnect(_, some(8))
  expect node.generation_with(8) == 5
}

test "a node still scouts its first contact after that has left its spares" {
  var node = full_node()
  _ = node.handle(:introduce(5))
  _ = node.hear(6, :contacts(List.filled_by(50, offset => Peer(10 + offset))))
  expect not node.spare_peers().has(5)
  expect node.tick_in_company(200).has(Envelope { to: 5, message: :scout(0) })
}

test "a node takes its piece's id only from its neighbors" {
  var node = new_node(5)
  _ = node.hear(1, linked(2))
  expect node.piece_id() == 5

  _ = node.hear(2, :request(1, :polite))
  _ = node.hear(2, linked(3))
  expect node.piece_id() == 0
}
