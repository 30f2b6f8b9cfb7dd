// The rules that each node follows. A node is a plain value that takes one event at a time and
// returns the messages to send, so it knows nothing of the network that carries them.
import random { Rng }
import ./agreement { announced, highest_told, keeps_in_step, unsaid }
import ./messages { Envelope, Message, Need }
import ./piece { Piece }
import ./view { Generation, Limits, Link, Peer, Spare, View }

const ticks_between_shuffles = 5
const scouts_per_contact_visit = 4  // on average
const shuffle_hops = 4              // A shuffle is passed on this many times after its first step.

// How many ticks a node waits for a word from a neighbor, or for the answer to a request.
pub type Patience = Int where 1 <= it <= 65_535

pub type Event =
  | introduce(contact: Peer)  // The operator names a member to join through.
  | tick                      // The node's timer fires, once in each round.
  | receive(from: Peer, message: Message)

// A request for a link that hasn't been answered yet. A bridge would unite two pieces.
data Request { peer: Peer, after: Generation, is_bridge: Bool, times_sent: Size = 0 }

pub type Node {
  pub readonly view: View,

  // A Lamport clock, which is at least every generation that this node has held or asked about.
  // The host has to save it after each event, before it sends that event's messages.
  pub readonly counter: Generation,

  pub readonly patience: Patience,
  request: Request? = none,
  pub readonly contact: Peer? = none,  // the member that it was last told to join through
  piece: Piece,
  ticks: Size = 0,
  rng: Rng,
}
  claim every _, link in @view.active { link.generation <= @counter and link.heard_at <= @ticks }
  claim if @request is some(request) {
    request.after <= @counter and not @view.active.has(request.peer)
  }

// The generation that the node's next link to this peer has to exceed. It's the present link's if
// there is one, it never falls, and a restart sets it to the saved counter, which is no lower.
// Together those make each link to a peer later than all that came before it.
spec fn Node.floor(self, peer: Peer) -> Int {
  claim result <= @counter

  if @view.active.get(peer) is some(link) { return link.generation }
  if @request is some(request) and request.peer == peer { request.after } else { @counter }
}

spec fn generations_rise(before: Node, after: Node) -> Bool {
  (every peer: Peer { after.floor(peer) >= before.floor(peer) })
    and every peer, link in after.view.active {
      link.generation > before.floor(peer) or before.view.active.has(peer)
    }
}

// Puts all that can happen between a node and a peer in one order. The stage is 2g while the node
// holds generation g, and 2g + 1 once it has finished with g and every earlier one. So if the stage
// never falls, a closed link never reopens, and each new one has a later generation.
pub spec fn Node.stage(self, peer: Peer) -> Int {
  2 * @floor(peer) + if @view.active.has(peer) { 0 } else { 1 }
}

spec fn tells(outbox: [Envelope], peer: Peer, generation: Generation) -> Bool {
  any sent in outbox {
    sent.to == peer and sent.message is :disconnect(told, _) and told == generation
  }
}

spec fn dropped_are_told(before: Node, after: Node, outbox: [Envelope]) -> Bool {
  every peer, link in before.view.active {
    after.view.active.has(peer) or tells(outbox, peer, link.generation)
  }
}

// Whether the node holds a link to this peer at this generation.
pub spec fn Node.holds(self, peer: Peer, generation: Generation) -> Bool {
  @view.active.get(peer) is some(link) and link.generation == generation
}

// How many ticks ago the link to this peer was opened or last renewed.
pub spec fn Node.silence(self, peer: Peer) -> Int {
  if @view.active.get(peer) is some(link) { @ticks - link.heard_at } else { 0 }
}

// How many more ticks it would take to drop this peer, if nothing more came from it.
pub spec fn Node.ticks_to_drop(self, peer: Peer) -> Int {
  claim 0 <= result <= @patience + 1

  if @view.active.has(peer) { max(@patience - @silence(peer), 0) + 1 } else { 0 }
}

spec fn Node.is_waiting_for(self, peer: Peer) -> Bool {
  @request is some(request) and request.peer == peer
}

// How many more times it would ask this peer for a link, if no answer came.
spec fn Node.asks_left(self, peer: Peer) -> Int {
  if @request is some(request) and request.peer == peer {
    @patience - request.times_sent
  } else {
    0
  }
}

spec fn asks(outbox: [Envelope], peer: Peer) -> Bool {
  any sent in outbox { sent.to == peer and sent.message is :request(_, _) }
}

spec fn is_heartbeat(event: Event, peer: Peer, generation: Generation) -> Bool {
  event is :receive(from, :linked(named, _)) and from == peer and named == generation
}

// Whether an event, which announced the stage `heard` from one peer, kept in step with every peer.
pub spec fn stays_in_step(
  before: Node,
  after: Node,
  from: Int,
  heard: Int,
  outbox: [Envelope],
) -> Bool {
  opaque

  every peer: Peer {
    peer == before.view.owner
      or keeps_in_step(
        before.stage(peer),
        if peer == from { heard } else { unsaid },
        after.stage(peer),
        highest_told(outbox, peer),
      )
  }
}

// Whether all that was added to an outbox is about contacts and pieces, and not about links.
spec fn adds_only_gossip(before: [Envelope], after: [Envelope]) -> Bool {
  before.is_prefix_of(after)
    and (every sent in after { before.has(sent) or sent.message is not :request(_, _) })
    and every peer: Peer { highest_told(after, peer) == highest_told(before, peer) }
}

// Starts a node with empty lists. `saved` is the counter from before its crash, or 0 if it's new.
pub fn Node.start(
  id: Peer,
  limits: Limits,
  patience: Patience,
  saved: Generation,
  rng: Rng,
) -> Node {
  claim every peer: Peer { result.floor(peer) == saved }
  claim result.view.owner == id and result.view.limits == limits and result.patience == patience

  Node { view: View.new(id, limits), counter: saved, patience, piece: Piece.new(id), rng }
}

// Starts a node that has no links, but has the peers of its view from before its crash as spares.
pub fn Node.start_warm(last_view: View, patience: Patience, saved: Generation, rng: Rng) -> Node {
  claim every peer: Peer { result.floor(peer) == saved }
  claim result.view.is_warm_start_of(last_view) and result.contact is none

  view = last_view.without_links()
  Node { view, counter: saved, patience, piece: Piece.new(view.owner), rng }
}

// The id of the piece that the node takes itself to be in, which its heartbeats carry. It may have
// only just changed, whereas scouts go by `Piece.steady_id`, which is this id once it has lasted.
pub fn Node.piece_id(self) -> Peer { @piece.beacon.piece_id }

// The peers that the node sends scouts to: its spares, suspect or not, and its contact.
pub fn Node.acquaintances(self) -> List<Peer> {
  var peers = @view.passive.map(spare => spare.peer)
  if @contact is some(contact) { peers.push(contact) }
  peers
}

pub fn Node.handle(edit self, event: Event) -> List<Envelope> {
  claim @view.owner == old @view.owner and @view.limits == old @view.limits
  claim @patience == old @patience
  claim generations_rise(old self, self)
  claim every peer: Peer { @stage(peer) >= (old self).stage(peer) }

  // These are the steps by which two nodes come to agree, and a tick announces every link again.
  claim if event is :receive(from, message) {
    stays_in_step(old self, self, from, announced(message), result)
  } else {
    stays_in_step(old self, self, @view.owner, unsaid, result)
  }

  claim if event is :tick {
    every peer, _ in @view.active { highest_told(result, peer) == @stage(peer) }
  }

  // A request is granted if there's room or the need is great, at a generation that's later than
  // the asker named. The asker takes up such a grant if it's still waiting for it.
  claim if event is :receive(from, :request(after, need)) and from != @view.owner {
    if old @view.active.size < @view.limits.active or need is :joining | :urgent {
      @view.active.get(from) is some(link)
        and link.generation > after
        and highest_told(result, from) == 2 * link.generation
    }
  }

  claim if event is :receive(from, :linked(generation, _)) and from != @view.owner {
    if old @request is some(request) and request.peer == from and generation > request.after {
      @holds(from, generation)
    }
  }

  // Of all messages, only a scout, its own refusal or the link itself ends that wait. A disconnect
  // rules out no grant that's later than it names, since turning one down cuts it at the other end.
  claim if event is :receive(from, message)
      and from != @view.owner
      and old @request is some(request) {
    message is :scout(_)
      or (from == request.peer and message is :refuse(refused) and refused == request.after)
      or @view.active.has(request.peer)
      or (@is_waiting_for(request.peer)
        and @floor(request.peer)
          == if from == request.peer and message is :disconnect(ended, _) {
            max(request.after, ended)
          } else {
            request.after
          })
  }

  // A disconnect cuts its sender's link exactly if it isn't from an older generation, and it leaves
  // every other link as it was. Any other way of losing a neighbor is reported to that neighbor.
  claim if event is :receive(from, :disconnect(generation, _)) {
    every peer, link in old @view.active {
      if peer == from and generation >= link.generation {
        not @view.active.has(peer)
      } else {
        @view.active.get(peer) == link
      }
    }
  }

  claim event is :receive(_, :disconnect(_, _)) or dropped_are_told(old self, self, result)

  // However stale or repeated it is, no other message leaves a node with fewer neighbors.
  claim if event is :receive(_, message) and message is not :disconnect(_, _) {
    @view.active.size >= old @view.active.size
  }

  // Only a full node drops a neighbor to make room.
  claim if event is :receive(_, message) and message is not :disconnect(_, _) {
    old @view.active.size == @view.limits.active
      or every peer, _ in old @view.active { @view.active.has(peer) }
  }

  // Only its own peer's heartbeat for its own generation renews a link, and each tick ages it.
  claim every peer, link in @view.active {
    @silence(peer)
      == if is_heartbeat(event, peer, link.generation) {
        0
      } else if not (old self).holds(peer, link.generation) {
        0
      } else {
        (old self).silence(peer) + if event is :tick { 1 } else { 0 }
      }
  }

  // Nothing but a message from a peer can open a link to it, or put off the end of one.
  claim every peer: Peer {
    left = (old self).ticks_to_drop(peer)
    match event {
      :tick => @ticks_to_drop(peer) == max(left - 1, 0)
      :receive(from, _) => from == peer or @ticks_to_drop(peer) <= left
      :introduce(_) => @ticks_to_drop(peer) == left
    }
  }

  // A tick drops exactly the silent neighbors, and a node with a free slot and a spare then asks.
  claim if event is :tick {
    every peer, _ in old @view.active {
      @view.active.has(peer) == ((old self).silence(peer) < @patience)
    }
  }

  claim if event is :tick and @view.active.size < @view.limits.active and @view.passive.size > 0 {
    any sent in result { sent.message is :request(_, _) }
  }

  // It can't get out of that by forgetting its spares, so a silent neighbor always draws a request.
  claim if event is :tick {
    @view.passive.size >= old @view.passive.size
      and (@view.active.size == old @view.active.size or @view.passive.size > 0)
  }

  // Requests go to the one peer that the node is waiting for, and only until its patience runs out.
  claim every sent in result {
    if sent.message is :request(_, _) {
      @request is some(request) and request.peer == sent.to and request.times_sent <= @patience
    }
  }

  // That peer was first among the spares when the wait began, or else was a scout.
  claim if @request is some(request) {
    left = (old self).asks_left(request.peer)
    if event is :tick {
      left > 0
        or (@view.passive.first()?.peer == request.peer
          and @asks_left(request.peer) == @patience - 1)
    } else {
      ((old self).is_waiting_for(request.peer) and @asks_left(request.peer) == left)
        or (event is :receive(from, :scout(_)) and from == request.peer)
    }
  }

  // However a wait begins, the peer is asked as often as the patience allows before a tick ends it.
  claim if @request is some(request) and not (old self).is_waiting_for(request.peer) {
    @asks_left(request.peer) == @patience - if asks(result, request.peer) { 1 } else { 0 }
  }

  claim if event is :tick and old @request is some(request) {
    left = (old self).asks_left(request.peer)
    if left > 0 {
      asks(result, request.peer)
        and @request == Request { ..request, times_sent: request.times_sent + 1 }
    }
  }

  claim if event is :introduce(_) { @request == old @request }

  // An introduction changes no link, and the node does nothing about it before its next tick.
  claim if event is :introduce(_) {
    result.is_empty() and every peer: Peer { @stage(peer) == (old self).stage(peer) }
  }

  // A node doesn't turn to a neighbor that it has just dropped, if it had a spare worth asking.
  claim if event is :tick and old @request is none and (old @view).has_trusted_spare() {
    if @request is some(request) { not (old @view.active).has(request.peer) }
  }

  var outbox = List<Envelope>()
  match event {
    :introduce(contact) => {
      @contact = contact
      @view.queue(Spare { peer: contact }, :front, edit @rng)
    }
    :tick => @on_tick(edit outbox)
    :receive(from, message) => if from != @view.owner { @on_message(from, message, edit outbox) }
  }

  outbox
}

fn Node.on_message(edit self, from: Peer, message: Message, edit outbox: List<Envelope>) {
  proved require outbox.is_empty()
  claim stays_in_step(old self, self, from, announced(message), outbox)
  claim message is :disconnect(_, _) or dropped_are_told(old self, self, outbox)
  claim every sent in outbox { sent.message is not :request(_, _) }
  claim every peer, link in @view.active {
    is_renewed = not (old self).holds(peer, link.generation)
      or (peer == from and announced(message) == 2 * link.generation)
    if is_renewed {
      peer == from and link.heard_at == @ticks
    } else {
      (old @view.active).get(peer) == link
    }
  }

  match message {
    :request(after, need) => @on_request(from, after, need, edit outbox)
    :refuse(after) => @on_refuse(from, after)
    :linked(generation, beacon) => {
      @on_linked(from, generation, edit outbox)
      if @view.active.has(from) { @piece.hear(beacon) }
    }
    :disconnect(generation, newcomer) => @on_disconnect(from, generation, newcomer)
    :shuffle(origin, sample, hops) => @on_shuffle(from, origin, sample, hops, edit outbox)
    :contacts(sample) => @learn(from, sample)
    :scout(piece_id) => @on_scout(from, piece_id)
  }
}

fn Node.on_tick(edit self, edit outbox: List<Envelope>) {
  proved require outbox.is_empty()
  claim stays_in_step(old self, self, @view.owner, unsaid, outbox)
  claim dropped_are_told(old self, self, outbox)
  claim every peer, _ in @view.active { highest_told(outbox, peer) == @stage(peer) }
  claim every peer, link in @view.active { (old @view.active).get(peer) == link }

  @ticks += 1
  @piece.tick()
  @check_neighbors(edit outbox)
  spec checked = self
  spec announcements = outbox
  @expire_request()
  @seek_neighbor(edit outbox)

  // The node's id staggers the shuffles, so that they don't all come in the same round.
  if @ticks % ticks_between_shuffles == @view.owner % ticks_between_shuffles {
    @start_shuffle(edit outbox)
    @send_scout(edit outbox)
  }

  // The rest of a tick changes no link, and announces none.
  prove identical(@view.active, checked.view.active)
  prove every peer: Peer { @floor(peer) >= checked.floor(peer) }
  prove every peer: Peer {
    highest_told(outbox, peer) == highest_told(announcements, peer)
  }
}

// Drops the neighbors that have gone silent, and sends the others a heartbeat. A heartbeat is the
// same message as a grant, so it also makes up for a lost grant, and draws out a lost disconnect.
fn Node.check_neighbors(edit self, edit outbox: List<Envelope>) {
  proved require outbox.is_empty()
  claim stays_in_step(old self, self, @view.owner, unsaid, outbox)
  claim dropped_are_told(old self, self, outbox)
  claim every peer, _ in @view.active { highest_told(outbox, peer) == @stage(peer) }
  claim every peer, link in @view.active { (old @view.active).get(peer) == link }
  claim if (old @view).has_trusted_spare() {
    @view.passive.first() is some(spare) and not (old @view.active).has(spare.peer)
  }

  links = copy @view.active
  for peer, link in links {
    invariant every other, held in old @view.active {
      @view.active.has(other) == (_rest.has(other) or @ticks - held.heard_at <= @patience)
    }

    invariant every other: Peer {
      highest_told(outbox, other)
        == if links.get(other) is some(held) and not _rest.has(other) {
          2 * held.generation + if @view.active.has(other) { 0 } else { 1 }
        } else {
          unsaid
        }
    }

    // The neighbors that have been dropped wait behind every spare that isn't a suspect.
    invariant if (old @view).has_trusted_spare() { @view.has_trusted_spare() }
    invariant every at, spare in @view.passive {
      spare.is_suspect or every ahead in 0..=at { not links.has(@view.passive[ahead].peer) }
    }

    if @ticks - link.heard_at <= @patience {
      outbox.push(Envelope { to: peer, message: :linked(link.generation, @piece.beacon) })
    } else {
      outbox.push(Envelope { to: peer, message: :disconnect(link.generation, none) })
      @view.unlink(peer)
      @view.queue(Spare { peer, is_suspect: true }, :back, edit @rng)
    }
  }
}

fn Node.expire_request(edit self) {
  claim every peer: Peer { @floor(peer) >= (old self).floor(peer) }

  if @request is some(request) and request.times_sent >= @patience {
    @view.queue(Spare { peer: request.peer, is_suspect: true }, :back, edit @rng)
    @request = none
  }
}

// Asks one spare at a time for a link, and repeats the request at each tick until it's answered.
fn Node.seek_neighbor(edit self, edit outbox: List<Envelope>) {
  claim every peer: Peer {
    @floor(peer) >= (old self).floor(peer)
      and highest_told(outbox, peer) == highest_told(old outbox, peer)
  }

  if @request is none and @view.free_slots() > 0 and @view.passive.first() is some(spare) {
    @begin_request(spare.peer, is_bridge: false)
  }

  if edit @request is some(request) { request.times_sent += 1 }
  if @request is some(request) {
    outbox.push(Envelope { to: request.peer, message: :request(request.after, @need(request)) })
  }
}

fn Node.begin_request(edit self, peer: Peer, is_bridge: Bool) {
  require not @view.active.has(peer)

  @counter += 1
  @request = Request { peer, after: @counter, is_bridge }
}

// A node with one free slot doesn't insist, as that would only pass the gap to another node.
fn Node.need(self, request: Request) -> Need {
  if @view.active.is_empty() {
    :joining
  } else if @view.free_slots() >= 2 or request.is_bridge {
    :urgent
  } else {
    :polite
  }
}

fn Node.on_request(
  edit self,
  from: Peer,
  after: Generation,
  need: Need,
  edit outbox: List<Envelope>,
) {
  proved require outbox.is_empty()
  claim stays_in_step(old self, self, from, unsaid, outbox)
  claim dropped_are_told(old self, self, outbox)

  // The present link already answers a request that's repeated, or that crossed one of ours.
  if @view.active.get(from) is some(link) and link.generation > after {
    outbox.push(Envelope { to: from, message: :linked(link.generation, @piece.beacon) })
    return
  }

  if not @view.has_room_for(from) and not need.makes_room {
    outbox.push(Envelope { to: from, message: :refuse(after) })
    return
  }

  // Each end's counter covers its own past, so this is later than any link that either has had.
  generation = max(@counter, after) + 1
  @open_link(from, generation, edit outbox)
  outbox.push(Envelope { to: from, message: :linked(generation, @piece.beacon) })
  if need is :joining { @welcome(from, edit outbox) }
}

fn Node.on_refuse(edit self, from: Peer, after: Generation) {
  if @request is some(request) and request.peer == from and request.after == after {
    @request = none
    @view.queue(Spare { peer: from }, :back, edit @rng)
  }
}

fn Node.on_linked(edit self, from: Peer, generation: Generation, edit outbox: List<Envelope>) {
  proved require outbox.is_empty()
  claim stays_in_step(old self, self, from, 2 * generation, outbox)
  claim dropped_are_told(old self, self, outbox)

  if @view.active.get(from) is some(link) {
    // The same generation is a heartbeat, and renews the link. A later one means that two requests
    // crossed and each end granted a link, so both keep the later one.
    if generation >= link.generation { @open_link(from, generation, edit outbox) }
  } else if @is_answer(from, generation) {
    @open_link(from, generation, edit outbox)
  } else {
    @counter = max(@counter, generation)
    outbox.push(Envelope { to: from, message: :disconnect(generation, none) })
  }
}

fn Node.on_disconnect(edit self, from: Peer, generation: Generation, newcomer: Peer?) {
  claim stays_in_step(old self, self, from, 2 * generation + 1, [])

  @counter = max(@counter, generation)

  // A disconnect can overtake the message that granted its link, which mustn't then be taken up.
  is_current = if @view.active.get(from) is some(link) {
    generation >= link.generation
  } else {
    @is_answer(from, generation)
  }

  if not is_current { return }

  // The wait goes on, since this may end an earlier request's link, with a later grant on its way.
  if edit @request is some(request) and request.peer == from { request.after = generation }

  @view.unlink(from)
  @view.queue(Spare { peer: from }, :back, edit @rng)

  // Linking to the newcomer replaces the lost link by a path of two, so the network stays whole.
  if newcomer is some(peer) { @view.queue(Spare { peer }, :front, edit @rng) }
}

// Whether a link of this generation would satisfy the request that's waiting.
fn Node.is_answer(self, from: Peer, generation: Generation) -> Bool {
  @request is some(request) and request.peer == from and generation > request.after
}

fn Node.forget_request_to(edit self, peer: Peer) {
  if @request is some(request) and request.peer == peer { @request = none }
}

// A full node first drops a neighbor, which it picks at random.
fn Node.open_link(edit self, peer: Peer, generation: Generation, edit outbox: List<Envelope>) {
  proved require outbox.is_empty()
  claim @holds(peer, generation) and highest_told(outbox, peer) == unsaid
  claim every other: Peer {
    other == peer
      or keeps_in_step((old self).stage(other), unsaid, @stage(other), highest_told(outbox, other))
  }

  claim dropped_are_told(old self, self, outbox)

  var dropped: Peer? = none
  if not @view.has_room_for(peer) {
    victim = @view.active.keys()[@rng.below(@view.active.size)]
    outbox.push(Envelope {
      to: victim,
      message: :disconnect(@view.active[victim].generation, peer),
    })

    @view.unlink(victim)
    dropped = victim
  }

  @counter = max(@counter, generation)
  @forget_request_to(peer)
  @view.link(peer, Link { generation, heard_at: @ticks })

  // This comes last, so that it can use the place that the new neighbor had among the spares.
  if dropped is some(victim) { @view.queue(Spare { peer: victim }, :back, edit @rng) }
}

// Gives a newcomer some contacts, and starts a shuffle for it down each other link. Those make it
// known in other parts of the network, and their replies give it spares there to link to.
fn Node.welcome(edit self, newcomer: Peer, edit outbox: List<Envelope>) {
  claim adds_only_gossip(old outbox, outbox)

  outbox.push(Envelope { to: newcomer, message: :contacts(@view.sample(edit @rng)) })
  for peer, _ in @view.active {
    if peer != newcomer {
      outbox.push(Envelope { to: peer, message: :shuffle(newcomer, [], shuffle_hops) })
    }
  }
}

// The walk may start at a spare, so contacts keep mixing even between pieces that have no link.
fn Node.start_shuffle(edit self, edit outbox: List<Envelope>) {
  claim adds_only_gossip(old outbox, outbox)

  sample = @view.sample(edit @rng)
  to = @rng.choice(sample) else return
  outbox.push(Envelope { to, message: :shuffle(@view.owner, sample, shuffle_hops) })
}

fn Node.on_shuffle(
  edit self,
  from: Peer,
  origin: Peer,
  sample: [Peer],
  hops: u8,
  edit outbox: List<Envelope>,
) {
  claim adds_only_gossip(old outbox, outbox)

  onward = @view.active.keys().filter(peer => peer != from and peer != origin)
  if hops > 0 and @rng.choice(onward) is some(to) {
    outbox.push(Envelope { to, message: :shuffle(origin, sample, hops - 1) })
  } else if origin != @view.owner {
    outbox.push(Envelope { to: origin, message: :contacts(@view.sample(edit @rng)) })
    @learn(origin, sample)
  }
}

// The sender comes last, so that its own sample can't push it out of a full list.
fn Node.learn(edit self, sender: Peer, sample: [Peer]) {
  for peer in sample { @view.learn(peer, edit @rng) }
  @view.learn(sender, edit @rng)
}

// Some scouts go to the node's contact. If the request to join was lost while others joined
// through this node, that contact may be all that their piece knows of the rest.
fn Node.send_scout(edit self, edit outbox: List<Envelope>) {
  claim adds_only_gossip(old outbox, outbox)

  piece_id = @piece.steady_id() else return
  target = if @rng.below(scouts_per_contact_visit) == 0 {
    @contact
  } else {
    @rng.choice(@view.passive)?.peer
  }

  if target is some(to) { outbox.push(Envelope { to, message: :scout(piece_id) }) }
}

// Asks a scout from another piece for a link, even if both ends have to make room for it.
fn Node.on_scout(edit self, from: Peer, piece_id: Peer) {
  if @request is some(request) and request.is_bridge { return }
  if @piece.steady_id() is some(own) and own != piece_id and not @view.active.has(from) {
    @begin_request(from, is_bridge: true)
  }
}
