// A node's partial view of the network: the neighbors that it's linked to, and its spare contacts.
// Only this module changes the two lists, so the rules about their shape are all here.
import random { Rng }

const sampled_neighbors = 3
const sampled_spares = 4

pub type Peer = Int where it >= 0
pub type Generation = Int where it >= 0

// With only one link each, no more than two nodes could be connected. The rules work with two,
// which tests use, but the command refuses that limit too (see ActiveOption in main.stet).
pub type ActiveLimit = Int where 2 <= it <= 65_535
pub type PassiveLimit = Int where 1 <= it <= 65_535
pub data Limits { active: ActiveLimit, passive: PassiveLimit }

// `heard_at` is the owner's tick at which the neighbor last confirmed this generation.
pub data Link { generation: Generation, heard_at: Size }

// A suspect has failed to answer. It's kept until its place is needed, since the fault may have
// been the network's, and a node that forgot everyone during an outage could never come back.
pub data Spare { peer: Peer, is_suspect: Bool = false }

pub type View {
  pub readonly owner: Peer,
  pub readonly limits: Limits,
  pub readonly active: Map<Peer, Link>,
  pub readonly passive: List<Spare>,  // in the order in which they'll be asked for a link
}
  claim @active.size <= @limits.active and @passive.size <= @limits.passive
  claim not @active.has(@owner)
  claim every spare in @passive { spare.peer != @owner and not @active.has(spare.peer) }
  claim every i in 0..@passive.size {
    every j in 0..i { @passive[i].peer != @passive[j].peer }
  }

pub fn View.new(owner: Peer, limits: Limits) -> View {
  View { owner, limits, active: Map(), passive: [] }
}

// Whether this view has no link, and has just the peers of `last` as spares, as many as fit. A
// suspect is still a suspect, and no other peer is one.
pub spec fn View.is_warm_start_of(self, last: View) -> Bool {
  @active.is_empty()
    and @passive.size == min(last.active.size + last.passive.size, @limits.passive)
    and every spare in @passive {
      last.passive.has(spare) or (last.active.has(spare.peer) and not spare.is_suspect)
    }
}

// The view that a warm restart begins with. Its spares are the neighbors, lowest id first, and then
// the present spares. Those can be more than the passive list may hold, so the last are left out.
pub fn View.without_links(self) -> View {
  claim result.owner == @owner and result.limits == @limits
  claim result.is_warm_start_of(self)

  var passive = @active.keys().sorted().map(peer => Spare { peer })
  passive.extend(@passive)
  passive.truncate(@limits.passive)
  View { owner: @owner, limits: @limits, active: Map(), passive }
}

pub fn View.is_empty(self) -> Bool { @active.is_empty() and @passive.is_empty() }

pub fn View.free_slots(self) -> Int { @limits.active - @active.size }

pub fn View.has_room_for(self, peer: Peer) -> Bool { @active.has(peer) or @free_slots() > 0 }

pub spec fn View.has_trusted_spare(self) -> Bool {
  any spare in @passive { not spare.is_suspect }
}

// Makes the peer a neighbor, or replaces the link that it has.
pub fn View.link(edit self, peer: Peer, link: Link) {
  require peer != @owner, @has_room_for(peer)

  @remove_spare(peer)
  @active[peer] = link
}

pub fn View.unlink(edit self, peer: Peer) { _ = @active.swap_remove(peer) }

fn View.remove_spare(edit self, peer: Peer) {
  claim every spare in @passive { spare.peer != peer }

  if @passive.find_where(spare => spare.peer == peer) is some(at) { @passive.remove(at) }
}

pub type Place = front | back

// Puts a spare at one end of the queue, and moves it if it's already there. A full list gives up a
// suspect if it has one, and otherwise any spare. The owner and its neighbors are left out, and so
// is a suspect that would push out the only spare that's worth asking.
pub fn View.queue(edit self, spare: Spare, place: Place, edit rng: Rng) {
  claim identical(@active, old @active)
  claim @passive.size >= old @passive.size
  claim spare.peer == @owner
    or @active.has(spare.peer)
    or @passive.has(spare)
    or (spare.is_suspect and @limits.passive == 1 and @has_trusted_spare())
  claim if (old self).has_trusted_spare() and not (old @passive).has(Spare { peer: spare.peer }) {
    @has_trusted_spare()
  }

  if spare.peer == @owner or @active.has(spare.peer) { return }

  @remove_spare(spare.peer)
  if @passive.size == @limits.passive {
    if spare.is_suspect and @passive is [only] and not only.is_suspect { return }
    @passive.remove(@passive.find_where(other => other.is_suspect) else rng.below(@passive.size))
  }

  match place {
    :front => @passive.insert(0, spare)
    :back => @passive.push(spare)
  }
}

// Adds a peer that's only known by hearsay, which doesn't clear a suspect or change its turn.
pub fn View.learn(edit self, peer: Peer, edit rng: Rng) {
  claim identical(@active, old @active)

  if not @passive.any(spare => spare.peer == peer) { @queue(Spare { peer }, :back, edit rng) }
}

// Picks a few neighbors and spares to tell another node about. Suspects aren't passed on.
pub fn View.sample(self, edit rng: Rng) -> List<Peer> {
  trusted = @passive.filter_map(spare => if spare.is_suspect { none } else { spare.peer })
  rng.sample(@active.keys(), sampled_neighbors) + rng.sample(trusted, sampled_spares)
}
