// Watches each node's links from outside. It remembers what a crashed node forgets, so it can check
// that generations rise across restarts, which depends on the host as well as on the node's rules.
import ./node { Event }
import ./view { Generation, Peer, View }

// A rule that a run has broken, which would be a bug in the nodes or in the simulator.
pub type Violation =
  | generation_fell(owner: Peer, peer: Peer, earlier: Generation, later: Generation)
  | one_sided_links(count: Size)

pub Violation is Shown {
  fn text(self) -> LogLine {
    match self {
      :generation_fell(owner, peer, earlier, later) =>
        "node {owner} linked to {peer} at generation {later}, after generation {earlier}"
      :one_sided_links(count) => "the network settled with one-sided links: {count}"
    }
  }
}

// A link as one end holds it.
pub data End { peer: Peer, generation: Generation }

pub fn ends_of(view: View) -> List<End> {
  view.active.map((peer, link) => End { peer, generation: link.generation })
}

// Whether this is a disconnect that finds a newer link to its sender.
pub fn is_stale_disconnect(event: Event, held: [End]) -> Bool {
  event is :receive(from, :disconnect(generation, _))
    and held.any(end => end.peer == from and end.generation > generation)
}

pub type Monitor {
  pub readonly stale_disconnects: Size = 0,
  latest: Map<(Peer, Peer), Generation> = Map(),
}

pub fn Monitor.new() -> Monitor { Monitor {} }

// Takes a node's links from before and after an event.
pub fn Monitor.observe(edit self, owner: Peer, event: Event, before: [End], after: [End]) {
  if is_stale_disconnect(event, before) { @stale_disconnects += 1 }

  // Most events change no link, and the comparison below is slow if the lists are long.
  if before == after { return }

  for end in after {
    if before.has(end) { continue }
    if @latest.get((owner, end.peer)) is some(earlier) and end.generation <= earlier {
      fail Violation.generation_fell(owner, end.peer, earlier, end.generation)
    }

    @latest[(owner, end.peer)] = end.generation
  }
}
