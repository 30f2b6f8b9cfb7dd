// Lets a network settle: the faults stop, and the nodes get time to finish their repairs.
import ./agreement { ticks_to_drop }
import ./census
import ./monitor { Violation }
import ./network { Network }
import ./piece
import ./rules {
  any_is_live, are_links_mutual, is_in_reach, lacks_neighbors, live_nodes_agree,
  neighbors_share_ids, no_link_crosses,
}
import ./view { Peer }
import ./wire { Faults }

const max_waits = 40  // for a repair, counting the first

// A network is repaired when it has a live node, it's in one piece, no node lacks more than one
// neighbor, and neighbors go by the same piece id. During a partition, that's asked of each side
// that has live nodes. It isn't certain to happen, since the survivors of a crash or a cut may know
// nothing of each other.
pub type Verdict = repaired(sides: Size) | unrepaired(sides: Size) | outage  // No node is live.

pub data Outcome { rounds: Size, verdict: Verdict }

spec fn has_enough_neighbors(network: Network) -> Bool {
  every owner in 0..network.hosts.size { not lacks_neighbors(network, owner) }
}

// Whether every link to a node that's out of reach will be dropped within this many ticks.
spec fn dead_links_end_within(network: Network, ticks: Int) -> Bool {
  every owner: Peer {
    every peer: Peer {
      is_in_reach(network.hosts, network.partition, owner, peer)
        or ticks_to_drop(network.hosts, owner, peer) <= ticks
    }
  }
}

// Whether there are no faults, and no message is on its way.
spec fn is_quiet(network: Network) -> Bool { network.wire.is_calm() and network.wire.is_empty() }

// Whether it's quiet, no link leads out of reach, and both ends agree on each of the others.
spec fn links_have_settled(network: Network) -> Bool {
  is_quiet(network)
    and dead_links_end_within(network, 0)
    and live_nodes_agree(network.hosts, network.partition)
}

// Fails if a link is one-sided when every node has had time to find out. Afterwards the faults are
// as they were before.
pub fn settle(edit network: Network) -> Outcome {
  // Whatever came before, the wait is long enough, so the check for one-sided links always passes.
  claim verdict_on never failed
  claim if succeeds { are_links_mutual(network.hosts) }
  claim if succeeds { no_link_crosses(network.hosts, network.partition) }
  claim identical(network.partition, old network.partition)
  claim if succeeds {
    (result.verdict is :outage) == not any_is_live(network.hosts)
  }

  claim if succeeds and result.verdict is :repaired(_) { has_enough_neighbors(network) }
  claim if succeeds and result.verdict is :repaired(_) { neighbors_share_ids(network.hosts) }
  claim if succeeds {
    last verdict_on returned verdict and verdict == result.verdict
  }

  // It only gives up on pieces that know of each other, or on neighbors that disagree, once it has
  // run for longer than 40 waits.
  claim if succeeds
      and result.verdict is not :repaired(_)
      and (census.one_piece_knows_another(network) or not neighbors_share_ids(network.hosts)) {
    result.rounds > 40 * (50 + rounds_to_ask_every_spare(network))
  }

  // It doesn't hide a rule that's broken while it waits.
  claim fails or Network.run_round never failed

  faults = network.wire.faults
  first_round = network.wire.round
  network.set_faults(Faults {})
  wait_for_late_messages(edit network)
  wait_for_dead_links(edit network)
  verdict = wait_for_repair(edit network)
  network.set_faults(faults)
  Outcome { rounds: network.wire.round - first_round, verdict }
}

// A late heartbeat renews a link to a crashed node, so the other waits start once the last has
// arrived.
fn wait_for_late_messages(edit network: Network) {
  proved require network.wire.faults == Faults {}
  claim if succeeds { is_quiet(network) }

  while not network.wire.is_empty() {
    invariant network.wire.faults == Faults {} and network.wire.round >= old network.wire.round

    network.run_round()
  }
}

// Gives each link to a node that's down, or across a partition, the time to run out.
fn wait_for_dead_links(edit network: Network) {
  proved require is_quiet(network)
  claim if succeeds { links_have_settled(network) }

  patience = network.settings.patience
  for waited in 0..patience + 1 {
    invariant is_quiet(network)
    invariant dead_links_end_within(network, patience + 1 - waited)
    invariant waited == 0 or live_nodes_agree(network.hosts, network.partition)

    network.run_round()
  }
}

// Stops as soon as the network is repaired, and at once if no node is live.
fn wait_for_repair(edit network: Network) -> Verdict {
  proved require links_have_settled(network)
  claim if succeeds and result is :unrepaired(_) and earns_another_wait(network) {
    network.wire.round >= old network.wire.round + 40 * (50 + rounds_to_ask_every_spare(network))
  }

  wait = piece.ticks_to_change_id + rounds_to_ask_every_spare(network)
  var deadline = network.wire.round + wait
  last_deadline = network.wire.round + max_waits * wait
  loop {
    invariant links_have_settled(network)

    verdict = verdict_on(network)
    if verdict is not :unrepaired(_) { return verdict }
    if network.wire.round == deadline {
      if deadline >= last_deadline or not earns_another_wait(network) { return verdict }
      deadline += wait
    }

    network.run_round()
  }
}

// Whether scouts may still unite two pieces, or a piece's id is still spreading.
fn earns_another_wait(network: Network) -> Bool {
  census.one_piece_knows_another(network) or census.neighbors_disagree(network)
}

// Fails if a link is one-sided.
fn verdict_on(network: Network) -> Verdict {
  claim succeeds == are_links_mutual(network.hosts)
  claim if succeeds { (result is :outage) == not any_is_live(network.hosts) }
  claim if succeeds {
    (result is :repaired(_))
      == (any_is_live(network.hosts)
        and has_enough_neighbors(network)
        and neighbors_share_ids(network.hosts)
        and census.of(network).pieces.size <= census.of(network).sides)
  }

  state = census.of(network)
  if state.one_sided > 0 { fail Violation.one_sided_links(state.one_sided) }
  if state.live == 0 { return :outage }

  // The links across a partition have run out by now, so each side has at least one piece.
  is_repaired = state.pieces.size <= state.sides
    and state.wanting == 0
    and not census.neighbors_disagree(network)
  if is_repaired { :repaired(state.sides) } else { :unrepaired(state.sides) }
}

// This is how long a node takes if none of its spares answers.
fn rounds_to_ask_every_spare(network: Network) -> Int {
  min(network.settings.limits.passive, network.hosts.size) * network.settings.patience
}
