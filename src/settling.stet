// Lets a network settle: the faults stop, and the nodes get time to finish their repairs.
import ./census
import ./monitor { Violation }
import ./network { Network, are_links_mutual, lacks_neighbors }
import ./piece
import ./wire { Faults }

// A network is repaired when it's in one piece, and no node lacks more than one neighbor. That
// isn't certain to happen, since the survivors of a crash may know nothing of each other.
pub data Outcome { rounds: Size, is_repaired: Bool }

spec fn has_enough_neighbors(network: Network) -> Bool {
  every owner in 0..network.hosts.size { not lacks_neighbors(network, owner) }
}

// Fails if a link is one-sided when every node has had time to find out. Afterwards the faults are
// as they were before.
pub fn settle(edit network: Network) -> Outcome {
  claim if succeeds { are_links_mutual(network.hosts) }
  claim if succeeds and result.is_repaired { has_enough_neighbors(network) }
  claim if succeeds {
    last inspect returned verdict and verdict == result.is_repaired
  }

  faults = network.wire.faults
  first_round = network.wire.round
  network.set_faults(Faults {})

  // A late heartbeat renews a link to a crashed node, so the wait starts once the last has arrived.
  while not network.wire.is_empty() { network.run_round() }
  for _ in 0..=network.settings.patience { network.run_round() }

  deadline = network.wire.round + piece.ticks_to_rename + rounds_to_ask_every_spare(network)
  loop {
    is_repaired = inspect(network)
    if is_repaired or network.wire.round == deadline {
      network.set_faults(faults)
      return Outcome { rounds: network.wire.round - first_round, is_repaired }
    }

    network.run_round()
  }
}

// Returns whether the network is repaired, and fails if a link is one-sided.
fn inspect(network: Network) -> Bool {
  claim succeeds == are_links_mutual(network.hosts)
  claim if succeeds {
    result == (has_enough_neighbors(network) and census.of(network).pieces.size <= 1)
  }

  state = census.of(network)
  if state.one_sided > 0 { fail Violation.one_sided_links(state.one_sided) }

  state.pieces.size <= 1 and state.wanting == 0
}

// This is how long a node takes if none of its spares answers.
fn rounds_to_ask_every_spare(network: Network) -> Int {
  min(network.settings.limits.passive, network.hosts.size) * network.settings.patience
}
