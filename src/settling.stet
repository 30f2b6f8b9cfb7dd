// Lets a network settle: the faults stop, and the nodes get time to finish their repairs.
import ./census
import ./monitor { Violation }
import ./network { Network }
import ./piece
import ./wire { Faults }

// A network is repaired when it's in one piece, and no node lacks more than one neighbor. That
// isn't certain to happen, since the survivors of a crash may know nothing of each other.
pub data Outcome { rounds: Size, is_repaired: Bool }

// Fails if a link is one-sided when every node has had time to find out. Afterwards the faults are
// as they were before.
pub fn settle(edit network: Network) -> Outcome {
  faults = network.wire.faults
  first_round = network.wire.round
  network.set_faults(Faults {})

  // A late heartbeat renews a link to a crashed node, so the wait starts once the last has arrived.
  while not network.wire.is_empty() { network.run_round() }
  for _ in 0..=network.settings.patience { network.run_round() }

  deadline = network.wire.round + piece.ticks_to_rename + rounds_to_ask_every_spare(network)
  loop {
    state = census.of(network)
    if state.one_sided > 0 { fail Violation.one_sided_links(state.one_sided) }

    is_repaired = state.pieces.size <= 1 and state.wanting == 0
    if is_repaired or network.wire.round == deadline {
      network.set_faults(faults)
      return Outcome { rounds: network.wire.round - first_round, is_repaired }
    }

    network.run_round()
  }
}

// This is how long a node takes if none of its spares answers.
fn rounds_to_ask_every_spare(network: Network) -> Int {
  min(network.settings.limits.passive, network.hosts.size) * network.settings.patience
}
