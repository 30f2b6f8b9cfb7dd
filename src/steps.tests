// The steps that generated tests take on a small network, which has to start with eight nodes.
//
// Each test draws from its own mix of steps, since a mix of them all would seldom meet the
// situations that any one rule is about. Narrowing Step by a `where` wouldn't do: hardly any of the
// values that are generated then have a cut.
import sim
import ./helpers { plain_live }
import ./network { Network }
import ./view { Peer }
import ./wire { Faults, Percent }

// Whatever else a step needs is drawn as it's taken, such as a node, or whether a restart is warm.
pub type Step =
  | join
  | join_some
  | crash
  | crash_some
  | crash_all
  | restart
  | restart_some
  | restart_all
  | reboot  // A node crashes if it's live, and then restarts.
  | crash_or_restart
  | split_off
  | heal
  | outage  // Every message is lost from now on, or none is.
  | faults
  | round
  | two_rounds
  | some_rounds

// One call of the network. A step comes to any number of these.
pub type Call =
  | join(count: Size)
  | crash(List<Peer>)
  | restart(List<Peer>, is_warm: Bool)
  | split_off(List<Peer>)
  | heal
  | set_faults(Faults)
  | run_round

// Draws up to this many steps, each of which is any one of `kinds`. Half of all mixes favor one
// kind, so that some crash every node, or make many sides.
pub fn mix(kinds: [Step], max_steps: Size) -> List<Step> {
  choices = List.filled(if coin() { kinds.size } else { 0 }, sim.one_of(kinds)) + copy kinds
  List.filled_by(Sim.below(max_steps + 1), _ => sim.one_of(choices))
}

// Takes the steps, and shows `watch` each call with the network from before and after it. If the
// test fails, its log has the calls.
pub fn play<E>(edit network: Network, steps: [Step], watch: fn(Network, Call, Network) fails E) {
  for step in steps {
    for call in calls_for(step, network) {
      Log.line("{call}")
      before = copy network
      make(edit network, call)
      watch(before, call, network)
    }
  }
}

fn calls_for(step: Step, network: Network) -> List<Call> {
  match step {
    :join => [:join(1)]
    :join_some => [:join(Sim.below(8))]
    :crash => [crash_of([any_node()], network)]
    :crash_some => [crash_of(some_nodes(), network)]
    :crash_all => [:crash(plain_live(network))]
    :restart => [restart_of([any_node()], network)]
    :restart_some => [restart_of(some_nodes(), network)]
    :restart_all => [:restart(network.crashed_peers().reversed(), coin())]
    :reboot => {
      peer = any_node()
      [crash_of([peer], network), :restart([peer], coin())]
    }
    :crash_or_restart => {
      peer = any_node()
      [if network.is_up(peer) { :crash([peer]) } else { :restart([peer], coin()) }]
    }
    :split_off => [:split_off(some_nodes())]
    :heal => [:heal]
    :outage => [:set_faults(Faults { loss: if coin() { 100 } else { 0 } })]
    :faults => [:set_faults(any_faults())]
    :round => [:run_round]
    :two_rounds => [:run_round, :run_round]
    :some_rounds => List.filled(1 + Sim.below(8), Call.run_round)
  }
}

fn crash_of(peers: [Peer], network: Network) -> Call {
  :crash(peers.filter(peer => network.is_up(peer)))
}

fn restart_of(peers: [Peer], network: Network) -> Call {
  :restart(peers.filter(peer => not network.is_up(peer)), coin())
}

fn coin() -> Bool { Sim.below(2) == 1 }

// Steps name only the first eight nodes, so that they often name the same one.
fn any_node() -> Peer { Sim.below(8) }

// These come in any order, and there may be none.
fn some_nodes() -> List<Peer> { Set.of(List.filled_by(Sim.below(9), _ => any_node())).keys() }

fn any_faults() -> Faults {
  Faults {
    loss: any_chance(),
    repeat: any_chance(),
    delay: any_chance(),
    max_delay: u32(1 + 3 * Sim.below(8)),
  }
}

// Half of these are 0 or 100%.
fn any_chance() -> Percent {
  if coin() { Sim.below(101) } else { 100 * Sim.below(2) }
}

fn make(edit network: Network, call: Call) {
  match call {
    :join(count) => network.join(count)
    :crash(peers) => network.crash(peers)
    :restart(peers, is_warm) => network.restart(peers, is_warm)
    :split_off(peers) => network.split_off(peers)
    :heal => network.heal()
    :set_faults(faults) => network.set_faults(faults)
    :run_round => network.run_round()
  }
}
