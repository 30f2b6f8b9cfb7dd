// Carries out a script's commands on a network, and prints what they ask for.
import random { Rng }
import ./census
import ./monitor { Violation }
import ./network { Network, Settings }
import ./report
import ./script { Command, Line, Mistake, Selection }
import ./settling
import ./view { Peer }
import ./wire { Faults, Percent }

type Session {
  network: Network,
  rng: Rng,  // picks the nodes for a percentage
  has_heading: Bool = false,
}

// The nodes that a command applies to.
type State = live | crashed

// A command names a node that it can't apply to.
data WrongNode { message: Text }

// It can print, and use no other port, so only its arguments can decide what happens.
pub fn run(settings: Settings, lines: [Line]) uses Console {
  // No command hides a broken rule.
  claim fails Violation or Session.perform never failed Violation

  var session = Session.new(settings)
  for line in lines {
    session.perform(line.command) catch WrongNode(wrong) {
      fail Mistake { line_number: line.number, message: wrong.message }
    }
  }

  Console.print(report.totals(session.network))
}

fn Session.new(settings: Settings) -> Session {
  Session { network: Network.new(settings), rng: random.stream(settings.seed, 1) }
}

fn Session.perform(edit self, command: Command) {
  claim fails Violation or (Network.run_round never failed and settling.settle never failed)

  faults = @network.wire.faults
  match command {
    :join(count, contact) => {
      if contact is some(peer) { @check_state(peer, :live, "has crashed") }
      @network.join(count, contact)
    }
    :crash(selection) => @network.crash(@select(selection, :live, "has already crashed"))
    :restart(selection, is_warm) =>
      @network.restart(@select(selection, :crashed, "hasn't crashed"), is_warm)
    :partition(selection) => @network.split_off(@select(selection, :live, none))
    :heal => @network.heal()
    :loss(loss) => @network.set_faults(Faults { ..faults, loss })
    :repeat(repeat) => @network.set_faults(Faults { ..faults, repeat })
    :delay(delay, max_delay) => @network.set_faults(Faults { ..faults, delay, max_delay })
    :run(rounds, report_every) => for done in 1..=rounds {
      @network.run_round()
      if report_every is some(interval) and done % interval == 0 { @print_row() }
    }
    :settle => {
      outcome = settling.settle(edit @network)
      @print_row()
      Console.print(report.settled(outcome))
    }
    :report => @print_row()
    :sides => for state in census.of_sides(@network) { Console.print(report.side_line(state)) }
    :trace(level) => @network.tracing = level
    :show(some(peer)) => {
      @check_exists(peer)
      Console.print(report.lists(@network, peer))
    }
    :show(none) => for peer in 0..@network.hosts.size {
      Console.print(report.lists(@network, peer))
    }
  }
}

// A share is taken from the nodes in this state. `otherwise` says what's wrong with a single node
// that's in the other state, and is none if the command takes that too. A range may have both.
fn Session.select(edit self, selection: Selection, state: State, otherwise: Str?) -> List<Peer> {
  match selection {
    :node(peer) => {
      if otherwise is some(problem) {
        @check_state(peer, state, problem)
      } else {
        @check_exists(peer)
      }

      [peer]
    }
    :range(first, last) => {
      @check_exists(first)
      @check_exists(last)
      List.filled_by(last - first + 1, offset => Peer(first + offset))
    }
    :share(percent) => @pick_share(state, percent)
  }
}

// A share is rounded down.
fn Session.pick_share(edit self, state: State, percent: Percent) -> List<Peer> {
  candidates = match state {
    :live => @network.live_peers()
    :crashed => @network.crashed_peers()
  }

  @rng.sample(candidates, candidates.size * percent / 100)
}

fn Session.check_state(self, peer: Peer, state: State, otherwise: Str) {
  @check_exists(peer)
  if @network.is_up(peer) != (state is :live) {
    fail WrongNode { message: "node {peer} {otherwise}" }
  }
}

fn Session.check_exists(self, peer: Peer) {
  if peer >= @network.hosts.size { fail WrongNode { message: "there's no node {peer}" } }
}

fn Session.print_row(edit self) {
  if not @has_heading { Console.print(report.heading()) }
  @has_heading = true
  Console.print(report.row(@network))
}
