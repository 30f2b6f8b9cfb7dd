// Carries out a script's commands on a network, and prints what they ask for.
import random { Rng }
import ./census
import ./monitor { Violation }
import ./network { Network, Settings }
import ./report
import ./script { Command, Group, Line, Mistake, Selection }
import ./settling
import ./view { Peer }
import ./wire { Faults, Percent }

type Session {
  network: Network,
  rng: Rng,  // picks the nodes for a percentage
  has_heading: Bool = false,
}

// A command names a node that it can't apply to.
data WrongNode { message: Text }

// It can print, and use no other port, so only its arguments can decide what happens.
pub fn run(settings: Settings, lines: [Line]) uses Console {
  // No command hides a broken rule.
  claim fails Violation or Session.perform never failed Violation

  var session = Session.new(settings)
  for line in lines {
    session.perform(line.command) catch WrongNode(wrong) {
      fail Mistake { line_number: line.number, message: wrong.message }
    }
  }

  Console.print(report.totals(session.network))
}

fn Session.new(settings: Settings) -> Session {
  Session { network: Network.new(settings), rng: random.stream(settings.seed, 1) }
}

fn Session.perform(edit self, command: Command) {
  claim fails Violation or (Network.run_round never failed and settling.settle never failed)

  faults = @network.wire.faults
  match command {
    :join(count, contact) => {
      if contact is some(peer) { @check_among(peer, @network.live_peers(), "has crashed") }
      @network.join(count, contact)
    }
    :crash(selection) =>
      @network.crash(@select(selection, @network.live_peers(), "has already crashed"))
    :restart(selection, is_warm) =>
      @network.restart(@select(selection, @network.crashed_peers(), "hasn't crashed"), is_warm)
    :partition(group) => @network.partition.split_off(@members_of(group))
    :heal => @network.partition.heal()
    :loss(loss) => @network.set_faults(Faults { ..faults, loss })
    :repeat(repeat) => @network.set_faults(Faults { ..faults, repeat })
    :delay(delay, max_delay) => @network.set_faults(Faults { ..faults, delay, max_delay })
    :run(rounds, report_every) => for done in 1..=rounds {
      @network.run_round()
      if report_every is some(interval) and done % interval == 0 { @print_row() }
    }
    :settle => {
      outcome = settling.settle(edit @network)
      @print_row()
      Console.print(report.settled(@network, outcome))
    }
    :report => @print_row()
    :sides => for state in census.of_sides(@network) { Console.print(report.side_line(state)) }
    :trace(level) => @network.tracing = level
    :show(some(peer)) => {
      @check_exists(peer)
      Console.print(report.lists(@network, peer))
    }
    :show(none) => for peer in 0..@network.hosts.size {
      Console.print(report.lists(@network, peer))
    }
  }
}

// `otherwise` says what's wrong with a node that isn't a candidate.
fn Session.select(
  edit self,
  selection: Selection,
  candidates: [Peer],
  otherwise: Str,
) -> List<Peer> {
  match selection {
    :node(peer) => {
      @check_among(peer, candidates, otherwise)
      [peer]
    }
    :share(percent) => @pick_share(candidates, percent)
  }
}

fn Session.members_of(edit self, group: Group) -> List<Peer> {
  match group {
    :range(first, last) => {
      @check_exists(first)
      @check_exists(last)
      List.filled_by(last - first + 1, offset => Peer(first + offset))
    }
    :share(percent) => @pick_share(@network.live_peers(), percent)
  }
}

// A share is rounded down.
fn Session.pick_share(edit self, candidates: [Peer], percent: Percent) -> List<Peer> {
  @rng.sample(candidates, candidates.size * percent / 100)
}

fn Session.check_among(self, peer: Peer, candidates: [Peer], otherwise: Str) {
  @check_exists(peer)
  if not candidates.has(peer) { fail WrongNode { message: "node {peer} {otherwise}" } }
}

fn Session.check_exists(self, peer: Peer) {
  if peer >= @network.hosts.size { fail WrongNode { message: "there's no node {peer}" } }
}

fn Session.print_row(edit self) {
  if not @has_heading { Console.print(report.heading()) }
  @has_heading = true
  Console.print(report.row(@network))
}
