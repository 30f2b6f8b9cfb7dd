import random
import ./helpers { network_of, run_rounds }
import ./network { Settings, network_with }
import ./node { Event }
import ./steps { Step, mix, play }
import ./view { Limits, Spare }
import ./wire { Faults }

// Four nodes that are all linked to each other.
fn clique() -> Network {
  var network = network_of(4, active: 3, passive: 5, patience: 3)
  run_rounds(edit network, 20)
  network
}

expect of(clique()) == Census { live: 4, links: 6, pieces: [4] }

test "a link to a node that has crashed, or restarted and forgotten it, is one-sided" {
  var network = clique()
  network.crash([3])
  expect of(network) == Census { live: 3, crashed: 1, links: 3, one_sided: 3, pieces: [3] }

  network.restart([3])
  expect of(network)
    == Census { live: 4, links: 3, one_sided: 3, wanting: 1, spares: 1, pieces: [3, 1] }
}

test "a crashed neighbor ends up as a dead spare" {
  var network = clique()
  network.crash([3])
  run_rounds(edit network, 4)
  expect of(network)
    == Census { live: 3, crashed: 1, links: 3, spares: 3, dead_spares: 3, pieces: [3] }
}

fn sorted_pieces(network: Network) -> List<List<Peer>> {
  pieces(network).map(members => members.sorted())
}

test "pieces are listed largest first, and equal ones by their lowest id" {
  var network = network_of(1, active: 3, passive: 5, patience: 3)
  network.join(5, contact: 0)
  for contact in [4, 1, 4, 2] { network.join(1, contact: contact) }
  network.crash([0, 5])
  network.run_round()
  expect sorted_pieces(network) == [[4, 6, 8], [1, 7], [2, 9], [3]]
}

// A node with room for one spare, which has taken these events.
fn node_after(id: Peer, events: [Event]) -> Node {
  var member = Node.start(id, Limits { active: 3, passive: 1 }, 1, 0, random.new(1))
  for event in events { _ = member.handle(event) }
  member
}

test "a piece knows another by a spare, a suspect or a contact, if that's live and in reach" {
  (events, spare): (List<Event>, Spare) = each(
    ([:receive(1, :contacts([]))], Spare { peer: 1 }),
    ([:receive(1, :contacts([])), :tick, :tick], Spare { peer: 1, is_suspect: true }),
    ([:introduce(1), :receive(2, :contacts([]))], Spare { peer: 2 }),
  )

  member = node_after(0, events)
  expect member.view.passive == [spare]
  settings = Settings { limits: member.view.limits, patience: 1, seed: 1 }
  var pair = network_with(settings, [:up(member), :up(node_after(1, [])), :down(0, none)])
  strangers =
    network_with(settings, [:up(member), :down(0, none), :down(0, none), :up(node_after(3, []))])
  expect one_piece_knows_another(pair)
  expect not one_piece_knows_another(strangers)

  pair.split_off([0, 1])
  expect one_piece_knows_another(pair)
  pair.split_off([1])
  expect not one_piece_knows_another(pair)
  pair.heal()
  expect one_piece_knows_another(pair)
}

expect not one_piece_knows_another(clique())

// A link as one end holds it.
data Held { owner: Peer, peer: Peer, generation: Generation }

fn held_links(network: Network) -> List<Held> {
  var held = List<Held>()
  for owner, host in network.hosts {
    :up(member) = host else continue
    for peer, link in member.view.active {
      held.push(Held { owner, peer, generation: link.generation })
    }
  }

  held
}

fn mutual_links(network: Network) -> List<Held> {
  held = held_links(network)
  held.filter(end => held.has(Held { ..end, owner: end.peer, peer: end.owner }))
}

fn plain_pieces(network: Network) -> List<List<Peer>> {
  plain_pieces_among(network, network.live_peers())
}

// The pieces that these live nodes make by their links with each other, largest first.
pub fn plain_pieces_among(network: Network, live: [Peer]) -> List<List<Peer>> {
  mutual = mutual_links(network).filter(end => live.has(end.owner) and live.has(end.peer))

  // Each node ends up labeled with the lowest id that it can reach.
  var labels = Map.of(live, peer => (peer, peer))
  for _ in live {
    for end in mutual { labels[end.owner] = min(labels[end.owner], labels[end.peer]) }
  }

  live
    .map(label => live.filter(peer => labels[peer] == label))
    .filter(members => members.size > 0)
    .sorted_by(members => (-members.size, members[0]))
}

// A slow census, which follows README.md's words and shares no code with the real one.
fn plain_census(network: Network) -> Census {
  var live = List<Peer>(), spares = List<Peer>()
  for owner, host in network.hosts {
    :up(member) = host else continue
    live.push(owner)
    spares.append(member.view.passive.map(spare => spare.peer))
  }

  held = held_links(network)
  mutual = mutual_links(network)
  partition = network.partition
  sides = Set.of(live.map(peer => partition.side_of(peer)))
  Census {
    live: live.size,
    crashed: network.hosts.size - live.size,
    links: mutual.size / 2,
    one_sided: held.size - mutual.size,
    wanting: live.count(owner => {
      neighbors = mutual.count(end => end.owner == owner)
      own_side = live.count(peer => partition.side_of(peer) == partition.side_of(owner))
      strangers = (if partition.is_in_force { own_side } else { live.size }) - 1 - neighbors
      neighbors + 2 <= network.settings.limits.active and strangers >= 2
    }),
    spares: spares.size,
    dead_spares: spares.count(peer => not live.has(peer)),
    pieces: plain_pieces(network).map(members => members.size),
    sides: if partition.is_in_force and sides.size > 1 { sides.size } else { 1 },
  }
}

// Short patience and long delays make requests cross, and links come and go.
fn stormy_network(seed: Int) -> Network {
  var network = network_of(8, seed, active: 3, passive: 4, patience: 3)
  network.set_faults(Faults { loss: 20, repeat: 20, delay: 50, max_delay: 4 })
  network
}

// Puts three rounds after each step, in which the nodes find out about it.
fn with_rounds(steps: [Step]) -> List<Step> { steps.flat_map(step => [step, :round, :two_rounds]) }

test "the census agrees with a plain one, as nodes crash and restart" (seed: Int) {
  var network = stormy_network(seed)
  play(edit network, with_rounds(mix([:crash_or_restart], 20)), (_, _, after) => {
    expect of(after) == plain_census(after)
    expect sorted_pieces(after) == plain_pieces(after)
  })
}

test "a link is one-sided at each end if the two hold different generations" {
  var network = stormy_network(1), disagreements = 0
  for _ in 0..200 {
    network.run_round()
    held = held_links(network)
    disagreements += held.count(
      end => held.any(
        back => back.owner == end.peer
          and back.peer == end.owner
          and back.generation != end.generation
      )
    )

    expect of(network) == plain_census(network)
  }

  expect disagreements > 0  // Otherwise this run never met the case.
}

// A slow census of one side, which follows README.md's words.
fn plain_side(network: Network, side: Side) -> SideCensus {
  inside = network.live_peers().filter(peer => network.partition.side_of(peer) == side)
  outside = network.live_peers().filter(peer => not inside.has(peer))
  links = mutual_links(network).filter(end => inside.has(end.owner))
  var spares = List<Spare>()
  for owner, host in network.hosts {
    if inside.has(owner) and host is :up(member) { spares.append(member.view.passive) }
  }

  SideCensus {
    side,
    live: inside.size,
    pieces: plain_pieces_among(network, inside).size,
    links_out: links.count(end => outside.has(end.peer)),
    spares_out: spares.count(spare => outside.has(spare.peer)),
  }
}

test "the census of sides agrees with a plain one, as the network is cut and healed" (seed: Int) {
  var network = stormy_network(seed)
  steps = mix([:crash_or_restart, :split_off, :heal], 20)
  play(edit network, with_rounds(steps), (_, _, after) => {
    sides = List.filled_by(steps.size + 1, side => plain_side(after, side))
    expect of_sides(after) == sides.filter(state => state.live > 0)
    expect of(after) == plain_census(after)
  })
}
