import ./network { Settings }
import ./view { Limits }

// Four nodes that are all linked to each other.
fn clique() -> Network {
  var network =
    Network.new(Settings { limits: Limits { active: 3, passive: 5 }, patience: 3, seed: 1 })
  network.join(4)
  for _ in 0..20 { network.run_round() }
  network
}

expect piece_sizes([0, 1, 2, 4, 5, 6], [[], [5], [4], [], [2, 6], [1], [4]]) == [3, 2, 1]
expect of(clique()) == Census { live: 4, links: 6, pieces: [4] }

test "a link to a node that has crashed, or restarted and forgotten it, is one-sided" {
  var network = clique()
  network.crash([3])
  expect of(network) == Census { live: 3, crashed: 1, links: 3, one_sided: 3, pieces: [3] }

  network.start([3])
  expect of(network)
    == Census { live: 4, links: 3, one_sided: 3, wanting: 1, spares: 1, pieces: [3, 1] }
}

test "a crashed neighbor ends up as a dead spare" {
  var network = clique()
  network.crash([3])
  for _ in 0..4 { network.run_round() }
  expect of(network)
    == Census { live: 3, crashed: 1, links: 3, spares: 3, dead_spares: 3, pieces: [3] }
}
