import ./script
import ./view { Limits }

fn session_after(text: Str, seed: Int = 1) -> Session {
  var session =
    Session.new(Settings { limits: Limits { active: 3, passive: 5 }, patience: 3, seed })
  for line in script.parse(text) { session.perform(line.command) }
  session
}

test "each command for a fault sets that fault, and leaves the others" {
  text = each("loss 10%\nrepeat 20%\ndelay 30% up to 4", "delay 30% up to 4\nrepeat 20%\nloss 10%")

  expect session_after(text).network.wire.faults
    == Faults { loss: 10, repeat: 20, delay: 30, max_delay: 4 }
}

test "a share is rounded down, and is of the nodes that the command applies to" {
  expect session_after("join 9\ncrash 50%").network.crashed_peers().size == 4
  expect session_after("join 9\ncrash 50%\ncrash 50%").network.crashed_peers().size == 6
  expect session_after("join 9\ncrash 50%\nrestart 99%").network.crashed_peers().size == 1
}

test "the seed decides which nodes are in a share" {
  expect session_after("join 20\ncrash 50%", seed: 1).network.crashed_peers()
    != session_after("join 20\ncrash 50%", seed: 2).network.crashed_peers()
}

test "a partition's share is the nodes that a crash would have picked" (share: Percent, seed: Int) {
  start = "join 20\ncrash 25%\n"
  cut = session_after("{start}partition {share}%", seed).network
  survivors = session_after("{start}crash {share}%", seed).network.live_peers()
  expect cut.live_peers().filter(peer => cut.partition.side_of(peer) == 0) == survivors
  expect cut.crashed_peers().all(peer => cut.partition.side_of(peer) == 0)
}

test "a warm restart picks the nodes that a cold one would" (share: Percent, seed: Int) {
  start = "join 20\nrun 2\ncrash 75%\nrestart {share}%"
  end = each("", "\ncrash 50%")
  expect session_after("{start} warm{end}", seed).network.live_peers()
    == session_after("{start}{end}", seed).network.live_peers()
}
