// These tests run the real main on a simulated machine.
import server/scenarios { CommandResult, run_command }

fn with_tool(scene: fn()) {
  scenarios.run(main, autostart: false, files: [("pair.txt", "join 2\nrun 1\nshow\n")], scene)
}

// Expects the command to print exactly this, and to exit with 0.
fn expect_output(options: Str, input: Str, expected: Str) {
  with_tool(() => {
    expect run_command(options, input: input) == CommandResult { stdout: expected }
  })
}

fn mistake(message: Str) -> CommandResult {
  CommandResult { exit_code: 2, stderr: "peerviews: {message}\n" }
}

// ## Scripts and options

test "a script is read from a file" with scenarios {
  expected = """
    node 0: active [1@2] passive []
    node 1: active [0@2] passive []
    messages: 5 sent, 0 lost, 0 repeated, 0 delayed; stale disconnects ignored: 0

    """
  with_tool(() => {
    expect run_command("pair.txt") == CommandResult { stdout: expected }
  })
}

test "a script may have comments, blank lines, tabs and CR LF" with scenarios {
  study = "# Two nodes\r\n\r\n  join 2\t# a founder and a newcomer\r\nrun 1\r\nshow\r\n"
  expected = """
    node 0: active [1@2] passive []
    node 1: active [0@2] passive []
    messages: 5 sent, 0 lost, 0 repeated, 0 delayed; stale disconnects ignored: 0

    """
  scenarios.run(main, autostart: false, files: [("study.txt", study)], () => {
    expect run_command("study.txt") == CommandResult { stdout: expected }
  })
}

test "a run depends on its seed, and not on what's reported or traced" with scenarios {
  start = "loss 20%\nrepeat 20%\ndelay 30% up to 5\njoin 12\nrun 10\n"
  end = "crash 50%\nrun 10\nshow"
  with_tool(() => {
    first = run_command("--seed 7", input: start + end).stdout
    expect run_command("--seed 7", input: start + end).stdout == first
    expect run_command("--seed 7", input: start + "report\nshow\n" + end).stdout.ends_with(first)
    for level in ["links", "messages"] {
      expect run_command("--seed 7", input: "trace {level}\n" + start + end).stdout.ends_with(first)
    }

    expect run_command("--seed 8", input: start + end).stdout != first
  })
}

// The size of the longest list of this kind in what `show` printed.
fn longest_list(shown: Str, kind: Str) -> Int? {
  shown.lines().filter_map(line => line.cut_text("{kind} [").1?.cut(']').0.words().count()).max()
}

test "the lists fill up to the limits that the options give, and no further" with scenarios {
  (active, passive) = each((3, 1), (3, 7), (4, 7))
  with_tool(() => {
    shown =
      run_command("--active {active} --passive {passive}", input: "join 20\nrun 20\nshow").stdout
    expect longest_list(shown, "active") == active and longest_list(shown, "passive") == passive
  })
}

type Crowd = Int where 1 <= it <= 40

// Links still change just after a repair, and a piece that this cuts off can take 50 rounds to
// notice.
test "with any --active that's allowed, a network without faults comes to stay in one piece" (
  crowd: Crowd,
  seed: u16,
) with scenarios {
  input = "join {crowd}\nsettle\nrun 150\nrun 40 report every 1"
  with_tool(() => {
    for active in 1..=4 {
      result = run_command("--active {active} --seed {seed}", input: input)
      if result.stderr.contains("--active must be") { continue }
      rows = result.stdout.lines()[3..43]
      expect rows.all(row => row.words().get(5) == "1")  // This column counts the pieces.
    }
  })
}

// ## Mistakes

test "mistakes exit with 2" with scenarios {
  with_tool(() => {
    expect run_command("", input: "report\nloss 5") == mistake("line 2: expected loss PERCENT%")
    expect run_command("", input: "join 2\nshow node 2") == mistake("line 2: there's no node 2")
    expect run_command("", input: "crash node 0") == mistake("line 1: there's no node 0")
    expect run_command("", input: "join 1\nrestart node 0")
      == mistake("line 2: node 0 hasn't crashed")
    expect run_command("", input: "join 1\ncrash node 0\ncrash node 0")
      == mistake("line 3: node 0 has already crashed")
    expect run_command("", input: "join 1\ncrash node 0\njoin 1 via node 0")
      == mistake("line 3: node 0 has crashed")
    expect run_command("x") == mistake("\"x\": no such file or folder")
    expect run_command("--active 1").exit_code == 2
  })
}

test "fewer than three links for each node is a mistake in the options" with scenarios {
  active = each(1, 2)
  with_tool(() => {
    expect run_command("--active {active}", input: "join 200\nsettle\n")
      == mistake("--active must be 3 to 65535 (see --help)")
  })
}

test "only a partition takes a range of nodes" with scenarios {
  range = each("nodes 1 to 2", "nodes 1 to 1")
  with_tool(() => {
    expect run_command("", input: "join 3\nreport\ncrash {range}\n")
      == mistake("line 3: expected crash node ID, or crash PERCENT%")
    expect run_command("", input: "join 3\ncrash 100%\nrestart {range} warm\n")
      == mistake("line 3: expected restart node ID [warm], or restart PERCENT% [warm]")
  })
}

test "a partition of a missing node stops the run, and a backward range prevents it"
    with scenarios {
  with_tool(() => {
    expect run_command("", input: "partition node 0") == mistake("line 1: there's no node 0")
    expect run_command("", input: "join 3\npartition nodes 1 to 3\n")
      == mistake("line 2: there's no node 3")
    expect run_command("", input: "join 3\npartition nodes 0 to 4294967295")
      == mistake("line 2: there's no node 4294967295")
    expect run_command("", input: "join 3\nreport\npartition nodes 2 to 1\n") == mistake(
      "line 3: expected partition node ID, partition nodes LOW to HIGH, or partition PERCENT%"
    )
  })
}

test "a warm restart of the wrong node stops the run" with scenarios {
  with_tool(() => {
    expect run_command("", input: "join 2\nshow node 0\nrestart node 1 warm\n") == CommandResult {
      ..mistake("line 3: node 1 hasn't crashed"),
      stdout: "node 0: active [] passive []\n",
    }

    expect run_command("", input: "restart node 0 warm") == mistake("line 1: there's no node 0")
  })
}

test "another word in place of warm is found before anything runs" with scenarios {
  with_tool(() => {
    expect run_command("", input: "join 2\nshow\ncrash node 1\nrestart node 1 hot\n")
      == mistake("line 4: expected restart node ID [warm], or restart PERCENT% [warm]")
  })
}

// ## Broken rules

// No script is known to break a rule, so these stand in for runs that do.
fn main_with_one_sided_links() -> u8 { exit_code_of(() => fail Violation.one_sided_links(3)) }

fn main_with_fallen_generation() -> u8 {
  exit_code_of(() => fail Violation.generation_fell(0, 1, 5, 4))
}

fn broken(rule: Str) -> CommandResult {
  CommandResult { exit_code: 1, stderr: "peerviews: a rule was broken: {rule}\n" }
}

test "a run that settles with one-sided links exits with 1" with scenarios {
  scenarios.run(main_with_one_sided_links, autostart: false, () => {
    expect run_command("") == broken("the network settled with one-sided links: 3")
  })
}

test "a run in which a generation falls exits with 1" with scenarios {
  scenarios.run(main_with_fallen_generation, autostart: false, () => {
    expect run_command("") == broken("node 0 linked to 1 at generation 4, after generation 5")
  })
}

// ## Reports, lists and traces

test "reports follow a crash and its repair" with scenarios {
  input = "join 2\nrun 4 report every 2\ncrash 50%\nreport\nsettle\nrestart 100%\nrun 1\nreport"
  expected = """
     round    live  crashed   links  one-sided  pieces  largest  spares  dead-spares
         2       2        0       1          0       1        2       0            0
         4       2        0       1          0       1        2       0            0
         4       1        1       0          1       1        1       0            0
         7       1        1       0          0       1        1       1            1
    settled in 3 rounds: repaired, and every link is known at both ends
         8       2        0       1          0       1        2       0            0

    """
  with_tool(() => {
    result = run_command("--patience 2", input: input)
    expect result.exit_code == 0 and result.stdout.cut_text("messages:").0 == expected
  })
}

test "one node can be shown, and a spare that didn't answer is marked" with scenarios {
  input = "join 3\nrun 6\ncrash node 2\nrun 2\nshow node 1\nshow node 2"
  with_tool(() => {
    expect run_command("--patience 1", input: input).stdout.lines()[..2]
      == ["node 1: active [0@2] passive [2?]", "node 2: crashed"]
  })
}

test "a trace of messages shows what becomes of each" with scenarios {
  input = "join 2\nrun 1\ntrace messages\ncrash node 1\nrun 1\nloss 100%\nrun 1\ntrace off\nrun 1"
  expected = """
    round 2: 0 -> 1 missed: linked @2, piece 0
    round 3: node 0 closes 1@2: silent
    round 3: 0 -> 1 lost: disconnect @2
    round 3: 0 -> 1 lost: request after 3, joining

    """
  with_tool(() => {
    expect run_command("--patience 1", input: input).stdout.cut_text("messages:").0 == expected
  })
}

test "a trace shows each copy of a repeated message" with scenarios {
  input = "join 2\nrun 1\nrepeat 100%\ntrace messages\nrun 1\ntrace off\nrun 1\n"
  expected = """
    round 2: 0 -> 1 delivered: linked @2, piece 0
    round 2: 1 -> 0 delivered: linked @2, piece 0
    round 2: 1 -> 0 delivered: linked @2, piece 0
    round 2: 0 -> 1 delivered: linked @2, piece 0
    messages: 9 sent, 0 lost, 4 repeated, 0 delayed; stale disconnects ignored: 0

    """
  expect_output("", input, expected)
}

test "a trace of links shows why each closes, and the disconnects that are stale" with scenarios {
  input = "trace links\ndelay 50% up to 3\njoin 1\njoin 4 via node 0\nrun 7"
  with_tool(() => {
    lines = run_command("--active 3 --seed 294", input: input).stdout
    expect lines.lines().filter(line => line.contains("node 0") and line.contains(" 1@")) == [
      "round 2: node 0 opens 1@4",
      "round 3: node 0 closes 1@4: making room for 4",
      "round 3: node 0 opens 1@6",
      "round 6: node 0 ignores a stale disconnect of 1@4",
      "round 7: node 0 closes 1@6: disconnected",
    ]
    expect lines.ends_with("stale disconnects ignored: 1\n") and not lines.contains("->")
  })
}

// ## The newcomer's check

test "a newcomer whose contact has crashed joins through a new one" with scenarios {
  input = "join 2\nrun 1\njoin 1 via node 0\ncrash node 0\ntrace links\nrun 2\nshow\n"
  expected = """
    round 2: node 2 is introduced to 1
    round 3: node 1 closes 0@2: silent
    round 3: node 1 opens 2@4
    round 3: node 2 opens 1@4
    node 0: crashed
    node 1: active [2@4] passive [0?]
    node 2: active [1@4] passive [0?]
    messages: 14 sent, 0 lost, 0 repeated, 0 delayed; stale disconnects ignored: 0

    """
  expect_output("--patience 1", input, expected)
}

test "a newcomer gets no new contact until its patience has run out" with scenarios {
  input = "join 2\nrun 1\njoin 1 via node 0\ncrash node 0\n"
    + "trace links\nrun 1\nreport\nrun 2\nreport\n"
  expected = """
     round    live  crashed   links  one-sided  pieces  largest  spares  dead-spares
         2       2        1       0          1       2        1       1            1
    round 3: node 2 is introduced to 1
    round 4: node 1 closes 0@2: silent
    round 4: node 1 opens 2@4
    round 4: node 2 opens 1@4
         4       2        1       1          0       1        2       2            2
    messages: 15 sent, 0 lost, 0 repeated, 0 delayed; stale disconnects ignored: 0

    """
  expect_output("--patience 2", input, expected)
}

test "a new contact that crashes is replaced in its turn" with scenarios {
  input = "join 1\njoin 3 via node 0\ncrash node 0\ntrace links\nrun 1\ncrash node 1\nrun 2\nshow\n"
  expected = """
    round 1: node 2 is introduced to 1
    round 1: node 3 is introduced to 1
    round 2: node 3 is introduced to 2
    round 3: node 2 opens 3@4
    round 3: node 3 opens 2@4
    node 0: crashed
    node 1: crashed
    node 2: active [3@4] passive [0? 1?]
    node 3: active [2@4] passive [0? 1?]
    messages: 13 sent, 0 lost, 0 repeated, 0 delayed; stale disconnects ignored: 0

    """
  expect_output("--patience 1", input, expected)
}

test "a contact that crashes after the check isn't replaced" with scenarios {
  input =
    "join 2\nrun 1\nloss 100%\njoin 1 via node 0\nrun 1\n" + "loss 0%\ncrash node 0\nsettle\nshow\n"
  expected = """
     round    live  crashed   links  one-sided  pieces  largest  spares  dead-spares
        57       2        1       0          0       2        1       2            2
    settled in 55 rounds: NOT fully repaired, and every link is known at both ends
    node 0: crashed
    node 1: active [] passive [0?]
    node 2: active [] passive [0?]
    messages: 136 sent, 3 lost, 0 repeated, 0 delayed; stale disconnects ignored: 0

    """
  expect_output("--patience 1", input, expected)
}

test "a contact that has crashed since it was given counts as down, though it's back"
    with scenarios {
  input = "loss 100%\njoin 1\njoin 1 via node 0\njoin 1 via node 1\n"
    + "crash node 1\nrestart node 1 warm\ntrace links\nrun 4\nshow\n"
  expected = """
    round 2: node 2 is introduced to 0
    node 0: active [] passive []
    node 1: active [] passive [0?]
    node 2: active [] passive [0 1?]
    messages: 10 sent, 10 lost, 0 repeated, 0 delayed; stale disconnects ignored: 0

    """
  expect_output("--patience 2", input, expected)
}

test "a founder that's outside the largest piece gets a contact" with scenarios {
  input = "join 1\njoin 1 via node 0\njoin 1 via node 1\njoin 1 via node 2\n"
    + "crash node 1\ntrace links\nrun 2\nshow\n"
  expected = """
    round 1: node 2 opens 3@2
    round 1: node 3 opens 2@2
    round 1: node 0 is introduced to 2
    round 2: node 2 opens 0@4
    round 2: node 0 opens 2@4
    node 0: active [2@4] passive [1 3]
    node 1: crashed
    node 2: active [0@4 3@2] passive [1?]
    node 3: active [2@2] passive [1 0]
    messages: 15 sent, 0 lost, 0 repeated, 0 delayed; stale disconnects ignored: 0

    """
  expect_output("--patience 1", input, expected)
}

test "a founder whose check has passed can be left behind" with scenarios {
  input = "join 1\nrun 1\njoin 1 via node 0\njoin 1 via node 1\njoin 1 via node 2\n"
    + "crash node 1\nsettle\nshow node 0\n"
  expected = """
     round    live  crashed   links  one-sided  pieces  largest  spares  dead-spares
        57       3        1       1          0       2        2       2            2
    settled in 56 rounds: NOT fully repaired, and every link is known at both ends
    node 0: active [] passive []
    messages: 286 sent, 0 lost, 0 repeated, 0 delayed; stale disconnects ignored: 0

    """
  expect_output("--patience 1", input, expected)
}

test "a newcomer that's cut off from its contact gets one on its own side" with scenarios {
  input = "join 1\njoin 3 via node 0\npartition nodes 2 to 3\ntrace links\nrun 2\nshow\nsides\n"
  expected = """
    round 1: node 0 opens 1@2
    round 1: node 1 opens 0@2
    round 1: node 3 is introduced to 2
    round 2: node 2 opens 3@3
    round 2: node 3 opens 2@3
    node 0: active [1@2] passive []
    node 1: active [0@2] passive []
    node 2 (side 1): active [3@3] passive [0?]
    node 3 (side 1): active [2@3] passive [0?]
    side 0: live 2, pieces 1, links out 0, spares out 0
    side 1: live 2, pieces 1, links out 0, spares out 2
    messages: 13 sent, 0 lost, 0 repeated, 0 delayed, 3 blocked; stale disconnects ignored: 0

    """
  expect_output("--patience 1", input, expected)
}

// When nodes 1 and 2 are checked, the outage has left them with just their links to node 0.
test "a newcomer's check doesn't count a link across the cut" with scenarios {
  input = "join 1\njoin 2 via node 0\nrun 1\n"
    + "partition nodes 1 to 2\nloss 100%\ntrace links\nrun 1\nsides"
  with_tool(() => {
    expect run_command("--patience 2", input: input).stdout.lines()[..3] == [
      "round 2: node 2 is introduced to 1",
      "side 0: live 1, pieces 1, links out 2, spares out 0",
      "side 1: live 2, pieces 2, links out 2, spares out 0",
    ]
  })
}

test "a warm node whose old peers are all down gets no contact, but a founder finds it"
    with scenarios {
  input = "join 2\nrun 1\ncrash 100%\njoin 1\nrestart node 1 warm\ntrace links\nrun 8\nshow\n"
  expected = """
    round 6: node 2 is introduced to 1
    round 7: node 1 opens 2@5
    round 7: node 2 opens 1@5
    node 0: crashed
    node 1: active [2@5] passive [0?]
    node 2: active [1@5] passive []
    messages: 23 sent, 0 lost, 0 repeated, 0 delayed; stale disconnects ignored: 0

    """
  expect_output("", input, expected)
}

// Nodes 3, 2 and 1 restart in that order, and with this seed all their contacts then crash.
test "new contacts are traced last in their round, in order of node" with scenarios {
  level = each("links", "messages")
  input = "join 40\nrun 1\ncrash node 1\ncrash node 2\ncrash node 3\n"
    + "restart node 3\nrestart node 2\nrestart node 1\n"
    + List.filled_by(36, at => "crash node {4 + at}\n").join("")
    + "trace {level}\nloss 100%\nrun 1"
  with_tool(() => {
    trace = run_command("--patience 1", input: input).stdout.cut_text("messages:").0
    expect trace.lines().last_items(3) == [
      "round 2: node 1 is introduced to 0",
      "round 2: node 2 is introduced to 0",
      "round 2: node 3 is introduced to 0",
    ]
  })
}

// ## Partitions

test "a node's side is shown, whether it's live or crashed, and after healing" with scenarios {
  input = "join 4\ncrash node 2\npartition nodes 1 to 2\npartition node 3\nheal\nshow"
  with_tool(() => {
    expect run_command("", input: input).stdout.lines()[..4].map(line => line.cut(':').0)
      == ["node 0", "node 1 (side 1)", "node 2 (side 1)", "node 3 (side 2)"]
  })
}

test "sides last through crashes, restarts and healing, and newcomers take them" with scenarios {
  input = "join 1\njoin 2 via node 0\nsides\ncrash node 2\npartition nodes 1 to 2\n"
    + "restart node 2\nshow node 2\npartition 0%\ncrash node 1\npartition node 1\nshow node 1\n"
    + "crash node 2\nrestart node 1\njoin 1 via node 1\nshow\n"
    + "heal\nheal\nsides\npartition node 0\nsides\n"
  expected = """
    side 0: live 3, pieces 3, links out 0, spares out 0
    node 2 (side 1): active [] passive [1]
    node 1 (side 3): crashed
    node 0: active [] passive []
    node 1 (side 3): active [] passive [0]
    node 2 (side 1): crashed
    node 3 (side 3): active [] passive [1]
    side 0: live 1, pieces 1, links out 0, spares out 0
    side 3: live 2, pieces 2, links out 0, spares out 1
    side 0: live 2, pieces 2, links out 0, spares out 1
    side 1: live 1, pieces 1, links out 0, spares out 0
    messages: 0 sent, 0 lost, 0 repeated, 0 delayed, 0 blocked; stale disconnects ignored: 0

    """
  expect_output("", input, expected)
}

test "a restarted node's contact follows the sides as they're cut, healed and cut again"
    with scenarios {
  input = "join 1\njoin 3 via node 0\n"
    + "partition nodes 2 to 3\ncrash node 3\nrestart node 3\nshow node 3\n"
    + "heal\ncrash node 0\ncrash node 2\ncrash node 3\nrestart node 3\nshow node 3\n"
    + "join 1 via node 3\npartition nodes 3 to 4\ncrash node 3\nrestart node 3\nshow node 3\nsides\n"
  expected = """
    node 3 (side 1): active [] passive [2]
    node 3 (side 1): active [] passive [1]
    node 3 (side 1): active [] passive [4]
    side 0: live 1, pieces 1, links out 0, spares out 0
    side 1: live 2, pieces 2, links out 0, spares out 0
    messages: 0 sent, 0 lost, 0 repeated, 0 delayed, 0 blocked; stale disconnects ignored: 0

    """
  expect_output("", input, expected)
}

test "a partition that separates no one changes only the last line" with scenarios {
  start = "loss 20%\nrepeat 20%\ndelay 30% up to 5\njoin 12\nrun 10\ntrace messages\n"
  end = "crash 50%\nrun 5\nrestart 100%\nrun 5\nsettle"
  with_tool(() => {
    plain = run_command("", input: start + "heal\n" + end).stdout
    expect run_command("", input: start + end).stdout == plain
    for commands in ["partition nodes 0 to 11\n", "partition nodes 0 to 5\nheal\n"] {
      expect run_command("", input: start + commands + end).stdout
        == plain.replace(" delayed;", " delayed, 0 blocked;")
    }
  })
}

test "a link across a cut goes silent, and its ends become spares" with scenarios {
  input = "join 2\nrun 1\npartition node 1\nsides\ntrace messages\nrun 2\nshow\nsides\n"
  expected = """
    side 0: live 1, pieces 1, links out 1, spares out 0
    side 1: live 1, pieces 1, links out 1, spares out 0
    round 2: 1 -> 0 blocked: linked @2, piece 0
    round 2: 0 -> 1 blocked: linked @2, piece 0
    round 3: node 0 closes 1@2: silent
    round 3: node 1 closes 0@2: silent
    round 3: 1 -> 0 blocked: disconnect @2
    round 3: 0 -> 1 blocked: disconnect @2
    round 3: 1 -> 0 blocked: request after 3, joining
    round 3: 0 -> 1 blocked: request after 3, joining
    node 0: active [] passive [1?]
    node 1 (side 1): active [] passive [0?]
    side 0: live 1, pieces 1, links out 0, spares out 1
    side 1: live 1, pieces 1, links out 0, spares out 1
    messages: 11 sent, 0 lost, 0 repeated, 0 delayed, 6 blocked; stale disconnects ignored: 0

    """
  expect_output("--patience 1", input, expected)
}

test "a late message is blocked by a later cut, or gets through after healing" with scenarios {
  input = "join 2\nrun 1\ndelay 100% up to 1\nrun 1\n"
    + "partition node 1\ntrace messages\nrun 1\nheal\nrun 1\n"
  expected = """
    round 3: 1 -> 0 blocked: linked @2, piece 0
    round 3: 0 -> 1 blocked: linked @2, piece 0
    round 4: 1 -> 0 delivered: linked @2, piece 0
    round 4: 0 -> 1 delivered: linked @2, piece 0
    messages: 11 sent, 0 lost, 0 repeated, 6 delayed, 2 blocked; stale disconnects ignored: 0

    """
  expect_output("", input, expected)
}

test "each copy of a message is blocked, unless it's lost or its receiver is down" with scenarios {
  (commands, counts) = each(
    ("repeat 100%", "7 sent, 0 lost, 2 repeated, 0 delayed, 4 blocked"),
    ("loss 100%", "7 sent, 2 lost, 0 repeated, 0 delayed, 0 blocked"),
    ("crash node 1", "6 sent, 0 lost, 0 repeated, 0 delayed, 0 blocked"),
  )

  input = "join 2\nrun 1\npartition node 1\n{commands}\nrun 1"
  expect_output("", input, "messages: {counts}; stale disconnects ignored: 0\n")
}

test "a message from a node that has since crashed is judged by that node's side" with scenarios {
  input = "join 2\nrun 1\ndelay 100% up to 1\nrun 1\n"
    + "crash node 1\npartition node 1\ntrace messages\nrun 1"
  with_tool(() => {
    expect run_command("", input: input).stdout.lines()[..2] == [
      "round 3: 1 -> 0 blocked: linked @2, piece 0",
      "round 3: 0 -> 1 missed: linked @2, piece 0",
    ]
  })
}

// ## Warm restarts

test "a warm restart makes spares of the old neighbors, and then of the old spares" with scenarios {
  input = "join 8\nrun 20\nshow node 3\ncrash node 3\nshow node 3\nrestart node 3 warm\n"
    + "show node 3\n"
  expected = """
    node 3: active [0@11 1@2 2@7 4@13 6@9] passive [5 7]
    node 3: crashed
    node 3: active [] passive [0 1 2 4 6 5 7]
    messages: 1018 sent, 0 lost, 0 repeated, 0 delayed; stale disconnects ignored: 0

    """
  expect_output("", input, expected)
}

test "a warm node keeps its suspects, and isn't told who has crashed since" with scenarios {
  input = "join 7\nrun 20\ncrash node 2\nrun 10\nshow node 0\ncrash node 0\ncrash node 4\n"
    + "restart node 0 warm\nshow node 0\n"
  expected = """
    node 0: active [3@4 4@8 5@10] passive [1 2? 6]
    node 0: active [] passive [3 4 5 1 2? 6]
    messages: 876 sent, 0 lost, 0 repeated, 0 delayed; stale disconnects ignored: 0

    """
  expect_output("--active 3", input, expected)
}

test "a warm node keeps its side, and isn't told who is on another" with scenarios {
  input = "join 4\nrun 10\npartition node 3\ncrash 100%\nrestart 100% warm\nshow\nsides\n"
  expected = """
    node 0: active [] passive [1 2 3]
    node 1: active [] passive [0 2 3]
    node 2: active [] passive [0 1 3]
    node 3 (side 1): active [] passive [0 1 2]
    side 0: live 3, pieces 3, links out 0, spares out 3
    side 1: live 1, pieces 1, links out 0, spares out 3
    messages: 170 sent, 0 lost, 0 repeated, 0 delayed, 0 blocked; stale disconnects ignored: 0

    """
  expect_output("", input, expected)
}

test "a warm node links again at a later generation" with scenarios {
  input = "join 2\nrun 1\ncrash node 1\nrestart node 1 warm\nshow\ntrace links\nrun 1\nshow\n"
  expected = """
    node 0: active [1@2] passive []
    node 1: active [] passive [0]
    round 2: node 0 closes 1@2: superseded
    round 2: node 0 opens 1@4
    round 2: node 1 opens 0@4
    node 0: active [1@4] passive []
    node 1: active [0@4] passive []
    messages: 11 sent, 0 lost, 0 repeated, 0 delayed; stale disconnects ignored: 0

    """
  expect_output("", input, expected)
}

test "a cold restart forgets everyone, and a node that knew no one restarts cold" with scenarios {
  input = "join 3\nrun 10\nshow node 1\ncrash 100%\nrestart node 1\ncrash node 1\njoin 1\n"
    + "restart node 1 warm\nshow node 1\ncrash node 1\nrestart node 1 warm\nshow node 1\n"
  expected = """
    node 1: active [0@2 2@5] passive []
    node 1: active [] passive [3]
    node 1: active [] passive [3]
    messages: 81 sent, 0 lost, 0 repeated, 0 delayed; stale disconnects ignored: 0

    """
  expect_output("", input, expected)
}

test "a warm restart keeps no more spares than --passive allows" with scenarios {
  input = "join 8\nrun 20\nshow node 3\ncrash node 3\nrestart node 3 warm\nshow node 3\n"
  with_tool(() => {
    expect run_command("--passive 6", input: input).stdout.lines()[..2] == [
      "node 3: active [0@11 1@2 2@7 4@13 6@9] passive [5 7]",
      "node 3: active [] passive [0 1 2 4 6 5]",
    ]
  })
}

// ## Settling

test "settle waits again for pieces that are still healing" with scenarios {
  expected = """
     round    live  crashed   links  one-sided  pieces  largest  spares  dead-spares
       112      30        0      42          0       1       30      30            0
    settled in 112 rounds: repaired, and every link is known at both ends
    messages: 15227 sent, 0 lost, 0 repeated, 0 delayed; stale disconnects ignored: 0

    """
  expect_output("--active 3 --passive 1 --seed 19", "join 30\nsettle\n", expected)
}

test "a network that stays split is reported, and breaks no rule" with scenarios {
  input = "join 3\nrun 5\nloss 100%\njoin 1 via node 0\nrun 5\ncrash node 0\nsettle"
  with_tool(() => {
    result = run_command("", input: input)
    expect result.exit_code == 0
    expect result.stdout.lines()[2]
      == "settled in 76 rounds: NOT fully repaired, and every link is known at both ends"
  })
}

test "a partitioned network settles on each side, and as one after healing" with scenarios {
  input = "join 1\njoin 3 via node 0\nrun 10\n"
    + "partition nodes 2 to 3\nsettle\nsides\nheal\nsettle\nsides\n"
  expected = """
     round    live  crashed   links  one-sided  pieces  largest  spares  dead-spares
        13       4        0       2          0       2        2       8            0
    settled in 3 rounds on 2 sides: repaired, and every link is known at both ends
    side 0: live 2, pieces 1, links out 0, spares out 4
    side 1: live 2, pieces 1, links out 0, spares out 4
        16       4        0       6          0       1        4       0            0
    settled in 3 rounds: repaired, and every link is known at both ends
    side 0: live 2, pieces 1, links out 4, spares out 0
    side 1: live 2, pieces 1, links out 4, spares out 0
    messages: 268 sent, 0 lost, 0 repeated, 0 delayed, 31 blocked; stale disconnects ignored: 0

    """
  expect_output("--patience 2", input, expected)
}

test "the verdict counts just the sides that have live nodes" with scenarios {
  (commands, verdict) = each(
    ("partition node 1\npartition 0%\npartition node 2", "6 rounds on 3 sides: repaired"),
    ("partition node 1\npartition node 2\ncrash node 0", "6 rounds on 2 sides: repaired"),
    ("partition node 1\ncrash node 1", "6 rounds: repaired"),
  )

  with_tool(() => {
    expect run_command("", input: "join 3\nrun 5\n{commands}\nsettle").stdout.lines()[2]
      == "settled in {verdict}, and every link is known at both ends"
  })
}

// Nodes 1 and 2 know only node 0, which earns them no second wait.
test "a side whose nodes know nothing of each other stays in pieces" with scenarios {
  input = "loss 100%\njoin 1\njoin 2 via node 0\nrun 5\npartition nodes 1 to 2\nsettle\nsides"
  with_tool(() => {
    expect run_command("", input: input).stdout.lines()[2..5] == [
      "settled in 71 rounds on 2 sides: NOT fully repaired, and every link is known at both ends",
      "side 0: live 1, pieces 1, links out 0, spares out 0",
      "side 1: live 2, pieces 2, links out 0, spares out 2",
    ]
  })
}

test "an empty network can be run, settled and shown" with scenarios {
  with_tool(() => {
    expect run_command("", input: "run 1\ncrash 100%\nrestart 100%\nsettle\nshow").exit_code == 0
  })
}

test "a network with no live node isn't repaired, even before any has joined" with scenarios {
  expected = """
     round    live  crashed   links  one-sided  pieces  largest  spares  dead-spares
         6       0        0       0          0       0        0       0            0
    settled in 6 rounds: NOT fully repaired, since no node is live
        12       0        3       0          0       0        0       0            0
    settled in 6 rounds: NOT fully repaired, since no node is live
    messages: 0 sent, 0 lost, 0 repeated, 0 delayed; stale disconnects ignored: 0

    """
  expect_output("", "settle\njoin 3\ncrash 100%\nsettle\n", expected)
}

test "the verdict on a total outage names no sides, and counts its own rounds" with scenarios {
  (commands, rounds) = each(
    ("partition 100%", 6),
    ("partition node 1\npartition node 2", 6),
    ("delay 100% up to 1\nrun 1", 7),
  )

  with_tool(() => {
    expect run_command("", input: "join 3\nrun 5\n{commands}\ncrash 100%\nsettle").stdout.lines()[2]
      == "settled in {rounds} rounds: NOT fully repaired, since no node is live"
  })
}

test "a total outage ends a settle that began with a cut and late messages" with scenarios {
  input = "join 3\nrun 5\npartition node 1\ndelay 100% up to 1\nrun 1\ncrash 100%\nsettle\nsides\n"
  expected = """
     round    live  crashed   links  one-sided  pieces  largest  spares  dead-spares
        10       0        3       0          0       0        0       0            0
    settled in 4 rounds: NOT fully repaired, since no node is live
    messages: 49 sent, 0 lost, 0 repeated, 7 delayed, 0 blocked; stale disconnects ignored: 0

    """
  expect_output("--patience 2", input, expected)
}
