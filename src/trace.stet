// Prints a run as it happens.
import ./messages { Message }
import ./monitor { End, is_stale_disconnect }
import ./node { Event }
import ./view { Peer }
import ./wire { Packet }

// Each level includes the one before it.
pub type Level = off | links | messages

// A node that's down misses its messages, and a partition blocks those that would cross it.
pub type Fate = delivered | lost | missed | blocked

pub fn print_packet(level: Level, round: Int, packet: Packet, fate: Fate) {
  if level is not :messages { return }
  Console.print(
    "round {round}: {packet.from} -> {packet.to} {fate.name}: {describe(packet.message)}"
  )
}

pub fn print_introduction(level: Level, round: Int, newcomer: Peer, contact: Peer) {
  if level is :off { return }
  Console.print("round {round}: node {newcomer} is introduced to {contact}")
}

// Takes a node's links from before and after an event.
pub fn print_changes(
  level: Level,
  round: Int,
  owner: Peer,
  event: Event,
  before: [End],
  after: [End],
) {
  if level is :off { return }

  prefix = "round {round}: node {owner}"
  if event is :receive(from, :disconnect(generation, _)) and is_stale_disconnect(event, before) {
    Console.print("{prefix} ignores a stale disconnect of {from}@{generation}")
  }

  for end in before.filter(held => not after.has(held)) {
    Console.print("{prefix} closes {end.peer}@{end.generation}: {why_closed(end.peer, event)}")
  }

  for end in after.filter(held => not before.has(held)) {
    Console.print("{prefix} opens {end.peer}@{end.generation}")
  }
}

fn why_closed(peer: Peer, event: Event) -> Text {
  match event {
    :receive(_, :disconnect(_, _)) => "disconnected"
    :receive(from, _) => if from == peer { "superseded" } else { "making room for {from}" }
    :tick => "silent"
    :introduce(_) => panic("an introduction closes no link")
  }
}

fn describe(message: Message) -> Text {
  match message {
    :request(after, need) => "request after {after}, {need.name}"
    :refuse(after) => "refuse after {after}"
    :linked(generation, beacon) => "linked @{generation}, piece {beacon.piece_id}"
    :disconnect(generation, none) => "disconnect @{generation}"
    :disconnect(generation, some(newcomer)) => "disconnect @{generation}, try {newcomer}"
    :shuffle(origin, sample, hops) => "shuffle {sample} for {origin}, hops left {hops}"
    :contacts(sample) => "contacts {sample}"
    :scout(piece_id) => "scout from piece {piece_id}"
  }
}
