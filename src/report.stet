// Words what the simulator has found, for the person who runs it.
import ./census { SideCensus }
import ./network { Network }
import ./settling { Outcome }
import ./view { Peer }

const columns: List<Text> = [
  "round", "live", "crashed", "links", "one-sided", "pieces", "largest", "spares", "dead-spares",
]

const min_column_width = 6

pub fn heading() -> Text { in_columns(columns) }

pub fn row(network: Network) -> Text {
  state = census.of(network)
  numbers = [
    network.wire.round,
    state.live,
    state.crashed,
    state.links,
    state.one_sided,
    state.pieces.size,
    state.pieces.first() else 0,
    state.spares,
    state.dead_spares,
  ]
  in_columns(numbers.map(number => "{number}"))
}

fn in_columns(cells: [Text]) -> Text {
  List
    .filled_by(cells.size, at => cells[at].pad_start(max(columns[at].size, min_column_width)))
    .join("  ")
}

pub fn side_line(state: SideCensus) -> Text {
  "side {state.side}: live {state.live}, pieces {state.pieces}, "
    + "links out {state.links_out}, spares out {state.spares_out}"
}

pub fn settled(outcome: Outcome) -> Text {
  links = "and every link is known at both ends"
  verdict = match outcome.verdict {
    :repaired(sides) => "{on_sides(sides)}: repaired, {links}"
    :unrepaired(sides) => "{on_sides(sides)}: NOT fully repaired, {links}"
    :outage => ": NOT fully repaired, since no node is live"
  }

  "settled in {outcome.rounds} rounds{verdict}"
}

fn on_sides(sides: Size) -> Text {
  if sides > 1 { " on {sides} sides" } else { "" }
}

// A neighbor is written as PEER@GENERATION, and a spare that's a suspect as PEER?.
pub fn lists(network: Network, peer: Peer) -> Text {
  side = network.partition.side_of(peer)
  name = if side == 0 { "node {peer}" } else { "node {peer} (side {side})" }
  :up(member) = network.hosts[peer] else return "{name}: crashed"
  neighbors = member.view.active.keys()
    .sorted()
    .map(neighbor => "{neighbor}@{member.view.active[neighbor].generation}")
  spares = member.view.passive.map(spare => "{spare.peer}{if spare.is_suspect { "?" } else { "" }}")
  "{name}: active [{neighbors.join(" ")}] passive [{spares.join(" ")}]"
}

pub fn totals(network: Network) -> Text {
  traffic = network.wire.traffic
  blocked = if network.partition.has_happened() { ", {network.blocked} blocked" } else { "" }
  "messages: {traffic.sent} sent, {traffic.lost} lost, {traffic.repeated} repeated, "
    + "{traffic.delayed} delayed{blocked}; "
    + "stale disconnects ignored: {network.monitor.stale_disconnects}"
}
