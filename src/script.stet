// Reads the script that drives a simulation. It has one command on each line, and # starts a
// comment.
import ./trace { Level }
import ./view { Peer }
import ./wire { Delay, Percent }

pub type Interval = u32 where it >= 1

// One node, a range that includes both ends, or a random share of the nodes that the command
// applies to. Only `partition` can be given a range.
pub type Selection = node(Peer) | range(first: Peer, last: Peer) | share(Percent)

pub type Command =
  | join(count: u32, contact: Peer?)
  | crash(Selection)
  | restart(Selection, is_warm: Bool)
  | partition(Selection)
  | heal
  | loss(Percent)
  | repeat(Percent)
  | delay(Percent, max_rounds: Delay)
  | run(rounds: u32, report_every: Interval?)
  | settle
  | report
  | sides
  | show(Peer?)
  | trace(Level)

pub data Line { number: Int, command: Command }

// A line that can't be read, or can't be carried out.
pub data Mistake { line_number: Int, message: Text }

// Each command's first word, and how it's written.
table Verb  | usage: Str {
  join      | "join COUNT [via node ID]"
  crash     | "crash node ID, or crash PERCENT%"
  restart   | "restart node ID [warm], or restart PERCENT% [warm]"
  partition | "partition node ID, partition nodes LOW to HIGH, or partition PERCENT%"
  heal      | "heal"
  loss      | "loss PERCENT%"
  repeat    | "repeat PERCENT%"
  delay     | "delay PERCENT% up to ROUNDS"
  run       | "run ROUNDS [report every ROUNDS]"
  settle    | "settle"
  report    | "report"
  sides     | "sides"
  show      | "show [node ID]"
  trace     | "trace off, trace links, or trace messages"
}

pub fn parse(text: Str) -> List<Line> {
  var lines = List<Line>()
  for index, line in text.lines() {
    number = index + 1
    words = line.cut('#').0.words().list()
    first = words.first() else continue
    verb = Verb.from_name(first) else {
      verbs = Verb.all.map(known => known.name).join(", ")
      fail Mistake { line_number: number, message: "unknown command {first}. Try one of: {verbs}" }
    }

    command = parse_command(verb, words[1..])
      else fail Mistake { line_number: number, message: "expected {verb.usage}" }
    lines.push(Line { number, command })
  }

  lines
}

fn parse_command(verb: Verb, operands: [Str]) -> Command? {
  match (verb, operands) {
    (:join, [count]) => :join(try parse_number(count), none)
    (:join, [count, "via", "node", id]) => :join(try parse_number(count), try parse_peer(id))
    (:crash, _) => :crash(try parse_selection(operands))
    (:restart, [.., "warm"]) => :restart(try parse_selection(operands[..operands.size - 1]), true)
    (:restart, _) => :restart(try parse_selection(operands), false)
    (:partition, ["nodes", low, "to", high]) => :partition(try parse_range(low, high))
    (:partition, _) => :partition(try parse_selection(operands))
    (:heal, []) => :heal
    (:loss, [chance]) => :loss(try parse_percent(chance))
    (:repeat, [chance]) => :repeat(try parse_percent(chance))
    (:delay, [chance, "up", "to", rounds]) =>
      :delay(try parse_percent(chance), try Delay.of(try parse_number(rounds)))
    (:run, [rounds]) => :run(try parse_number(rounds), none)
    (:run, [rounds, "report", "every", interval]) =>
      :run(try parse_number(rounds), try Interval.of(try parse_number(interval)))
    (:settle, []) => :settle
    (:report, []) => :report
    (:sides, []) => :sides
    (:trace, [level]) => :trace(try Level.from_name(level))
    (:show, []) => :show(none)
    (:show, ["node", id]) => :show(try parse_peer(id))
    else => none
  }
}

fn parse_selection(words: [Str]) -> Selection? {
  match words {
    ["node", id] => :node(try parse_peer(id))
    [share] => :share(try parse_percent(share))
    else => none
  }
}

fn parse_range(low: Str, high: Str) -> Selection? {
  (first, last) = (try parse_peer(low), try parse_peer(high))
  if first <= last { :range(first, last) } else { none }
}

fn parse_number(word: Str) -> u32? { u32.of(try word.parse_digits(10)) }

fn parse_peer(word: Str) -> Peer? { Peer.of(try parse_number(word)) }

fn parse_percent(word: Str) -> Percent? { Percent.of(try parse_number(try word.strip_suffix("%"))) }
