// Carries messages between simulated nodes, and loses, delays, repeats and reorders them.
import random { Rng }
import ./messages { Message }
import ./view { Peer }

pub type Percent = Int where 0 <= it <= 100
pub type Delay = u32 where it >= 1  // in rounds

// The chance of each fault. A message that isn't delayed arrives in the round in which it's sent.
pub data Faults { loss: Percent = 0, repeat: Percent = 0, delay: Percent = 0, max_delay: Delay = 1 }

pub data Packet { from: Peer, to: Peer, message: Message }
pub data Traffic { sent: Size = 0, lost: Size = 0, repeated: Size = 0, delayed: Size = 0 }

pub type Wire {
  pub faults: Faults = Faults {},
  pub readonly round: Size = 0,
  pub readonly traffic: Traffic = Traffic {},
  pub readonly due: List<Packet> = [],
  delayed: Map<Int, List<Packet>> = Map(),  // by the round in which they arrive
  rng: Rng,
}

pub fn Wire.new(rng: Rng) -> Wire { Wire { rng } }

pub fn Wire.is_empty(self) -> Bool { @due.is_empty() and @delayed.is_empty() }

// Whether every packet arrives once, in the round in which it's sent.
pub spec fn Wire.is_calm(self) -> Bool {
  @faults.loss == 0 and @faults.repeat == 0 and @faults.delay == 0 and @delayed.is_empty()
}

pub fn Wire.start_round(edit self) {
  claim if (old self).is_calm() { @is_calm() and @due == old @due }

  @round += 1
  if @delayed.swap_remove(@round) is some(packets) { @due.append(packets) }
}

// Returns false if the packet is lost.
pub fn Wire.send(edit self, take packet: Packet) -> ignorable Bool {
  claim @faults == old @faults
  claim if (old self).is_calm() { @is_calm() and @due == old @due + [old packet] }

  @traffic.sent += 1
  if @happens(@faults.loss) {
    @traffic.lost += 1
    return false
  }

  if @happens(@faults.repeat) {
    @traffic.repeated += 1
    @schedule(packet)
  }

  @schedule(packet)
  true
}

// Takes any one of the packets that are due, so that even a faultless wire keeps no order.
pub fn Wire.take_due(edit self) -> Packet? {
  claim @faults == old @faults and @is_calm() == (old self).is_calm()
  claim if result is some(packet) {
    is_permutation(old @due, @due + [packet])
  } else {
    @due.is_empty() and (old @due).is_empty()
  }

  if @due.is_empty() { none } else { @due.swap_remove(@rng.below(@due.size)) }
}

fn Wire.schedule(edit self, take packet: Packet) {
  if @happens(@faults.delay) {
    @traffic.delayed += 1
    arrival = @round + @rng.between(1, @faults.max_delay)
    @delayed.get_or_insert(arrival, []).push(packet)
  } else {
    @due.push(packet)
  }
}

fn Wire.happens(edit self, chance: Percent) -> Bool { @rng.below(100) < chance }
