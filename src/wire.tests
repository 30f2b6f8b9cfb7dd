data Arrival { number: Int, round: Int }

// Sends a thousand numbered packets in round 0, and runs the wire until it's empty.
fn arrivals_under(faults: Faults) -> (List<Arrival>, Traffic) {
  var wire = Wire.new(random.new(1)), arrivals = List<Arrival>()
  wire.faults = faults
  for number in 0..1000 {
    wire.send(Packet { from: number, to: 0, message: :refuse(0) })
  }

  while not wire.is_empty() {
    while wire.take_due() is some(packet) {
      arrivals.push(Arrival { number: packet.from, round: wire.round })
    }

    wire.start_round()
  }

  (arrivals, wire.traffic)
}

test "without faults, each packet arrives once in its own round, in no particular order" {
  (arrivals, traffic) = arrivals_under(Faults {})
  numbers = arrivals.map(arrival => arrival.number)
  expect numbers.sorted() == List.filled_by(1000, number => number) and not numbers.is_sorted()
  expect arrivals.all(arrival => arrival.round == 0) and traffic == Traffic { sent: 1000 }
}

test "packets are lost and repeated about as often as asked, and are counted" {
  (arrivals, traffic) = arrivals_under(Faults { loss: 20, repeat: 50 })
  expect 160 <= traffic.lost <= 240 and 350 <= traffic.repeated <= 450
  expect arrivals.size == 1000 - traffic.lost + traffic.repeated
  expect arrivals_under(Faults { loss: 100 }).0.is_empty()
}

test "a delay lasts from one round to the limit" {
  (arrivals, traffic) = arrivals_under(Faults { delay: 100, max_delay: 3 })
  expect arrivals.size == 1000 and traffic.delayed == 1000
  expect Set.of(arrivals.map(arrival => arrival.round)) == Set.of([1, 2, 3])
}
