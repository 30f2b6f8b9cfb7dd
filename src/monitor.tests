fn link_at(generation: Generation) -> List<End> { [End { peer: 1, generation }] }

test "a link that's no later than a closed one is a violation" {
  var monitor = Monitor.new()
  monitor.observe(0, :tick, [], link_at(5))
  monitor.observe(0, :tick, link_at(5), link_at(5))
  monitor.observe(2, :tick, [], link_at(3))  // This is another pair.
  generation = each(4, 5)
  expect monitor.observe(0, :tick, [], link_at(generation)) fails :generation_fell(0, 1, 5, _)
  expect monitor.observe(0, :tick, [], link_at(6)) succeeds
}

test "only a disconnect that's older than the sender's link counts as stale" {
  var monitor = Monitor.new()
  monitor.observe(0, :receive(1, :disconnect(4, none)), link_at(5), link_at(5))
  monitor.observe(0, :receive(2, :disconnect(4, none)), link_at(5), link_at(5))
  monitor.observe(0, :receive(1, :disconnect(5, none)), link_at(5), [])
  expect monitor.stale_disconnects == 1
}
