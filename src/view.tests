fn view_with_spares(spares: [Spare]) -> View {
  var view = View.new(0, Limits { active: 2, passive: 3 }), rng = random.new(1)
  for spare in spares { view.queue(spare, :back, edit rng) }
  view
}

fn View.spare_peers(self) -> List<Peer> { @passive.map(spare => spare.peer) }

test "a spare that becomes a neighbor leaves the passive list" {
  var view = view_with_spares([Spare { peer: 1 }, Spare { peer: 2 }])
  view.link(1, Link { generation: 1, heard_at: 0 })
  expect view.active.keys() == [1] and view.spare_peers() == [2]
}

test "the owner and its neighbors aren't kept as spares" {
  var view = view_with_spares([]), rng = random.new(1)
  view.link(1, Link { generation: 1, heard_at: 0 })
  for peer in 0..3 { view.learn(peer, edit rng) }
  expect view.spare_peers() == [2]
}

test "a full passive list gives up a suspect first" (seed: Int) {
  var rng = random.new(seed)
  var view =
    view_with_spares([Spare { peer: 1 }, Spare { peer: 2, is_suspect: true }, Spare { peer: 3 }])
  view.learn(4, edit rng)
  expect view.spare_peers() == [1, 3, 4]
}

test "a new suspect gets a place in a full list, unless it would push out the only good spare" {
  var rng = random.new(1)
  suspect = Spare { peer: 9, is_suspect: true }
  var view = view_with_spares([Spare { peer: 1 }, Spare { peer: 2 }, Spare { peer: 3 }, suspect])
  expect view.passive.size == 3 and view.passive.last() == suspect

  only = Spare { peer: 1, is_suspect: each(false, true) }
  view = View.new(0, Limits { active: 2, passive: 1 })
  for spare in [only, suspect] { view.queue(spare, :back, edit rng) }
  expect view.passive == [if only.is_suspect { suspect } else { only }]
}

test "queueing moves a spare, and hearsay leaves it as it is" {
  var rng = random.new(1)
  var view = view_with_spares([Spare { peer: 1, is_suspect: true }, Spare { peer: 2 }])
  view.queue(Spare { peer: 2 }, :front, edit rng)
  view.learn(1, edit rng)
  expect view.passive == [Spare { peer: 2 }, Spare { peer: 1, is_suspect: true }]
}

test "a sample has neighbors and spares, but no suspects" (seed: Int) {
  var rng = random.new(seed)
  var view = view_with_spares([Spare { peer: 1 }, Spare { peer: 2, is_suspect: true }])
  view.link(3, Link { generation: 1, heard_at: 0 })
  expect view.sample(edit rng) == [3, 1]
}

// Node 0, with the neighbors 7 and 4, and the spares 9, 2? and 5 as far as they fit.
fn linked_view(passive: PassiveLimit) -> View {
  var view = View.new(0, Limits { active: 2, passive }), rng = random.new(1)
  for peer in [7, 4] { view.link(peer, Link { generation: 1, heard_at: 0 }) }
  for peer in [9, 2, 5].first_items(passive) {
    view.queue(Spare { peer, is_suspect: peer == 2 }, :back, edit rng)
  }

  view
}

test "without links, the neighbors go ahead of the spares, and a suspect stays one" {
  view = linked_view(each(5, 6)).without_links()
  expect view.active.is_empty() and view.spare_peers() == [4, 7, 9, 2, 5]
  expect view.passive.filter(spare => spare.is_suspect) == [Spare { peer: 2, is_suspect: true }]
}

test "without links, the last peers are left out if they don't all fit" {
  passive = each(1..=4)
  expect linked_view(passive).without_links().spare_peers() == [4, 7, 9, 2].first_items(passive)
}
