import ./helpers { Few }

// Ids at both ends of a leaf and of a word of its bits, in leaves that are near and far apart.
data Id { leaf: Few, is_far: Bool, place: Few }

fn Id.peer(self) -> Peer {
  leaf = if @is_far { 1000 * @leaf } else { @leaf }
  leaf * ids_per_leaf + [0, 1, 62, 63, 64, 65, 128, ids_per_leaf - 1][@place]
}

test "a roster agrees with a sorted list, as members come and go" (ids: List<Id>) {
  var roster = Roster.new(), members = List<Peer>()
  for id in ids {
    peer = id.peer()
    if members.find(peer) is some(at) {
      roster.remove(peer)
      members.remove(at)
    } else {
      roster.add(peer)
      members.push(peer)
      members.sort()
    }

    expect roster.list() == members
    expect List.filled_by(roster.size, at => roster.at(at)) == members
  }
}

fn Roster.depth(self) -> Int {
  if @shape is :branch(_, below, rest) { 1 + max(below.depth(), rest.depth()) } else { 0 }
}

test "a roster stays shallow as ids rise, and keeps nothing of past members" {
  var roster = Roster.new(), last_only = Roster.new()
  count = 16 * ids_per_leaf
  for peer in 0..count { roster.add(peer) }
  expect roster.depth() == 8

  for peer in 0..count - 1 { roster.remove(peer) }
  last_only.add(count - 1)
  expect roster == last_only
}
