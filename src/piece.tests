// Runs nodes that are linked in a line, and returns the steady id that each ends up with.
fn run_line(edit line: List<Piece>, rounds: Int) -> List<Peer?> {
  for _ in 0..rounds {
    for edit piece in line { piece.tick() }
    beacons = line.map(piece => piece.beacon)
    for at in 1..line.size {
      line[at].hear(beacons[at - 1])
      line[at - 1].hear(beacons[at])
    }
  }

  line.map(piece => piece.steady_id())
}

test "a piece goes by its lowest id, and the part that loses that node takes another" {
  var line = [7, 2, 9, 4, 6].map(owner => Piece.new(owner))
  expect run_line(edit line, ticks_until_steady - 1).all(id => id is none)
  expect run_line(edit line, 4).all(id => id == 2)
  expect run_line(edit line, 100).all(id => id == 2)

  var cut_off = line.split_off(2)
  expect run_line(edit cut_off, ticks_to_change_id + 2).all(id => id == 4)
}
