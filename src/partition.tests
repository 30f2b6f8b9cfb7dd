fn Partition.first_sides(self) -> List<Side> { List.filled_by(4, peer => @side_of(peer)) }

test "each split takes the next side, even if it moves no node" {
  var partition = Partition.new()
  expect partition.first_sides() == [0, 0, 0, 0]
  partition.split_off([1, 2])
  partition.split_off([])
  partition.split_off([2, 3])
  expect partition.first_sides() == [0, 1, 3, 3]
}

test "sides outlast healing, until the next split starts afresh" {
  var partition = Partition.new()
  partition.split_off([1])
  partition.split_off([2])
  partition.heal()
  expect not partition.is_in_force and partition.first_sides() == [0, 1, 2, 0]
  partition.split_off([3])
  expect partition.is_in_force and partition.first_sides() == [0, 0, 0, 1]
}
