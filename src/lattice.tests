const layout = Layout { grid: [4, 6, 5, 16], shape: [2, 3, 1, 4] }

expect layout.blocks() == 24
expect layout.region(0) == Region { origin: [0, 0, 0, 0], size: [2, 2, 5, 4] }
expect layout.region(1).origin == [0, 0, 0, 4]
expect layout.region(23).origin == [2, 4, 0, 12]

test "neighbors wrap around, and may be the same block twice or the block itself" {
  expect Direction.all.map(way => way.label) == ["+x", "-x", "+y", "-y", "+z", "-z", "+t", "-t"]
  expect Direction.all.map(way => Int(layout.neighbor(0, way))) == [12, 12, 4, 8, 0, 0, 1, 3]
  expect Direction.all.map(way => Int(layout.neighbor(23, way))) == [11, 11, 15, 19, 23, 23, 20, 22]
}

test "a shape has to divide each axis, into at most 4,096 blocks" {
  expect can_cut([64, 64, 64, 64], [8, 8, 8, 8])
  expect not can_cut([64, 64, 64, 64], [8, 8, 8, 16])
  expect not can_cut([4, 4, 4, 6], [1, 1, 1, 4])
}

test "a region is cut along blocks that don't line up with it" {
  thirds = Layout { grid: [1, 1, 1, 6], shape: [1, 1, 1, 3] }
  expect thirds.parts_of(Region { origin: [0, 0, 0, 3], size: [1, 1, 1, 3] }) == [
    Part { block: 1, region: Region { origin: [0, 0, 0, 3], size: [1, 1, 1, 1] } },
    Part { block: 2, region: Region { origin: [0, 0, 0, 4], size: [1, 1, 1, 2] } },
  ]
}
