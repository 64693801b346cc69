test "bands are numbered from the least center, whatever order the centers come in" {
  centers: List<Position> = [41, -9, 20, 40, -10, 20]
  bands = Bands.new(centers, Allowance { spread: 2 })
  expect bands.count == 3
  expect centers.map(center => bands.index_of(center)) == [2, 0, 1, 2, 0, 1]
}

test "the total spread leaves out the gaps between bands" {
  expect Bands.new([42, -9, 20, 40, -10, 20], Allowance { spread: 2 }).total_spread() == 3
  expect Bands.new([], Allowance { spread: 2 }).total_spread() == 0
}

test "no centers make no bands" { expect Bands.new([], Allowance { spread: 5 }).count == 0 }

test "the farthest centers can be in one band, or in two" {
  centers: List<Position> = [-(1 << 75), (1 << 75) - 1]
  expect Bands.new(centers, Allowance { spread: (1 << 76) - 1 }).count == 1
  expect Bands.new(centers, Allowance { spread: (1 << 76) - 2 }).count == 2
}
