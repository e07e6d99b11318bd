import ./helpers { approved_for, setup_of, solid }

test "a block shows three sides" {
  hits = view(approved_for(solid(2, 3, 4), setup_of(4, 4, 4)), 0).hits
  triangles =
    [Direction.top, :front, :right].map(side => hits.count((_, hit) => hit.paint.side == side))
  expect triangles == [2 * 2 * 3, 2 * 2 * 4, 2 * 3 * 4]
}

test "a nearer piece hides a farther one, until they're pulled apart" {
  approved = approved_for(solid(2, 2, 2), setup_of(1, 1, 1))
  expect view(approved, 0).label_spots().size == 7
  expect view(approved, 0).hits.size == 24 and view(approved, 400).hits.size == 7 * 6
}

test "a strip follows the slant of its first and last triangles" {
  expect strip(Spot { column: 0, row: 0 }, 1) == "M0 0V2L1 1V-1Z"
  expect strip(Spot { column: -1, row: 0 }, 1) == "M-1 -1V1L0 2V0Z"
}

test "each piece is numbered in both panels" {
  expect svg(approved_for(solid(1, 1, 2), setup_of(1, 1, 1))).count(">2</text>") == 2
}
