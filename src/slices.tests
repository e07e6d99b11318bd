import ./helpers { small_pegs, solid }

const limits = small_pegs(9, 9, 9)

test "a layer's regions are joined face to face, around corners too" {
  slices = slice(model.parse("#.#.#\n###..\n...##\n\n#####\n#####\n#####\n").cells, :z, limits)
  expect slices.regions.map(region => region.volume) == [2, 5, 1, 15]
  expect slices.first_plane == 1
  expect slices.contacts[0].map(
    contact => (contact.low, contact.high, contact.section.cubes.volume)
  ) == [(0, 3, 2), (1, 3, 5), (2, 3, 1)]
}

test "a contact touches a mark only if the mark is on it" {
  slices = slice(model.parse("*#\n\n.#\n\n.*\n\n.#\n").cells, :z, limits)
  expect slices.contacts.map(plane => plane[0].section.touches_mark) == [false, true, true]
}

test "a peg needs room for its hole and its wall, on the side that it points to" {
  axis = each(Axis.all)
  size = Point { x: 3, y: 3, z: 3 }.placed(axis, 5)
  sections =
    slice(solid(size.x, size.y, size.z).cells, axis, limits).contacts.map(plane => plane[0].section)
  expect sections.map(section => section.takes_forward_peg) == [true, true, false, false]
  expect sections.map(section => section.takes_backward_peg) == [false, false, true, true]
}

test "a section that's too narrow takes no peg" {
  (x, y) = each((2, 9), (9, 2))
  for plane in slice(solid(x, y, 9).cells, :z, limits).contacts {
    expect not plane[0].section.takes_forward_peg and not plane[0].section.takes_backward_peg
  }
}
