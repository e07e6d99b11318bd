import ./helpers { small_pegs }

// The web for a seam at z = 1, through the first column of cubes.
fn web_of(text: Str) -> Web {
  shape = model.parse(text).cells
  Web(shape, slices.slice(shape, :z, small_pegs(9, 9, 9)), Block.of_cube(space.origin))
}

fn links_of(text: Str) -> List<(Int, Int, Int, Bool)> {
  web_of(text).links.map(link => (link.low, link.high, link.section.cubes.volume, link.is_asked))
}

test "an arch has a link for each leg, and a ring has one for both of its sides" {
  expect links_of("#.##\n\n####\n") == [(0, 2, 1, true), (1, 2, 2, false)]
  expect links_of("####\n\n#.##\n\n####\n") == [(0, 1, 3, true)]
}

test "a link has a mark only if it's on one of its pairs, on either side" {
  expect web_of("#.*.#\n\n#*##*\n").links.map(link => link.mark)
    == [none, some(Point { x: 2, y: 0, z: 0 }), some(Point { x: 4, y: 0, z: 1 })]
}

test "a lump knows all that's under and over it, even with another lump between" {
  // The base has a post at each end and a stub. Each post has an arm over the stub.
  web = web_of("#####\n\n#.#.#\n\n#...#\n\n###.#\n\n....#\n\n..###\n")
  (base, left, stub, right) = (0, 1, 2, 3)
  expect web.lumps[right].unders == Set.of([base, stub, left])
  expect web.lumps[stub].unders == Set.of([base]) and web.lumps[stub].overs == Set.of([left, right])
}
