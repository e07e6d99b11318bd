import ./helpers { small_pegs }

// The web for a seam at z = 1, through the first column of cubes.
fn web_of(text: Str) -> SeamWeb {
  shape = model.parse(text).cells
  SeamWeb(shape, slices.slice(shape, :z, small_pegs(9, 9, 9)), Block.of_cube(space.origin))
}

fn links_of(text: Str) -> List<(Int, Int, Int, Bool)> {
  seam = web_of(text)
  List.filled_by(seam.web.links.size, index => {
    link = seam.web.links[index]
    (link.low, link.high, link.section.cubes.volume, seam.crossings[index].is_asked)
  })
}

test "an arch has a link for each leg, and a ring has one for both of its sides" {
  expect links_of("#.##\n\n####\n") == [(0, 2, 1, true), (1, 2, 2, false)]
  expect links_of("####\n\n#.##\n\n####\n") == [(0, 1, 3, true)]
}

test "a link has a mark only if it's on one of its pairs, on either side" {
  expect web_of("#.*.#\n\n#*##*\n").crossings.map(crossing => crossing.mark)
    == [none, some(Point { x: 2, y: 0, z: 0 }), some(Point { x: 4, y: 0, z: 1 })]
}

test "a lump knows all that's under it, even with another lump between" {
  // The base has a post at each end and a stub. Each post has an arm over the stub.
  seam = web_of("#####\n\n#.#.#\n\n#...#\n\n###.#\n\n....#\n\n..###\n")
  (base, left, stub, right) = (0, 1, 2, 3)
  expect seam.unders[right] == Set.of([base, stub, left])
  expect seam.unders[stub] == Set.of([base])
  expect [base, left, stub, right].filter(lump => seam.unders[lump].has(stub)) == [left, right]
}
