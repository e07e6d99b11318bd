import ./helpers { body_of, model_text }

test "layers go up, and a layer's last row is its front" {
  model = parse("#*.\n#..\n\n...\n#..\n")
  expect model.cells.bounds.size() == Point { x: 3, y: 2, z: 2 }
  expect model.cube_count == 4
  expect model.cells.at(Point { x: 1, y: 1, z: 0 }) == :marked
  expect model.cells.at(Point { x: 1, y: 0, z: 0 }) == :empty
  expect model.cells.at(Point { x: 0, y: 0, z: 1 }) == :plain
  expect not model.has(Point { x: -1, y: 0, z: 0 })
}

test "comments, extra blank lines, trailing spaces and Windows text are accepted" {
  model = parse("\u{feff}; a post\r\n\r\n## \r\n; still the first layer\r\n##\r\n \r\n\r\n#.\r\n..")
  expect model.cells.bounds.size() == Point { x: 2, y: 2, z: 2 }
  expect model.cube_count == 5
}

test "a mistake is reported with its place" {
  expect parse("##\n#x\n") fails ModelError.bad_symbol(2, 2)
  expect parse("#é\n") fails ModelError.bad_symbol(1, 2)
  expect parse("##\n ##\n") fails ModelError.bad_symbol(2, 1)
  expect parse("##\n###\n") fails ModelError.wrong_width(2, 3, 2)
  expect parse("#\n#\n\n#\n") fails ModelError.wrong_depth(4, 1, 2)
  expect parse(each("", "; nothing\n", "..\n..\n")) fails ModelError.no_cubes
}

test "cubes that only meet at an edge aren't joined" {
  expect parse(".#\n#.\n") fails ModelError.loose_cube(1, 2)
  expect parse("#\n\n.\n\n#\n") fails ModelError.loose_cube(5, 1)
}

test "a stray cube under the sculpture is the one that's named" {
  expect parse("#...\n\n..##\n\n..##\n") fails ModelError.loose_cube(1, 1)
}

test "the cube that's named as loose is outside the largest body" (filled: [Bool; 27]) {
  var cubes = Set<Point>()
  text = model_text(3, 3, 3, point => {
    if not filled[point.x + 3 * point.y + 9 * point.z] { return "." }
    cubes.add(point)
    "#"
  })

  sizes = cubes.map(cube => body_of(cube, next => cubes.has(next)).size)
  largest = sizes.max() else return
  _ = parse(text) catch ModelError.loose_cube(line, column) {
    named = Point { x: column - 1, y: 2 - (line - 1) % 4, z: (line - 1) / 4 }
    is_tie = sizes.count(size => size == largest) > largest
    expect cubes.has(named) and largest < cubes.size
    expect is_tie or body_of(named, next => cubes.has(next)).size < largest
    return
  }

  expect largest == cubes.size
}

test "damaged text is read or refused, and never panics" (position: u8, symbol: u8?) {
  var text = copy "; a step\n#*.\n##.\n\n#..\n#..\n".bytes
  index = Int(position) % text.size
  if symbol is some(byte) { text[index] = byte } else { text.truncate(index) }
  model = parse(text.utf8_lossy()) catch _ { return }
  expect 1 <= model.cube_count <= text.size
}

test "layers are written as they're read" {
  text = "#*.\n#..\n\n...\n#..\n"
  expect layers_text(parse(text).cells) == text.bytes
}

test "a box marks the surface in it, a hollow's too, and leaves buried cubes and typed marks" {
  hollow = Point { x: 2, y: 2, z: 2 }
  var model = parse(model_text(5, 5, 5, point => {
    if point == hollow { "." } else if point == origin { "*" } else { "#" }
  }))

  model.protect(Block { low: Point { x: 1, y: 0, z: 2 }, high: Point { x: 5, y: 5, z: 3 } })
  plain = "#####\n".repeat(4)
  expect layers_text(model.cells).utf8_lossy().split_text("\n\n").list() == [
    "{plain}*####",
    "{plain}#####",
    "#****\n##*#*\n#*.**\n##*#*\n#****",
    "{plain}#####",
    "{plain}#####\n",
  ]
}
