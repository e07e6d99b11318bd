const roomy = Point { x: 9, y: 9, z: 9 }

// A table, one cube deep, with one leg in the middle.
const table_top = "..#..\n\n..#..\n\n#####\n"

fn shape(text: Str) -> Grid<Cell> { model.parse(text).cells }

test "an overhang needs support down to the bed, unless it slopes at 45 degrees" {
  expect pose(shape(table_top), :upright)
    == Pose { orientation: :upright, support: 4, footprint: 1 }
  expect pose(shape("..#..\n\n.###.\n\n#####\n"), :upright).support == 0
}

test "support stops at the next cube down" {
  expect pose(shape("###\n\n###\n\n#..\n\n###\n"), :upright).support == 1
}

test "a piece is turned to need the least support, and then to stand firmly" {
  expect best_pose(shape(table_top), roomy)
    == Pose { orientation: :on_front, support: 0, footprint: 7 }
  expect best_pose(shape(table_top), Point { x: 5, y: 1, z: 3 })
    == Pose { orientation: :upside_down, support: 0, footprint: 5 }
}

test "a piece is turned on the bed if it only fits that way" {
  expect best_pose(shape(table_top), Point { x: 1, y: 5, z: 3 })?.orientation == :upside_down_turned
  expect best_pose(shape(table_top), Point { x: 4, y: 4, z: 4 }) is none
}

test "a block fits if its sides do, in order of length" (size: [u8; 3], printer: [u8; 3]) {
  (sides, room) = (size.sorted(), printer.sorted())
  expect fits_somehow(
    Point { x: size[0], y: size[1], z: size[2] },
    Point { x: printer[0], y: printer[1], z: printer[2] },
  ) == (sides[0] <= room[0] and sides[1] <= room[1] and sides[2] <= room[2])
}
