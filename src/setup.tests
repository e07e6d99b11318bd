const sample = Setup {
  printer: PrinterSize { width: 100, depth: 30.9, height: 0.3 },
  cube: 0.3,
  peg_width: 0.9,
  peg_length: 0.1,
  wall: 1,
  clearance: 0,
}

test "the printer is rounded down to whole cubes, and pegs and walls up" {
  expect sample.limits()
    == Limits { printer: Point { x: 333, y: 103, z: 1 }, peg_width: 3, peg_length: 1, wall: 4 }
  expect sample.size_text(Point { x: 10, y: 1, z: 333 }) == "3 x 0.3 x 99.9 mm"
}

test "a printer's size has three positive lengths" {
  expect PrinterSize.read("100x30.9x0.3") == sample.printer
  expect "{sample.printer}" == "100x30.9x0.3"
  expect PrinterSize.read(each("", "1x2", "1x2x3x4", "1x0x1", "1x-1x1", "axbxc", "1x1x1000001"))
    is none
}

test "measurements that can't work are refused" {
  expect sample.problem() is none
  expect Setup { ..sample, cube: 0.301 }.problem() == :cube_too_large
  expect Setup { ..sample, clearance: 0.299 }.problem() is none
  expect Setup { ..sample, clearance: 0.3 }.problem() == :peg_too_thin
  expect Setup { ..sample, peg_length: 9, clearance: 0.45 }.problem() == :peg_too_thin
}

test "a volume is rounded up to a hundredth, from the smallest cube to the largest printer" {
  expect "{Setup { ..sample, cube: 0.001 }.volume(1)}" == "0.01"
  expect "{Setup { ..sample, cube: 0.1 }.volume(70_000)}" == "0.07"
  expect "{Setup { ..sample, cube: 0.1 }.volume(70_001)}" == "0.08"
  expect "{Setup { ..sample, cube: 100_000 }.volume(1000)}" == "1000000000000000.00"
}
