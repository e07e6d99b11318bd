import ./grid { Grid }
import ./helpers { cubes_of, flat_cuts, random_model, random_net, small_pegs }
import ./model { Cell }
import ./space { Point }

fn mass_of(half: Grid<Cell>) -> Mass { Mass { bounds: half.bounds, volume: cubes_of(half).size } }

fn expect_every_cut(shape: Grid<Cell>, axis: Axis, plane: Int) {
  stack = slices.slice(shape, axis, small_pegs(9, 9, 9))
  found = find(stack)
  var lows = cuts.find(stack)
    .filter(cut => cut.plane == plane)
    .filter_map(cut => { cubes_of((try cut.make(shape, stack)).0) })

  for cut in found.cuts.filter(cut => cut.plane == plane) {
    (low, high) = cut.make(shape, stack) else panic("it has to slide")
    expect (mass_of(low), mass_of(high)) == (cut.low, cut.high)
    expect cut.section.cubes.volume
      == cubes_of(low).count(cube => high.at(cube.moved(axis.forward())) != :empty)
    lows.push(cubes_of(low))
  }

  expected = flat_cuts(shape, axis, plane)
  expect found.is_complete
  expect lows.all(low => expected.has(low)) and expected.all(low => lows.has(low))
}

type Share = Int where 0 <= it <= 50

test "with the quick cuts, these are all of a net's flat cuts" (
  seed: u16,
  axis: Axis,
  marked: Share,
) {
  expect_every_cut(random_net(seed, axis, marked).shape(), axis, 1)
}

type Fill = Int where 45 <= it <= 65
type Plane = Int where 1 <= it <= 3

test "with the quick cuts, these are all of a sponge's flat cuts" (
  seed: u16,
  filled: Fill,
  plane: Plane,
) {
  expect_every_cut(random_model(seed, Point { x: 5, y: 5, z: 4 }, filled, 3).shape(), :z, plane)
}
