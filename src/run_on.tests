import random
import ./helpers { random_model, small_pegs }
import ./lumps { Lump, Web }
import ./model
import ./slices
import ./space { Block }

// The web for a seam at z = 1, within these ranges of x and y.
fn web_of(text: Str, left: Int, right: Int, front: Int = 0, back: Int = 99) -> SeamWeb {
  shape = model.parse(text).cells
  asked = Block { low: Point { x: left, y: front, z: 0 }, high: Point { x: right, y: back, z: 1 } }
  SeamWeb(shape, slices.slice(shape, :z, small_pegs(9, 9, 9)), asked)
}

// Where each link of each cut starts, as x and y.
fn places(seam: SeamWeb) -> List<List<(Int, Int)>> {
  find(seam).map(cut => {
    cut
      .map(link => seam.web.links[link].section.cubes.bounds.low)
      .map(low => (low.x, low.y))
      .sorted()
  })
}

test "each limb that's asked for is a cut of its own, and the others are spared" {
  comb = "#.#.*\n\n#####\n"
  expect places(web_of(comb, 0, 3)) == [[(0, 0)], [(2, 0)]]
  expect places(web_of(comb, 2, 3)) == [[(2, 0)]]
  expect find(web_of(comb, 0, 5)) fails Obstacle.mark(Point { x: 4, y: 0, z: 0 })
}

test "a stub under an overhang is cut after the overhang's own limb, and never alone" {
  hook = "###\n\n#.#\n\n..#\n\n###\n"
  expect places(web_of(hook, 0, 3)) == [[(2, 0)], [(0, 0)]]
  expect find(web_of(hook, 0, 1)) fails Obstacle.no_slide
}

test "two hooks that are each in the other's way can't be cut" {
  locked = "#####\n\n#...#\n\n###.#\n\n#...#\n\n#.###\n\n#....\n\n###..\n"
  expect find(web_of(locked, 0, 5)) fails Obstacle.no_slide
}

// Two beams run to the right, and two lie across their ends. The corners are these rows.
fn frame(back: Str, front: Str) -> Text { "{back}\n.....\n{front}\n\n##..#\n##..#\n##..#\n" }

test "a cut runs on around a ring by the least area that spares the marks" {
  expect places(web_of(frame("#####", "#####"), 0, 1, 0, 1)) == [[(0, 0), (4, 0)]]
  expect places(web_of(frame("#####", "####*"), 0, 1, 0, 1)) == [[(0, 0), (0, 2)]]
  expect find(web_of(frame("#*###", "####*"), 0, 1, 0, 1)) fails Obstacle.mark(Point {
    x: 4,
    y: 0,
    z: 0,
  })
}

// A link, as the slow model sees it.
data Strut { low: Int, high: Int, area: Int, is_asked: Bool, is_marked: Bool }

fn struts(seam: SeamWeb) -> List<Strut> {
  List.filled_by(seam.web.links.size, index => {
    (link, crossing) = (seam.web.links[index], seam.crossings[index])
    Strut {
      low: link.low,
      high: link.high,
      area: link.section.cubes.volume,
      is_asked: crossing.is_asked,
      is_marked: crossing.mark is not none,
    }
  })
}

// The slow model tries every way to put a part's lumps in two halves, in every order. It returns
// the least area that a seam has to run on through, if it can be cut.
fn least_run_on(seam: SeamWeb, part: [Int], spares_marks: Bool) -> Int? {
  links = struts(seam).filter(link => part.has(link.low) and part.has(link.high))
  if not links.any(link => link.is_asked) { return 0 }
  var areas = List<Int>()
  for choice in 1..(1 << part.size) - 1 {
    var lows = List<Int>(), highs = List<Int>()
    for bit, lump in part {
      if ((choice >> bit) & 1) == 1 { lows.push(lump) } else { highs.push(lump) }
    }

    cut = links.filter(link => lows.has(link.low) != lows.has(link.high))
    if not is_cut(seam, lows, highs) or not cut.any(link => link.is_asked) { continue }
    if spares_marks and cut.any(link => link.is_marked) { continue }
    low = least_run_on(seam, lows, spares_marks) else continue
    high = least_run_on(seam, highs, spares_marks) else continue
    areas.push(low + high + cut.sum(link => if link.is_asked { 0 } else { link.area }))
  }

  areas.min()
}

fn joined_to(start: Int, links: [Strut]) -> List<Int> {
  var body: List<Int> = [start]
  while links.first_where(link => body.has(link.low) != body.has(link.high)) is some(link) {
    body.push(if body.has(link.low) { link.high } else { link.low })
  }

  body
}

fn is_cut(seam: SeamWeb, lows: [Int], highs: [Int]) -> Bool {
  lows.all(low => highs.all(high => not seam.unders[low].has(high))) and [lows, highs].all(half => {
    inside = struts(seam).filter(link => half.has(link.low) and half.has(link.high))
    joined_to(half[0], inside).size == half.size
  })
}

// Makes the cuts one by one, and returns the area that they run on through.
fn replay(seam: SeamWeb, cuts: Cuts) -> Int {
  var left = struts(seam), run_on = 0
  for indexes in cuts {
    cut = indexes.map(index => struts(seam)[index])
    expect cut.all(link => left.has(link) and not link.is_marked) and cut.any(link => link.is_asked)
    left.retain(link => not cut.has(link))
    (lows, highs) = (joined_to(cut[0].low, left), joined_to(cut[0].high, left))
    expect cut.all(link => lows.has(link.low) and highs.has(link.high))
      and is_cut(seam, lows, highs)
    run_on += cut.sum(link => if link.is_asked { 0 } else { link.area })
  }

  expect not left.any(link => link.is_asked)
  run_on
}

fn expect_as_slow_model(seam: SeamWeb) {
  whole = List.filled_by(seam.web.lumps.size, lump => lump)
  least = least_run_on(seam, whole, true)
  cuts = find(seam) catch obstacle {
    is_marked = struts(seam).any(link => link.is_asked and link.is_marked)
    expect least is none
    expect (obstacle is :mark(_)) == (is_marked or least_run_on(seam, whole, false) is not none)
    return
  }

  expect replay(seam, cuts) == least
}

type Fill = Int where 45 <= it <= 70
type Height = Int where 2 <= it <= 7
type Reach = Int where 1 <= it <= 5

test "a seam runs on as little as the slow model's, or is refused for the same reason" (
  seed: u16,
  filled: Fill,
  height: Height,
  reach: [Reach; 2],
) {
  shape = random_model(seed, Point { x: 5, y: 5, z: height }, filled, each(0, 8)).shape()
  stack = slices.slice(shape, :z, small_pegs(9, 9, 9))
  for plane in shape.bounds.low.z + 1..shape.bounds.high.z {
    asked = Block { low: space.origin, high: Point { x: reach[0], y: reach[1], z: 1 } }
    seam = SeamWeb(shape, stack, asked.layer(:z, plane - 1))
    if seam.web.lumps.size <= 8 { expect_as_slow_model(seam) }  // The model takes minutes for more.
  }
}

// Four low lumps and four high ones, with links and overhangs at random. Real shapes seldom have
// so many rings.
fn random_web(seed: Int, overhangs: Int) -> SeamWeb {
  var rng = random.new(u64(seed))
  cube = Block.of_cube(space.origin)
  var lumps = List.filled(8, Lump { mass: slices.Mass { bounds: cube, volume: 1 } })
  var links = List<Link>(), crossings = List<Crossing>(), unders = List.filled(8, Set<Int>())

  for low in 0..4 {
    for high in 4..8 {
      // These make a chain through all of the lumps.
      if high - low is not 3 | 4 and rng.below(5) > 0 { continue }
      section = slices.Section {
        cubes: slices.Mass { bounds: cube, volume: 1 + rng.below(4) },
        ledge: 0,
        touches_mark: rng.below(10) == 0,
        takes_forward_peg: false,
        takes_backward_peg: false,
      }

      for lump in [low, high] { lumps[lump].links.push(links.size) }
      unders[high].add(low)
      links.push(Link { low, high, section, contacts: [links.size] })
      mark = if section.touches_mark { some(space.origin) } else { none }
      crossings.push(Crossing { is_asked: rng.below(4) == 0, mark })
    }
  }

  for _ in 0..overhangs {
    (a, b) = (rng.below(8), rng.below(8))
    if a == b or (a >= 4 and b < 4) { continue }
    unders[b].add(a)
  }

  SeamWeb { web: Web { lumps, links }, crossings, unders }
}

type Overhangs = Int where 0 <= it <= 4

test "a seam through many rings runs on as little as the slow model's" (
  seed: u16,
  overhangs: Overhangs,
) {
  expect_as_slow_model(random_web(seed, overhangs))
}
