// Chooses the cuts that part a seam's links. Each has to leave two connected halves that slide
// together, so it may run on through links that weren't asked for.
import graph
import ./lumps { Link, Web }
import ./space { Point }

// The links of each cut, in the order for cutting.
pub type Cuts = List<List<Int>>

pub type Obstacle = mark(Point) | no_slide

// A web that's being cut. `spared` are the links that mustn't be cut, and `parted` those that are.
pub data Attempt { web: read Web, spared: read Set<Int>, cuts: Cuts = [], parted: Set<Int> = Set() }

fn links_where(web: Web, passes: fn(Link) -> Bool) -> List<Int> {
  List.filled_by(web.links.size, index => index).filter(index => passes(web.links[index]))
}

fn Attempt.still_asked(self) -> List<Int> {
  links_where(@web, link => link.is_asked).filter(link => not @parted.has(link))
}

// The area that has been cut and wasn't asked for.
fn Attempt.run_on(self) -> Int {
  @parted.map(index => @web.links[index]).sum(link => {
    if link.is_asked { 0 } else { link.section.cubes.volume }
  })
}

fn Attempt.make(edit self, cut: [Int]) {
  @parted.extend(cut)
  @cuts.push(copy cut)
}

// The lumps at the far ends of those of a lump's links that pass the test.
pub fn Attempt.linked(self, lump: Int, passes: fn(Int) -> Bool) -> List<Int> {
  @web.lumps[lump].links.filter(index => not @parted.has(index) and passes(index)).map(index => {
    link = @web.links[index]
    if link.low == lump { link.high } else { link.low }
  })
}

// The lumps that pass the test, and are still joined to `start` by way of such lumps.
pub fn Attempt.body(self, start: Int, passes: fn(Int) -> Bool) -> Set<Int> {
  graph.reachable([start], lump => @linked(lump, _ => true).filter(next => passes(next)))
}

// The least that could be the low half of a cut through the link, if it has to have these lumps.
// It takes all that's under it, or it wouldn't slide, and whatever would be left loose.
pub fn Attempt.low_half(self, link: Link, lumps: [Int]) -> Set<Int>? {
  part = @body(link.low, _ => true)
  var low = Set.of(lumps)
  loop {
    low = graph.reachable(low.keys(), lump => {
      @web.lumps[lump].unders.keys().filter(under => part.has(under))
        + @linked(lump, index => @spared.has(index))
    })

    if low.has(link.high) { return none }
    high = @body(link.high, lump => not low.has(lump))
    if low.size + high.size == part.size { return low }
    low = part.difference(high)
  }
}

// The links around a low half, unless it's in several bodies.
pub fn Attempt.cut_around(self, low: Set<Int>) -> List<Int>? {
  if @body(low.key_at(0), lump => low.has(lump)).size < low.size { return none }
  low.keys().flat_map(lump => @web.lumps[lump].links).filter(index => {
    not @parted.has(index) and not low.has(@web.links[index].high)
  })
}

// Makes each link's first cut, if it passes the test. A link whose halves wouldn't slide gets
// another turn, since a later cut may clear its way.
fn Attempt.make_first_cuts(edit self, passes: fn([Int]) -> Bool) {
  loop {
    made = @cuts.size
    for index in @still_asked() {
      if @parted.has(index) { continue }
      link = @web.links[index]
      low = @low_half(link, [link.low]) else continue
      if @cut_around(low) is some(cut) and passes(cut) { @make(cut) }
    }

    if @cuts.size == made { return }
  }
}

// Every cut through a link, or as many as there's work left for. A ring gives it several.
fn Attempt.cuts_through(self, link: Link, edit work_left: Int) -> Cuts {
  var found: Cuts = [], waiting = Deque<List<Int>>(), seen = Set<List<Int>>()
  waiting.push_back([link.low])
  while work_left > 0 and waiting.pop_front() is some(lumps) {
    work_left -= @web.links.size
    low = @low_half(link, lumps) else continue
    members = low.keys().sorted()
    if not seen.add(members) { continue }
    if @cut_around(low) is some(cut) { found.push(cut) }
    for next in Set.of(members.flat_map(lump => @linked(lump, _ => true))).difference(low) {
      if next != link.high { waiting.push_back(members + [next]) }
    }
  }

  found
}

// This is about a second's work. Only a mesh of rings needs more, and then the best so far will do.
const most_work = 5_000_000

// The cuts that run on through the least area, if there are any.
fn shortest_cuts(web: Web, spared: Set<Int>) -> Cuts? {
  var best: Cuts? = none, least = Int.max_value()
  for kept in [spared.union(Set.of(links_where(web, link => not link.is_asked))), spared] {
    var quick = Attempt { web, spared: kept }
    quick.make_first_cuts(_ => true)
    if not quick.still_asked().is_empty() { continue }
    if quick.run_on() == 0 { return quick.cuts }
    (best, least) = (some(quick.cuts), quick.run_on())
  }

  var waiting: List<Attempt> = [Attempt { web, spared }], seen = Set<List<Int>>()
  var work_left = most_work
  while work_left > 0 and waiting.pop() is some(next) {
    // A link that's on no ring has just one cut, and making it can't spoil another.
    var attempt = next
    attempt.make_first_cuts(cut => cut.size == 1)
    if attempt.run_on() >= least or not seen.add(attempt.parted.keys().sorted()) { continue }
    asked = attempt.still_asked()
    if asked.is_empty() { (best, least) = (some(attempt.cuts), attempt.run_on()) }
    for cut in asked.flat_map(link => attempt.cuts_through(web.links[link], edit work_left)) {
      var further = copy attempt
      further.make(cut)
      waiting.push(further)
    }
  }

  best
}

// Fails with a mark if the seam's own links have one, or if only marks are in the way.
pub fn find(web: Web) -> Cuts {
  if web.links.first_where(link => link.is_asked and link.mark is not none)?.mark is some(cube) {
    fail Obstacle.mark(cube)
  }

  marked = Set.of(links_where(web, link => link.mark is not none))
  if shortest_cuts(web, marked) is some(cuts) { return cuts }
  cuts = shortest_cuts(web, Set()) else fail Obstacle.no_slide
  marks = cuts.flat_map(cut => cut).filter_map(link => web.links[link].mark)
  if marks.first() is some(cube) { fail Obstacle.mark(cube) }
  cuts
}
