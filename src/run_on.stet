// Chooses the cuts that part a seam's links. Each has to leave two connected halves that slide
// together, so it may run on through links that weren't asked for.
import ./halving { Halving }
import ./lumps { Link }
import ./seam_web { Crossing, SeamWeb }
import ./space { Point }

// The links of each cut, in the order for cutting.
pub type Cuts = List<List<Int>>

pub type Obstacle = mark(Point) | no_slide

// The cuts that have been made so far.
data Attempt { seam: read SeamWeb, halving: Halving, cuts: Cuts = [] }

// `spared` are the links that mustn't be cut.
fn Attempt.new(seam: SeamWeb, spared: Set<Int>) -> Attempt {
  Attempt { seam, halving: Halving { web: seam.web, unders: seam.unders, spared } }
}

fn links_where(seam: SeamWeb, passes: fn(Crossing) -> Bool) -> List<Int> {
  List.filled_by(seam.crossings.size, link => link).filter(link => passes(seam.crossings[link]))
}

fn Attempt.still_asked(self) -> List<Int> {
  links_where(@seam, crossing => crossing.is_asked).filter(link => not @halving.parted.has(link))
}

// The area that has been cut and wasn't asked for.
fn Attempt.run_on(self) -> Int {
  @halving.parted.keys()
    .filter(link => not @seam.crossings[link].is_asked)
    .sum(link => @seam.web.links[link].section.cubes.volume)
}

fn Attempt.make(edit self, cut: [Int]) {
  @halving.parted.extend(cut)
  @cuts.push(copy cut)
}

// Makes each link's first cut, if it passes the test. A link whose halves wouldn't slide gets
// another turn, since a later cut may clear its way.
fn Attempt.make_first_cuts(edit self, passes: fn([Int]) -> Bool) {
  loop {
    made = @cuts.size
    for index in @still_asked() {
      if @halving.parted.has(index) { continue }
      link = @seam.web.links[index]
      low = @halving.low_half(link, [link.low]) else continue
      if @halving.cut_around(low) is some(cut) and passes(cut) { @make(cut) }
    }

    if @cuts.size == made { return }
  }
}

// Every cut through a link, or as many as there's work left for. A ring gives it several.
fn Attempt.cuts_through(self, link: Link, edit work_left: Int) -> Cuts {
  var found: Cuts = [], waiting = Deque<List<Int>>(), seen = Set<List<Int>>()
  waiting.push_back([link.low])
  while work_left > 0 and waiting.pop_front() is some(lumps) {
    work_left -= @seam.web.links.size
    low = @halving.low_half(link, lumps) else continue
    members = low.keys().sorted()
    if not seen.add(members) { continue }
    if @halving.cut_around(low) is some(cut) { found.push(cut) }
    for next in Set.of(members.flat_map(lump => @halving.linked(lump, _ => true))).difference(low) {
      if next != link.high { waiting.push_back(members + [next]) }
    }
  }

  found
}

// This is about a second's work. Only a mesh of rings needs more, and then the best so far will do.
const most_work = 5_000_000

// The cuts that run on through the least area, if there are any.
fn shortest_cuts(seam: SeamWeb, spared: Set<Int>) -> Cuts? {
  var best: Cuts? = none, least = Int.max_value()
  for kept in [spared.union(Set.of(links_where(seam, each => not each.is_asked))), spared] {
    var quick = Attempt(seam, kept)
    quick.make_first_cuts(_ => true)
    if not quick.still_asked().is_empty() { continue }
    if quick.run_on() == 0 { return quick.cuts }
    (best, least) = (some(quick.cuts), quick.run_on())
  }

  var waiting: List<Attempt> = [Attempt(seam, spared)], seen = Set<List<Int>>()
  var work_left = most_work
  while work_left > 0 and waiting.pop() is some(next) {
    // A link that's on no ring has just one cut, and making it can't spoil another.
    var attempt = next
    attempt.make_first_cuts(cut => cut.size == 1)
    if attempt.run_on() >= least or not seen.add(attempt.halving.parted.keys().sorted()) {
      continue
    }

    asked = attempt.still_asked()
    if asked.is_empty() { (best, least) = (some(attempt.cuts), attempt.run_on()) }
    for cut in asked.flat_map(link => attempt.cuts_through(seam.web.links[link], edit work_left)) {
      var further = copy attempt
      further.make(cut)
      waiting.push(further)
    }
  }

  best
}

// Fails with a mark if the seam's own links have one, or if only marks are in the way.
pub fn find(seam: SeamWeb) -> Cuts {
  if seam.crossings.first_where(each => each.is_asked and each.mark is not none)?.mark
      is some(cube) {
    fail Obstacle.mark(cube)
  }

  marked = Set.of(links_where(seam, each => each.mark is not none))
  if shortest_cuts(seam, marked) is some(cuts) { return cuts }
  cuts = shortest_cuts(seam, Set()) else fail Obstacle.no_slide
  marks = cuts.flat_map(cut => cut).filter_map(link => seam.crossings[link].mark)
  if marks.first() is some(cube) { fail Obstacle.mark(cube) }
  cuts
}
