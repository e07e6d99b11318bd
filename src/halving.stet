// Puts a web's lumps in two halves that are each connected, and that slide together. Both the
// search through rings and a seam that runs on are made of these steps.
import graph
import ./lumps { Link, Web }

// `unders` has, for each lump, others that are lower down in one of its columns of cubes. It may
// leave out one that's under another of them, so long as nothing gets parted. `spared` are the
// links that mustn't be cut, and `parted` those that already are.
pub data Halving {
  web: read Web,
  unders: read List<Set<Int>>,
  spared: read Set<Int>,
  parted: Set<Int> = Set(),
}

// The lumps at the far ends of those of a lump's links that pass the test.
pub fn Halving.linked(self, lump: Int, passes: fn(Int) -> Bool) -> List<Int> {
  @web.lumps[lump].links
    .filter(index => not @parted.has(index) and passes(index))
    .map(index => @web.links[index].other_end(lump))
}

// The lumps that pass the test, and are still joined to `start` by way of such lumps.
pub fn Halving.body(self, start: Int, passes: fn(Int) -> Bool) -> Set<Int> {
  graph.reachable([start], lump => @linked(lump, _ => true).filter(next => passes(next)))
}

// The least that could be the low half of a cut through the link, if it has to have these lumps.
// It takes all that's under it, or it wouldn't slide, and whatever would be left loose.
pub fn Halving.low_half(self, link: Link, lumps: [Int]) -> Set<Int>? {
  part = @body(link.low, _ => true)
  var low = Set.of(lumps)
  loop {
    low = graph.reachable(low.keys(), lump => {
      @unders[lump].keys().filter(under => part.has(under))
        + @linked(lump, index => @spared.has(index))
    })

    if low.has(link.high) { return none }
    high = @body(link.high, lump => not low.has(lump))
    if low.size + high.size == part.size { return low }
    low = part.difference(high)
  }
}

// The links around a low half, unless it's in several bodies.
pub fn Halving.cut_around(self, low: Set<Int>) -> List<Int>? {
  if @body(low.key_at(0), lump => low.has(lump)).size < low.size { return none }
  low.keys().flat_map(lump => @web.lumps[lump].links).filter(index => {
    not @parted.has(index) and not low.has(@web.links[index].high)
  })
}
