# Notes

## Open questions about the spec
- **What is a protected surface, in a model made of cubes?** The artist marks cubes, and a marked cube stays in one piece with every cube that it shares a face with. This is the cautious reading: a seam may not run along the edge of a marked area either, but keeps one cube away.
- **What if a joint has no room for a peg,** as on a thin finger? The search avoids such cuts where it can. Otherwise the joint is only glued, and the plan says so. Refusing the model seemed less useful, and the wall is never made thinner to fit a peg in.
- **What if the model is several loose bodies?** It's refused, and the message names a cube outside the largest body. No gluing order could hold such a model together, and a stray cube is usually a slip.
- **May one joint lie on two planes?** It may not, so a marked ring whose only free places are at different heights is refused. A stepped joint would split it, but isn't a flat cut.
- **What if a piece has a sealed hollow?** Support inside it is counted like any other, and the plan doesn't warn that it can't be taken out. The alternatives are a warning, or a cut through every hollow.
- **What if two cubes of a piece meet only along an edge?** The STL file keeps that shape, so four triangles share the edge, which a slicer may call non-manifold. Avoiding that would mean adding or removing material.

## Rules that must always hold
1. Every cube of my model is in exactly one piece, and the pieces have nothing else in them.
2. Each piece comes off the printer as one solid part.
3. Each piece fits my printer with its pegs, the way that it's turned, and it's never mirrored.
4. No cut crosses a surface that I marked.
5. A peg hole never breaks through the outside, or leaves a wall thinner than my minimum, and it's the size that the plan states.
6. I can glue the pieces in the given order: the two parts of every joint touch, the joint is flat and slides straight shut, and I end with one sculpture.
7. None of my files is ever overwritten or removed.
8. Each STL file is the piece that was checked, with only the clearance taken off its pegs.

## Other rules
- Cubes are joined only where they share a face. An edge or a corner doesn't hold them together.
- The printer's size is rounded down to whole cubes. Holes and walls are rounded up, and the plan shows the sizes that were used.
- A length has at most three decimals, and is at most 1,000,000 mm. The clearance may be 0, but has to leave some of the peg.
- A peg is printed as part of its piece. Each face between two pieces gets two pegs, far apart, or one if there's only room for one on the side that's chosen. A face with no room gets none, and the plan only warns if a whole joint has none.
- A face's pegs all go on one side: the one where they should add the least support, if at least one fits there.
- A hole's mouth is covered all around by the other piece, and neither a hole nor its wall takes in a marked cube. A hollow inside the model counts as outside.
- A piece is only turned by quarter turns. If two ways need the same support, it stands on the larger footprint.
- A piece's STL file starts at 0 on each axis, so it rests on the bed even if it stands on its pegs.
- A cube needs support if there's a gap under it and no cube beside that gap, so slopes of 45 degrees need none. Support runs down to the next cube or the bed.
- The search gives up on a part after 40 cuts that only nibble at it, with none between them that divides it. The model is then refused, even though more cuts might have led to a plan.
- The same model and options always give the same files.
