# Notes

## Open questions about the spec
- **What is a protected surface, in a model made of cubes?** The artist marks cubes, and a marked cube stays in one piece with every cube that it shares a face with. This is the cautious reading: a seam may not run along the edge of a marked area either, but keeps one cube away.
- **What if a joint has no room for a peg,** as on a thin finger? The search avoids such cuts where it can. Otherwise the joint is only glued, and the plan says so. Refusing the model seemed less useful, and the wall is never made thinner to fit a peg in.
- **What if the model is several loose bodies?** It's refused, and the message names a loose cube. No gluing order could hold such a model together, and a stray cube is usually a slip.

## Rules that must always hold
1. Every cube of my model is in exactly one piece, and the pieces have nothing else in them.
2. Each piece comes off the printer as one solid part.
3. Each piece fits my printer with its pegs, the way that it's turned, and it's never mirrored.
4. No cut crosses a surface that I marked.
5. A peg hole never breaks through the outside, or leaves a wall thinner than my minimum.
6. I can glue the pieces in the given order: every joint is flat and slides straight shut, and I end with one sculpture.
7. None of my files is ever overwritten or removed.

## Other rules
- Cubes are joined only where they share a face. An edge or a corner doesn't hold them together.
