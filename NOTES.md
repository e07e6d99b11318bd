# Notes

## Open questions about the spec
None.

## Rules that must always hold
1. Every cube of my model is in exactly one piece, and the pieces have nothing else in them.
2. Each piece comes off the printer as one solid part.
3. Each piece fits my printer with its pegs, the way that it's turned, and it's never mirrored. So an `--up` side that doesn't fit, however the piece is turned on the bed, is refused with exit code 1.
4. No cut crosses a surface that I protected, by a star or by a box.
5. A peg hole never breaks through the outside, or leaves a wall thinner than my minimum, and it's the size that the plan states.
6. I can glue the pieces in the given order: the two parts of every joint touch, the joint is flat and slides straight shut, and I end with one sculpture.
7. None of my files is ever overwritten or removed.
8. Each STL file is the piece that was checked, with only the clearance taken off its pegs.
9. Each face between two pieces gets as many pegs, up to two, as either of its sides has room for, even at the cost of support. They're far apart, and all printed as part of one piece. Moving them to the other side, at the same places, never saves support, though moving two faces' pegs at once might. Room and support are judged in the finished plan, with every other face's pegs in place, and with both pieces turned the way that fits with the least support, whatever `--up` says.
10. The plan ends with a line for every piece that has a sealed hollow, whether or not it needs support, and for no other piece. The line gives their number and the smallest box that holds them all. A sealed hollow is a group of gaps, joined face to face, with no such path of gaps to the outside of the piece as it's printed. So a hollow that a cut opens isn't one, nor is a peg hole, and an edge or a corner opens nothing.
11. Wherever I ask for a seam, the cubes on its two sides are in different pieces, except where a peg crosses it.
12. Each piece's files are turned the way that its row says.
13. `--up` never changes a piece's shape, so it still joins the pieces that I printed without it.
14. I'm only told that there's no flat cut when the part has none.
15. The same model and options always give the same files, however fast my computer is.

## Other rules
- Cubes are joined only where they share a face. An edge or a corner doesn't hold them together.
- A model that's several loose bodies is refused, and the message names a cube outside the largest.
- A seam keeps one cube away from a marked area, and may not run along its edge.
- A place in `--seam` or `--protect` has at most three decimals, and no minus sign. It isn't held to a length's limit of 1,000,000 mm. A seam's plane and ranges may come in any order.
- A range doesn't take in a cube that it only touches, and an axis that has no range has no limit. A plane that's halfway through a cube moves down. A seam with no pair of cubes, or a box with no surface in it, is a bad option.
- A box takes one to three ranges. It marks each cube in it that has a side with no cube against it, even on a hollow inside the model. Buried cubes stay plain, so they can still take holes. A box whose surface is all marked already is fine.
- Every box is marked, and all bad input is refused, before any seam is cut, except for an `--up` number that the plan doesn't have. Of several seams that can't be cut, the first is named. If its own pairs touch a mark, that's the reason given.
- A seam is cut even if the model fits whole. One that frees several parts is a gluing step for each, in an order in which they slide.
- If a narrowed seam could run on around a ring in several ways, it takes the one that cuts the least area, of those that spare the marks and slide. In a mesh of rings, it takes the best that a fixed amount of searching finds. It never cuts another limb just to get it out of the way, so a seam under an overhang may be refused.
- Only a step that parts some of a seam's pairs says "(your seam)". A cut that the search makes on the same plane doesn't.
- Room for a seam's pegs is kept on the side where it should cost the fewest pieces. A part that my seams leave may be cut again if it only fits without those pegs.
- The search avoids a joint that has no room for a peg, where it can. Otherwise that joint is only glued, and the plan says so. It doesn't warn of a face that has no peg, if another face of the same joint has one.
- Where both sides of a face have room for equally many pegs, they start on the one that should add the least support, and only move if that really saves some.
- The printer's size is rounded down to whole cubes. Holes and walls are rounded up, and the plan shows the sizes that were used.
- A length has at most three decimals, and is at most 1,000,000 mm. The clearance may be 0, but has to leave some of the peg.
- For a hole's wall, a hollow inside the model counts as outside.
- A piece is only turned by quarter turns. If two ways need the same support, it stands on the larger footprint, unless `--up` chooses its side.
- A piece that `--up` names gets that side up however much support it needs, even if it stands on its pegs. If it wouldn't fit, the refusal names the sides that would.
- The number in `--up` is any run of digits, and the side is in lower case. Naming a piece twice is a bad option, even if the side is the same, the leading zeros differ or the model has no plan. So is a number that the plan doesn't have, such as 0, but that's only refused once there's a plan.
- A number that the plan doesn't have is reported before a side that doesn't fit. Of several of either kind, the first that was typed is named.
- The table's columns are as wide as their longest entry, so `--up` may change the spaces in other pieces' rows.
- A piece's STL file starts at 0 on each axis, even if it stands on its pegs.
- A cube needs support if there's a gap under it and no cube beside that gap, so slopes of 45 degrees need none. Support runs down to the next cube or the bed.
