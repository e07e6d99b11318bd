# sculpt-split

sculpt-split divides a sculpture that's too large for your 3D printer into pieces that fit. It keeps seams off the surfaces that you mark, puts pegs on the joining faces, turns each piece to need little support, and tells you the order for gluing.

## The model
You give it the sculpture as a text file of small cubes. The file has the layers from the bottom up, with a blank line between them. Each layer is drawn as it's seen from above, so its last row is the front, and all layers are the same size. `#` is a cube, `*` is a cube that no seam may touch, and `.` is a gap. A line that begins with `;` is a comment.

    ; A step, with its front edge marked.
    ###
    ***

    ###
    ...

## Splitting a sculpture
These commands build the program, draw a statue with a marked face, and split it. The statue is 100 cubes of 4 mm tall, and the printer is 120 mm each way.

    stet build
    python3 test/statue.py 100 > tmp/statue.txt
    tmp/main tmp/statue.txt --cube 4 --printer 120x120x120 --out tmp/pieces

The program prints a plan, with a row for each piece and then the gluing steps. Here are the first row and the last step:

    Piece  Place (mm)                     Side up  To the right  Printed size        Pegs  Holes  Support
    1      x 20-124, y 4-124, z 0-104     top      right         104 x 120 x 104 mm  4     0      0.32 cm3

    6. Glue piece 7 to pieces 1-6 from the right, at x = 164 mm: 2 pegs.

Places are measured from the model's left, front, bottom corner, and include pegs. "Side up" and "To the right" name the sides of the sculpture that face those ways in the printer. The plan also warns you if a piece has a sealed hollow, which would trap support or resin.

The folder has to be new or empty. It gets each piece as `piece-N.stl`, in millimeters and turned for printing, and as layers of cubes in `piece-N.txt`. `preview.svg` shows the numbered pieces, glued and pulled apart. `plan.txt` is written last, so a folder without it is incomplete.

If there's no plan, the program says which area, seam or side up is the trouble, writes nothing and exits with 1. It exits with 2 for a bad model or option, and with 3 if it couldn't write its output.

## Options
| Option | Default | Meaning, with lengths in mm |
|-|-|-|
| `--printer WxDxH` | required | the printer's width, depth and height |
| `--out FOLDER` | only print the plan | where to write the files |
| `--cube` | 1 | the side of one cube |
| `--peg-width`, `--peg-length` | 4, 6 | the side and the depth of a square hole |
| `--wall` | 2 | the thinnest wall that a hole may leave |
| `--clearance` | 0.15 | how much comes off each side and the tip of a peg |
| `--tries` | up to 16, fewer for a large model | how many other cuts to try in place of each one |
| `--seam z=196,x=80-120` | none | a plane to cut, and any ranges that narrow it |
| `--protect x=60-140,z=220-300` | none | a box whose surface no seam may touch |
| `--up 6=top` | the least support | the side of a piece that faces up in the printer |

The last three let you steer the plan, and each may be repeated. This hides a seam on top of the statue's plinth, puts one through its waist, and keeps all cuts off its chest:

    tmp/main tmp/statue.txt --cube 4 --printer 120x120x120 \
      --seam z=24 --seam z=196,x=80-120 --protect x=60-140,y=0-56,z=220-300

Your seams are cut first, in the order given, and the search splits whatever is still too large. A narrowed seam runs on as far as it must to free a part, and spares other limbs. A seam is refused if it would touch a mark, or if its parts wouldn't slide together. A box marks the surface in it, as if you had typed a `*` there.

`--up` takes a piece's number, and `top`, `bottom`, `left`, `right`, `front` or `back`. In the first plan, the head is piece 6, and is printed upside down. Adding `--up 6=top` prints it upright, so that the support leaves its scars under the jaw.

## How it searches, and its limits
The program cuts the model in two until every part fits. A cut is flat and square to an axis, and can take off one limb without cutting the rest of its plane. It prefers pegs on every joint, then fewer pieces, and then short seams in creases and little support.

- The search isn't exhaustive. There may be a plan with fewer pieces, or one that it misses, such as cutting a marked ring at two different heights.
- It gives up on a part after 40 small cuts with none between them that divides it, and says so.
- It only looks for cuts through a winding ring, such as a crown, if it would otherwise refuse the model. For a single ring, it then finds a cut if there is any. In a mesh of rings, it tries one way through each place where a plane crosses it, and up to 2,000 more ways on each plane. If that isn't all of them, and the part has no other cut, it says that it gave up.
- Where a seam crosses a mesh of rings, it doesn't try every way to run on, so it may cut more than it had to, or miss a way that works.
- A seam that frees thousands of parts, such as one that grazes a studded surface, takes minutes. Narrow it with a range.
- The picture leaves out pieces that others hide, even when they're pulled apart. The table still gives their places.
- A comment doesn't end a layer. Layers with only a comment between them are read as one flat sheet.
- Where two cubes meet only along an edge, four triangles of the STL file share it, and a slicer may warn of that.
- The support is an estimate, and no piece has been tried on a real printer.

On four cores, the statue at 400 cubes tall, or a knot that's as wide, takes about 10 seconds. A block of 160 cubes each way that's full of pinholes takes about 30, and a solid block of 64 million cubes takes under a minute and 600 MB. NOTES.md has the finer rules.

## What's proved
The search itself isn't proved, so **its plan is checked on every run**, before anything is written. The program stops if that fails. The check is proved to pass only plans that keep these rules, counted in whole cubes (src/rules.stet):

- Every cube of the model is in exactly one piece, and the pieces have no other cubes.
- Each piece is connected, and fits the printer with its pegs, the way that it's turned.
- A marked cube is in the same piece as every cube that it shares a face with.
- The cubes on the two sides of your seams are in different pieces, except where a peg crosses.
- Each hole is the size that you asked for, rounded up. On every side but its mouth, it has a wall that's at least your minimum, all in one piece. The peg's piece covers the mouth and the wall around it, and neither the hole nor its wall takes in a marked cube.
- The two parts of each joint touch. The joint is flat apart from its pegs, and slides straight shut. Each step glues two parts that are ready into one body, and the last leaves one part.

**Each STL file is proved to be the piece that was checked** (src/print_rules.stet). It has two outward triangles for each open side of a cube, and no others. Its corners are those of the cubes, except that the clearance comes off the sides and tip of each peg, which are hidden in the joint. It's turned as planned, is never mirrored, rests on the bed and is inside the printer. The file then rounds each length to about seven digits, and the size of that error isn't proved.

**`--up` is proved to turn only the pieces that you name,** and to give each its side up, without changing a cube, a joint or a peg. Bad input aside, it's refused only if there's no such piece, or the piece wouldn't fit that way in whole cubes.

**Some smaller steps are proved too.** Rounding to whole cubes never makes the printer larger or a wall thinner. A range takes in just the cubes that it overlaps, and a seam's plane rounds to the nearest boundary. A box marks all of the surface in it, and changes no other cube. A count of support becomes its exact volume, rounded up to 0.01 cm3. A clearance that would leave nothing of a peg is refused. The only way that the program writes a file fails if its name is taken.

## What's only tested
- Reading your model and options is only tested, and so is writing the plan as text, layers and a picture. That includes the warnings about hollows, the count of support, and whether a row names the way that its files are turned.
- No proof says that the program finishes, finds a plan with few pieces, or refuses for the right reason. So a refusal doesn't prove that there's no plan, and a `--seam` may still make one. On small shapes, the cuts that it finds, and how far a seam runs on, are compared with slow models that try every way.
- Tests check that each face has as many pegs as there's room for, up to two, and that moving them to its other side would save no support.
- They check that seams are cut in order, that each piece is turned for the least support unless you chose its side, and that `--up` doesn't change what the search finds.
- They check that an STL file has no cracks, has the right normals and is saved under its piece's number.

`stet prove` runs the proofs, and `stet test --scripts` runs the tests. Those include test/verify.py, which shares no code with the program. It puts the pieces of the statue and of random models back together as `plan.txt` says to, and checks the rules again. Other scripts time rough, knotted and porous shapes, and slow/large_shapes.py is run by hand to do that at full size.
