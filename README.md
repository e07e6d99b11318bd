# sculpt-split

Divides a sculpture that's made of small cubes into pieces that fit a small 3D printer. It keeps seams off the surfaces that you mark, puts pegs on the joining faces, turns each piece to need little support, and tells you the order for gluing.

## Running it
`stet build` makes the program, as tmp/main. This splits a statue that's 400 mm tall, with a marked face:

    python3 test/statue.py 100 > tmp/statue.txt
    tmp/main tmp/statue.txt --cube 4 --printer 120x120x120 --out tmp/pieces

It prints the plan, which begins and ends like this:

    Piece  Place (mm)                     Side up  To the right  Printed size        Pegs  Holes  Support
    1      x 20-124, y 4-124, z 0-104     top      right         104 x 120 x 104 mm  4     0      0.32 cm3
    ...
    6. Glue piece 7 to pieces 1-6 from the right, at x = 164 mm: 2 pegs.

Places are measured from the model's left, front, bottom corner, and include pegs. "Side up" and "To the right" name the sides of the sculpture that face those ways in the printer. If a piece has a sealed hollow, which no cut or opening leads into, the plan ends with a warning:

    Piece 2 has 1 sealed hollow, within x 1-2, y 1-2, z 9-11 mm: support or resin can't be taken out.

The folder gets:

- `piece-N.stl`, in millimeters, already turned for printing
- `piece-N.txt`, the same piece as layers of cubes
- `preview.svg`, a picture of the numbered pieces, glued and pulled apart
- `plan.txt`, which is written last, so a folder without it is incomplete

| Option | Default | Meaning, with lengths in mm |
|-|-|-|
| `--printer WxDxH` | required | the printer's width, depth and height |
| `--out FOLDER` | only print the plan | a new or empty folder |
| `--cube` | 1 | the side of one cube |
| `--peg-width`, `--peg-length` | 4, 6 | the side and the depth of a square hole |
| `--wall` | 2 | the thinnest wall that a hole may leave |
| `--clearance` | 0.15 | how much comes off each side and the tip of a peg |
| `--seam z=196,x=80-176` | none | a plane to cut, and any ranges that narrow it; may be repeated |
| `--protect x=80-176,z=264-360` | none | a box whose surface no seam may touch; may be repeated |
| `--up 8=top` | the least support | the side of a piece that faces up in the printer; may be repeated |
| `--tries` | up to 16, fewer for a large model | how many other cuts to try in place of each one |

It exits with 1 if it finds no plan, and says which area, seam or side up is the trouble. It exits with 2 for a bad model or option, and 3 if it couldn't write its output.

## Choosing the seams
This hides a seam on top of the statue's plinth, puts one through its waist, and keeps all cuts off its chest:

    tmp/main tmp/statue.txt --cube 4 --printer 120x120x120 \
      --seam z=24 --seam z=196,x=80-120 --protect x=60-140,y=0-56,z=220-300

The plan then ends like this:

    7. Glue pieces 6-9 to pieces 3-5 from the top, at z = 196 mm (your seam): 2 pegs.
    8. Glue pieces 3-9 to pieces 1-2 from the top, at z = 24 mm (your seam): 6 pegs.

Places are in mm, measured like the table's. A range takes in every cube that it overlaps, but not one that it only touches.

**`--seam`** parts every pair of cubes that face each other across its plane, which moves to the nearest boundary between cubes, or the lower if it's halfway. Ranges on the other axes narrow it to the pairs within them. The cut then runs on as far as it must to free a part, through the rest of that limb or the other side of a ring, and spares other limbs. Your seams are cut first, in the order given, even if the model fits whole. The search then splits whatever is still too large. If a seam would touch a mark, or its parts wouldn't slide together, the program says so, writes nothing and exits with 1.

**`--protect`** takes one to three ranges, and an axis that's left out has no limit. It marks each cube in the box that has a side with no cube against it, just as if you had typed a `*` there. Buried cubes stay plain, so they can still take holes.

A seam with no pair of cubes, or a box with no surface in it, is a bad option.

## Choosing a piece's side up
In the first plan, the statue's head is piece 6. It's printed upside down, with 1.28 cm3 of support on its crown. This prints it upright, so that the scars are under the jaw:

    tmp/main tmp/statue.txt --cube 4 --printer 120x120x120 --up 6=top

Its row then reads:

    6      x 72-128, y 36-92, z 300-388   top      right         56 x 56 x 88 mm     2     0      6.40 cm3

**`--up`** takes a number from the table, with or without leading zeros, and `top`, `bottom`, `left`, `right`, `front` or `back`. The piece gets that side up however much support it needs, even if it stands on its pegs, and its STL file and layers are turned to match. The cuts, the pegs and the other pieces stay as they are. So if you keep the model and the other options the same, it still joins the pieces that you've printed.

If the piece wouldn't fit the printer with that side up, the program names the sides that would, writes nothing and exits with 1. A piece that's named twice, or a number that the plan doesn't have, is a bad option.

## The model
A model is a text file of layers, from the bottom up, with a blank line between them. Each layer is drawn as it's seen from above, so its last row is the front, and all layers are the same size. `#` is a cube, `*` is a cube that no seam may touch, and `.` is a gap. A line that begins with `;` is a comment.

    ; A step, with its front edge marked.
    ###
    ***

    ###
    ...

## The search
It cuts the model in two until every part fits. A cut is flat and square to an axis, and can take off one limb without cutting the rest of its plane. It prefers pegs on every joint, then fewer pieces, and then short seams in creases and little support.

It isn't exhaustive. There may be a plan with fewer pieces, or one that it misses, such as cutting a marked ring at two different heights. It also gives up on a part after 40 small cuts that don't divide it, and says so.

If it finds no plan at first, it searches again, with the cuts that go through a ring that winds up and down, such as a crown. For a single ring it finds one if there is any. In a mesh of rings, it tries one way through each place where a plane crosses it, and then **up to 2,000 more ways on each plane**. If that isn't all of them, and the part has no other cut, it says that it gave up, and exits with 1. These limits are counts and not times, so every computer gives the same answer.

Where a seam's plane crosses a whole mesh of rings, it doesn't try every way to run on, so it may cut more than it had to, or miss a way that works. On four cores, the statue at 400 cubes tall or a knot that's as wide takes about 10 seconds, a block of 160 cubes each way that's full of pinholes takes about 30, and a solid block of 64 million cubes takes under a minute and 600 MB.

## What's proved, and what isn't
The proofs are about the plan that the program works out, and its STL files. Two steps around them are only tested: reading your model and options, and writing the plan out as text, layers and a picture. So it isn't proved that a `--seam`, `--protect` or `--up` is taken as you typed it, or that the table and the gluing steps describe the plan rightly.

**Checked on every run.** The search itself isn't proved. Its plan goes through a check before anything is written, and the program stops if that fails. The check is proved to pass only plans in which, counting in whole cubes (src/rules.stet):

- Every cube of the model is in exactly one piece, and the pieces have no other cubes.
- Each piece is connected, and fits the printer with its pegs, the way that it's turned.
- A marked cube is in the same piece as every cube that it shares a face with.
- The cubes on the two sides of each seam that you asked for are in different pieces, except where a peg crosses it.
- Each hole is the size that you asked for, rounded up. On every side but its mouth, it has a wall that's at least your minimum, all in one piece. The peg's piece covers the mouth and the wall around it. Neither the hole nor its wall takes in a marked cube.
- The two parts of each joint touch on its plane. The joint is flat apart from its pegs, and slides straight shut. Each step glues two parts that are ready into one body, and the last leaves one part.

**Proved of each STL file** (src/print_rules.stet), whatever the checked plan is:

- It has two triangles, facing outward, for each open side of the piece's cubes, and no others.
- Its corners are exactly those of the cubes, except that the clearance comes off the sides and the tip of each peg. That only moves surfaces that are hidden in the peg's own joint, so it can't thin a wall or dent the sculpture.
- It's turned the way that was planned, and never mirrored. It rests on the bed, and is inside the printer.

Those proofs count in micrometers. The file then rounds each length to about seven digits, as STL requires, and the size of that error isn't proved.

**Proved of `--up`** (src/turns.stet). It takes the plan that the search found, and gives each named piece its side up. No cube changes its piece, no joint or peg changes, and no other piece is turned. Bad input aside, it's refused only if the plan has no such piece, or the piece wouldn't fit that way in whole cubes.

**Also proved.** Rounding to whole cubes never makes the printer larger or a wall thinner. A range takes in just the cubes that it overlaps, and a seam's plane rounds to the nearest boundary. Protecting a box marks all of the surface in it, and changes no other cube. A number of cubes of support becomes its exact volume, rounded up to 0.01 cm3, though counting those cubes is only tested. A clearance that would leave nothing of a peg is refused. The only way that the program writes a file is one that fails if its name is taken.

No proof says that the program finishes, or how soon. If it stops on an error of its own, the folder has no `plan.txt`.

**Also only tested.**

- That seams are cut in order, run on as little as they can and have room left for their pegs, and that just their steps say "(your seam)". How far they run on, and whether they're refused, is compared with a slow model.
- That the search finds a plan, that a refusal gives the right reason, and that the check accepts a good plan. So a refusal doesn't prove that there's no plan, and a `--seam` may still make one.
- That a part is only said to have no flat cut if it has none. The cuts that are found in small nets and sponges are compared with a slow model, which tries every way to halve them.
- That no face has fewer pegs, up to two, than either of its sides has room for. The tests take each face's pegs off a finished plan, and ask the check whether more would pass.
- That moving one face's pegs to its other side, at the same places, never saves support. The tests move each face's pegs in a finished plan, and count the support again if the check would pass it.
- That each piece is turned for the least support unless you chose its side, and that the pieces and seams are few.
- That the search finds the same plan with `--up` as without it, and that a named piece is turned on the bed as the program would turn it, and has the right support figure.
- That the plan names every piece that has a sealed hollow, and no other.
- That an STL file has no cracks, has the right normals and is saved under its piece's number. Where two cubes meet only along an edge, four triangles share it, and a slicer may warn of that.
- That a piece's row in the table names the way that its files are turned.

A separate script, test/verify.py, takes the model and the options, and judges an output folder by them. It puts the pieces back together as `plan.txt` says to, checks the rules again, and compares each STL file with its piece. The scripts in test/ run it on a statue and on 100 random models, with and without seams and boxes. Each random model that gets a plan is run again with `--up`, and the two folders are compared. Another checks that rough, marked models are split sensibly or refused in seconds, and a third that knots and porous blocks take at most about four times as long as solid blocks of their size. slow/large_shapes.py does that at full size, and is run by hand. The support is an estimate, and no piece has been tried on a real printer.
