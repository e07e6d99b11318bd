# Reviews

## 2027-01-09, at 1e42d55
I found four bugs. None of them loses a file, or gives pieces that break a rule.

### 1. A model that one flat cut would split is refused, as having no flat cut
This is a crown: a ring that goes down and up three times, and is marked everywhere but at two of its uprights.

    printf '*.#*\n*..*\n*...\n.#**\n\n**#.\n...*\n*..*\n*#.*\n' > crown.txt
    tmp/main crown.txt --cube 10 --printer 30x40x20

**Right:** two pieces of 30 x 40 x 20 mm, cut at z = 10 through both plain uprights. Adding `--seam z=10,x=10-30` gives that plan, and test/verify.py passes it. The search may miss a plan, but NOTES.md says "It only says that there's no flat cut if the part has none". The two places are at the same height, so this isn't the ring that NOTES.md refuses.

**Seen:** exit 1, also with `--tries 1000`, and "found no flat cut that spares the marks and can be glued, in a part of 40 x 40 x 20 mm". So the artist is told to give up a mark that she could keep. A smooth, wavy crown of 4,232 cubes is refused in the same way.

### 2. A knot takes minutes
Save this as knot.py. It draws a round bar that's tied in a knot, 400 mm across in these runs.

    import sys
    from math import cos, sin, pi
    p, q, n, r = map(int, sys.argv[1:])
    R = range(-r, r + 1)
    ball = [(x, y, z) for x in R for y in R for z in R if x*x + y*y + z*z <= r*r]
    path = {tuple(round(n / 6 * v) for v in ((2 + cos(q*a)) * cos(p*a), (2 + cos(q*a)) * sin(p*a), sin(q*a)))
            for a in (i * pi / 4000 for i in range(8000))}
    S = {(x + a, y + b, z + c) for x, y, z in path for a, b, c in ball}
    X, Y, Z = (range(min(v), max(v) + 1) for v in zip(*S))
    print("\n\n".join("\n".join("".join(".#"[(x, y, z) in S] for x in X) for y in reversed(Y)) for z in Z))

| knot.py's arguments | Options, with `--printer 110x110x110` | Time | Pieces |
|-|-|-|-|
| `3 7 200 5`, which is 174,706 cubes | `--cube 2` | 182 s, on one of four cores | 36 |
| the same | `--cube 2 --tries 0` | 14 s | 43 |
| `2 3 400 12`, a plain trefoil | none | 154 s | 32 |
| `3 7 400 10` | `--tries 0` | 163 s | 38 |

**Right:** seconds. README.md gives about 10 for the statue at 400 cubes tall, which took 3 s here. A spring, a cage and a tree, each 200 cubes long, took 1 to 3 s with `--cube 2`.

**Seen:** the times above, with nothing printed meanwhile. Each run did end with a plan.

### 3. Pinholes in a finely drawn model take minutes
This is a block of 160 cubes each way, with one cube in 500 missing, as in a scan of something porous.

    python3 -c 'import random; R = random.Random(1); N = range(160); print("\n\n".join("\n".join("".join("#."[R.random() < .002] for x in N) for y in N) for z in N))' > porous.txt
    tmp/main porous.txt --cube 0.5 --printer 30x30x30

**Right:** seconds. The block without pinholes takes 8 s, and so does this file with `--cube 1 --printer 60x60x60`.

**Seen:** 238 s, for 45 pieces. With `--tries 0` it takes 13 s.

### 4. A round support figure is 0.01 cm3 too high
This one is small.

    python3 -c 'print(("##............##\n" * 10 + "\n") * 10 + "################\n" * 10)' > arch.txt
    tmp/main arch.txt --printer 99x99x99 --up 1=top

**Right:** 1.00 cm3. By NOTES.md's rule, the support is 10 x 10 x 10 cubes of 1 mm, so there's nothing to round up.

**Seen:** 1.01 cm3. An arch that needs 10 cubes shows 0.02 cm3 for 0.01. test/verify.py allows the extra 0.01.

### For the owner to decide
These are gaps that README.md or NOTES.md names. I tried each, and it behaves as they say.

- **A marked ring whose free places are at different heights** can't be split, even with a `--seam` at each place. The artist has to give up a mark.
- **A rough surface with scattered marks** may be refused because the search gave up. Two of the first three balls in test/rough_models.py are. The message doesn't say which marks to lift.
- **A seam under an overhang is refused,** and the message doesn't say where the overhang is. In a tangle of 80 rods, all that it says is "its parts wouldn't slide together".
- **A side that doesn't fit** is refused, and the sides that would are named. That's NOTES.md's open question.

### What else I tried, and found sound
- About 25,000 random small models: sponges, wires, heaps of bars and blocks with bubbles, with marks, seams and uneven printers. test/verify.py passed all 20,422 plans. There was no panic, and no refusal without a mark or a seam.
- Large shapes: an urchin, a tree, a spring, a spiral, a cage, a shell, lattices, foam, fur and a brush of 1,218 pieces, some with seams. Each took under 7 s. README.md's examples print what it shows.
- Odd and huge numbers in `--seam` and `--up`, and the largest lengths.
- A model from a pipe, through a link, with CRLF, cut short, given twice, and a piece's own layers. A file that's cut off just at the end of a layer can't be told from a shorter model.
- An output folder that's a link, a file, `.` or deeply nested. A write that fails leaves no `plan.txt`, and of four runs into one folder at once, just one writes.

## 2027-01-09, a second review, at 21e695f
I looked where the first review didn't, and found two more bugs. Neither loses a file, or gives pieces that break a rule.

### 1. Pegs go on the side that needs far more support
This is a mast on a plinth, with a seam at the printer's full height.

    python3 -c 'sq = lambda w: "".join(("#" * w * (abs(y - 19.5) < w / 2)).center(40, ".") + "\n" for y in range(40)); print(*map(sq, [40] * 2 + [10] * 44 + [2] * 36), sep="\n")' > mast.txt
    tmp/main mast.txt --cube 5 --printer 250x210x210 --seam z=210

**Right:** both pegs on piece 2, with piece 1 upright, and 22.50 cm3 of support in all. Both sides have room for two pegs, and README.md says that they then "go on the side with less support". The program gives just that plan for the smaller `--printer 210x210x210`.

**Seen:** the pegs go on piece 1, which makes it 220 mm tall. So it's printed on its side, with 736.13 cm3 of support. `--tries 1000` doesn't help, and `--up 1=top` is refused as not fitting. test/verify.py passes the plan.

It happens on README.md's statue too, and without a seam. For these, I moved one face's pegs to its other side, at the same places, and counted the support as verify.py does:

| Options, for `test/statue.py 100` | Face | The two pieces' support | With the pegs moved |
|-|-|-|-|
| `--cube 8 --printer 200x200x180 --seam z=256` | pieces 9 and 10 | 191 cm3 | 4 cm3 |
| `--cube 6 --printer 250x210x210` | pieces 2 and 3 | 160 cm3 | 91 cm3 |

Of 798 plans for five plain shapes on common printers, 51 had a face where that would save over 10 cm3, and 13 had one where it would save over 50.

### 2. A seam that grazes a textured surface takes minutes
This is a plinth with 10,000 studs, and a seam on top of it, where README.md suggests hiding one.

    python3 -c 'print((("#" * 300 + "\n") * 300 + "\n") * 6 + (("#.." * 100 + "\n" + ("." * 300 + "\n") * 2) * 100 + "\n") * 6)' > studs.txt
    tmp/main studs.txt --printer 400x400x400 --seam z=6

**Right:** seconds. The model is only 600,000 cubes, and each stud comes straight off. Nobody would print that plan, but it's how the artist learns that her seam needs a range.

**Seen:** 221 s on one core, with nothing printed meanwhile, for 10,001 pieces. With 2,500 studs it takes 13 s.

### For the owner to decide
- **The picture leaves out the pieces that others hide,** even when they're pulled apart. For a 400 mm block at `--cube 4 --printer 110x110x110`, 11 of the 64 pieces are in neither panel, and nothing says so. The table still gives their places.
- **A comment doesn't end a layer.** A file that has `; layer 2` between its layers, and no blank line, is read as one flat sheet, and gets a plan if that sheet is connected. README.md does ask for a blank line.

### What else I tried, and found sound
- Rule 9, by a count of my own on 855 plans for the statue and other shapes, with seams and several sizes of peg. None of the 7,971 faces that had fewer than two pegs had room for more.
- Seams on those shapes, with common printers. None lost its pegs to the search's later cuts.
- 1,500 solid blocks. None took more pieces than a regular grid, and a joint only went without pegs on a printer under 20 mm.
- About 1,400 runs on smooth shapes, such as shells, a vase, a torus and reliefs, with random boxes or seams. There was no panic, and the search never gave up. I didn't check the refusals by hand, but none of the 77 that I tried again got a plan on a smaller printer.
- Woven and wavy nets with narrowed seams, a figure that's 1,000 cubes tall, and a ball of 400 with large pegs or `--cube 0.25`. Each took under 45 s. README.md's block of 64 million cubes took 32 s and 570 MB, with its files.
- The files are the same on one, two and four cores. A run that's killed while it writes leaves no `plan.txt`.
- Options before the model, `-o`, `--`, decimal commas and a full standard output. A model in UTF-16 or Latin-1, an STL file and a folder are each refused with a clear message.
