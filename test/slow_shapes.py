#!/usr/bin/env python3
"""Times $PROGRAM on shapes that are hard to search, against solid blocks of the same size.

It counts the processor's time, and only compares it, so a slow or busy machine makes no difference.
It takes the number of shapes to draw, for a longer run by hand. Each one's number is its seed.
"""
import math
import random
import resource
import sys

sys.dont_write_bytecode = True
from harness import MODEL, layers, piece_count, run_program, save_model


def knot(turns, twists, across, radius):
    """A round bar that's wound around a ring. Few of its cuts would slide together."""
    near = range(-radius, radius + 1)
    ball = [(x, y, z) for x in near for y in near for z in near if x * x + y * y + z * z <= radius**2]
    path = set()
    for angle in (step * math.pi / 4000 for step in range(8000)):
        reach = 2 + math.cos(twists * angle)
        place = (reach * math.cos(turns * angle), -reach * math.sin(turns * angle), math.sin(twists * angle))
        path.add(tuple(round(across / 6 * each) for each in place))
    low, high = ([end(each) for each in zip(*path)] for end in (min, max))
    starts = [[at - start + radius for at, start in zip(place, low)] for place in path]
    cubes = {(x + a, y + b, z + c) for x, y, z in starts for a, b, c in ball}
    return layers([b - a + 2 * radius + 1 for a, b in zip(low, high)], lambda cube: ".#"[cube in cubes])


def porous_block(rng, side, share):
    """It has pinholes, so few places have room for a large peg."""
    return layers([side] * 3, lambda _: ".#"[rng.random() >= share])


def split(model, options, most_seconds=600):
    """Returns the number of pieces, and the time that it took."""
    save_model(model)
    spent = lambda: resource.getrusage(resource.RUSAGE_CHILDREN).ru_utime
    before = spent()
    run = run_program([MODEL, *options.split()], processor_seconds=most_seconds)
    assert run.returncode >= 0, f"it was stopped after {spent() - before:.0f} s"
    return piece_count(run), spent() - before


def check(name, model, options, most_pieces=math.inf):
    """The model may take four times as long as the block that it could be carved from."""
    _, block_seconds = split(model.replace(".", "#"), options)
    print(f"{name} {options}: the block took {block_seconds:.1f} s", flush=True)
    pieces, seconds = split(model, options, math.ceil(4 * block_seconds) + 2)
    print(f"  {pieces} pieces in {seconds:.1f} s", flush=True)
    assert pieces <= most_pieces


if __name__ == "__main__":
    for seed in range(int(sys.argv[1]) if sys.argv[1:] else 3):
        rng = random.Random(seed)
        shape = (*rng.choice([(2, 3), (2, 5), (3, 4), (4, 5), (1, 12)]), rng.randint(160, 220), rng.randint(3, 7))
        side = rng.randint(45, 70)
        check(f"knot {shape}", knot(*shape), f"--cube 2 --printer {2 * side}x110x110 --tries 0")

        # A hole and its wall take in about eight pinholes, whatever their size.
        cube = rng.choice([0.25, 0.4, 0.5])
        model = porous_block(rng, 120, 8 / (8 / cube) ** 3)
        check("pinholes", model, f"--cube {cube} --printer {side * cube:g}x{70 * cube:g}x{70 * cube:g} --tries 2")
