#!/usr/bin/env python3
"""Runs $PROGRAM on rough balls with scattered marks, which have thousands of useless cuts.

Each has to be split into a sensible number of pieces, or refused, in seconds. It takes the number
of balls, for a longer run by hand. Each one's number is its seed.
"""
import itertools
import math
import random
import sys

sys.dont_write_bytecode = True
import verify
from harness import MODEL, layers, piece_count, run_program, save_model

SIDE = 70


def rough_ball(rng, roughness, marked):
    """`roughness` is in cubes, and `marked` is the share of the rough skin that has a mark."""
    depth = lambda cube: SIDE / 2 - math.dist(cube, [(SIDE - 1) / 2] * 3)
    cubes = {cube for cube in itertools.product(range(SIDE), repeat=3) if depth(cube) > roughness * rng.random()}
    body = sorted(verify.body_of((SIDE // 2,) * 3, cubes.__contains__))
    symbols = {cube: "*" if depth(cube) < roughness and rng.random() < marked else "#" for cube in body}
    return layers([SIDE] * 3, lambda cube: symbols.get(cube, "."))


def split(model):
    """Each run should take a few seconds at most."""
    save_model(model)
    return run_program([MODEL, "--cube", "4", "--printer", "110x110x110", "--tries", "0"], timeout=60)


run = split(rough_ball(random.Random(0), 6, 0.02))
assert run.returncode == 1 and "gave up on a part" in run.stderr, run

count, planned = int(sys.argv[1]) if sys.argv[1:] else 10, 0
for seed in range(count):
    rng = random.Random(seed)
    roughness, marked = rng.randint(2, 6), rng.choice([0, 0.004, 0.008, 0.016, 0.032])
    print(seed, roughness, marked, flush=True)
    run = split(rough_ball(rng, roughness, marked))
    if marked and run.returncode == 1:
        assert "gave up on a part" in run.stderr, run.stderr
        continue

    # Without marks, a solid block of this size takes 27.
    assert piece_count(run) <= 4 * 27, run.stdout
    planned += 1

print(f"{planned} of {count} balls got a plan")
assert planned >= count // 3
