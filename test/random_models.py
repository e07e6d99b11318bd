#!/usr/bin/env python3
"""Runs $PROGRAM on random models with uneven options, and checks each folder with verify.py.

It takes the number of models, for a longer run by hand. Each one's number is its seed.
"""
import itertools
import os
import random
import shutil
import subprocess
import sys
from pathlib import Path

sys.dont_write_bytecode = True
import verify


def random_model(rng):
    """A block that has had some bites taken out, and may have a few marks."""
    size = [rng.randint(4, 9), rng.randint(4, 9), rng.randint(10, 22)]
    rng.shuffle(size)
    cubes = set(itertools.product(*map(range, size)))
    for _ in range(rng.randint(0, 8)):
        starts = [rng.randrange(-1, side) for side in size]
        cubes -= set(itertools.product(*(range(start, start + rng.randint(1, 5)) for start in starts)))

    body = sorted(verify.body_of(rng.choice(sorted(cubes)), cubes.__contains__))
    symbols = dict.fromkeys(body, "#") | dict.fromkeys(rng.choices(body, k=rng.choice([0, 0, 1, 4])), "*")
    row = lambda y, z: "".join(symbols.get((x, y, z), ".") for x in range(size[0])) + "\n"
    return "\n".join("".join(row(y, z) for y in range(size[1])) for z in range(size[2]))


def random_options(rng):
    """The lengths are drawn in micrometers, so few of them are a whole number of cubes."""
    cube = rng.choice([300, 1000, 2500, 7001])
    millimeters = lambda length: f"{length / 1000:.3f}"
    up_to = lambda cubes: rng.randint(cube // 2, int(cubes * cube))
    width, length = up_to(2.3), up_to(2.3)
    lengths = {"cube": cube, "peg-width": width, "peg-length": length, "wall": up_to(1.2)}
    lengths["clearance"] = rng.choice([0, 10, min(width, length) * 2 // 5])
    printer = "x".join(millimeters(rng.randint(4 * cube, 11 * cube)) for _ in range(3))
    return ["--printer", printer, *(f"--{name}={millimeters(each)}" for name, each in lengths.items())]


def has_pegged_plan(seed):
    rng = random.Random(seed)
    model = random_model(rng)
    Path("model.txt").write_text(model)
    shutil.rmtree("pieces", ignore_errors=True)
    arguments = ["model.txt", "--out", "pieces", *random_options(rng)]
    print(seed, *arguments, flush=True)
    run = subprocess.run([os.environ["PROGRAM"], *arguments], capture_output=True, text=True)

    # Only marks can leave a model without a plan.
    if run.returncode == 1 and "*" in model:
        assert not Path("pieces").exists(), "a refused model has a folder"
        return False

    assert run.returncode == 0, run.stderr
    verify.verify(verify.read_options(arguments))
    return ", 0 pegs" not in run.stdout


count = int(sys.argv[1]) if sys.argv[1:] else 100
pegged = sum(map(has_pegged_plan, range(count)))
print(f"{pegged} of {count} models got a plan with pegs")
assert pegged >= count // 2
