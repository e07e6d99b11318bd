#!/usr/bin/env python3
"""Runs $PROGRAM on random models with uneven options, and checks each folder with verify.py.

It takes the number of models, for a longer run by hand. Each one's number is its seed.
"""
import itertools
import random
import re
import shutil
import sys
from pathlib import Path

sys.dont_write_bytecode = True
import verify
from harness import MODEL, layers, run_program, save_model


def random_model(rng):
    """A block that has had some bites taken out, and may have a few marks."""
    size = [rng.randint(4, 9), rng.randint(4, 9), rng.randint(10, 22)]
    rng.shuffle(size)
    cubes = set(itertools.product(*map(range, size)))
    for _ in range(rng.randint(0, 8)):
        starts = [rng.randrange(-1, side) for side in size]
        cubes -= set(itertools.product(*(range(start, start + rng.randint(1, 5)) for start in starts)))

    body = sorted(verify.body_of(rng.choice(sorted(cubes)), cubes.__contains__))
    symbols = dict.fromkeys(body, "#") | dict.fromkeys(rng.choices(body, k=rng.choice([0, 0, 1, 4])), "*")
    return layers(size, lambda cube: symbols.get(cube, "."))


def random_options(rng):
    """The lengths are drawn in micrometers, so few of them are a whole number of cubes."""
    cube = rng.choice([300, 1000, 2500, 7001])
    millimeters = lambda length: f"{length / 1000:.3f}"
    up_to = lambda cubes: rng.randint(cube // 2, int(cubes * cube))
    width, length = up_to(2.3), up_to(2.3)
    lengths = {"cube": cube, "peg-width": width, "peg-length": length, "wall": up_to(1.2)}
    lengths["clearance"] = rng.choice([0, 10, min(width, length) * 2 // 5])
    printer = "x".join(millimeters(rng.randint(4 * cube, 11 * cube)) for _ in range(3))
    return ["--printer", printer, *(f"--{name}={millimeters(each)}" for name, each in lengths.items())]


def random_steering(rng, options):
    """Seams and boxes that each have something in them, at places that are seldom on a boundary."""
    model, size = verify.read_cubes(options.model), verify.micrometers(options.cube)
    cubes = sorted(model)
    millimeters = lambda length: f"{max(length, 0) / 1000:.3f}"

    def ranges(cube, axes):
        reach = lambda: rng.choice([0, rng.randrange(2 * size)])
        ends = lambda at: f"{millimeters(at * size - reach())}-{millimeters((at + 1) * size + reach())}"
        return [f"{'xyz'[axis]}={ends(cube[axis])}" for axis in axes]

    arguments = []
    for _ in range(rng.randint(1, 3)):
        axis, *others = rng.sample(range(3), 3)
        high = rng.choice([cube for cube in cubes if verify.placed(cube, axis, cube[axis] - 1) in model])
        plane = millimeters(high[axis] * size + rng.choice([0, size // 2, rng.randrange(-size // 3, size // 3)]))
        arguments += ["--seam", ",".join([f"{'xyz'[axis]}={plane}", *ranges(high, others[: rng.randint(0, 2)])])]
    if rng.random() < 0.5:
        open_cube = rng.choice([cube for cube in cubes if not all(map(model.get, verify.neighbors(cube)))])
        arguments += ["--protect", ",".join(ranges(open_cube, rng.sample(range(3), 3)))]
    return arguments


def check_seam_refusal(message, arguments):
    """The seam has to be one that was typed, and a mark that's named has to be next to its plane."""
    reasons = r"its parts wouldn't slide together|it would touch the mark at (.*) mm"
    typed, place = re.fullmatch(rf"sculpt-split: can't cut the seam (\S+): (?:{reasons})\n", message).groups()
    assert typed in arguments, message
    if place:
        options = verify.read_options(arguments)
        model, seam = verify.read_model(options), verify.read_places(typed)
        mark = tuple(int(low / options.cube) for low in verify.numbers_in(place)[::2])
        plane = {axis: ends for axis, ends in seam.items() if len(ends) == 1}
        assert model[mark] == "*" and any(mark in pair for pair in verify.seam_pairs(model, plane, options)), message


def run_aloud(seed, arguments):
    print(seed, *arguments, flush=True)
    return run_program(arguments)


def solid_of(folder, name, row, options):
    """The corners of a piece's STL file, turned back as its row says."""
    corners = verify.read_stl(Path(folder, f"{name}.stl"), options.printer)
    return verify.turned_back(corners, verify.SIDES[row[2]], verify.SIDES[row[3]], [0, 0, 0])


def check_turns(seed, rng, arguments, plan):
    """Runs it again with sides up for some pieces, and compares that with the run that had none."""
    shutil.rmtree("turned", ignore_errors=True)
    arguments, rows = ["turned" if each == "pieces" else each for each in arguments], verify.read_rows(plan)
    options, sides = verify.read_options(arguments), {}
    for number in rng.sample(range(1, len(rows) + 1), rng.randint(1, len(rows))):
        ends = verify.numbers_in(rows[number - 1][1])
        size = [high - low for low, high in zip(ends[::2], ends[1::2])]
        sides[number] = [side for side, up in verify.SIDES.items() if verify.fits(size, up, options.printer)]

    misfits = [f"{number}={side}" for number in sides for side in verify.SIDES if side not in sides[number]]
    if misfits:
        typed = rng.choice(misfits)
        run = run_aloud(seed, [*arguments, "--up", typed])
        assert run.returncode == 1 and f"--up {typed}: the piece wouldn't fit" in run.stderr, run.stderr
        assert not run.stdout and not Path("turned").exists(), "a refused side has some output"

    named = {number: rng.choice(each) for number, each in sides.items()}
    arguments += [f"--up={number:0{rng.randint(1, 3)}}={side}" for number, side in named.items()]
    run = run_aloud(seed, arguments)
    assert run.returncode == 0, run.stderr
    verify.verify(verify.read_options(arguments))

    without_table = lambda text: text.split("\n\n")[:1] + text.split("\n\n")[2:]
    is_same = lambda name: Path("pieces", name).read_bytes() == Path("turned", name).read_bytes()
    assert without_table(run.stdout) == without_table(plan) and is_same("preview.svg"), "the plan changed"
    for number, (before, after) in enumerate(zip(rows, verify.read_rows(run.stdout)), 1):
        name = verify.piece_name(number, rows)
        if named.get(number) in (None, before[2]):
            assert before == after and is_same(f"{name}.stl") and is_same(f"{name}.txt"), f"{name} changed"
        else:
            assert before[:2] + before[5:7] == after[:2] + after[5:7], f"{name} changed its place or pegs"
            assert solid_of("pieces", name, before, options) == solid_of("turned", name, after, options), name


def has_pegged_plan(seed, is_steered):
    rng = random.Random(seed)
    model = random_model(rng)
    save_model(model)
    shutil.rmtree("pieces", ignore_errors=True)
    arguments = [MODEL, "--out", "pieces", *random_options(rng)]
    if is_steered:
        arguments += random_steering(rng, verify.read_options(arguments))
    run = run_aloud(seed, arguments)

    is_seam_refused = "can't cut the seam" in run.stderr
    if is_seam_refused:
        check_seam_refusal(run.stderr, arguments)

    # Otherwise, only marks can leave a model without a plan.
    if run.returncode == 1 and (is_seam_refused or "*" in model or "--protect" in arguments):
        assert not Path("pieces").exists(), "a refused model has a folder"
        return False

    assert run.returncode == 0, run.stderr
    verify.verify(verify.read_options(arguments))
    check_turns(seed, rng, arguments, run.stdout)
    return ", 0 pegs" not in run.stdout


count = int(sys.argv[1]) if sys.argv[1:] else 100
pegged = sum(has_pegged_plan(seed, is_steered=False) for seed in range(count))
print(f"{pegged} of {count} models got a plan with pegs")
assert pegged >= count // 2

pegged = sum(has_pegged_plan(seed, is_steered=True) for seed in range(count))
print(f"{pegged} of {count} models with seams got a plan with pegs")
assert pegged >= count // 4
