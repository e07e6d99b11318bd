"""Checks an output folder against its model. It takes the arguments that the program was given.

It shares no code with the program, and puts the pieces back together as the plan says to. Every
limit comes from the arguments, and none from the plan that's being judged.
"""
import argparse
import itertools
import math
import re
import struct
from fractions import Fraction
from pathlib import Path

SIDES = dict(
    right=(1, 0, 0), left=(-1, 0, 0), back=(0, 1, 0), front=(0, -1, 0), top=(0, 0, 1), bottom=(0, 0, -1)
)
PIECE = r"^(\d+) +x ([\d.]+)-\S+ y ([\d.]+)-\S+ z ([\d.]+)-\S+ +(\w+) +(\w+) "
STEP = r"Glue pieces? ([\d-]+) to pieces? ([\d-]+) from the \w+, at (\w) = ([\d.]+) mm: (\d+|no)"


def read_options(arguments=None):
    """The defaults are those that README.md gives."""
    parser = argparse.ArgumentParser()
    parser.add_argument("model", type=Path)
    parser.add_argument("--out", type=Path, required=True)
    parser.add_argument("--printer", type=lambda text: [Fraction(side) for side in text.split("x")], required=True)
    parser.add_argument("--tries")
    for name, default in {"cube": "1", "peg-width": "4", "peg-length": "6", "wall": "2", "clearance": "0.15"}.items():
        parser.add_argument(f"--{name}", type=Fraction, default=default)
    return parser.parse_args(arguments)


def cubes_to_cover(length, options):
    return math.ceil(length / options.cube)


def numbers_in(text):
    return [Fraction(number) for number in re.findall(r"[\d.]+", text.replace(",", ""))]


def read_cubes(path):
    text = re.sub(r"(?m)^;.*\n", "", Path(path).read_text())
    return {
        (x, y, z): symbol
        for z, layer in enumerate(text.strip().split("\n\n"))
        for y, row in enumerate(reversed(layer.split("\n")))
        for x, symbol in enumerate(row)
        if symbol != "."
    }


def neighbors(cube):
    return [(cube[0] + x, cube[1] + y, cube[2] + z) for x, y, z in SIDES.values()]


def placed(cube, axis, position):
    return cube[:axis] + (position,) + cube[axis + 1 :]


def body_of(start, belongs):
    body, waiting = {start}, [start]
    while waiting:
        found = [cube for cube in neighbors(waiting.pop()) if cube not in body and belongs(cube)]
        body.update(found)
        waiting += found
    return body


def turned_back(cubes, up, right, low):
    back = [up[(i + 1) % 3] * right[(i + 2) % 3] - up[(i + 2) % 3] * right[(i + 1) % 3] for i in range(3)]
    turned = [[x * right[i] + y * back[i] + z * up[i] for i in range(3)] for x, y, z in cubes]
    shift = [low[i] - min(cube[i] for cube in turned) for i in range(3)]
    return [(x + shift[0], y + shift[1], z + shift[2]) for x, y, z in turned]


def check_summary(plan, model, options):
    cubes, printer, holes = (numbers_in(line) for line in plan.split("\n")[:3])
    sizes = [options.peg_width, options.peg_length, options.wall]
    assert cubes == [len(model), options.cube], "the plan misstates the model"
    assert printer == options.printer, "the plan misstates the printer"
    assert holes == [cubes_to_cover(size, options) * options.cube for size in sizes], "the plan misstates the holes"


def check_stl_fits(path, printer):
    for facet in struct.iter_unpack("<12fH", path.read_bytes()[84:]):
        assert all(0 <= facet[i] <= printer[i % 3] + 1e-4 for i in range(3, 12)), f"{path} doesn't fit"


def check_peg(model, owners, peg, hosts, axis, is_past, options):
    sizes = [cubes_to_cover(options.peg_length if i == axis else options.peg_width, options) for i in range(3)]
    corner, wall = min(peg), cubes_to_cover(options.wall, options)
    block = itertools.product(*(range(start, start + size) for start, size in zip(corner, sizes)))
    assert peg == set(block), f"the hole at {corner} is the wrong size"
    near = itertools.product(*(range(start - wall, start + size + wall) for start, size in zip(corner, sizes)))
    socket = {other for other in near if is_past(other)}
    around = {owners.get(other) for other in socket - peg}
    assert around == hosts and len(hosts) == 1, f"the wall at {corner} is too thin"
    assert all(model[other] == "#" for other in socket), f"the hole at {corner} is too near a mark"
    base = {other for cube in socket for other in neighbors(cube) if not is_past(other)}
    assert {owners.get(other) for other in base} == {owners[corner]}, f"the mouth at {corner} isn't covered"


def check_joint(model, owners, low, high, axis, plane, options):
    """Returns the number of pegs, which it finds as the cubes that meet off the plane."""
    low_ends, pegs = {}, []
    column = lambda cube: cube[:axis] + cube[axis + 1 :]
    for cube, piece in owners.items():
        if piece in low:
            low_ends[column(cube)] = max(cube[axis], low_ends.get(column(cube), -1))

    face = (cube for cube, piece in owners.items() if piece in low and cube[axis] == plane - 1)
    assert any(owners.get(placed(cube, axis, plane)) in high for cube in face), f"{low} doesn't touch {high}"

    for cube, piece in owners.items():
        if piece not in low and piece not in high:
            continue
        assert piece in low or cube[axis] > low_ends.get(column(cube), -1), f"{cube} is in the way"
        is_past = lambda other: (other[axis] >= plane) == (piece in low)
        if not is_past(cube) or any(cube in peg for peg in pegs):
            continue
        hosts = {owners.get(other) for other in neighbors(cube)} & set(high if piece in low else low)
        if hosts:
            peg = body_of(cube, lambda other: owners.get(other) == piece and is_past(other))
            pegs.append(peg)
            check_peg(model, owners, peg, hosts, axis, is_past, options)
    return len(pegs)


def verify(options):
    model, plan = read_cubes(options.model), (options.out / "plan.txt").read_text()
    in_cubes = lambda length: int(Fraction(length) / options.cube)
    check_summary(plan, model, options)

    owners, pieces = {}, re.findall(PIECE, plan, re.M)
    for number, x, y, z, up, right in pieces:
        name = "piece-" + number.zfill(len(str(len(pieces))))
        check_stl_fits(options.out / f"{name}.stl", options.printer)
        cubes = read_cubes(options.out / f"{name}.txt")
        assert body_of(next(iter(cubes)), cubes.get) == cubes.keys(), f"{name} isn't connected"
        for cube in turned_back(cubes, SIDES[up], SIDES[right], [in_cubes(at) for at in (x, y, z)]):
            assert cube not in owners, f"{cube} is in two pieces"
            owners[cube] = int(number)

    assert owners.keys() == model.keys(), "the pieces aren't the model"
    for cube in (cube for cube, symbol in model.items() if symbol == "*"):
        assert all(owners.get(other) in (None, owners[cube]) for other in neighbors(cube)), f"{cube} is cut"

    parts = {range(number, number + 1) for number in range(1, len(pieces) + 1)}
    for *names, axis, plane, pegs in re.findall(STEP, plan):
        high, low = (range(int(name.split("-")[0]), int(name.split("-")[-1]) + 1) for name in names)
        assert {high, low} <= parts and low.stop == high.start, f"{names} aren't ready to glue"
        parts = parts - {high, low} | {range(low.start, high.stop)}
        found = check_joint(model, owners, low, high, "xyz".index(axis), in_cubes(plane), options)
        assert found == (0 if pegs == "no" else int(pegs)), f"{names} have {found} pegs"
    assert len(parts) == 1, "the gluing isn't finished"


if __name__ == "__main__":
    verify(read_options())
