"""Checks an output folder against its model. It takes the arguments that the program was given.

It shares no code with the program, and puts the pieces back together as the plan says to. Every
limit comes from the arguments, and none from the plan that's being judged.
"""
import argparse
import itertools
import math
import re
import struct
from collections import Counter, defaultdict, namedtuple
from fractions import Fraction
from pathlib import Path

SIDES = dict(
    right=(1, 0, 0), left=(-1, 0, 0), back=(0, 1, 0), front=(0, -1, 0), top=(0, 0, 1), bottom=(0, 0, -1)
)
STEP = r"Glue pieces? ([\d-]+) to pieces? ([\d-]+) from the (\w+), at (\w) = ([\d.]+) mm( \(your seam\))?: (\d+|no)"

# `cubes` are where the piece is in the model. `pegs` has each peg's cubes and the way that it points.
Piece = namedtuple("Piece", "name up right cubes pegs")


def read_places(text):
    """Returns a plane's one place, or a range's two, for each axis that's named."""
    return {"xyz".index(term[0]): numbers_in(term) for term in text.split(",")}


def read_turn(text):
    number, side = text.split("=")
    return int(number), side


def read_options(arguments=None):
    """The defaults are those that README.md gives."""
    parser = argparse.ArgumentParser()
    parser.add_argument("model", type=Path)
    parser.add_argument("--out", type=Path, required=True)
    parser.add_argument("--printer", type=lambda text: [Fraction(side) for side in text.split("x")], required=True)
    parser.add_argument("--tries")
    for name in ["seam", "protect"]:
        parser.add_argument(f"--{name}", type=read_places, action="append", default=[])
    parser.add_argument("--up", type=read_turn, action="append", default=[])
    for name, default in {"cube": "1", "peg-width": "4", "peg-length": "6", "wall": "2", "clearance": "0.15"}.items():
        parser.add_argument(f"--{name}", type=Fraction, default=default)
    return parser.parse_args(arguments)


def cubes_to_cover(length, options):
    return math.ceil(length / options.cube)


def numbers_in(text):
    return [Fraction(number) for number in re.findall(r"[\d.]+", text.replace(",", ""))]


def read_cubes(path):
    text = re.sub(r"(?m)^;.*\n", "", Path(path).read_text())
    return {
        (x, y, z): symbol
        for z, layer in enumerate(text.strip().split("\n\n"))
        for y, row in enumerate(reversed(layer.split("\n")))
        for x, symbol in enumerate(row)
        if symbol != "."
    }


def neighbors(cube):
    return [(cube[0] + x, cube[1] + y, cube[2] + z) for x, y, z in SIDES.values()]


def placed(cube, axis, position):
    return cube[:axis] + (position,) + cube[axis + 1 :]


def body_of(start, belongs):
    body, waiting = {start}, [start]
    while waiting:
        found = [cube for cube in neighbors(waiting.pop()) if cube not in body and belongs(cube)]
        body.update(found)
        waiting += found
    return body


def cubes_within(model, places, options):
    """The cubes that overlap every range. It's not enough to touch one."""
    cubes = list(model)
    for axis, ends in places.items():
        if len(ends) == 2:
            overlaps = lambda at: at * options.cube < ends[1] and ends[0] < (at + 1) * options.cube
            rows = set(filter(overlaps, {cube[axis] for cube in cubes}))
            cubes = [cube for cube in cubes if cube[axis] in rows]
    return cubes


def read_model(options):
    """Returns the model with the boxes' stars in it."""
    model = read_cubes(options.model)
    boxed = [cube for box in options.protect for cube in cubes_within(model, box, options)]
    return model | {cube: "*" for cube in boxed if any(other not in model for other in neighbors(cube))}


def seam_pairs(model, seam, options):
    axis, place = next((axis, ends[0]) for axis, ends in seam.items() if len(ends) == 1)
    plane = math.ceil(place / options.cube - Fraction(1, 2))
    lows = [cube for cube in cubes_within(model, seam, options) if cube[axis] == plane - 1]
    return {(low, placed(low, axis, plane)) for low in lows if placed(low, axis, plane) in model}


def cross(a, b):
    return [a[1] * b[2] - a[2] * b[1], a[2] * b[0] - a[0] * b[2], a[0] * b[1] - a[1] * b[0]]


def turned_back(cubes, up, right, low):
    back = cross(up, right)
    turned = [[x * right[i] + y * back[i] + z * up[i] for i in range(3)] for x, y, z in cubes]
    shift = [low[i] - min(cube[i] for cube in turned) for i in range(3)]
    return [(x + shift[0], y + shift[1], z + shift[2]) for x, y, z in turned]


def check_summary(plan, model, options):
    cubes, printer, holes = (numbers_in(line) for line in plan.split("\n")[:3])
    sizes = [options.peg_width, options.peg_length, options.wall]
    assert cubes == [len(model), options.cube], "the plan misstates the model"
    assert printer == options.printer, "the plan misstates the printer"
    assert holes == [cubes_to_cover(size, options) * options.cube for size in sizes], "the plan misstates the holes"


def micrometers(length):
    return round(length * 1000)


def read_stl(path, printer):
    """Returns the corners in micrometers, three for each triangle."""
    data, corners, edges = path.read_bytes(), [], Counter()
    assert len(data) == 84 + 50 * int.from_bytes(data[80:84], "little"), f"{path} miscounts its triangles"
    for facet in struct.iter_unpack("<12fH", data[84:]):
        a, b, c = (tuple(map(micrometers, facet[at : at + 3])) for at in (3, 6, 9))
        assert tuple(facet[:3]) == facing(a, b, c) in SIDES.values(), f"{path} has a wrong normal"
        corners += [a, b, c]
        edges.update([(a, b), (b, c), (c, a)])
    assert all(edges[b, a] == count for (a, b), count in edges.items()), f"{path} isn't watertight"
    for side, positions in zip(printer, zip(*corners)):
        assert 0 <= min(positions) and max(positions) <= micrometers(side), f"{path} doesn't fit"
    assert min(z for _, _, z in corners) == 0, f"{path} isn't on the bed"
    return corners


def facing(a, b, c):
    normal = cross([q - p for p, q in zip(a, b)], [q - p for p, q in zip(a, c)])
    return tuple((part > 0) - (part < 0) for part in normal)


def planned_boxes(cubes, pegs, options):
    """Returns a piece's solid in micrometers, as boxes that have a range on each axis."""
    size, gap = micrometers(options.cube), micrometers(options.clearance)
    boxes = [[(at * size, (at + 1) * size) for at in cube] for cube in cubes.difference(*(peg for peg, _ in pegs))]
    for peg, tip in pegs:
        low = [at * size + (0 if way > 0 else gap) for at, way in zip(min(peg), tip)]
        high = [(at + 1) * size - (0 if way < 0 else gap) for at, way in zip(max(peg), tip)]
        boxes.append(list(zip(low, high)))
    return boxes


def rays_through(box, axis, size):
    """A ray runs through each row of cubes. It's a little off their middle, to miss every edge."""
    rows = lambda low, high, offset: [
        (row + offset) * size for row in range(math.ceil(low / size - offset), math.ceil(high / size - offset))
    ]
    return itertools.product(rows(*box[axis - 2], math.sqrt(0.2)), rows(*box[axis - 1], math.sqrt(0.3)))


def check_shape(name, corners, boxes, size):
    """Each ray has to enter and leave the STL file's surface just where it does the boxes."""
    found, planned = Counter(), Counter()
    for triangle in zip(corners[0::3], corners[1::3], corners[2::3]):
        axis, sign = next((axis, sign) for axis, sign in enumerate(facing(*triangle)) if sign)
        flat = [(corner[axis - 2], corner[axis - 1]) for corner in triangle]
        edges = list(zip(flat, flat[1:] + flat[:1]))
        for u, v in rays_through([(min(each), max(each)) for each in zip(*triangle)], axis, size):
            if all(sign * ((b[0] - a[0]) * (v - a[1]) - (b[1] - a[1]) * (u - a[0])) > 0 for a, b in edges):
                found[axis, u, v, triangle[0][axis], sign] += 1

    for box, axis in itertools.product(boxes, range(3)):
        for u, v in rays_through(box, axis, size):
            for position, sign in zip(box[axis], (-1, 1)):
                if not planned.pop((axis, u, v, position, -sign), 0):
                    planned[axis, u, v, position, sign] = 1
    assert found == planned, f"{name}.stl isn't the shape that was planned"


def check_peg(model, owners, peg, hosts, axis, is_past, options):
    sizes = [cubes_to_cover(options.peg_length if i == axis else options.peg_width, options) for i in range(3)]
    corner, wall = min(peg), cubes_to_cover(options.wall, options)
    block = itertools.product(*(range(start, start + size) for start, size in zip(corner, sizes)))
    assert peg == set(block), f"the hole at {corner} is the wrong size"
    near = itertools.product(*(range(start - wall, start + size + wall) for start, size in zip(corner, sizes)))
    socket = {other for other in near if is_past(other)}
    around = {owners.get(other) for other in socket - peg}
    assert around == hosts and len(hosts) == 1, f"the wall at {corner} is too thin"
    assert all(model[other] == "#" for other in socket), f"the hole at {corner} is too near a mark"
    base = {other for cube in socket for other in neighbors(cube) if not is_past(other)}
    assert {owners.get(other) for other in base} == {owners[corner]}, f"the mouth at {corner} isn't covered"


def check_joint(model, owners, low, high, axis, plane, options):
    """Returns the pegs, which it finds as the cubes that meet off the plane."""
    low_ends, pegs = {}, []
    column = lambda cube: cube[:axis] + cube[axis + 1 :]
    for cube, piece in owners.items():
        if piece in low:
            low_ends[column(cube)] = max(cube[axis], low_ends.get(column(cube), -1))

    face = (cube for cube, piece in owners.items() if piece in low and cube[axis] == plane - 1)
    assert any(owners.get(placed(cube, axis, plane)) in high for cube in face), f"{low} doesn't touch {high}"

    for cube, piece in owners.items():
        if piece not in low and piece not in high:
            continue
        assert piece in low or cube[axis] > low_ends.get(column(cube), -1), f"{cube} is in the way"
        is_past = lambda other: (other[axis] >= plane) == (piece in low)
        if not is_past(cube) or any(cube in peg for peg in pegs):
            continue
        hosts = {owners.get(other) for other in neighbors(cube)} & set(high if piece in low else low)
        if hosts:
            peg = body_of(cube, lambda other: owners.get(other) == piece and is_past(other))
            pegs.append(peg)
            check_peg(model, owners, peg, hosts, axis, is_past, options)
    return pegs


def pose_cost(cubes, up):
    """Returns the support and then the footprint, which is negated so that lower is better for both."""
    axis = [abs(part) for part in up].index(1)
    standing = {(cube[axis - 2], cube[axis - 1], cube[axis] * up[axis]) for cube in cubes}
    bed, support = min(z for _, _, z in standing), 0
    for x, y, z in standing:
        if (x, y, z - 1) not in standing and standing.isdisjoint(neighbors((x, y, z - 1))[:4]):
            support += len(list(itertools.takewhile(lambda h: (x, y, h) not in standing, range(z - 1, bed - 1, -1))))
    return support, -sum(z == bed for _, _, z in standing)


def fits(sides, up, printer):
    """Whether a block fits with that side up, either way around on the bed."""
    height = sum(abs(part) * length for part, length in zip(up, sides))
    bed = sorted(length for part, length in zip(up, sides) if not part)
    return height <= printer[2] and all(a <= b for a, b in zip(bed, sorted(printer[:2])))


def least_support(cubes, options):
    """Returns infinity if the cubes don't fit the printer."""
    sides = [(max(each) + 1 - min(each)) * options.cube for each in zip(*cubes)]
    ups = [up for up in SIDES.values() if fits(sides, up, options.printer)]
    return min((pose_cost(cubes, up)[0] for up in ups), default=math.inf)


def check_peg_side(model, owners, pieces, joints, face, pegs, options):
    """If a face's pegs would save support on its other side, that has to break a rule."""
    carrier, host, axis, plane = face
    moved = {placed(cube, axis, 2 * plane - 1 - cube[axis]) for cube in pegs}
    before = [pieces[carrier].cubes, pieces[host].cubes]
    after = [before[0] - pegs - moved, before[1] | pegs | moved]
    support = lambda shapes: sum(least_support(cubes, options) for cubes in shapes)
    if not moved < before[0] or support(after) >= support(before):
        return
    try:
        for joint in joints:
            check_joint(model, owners | dict.fromkeys(pegs | moved, host), *joint, options)
    except AssertionError:
        return
    raise AssertionError(f"the pegs of piece {carrier} would need less support on piece {host}")


def read_rows(plan):
    return [re.split("  +", line) for line in re.findall(r"(?m)^\d+  .*", plan)]


def piece_name(number, rows):
    return "piece-" + str(number).zfill(len(str(len(rows))))


def read_piece(row, name, model, options):
    """Puts a piece's layers back where its row of the plan says, and checks the rest of that row."""
    number, place, up, right, size, _, _, support = row
    place = [length / options.cube for length in numbers_in(place)]
    printed = read_cubes(options.out / f"{name}.txt")
    assert body_of(next(iter(printed)), printed.get) == printed.keys(), f"{name} isn't connected"
    cubes = turned_back(printed, SIDES[up], SIDES[right], [int(low) for low in place[::2]])
    assert [model.get(cube) for cube in cubes] == list(printed.values()), f"{name} isn't part of the model"
    assert place == [end for each in zip(*cubes) for end in (min(each), max(each) + 1)], f"{name} is misplaced"
    sides = [(max(each) + 1) * options.cube for each in zip(*printed)]
    assert numbers_in(size) == sides, f"{name} has the wrong size"

    costs = {side: pose_cost(printed, side) for side in SIDES.values() if fits(sides, side, options.printer)}
    if named := dict(options.up).get(int(number)):
        assert up == named, f"{name} doesn't have its {named} up"
    else:
        assert costs[SIDES["top"]] == min(costs.values()), f"{name} could be turned a better way"

    hundredths = math.ceil(costs[SIDES["top"]][0] * options.cube**3 / 10)
    figure = f"{hundredths // 100}.{hundredths % 100:02} cm3" if hundredths else "none"
    assert support == figure, f"{name} misstates its support"
    return Piece(name, SIDES[up], SIDES[right], set(cubes), [])


def hollow_warning(number, cubes, options):
    """Returns the line that a piece should have in the plan, or "" if the air can reach all its gaps."""
    around = [range(min(each) - 1, max(each) + 2) for each in zip(*cubes)]
    gaps = set(itertools.product(*around)) - cubes
    gaps -= body_of(min(gaps), gaps.__contains__)
    millimeters = lambda position: f"{float(position * options.cube):.3f}".rstrip("0").rstrip(".")
    spans = [f"{axis} {millimeters(min(each))}-{millimeters(max(each) + 1)}" for axis, each in zip("xyz", zip(*gaps))]
    count = 0
    while gaps:
        gaps -= body_of(min(gaps), gaps.__contains__)
        count += 1
    hollows = f"{count:,} sealed hollow{'s' * (count > 1)}, within {', '.join(spans)} mm"
    return f"Piece {number} has {hollows}: support or resin can't be taken out.\n" if count else ""


def verify(options):
    model, plan = read_model(options), (options.out / "plan.txt").read_text()
    check_summary(plan, model, options)

    rows = read_rows(plan)
    owners, pieces, holes = {}, {}, Counter()
    for number, row in enumerate(rows, 1):
        assert row[0] == str(number), f"piece {number} is misnumbered"
        pieces[number] = read_piece(row, piece_name(number, rows), model, options)
        assert owners.keys().isdisjoint(pieces[number].cubes), f"piece {number} overlaps another"
        owners |= dict.fromkeys(pieces[number].cubes, number)

    assert owners.keys() == model.keys(), "the pieces aren't the model"
    for cube in (cube for cube, symbol in model.items() if symbol == "*"):
        assert all(owners.get(other) in (None, owners[cube]) for other in neighbors(cube)), f"{cube} is cut"

    parts = {range(number, number + 1) for number in pieces}
    joints, faces = [], defaultdict(set)
    unparted = {pair for seam in options.seam for pair in seam_pairs(model, seam, options)}
    for *names, side, axis, plane, yours, pegs in re.findall(STEP, plan):
        high, low = (range(int(name.split("-")[0]), int(name.split("-")[-1]) + 1) for name in names)
        assert {high, low} <= parts and low.stop == high.start, f"{names} aren't ready to glue"
        parts = parts - {high, low} | {range(low.start, high.stop)}
        axis = "xyz".index(axis)
        assert SIDES[side] == placed((0, 0, 0), axis, 1), f"{names} are glued from the wrong side"
        plane = int(Fraction(plane) / options.cube)
        joints.append((low, high, axis, plane))
        found = check_joint(model, owners, *joints[-1], options)
        assert len(found) == (0 if pegs == "no" else int(pegs)), f"{names} have {len(found)} pegs"
        on_plane = [(a, b) for a, b in unparted if a[axis] < plane <= b[axis]]
        parted = {(a, b) for a, b in on_plane if owners[a] in low and owners[b] in high}
        parted |= {pair for pair in on_plane if any(not peg.isdisjoint(pair) for peg in found)}
        assert bool(yours) == bool(parted), f"{names} are wrongly called a seam, or not called one"
        unparted -= parted
        for peg in found:
            carrier = owners[min(peg)]
            pieces[carrier].pegs.append((peg, placed((0, 0, 0), axis, 1 if carrier in low else -1)))
            (host,) = {owners[other] for cube in peg for other in neighbors(cube)} - {carrier}
            holes[host] += 1
            faces[carrier, host, axis, plane] |= peg
    assert len(parts) == 1, "the gluing isn't finished"
    assert not unparted, f"a seam isn't cut at {min(unparted)}"
    for face, pegs in faces.items():
        check_peg_side(model, owners, pieces, joints, face, pegs, options)

    warnings = "".join(hollow_warning(number, piece.cubes, options) for number, piece in pieces.items())
    assert plan.split("\n\n")[3:] == ([warnings] if warnings else []), "the plan misstates the sealed hollows"

    for row, (number, piece) in zip(rows, pieces.items()):
        assert row[5:7] == [str(len(piece.pegs)), str(holes[number])], f"{piece.name} miscounts its pegs or holes"
        boxes = planned_boxes(piece.cubes, piece.pegs, options)
        start = [min(box[axis][0] for box in boxes) for axis in range(3)]
        corners = read_stl(options.out / f"{piece.name}.stl", options.printer)
        check_shape(piece.name, turned_back(corners, piece.up, piece.right, start), boxes, micrometers(options.cube))


if __name__ == "__main__":
    verify(read_options())
