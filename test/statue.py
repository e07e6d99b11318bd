"""Writes the layers of a statue with a marked face: statue.py HEIGHT_IN_CUBES."""
import sys

# The limbs are capsules: two ends and a radius, as fractions of the height.
LIMBS = [
    ((-0.07, 0, 0.06), (-0.055, 0, 0.46), 0.047),
    ((0.09, -0.03, 0.06), (0.055, 0, 0.46), 0.047),
    ((0, 0, 0.5), (0, 0, 0.68), 0.095),
    ((-0.12, 0, 0.73), (0.12, 0, 0.73), 0.045),
    ((0, 0, 0.74), (0, 0, 0.84), 0.035),
    ((0, 0, 0.88), (0, 0, 0.9), 0.07),
    ((-0.13, 0, 0.73), (-0.2, -0.02, 0.58), 0.036),
    ((-0.2, -0.02, 0.58), (-0.1, -0.03, 0.48), 0.033),
    ((0.13, 0, 0.73), (0.26, 0, 0.8), 0.036),
    ((0.26, 0, 0.8), (0.28, -0.03, 0.96), 0.033),
]


def is_in_limb(point, start, end, radius):
    limb = [b - a for a, b in zip(start, end)]
    offset = [p - a for a, p in zip(start, point)]
    along = sum(o * l for o, l in zip(offset, limb)) / sum(l * l for l in limb)
    along = min(1, max(0, along))
    return sum((o - along * l) ** 2 for o, l in zip(offset, limb)) <= radius**2


def layers(height):
    xs = [(i + 0.5) / height for i in range(round(-0.25 * height), round(0.33 * height))]
    ys = [(i + 0.5) / height for i in range(round(-0.16 * height), round(0.16 * height))]
    for layer in range(height):
        z = (layer + 0.5) / height
        limbs = [(a, b, r) for a, b, r in LIMBS if min(a[2], b[2]) - r <= z <= max(a[2], b[2]) + r]
        rows = []
        for y in reversed(ys):
            near = [(a, b, r) for a, b, r in limbs if min(a[1], b[1]) - r <= y <= max(a[1], b[1]) + r]
            row = ""
            for x in xs:
                is_plinth = z < 0.06 and abs(x) < 0.2 and abs(y) < 0.15
                if not is_plinth and not any(is_in_limb((x, y, z), *limb) for limb in near):
                    row += "."
                else:
                    row += "*" if z > 0.83 and abs(x) < 0.08 and y < -0.02 else "#"
            rows.append(row)
        yield "\n".join(rows)


if __name__ == "__main__":
    print("; A statue with one arm raised. Its face is marked.")
    print("\n\n".join(layers(int(sys.argv[1]))))
