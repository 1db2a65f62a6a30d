"""Makes up a scan of a molar, about 20 mm across, and a cage around it.

    python3 make_tooth.py [--cells N] [--intact]

writes tooth.ply and cage.obj. The scan has 12 * N * N triangles. It has cusps, fissures, growth
ridges and pits. Unless it's intact, it also has a hole that the scanner missed, and a flake of
enamel that overhangs its side.
"""
import argparse
import struct
from math import atan2, exp, hypot, pi, sin, sqrt, tan

CAGE_CELLS = 10
CAGE_GAP = 0.5
CUSPS = [(0.42, 0.38, 2.6), (-0.40, 0.42, 2.2), (-0.42, -0.38, 2.5), (0.40, -0.42, 2.0)]
PITS = [(0.0, 0.0), (0.03, 0.36), (-0.33, -0.02), (0.22, 0.2)]


def sphere(cells):
    """Returns unit vectors and triangles: a cube whose sides are grids, blown up into a ball."""
    numbers, directions, triangles = {}, [], []
    spacing = [tan((at / cells - 0.5) * pi / 2) for at in range(cells + 1)]

    def vertex(parts, axis):
        key = parts[axis:] + parts[:axis]
        if key not in numbers:
            numbers[key] = len(directions)
            x, y, z = spacing[key[0]], spacing[key[1]], spacing[key[2]]
            length = sqrt(x * x + y * y + z * z)
            directions.append((x / length, y / length, z / length))
        return numbers[key]

    for axis in range(3):
        for side in (0, cells):
            columns = range(cells + 1) if side else range(cells, -1, -1)
            rows = [[vertex((u, v, side), axis) for u in columns] for v in range(cells + 1)]
            for low, high in zip(rows, rows[1:]):
                for u in range(cells):
                    triangles += [(low[u], low[u + 1], high[u + 1]), (low[u], high[u + 1], high[u])]
    return directions, triangles


def broad_radius(x, y, z):
    radius = 8.5 / (x**4 + y**4 + z**4) ** 0.15
    if z > 0:
        radius += z * sum(h * exp(-((x - a) ** 2 + (y - b) ** 2) / 0.07) for a, b, h in CUSPS)
    return radius


def fine_relief(x, y, z):
    depth = 0.05 * exp(-(((z - 0.1) / 0.25) ** 2)) * sin(110 * z + 2 * sin(3 * atan2(y, x)))
    if z > 0.5:
        for across in (x + 0.03 * sin(14 * y), y + 0.03 * sin(17 * x)):
            depth -= 0.7 * (z - 0.5) * exp(-((across / 0.02) ** 2))
        depth -= sum(0.3 * exp(-((x - a) ** 2 + (y - b) ** 2) / 0.0005) for a, b in PITS)
    return depth


def scan_point(x, y, z, is_intact):
    radius = broad_radius(x, y, z) + fine_relief(x, y, z)
    # The flake is a bump that's pushed sideways, so that it leans over its own foot.
    flake = 0.0 if is_intact or x < 0 else exp(-(((y + 0.3) / 0.1) ** 2) - ((z + 0.2) / 0.03) ** 2)
    radius += 0.4 * flake
    return x * radius, y * radius, z * radius + 0.8 * flake


def write_scan(cells, is_intact):
    directions, triangles = sphere(cells)
    if not is_intact:
        hole = {n for n, (x, y, z) in enumerate(directions) if y < 0 and hypot(x - 0.2, z) < 0.05}
        triangles = [corners for corners in triangles if hole.isdisjoint(corners)]
    with open("tooth.ply", "wb") as out:
        out.write(
            f"ply\nformat binary_little_endian 1.0\nelement vertex {len(directions)}\n"
            f"property float x\nproperty float y\nproperty float z\nelement face {len(triangles)}\n"
            "property list uchar int vertex_indices\nend_header\n".encode()
        )
        out.writelines(struct.pack("<3f", *scan_point(*at, is_intact)) for at in directions)
        out.writelines(struct.pack("<B3i", 3, *corners) for corners in triangles)


def write_cage():
    directions, triangles = sphere(CAGE_CELLS)
    with open("cage.obj", "w") as out:
        for direction in directions:
            radius = broad_radius(*direction) + CAGE_GAP
            print("v", *(f"{part * radius:.4f}" for part in direction), file=out)
        for corners in triangles:
            print("f", *(corner + 1 for corner in corners), file=out)


if __name__ == "__main__":
    parser = argparse.ArgumentParser(description=__doc__.splitlines()[0])
    parser.add_argument("--cells", type=int, default=200)
    parser.add_argument("--intact", action="store_true")
    options = parser.parse_args()
    write_scan(options.cells, options.intact)
    write_cage()
