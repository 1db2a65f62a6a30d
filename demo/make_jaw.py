"""Makes up a scan of a long, curved jaw, about 100 mm from end to end.

    python3 make_jaw.py [--cells N]

writes jaw.ply. The scan is a tube of 10 * N * N triangles, which is broken off, and so open, at
both ends. It has fourteen ribbed teeth that lean inward, a groove along one side, and pits along
the other.
"""
import argparse
import struct
from math import atan2, cos, exp, hypot, pi, sin

TEETH = 14


def jaw_point(along, around):
    """`along` runs from 0 to 1, and `around` from -pi to pi, with the teeth at 0."""
    across, up = 4.5 * sin(around), (7 + 1.5 * cos(2 * pi * along)) * cos(around)
    x, y = (along * TEETH % 1 - 0.5) / 0.26, around / 0.5
    radius = hypot(x, y)
    tooth = (5 + 2 * sin(3 * int(along * TEETH))) * exp(-(radius**3))
    ribs = 0.05 * tooth * radius * sin(9 * atan2(y, x))
    groove = -0.4 * exp(-(((around - 1.7 - 0.1 * sin(20 * along)) / 0.07) ** 2))
    pits = -0.5 * exp(-(((along * 9 % 1 - 0.5) / 0.05) ** 2) - ((around + 1.5) / 0.1) ** 2)
    across += (groove + pits) * sin(around) - 0.02 * tooth * tooth
    angle = 1.9 * (2 * along - 1)
    return (45 + across) * sin(angle), (60 + across) * cos(angle), up + tooth + ribs


def write_scan(cells):
    rows, points, triangles = 5 * cells, [], []
    for row in range(rows + 1):
        for column in range(cells):
            turn = pi * (2 * column / cells - 1)
            ragged = 0.004 * sin(3 * turn) + 0.001 * sin(11 * turn)
            points.append(jaw_point((row / rows) * 0.99 + 0.005 + ragged, turn - 0.5 * sin(turn)))
            a, b = row * cells + column, row * cells + (column + 1) % cells
            if row < rows:
                triangles += [(a, b + cells, b), (a, a + cells, b + cells)]
    with open("jaw.ply", "wb") as out:
        out.write(
            f"ply\nformat binary_little_endian 1.0\nelement vertex {len(points)}\n"
            f"property float x\nproperty float y\nproperty float z\nelement face {len(triangles)}\n"
            "property list uchar int vertex_indices\nend_header\n".encode()
        )
        out.writelines(struct.pack("<3f", *point) for point in points)
        out.writelines(struct.pack("<B3i", 3, *corners) for corners in triangles)


if __name__ == "__main__":
    parser = argparse.ArgumentParser(description=__doc__.splitlines()[0])
    parser.add_argument("--cells", type=int, default=250)
    write_scan(parser.parse_args().cells)
