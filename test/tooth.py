#!/usr/bin/env python3
"""Encodes the demo's tooth with the built program, and checks the files with geometry of its own."""
import os
import re
import struct
import subprocess
import sys
from collections import Counter, defaultdict
from itertools import product
from math import dist, floor
from pathlib import Path

MAKE_TOOTH = Path(__file__).resolve().parent.parent / "demo" / "make_tooth.py"
TOLERANCE = 0.02
CELL = 0.25


def run(*arguments, **settings):
    command = [os.environ["PROGRAM"], *arguments]
    return subprocess.check_output(command, text=True, env={**os.environ, **settings})


def encode(model, **settings):
    return run("encode", "tooth.ply", "cage.obj", "-t", str(TOLERANCE), "-o", model, "-m", "map.ply", **settings)


def read_ply(name, vertex_format):
    header, body = Path(name).read_bytes().split(b"end_header\n", 1)
    end = int(re.search(rb"element vertex (\d+)", header)[1]) * struct.calcsize(vertex_format)
    triangles = [face[1:] for face in struct.iter_unpack("<B3I", body[end:])]
    return list(struct.iter_unpack(vertex_format, body[:end])), triangles


def minus(a, b):
    return a[0] - b[0], a[1] - b[1], a[2] - b[2]


def dot(a, b):
    return a[0] * b[0] + a[1] * b[1] + a[2] * b[2]


def cross(a, b):
    return a[1] * b[2] - a[2] * b[1], a[2] * b[0] - a[0] * b[2], a[0] * b[1] - a[1] * b[0]


def distance_to_segment(p, a, b):
    along = minus(b, a)
    t = min(max(dot(minus(p, a), along) / (dot(along, along) or 1), 0), 1)
    return dist(p, [start + t * step for start, step in zip(a, along)])


def distance_to_triangle(p, a, b, c):
    out, sides = cross(minus(b, a), minus(c, a)), [(a, b), (b, c), (c, a)]
    if all(dot(cross(minus(end, start), minus(p, start)), out) > 0 for start, end in sides):
        return abs(dot(minus(p, a), out)) / dot(out, out) ** 0.5
    return min(distance_to_segment(p, start, end) for start, end in sides)


def distances(targets, points, triangles):
    """Each is exact if it's within the tolerance, and otherwise is at least beyond it."""
    near = defaultdict(list)
    for triangle in triangles:
        corners = [points[corner] for corner in triangle]
        spans = [
            range(floor((min(parts) - TOLERANCE) / CELL), floor((max(parts) + TOLERANCE) / CELL) + 1)
            for parts in zip(*corners)
        ]
        for cell in product(*spans):
            near[cell].append(corners)
    return [
        min(distance_to_triangle(p, *corners) for corners in near[tuple(floor(x / CELL) for x in p)])
        for p in targets
    ]


def check_stl(points, triangles):
    """The model's STL file has these triangles, to the nearest floats, and their normals."""
    run("decode", "model", "-o", "back.stl")
    data = Path("back.stl").read_bytes()
    assert not data.startswith(b"solid") and data[80:84] == struct.pack("<I", len(triangles))
    assert len(data) == 84 + 50 * len(triangles)
    for (normal, *corners, spare), triangle in zip(struct.iter_unpack("<12s12s12s12sH", data[84:]), triangles):
        a, b, c = (points[at] for at in triangle)
        assert corners == [struct.pack("<3f", *corner) for corner in (a, b, c)] and spare == 0
        normal, p, q, r = (struct.unpack("<3f", part) for part in (normal, *corners))
        out = cross(minus(q, p), minus(r, p))
        assert dist(normal, [part / dot(out, out) ** 0.5 for part in out]) < 1e-7
        assert dot(normal, cross(minus(b, a), minus(c, a))) > 0


def check_tooth(*options):
    """Returns the report, and the decoded triangles."""
    subprocess.check_call([sys.executable, MAKE_TOOTH, "--cells", "80", *options])
    report = encode("model")
    assert encode("again", STET_CORES="1") == report
    assert Path("again").read_bytes() == Path("model").read_bytes()
    run("decode", "model", "-o", "back.ply")

    scan, back = read_ply("tooth.ply", "<3f"), read_ply("back.ply", "<3d")
    check_stl(*back)
    mapped = read_ply("map.ply", "<3d3Bf")[0][::11]
    for vertex, error in zip(mapped, distances([vertex[:3] for vertex in mapped], *back)):
        assert error <= TOLERANCE and abs(error - vertex[6]) < 1e-7, (vertex, error)
    assert max(distances(back[0][::11], *scan)) <= TOLERANCE

    # Between the scan's vertices too.
    middles = [[sum(parts) / 3 for parts in zip(*(scan[0][at] for at in face))] for face in scan[1][::23]]
    assert max(distances(middles, *back)) <= TOLERANCE
    return report, back[1]


report, triangles = check_tooth("--intact")
edges = Counter(edge for a, b, c in triangles for edge in [(a, b), (b, c), (c, a)])
assert " 0 fallback" in report, report
assert all(count == 1 and edges[end, start] == 1 for (start, end), count in edges.items())

# The fallback is used at the hole and at the flake, and nowhere else.
report, _ = check_tooth()
listed = re.findall(r"face \d+ at \((.*)\): (.*)", report)
assert f" {len(listed)} fallback" in report, report
flaws = {"a ray missed the scan": (1.8, -8.9, 0), "a ray hit more than one layer": (8.7, -2.8, -1.3)}
assert {reason for _, reason in listed} == set(flaws), report
for place, reason in listed:
    assert dist([float(part) for part in place.split(",")], flaws[reason]) < 2, report
