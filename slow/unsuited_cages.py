#!/usr/bin/env python3
"""Measures the memory that `encode` takes with cages that don't suit their scans.

Run it on Linux, in an empty folder, with $PROGRAM set to the built program. It stops any run that
passes the limit, so it's safe to try on a program that has the fault.
"""
import os
import random
import struct
import subprocess
import sys
import time
from math import cos, sin
from pathlib import Path

MAX_BYTES = 10**9
MAX_SECONDS = 120
PROGRAM = os.environ["PROGRAM"]
failures = []


def check(name, scan, cage, tolerance=0.01, exit_code=0):
    write("unsuited.obj", cage)
    command = [PROGRAM, "encode", scan, "unsuited.obj", "-t", str(tolerance), "-o", "model", "-m", "map.ply"]
    settings = {**os.environ, "STET_CORES": "4"}
    run = subprocess.Popen(command, stdout=subprocess.DEVNULL, stderr=subprocess.DEVNULL, env=settings)
    start, peak = time.monotonic(), 0
    while run.poll() is None:
        pages = int(Path(f"/proc/{run.pid}/statm").read_text().split()[1])
        peak = max(peak, pages * os.sysconf("SC_PAGE_SIZE"))
        if peak > MAX_BYTES or time.monotonic() - start > MAX_SECONDS:
            run.kill()
        time.sleep(0.01)
    is_good = run.returncode == exit_code
    print(f"{'ok' if is_good else 'FAILED':6} {peak / 1e6:5.0f} MB {time.monotonic() - start:4.0f} s  {name}", flush=True)
    if not is_good:
        failures.append(name)


def write(name, shape):
    points, faces = shape
    with open(name, "w") as out:
        out.writelines(f"v {x} {y} {z}\n" for x, y, z in points)
        out.writelines(f"f {a + 1} {b + 1} {c + 1}\n" for a, b, c in faces)


def read_obj(name):
    rows = [line.split() for line in open(name)]
    points = [[float(part) for part in row[1:]] for row in rows if row[0] == "v"]
    return points, [[int(part) - 1 for part in row[1:]] for row in rows if row[0] == "f"]


def read_tooth():
    header, body = Path("tooth.ply").read_bytes().split(b"end_header\n", 1)
    end = 12 * int(header.split(b"element vertex ")[1].split()[0])
    return list(struct.iter_unpack("<3f", body[:end])), [row[1:] for row in struct.iter_unpack("<B3i", body[end:])]


def moved(shape, scale=1, shift=0, turn=0, jitter=0):
    points, faces = shape
    turned = ((x + shift, y * cos(turn) - z * sin(turn), y * sin(turn) + z * cos(turn)) for x, y, z in points)
    return [[scale * (part + random.uniform(-jitter, jitter)) for part in point] for point in turned], faces


def strips(count, place):
    points = [place(at / count, end) for at in range(count + 1) for end in (0, 1)]
    return points, [face for a in range(0, 2 * count, 2) for face in ((a, a + 2, a + 3), (a, a + 3, a + 1))]


random.seed(1)
subprocess.check_call([sys.executable, Path(__file__).resolve().parent.parent / "demo" / "make_tooth.py"])
subprocess.check_call([PROGRAM, "cage", "tooth.ply", "-t", "0.002", "-o", "fine.obj"])
fine = read_obj("fine.obj")

check("in meters", "tooth.ply", moved(fine, 1 / 1000))
check("in inches", "tooth.ply", moved(fine, 1 / 25.4))
check("at a much finer tolerance", "tooth.ply", fine, 0.0001)
check("the whole scan, in inches", "tooth.ply", moved(read_tooth(), 1 / 25.4))

write("strips.obj", strips(20_000, lambda u, v: (100 * u, 100 * v, 0.2 * sin(60 * u))))
check("thin faces across long edges", "strips.obj", strips(2000, lambda u, v: (100 - 100 * v, 100 * u, 1)))

line = [(random.random(), 0, 0) for _ in range(18_000)], [(a, a + 1, a + 2) for a in range(0, 18_000, 3)]
check("squashed to a line, with cracks everywhere", "tooth.ply", line, exit_code=1)

for _ in range(12):
    mistakes = {
        "scale": 10 ** random.uniform(-3.5, 1.5),
        "shift": 10 ** random.uniform(0, 2),
        "turn": random.uniform(0, 3),
        "jitter": 10 ** random.uniform(-1.5, 1),
    }
    chosen = dict(random.sample(sorted(mistakes.items()), 2))
    name = ", ".join(f"{key} {value:.3g}" for key, value in chosen.items())
    check(name, "tooth.ply", moved(fine, **chosen), random.choice([0.05, 0.01, 0.002]))

sys.exit(bool(failures))
