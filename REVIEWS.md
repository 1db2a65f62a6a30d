# Reviews

Each review describes the program as it was then. Of their bugs, only 3 and 4 are still open.

## 2027-01-09, at cb3c478

Four bugs were found, none of them in the STL writer. The script at the end makes their inputs. Each
was run as `relief encode SCAN [CAGE] -t 0.01 -o m.frm -m map.ply`, and the times are for four cores.

### Bugs, worst first

**1. One end of a tunnel through a solid bone is sealed, with no warning.**
- Input: tunnel.obj in cage.obj. It's a closed 20 mm cube, with a straight shaft 0.5 mm wide from top
  to bottom, whose walls have vertices only at their ends. The cage is 0.5 mm outside the cube.
- Right answer: the shaft is open at both ends, and the faces over both are listed. Its middle is 25
  tolerances from the scan, rule 7 keeps a hole open from two, and NOTES.md counts a tunnel as a hole.
- What it did: it exits 0, with `error largest 0.0015` and `unreached 0`. It lists only face 9, on
  top. A height-coded face covers all of the lower mouth, so a line down the shaft hits the decoded
  mesh at (9.5, 7.5, 0). Slanted tunnels and finer cages do it too.

**2. A deep pit gets a lid, so it's missing from the replica.**
- Input: pit.obj in cage.obj. The same cube has a pointed pit, 1 mm wide and 12 mm deep.
- Right answer: the pit is open, and its face uses the fallback. SPEC.md is there to keep ridges and
  pits, and rule 3 says that none is lost.
- What it did: it exits 0, with `48 height-coded, 0 fallback` and `error largest 0.0015`. The top
  decodes flat, 50 tolerances from the scan at (9.5, 7.5, 20). The pit's four triangles are kept, but
  are shut inside the solid. The only hint is `unreached 1`, which README.md's first example has 48
  of. With `--reach 30` the pit is open.

With a box as the cage, 23 of 267 generated tunnels and 23 of 281 pits were wholly or partly covered.
With a made cage, none of 257 was.

**3. A depth camera's grid takes minutes, if its unseen pixels are at the origin.**
- Input: depth.obj, with no cage. It's a smooth 640 by 480 grid, 300 mm away, and the pixels outside
  a circle are (0, 0, 0).
- Right answer: seconds. README.md says that any scan will do, "however untidy", and gives 4 to 13 s
  for the jaw, which is as large. It warns of minutes only for 4.3 million triangles near their noise.
- What it did: it took 266 s. Without the triangles that touch the origin, it takes 3 s.

**4. A scan whose flat base is one polygon takes minutes.**
- Input: slab.obj, with no cage. It's a closed, tilted slab of a million triangles, whose base is a
  square with 700 vertices along each side.
- Right answer: about the 16 s and 29 KB that it takes when the base is a fan around its center.
- What it did: it took 106 s, and 105 KB.

### Known gaps, for the owner to decide
- **Should `decode` warn that an STL file isn't watertight?** The `--intact` tooth is closed, and so is
  its STL at 0.01. At 0.005 it keeps 22 triangles, and its STL has 38 open edges. Nothing tells the
  person who's sent the model, and a print shop may refuse it.
- **May an STL file be beyond the tolerance?** This is the question in NOTES.md. A tooth 20,000 mm
  out along each axis is 0.98 tolerances from its PLY at 0.01, and 1.02 from its STL, with no warning.
- **Should `decode` limit a model's size?** A crafted model of 15 KB took 1.6 GB, and wrote a 1 GB STL.
- **Should a failed `encode` leave the old error map alone?** If `--out` names a missing folder, it
  exits 3, but has already replaced the map, which then doesn't match the old model.

### What was tried, and held
- The demo's tooth and jaw, thinned copies, voxel bones with cavities, and about 2,700 generated scans
  with pits, holes, overhangs and crossing sheets. A separate program measured them. No sampled point
  of a scan was beyond the tolerance, the error maps agreed, and nothing panicked.
- Their STL files had the PLY's triangles in order, facing the same way, with the right normals. None
  was refused, nor were tilted fans of slivers up to 500,000 tolerances from the origin.
- The same scan twice, one inside another, two-sided and mixed windings, and extreme `--reach`.
- Files cut short or doubled, links, pipes, and `decode` piped into `encode`. A cut or doubled model,
  PLY or binary STL is refused. A cut OBJ file can be taken for a smaller scan, as it has no counts.
- One step against two, and one core against four, which gave the same bytes.

### The inputs

```python
from math import cos, hypot, sin

def write(name, faces):
    number = {p: n + 1 for n, p in enumerate(dict.fromkeys(p for face in faces for p in face))}
    with open(name, "w") as out:
        for p in number: print("v", *p, file=out)
        for face in faces: print("f", *map(number.get, face), file=out)

def cells(n, m):
    return [[(u, v), (u + 1, v), (u + 1, v + 1), (u, v + 1)] for u in range(n) for v in range(m)]

def cube(n, low, high):
    return [[tuple(low + (high - low) * c / n for c in (u, v, side, u, v)[axis : axis + 3])
             for u, v in cell[:: 1 if side else -1]]
            for axis in range(3) for side in (0, n) for cell in cells(n, n)]

def square(z, r): return [(9.5 + x * r, 7.5 + y * r, z) for x, y in ((-1, -1), (1, -1), (1, 1), (-1, 1))]
def band(a, b): return [[a[k - 1], a[k], b[k], b[k - 1]] for k in range(len(a))]

top, mouth, end, foot = square(20, 0.5), square(20, 0.25), square(0, 0.25), square(0, 0.5)
rest = [face for face in cube(20, 0, 20) if face != top]
write("cage.obj", cube(2, -0.5, 20.5))
write("tunnel.obj", [face for face in rest if face != foot[::-1]]
      + band(top, mouth) + band(mouth, end) + band(end, foot))
write("pit.obj", rest + [[top[k - 1], top[k], (9.5, 7.5, 8)] for k in range(4)])

def pixel(u, v):
    if hypot(u - 0.5, v - 0.5) > 0.48: return (0, 0, 0)
    return (50 * u - 25, 50 * v - 25, 300 + sin(9 * u) * cos(7 * v))

with open("depth.obj", "w") as out:
    for v in range(480):
        for u in range(640): print("v", *pixel(u / 639, v / 479), file=out)
    for cell in cells(639, 479):
        a, b, c, d = (1 + u + 640 * v for u, v in cell)
        print(f"f {a} {b} {c}\nf {a} {c} {d}", file=out)

def hill(i, j):
    u, v = i / 700, j / 700
    return (50 * u, 50 * v, 5 + sin(9 * u) * cos(7 * v) + 0.1 * sin(90 * u + 5 * v))

def tilt(x, y, z, c=cos(0.6), s=sin(0.6)):
    return (x * c - y * s, (x * s + y * c) * c - z * s, (x * s + y * c) * s + z * c)

rim = [hill(*((k, 0), (700, k), (700 - k, 700), (0, 700 - k))[side]) for side in range(4) for k in range(700)]
base = [(x, y, 0) for x, y, _ in rim]
faces = [[hill(*at) for at in cell] for cell in cells(700, 700)]
faces += [[rim[k], rim[k - 1], base[k - 1], base[k]] for k in range(2800)] + [base[:1] + base[:0:-1]]
write("slab.obj", [[tilt(*p) for p in face] for face in faces])
```

## 2027-01-09, a second review, at eaa850c

Three more bugs were found. The code hasn't changed, so the four above still stand. This review
looked at cages that don't suit their scan, at `--faces` and `--reach`, and at other programs' files.
The script at the end makes the inputs. Each was run as `relief encode SCAN [CAGE] -t TOLERANCE -o m.frm
-m map.ply`, on four cores.

### Bugs, worst first

**5. A cage in the wrong units takes over 19 GB of memory, for a 9 MB scan.**
- Input: tooth.ply in meters.obj, at 0.01. That's the tooth's own made cage of 31,412 faces, but in
  meters while the scan is in millimeters, as it might come back from a mesh editor.
- Right answer: a refusal, or every face on the fallback, in seconds. README.md gives 750 MB for a
  scan nine times as large, and the same cage in millimeters takes 0.6 s and 240 MB.
- What it did: it printed nothing, and had 19 GB after 30 s, when I stopped it to spare the machine.
  In inches it takes 22 s and 3 GB. The first example's cage of 2,666 faces takes 2.2 GB in meters.

**6. A cage that's used again at a finer tolerance takes minutes, and 10 GB.**
- Input: tooth.ply in fine.obj, at 0.0001. That's the same cage, in the right units, made at 0.002.
- Right answer: seconds. With no cage, this tolerance takes 1.6 s and 140 MB. README.md says that
  giving a made cage is much quicker, and warns of minutes and 4.5 GB only for 4.3 million triangles.
- What it did: it took 127 s and 9.7 GB, and then stored no heights and kept every triangle. At
  0.0002 it takes 44 s and 4.8 GB.

**7. With a short `--reach`, the open base of a scan is closed, and no face is listed.**
- Input: cone.obj with no cage, at 0.01, with `--reach 0.1`. It's a low, three-sided cone with no base.
- Right answer: the base stays open, and the face across it is listed. The base has a rim, and its
  middle is 50 tolerances from the scan, so rule 7 holds it open. A ray through it would miss.
- What it did: it exits 0, with `1 height-coded, 0 fallback`. The decoded mesh has all 12 of the
  scan's triangles, and a thirteenth across the base. The only hint is `unreached 9`. Unlike bugs 1
  and 2, this is a hole with a rim, in a made cage. It turned up in 1 of 4,953 generated runs, and
  then in 28 of 180 on cones like this, in made and given cages. None did it at the default reach.

### Known gaps, for the owner to decide
- **Should dust cost a scan all of its heights?** The intact tooth takes 20 KB and 3 s with no cage.
  With 1,000 specks around it (dust.obj, under 1% more triangles), every triangle is kept, which takes
  166 KB and 10 to 22 s. `--reach 0.6` doesn't help, unless the clean tooth's cage is given too: 49 KB.
- **Should these files be read?** Each is refused with exit 1, and a message that doesn't name the cause:
  - a PLY or OBJ file with `nan` in a vertex that no triangle uses, though NOTES.md drops such vertices;
  - an OBJ file that continues a line with a backslash, as the format allows;
  - a text STL file in capitals or with a byte order mark, and a binary one with a byte after its end;
  - a PLY file of `tristrips`. If it has faces too, it's accepted, and the strips are silently lost.

### What was tried, and held
- 4,953 runs on tangles, spirals, Möbius strips, cones, and pieces that nearly touch, in given and
  made cages, with `--faces` and `--reach`, in units from 1e-200 to 1e200, and up to 2^40 tolerances
  out. Nothing panicked, each made cage was accepted, and one step gave what two did.
- 1,000 runs on solids with slots and tunnels, dense and thinned, in made cages. Of those, 636 stored
  heights. A closed scan with no kept triangles always decoded to a watertight mesh.
- A separate program measured both sets both ways, at sampled points. The scan was always within the
  tolerance of the model. Apart from bug 7, the model was within 2.3 tolerances of the scan.
- The tooth unwelded, shuffled, noisy, flattened, perforated, spiked, pitted, in overlapping halves,
  and on a table. The table's two triangles make a run with no cage four to six times as slow.
- The scan and cage swapped, a turned or shifted cage, and a tray of 625 small teeth.
- A full disk, a limit on file size, a closed standard output, a dangling link, odd names and odd
  numbers. No input was changed, and no partial file was left. No real scan was tried.

### The inputs

Run `relief cage tooth.ply -t 0.002 -o fine.obj` on the demo's tooth, and then this beside it, with
demo/ on `PYTHONPATH`.

```python
import random
from math import cos, pi, sin
from make_tooth import scan_point, sphere

def write(name, points, faces):
    with open(name, "w") as out:
        for p in points: print("v", *p, file=out)
        for face in faces: print("f", *(corner + 1 for corner in face), file=out)

with open("meters.obj", "w") as out:
    for kind, *rest in map(str.split, open("fine.obj")):
        print(kind, *([float(c) / 1000 for c in rest] if kind == "v" else rest), file=out)

rim = [(2 * cos(2 * pi * (n / 3)), 2 * sin(2 * pi * (n / 3))) for n in range(3)]
write("cone.obj", [(x * k, y * k, 0.6 * (1 - k)) for x, y in rim for k in (1, 0.5, 0)],
      [face for a in (0, 1, 3, 4, 6, 7) for b in [(a + 3) % 9] for face in ((a, b, b + 1), (a, b + 1, a + 1))])

random.seed(1)
directions, faces = sphere(200)
points = [scan_point(*at, True) for at in directions]
for _ in range(1000):
    n, (x, y, z) = len(points), (random.uniform(-15, 15) for _ in range(3))
    points += [(x + a / 20, y + b / 20, z + a * b / 20) for a in (1, -1) for b in (1, -1)]
    faces += [(n, n + 1, n + 2), (n, n + 3, n + 1), (n, n + 2, n + 3), (n + 1, n + 3, n + 2)]
write("dust.obj", points, faces)
```
