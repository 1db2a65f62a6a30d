# Reviews

## 2027-01-09, at cb3c478

Four bugs were found, none of them in the STL writer. The script at the end makes their inputs. Each
was run as `relief encode SCAN [CAGE] -t 0.01 -o m.frm -m map.ply`, and the times are for four cores.

### Bugs, worst first

**1. One end of a tunnel through a solid bone is sealed, with no warning.**
- Input: tunnel.obj in cage.obj. It's a closed 20 mm cube, with a straight shaft 0.5 mm wide from top
  to bottom, whose walls have vertices only at their ends. The cage is 0.5 mm outside the cube.
- Right answer: the shaft is open at both ends, and the faces over both are listed. Its middle is 25
  tolerances from the scan, rule 7 keeps a hole open from two, and NOTES.md counts a tunnel as a hole.
- What it did: it exits 0, with `error largest 0.0015` and `unreached 0`. It lists only face 9, on
  top. A height-coded face covers all of the lower mouth, so a line down the shaft hits the decoded
  mesh at (9.5, 7.5, 0). Slanted tunnels and finer cages do it too.

**2. A deep pit gets a lid, so it's missing from the replica.**
- Input: pit.obj in cage.obj. The same cube has a pointed pit, 1 mm wide and 12 mm deep.
- Right answer: the pit is open, and its face uses the fallback. SPEC.md is there to keep ridges and
  pits, and rule 3 says that none is lost.
- What it did: it exits 0, with `48 height-coded, 0 fallback` and `error largest 0.0015`. The top
  decodes flat, 50 tolerances from the scan at (9.5, 7.5, 20). The pit's four triangles are kept, but
  are shut inside the solid. The only hint is `unreached 1`, which README.md's first example has 48
  of. With `--reach 30` the pit is open.

With a box as the cage, 23 of 267 generated tunnels and 23 of 281 pits were wholly or partly covered.
With a made cage, none of 257 was.

**3. A depth camera's grid takes minutes, if its unseen pixels are at the origin.**
- Input: depth.obj, with no cage. It's a smooth 640 by 480 grid, 300 mm away, and the pixels outside
  a circle are (0, 0, 0).
- Right answer: seconds. README.md says that any scan will do, "however untidy", and gives 4 to 13 s
  for the jaw, which is as large. It warns of minutes only for 4.3 million triangles near their noise.
- What it did: it took 266 s. Without the triangles that touch the origin, it takes 3 s.

**4. A scan whose flat base is one polygon takes minutes.**
- Input: slab.obj, with no cage. It's a closed, tilted slab of a million triangles, whose base is a
  square with 700 vertices along each side.
- Right answer: about the 16 s and 29 KB that it takes when the base is a fan around its center.
- What it did: it took 106 s, and 105 KB.

### Known gaps, for the owner to decide
- **Should `decode` warn that an STL file isn't watertight?** The `--intact` tooth is closed, and so is
  its STL at 0.01. At 0.005 it keeps 22 triangles, and its STL has 38 open edges. Nothing tells the
  person who's sent the model, and a print shop may refuse it.
- **May an STL file be beyond the tolerance?** This is the question in NOTES.md. A tooth 20,000 mm
  out along each axis is 0.98 tolerances from its PLY at 0.01, and 1.02 from its STL, with no warning.
- **Should `decode` limit a model's size?** A crafted model of 15 KB took 1.6 GB, and wrote a 1 GB STL.
- **Should a failed `encode` leave the old error map alone?** If `--out` names a missing folder, it
  exits 3, but has already replaced the map, which then doesn't match the old model.

### What was tried, and held
- The demo's tooth and jaw, thinned copies, voxel bones with cavities, and about 2,700 generated scans
  with pits, holes, overhangs and crossing sheets. A separate program measured them. No sampled point
  of a scan was beyond the tolerance, the error maps agreed, and nothing panicked.
- Their STL files had the PLY's triangles in order, facing the same way, with the right normals. None
  was refused, nor were tilted fans of slivers up to 500,000 tolerances from the origin.
- The same scan twice, one inside another, two-sided and mixed windings, and extreme `--reach`.
- Files cut short or doubled, links, pipes, and `decode` piped into `encode`. A cut or doubled model,
  PLY or binary STL is refused. A cut OBJ file can be taken for a smaller scan, as it has no counts.
- One step against two, and one core against four, which gave the same bytes.

### The inputs

```python
from math import cos, hypot, sin

def write(name, faces):
    number = {p: n + 1 for n, p in enumerate(dict.fromkeys(p for face in faces for p in face))}
    with open(name, "w") as out:
        for p in number: print("v", *p, file=out)
        for face in faces: print("f", *map(number.get, face), file=out)

def cells(n, m):
    return [[(u, v), (u + 1, v), (u + 1, v + 1), (u, v + 1)] for u in range(n) for v in range(m)]

def cube(n, low, high):
    return [[tuple(low + (high - low) * c / n for c in (u, v, side, u, v)[axis : axis + 3])
             for u, v in cell[:: 1 if side else -1]]
            for axis in range(3) for side in (0, n) for cell in cells(n, n)]

def square(z, r): return [(9.5 + x * r, 7.5 + y * r, z) for x, y in ((-1, -1), (1, -1), (1, 1), (-1, 1))]
def band(a, b): return [[a[k - 1], a[k], b[k], b[k - 1]] for k in range(len(a))]

top, mouth, end, foot = square(20, 0.5), square(20, 0.25), square(0, 0.25), square(0, 0.5)
rest = [face for face in cube(20, 0, 20) if face != top]
write("cage.obj", cube(2, -0.5, 20.5))
write("tunnel.obj", [face for face in rest if face != foot[::-1]]
      + band(top, mouth) + band(mouth, end) + band(end, foot))
write("pit.obj", rest + [[top[k - 1], top[k], (9.5, 7.5, 8)] for k in range(4)])

def pixel(u, v):
    if hypot(u - 0.5, v - 0.5) > 0.48: return (0, 0, 0)
    return (50 * u - 25, 50 * v - 25, 300 + sin(9 * u) * cos(7 * v))

with open("depth.obj", "w") as out:
    for v in range(480):
        for u in range(640): print("v", *pixel(u / 639, v / 479), file=out)
    for cell in cells(639, 479):
        a, b, c, d = (1 + u + 640 * v for u, v in cell)
        print(f"f {a} {b} {c}\nf {a} {c} {d}", file=out)

def hill(i, j):
    u, v = i / 700, j / 700
    return (50 * u, 50 * v, 5 + sin(9 * u) * cos(7 * v) + 0.1 * sin(90 * u + 5 * v))

def tilt(x, y, z, c=cos(0.6), s=sin(0.6)):
    return (x * c - y * s, (x * s + y * c) * c - z * s, (x * s + y * c) * s + z * c)

rim = [hill(*((k, 0), (700, k), (700 - k, 700), (0, 700 - k))[side]) for side in range(4) for k in range(700)]
base = [(x, y, 0) for x, y, _ in rim]
faces = [[hill(*at) for at in cell] for cell in cells(700, 700)]
faces += [[rim[k], rim[k - 1], base[k - 1], base[k]] for k in range(2800)] + [base[:1] + base[:0:-1]]
write("slab.obj", [[tilt(*p) for p in face] for face in faces])
```
