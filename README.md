# relief

Stores a detailed scan of a fossil as heights above a coarse mesh, the *cage*. Each face of the cage
is subdivided only as far as its ridges and pits need. Where an overhang, a hole or a very sharp
groove defeats that, the face keeps the scan's own triangles. The program makes the cage, unless you give
it one.

## Try it

    stet build -o tmp/relief
    cd tmp
    python3 ../demo/make_tooth.py
    ./relief encode tooth.ply --tolerance 0.01 --out tooth.frm --map errors.ply
    ./relief decode tooth.frm --out decoded.ply

That makes up a 9 MB scan of a molar, stores it in 21 KB to within 0.01 mm, and reports:

    scan       239869 vertices, 479689 triangles
    cage       2666 faces: 2666 height-coded, 0 fallback
    levels     3 at 0, 401 at 1, 1757 at 2, 421 at 3, 67 at 4, 16 at 5, 1 at 6
    stored     50303 heights, 102 ordinary triangles
    model      21144 bytes, 0.71 bits for each vertex of the scan
    tolerance  0.01
    error      largest 0.0099, mean 0.0025
    reach      0.5581
    unreached  48 vertices of the scan

To use a cage of your own, name it after the scan. The demo writes one, which takes 53 KB and has
some faces that use the fallback. The report ends with a line for each:

    ./relief encode tooth.ply cage.obj --tolerance 0.01 --out tooth.frm --map errors.ply
    ...
    fallback   face 288 at (-2.5192, -0.5083, 9.3150): no level met the tolerance

- **The scan and the cage** may be PLY, OBJ or STL, as text or binary. Only their shape is kept.
- **A PLY file is refused** if anything but white space follows the last row that its header counts.
- **A polygon is refused** as concave if its fan, the triangles around its first corner, has one
  that faces against the polygon as a whole. Export such a mesh as triangles.
- **A cage is refused** if a face has another's corner in the middle of a side, since it would
  decode with a crack. That means a side that no other face shares, and a corner that's within a
  thousandth of the side's length from it, but not that near either of its ends.
- **The tolerance** is in the scan's units. Keep it above the scanner's noise, or the model stores
  the noise. One that's larger than the diagonal of the box around the scan is refused.
- **The error** in the report and the map is measured at the scan's vertices. Between them it may be
  larger than the report's largest, up to the tolerance.
- **A face at level n** has 4^n triangles, and a few more along the edge of a finer neighbor.
- **Rays** look `--reach` to each side of the cage, which by default is about three times the gap
  to the scan. Raise it if a deep pit uses the fallback, and lower it if rays hit a neighboring
  tooth. Unreached vertices keep their triangles.
- **A pit, a tunnel or a hole stays open,** whatever the cage and the reach, and so does a notch in
  the scan's rim. A face whose heights would cover one, with any point over two tolerances from the
  scan, uses the fallback. It's listed with `the scan has a hole`, unless it has another reason. A
  narrower opening may be kept or closed. A cavity that the scan itself seals needs no fallback.
- **If keeping every triangle gives fewer bytes,** that model is written, as happens when the
  tolerance is fine for the scan's spacing. Each face that would have had heights is then listed
  with `its triangles are smaller`.
- **A cage that doesn't suit the scan** isn't refused, and costs bytes but not the machine's memory.
  If its rays are too crowded to try, or it would need far more heights than the scan has vertices,
  `encode` gives up on it and writes that same model. So if a report has no heights, check the cage's
  units. The tooth takes under 1 GB with its cage in meters or inches, or at a far finer tolerance.
- **The error map** is the scan, colored from ivory (no error) through orange to red (the whole
  tolerance), and blue where triangles were kept. Each vertex's `quality` is its distance from the
  model.
- **`decode`** writes PLY, OBJ or STL, by the name's ending. Kept triangles overlap the faces around
  them and aren't welded to them, so only a model with none can be watertight.

The exit code is 1 for an input that can't be read or is refused, 2 for a wrong option, and 3 if an
output can't be written. On four cores, a scan of 4.3 million triangles takes about 4 s and 750 MB
to encode in a given cage, and 0.2 s to decode. src/model.stet describes the file format.

## Printing a replica

    ./relief decode tooth.frm --out replica.stl

This writes binary STL, with the triangles of the PLY file, in the scan's own units and position. The
first example's model gives 100,670 triangles, in 5,033,584 bytes. The same model always gives the
same bytes. A model of 4.3 million triangles takes about a second.

- **The tolerance holds for STL too.** Its coordinates are 32-bit floats, with about seven digits. A
  model is within 0.993 of the tolerance, which leaves 0.007 for rounding to them.
- **A model is refused as STL,** with exit code 1, if a vertex would move by that much, or a triangle
  can't be kept facing its way. It still decodes to PLY or OBJ. A model with no heights is much closer
  to its scan, so its vertices may move by up to a quarter of the tolerance.
- **Within 100,000 tolerances of the origin,** that only happens for units beyond about 10^±38, or for
  slivers that are thinner than the gap between floats. Further out, move the scan nearer and encode
  it again.
- **Older models,** made before `encode` left that room, have the same limit. They were only checked to
  the whole tolerance between the scan's vertices, so such a model's STL may in rare places be up to
  1.007 tolerances from the scan. Encode the scan again to be sure.

## Making a cage

    ./relief cage tooth.ply --tolerance 0.01 --out made.obj

This writes the cage that `encode` makes when it's given none, as OBJ or PLY by the name's ending.
It's the scan thinned to fewer faces, in the scan's units, so it follows the scan without enclosing
it. Encoding with that file gives the same model, error map and report as the one step does, and is
much quicker, since making a cage means trying several.

- **Without `--faces`,** the cage is chosen to make the model small at that tolerance and the default
  reach. If it would be smaller to keep every triangle, the cage has four faces or fewer.
- **With `--faces N`,** it has at most N faces, whatever the model's size. It usually has just N, or
  one fewer if it's closed and N is odd.
- **A scan with no more than N triangles,** or four without `--faces`, is its own cage, unless it
  would be refused as one.
- **Any scan that `encode` accepts will do,** however untidy. What the cage leaves out, such as loose
  specks and a strip along an open rim, keeps its triangles.

`demo/make_jaw.py` makes up a curved jaw of 625,000 triangles, with fourteen teeth and open ends.
These are its figures and the tooth's, with no cage given, on four cores:

| Scan | Tolerance | Faces | Bytes | Seconds | Bytes with every triangle kept |
|-|-:|-:|-:|-:|-:|
| tooth | 0.05 | 1,532 | 5,225 | 4 | 127,000 |
| tooth | 0.01 | 2,666 | 21,144 | 5 | 158,000 |
| tooth | 0.002 | 31,412 | 111,983 | 9 | 246,000 |
| tooth, `--cells 600` | 0.002 | 5,445 | 83,693 | 40 | 1,235,000 |
| jaw | 0.05 | 1,385 | 12,516 | 5 | 161,000 |
| jaw | 0.01 | 9,737 | 62,992 | 10 | 210,000 |
| jaw | 0.004 | 32,603 | 157,137 | 15 | 256,000 |
| jaw | 0.002 | 1 | 306,717 | 15 | 307,000 |

The tooth of 600 cells has 4.3 million triangles, and takes 1.2 GB. With a tolerance near its noise,
or a cage that doesn't suit it, a scan of that size can take over two minutes, or 4.5 GB.

## How far it can be trusted

The numbers are those of the rules in NOTES.md.

**The report's error is measured one way,** from the scan to the model. The other way, a face only
gets heights if all of its small triangles are within two tolerances of the scan.

**Proved,** for every input, short of running out of memory
- (1) Height-coded faces that share an edge of the cage get the same vertices along it, however many
  faces meet there. That their small triangles use each of those vertices is only tested.
- (2) Rounding a height moves it by at most 0.3 of the tolerance.
- (4) If a ray that's cast to fit a face misses or is ambiguous, that face uses the fallback.
  Telling a hit from a miss or an ambiguous ray is only tested.
- (4) The report lists just the faces that have no heights, each with its number and its reason, and
  `encode` only succeeds once the report is written. Rule 4 is proved in separate steps, and the few
  lines that join them are only tested.
- (5) A model whose checksum is wrong is refused. No file can crash `decode`, or the PLY, OBJ and STL
  parsers. But a model can decode to some 80,000 times its size, so a hostile one can use up memory.
- (6) No input is overwritten, unless another program moves files during the run. Each output is
  compared with the inputs before it's saved, and no other file is changed.
- (11) An STL file has each triangle of the mesh that's written, in order, with its rounded corners in
  order. That this is the same mesh as the PLY's is only tested, as are the header and the normals.

**Checked whenever STL is written.** It's proved that no file skips these checks.
- (11) Each rounded triangle faces within a right angle of the way that it does in the PLY, unless
  its corners are in line there.
- (12) Rounding moves no vertex by as much as the limit that it's given. That this is no more than
  the model has to spare is only tested.

**Checked whenever a cage is made**
- (9) No face has another's corner in the middle of a side. Any that still does is dropped, and it's
  proved that no made cage skips this check. That its coordinates are in range is only tested.

**Checked whenever a scan is encoded,** on the decoded model, before anything is saved. A failed check
stops the run. That they pass isn't proved, nor that `encode` can't crash in some other way.
- (1, 2, 4) The ray of each height is cast again, from each face that uses it. It hits one layer of
  the scan, within the tolerance of the decoded vertex.
- (3, 12) Every vertex of the scan is within 0.993 tolerances of the model.
- (3, 12) So is all of each triangle that spans several faces, or that may face away from the rays. If
  one isn't, it's kept, and the run goes on.
- (4, 5) The tolerance and the heights read back as they were written. So do the cage and the kept
  triangles, to within rounding. Each face's number is the one that it has in the cage's file.

**Only tested**
- (3, 12) The rest of the scan's triangles, which each lie in one face, are that close between their
  vertices too. A face's level is raised until their edges are, which settles their insides, but a
  run doesn't measure them again on the decoded model. The tests do.
- (1) A closed cage with no kept triangles decodes to a watertight mesh, for any mix of levels.
- (4) Kept triangles cover their whole face.
- (7) No point of the decoded model is over two tolerances from the scan. Each face is measured as
  it's fitted, but a run doesn't measure it again on the decoded model. The tests do. They also check
  that a seam, or a rim where the faces end, isn't taken for a hole.
- (8) A model is never larger than with every triangle kept, and otherwise size changes nothing,
  unless `encode` gives up on the cage.
- (9) `encode` accepts a made cage, for tangled and untidy scans too.
- (10) One step gives the same files and report as two. Both get their cage from one function, and a
  cage reads back exactly from its file.
- (13) The limits on a cage's rays, heights and cut edges. slow/unsuited_cages.py measures the memory.
- How many faces a made cage has, how small its model is, and that it earns its bytes.
- Which polygons, PLY files, cages and tolerances are refused, and that ordinary models aren't
  refused as STL.
- Ray casting and distances agree with trying every triangle, and distances with a separate check in
  Python. The checks above rely on them.
- The PLY or OBJ file that `decode` writes is the mesh that was checked.
- A model, a cage or an STL file is saved whole or not at all.
