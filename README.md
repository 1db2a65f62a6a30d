# relief

`relief` is a command that makes a detailed 3D scan of a fossil small enough to share, without losing
its fine ridges and pits. You choose a *tolerance*, such as 0.01 mm, and every point of the scan stays
within that distance of what you get back.

It stores the scan as heights above a coarse mesh, the *cage*, which it makes unless you give it one.
It subdivides each face of the cage only as far as the detail there needs, and casts a ray from each
new vertex to find the scan's height. Where an overhang, a hole or a very sharp groove defeats that,
the face keeps the scan's own triangles, which is called the *fallback*. The result is a *model*.

## Storing a scan and getting it back

You need Stet to build the program, and Python 3 to make up a scan of a molar. Run these commands from
the top of the project:

    stet build -o tmp/relief
    cd tmp
    python3 ../demo/make_tooth.py
    ./relief encode tooth.ply --tolerance 0.01 --out tooth.frm --map errors.ply
    ./relief decode tooth.frm --out decoded.ply

`encode` stores the 9 MB scan in a model of 21 KB, tooth.frm, and `decode` turns that back into a mesh.
`encode` also writes an error map, and prints this report:

    scan       239869 vertices, 479689 triangles
    cage       2666 faces: 2666 height-coded, 0 fallback
    levels     3 at 0, 401 at 1, 1757 at 2, 421 at 3, 67 at 4, 16 at 5, 1 at 6
    stored     50303 heights, 102 ordinary triangles
    model      21144 bytes, 0.71 bits for each vertex of the scan
    tolerance  0.01
    error      largest 0.0099, mean 0.0025
    reach      0.5581
    unreached  48 vertices of the scan

Your own scan may be PLY, OBJ or STL, as text or binary, and only its shape is kept. The tolerance is in
the scan's units. Keep it above the scanner's noise, or the model stores the noise.

`decode` writes PLY, OBJ or STL, by the ending of the name that you give it. Kept triangles overlap the
faces around them and aren't welded to them, so only a model with none can be watertight.

## Reading the report and the error map

A face's *level* says how finely it was subdivided. At level n it has 4^n triangles, and a few more
along the edge of a finer neighbor. The *ordinary triangles* are those that were kept from the scan.

The *error* is measured one way, from the scan's vertices to the model. Between the vertices it may be
larger than the report's largest, up to the tolerance. The error map shows it on the scan, colored from
ivory (no error) through orange to red (the whole tolerance), and blue where triangles were kept. Each
vertex's `quality` in that file is its distance from the model.

The *reach* is how far rays look to each side of the cage, which by default is about three times the gap
to the scan. Vertices that no ray reaches keep their triangles. Raise it with `--reach` if a deep pit
uses the fallback, and lower it if rays hit a neighboring tooth.

The report ends with a line for each face that uses the fallback, which gives one of five reasons:

| Reason | What it means |
|-|-|
| `a ray missed the scan` | The scan ends or has a hole there, or is beyond the reach. |
| `a ray hit more than one layer` | The scan has an overhang there, or another surface within the reach. |
| `no level met the tolerance` | The scan is too sharp or too rough there for heights to follow. |
| `the scan has a hole` | The face has no other reason, but its heights would cover an opening. |
| `its triangles are smaller` | The face has no other reason, but the whole model keeps every triangle. |

So a pit, a tunnel, a hole or a notch in the scan's rim stays open, whatever the cage and the reach, if
a lid over it would have any point over two tolerances from the scan. A narrower opening may be kept or
closed. A cavity that the scan itself seals needs no fallback.

A model keeps every triangle if that takes fewer bytes than heights do, as happens when the tolerance is
fine for the scan's spacing.

## Using your own cage

Name the cage after the scan, in any of the same formats. The demo wrote one, which gives a model of
53 KB:

    ./relief encode tooth.ply cage.obj --tolerance 0.01 --out caged.frm --map errors.ply

Some of its faces use the fallback, and the report lists them like this:

    fallback   face 288 at (-2.5192, -0.5083, 9.3150): no level met the tolerance

A cage that doesn't suit the scan isn't refused, and costs bytes but not the machine's memory. If its
rays are too crowded to try, or it would need far more heights than the scan has vertices, `encode`
gives up on it and keeps every triangle, without comparing sizes. So if a report has no heights, check
the cage's units. The tooth takes under 1 GB with its cage in meters or inches, or at a far finer
tolerance.

## Making a cage

    ./relief cage tooth.ply --tolerance 0.01 --out made.obj

This writes the cage that `encode` makes when it's given none, as OBJ or PLY by the name's ending.
It's the scan thinned to fewer faces, in the scan's units, so it follows the scan without enclosing
it. Encoding with that file gives the same model, error map and report as the one step does, and is
much quicker, since making a cage means trying several.

Any scan that `encode` accepts will do, however untidy. What the cage leaves out, such as loose specks
and a strip along an open rim, keeps its triangles.

The cage is chosen to make the model small at that tolerance and the default reach. If it would be
smaller to keep every triangle, the cage has four faces or fewer. With `--faces N`, it has at most N
faces, whatever the model's size. It usually has just N, or one fewer if it's closed and N is odd. A
scan with no more than N triangles, or four without `--faces`, is its own cage, unless it would be
refused as one.

## Printing a replica

    ./relief decode tooth.frm --out replica.stl

This writes binary STL, with the triangles of the PLY file, in the scan's own units and position. The
first example's model gives 100,670 triangles, in 5,033,584 bytes. The same model always gives the
same bytes.

The tolerance holds for STL too. Its coordinates are 32-bit floats, with about seven digits. A model is
within 0.993 of the tolerance, which leaves 0.007 for rounding to them. A model with no heights is much
closer to its scan, so its vertices may move by up to a quarter of the tolerance.

A model is refused as STL if a vertex would move by that much, or a triangle can't be kept facing its
way. It still decodes to PLY or OBJ. Within 100,000 tolerances of the origin, that only happens for units
beyond about 10^±38, or for slivers that are thinner than the gap between floats. Further out, move the
scan nearer and encode it again.

Older models, made before `encode` left that room, still print. They were only checked to the whole
tolerance between the scan's vertices, so such a model's STL may in rare places be up to 1.007
tolerances from the scan. Encode the scan again to be sure.

## Sizes and times

`demo/make_jaw.py` makes up a curved jaw of 625,000 triangles, with fourteen teeth and open ends.
These are its figures and the tooth's, with no cage given, on four cores:

| Scan | Tolerance | Faces | Bytes | Seconds | Bytes with every triangle kept |
|-|-:|-:|-:|-:|-:|
| tooth | 0.05 | 1,532 | 5,225 | 4 | 127,000 |
| tooth | 0.01 | 2,666 | 21,144 | 5 | 158,000 |
| tooth | 0.002 | 31,412 | 111,983 | 9 | 246,000 |
| tooth, `--cells 600` | 0.002 | 5,445 | 83,693 | 40 | 1,235,000 |
| jaw | 0.05 | 1,385 | 12,516 | 5 | 161,000 |
| jaw | 0.01 | 9,737 | 62,992 | 10 | 210,000 |
| jaw | 0.004 | 32,603 | 157,137 | 15 | 256,000 |
| jaw | 0.002 | 1 | 306,717 | 15 | 307,000 |

The tooth of 600 cells has 4.3 million triangles, and takes 1.2 GB with no cage. In a given cage, it
takes about 4 s and 750 MB to encode, and 0.2 s to decode. A model of 4.3 million triangles takes about
a second to write as STL.

## What is refused

The exit code is 1 for an input that can't be read or is refused, 2 for a wrong option, and 3 if an
output can't be written.

- A PLY file is refused if anything but white space follows the last row that its header counts.
- A polygon is refused as concave if its fan, the triangles around its first corner, has one that faces
  against the polygon as a whole. Export such a mesh as triangles.
- A cage is refused if a face has another's corner in the middle of a side, since it would decode with
  a crack. That means a side that no other face shares, and a corner that's within a thousandth of the
  side's length from it, but not that near either of its ends.
- A tolerance is refused if it's larger than the diagonal of the box around the scan, or if a coordinate
  is over 2^40 times as large as it.
- Some files that other programs read are refused too: one with `nan` in an unused vertex, an OBJ file
  with a line that's continued with a backslash, text STL in capitals or with a byte order mark, and
  binary STL with bytes after its end.

## Known limits

- With no cage, some scans take minutes. A depth camera's grid of 640 by 480 pixels, with its unseen
  pixels at the origin, took 80 s. A slab of a million triangles, whose base is one polygon, was stopped
  at 130 s.
- A scan of 4.3 million triangles can take over two minutes, or 4.5 GB, with a tolerance near its noise
  or a cage that doesn't suit it.
- Dust can cost a scan all of its heights. With 1,000 specks around it, the demo's `--intact` tooth
  takes 166 KB in place of 20 KB.
- A PLY file's `tristrips` aren't read, and are silently lost if it has faces too.
- Each file is saved whole or not at all, but the error map is saved first. If the model can't be saved,
  the error map has already been replaced.
- A model can decode to some 80,000 times its size, so a hostile one can use up memory.

## What is proved and what is only tested

### Proved

These hold for every input, short of running out of memory.

- Height-coded faces that share an edge of the cage get the same vertices along it, however many faces
  meet there. That their small triangles use each of those vertices is only tested.
- Rounding a height moves it by at most 0.3 of the tolerance.
- If a ray that's cast to fit a face misses or is ambiguous, that face uses the fallback. Telling a hit
  from a miss or an ambiguous ray is only tested.
- The report lists just the faces that have no heights, each with its number and its reason, and
  `encode` only succeeds once the report is written. The way from a bad ray to its line in the report is
  proved in separate steps, and the few lines that join them are only tested.
- A model whose checksum is wrong is refused. No file can crash `decode`, or the PLY, OBJ and STL
  parsers.
- No input is overwritten, unless another program moves files during the run. Each output is compared
  with the inputs before it's saved, and no other file is changed.
- An STL file has each triangle of the mesh that's written, in order, with its rounded corners in
  order. That this is the same mesh as the PLY's is only tested, as are the header and the normals.

### Checked on every run

`encode` decodes its own model, and checks these things before it saves anything. A failed check stops
the run. It isn't proved that they pass, nor that `encode` can't crash in some other way.

- The ray of each height is cast again, from each face that uses it. It hits one layer of the scan,
  within the tolerance of the decoded vertex.
- Every vertex of the scan is within 0.993 tolerances of the model.
- So is all of each triangle that spans several faces, or that may face away from the rays. If one
  isn't, it's kept, and the run goes on.
- The tolerance and the heights read back as they were written. So do the cage and the kept triangles,
  to within rounding. Each face's number is the one that it has in the cage's file.

It's proved that no STL file and no made cage skips the checks below.

- Each triangle of an STL file faces within a right angle of the way that it does in the PLY, unless its
  corners are in line there.
- Rounding to STL moves no vertex by as much as the limit that it's given. That this is no more than the
  model has to spare is only tested.
- No face of a made cage has another's corner in the middle of a side. Any that still does is dropped.
  That its coordinates are in range is only tested.

### Only tested

- The rest of the scan's triangles, which each lie in one face, are within 0.993 tolerances of the model
  between their vertices too. A face's level is raised until their edges are, which settles their
  insides, but a run doesn't measure them again on the decoded model. The tests do.
- No point of the decoded model is over two tolerances from the scan, so no wide opening gets a lid.
  Each face is measured as it's fitted, but a run doesn't measure it again on the decoded model. The
  tests do. They also check that a seam, or a rim where the faces end, isn't taken for a hole.
- A closed cage with no kept triangles decodes to a watertight mesh, for any mix of levels.
- The triangles that a fallback face keeps cover the whole face.
- A model is never larger than with every triangle kept, and otherwise size changes nothing, unless
  `encode` gives up on the cage.
- `encode` accepts a made cage, for tangled and untidy scans too.
- Encoding with no cage gives the same files and report as making the cage first. Both get their cage
  from one function, and a cage reads back exactly from its file.
- A made cage has the number of faces that this page says, makes a small model, and earns its bytes.
- A cage that doesn't suit its scan is held to limits on its rays, heights and cut edges.
  slow/unsuited_cages.py measures the memory.
- The right polygons, PLY files, cages and tolerances are refused, and ordinary models aren't refused as
  STL.
- Ray casting and distances agree with trying every triangle, and distances agree with a separate check
  in Python. The checks above rely on them.
- The PLY or OBJ file that `decode` writes is the mesh that was checked.
- A model, a cage or an STL file is saved whole or not at all.

## Working on the code

`stet prove` proves the claims, and `stet test --scripts` runs the tests. NOTES.md has the rules that
must always hold. These are good places to start in src/:

- main.stet is the command. Its tests are in main.tests, and in a file for each of the three commands.
- model.stet describes the file format, and budget.stet says why a scan stays within the tolerance.
- encoder.stet makes a model and checks it. It calls fit.stet, which gives each vertex of the scan to a
  face (owners.stet), shares out the edges (sharing.stet), finds each face's level (survey.stet), leaves
  holes open (holes.stet), and chooses the triangles to keep (remainder.stet).
- caging.stet makes a cage, and search.stet chooses the one that makes the model small.
