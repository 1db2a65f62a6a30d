# relief

Stores a detailed scan of a fossil as heights above a coarse mesh, the *cage*. Each face of the cage
is subdivided only as far as its ridges and pits need. Where an overhang, a hole or a very sharp
groove defeats that, the face keeps the scan's own triangles.

## Try it

    stet build -o tmp/relief
    cd tmp
    python3 ../demo/make_tooth.py
    ./relief encode tooth.ply cage.obj --tolerance 0.01 --out tooth.frm --map errors.ply
    ./relief decode tooth.frm --out decoded.ply

That makes up a 9 MB scan of a molar, stores it in 50 KB to within 0.01 mm, and reports:

    scan       239869 vertices, 479689 triangles
    cage       1200 faces: 1188 height-coded, 12 fallback
    levels     77 at 1, 494 at 2, 217 at 3, 283 at 4, 89 at 5, 21 at 6, 7 at 7
    stored     196721 heights, 5639 ordinary triangles
    model      49644 bytes, 1.66 bits for each vertex of the scan
    tolerance  0.01
    error      largest 0.0099, mean 0.0023
    reach      1.7813
    unreached  0 vertices of the scan
    fallback   face 288 at (-2.5192, -0.5083, 9.3150): no level met the tolerance
    fallback   face 292 at (0.4825, -0.4817, 9.1183): no level met the tolerance
    fallback   face 509 at (0.4725, -8.9675, 0.4725): a ray missed the scan
    ...

- **The scan and the cage** may be PLY, OBJ or STL, as text or binary. Only their shape is kept.
- **The tolerance** is in the scan's units. Keep it above the scanner's noise, or the model stores
  the noise.
- **A face at level n** has 4^n triangles, and a few more along the edge of a finer neighbor.
- **Rays** look `--reach` to each side of the cage, which by default is about three times the gap
  to the scan. Raise it if a deep pit is missed, and lower it if rays hit a neighboring tooth.
  Unreached vertices keep their triangles.
- **The error map** is the scan, colored from ivory (no error) through orange to red (the whole
  tolerance), and blue where triangles were kept. Each vertex's `quality` is its distance from the
  model.
- **`decode`** writes PLY or OBJ, by the name's ending. Kept triangles overlap the faces around them
  and aren't welded to them, so only a model with none can be watertight.

The exit code is 1 for an input that can't be read, 2 for a wrong option, and 3 if an output can't
be written. On four cores, a scan of 4.3 million triangles takes 1.5 s and 600 MB to encode, and
0.1 s to decode. src/model.stet describes the file format.

## How far it can be trusted

**Proved**
- Rounding a height moves it by at most 0.3 of the tolerance.
- Two faces that are given the same edge, in opposite directions, use the same vertex at each place
  along it. That they're given the same edge is only tested.
- A missed or ambiguous ray never gives a height. The list of fallback faces has every face that's
  stored without heights, and no other, and one line is made for each. Classifying a ray, passing
  its failure on to its face, and wording and printing the lines are only tested.
- No file can make the PLY, OBJ or STL parser panic, short of running out of memory.
- A model whose checksum is wrong is refused.

**Checked on every run,** before anything is saved
- The model is decoded, and every vertex of the scan is within the tolerance of it.
- The heights read back as they were written, and neighbors agree on each height that they share.

**Only tested**
- A closed cage with no fallback decodes to a watertight mesh, for any mix of levels.
- Rays between the stored heights also hit within the tolerance of the model, and the model's
  vertices are within the tolerance of the scan.
- Ray casting and distances agree with trying every triangle, and with a separate check in Python.
- Kept triangles cover their whole face.
- A damaged model doesn't crash the decoder, even with a matching checksum. But a model can honestly
  decode to some 50,000 times its size, so a hostile one can use up memory.
- An input is never overwritten, and a model is saved whole or not at all.
