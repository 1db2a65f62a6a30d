# Notes

## Rules that must always hold
1. Neighboring height-coded faces have exactly the same vertices along their shared edge.
2. Every stored height is within the tolerance of where its ray met the scan.
3. No ridge or pit is lost: every point of my scan, at a vertex or between them, is within the tolerance
   of the decoded model, in any format. README.md gives the exception for older models as STL.
4. A face with a missed or ambiguous ray keeps the scan's own triangles, and the report lists it.
5. A model decodes to just what was encoded, and a damaged one is refused.
6. My scan and my cage are never overwritten.
7. Whatever the cage and the reach, no pit, tunnel, hole or notch gets a lid that's anywhere over two
   tolerances from my scan. Any face whose heights would be about that far off counts as having a hole,
   as one does over a step whose wall wasn't scanned, and may over a steep groove or a ridge that's
   beyond the reach. So, usually, does a face with a gap that's over a quarter of the tolerance wide,
   since that may be the narrow end of a wide one.
8. My model is never larger than it would be with every triangle kept.
9. A cage that the program makes is always accepted for its scan and tolerance.
10. Encoding without a cage gives exactly what making the cage and then encoding with it gives.
11. An STL file has the same triangles as the PLY, in the same order, each facing the same way.
12. A cage that doesn't suit my scan may cost bytes, but never the machine's memory.

## Other rules

### Reading a mesh
- Vertices that no triangle uses are dropped, and aren't in the error map. Vertices at the same
  position are joined in a cage and in an STL file.
- A polygon counts as its fan of triangles, and the report numbers the cage's triangles from 1, in the
  file's order.
- A triangle of a fan has no area, and so can't fold over, if it's thinner than a millionth of its
  length. A bow tie whose halves cancel is refused as concave.
- If the cage is wound the opposite way to the scan where the two are closest, it's turned inside
  out. Triangles that are wound against their own neighbors tend to cause the fallback.

### Making a cage
- A model with no kept triangles is preferred if it's at most 5% larger, since it can be watertight.
- A cage that only serves to keep every triangle is usually the scan's first triangle, so it doesn't
  follow the scan's shape.
- With `--faces N`, a closed scan gets an open cage if N is under 4. Repeated triangles count once,
  and one with a repeated corner doesn't count. Hairline slivers or crossing triangles may leave a
  cage well short of N.
- A loose piece is left out as a speck if it has under a thousandth of the scan's area and a hundredth
  of its triangles, unless such pieces are most of the scan or `--faces` needs them.
- A seam where the scan's file repeats its vertices doesn't split a made cage. Nor, usually, does a
  crack that's under a hundredth as wide as the scan's triangles.

### Heights and kept triangles
- A ray only counts triangles that face the same way as the cage, so the far side of a thin bone is
  ignored. It's ambiguous if two such hits are over half the tolerance apart.
- A face's rays number at least half as many as the scan's vertices in it. An overhang that falls
  between them may be closed, if it's within the tolerance.
- A face may always reach level 7, and goes on to at most level 10 while it has no more than about 32
  heights for each vertex of the scan.
- A face that's over a few million tolerances wide may use the fallback where it needn't.
- A fallback face keeps the triangles that it reaches, and may keep some that are just beside them.
- A triangle that the heights turn out not to cover, such as the underside of a blister, is kept though
  no face uses the fallback. So may some very long ones be, if very thin faces cross them.
- `encode` gives up on a cage past a million heights, plus 16 for each vertex of the scan and face of
  the cage. It also gives up if over 1,000 faces have rays near the average vertex of the scan. No ray
  is cast then, so every vertex is `unreached`.

### Writing files
- The cage and the kept triangles are rounded to a quarter of the tolerance, and heights to a half.
- A model is refused as damaged if it has over 2^31 heights, or a mesh in it has that many vertices
  or triangles.
- The error map's `quality` is a 32-bit float, so it's 0 or infinite in units beyond about 10^±38.
- An STL file's coordinates are the nearest 32-bit floats, unless that would flatten a sliver or turn
  it over. Its corners then move outward a float at a time, in every triangle that shares them. If
  that doesn't settle within 16 rounds, the model is refused as STL.
- A triangle whose corners are in line in the PLY, to within a double's rounding, faces no way. An STL
  normal is that of the corners as they're written, so it's zeros just if those have no area.
- The same inputs give the same cage and the same model, on any number of cores.
- An output may be a pipe, but not the file or pipe that the report is printed to.
