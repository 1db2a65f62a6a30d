# Notes

## Open questions
- Should older models be refused as STL? They may use all of the tolerance, and not just 0.993 of it,
  so rounding could leave one 1.007 tolerances from its scan (rule 12). They aren't refused, since that
  would stop nearly every shared model from printing. Their files don't say that they're older, so
  refusing them would take a new version of the format.

## Rules that must always hold
1. Neighboring height-coded faces have exactly the same vertices along their shared edge.
2. Every stored height is within the tolerance of where its ray met the scan.
3. No ridge or pit is lost: every point of the scan, at a vertex or between them, is within the
   tolerance of the decoded model.
4. A face with a missed or ambiguous ray keeps the scan's own triangles, and the report lists it.
5. A model decodes to just what was encoded, and a damaged one is refused.
6. My scan and my cage are never overwritten.
7. Whatever the cage and the reach, no pit, tunnel, hole or notch gets a lid that's anywhere over two
   tolerances from my scan.
8. My model is never larger than it would be with every triangle kept.
9. A cage that the program makes is always accepted for its scan and tolerance.
10. Encoding without a cage gives exactly what making the cage and then encoding with it gives.
11. An STL file has the same triangles as the PLY, in the same order, each facing the same way.
12. Every point of my scan is within the tolerance of any STL file that's written. README.md gives the
    exception for older models.
13. A cage that doesn't suit my scan may cost bytes, but never the machine's memory.

## Other rules
- In choosing a cage, a model with no kept triangles is preferred if it's at most 5% larger, since it
  can be watertight.
- A cage that only serves to keep every triangle is usually the scan's first triangle, so it doesn't
  follow the scan's shape.
- A scan that's its own cage keeps the order of its triangles.
- With `--faces N`, a closed scan gets an open cage if N is under 4. Repeated triangles count once,
  and one with a repeated corner doesn't count. Hairline slivers or crossing triangles may leave a
  cage well short of N.
- A made cage leaves out loose pieces that have under a thousandth of the scan's area and a
  hundredth of its triangles, unless they're most of the scan or `--faces` needs them.
- A made cage's rim is drawn just inside the scan's, so a strip of triangles is usually kept there.
- A seam where the scan's file repeats its vertices doesn't split a made cage. Nor, usually, does a
  crack that's under a hundredth as wide as the scan's triangles.
- A ray only counts triangles that face the same way as the cage, so the far side of a thin bone is
  ignored. It's ambiguous if two such hits are over half the tolerance apart.
- The cage needn't quite enclose the scan, since rays look both ways.
- If the cage is wound the opposite way to the scan where the two are closest, it's turned inside
  out. Triangles that are wound against their own neighbors aren't mended, and tend to cause the
  fallback.
- A face's rays number at least half as many as the scan's vertices in it. An overhang that falls
  between them may be closed, if it's within the tolerance.
- A face usually uses the fallback for any gap that's over a quarter of the tolerance wide, since
  that may be the narrow end of a wide one.
- A face is listed with `the scan has a hole` wherever its heights would be about two tolerances or
  more from the scan. So a step whose wall wasn't scanned counts as a hole, as may a steep groove, or
  a ridge that's beyond the reach.
- A face also uses the fallback if no level meets the tolerance. It may always reach level 7, and
  goes on to at most level 10 while it has no more than about 32 heights for each scan vertex.
- A triangle of the scan that the heights turn out not to cover, such as the underside of a blister,
  is kept though no face uses the fallback. The report counts it among the ordinary triangles.
- If every triangle is kept for its size, the report's `reach` and `unreached` are still those of
  the rays that were cast.
- `encode` gives up on a cage if over 1,000 of its faces have rays near the average vertex of the scan.
  No ray is cast then, so every vertex is `unreached`.
- It also gives up past a million heights, plus 16 for each vertex of the scan and face of the cage.
  Either way, each face that has no reason yet is listed with `its triangles are smaller`, though the
  sizes weren't compared.
- If very thin faces cross very long triangles, some of those may be kept that heights could have held.
- A face that's over a few million tolerances wide may use the fallback where it needn't.
- A fallback face keeps the triangles that it reaches, and may keep some that are just beside them.
- The report numbers the cage's triangles from 1, in the file's order. A polygon counts as the fan
  of triangles around its first corner.
- A triangle of a fan has no area, and so can't fold over, if it's thinner than a millionth of its
  length. A bow tie whose halves cancel is refused as concave.
- Vertices that no triangle uses are dropped, and aren't in the error map. Vertices at the same
  position are joined in a cage and in an STL file.
- The cage and the kept triangles are rounded to a quarter of the tolerance, and heights to a half.
- A tolerance is refused if a coordinate is over 2^40 times as large.
- A model is refused as damaged if it has over 2^31 heights, or a mesh in it has that many vertices
  or triangles.
- The error map's `quality` is a 32-bit float, so it's 0 or infinite in units beyond about 10^±38.
- An STL file's coordinates are the nearest 32-bit floats, unless that would flatten a sliver or turn
  it over. Its corners then move outward a float at a time, in every triangle that shares them. If
  that doesn't settle within 16 rounds, the model is refused as STL.
- A triangle whose corners are in line in the PLY, to within a double's rounding, faces no way.
- An STL normal is that of the corners as they're written. So it's zeros just if those have no area.
- The same inputs give the same cage and the same model, on any number of cores.
- The error map is saved first and then the model, each whole or not at all.
- An output may be a pipe, but not the file or pipe that the report is printed to.
