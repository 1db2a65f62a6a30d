# Notes

## Open questions
- **Should the fallback be welded to the faces around it?** The spec only asks that height-coded
  faces share their edges. Fallback triangles overlap their height-coded neighbors and aren't joined
  to them, so a model that has any isn't watertight there.
- **Does the tolerance only cover sampled heights?** A ridge could then vanish between two samples.
  We read it more strictly, as rule 3 says.

## Rules that must always hold
1. Neighboring height-coded faces have exactly the same vertices along their shared edge.
2. Every stored height is within the tolerance of where its ray met the scan.
3. No ridge or pit is lost: every vertex of the scan is within the tolerance of the decoded model.
4. A face with a missed or ambiguous ray keeps the scan's own triangles, and the report lists it.
5. A model decodes to just what was encoded, and a damaged one is refused.
6. My scan and my cage are never overwritten.
