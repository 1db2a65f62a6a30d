// The report that `encode` prints.
import ./encoder { Encoded }
import ./fit { Fallback }
import ./lattice { max_level }
import ./mesh { Mesh }

pub fn text(scan: Mesh, found: Encoded) -> Text { lines(scan, found).join("\n") + "\n" }

fn lines(scan: Mesh, found: Encoded) -> List<Text> {
  // After the summary, there's a line for each fallback face, and nothing else.
  claim result.size == 9 + found.fit.fallbacks.size
  claim every fallback in found.fit.fallbacks {
    any line in result { names(line, fallback, found.sources) }
  }

  (fitted, faces) = (found.fit, found.cage.face_count())
  coded_count = faces - fitted.fallbacks.size
  distances = found.deviations.map(deviation => deviation.distance_in_tolerances)
  largest = distances.max_by(distance => distance) else panic("a scan has vertices")
  mean = distances.sum() / F64(distances.size)
  bits = 8.0 * F64(found.bytes.size) / F64(scan.points.size)

  summary = [
    "scan       {scan.points.size} vertices, {scan.triangles.size} triangles",
    "cage       {faces} faces: {coded_count} height-coded, {fitted.fallbacks.size} fallback",
    "levels     {level_counts(found)}",
    "stored     {fitted.relief.heights.size} heights, {fitted.kept.triangles.size} ordinary triangles",
    "model      {found.bytes.size} bytes, {bits.to_fixed(2)} bits for each vertex of the scan",
    "tolerance  {found.tolerance}",
    "error      largest {length(largest, found)}, mean {length(mean, found)}",
    "reach      {length(found.reach_in_units / found.tolerance, found)}",
    "unreached  {fitted.stray_count} vertices of the scan",
  ].list()

  summary + fallback_lines(found)
}

// Whether a line gives a face's number in the cage's file, counting from 1, and its reason.
spec fn names(line: Text, fallback: Fallback, sources: [Int]) -> Bool {
  sources.get(fallback.face) is some(source)
    and ("fallback   face ".bytes + signed_decimal(source + 1) + " at (".bytes).is_prefix_of(
      line.bytes
    )
    and line.bytes.ends_with(fallback.reason.description)
}

fn level_counts(found: Encoded) -> Text {
  var parts = List<Text>()
  for level in 0..=max_level {
    count = found.fit.relief.levels.count(other => other == level)
    if count > 0 { parts.push("{count} at {level}") }
  }

  if parts.is_empty() { "none" } else { parts.join(", ") }
}

// They're in the order of the cage's file.
fn fallback_lines(found: Encoded) -> List<Text> {
  claim result.size == found.fit.fallbacks.size
  claim every fallback in found.fit.fallbacks {
    any line in result { names(line, fallback, found.sources) }
  }

  in_order = found.fit.fallbacks.sorted_by(fallback => found.sources[fallback.face])
  in_order.map(fallback => fallback_line(fallback, found))
}

fn fallback_line(fallback: Fallback, found: Encoded) -> Text {
  claim names(result, fallback, found.sources)

  at = mesh.center(found.cage.mesh.corners(fallback.face))
  place = "{length(at.x, found)}, {length(at.y, found)}, {length(at.z, found)}"
  "fallback   face {found.sources[fallback.face] + 1} at ({place}): {fallback.reason.description}"
}

// Writes a length in the scan's units, with enough places to show a hundredth of the tolerance.
fn length(tolerances: F64, found: Encoded) -> Text {
  places = (2.0 - found.tolerance.log10()).ceil().to_int_clamped(0, 100)
  (tolerances * found.tolerance).to_fixed(places)
}
