// The report that `encode` prints.
import ./encoder { Encoded }
import ./lattice { max_level }
import ./mesh { Mesh }

pub fn text(scan: Mesh, found: Encoded) -> Text {
  (fit, faces) = (found.fit, found.frame.face_count())
  coded_count = faces - fit.fallbacks.size
  distances = found.deviations.map(deviation => deviation.distance)
  largest = distances.max_by(distance => distance) else panic("a scan has vertices")
  mean = distances.sum() / F64(distances.size)
  bits = 8.0 * F64(found.bytes.size) / F64(scan.points.size)

  var lines = [
    "scan       {scan.points.size} vertices, {scan.triangles.size} triangles",
    "cage       {faces} faces: {coded_count} height-coded, {fit.fallbacks.size} fallback",
    "levels     {level_counts(found)}",
    "stored     {fit.relief.heights.size} heights, {fit.kept.triangles.size} ordinary triangles",
    "model      {found.bytes.size} bytes, {bits.to_fixed(2)} bits for each vertex of the scan",
    "tolerance  {found.tolerance}",
    "error      largest {length(largest, found)}, mean {length(mean, found)}",
    "reach      {length(found.reach / found.tolerance, found)}",
    "unreached  {fit.stray_count} vertices of the scan",
  ].list()

  lines.append(fallback_lines(found))
  lines.join("\n") + "\n"
}

fn level_counts(found: Encoded) -> Text {
  var parts = List<Text>()
  for level in 0..=max_level {
    count = found.fit.relief.levels.count(other => other == level)
    if count > 0 { parts.push("{count} at {level}") }
  }

  if parts.is_empty() { "none" } else { parts.join(", ") }
}

// Faces are numbered from 1, in the order of the cage's file.
fn fallback_lines(found: Encoded) -> List<Text> {
  claim result.size == found.fit.fallbacks.size

  found.fit.fallbacks.sorted_by(fallback => found.sources[fallback.face]).map(fallback => {
    at = mesh.center(found.frame.mesh.corners(fallback.face))
    place = "{length(at.x, found)}, {length(at.y, found)}, {length(at.z, found)}"
    "fallback   face {found.sources[fallback.face] + 1} at ({place}): {fallback.reason.description}"
  })
}

// Writes a length in the scan's units, with enough places to show a hundredth of the tolerance.
fn length(tolerances: F64, found: Encoded) -> Text {
  places = (2.0 - found.tolerance.log10()).ceil().to_int_clamped(0, 100)
  (tolerances * found.tolerance).to_fixed(places)
}
