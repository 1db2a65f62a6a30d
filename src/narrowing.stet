// Rounds a mesh's points to 32-bit floats, without spoiling its shape.
import vectors
import ./mesh { Mesh, Point, Triangle }

pub type FloatPoint = vectors.Vec3<F32>

// Widening one sliver can turn over the next, so this may take a few rounds.
const max_rounds = 16

// Returns none if floats are too coarse to keep each point nearer than `max_shift`, and each
// triangle facing its way.
pub fn narrow(shape: Mesh, max_shift: F64) -> List<FloatPoint>? {
  require shape.is_whole()

  claim never panics
  claim if result is some(points) {
    points.size == shape.points.size
      and are_near(shape, points, max_shift)
      and every triangle in shape.triangles { faces_same_way(shape, points, triangle) }
  }

  var points = shape.points.map(position => position.to_f32())
  for _ in 0..max_rounds {
    turned = shape.triangles.filter(triangle => not faces_same_way(shape, points, triangle))
    if turned.is_empty() {
      return if are_near(shape, points, max_shift) { points } else { none }
    }

    for triangle in turned {
      // Widening a neighbor may have mended it.
      if not faces_same_way(shape, points, triangle) { widen(shape, edit points, triangle) }
    }
  }

  none
}

// This works in doubles, since a float could lose all of a sliver's area, or overflow.
pub inline fn normal(corners: [FloatPoint; 3]) -> Point {
  mesh.normal([corners[0].to_f64(), corners[1].to_f64(), corners[2].to_f64()])
}

// This is false for a point that's beyond the range of floats.
fn are_near(shape: Mesh, points: [FloatPoint], max_shift: F64) -> Bool {
  every at, exact in shape.points { ((points[at].to_f64() - exact) / max_shift).length() < 1.0 }
}

fn faces_same_way(shape: Mesh, points: [FloatPoint], triangle: Triangle) -> Bool {
  [a, b, c] = triangle
  exact = [shape.points[a], shape.points[b], shape.points[c]]
  normal([points[a], points[b], points[c]]).dot(mesh.normal(exact)) > 0.0 or is_in_line(exact)
}

// Whether a triangle's area is no more than a double's rounding, so that it faces no way. That's
// common, since a model's corners are rounded to a grid and then scaled.
fn is_in_line(corners: [Point; 3]) -> Bool {
  [a, b, c] = corners
  rounding = 16.0 * F64.epsilon() * a.abs().max(b.abs()).max(c.abs()).max_abs_component()
  mesh.normal(corners).length() <= rounding * max((b - a).length(), (c - a).length())
}

// Moves each corner one float away from its opposite side. If only one moved, a neighbor could keep
// moving it back.
fn widen(shape: Mesh, edit points: List<FloatPoint>, triangle: Triangle) {
  [a, b, c] = triangle
  out = mesh.normal([shape.points[a], shape.points[b], shape.points[c]])
  for (corner, from, to) in [(a, b, c), (b, c, a), (c, a, b)] {
    var side = points[to].to_f64() - points[from].to_f64()
    if side == Point.zero() { side = shape.points[to] - shape.points[from] }
    (at, away) = (points[corner], out.cross(side))
    points[corner] = vectors.vec3(step(at.x, away.x), step(at.y, away.y), step(at.z, away.z))
  }
}

fn step(part: F32, direction: F64) -> F32 {
  if direction == 0.0 { return part }
  part.nextafter(if direction > 0.0 { F32.infinity() } else { -F32.infinity() })
}
