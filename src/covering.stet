// Finds out whether a whole triangle is within some limit of a surface, and not just its corners.
//
// The points that are within the limit of one triangle make a convex region. So a convex piece
// is covered if all its corners are close to the same triangle of the surface, and the job is to
// cut the triangle into such pieces. A poor cut only costs time.
import parallel
import ./budget
import ./mesh { Mesh, Point }
import ./surface { Surface }

// A convex polygon.
type Piece = List<Point>

// Returns those of the chosen triangles that aren't covered.
pub fn uncovered(shape: Mesh, chosen: [u32], by: Surface) -> List<u32> {
  // `parallel.filter` would give a few large triangles to one core.
  found: List<u32?> =
    parallel.map(chosen, at => if is_covered(shape.corners(at), by) { none } else { at })
  found.filter_map(at => at)
}

// Whether all of a triangle is within `budget.max_error`. It may also say no to one that only just
// passes.
pub fn is_covered(triangle: [Point; 3], by: Surface) -> Bool {
  is_within(triangle, by, budget.max_error)
}

// The same for any limit.
pub fn is_within(triangle: [Point; 3], by: Surface, limit: F64) -> Bool {
  var waiting: List<Piece> = [triangle.list()]

  // Far more cuts than it has been seen to need, so that rounding can't keep it going.
  for _ in 0..4096 + 64 * by.mesh.triangles.size {
    piece = waiting.pop() else return true
    center = center_of(piece)
    nearest = by.nearest(center, budget.max_center_fraction * limit) else return false
    (corner, foot) = corner_beyond(piece, by.mesh.corners(nearest.triangle), limit) else continue

    // Cut where the nearest triangle ends, but leave the center on its side.
    outward = corner - foot
    waiting.append(
      cut(piece, if (center - foot).dot(outward) > 0.0 { center } else { foot }, outward)
    )
  }

  false
}

fn center_of(piece: [Point]) -> Point {
  var offset = Point.zero()
  for corner in piece { offset += corner - piece[0] }
  piece[0] + offset / F64(piece.size)
}

// Returns the corner that's furthest from a triangle, and the triangle's nearest point to it.
// Returns none if every corner is within the limit.
fn corner_beyond(piece: Piece, triangle: [Point; 3], limit: F64) -> (Point, Point)? {
  var found: (Point, Point)? = none, furthest = limit * limit
  for corner in piece {
    foot = surface.closest_point(triangle, corner)
    square = (corner - foot).length_squared()
    if square > furthest { (found, furthest) = ((corner, foot), square) }
  }

  found
}

// Returns the parts of a piece that are on each side of a plane.
fn cut(piece: Piece, through: Point, normal: Point) -> List<Piece> {
  var parts: List<Piece> = [[], []]
  for at, from in piece {
    to = piece[(at + 1) % piece.size]
    (start, end) = ((from - through).dot(normal), (to - through).dot(normal))
    parts[Int(start > 0.0)].push(from)
    if (start > 0.0) != (end > 0.0) {
      crossing = from + (to - from) * (start / (start - end))
      for edit part in parts { part.push(crossing) }
    }
  }

  parts.retain(part => not part.is_empty())
  parts
}
