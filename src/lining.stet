// A quick way to show that a whole triangle is near a surface, which works for nearly all of a
// model's. covering.stet settles the rest, but takes several times as long.
//
// Think of the triangle as the middle of a slab. Say that the surface is in the slab somewhere, and
// doesn't end there, turn back or leave by the top or the bottom. Then it runs all the way across.
import ./mesh { Point }
import ./rim { Rim }
import ./surface { Surface }

// The search covers a ball, which around a sliver would hold far more than the slab does. So twice
// the triangle's area has to be this much of the square of its radius.
const min_plumpness = 0.1

// `out` is the triangle's unit normal. Each item of `inward` is square to the side that starts at
// the same item of `corners`.
data Slab { corners: [Point; 3], inward: [Point; 3], out: Point, half_height: F64 }

// If this is true, each point of the triangle is within `limit` of the surface. If it's false, they
// still may be. `rim` is that surface's.
pub simd fn is_lined(triangle: [Point; 3], by: Surface, rim: Rim, limit: F64) -> Bool {
  [a, b, c] = triangle
  (center, normal) = (mesh.center(triangle), mesh.normal(triangle))
  square = max(
    (a - center).length_squared(),
    max((b - center).length_squared(), (c - center).length_squared()),
  )

  if normal.length() <= min_plumpness * square { return false }

  out = normal / normal.length()
  inward = [out.cross(b - a), out.cross(c - b), out.cross(a - c)]
  slab = Slab { corners: triangle, inward, out, half_height: limit }
  radius = (square + limit * limit).sqrt()

  var is_entered = false, is_broken = false
  rim.each_near(center, radius, edge => {
    if not slab.is_clear_of([edge.from, edge.to]) and slab.is_in_way(edge.from, edge.to) {
      is_broken = true
    }
  })

  by.each_near(center, radius, other => {
    if is_broken or slab.is_clear_of(other) { return }
    is_broken = mesh.normal(other).dot(out) < 0.0
      or slab.is_crossed_at(limit, other)
      or slab.is_crossed_at(-limit, other)
    is_entered = is_entered or slab.has_over(center, other)
  })

  is_entered and not is_broken
}

inline fn Slab.height_of(self, position: Point) -> F64 { (position - @corners[0]).dot(@out) }

// Whether a triangle or an edge is wholly beyond one of the slab's five faces.
inline fn Slab.is_clear_of(self, other: [Point]) -> Bool {
  @are_beside(other)
    or other.all(at => @height_of(at) > @half_height)
    or other.all(at => @height_of(at) < -@half_height)
}

inline fn Slab.are_beside(self, points: [Point]) -> Bool {
  [0, 1, 2].any(side => points.all(at => (at - @corners[side]).dot(@inward[side]) < 0.0))
}

// Whether a triangle passes through some height, between the slab's sides.
inline fn Slab.is_crossed_at(self, height: F64, other: [Point; 3]) -> Bool {
  var ends = [Point.zero(); 2], is_met = false
  for at, from in other {
    to = other[(at + 1) % 3]
    (start, end) = (@height_of(from) - height, @height_of(to) - height)
    if (start > 0.0) != (end > 0.0) {
      ends[Int(start > 0.0)] = from + (to - from) * (start / (start - end))
      is_met = true
    }
  }

  is_met and @is_in_way(ends[0], ends[1])
}

// Whether the line between two points passes between the slab's sides, at any height.
inline fn Slab.is_in_way(self, from: Point, to: Point) -> Bool {
  across = @out.cross(to - from)
  not (@are_beside([from, to])
    or @corners.all(at => (at - from).dot(across) > 0.0)
    or @corners.all(at => (at - from).dot(across) < 0.0))
}

// Whether a triangle is in the slab straight over or under a point.
inline fn Slab.has_over(self, position: Point, other: [Point; 3]) -> Bool {
  (a, b, c) = (other[0] - position, other[1] - position, other[2] - position)
  normal = mesh.normal(other)
  [a.cross(b), b.cross(c), c.cross(a)].all(part => part.dot(@out) > 0.0)
    and a.dot(normal).abs() < @half_height * normal.dot(@out)
}
