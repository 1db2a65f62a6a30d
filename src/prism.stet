// The space that the rays from one face of the cage sweep through.
import extra/space
import extra/space/shapes
import ./lattice { Spot, span }
import ./mesh { Point }
import ./surface { Ray }

const max_newton_steps = 16

// A point this close to a face's side, as a fraction of the face, counts as being on it. Otherwise
// rounding could leave a point in neither of two neighbors.
const side_margin = 1e-7

const max_boxes = 32

// This allows for rounding.
const box_margin = 0.01

// If the corners' directions nearly cancel, the rays between them may point any way.
const min_blend = 0.25

pub data Prism { corners: [Point; 3], directions: [Point; 3] }

// The ray that passes through a point, and the point's height on it. `weights` says how much of
// each corner the ray has. One of them is negative if the point is beyond the opposite side.
pub data Location { weights: [F64; 3], height: F64, direction: Point }

pub fn Location.is_beyond_side(self, opposite_corner: Int) -> Bool {
  @weights[opposite_corner] < -side_margin
}

pub fn Location.is_within(self, reach: F64) -> Bool {
  @height.abs() <= reach and @weights.all(weight => weight >= -side_margin)
}

// On a side, one weight is zero and the order of the other two terms doesn't matter. So both faces
// that share the side get the very same ray, with no difference in rounding.
inline fn blend(values: [Point; 3], weights: [F64; 3]) -> Point {
  values[0] * weights[0] + values[1] * weights[1] + values[2] * weights[2]
}

pub inline fn Prism.ray(self, spot: Spot) -> Ray {
  whole = F64(span)
  weights = [F64(span - spot.u - spot.v) / whole, F64(spot.u) / whole, F64(spot.v) / whole]
  Ray {
    origin: blend(@corners, weights),
    direction: blend(@directions, weights).normalize_or_zero(),
  }
}

// Returns boxes that together hold every ray, up to `reach` on either side of the face. Long rays
// get a chain of small boxes, since a single one would hold much that they never come near.
pub fn Prism.boxes(self, reach: F64, max_count: Int = max_boxes) -> List<space.Bounds<F64>> {
  if @directions.all(direction => direction == Point.zero()) { return [] }  // It has no rays.

  // A ray's direction is a blend of the corners', which is scaled up from at least this length.
  shortest = surface.closest_point(@directions, Point.zero()).length()
  face_box = space.Bounds.from_points(@corners)
  if shortest < min_blend { return [face_box.expand(reach)] }

  furthest = reach / shortest
  count = (furthest / face_box.size().length()).ceil().to_int_clamped(1, min(max_count, max_boxes))
  joints = List.filled_by(count + 1, at => {
    space.Bounds.from_points(@moved(furthest * (2.0 * F64(at) / F64(count) - 1.0)))
  })

  List.filled_by(count, at => joints[at].union(joints[at + 1]).expand(box_margin))
}

// Returns the corners, each moved `t` times its direction.
inline fn Prism.moved(self, t: F64) -> [Point; 3] {
  var found = @corners
  for at, edit corner in found { corner += @directions[at] * t }
  found
}

// Finds the ray through a point, as if the face went on past its sides. Returns none if the search
// doesn't settle, as it may not where rays cross, or if the face has no area.
pub fn Prism.locate(self, position: Point) -> Location? {
  // Move each corner t times its direction. The moved triangle's plane passes through the point
  // when a cubic in t is zero.
  (edge_u, edge_v) = (@corners[1] - @corners[0], @corners[2] - @corners[0])
  (spread_u, spread_v) = (@directions[1] - @directions[0], @directions[2] - @directions[0])
  flat = edge_u.cross(edge_v)
  linear = edge_u.cross(spread_v) + spread_u.cross(edge_v)
  square = spread_u.cross(spread_v)
  (offset, lift) = (position - @corners[0], @directions[0])
  cubic = [
    flat.dot(offset),
    linear.dot(offset) - flat.dot(lift),
    square.dot(offset) - linear.dot(lift),
    -square.dot(lift),
  ]

  guess = cubic[0] / flat.dot(mesh.center(@directions))
  t = try root_near(cubic, guess, 1e-7 * (1.0 + offset.max_abs_component()))
  [a, b, c] = @moved(t)
  found = try shapes.barycentric(position, a, b, c)
  weights = [found.x, found.y, found.z]
  direction = blend(@directions, weights)
  Location { weights, height: t * direction.length(), direction }
}

// Newton's method. The cubic's constant term comes first.
inline fn root_near(cubic: [F64; 4], guess: F64, precision: F64) -> F64? {
  var t = guess
  for _ in 0..max_newton_steps {
    value = cubic[0] + t * (cubic[1] + t * (cubic[2] + t * cubic[3]))
    slope = cubic[1] + t * (2.0 * cubic[2] + t * 3.0 * cubic[3])
    change = value / slope
    t -= change
    if change.abs() <= precision { return t }
  }

  none
}
