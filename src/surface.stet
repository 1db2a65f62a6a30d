// A mesh that rays can be cast at, and that distances can be measured to.
//
// From here to the model file, every length is in tolerances. budget.stet says how much error
// is allowed.
import extra/space
import extra/space/shapes
import ./box_tree { BoxTree }
import ./mesh { Mesh, Point }

// Hits that are no further apart than this are one layer, as when a ray runs through an edge.
pub const layer_thickness = 0.5

// A line that runs both ways from `origin`. Heights are measured along `direction`, whose length
// is 1, or 0 where the cage gives no direction.
pub data Ray { origin: Point, direction: Point }

pub inline fn Ray.at(self, height: F64) -> Point { @origin + @direction * height }

pub type Sample = hit(F64) | missed | ambiguous

pub data Nearest { triangle: Int, distance: F64 }

pub type Surface { pub readonly mesh: Mesh, tree: BoxTree }

pub fn Surface.new(take shape: Mesh) -> Surface { Surface { tree: BoxTree(shape), mesh: shape } }

// Finds the height of the surface, within `reach` above or below the ray's origin. Only triangles
// that face along the ray count. So the far side of a thin bone is ignored, while an overhang gives
// two hits: its top, and the floor below it.
pub simd fn Surface.sample(self, ray: Ray, reach: F64) -> Sample {
  line = shapes.Ray.new(ray.at(-reach), ray.direction) else return :missed
  var lowest = F64.infinity(), highest = -F64.infinity()
  @tree.each_along(line.origin, ray.direction, 2.0 * reach, triangle => {
    corners = @mesh.corners(triangle)
    distance = line.intersect_triangle(corners[0], corners[1], corners[2]) else return
    if distance <= 2.0 * reach and mesh.normal(corners).dot(ray.direction) > 0.0 {
      lowest = min(lowest, distance - reach)
      highest = max(highest, distance - reach)
    }
  })

  if lowest > highest { return :missed }
  if highest - lowest > layer_thickness { :ambiguous } else { :hit((lowest + highest) / 2.0) }
}

// Whether a ray meets nothing that faces along it within `reach` of its origin, and nothing at all
// within `near`. So it's open through a hole in one side of a bone, but not through a triangle
// that's only wound the wrong way.
pub simd fn Surface.is_open_along(self, ray: Ray, reach: F64, near: F64) -> Bool {
  line = shapes.Ray.new(ray.at(-reach), ray.direction) else return false
  var is_open = true
  @tree.each_along(line.origin, ray.direction, 2.0 * reach, triangle => {
    corners = @mesh.corners(triangle)
    distance = line.intersect_triangle(corners[0], corners[1], corners[2]) else return
    limit = if mesh.normal(corners).dot(ray.direction) > 0.0 { reach } else { near }
    if (distance - reach).abs() <= limit { is_open = false }
  })

  is_open
}

// Returns each triangle that touches a box, and perhaps some others.
pub fn Surface.triangles_in(self, box: space.Bounds<F64>) -> List<u32> {
  var found = List<u32>()
  radius = box.size().length() / 2.0
  @tree.each_near(box.center(), radius, triangle => {
    if box.intersects(space.Bounds.from_points(@mesh.corners(triangle))) { found.push(triangle) }
    radius
  })

  found
}

pub fn Surface.triangles_in_any(self, boxes: [space.Bounds<F64>]) -> Set<u32> {
  var found = Set<u32>()
  for box in boxes { found.extend(@triangles_in(box)) }
  found
}

// Visits the corners of each triangle that's within `radius` of a point, and perhaps of others.
pub inline fn Surface.each_near(self, center: Point, radius: F64, visit: fn([Point; 3])) {
  @tree.each_near(center, radius, triangle => {
    visit(@mesh.corners(triangle))
    radius
  })
}

// Returns none if no triangle is within `radius`. A tie goes to the earlier triangle.
pub simd fn Surface.nearest(self, to: Point, radius: F64 = F64.infinity()) -> Nearest? {
  require radius >= 0.0

  claim if result is some(found) { found.distance <= radius }

  var best = Nearest { triangle: @mesh.triangles.size, distance: radius }
  @tree.each_near(to, radius, triangle => {
    distance = (closest_point(@mesh.corners(triangle), to) - to).length()
    if distance < best.distance or (distance == best.distance and triangle < best.triangle) {
      best = Nearest { triangle, distance }
    }

    best.distance
  })

  if best.triangle < @mesh.triangles.size { best } else { none }
}

// This measures along the longest side, and then square to it. The library's function mixes the
// corners by weights, which on a long sliver can be off by many tolerances.
pub inline fn closest_point(corners: [Point; 3], to: Point) -> Point {
  [start, end, apex] = longest_side_first(corners)
  base = end - start
  scale = 1.0 / base.length_squared()
  (along, apex_along) = ((to - start).dot(base) * scale, (apex - start).dot(base) * scale)
  rise = apex - start - base * apex_along
  up = (to - start - base * along).dot(rise) / rise.length_squared()
  if up < 0.0 { return start + base * along.clamp(0.0, 1.0) }
  if up * apex_along <= along <= 1.0 - up * (1.0 - apex_along) {
    return start + base * along + rise * up
  }

  // A triangle with no area gets here too, since `up` is then NaN.
  one = shapes.closest_point_on_segment(to, start, apex)
  other = shapes.closest_point_on_segment(to, apex, end)
  if (one - to).length_squared() <= (other - to).length_squared() { one } else { other }
}

inline fn longest_side_first(corners: [Point; 3]) -> [Point; 3] {
  [a, b, c] = corners
  (ab, bc, ca) = ((b - a).length_squared(), (c - b).length_squared(), (a - c).length_squared())
  if ab >= bc and ab >= ca { [a, b, c] } else if bc >= ca { [b, c, a] } else { [c, a, b] }
}
