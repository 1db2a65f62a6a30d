// A mesh that rays can be cast at, and that distances can be measured to.
//
// From here to the model file, every length is in tolerances: 1.0 is the most error that's allowed.
import extra/space
import extra/space/bvh
import extra/space/shapes
import ./mesh { Mesh, Point }

// Hits that are no further apart than this are one layer, as when a ray runs through an edge.
pub const layer_thickness = 0.5

// A line that runs both ways from `origin`. Heights are measured along `direction`, whose length
// is 1, or 0 where the cage gives no direction.
pub data Ray { origin: Point, direction: Point }

pub inline fn Ray.at(self, height: F64) -> Point { @origin + @direction * height }

pub type Sample = hit(F64) | missed | ambiguous

pub data Nearest { triangle: Int, distance: F64 }

pub type Surface { pub readonly mesh: Mesh, tree: bvh.Tree }

pub fn Surface.new(take shape: Mesh) -> Surface {
  boxes = List.filled_by(shape.triangles.size, at => space.Bounds.from_points(shape.corners(at)))
  Surface { mesh: shape, tree: bvh.new(boxes) }
}

// Finds the height of the surface, within `reach` above or below the ray's origin. Only triangles
// that face along the ray count. So the far side of a thin bone is ignored, while an overhang gives
// two hits: its top, and the floor below it.
pub fn Surface.sample(self, ray: Ray, reach: F64) -> Sample {
  line = shapes.Ray.new(ray.at(-reach), ray.direction) else return :missed
  var lowest = F64.infinity(), highest = -F64.infinity(), crossed = List<Int>()
  @tree.query_ray(line, 2.0 * reach, edit crossed)
  for triangle in crossed {
    corners = @mesh.corners(triangle)
    distance = line.intersect_triangle(corners[0], corners[1], corners[2]) else continue
    if distance <= 2.0 * reach and mesh.normal(corners).dot(ray.direction) > 0.0 {
      lowest = min(lowest, distance - reach)
      highest = max(highest, distance - reach)
    }
  }

  if lowest > highest { return :missed }
  if highest - lowest > layer_thickness { :ambiguous } else { :hit((lowest + highest) / 2.0) }
}

// Returns none if the mesh has no triangles.
pub fn Surface.nearest(self, to: Point) -> Nearest? {
  found = try @tree.nearest(to, F64.infinity(), at => closest_point(@mesh.corners(at), to))
  Nearest { triangle: found.item, distance: found.distance }
}

pub inline fn closest_point(corners: [Point; 3], to: Point) -> Point {
  shapes.closest_point_on_triangle(to, corners[0], corners[1], corners[2])
}
