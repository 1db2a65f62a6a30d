// Finds where a cage would decode with a crack, because a face has a corner in the middle of
// another's side. The two don't share that edge, so they wouldn't share its heights.
import extra/space
import extra/space/bvh
import extra/space/shapes
import ./mesh { Mesh, Point }
import ./sides

// A corner is on a side if it's within this much of the side's length.
const nearness = 1e-3

// A side that only one face has. One that two faces share has no crack.
data Segment { face: Int, start: Point, end: Point }

fn Segment.margin(self) -> F64 { nearness * (@end - @start).length() }

fn Segment.has_in_middle(self, corner: Point) -> Bool {
  (shapes.closest_point_on_segment(corner, @start, @end) - corner).length() <= @margin()
    and (corner - @start).length() > @margin()
    and (corner - @end).length() > @margin()
}

pub fn first_cracked_face(rough: Mesh) -> Int? {
  // Lengths are in units of the cage's size, so that their squares stay in range.
  var shape = rough.welded()
  (origin, size) = (shape.points[0], shape.diagonal())
  if size == 0.0 or not size.is_finite() { return none }
  for edit position in shape.points { position = (position - origin) / size }

  lone = sides.lone_sides(shape).map(side => {
    Segment { face: side.face, start: shape.points[side.from], end: shape.points[side.to] }
  })

  tree = bvh.new(
    lone.map(side => space.Bounds.from_points([side.start, side.end]).expand(side.margin()))
  )
  var cracked = List<Int>()
  for number, corner in shape.points {
    var near = List<Int>()
    tree.query_box(space.Bounds { low: corner, high: corner }, edit near)
    for at in near {
      side = lone[at]
      is_own_corner = shape.triangles[side.face].has(u32(number))
      if not is_own_corner and side.has_in_middle(corner) { cracked.push(side.face) }
    }
  }

  cracked.min()
}
