// Finds where a cage would decode with a crack, because a face has a corner in the middle of
// another's side. The two don't share that edge, so they wouldn't share its heights. A cage that we
// make ourselves is mended.
import extra/space
import extra/space/bvh
import extra/space/shapes
import ./mesh { Mesh, Point }
import ./sides { LoneSide }

// A corner is on a side if it's within this much of the side's length.
const nearness = 1e-3

// A corner in the middle of a side that only one face has. One that two faces share has no crack.
data Crack { side: LoneSide, corner: u32 }

fn margin(start: Point, end: Point) -> F64 { nearness * (end - start).length() }

fn is_in_middle(corner: Point, start: Point, end: Point) -> Bool {
  (shapes.closest_point_on_segment(corner, start, end) - corner).length() <= margin(start, end)
    and (corner - start).length() > margin(start, end)
    and (corner - end).length() > margin(start, end)
}

// This makes no list of the cracks, since a given cage may have each corner in each of its sides.
pub fn first_cracked_face(cage_mesh: Mesh) -> Int? {
  var first: Int? = none
  each_crack(cage_mesh.welded(), crack => {
    first = min(first else crack.side.face, crack.side.face)
  })

  first
}

fn cracks_in(welded: Mesh) -> List<Crack> {
  var found = List<Crack>()
  each_crack(welded, crack => found.push(crack))
  found
}

fn each_crack(welded: Mesh, visit: fn(Crack)) {
  // Lengths are in units of the cage's size, so that their squares stay in range.
  (origin, size) = (welded.points[0], welded.diagonal())
  if size == 0.0 or not size.is_finite() { return }
  points = welded.points.map(position => (position - origin) / size)

  lone = sides.lone_sides(welded)
  tree = bvh.new(lone.map(side => {
    (start, end) = (points[side.from], points[side.to])
    space.Bounds.from_points([start, end]).expand(margin(start, end))
  }))

  for number, corner in points {
    var near = List<Int>()
    tree.query_box(space.Bounds { low: corner, high: corner }, edit near)
    for at in near {
      side = lone[at]
      is_own_corner = welded.triangles[side.face].has(u32(number))
      if not is_own_corner and is_in_middle(corner, points[side.from], points[side.to]) {
        visit(Crack { side, corner: u32(number) })
      }
    }
  }
}

// Cuts each cracked face at the corners along one of its sides. Returns none if there's no crack.
pub fn split(cage_mesh: Mesh) -> Mesh? {
  var shape = cage_mesh.welded()
  found = cracks_in(shape)
  if found.is_empty() { return none }

  for face, in_face in found.group_by(crack => crack.side.face) {
    LoneSide { from, to, .. } = in_face[0].side
    stops = in_face
      .filter(crack => crack.side == in_face[0].side)
      .map(crack => crack.corner)
      .sorted_by(corner => (shape.points[corner] - shape.points[from]).max_abs_component())
    across = mesh.third_corner(shape.triangles[face], from, to)
    shape.triangles[face] = [from, stops[0], across]
    for at, stop in stops {
      shape.triangles.push([stop, stops.get(at + 1) else to, across])
    }
  }

  shape
}

// Drops faces until none is cracked. That ends, since a face by itself has no crack.
pub fn without_cracked_faces(take cage_mesh: Mesh) -> Mesh {
  claim first_cracked_face(result) is none

  var shape = cage_mesh
  while first_cracked_face(shape) is not none {
    cracked = Set.of(cracks_in(shape.welded()).map(crack => crack.side.face))
    sound = List.filled_by(shape.triangles.size, at => at).filter(at => not cracked.has(at))
    shape.triangles = if sound.is_empty() {
      [shape.triangles[0]]
    } else {
      sound.map(at => shape.triangles[at])
    }

    shape = shape.without_loose_points()
  }

  shape
}
