// Finds the faces of a cage whose rays pass through a place.
import parallel
import extra/space
import extra/space/bvh
import ./cage { Cage }
import ./mesh { Mesh, Point }
import ./prism { Location, Prism }
import ./statistics

// Once a cage has this many boxes around its rays, each face gets fewer and larger ones.
const max_boxes = 2_000_000

// A cage that suits its scan has the rays of about ten faces near each vertex, or a few hundred
// with an endless reach. Past this many, it would take far too long to try them all.
const max_crowd = 1000
const crowd_samples = 256

pub type RayIndex {
  // The rays of each face.
  pub readonly prisms: List<Prism>,
  pub readonly reach: F64,
  // The boxes around the faces' rays, and the face that each belongs to.
  tree: bvh.Tree,
  box_faces: List<Int>,
}

pub fn RayIndex.new(cage: Cage, reach: F64) -> RayIndex {
  prisms = List.filled_by(cage.face_count(), face => cage.prism(face))
  var boxes = List<space.Bounds<F64>>(), box_faces = List<Int>()
  for face, rays in prisms {
    boxes.append(rays.boxes(reach, max_boxes.ceil_div(prisms.size)))
    box_faces.grow_to(boxes.size, face)
  }

  RayIndex { prisms, reach, tree: bvh.new(boxes), box_faces }
}

// Whether too many faces have rays near a vertex of the scan, on average.
pub fn RayIndex.is_crowded(self, scan: Mesh) -> Bool {
  chosen = statistics.spread(scan.points.size, crowd_samples)
  crowds = parallel.map(chosen, at => Set.of(@faces_near([scan.points[at]])).size)
  crowds.sum() / chosen.size > max_crowd
}

// Returns each face whose rays may pass through the box around some points, perhaps more than once.
pub fn RayIndex.faces_near(self, points: [Point]) -> List<Int> {
  var found = List<Int>()
  @tree.query_box(space.Bounds.from_points(points), edit found)
  for edit item in found { item = @box_faces[item] }
  found
}

// Returns none unless one of the face's rays reaches the position.
pub fn RayIndex.locate(self, face: Int, position: Point) -> Location? {
  place = try @prisms[face].locate(position)
  if place.is_within(@reach) { place } else { none }
}
