// Works out which face of the cage answers for each vertex of the scan, and so which of the scan's
// triangles have to be kept when faces use the fallback.
import parallel
import extra/space
import extra/space/bvh
import ./cage { Cage }
import ./lattice { span }
import ./mesh { Mesh, Point }
import ./prism { Location, Prism }
import ./survey { Pin }

// Fixed, so that the result doesn't depend on the number of cores.
const batch_size = 4096

// A face whose rays reach a vertex, and where in the face that is, in steps.
data Owner { face: u32, u: F32, v: F32 }

pub type Coverage { prisms: List<Prism>, tree: bvh.Tree, reach: F64, owners: List<Owner?> = [] }

pub fn Coverage.new(frame: Cage, scan: Mesh, reach: F64) -> Coverage {
  prisms = List.filled_by(frame.face_count(), face => frame.prism(face))
  var found = Coverage { tree: bvh.new(prisms.map(rays => rays.bounds(reach))), prisms, reach }
  normals = vertex_normals(scan)
  var owners = List<Owner?>.filled(scan.points.size, none)
  owners.parallel_chunks(batch_size, (start, edit batch) => {
    var previous: Owner? = none
    for at, edit owner in batch {
      owner = found.find_owner(scan.points[start + at], normals[start + at], previous?.face)
      previous = owner
    }
  })

  found.owners = owners
  found
}

fn vertex_normals(scan: Mesh) -> List<Point> {
  var sums = List.filled(scan.points.size, Point.zero())
  for at, triangle in scan.triangles {
    out = mesh.normal(scan.corners(at))
    for corner in triangle { sums[corner] += out }
  }

  sums
}

// Prefers a face that sees the vertex from the front, so that each side of a thin bone goes to its
// own face. A vertex that no face sees that way is under an overhang, and goes to the nearest.
fn Coverage.find_owner(self, position: Point, out: Point, likely_face: u32?) -> Owner? {
  if likely_face is some(face) and @locate(face, position) is some(place) {
    if place.direction.dot(out) > 0.0 { return owner_at(face, place) }
  }

  var nearest: Owner? = none, nearest_distance = F64.infinity(), candidates = List<Int>()
  @tree.query_box(space.Bounds { low: position, high: position }, edit candidates)
  for face in candidates {
    place = @locate(face, position) else continue
    if place.direction.dot(out) > 0.0 { return owner_at(face, place) }
    if place.height.abs() < nearest_distance {
      (nearest, nearest_distance) = (owner_at(face, place), place.height.abs())
    }
  }

  nearest
}

fn Coverage.locate(self, face: Int, position: Point) -> Location? {
  place = try @prisms[face].locate(position)
  if place.is_within(@reach) { place } else { none }
}

fn owner_at(face: Int, place: Location) -> Owner {
  Owner {
    face: u32(face),
    u: F32(place.weights[1] * F64(span)),
    v: F32(place.weights[2] * F64(span)),
  }
}

// Returns the vertices that each face answers for.
pub fn Coverage.pins(self, scan: Mesh) -> List<List<Pin>> {
  var found = List.filled(@prisms.size, List<Pin>())
  for at, owned in @owners {
    owner = owned else continue
    found[owner.face].push(Pin { position: scan.points[at], u: owner.u, v: owner.v })
  }

  found
}

// Returns how many of the scan's vertices no face reaches.
pub fn Coverage.stray_count(self) -> Int { @owners.count(owner => owner is none) }

// Returns the part of the scan that height-coded faces don't wholly cover. `is_coded` has an item
// for each face.
pub fn Coverage.uncovered(self, scan: Mesh, is_coded: [Bool]) -> Mesh {
  is_kept = parallel.filled_by(scan.triangles.size, at => @is_uncovered(scan, at, is_coded))
  var triangles = List<mesh.Triangle>()
  for at, triangle in scan.triangles {
    if is_kept[at] { triangles.push(triangle) }
  }

  Mesh { points: scan.points, triangles }.without_loose_points()
}

fn Coverage.is_uncovered(self, scan: Mesh, triangle: Int, is_coded: [Bool]) -> Bool {
  var faces = [u32(0); 3]
  for at, corner in scan.triangles[triangle] {
    owner = @owners[corner] else return true
    if not is_coded[owner.face] { return true }
    faces[at] = owner.face
  }

  if faces[0] == faces[1] and faces[1] == faces[2] { return false }

  // A triangle that spans several faces may cross one that has none of its corners.
  corners = scan.corners(triangle)
  var candidates = List<Int>()
  @tree.query_box(space.Bounds.from_points(corners), edit candidates)
  candidates.any(face => not is_coded[face] and may_be_hit(corners, @prisms[face], @reach))
}

// Whether a face's rays may hit the front of a triangle. In doubt, the answer is yes.
fn may_be_hit(corners: [Point; 3], rays: Prism, reach: F64) -> Bool {
  out = mesh.normal(corners)
  if rays.directions.all(direction => direction.dot(out) <= 0.0) { return false }

  places = corners.filter_map(corner => rays.locate(corner))
  if places.size < 3 { return true }
  for opposite_corner in 0..3 {
    if places.all(place => place.is_beyond_side(opposite_corner)) { return false }
  }

  not (places.all(place => place.height > reach) or places.all(place => place.height < -reach))
}
