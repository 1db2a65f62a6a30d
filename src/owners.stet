// Gives each vertex of the scan an owner, which is the face of the cage that answers for it.
import ./lattice { span }
import ./mesh { Mesh, Point }
import ./prism { Location }
import ./ray_index { RayIndex }
import ./survey { Pin }

// Fixed, so that the result doesn't depend on the number of cores.
const batch_size = 4096

// A face whose rays reach a vertex, and where in the face that is, in steps.
pub data Owner { face: u32, u: F32, v: F32 }

pub fn Owner.pin(self, position: Point) -> Pin { Pin { position, u: @u, v: @v } }

// A vertex that no face reaches has no owner.
pub type Owners { pub readonly index: RayIndex, pub readonly of_vertex: List<Owner?> }

// This takes very long if the rays are crowded.
pub fn Owners.new(take index: RayIndex, scan: Mesh) -> Owners {
  normals = vertex_normals(scan)
  var owners = List<Owner?>.filled(scan.points.size, none)
  owners.parallel_chunks(batch_size, (start, edit batch) => {
    var previous: Owner? = none
    for at, edit owner in batch {
      owner = find_owner(index, scan.points[start + at], normals[start + at], previous?.face)
      previous = owner
    }
  })

  Owners { index, of_vertex: owners }
}

fn vertex_normals(scan: Mesh) -> List<Point> {
  var sums = List.filled(scan.points.size, Point.zero())
  for at, triangle in scan.triangles {
    out = mesh.normal(scan.corners(at))
    for corner in triangle { sums[corner] += out }
  }

  sums
}

// Prefers a face that sees the vertex from the front, so that each side of a thin bone goes to its
// own face. A vertex that no face sees that way is under an overhang, and goes to the nearest.
pub fn find_owner(index: RayIndex, position: Point, out: Point, likely_face: u32?) -> Owner? {
  if likely_face is some(face) and index.locate(face, position) is some(place) {
    if place.direction.dot(out) > 0.0 { return owner_at(face, place) }
  }

  var nearest: Owner? = none, nearest_distance = F64.infinity()
  for face in index.faces_near([position]) {
    place = index.locate(face, position) else continue
    if place.direction.dot(out) > 0.0 { return owner_at(face, place) }
    if place.height.abs() < nearest_distance {
      (nearest, nearest_distance) = (owner_at(face, place), place.height.abs())
    }
  }

  nearest
}

fn owner_at(face: Int, place: Location) -> Owner {
  Owner {
    face: u32(face),
    u: F32(place.weights[1] * F64(span)),
    v: F32(place.weights[2] * F64(span)),
  }
}

// Returns how many of the scan's vertices no face reaches.
pub fn Owners.stray_count(self) -> Int { @of_vertex.count(owner => owner is none) }
