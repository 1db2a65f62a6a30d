// Checks a decoded model against what it was made from, before anything is saved. These checks
// don't rely on how heights were gathered or packed, so a mistake there stops the run.
import parallel
import ./cage { Cage }
import ./lattice { Level }
import ./layout { Layout, Patch }
import ./mesh { Mesh, Point }
import ./surface { Ray, Surface }

// Coordinates are rounded to quarters of the tolerance.
const max_rounding = 0.125

// Whether `decoded` has each triangle of `original` once, and no other. `sources` says which one
// each of its triangles should be.
pub fn has_same_triangles(decoded: Mesh, original: Mesh, sources: [Int]) -> Bool {
  claim if result {
    decoded.triangles.size == original.triangles.size and sources.size == original.triangles.size
  }

  claim if result {
    every source in 0..original.triangles.size { sources.has(source) }
  }

  claim if result {
    every at, source in sources {
      is_same_triangle(decoded.corners(at), original.corners(source))
    }
  }

  count = original.triangles.size
  if decoded.triangles.size != count or sources.size != count { return false }

  var is_seen = List.filled(count, false)
  for at, source in sources {
    if not 0 <= source < count { return false }
    if not is_same_triangle(decoded.corners(at), original.corners(source)) { return false }
    is_seen[source] = true
  }

  not is_seen.has(false)
}

// It may start at any corner, but has to turn the same way.
fn is_same_triangle(decoded: [Point; 3], original: [Point; 3]) -> Bool {
  [0, 1, 2].any(turn => {
    [0, 1, 2].all(at => {
      (decoded[at] - original[(at + turn) % 3]).max_abs_component() <= max_rounding
    })
  })
}

// Casts the ray of each height again, from each face that uses it. Returns whether they all hit one
// layer of the scan, within the tolerance of the decoded vertex.
pub fn are_on_their_rays(
  points: [Point],
  cage: Cage,
  levels: [Level?],
  scan: Surface,
  reach: F64,
) -> Bool {
  patches = Layout(cage, levels).patches
  parallel.find_where(patches, patch => has_stray_vertex(patch, points, cage, scan, reach)) is none
}

fn has_stray_vertex(patch: Patch, points: [Point], cage: Cage, scan: Surface, reach: F64) -> Bool {
  proved require patch.is_sound(Size.largest())

  rays = cage.prism(patch.face)
  var is_found = false
  patch.pattern().each_vertex(spot => {
    if not is_at_hit(points[patch.vertex(spot)], rays.ray(spot), scan, reach) { is_found = true }
  })

  is_found
}

inline fn is_at_hit(position: Point, ray: Ray, scan: Surface, reach: F64) -> Bool {
  scan.sample(ray, reach) is :hit(height) and (position - ray.at(height)).length() <= 1.0
}
