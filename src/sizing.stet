// Compares a cage with its scan, to settle what the user needn't say.
import parallel
import ./mesh { Mesh, Point }
import ./statistics { percentile, spread }
import ./surface { Nearest, Surface }

// Rounding the cage moves it, so even one that lies on the scan needs some reach.
const min_reach = 4.0

// Whether the cage faces the opposite way to the scan, where it's closest to it.
pub fn is_inside_out(cage_mesh: Mesh, scan: Surface) -> Bool {
  cage_surface = Surface(cage_mesh)
  faces = spread(cage_mesh.triangles.size)
  votes = parallel.map(faces, face => vote(cage_mesh.corners(face), cage_surface, scan))
  votes.sum() < 0.0
}

// Returns how much of a face's area points the same way as the scan that's nearest to it. That
// counts for less if some other face is nearer to the scan there, since the base of a closed cage
// around an open scan faces away from it.
fn vote(face: [Point; 3], cage_surface: Surface, scan: Surface) -> F64 {
  across = nearest(scan, mesh.center(face))
  corners = scan.mesh.corners(across.triangle)
  back = nearest(cage_surface, surface.closest_point(corners, mesh.center(face)))
  weight = ((back.distance + 1.0) / (across.distance + 1.0)).powi(2)
  weight * mesh.normal(face).dot(mesh.normal(corners).normalize_or_zero())
}

// Returns how far rays should look on each side of the cage. That's three times the usual widest
// gap, since rays slant and pits go deeper. The very widest gaps are left out, or a speck of dust,
// or the base of a closed cage around an open scan, would have rays look so far that they met other
// layers.
pub fn default_reach(cage_surface: Surface, scan: Surface) -> F64 {
  widest_gap = max(gap(scan.mesh.points, cage_surface, 99), gap(cage_surface.mesh.points, scan, 90))

  // A pit may be too small to show in those gaps, and still be deep for its face.
  sides = spread(cage_surface.mesh.triangles.size).map(face => {
    corners = cage_surface.mesh.corners(face)
    (corners[1] - corners[0]).length()
  })

  max(max(3.0 * widest_gap, percentile(sides, 50) / 2.0), min_reach)
}

fn gap(points: [Point], to: Surface, percent: Int) -> F64 {
  percentile(parallel.map(spread(points.size), at => nearest(to, points[at]).distance), percent)
}

fn nearest(among: Surface, to: Point) -> Nearest {
  among.nearest(to) else panic("the scan and the cage have triangles")
}
