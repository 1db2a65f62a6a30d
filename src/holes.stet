// Finds the faces whose heights would bridge an opening in the scan, which no ray went through.
//
// All of a face is measured against the scan, which finds each hole, pit or tunnel that's wide
// there. We also look through the scan just beside each edge where it may end, which finds the
// narrow parts of a gap.
import parallel
import ./budget { max_face_gap, max_lid_gap }
import ./covering
import ./lattice { Spot, span }
import ./lining
import ./mesh { Mesh, Point }
import ./owners { Owners }
import ./prism { Location, Prism }
import ./rim { Rim, RimEdge }
import ./surface { Ray, Surface }
import ./survey { Survey }

// We look this far beside an edge. Kept triangles are rounded by as much, so they couldn't show a
// narrower gap.
const beside = budget.grid_step

pub type Finder {
  rim: Rim,
  // Where the scan turns away or goes out of reach.
  turns: Surface,
  reach: F64,
  scan_size: F64,
}

pub fn Finder.new(scan: Surface, owners: Owners, reach: F64) -> Finder {
  Finder {
    rim: Rim(scan.mesh),
    turns: Surface(turned_part(owners, scan)),
    reach,
    scan_size: scan.mesh.diagonal(),
  }
}

// Returns the part of the scan that turns away from the rays, or goes out of their reach.
fn turned_part(owners: Owners, scan: Surface) -> Mesh {
  positions = List.filled_by(scan.mesh.triangles.size, at => u32(at))
  scan.mesh.part(parallel.filter(positions, at => not is_seen_from_front(owners, scan, at)))
}

// Whether the ray through each corner of a triangle meets its front.
fn is_seen_from_front(owners: Owners, scan: Surface, triangle: Int) -> Bool {
  out = mesh.normal(scan.mesh.corners(triangle))
  scan.mesh.triangles[triangle].all(corner => {
    owner = owners.of_vertex[corner] else return false
    spot = Spot { u: owner.u.to_int_clamped(0, span), v: owner.v.to_int_clamped(0, span) }
    owners.index.prisms[owner.face].ray(spot).direction.dot(out) > 0.0
  })
}

pub fn Finder.is_bridged(self, fitted: Survey, scan: Surface) -> Bool {
  // Where the scan goes out of reach, it may still end in a hole.
  (rays, turns) = (fitted.rays, @turns.triangles_in_any(fitted.rays.boxes(@reach)))
  edges = @rim_in(rays, if turns.is_empty() { @reach } else { @reach + @scan_size })

  edges.any(edge => @is_open_beside(edge.from, edge.to, rays, scan))
    or turns.any(triangle => {
      [a, b, c] = @turns.mesh.corners(triangle)
      [(a, b), (b, c), (c, a)].any(((from, to)) => @is_open_beside(from, to, rays, scan))
    })
    or fitted.triangles().any(piece => @is_lid(piece, scan))
}

// Returns the edges of the rim that a face's rays may meet, within some depth.
fn Finder.rim_in(self, rays: Prism, depth: F64) -> List<RimEdge> {
  @rim.edges_in_any(rays.boxes(depth)).filter_map(number => {
    edge = @rim.edge(number)
    is_outside = rays.locate(edge.from) is some(start)
      and rays.locate(edge.to) is some(end)
      and [0, 1, 2].any(corner => start.is_beyond_side(corner) and end.is_beyond_side(corner))
    if is_outside { none } else { edge }
  })
}

// Whether the face looks through the scan on either side of an edge.
fn Finder.is_open_beside(self, from: Point, to: Point, rays: Prism, scan: Surface) -> Bool {
  start = rays.locate(from) else return false
  end = rays.locate(to) else return false
  middle = from.mix(to, middle_in_face(start, end) else return false)
  aside = (to - from).cross(start.direction).normalize_or_zero() * beside
  [middle + aside, middle - aside].any(origin => {
    place = rays.locate(origin) else return false
    direction = place.direction.normalize_or_zero()
    depth = place.height.abs() + @reach + max_lid_gap
    place.weights.all(weight => weight > 0.0)
      and scan.is_open_along(Ray { origin, direction }, depth, max_lid_gap)
  })
}

// Returns the middle of the part of an edge that's in a face, as a fraction of the edge.
fn middle_in_face(start: Location, end: Location) -> F64? {
  var low = 0.0, high = 1.0
  for corner in 0..3 {
    (first, last) = (start.weights[corner], end.weights[corner])
    if first < 0.0 and last < 0.0 { return none }
    if first < 0.0 { low = max(low, first / (first - last)) }
    if last < 0.0 { high = min(high, first / (first - last)) }
  }

  if low <= high { (low + high) / 2.0 } else { none }
}

// Whether one of a face's small triangles has a point that's too far from the scan.
fn Finder.is_lid(self, triangle: [Point; 3], scan: Surface) -> Bool {
  not lining.is_lined(triangle, scan, @rim, max_face_gap)
    and not covering.is_within(triangle, scan, max_face_gap)
}
