// Works out which face of the cage answers for each vertex and edge of the scan, and so which of
// the scan's triangles have to be kept when faces use the fallback.
import parallel
import ./cage { Cage }
import ./lattice { SideNumber, Spot, span }
import ./mesh { Mesh, Point }
import ./prism { Location, Prism }
import ./ray_index { RayIndex }
import ./survey { Pin, Share }

// Fixed, so that the result doesn't depend on the number of cores.
const batch_size = 4096
const cut_batch_size = 1024

// Edges may be cut into this many parts for each triangle of the scan and the cage, besides some
// spare ones. That's enough when both have even triangles, of any size.
const max_cuts_each = 3
const spare_cuts = 1_000_000

// An edge is cut within this distance of where it leaves a face.
const cut_precision = 0.004

// A face whose rays reach a vertex, and where in the face that is, in steps.
data Owner { face: u32, u: F32, v: F32 }

fn Owner.pin(self, position: Point) -> Pin { Pin { position, u: @u, v: @v } }

// The part of an edge that's in one face.
data CutEdge { face: u32, from: Pin, to: Pin }

pub type Coverage { index: RayIndex, owners: List<Owner?> }

// This takes very long if the rays are crowded.
pub fn Coverage.new(take index: RayIndex, scan: Mesh) -> Coverage {
  normals = vertex_normals(scan)
  var owners = List<Owner?>.filled(scan.points.size, none)
  owners.parallel_chunks(batch_size, (start, edit batch) => {
    var previous: Owner? = none
    for at, edit owner in batch {
      owner = find_owner(index, scan.points[start + at], normals[start + at], previous?.face)
      previous = owner
    }
  })

  Coverage { index, owners }
}

fn vertex_normals(scan: Mesh) -> List<Point> {
  var sums = List.filled(scan.points.size, Point.zero())
  for at, triangle in scan.triangles {
    out = mesh.normal(scan.corners(at))
    for corner in triangle { sums[corner] += out }
  }

  sums
}

// Prefers a face that sees the vertex from the front, so that each side of a thin bone goes to its
// own face. A vertex that no face sees that way is under an overhang, and goes to the nearest.
fn find_owner(index: RayIndex, position: Point, out: Point, likely_face: u32?) -> Owner? {
  if likely_face is some(face) and index.locate(face, position) is some(place) {
    if place.direction.dot(out) > 0.0 { return owner_at(face, place) }
  }

  var nearest: Owner? = none, nearest_distance = F64.infinity()
  for face in index.faces_near([position]) {
    place = index.locate(face, position) else continue
    if place.direction.dot(out) > 0.0 { return owner_at(face, place) }
    if place.height.abs() < nearest_distance {
      (nearest, nearest_distance) = (owner_at(face, place), place.height.abs())
    }
  }

  nearest
}

fn owner_at(face: Int, place: Location) -> Owner {
  Owner {
    face: u32(face),
    u: F32(place.weights[1] * F64(span)),
    v: F32(place.weights[2] * F64(span)),
  }
}

// Returns what each face answers for. That leaves out an edge to a vertex that no face reaches,
// since its triangles are kept. Only tests pass `spare`, so that a small scan can get to the limit
// on cuts.
pub fn Coverage.shares(self, cage: Cage, scan: Mesh, spare: Size = spare_cuts) -> List<Share> {
  var shares = List.filled(@index.prisms.size, Share { pins: [] }), pin_numbers = List<u32>()
  for at, owned in @owners {
    pin_numbers.push(if owned is some(owner) { u32(shares[owner.face].pins.size) } else { 0 })
    if owned is some(owner) { shares[owner.face].pins.push(owner.pin(scan.points[at])) }
  }

  touching = @touching_triangles(scan)
  var leaving = List.filled(@index.prisms.size, List<(u32, u32)>())
  parallel.each_index(@index.prisms.size, face => {
    edit share = shares[face]
    edges = @edges_from(face, scan, touching[face])
    share.edges.reserve(edges.size)
    for (from, to) in edges {
      end = @owners[to] else continue
      if end.face == face {
        share.edges.push((pin_numbers[from], pin_numbers[to]))
      } else {
        leaving[face].push((from, to))
      }
    }
  })

  max_parts = spare + max_cuts_each * (scan.triangles.size + @index.prisms.size)
  @share_cuts(leaving.flat_map(edges => edges), cage.neighbors(), scan, max_parts, edit shares)
  shares
}

// Returns the triangles that have a corner in each face.
fn Coverage.touching_triangles(self, scan: Mesh) -> List<List<u32>> {
  var found = List.filled(@index.prisms.size, List<u32>())
  for at, triangle in scan.triangles {
    for corner in triangle {
      owner = @owners[corner] else continue
      if found[owner.face].last() != u32(at) { found[owner.face].push(u32(at)) }
    }
  }

  found
}

// Returns each edge of these triangles once, if its lower-numbered end is in the face.
fn Coverage.edges_from(self, face: Int, scan: Mesh, triangles: [u32]) -> List<(u32, u32)> {
  var edges = Set<(u32, u32)>()
  for at in triangles {
    [a, b, c] = scan.triangles[at]
    for (one, other) in [(a, b), (b, c), (c, a)] {
      if @owners[min(one, other)] is some(owner) and owner.face == face {
        edges.add((min(one, other), max(one, other)))
      }
    }
  }

  edges.keys()
}

// Thin faces across long edges could make more parts than memory holds, so this stops soon after
// `max_parts`. That's safe, since a triangle that spans several faces is measured in the model.
fn Coverage.share_cuts(
  self,
  edges: [(u32, u32)],
  neighbors: [[Int; 3]],
  scan: Mesh,
  max_parts: Int,
  edit shares: [Share],
) {
  max_each = max_parts.ceil_div(cut_batch_size)
  var count = 0
  for batch in edges.chunks(cut_batch_size) {
    cuts = parallel.map(batch, ((from, to)) => {
      owner = @owners[from] else panic("an edge leaves the face that has its start")
      @cut(neighbors, owner.face, owner.pin(scan.points[from]), scan.points[to], max_each)
    })

    for parts in cuts {
      count += parts.size
      for part in parts { shares[part.face].cut_edges.push((part.from, part.to)) }
    }

    if count > max_parts { return }
  }
}

// Follows an edge from face to face, until it ends, no face reaches it or it has `max_parts`.
fn Coverage.cut(
  self,
  neighbors: [[Int; 3]],
  first_face: u32,
  start: Pin,
  end: Point,
  max_parts: Int,
) -> List<CutEdge> {
  var face = first_face, from = start, parts = List<CutEdge>()
  for _ in 0..min(@index.prisms.size, max_parts) {
    if @index.locate(face, end) is some(place) {
      parts.push(CutEdge { face, from, to: Pin(end, place) })
      break
    }

    var inside = from, outside = end
    while (outside - inside.position).length() > cut_precision {
      middle = inside.position.mix(outside, 0.5)
      if @index.locate(face, middle) is some(place) {
        inside = Pin(middle, place)
      } else {
        outside = middle
      }
    }

    parts.push(CutEdge { face, from, to: inside })
    likely_face = u32(neighbors[face][nearest_side(inside)])
    next = find_owner(@index, outside, mesh.center(@index.prisms[face].directions), likely_face)
      else break
    (face, from) = (next.face, next.pin(outside))
  }

  parts
}

fn nearest_side(pin: Pin) -> SideNumber {
  rest = F64(span) - pin.u - pin.v
  if pin.v <= min(pin.u, rest) { 0 } else if rest <= pin.u { 1 } else { 2 }
}

// Returns the part of the scan that turns away from the rays, or goes out of their reach.
pub fn Coverage.turns(self, scan: Mesh) -> Mesh {
  positions = List.filled_by(scan.triangles.size, at => u32(at))
  scan.part(parallel.filter(positions, at => not @is_seen_from_front(scan, at)))
}

// Whether the ray through each corner of a triangle meets its front.
fn Coverage.is_seen_from_front(self, scan: Mesh, triangle: Int) -> Bool {
  out = mesh.normal(scan.corners(triangle))
  scan.triangles[triangle].all(corner => {
    owner = @owners[corner] else return false
    spot = Spot { u: owner.u.to_int_clamped(0, span), v: owner.v.to_int_clamped(0, span) }
    @index.prisms[owner.face].ray(spot).direction.dot(out) > 0.0
  })
}

// Returns how many of the scan's vertices no face reaches.
pub fn Coverage.stray_count(self) -> Int { @owners.count(owner => owner is none) }

// The scan's triangles that need more than one face's survey.
pub data Remainder {
  // The part of the scan that height-coded faces don't wholly cover.
  uncovered: Mesh,
  // The positions of the others that span several faces, or that rays may not hit from the front.
  unsurveyed: List<u32>,
}

type Standing = surveyed | unsurveyed | uncovered

// `is_coded` has an item for each face.
pub fn Coverage.remainder(self, scan: Mesh, is_coded: [Bool]) -> Remainder {
  standings = parallel.filled_by(scan.triangles.size, at => @standing(scan, at, is_coded))
  var uncovered = List<u32>(), unsurveyed = List<u32>()
  for at, standing in standings {
    match standing {
      :surveyed => {}
      :unsurveyed => unsurveyed.push(u32(at))
      :uncovered => uncovered.push(u32(at))
    }
  }

  Remainder { uncovered: scan.part(uncovered), unsurveyed }
}

fn Coverage.standing(self, scan: Mesh, triangle: Int, is_coded: [Bool]) -> Standing {
  var faces = [u32(0); 3]
  for at, corner in scan.triangles[triangle] {
    owner = @owners[corner] else return :uncovered
    if not is_coded[owner.face] { return :uncovered }
    faces[at] = owner.face
  }

  // The face's small triangles cut this one into flat pieces, and a piece is furthest from the
  // model at a corner. Each corner is on one of this triangle's edges, or is where a height's ray
  // hit it, and the survey has checked both.
  corners = scan.corners(triangle)
  if faces[0] == faces[1] and faces[1] == faces[2] {
    out = mesh.normal(corners)
    is_in_front = @index.prisms[faces[0]].directions.all(direction => direction.dot(out) > 0.0)
    return if is_in_front { :surveyed } else { :unsurveyed }
  }

  // A triangle that spans several faces may cross one that has none of its corners.
  is_uncovered = @index.faces_near(corners)
    .any(face => not is_coded[face] and may_be_hit(corners, @index.prisms[face], @index.reach))
  if is_uncovered { :uncovered } else { :unsurveyed }
}

// Whether a face's rays may hit the front of a triangle. In doubt, the answer is yes.
fn may_be_hit(corners: [Point; 3], rays: Prism, reach: F64) -> Bool {
  out = mesh.normal(corners)
  if rays.directions.all(direction => direction.dot(out) <= 0.0) { return false }

  places = corners.filter_map(corner => rays.locate(corner))
  if places.size < 3 { return true }
  for opposite_corner in 0..3 {
    if places.all(place => place.is_beyond_side(opposite_corner)) { return false }
  }

  not (places.all(place => place.height > reach) or places.all(place => place.height < -reach))
}
