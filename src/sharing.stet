// Shares out the scan's vertices and edges among the faces of the cage, for their surveys. An edge
// that runs through several faces is cut into a part for each.
import parallel
import ./cage { Cage }
import ./lattice { SideNumber, span }
import ./mesh { Mesh, Point }
import ./owners { Owners, find_owner }
import ./ray_index { RayIndex }
import ./survey { Pin, Share }

// Fixed, so that the result doesn't depend on the number of cores.
const batch_size = 1024

// Edges may be cut into this many parts for each triangle of the scan and the cage, besides some
// spare ones. That's enough when both have even triangles, of any size.
const max_cuts_each = 3
const spare_cuts = 1_000_000

// An edge is cut within this distance of where it leaves a face.
const cut_precision = 0.004

// The part of an edge that's in one face.
data CutEdge { face: u32, from: Pin, to: Pin }

// Returns what each face answers for. That leaves out an edge to a vertex that no face reaches,
// since its triangles are kept. Only tests pass `spare`, so that a small scan can get to the limit
// on cuts.
pub fn shares(owners: Owners, cage: Cage, scan: Mesh, spare: Size = spare_cuts) -> List<Share> {
  var shares = List.filled(cage.face_count(), Share { pins: [] }), pin_numbers = List<u32>()
  for at, owned in owners.of_vertex {
    pin_numbers.push(if owned is some(owner) { u32(shares[owner.face].pins.size) } else { 0 })
    if owned is some(owner) { shares[owner.face].pins.push(owner.pin(scan.points[at])) }
  }

  touching = touching_triangles(owners, scan)
  var leaving = List.filled(cage.face_count(), List<(u32, u32)>())
  parallel.each_index(cage.face_count(), face => {
    edit share = shares[face]
    edges = edges_from(owners, face, scan, touching[face])
    share.edges.reserve(edges.size)
    for (from, to) in edges {
      end = owners.of_vertex[to] else continue
      if end.face == face {
        share.edges.push((pin_numbers[from], pin_numbers[to]))
      } else {
        leaving[face].push((from, to))
      }
    }
  })

  max_parts = spare + max_cuts_each * (scan.triangles.size + cage.face_count())
  to_cut = leaving.flat_map(edges => edges)
  share_cuts(owners, to_cut, cage.neighbors(), scan, max_parts, edit shares)
  shares
}

// Returns the triangles that have a corner in each face.
fn touching_triangles(owners: Owners, scan: Mesh) -> List<List<u32>> {
  var found = List.filled(owners.index.prisms.size, List<u32>())
  for at, triangle in scan.triangles {
    for corner in triangle {
      owner = owners.of_vertex[corner] else continue
      if found[owner.face].last() != u32(at) { found[owner.face].push(u32(at)) }
    }
  }

  found
}

// Returns each edge of these triangles once, if its lower-numbered end is in the face.
fn edges_from(owners: Owners, face: Int, scan: Mesh, triangles: [u32]) -> List<(u32, u32)> {
  var edges = Set<(u32, u32)>()
  for at in triangles {
    [a, b, c] = scan.triangles[at]
    for (one, other) in [(a, b), (b, c), (c, a)] {
      if owners.of_vertex[min(one, other)] is some(owner) and owner.face == face {
        edges.add((min(one, other), max(one, other)))
      }
    }
  }

  edges.keys()
}

// Thin faces across long edges could make more parts than memory holds, so this stops soon after
// `max_parts`. That's safe, since a triangle that spans several faces is measured in the model.
fn share_cuts(
  owners: Owners,
  edges: [(u32, u32)],
  neighbors: [[Int; 3]],
  scan: Mesh,
  max_parts: Int,
  edit shares: [Share],
) {
  max_each = max_parts.ceil_div(batch_size)
  var count = 0
  for batch in edges.chunks(batch_size) {
    cuts = parallel.map(batch, ((from, to)) => {
      owner = owners.of_vertex[from] else panic("an edge leaves the face that has its start")
      start = owner.pin(scan.points[from])
      cut(owners.index, neighbors, owner.face, start, scan.points[to], max_each)
    })

    for parts in cuts {
      count += parts.size
      for part in parts { shares[part.face].cut_edges.push((part.from, part.to)) }
    }

    if count > max_parts { return }
  }
}

// Follows an edge from face to face, until it ends, no face reaches it or it has `max_parts`.
fn cut(
  index: RayIndex,
  neighbors: [[Int; 3]],
  first_face: u32,
  start: Pin,
  end: Point,
  max_parts: Int,
) -> List<CutEdge> {
  var face = first_face, from = start, parts = List<CutEdge>()
  for _ in 0..min(index.prisms.size, max_parts) {
    if index.locate(face, end) is some(place) {
      parts.push(CutEdge { face, from, to: Pin(end, place) })
      break
    }

    var inside = from, outside = end
    while (outside - inside.position).length() > cut_precision {
      middle = inside.position.mix(outside, 0.5)
      if index.locate(face, middle) is some(place) {
        inside = Pin(middle, place)
      } else {
        outside = middle
      }
    }

    parts.push(CutEdge { face, from, to: inside })
    likely_face = u32(neighbors[face][nearest_side(inside)])
    next =
      find_owner(index, outside, mesh.center(index.prisms[face].directions), likely_face) else break
    (face, from) = (next.face, next.pin(outside))
  }

  parts
}

fn nearest_side(pin: Pin) -> SideNumber {
  rest = F64(span) - pin.u - pin.v
  if pin.v <= min(pin.u, rest) { 0 } else if rest <= pin.u { 1 } else { 2 }
}
