// Thins a mesh to fewer faces, by collapsing corners into their neighbors. The corners that are
// left don't move.
//
// It takes any triangles at all. No collapse is forbidden, but one that would fold or pinch the
// surface is priced as if it lost the faces around it. So pinholes and small tangles go early, and
// the broad shape stays sound for as long as it can.
import parallel
import extra/space
import ./mesh { Mesh, Point, Triangle }
import ./region { Region }
import ./seams
import ./sides { LoneSide, Sides, lone_sides }
import ./specks

// A round only considers the cheapest of this many collapses. Fewer is quicker, and more is better.
const choosiness = 16
const hasty_choosiness = 3
const hasty_corner_count = 100_000

// A corner only tries this many neighbors, so that the hub of a large fan takes no long time.
const max_tries = 12

// A face is folded if the cosine of its angle to the scan is under this, and is a sliver if its
// height is under this much of its length.
const min_cosine = 0.6
const min_thickness = 0.02

// Lengths are scaled by 2^-exponent, which keeps their powers in range and rounds nothing.
pub type Thinning { shape: Mesh, exponent: Int, regions: List<Region> }

data Collapse { from: u32, to: u32, cost: F64, lost_faces: Int }

// The scan needs a triangle. Its specks are left out, unless they're needed to make up `min_faces`.
pub fn Thinning.new(scan: Mesh, min_faces: Int = 1) -> Thinning {
  var shape = without_repeats(seams.closed(scan))
  bounds = space.Bounds.from_points(shape.points)
  (_, exponent) = max(bounds.low.max_abs_component(), bounds.high.max_abs_component()).frexp()
  for edit position in shape.points { position = position.map(part => part.ldexp(-exponent)) }
  shape = specks.left_out(shape, min_faces)

  var regions = List.filled(shape.points.size, Region())
  for face, triangle in shape.triangles {
    out = mesh.normal(shape.corners(face))
    for corner in triangle { regions[corner].add_triangle(out) }
  }

  Thinning { shape, exponent, regions }
}

// Leaves out each triangle that repeats a corner, or has the corners of an earlier one. If that's
// all of them, the first stays.
fn without_repeats(take shape: Mesh) -> Mesh {
  first = shape.triangles[0]
  var seen = Set<Triangle>()
  shape.triangles.retain(triangle => {
    var corners = triangle
    corners.sort()
    corners[0] < corners[1] < corners[2] and seen.add(corners)
  })

  if shape.triangles.is_empty() { shape.triangles.push(first) }
  shape.without_loose_points()
}

pub fn Thinning.face_count(self) -> Size { @shape.triangles.size }

// Returns the mesh so far, in the scan's units.
pub fn Thinning.to_mesh(self) -> Mesh {
  points = @shape.points.map(position => position.map(part => part.ldexp(@exponent)))
  Mesh { points, triangles: @shape.triangles }
}

// Returns a measure of how much of the scan the mesh still stands for.
pub fn Thinning.scan_area(self) -> F64 { @regions.sum(part => part.area) }

// Returns the root mean square of the corners' distances from their regions, in the scan's units.
pub fn Thinning.error(self) -> F64 {
  total = @regions.sum(part => part.error_at(Point.zero()))
  if total > 0.0 { (total / @scan_area()).sqrt().ldexp(@exponent) } else { 0.0 }
}

// Removes some of the faces, and at least one. It stops at `goal`, or one below it, since most
// collapses remove two.
pub fn Thinning.thin(edit self, goal: Int) {
  require 1 <= goal < @face_count()

  sides = Sides(@shape)
  var collapses = parallel.filled_by(@shape.points.size, at => @cheapest_collapse(u32(at), sides))
  parallel.sort_by(edit collapses, collapse => collapse.cost)

  excess = @face_count() - goal
  is_tetrahedron = @face_count() == 4 and collapses.size == 4
  if is_tetrahedron {
    @drop_smallest(excess)  // A collapse would leave two faces back to back.
  } else if collapses[0].lost_faces <= excess {
    share = if collapses.size > hasty_corner_count { hasty_choosiness } else { choosiness }
    @apply(collapses[..collapses.size.ceil_div(share)], excess, sides)
  } else if collapses[0].lost_faces == 2 and goal > 1 {
    @apply(collapses[..1], 2, sides)
  } else {
    @drop_smallest(excess)
  }

  @drop_loose_corners()
}

fn Thinning.cheapest_collapse(self, from: u32, sides: Sides) -> Collapse {
  ring = @ring(from, sides)
  var tries = List<(F64, u32)>()
  for to in ring.neighbors { tries.push((@cost(from, to, ring), to)) }
  tries.sort_by(((cost, _)) => cost)

  var best: Collapse? = none
  for (least, to) in tries.first_items(max_tries) {
    if best is some(found) and found.cost <= least { break }
    is_sound = not @would_fold(from, to, ring) and not would_pinch(to, ring, sides)
    cost = if is_sound { least } else { least + @penalty(from, to, ring) }
    if best is some(found) and found.cost <= cost { continue }
    best = Collapse { from, to, cost, lost_faces: ring.far_sides.count(side => side.has(to)) }
  }

  best else panic("each corner has a neighbor")
}

// What's around a corner: the far side of each of its faces, each neighbor once, and those
// neighbors that only one of its faces has.
data Ring { far_sides: List<[u32; 2]>, neighbors: List<u32>, rim: List<u32> }

fn Thinning.ring(self, corner: u32, sides: Sides) -> Ring {
  far_sides = sides.from(corner).map(side => {
    [side.to, mesh.third_corner(@shape.triangles[side.triangle], corner, side.to)]
  })

  var neighbors = List<u32>(), rim = List<u32>()
  neighbors.reserve(2 * far_sides.size)
  for side in far_sides { neighbors.extend(side) }
  neighbors.sort()
  for at, other in neighbors {
    if neighbors.get(at - 1) != other and neighbors.get(at + 1) != other { rim.push(other) }
  }

  neighbors.dedup()
  Ring { far_sides, neighbors, rim }
}

// The surface pays for how far it moves, and its rim for the area that it sweeps.
fn Thinning.cost(self, from: u32, to: u32, ring: Ring) -> F64 {
  points = @shape.points[..]
  offset = points[to] - points[from]
  var error = @regions[from].error_at(offset) + @regions[to].error_at(Point.zero())
  for other in ring.rim.first_items(max_tries) {
    error += (points[other] - points[from]).cross(offset).length_squared()
  }

  @averaged(error, from, to)
}

fn Thinning.penalty(self, from: u32, to: u32, ring: Ring) -> F64 {
  points = @shape.points[..]
  var size = 0.0
  for other in ring.neighbors {
    size = max(size, (points[other] - points[from]).length_squared())
  }

  @averaged(size * size, from, to)
}

// A face's level depends on how deep its relief is, and not on how wide.
fn Thinning.averaged(self, error: F64, from: u32, to: u32) -> F64 {
  area = @regions[from].area + @regions[to].area
  if area > 0.0 { error / area } else { error }
}

// Whether a face would turn away from the scan, or become a sliver.
fn Thinning.would_fold(self, from: u32, to: u32, ring: Ring) -> Bool {
  points = @shape.points[..]
  ring.far_sides.any(([a, b]) => {
    if a == to or b == to { return false }
    (before, after) = ([points[from], points[a], points[b]], [points[to], points[a], points[b]])
    out = mesh.normal(after)
    scan_out = @regions[from].out + @regions[to].out + @regions[a].out + @regions[b].out
    cosine(out, mesh.normal(before)) < min_cosine
      or cosine(out, scan_out) < min(min_cosine, cosine(mesh.normal(before), scan_out))
      or thickness(after) < min(min_thickness, thickness(before))
  })
}

inline fn cosine(one: Point, other: Point) -> F64 {
  one.dot(other) / (one.length_squared() * other.length_squared()).sqrt()
}

inline fn thickness(corners: [Point; 3]) -> F64 {
  [a, b, c] = corners
  longest = max((b - a).length_squared(), max((c - b).length_squared(), (a - c).length_squared()))
  mesh.normal(corners).length() / longest
}

// Whether parts of the surface that were apart would be joined. It's no harm to close a hole that's
// down to three sides.
fn would_pinch(to: u32, ring: Ring, sides: Sides) -> Bool {
  is_along_rim = ring.rim.has(to)
  if not ring.rim.is_empty() and not is_along_rim { return true }

  wings = ring.far_sides.filter(side => side.has(to)).map(([a, b]) => a ^ b ^ to).sorted()
  ring.neighbors.any(other => {
    uses = sides.uses(to, other)
    uses > 0
      and not has_sorted(wings, other)
      and not (is_along_rim and uses == 1 and has_sorted(ring.rim, other))
  })
}

fn has_sorted(corners: [u32], wanted: u32) -> Bool {
  corners.get(corners.partition_point(corner => corner < wanted)) == wanted
}

// Makes each collapse that the earlier ones haven't disturbed, while at most `room` faces are lost.
fn Thinning.apply(edit self, collapses: [Collapse], room: Int, sides: Sides) {
  var moved_to = List.filled_by(@shape.points.size, at => u32(at)), left = room
  var is_held = List.filled(moved_to.size, false), new_edges = Set<(u32, u32)>()
  for Collapse { from, to, lost_faces, .. } in collapses {
    if is_held[from] or lost_faces > left { continue }
    neighbors = @ring(from, sides).neighbors
    edges = neighbors
      .filter(other => other != to and sides.uses(to, other) == 0)
      .map(other => (min(to, other), max(to, other)))
    if edges.any(edge => new_edges.has(edge)) { continue }

    new_edges.extend(edges)
    for other in neighbors { is_held[other] = true }
    absorbed = @regions[from]
    @regions[to].absorb(absorbed, @shape.points[to] - @shape.points[from])
    moved_to[from] = to
    left -= lost_faces
  }

  @shape.triangles = mesh.renumbered(@shape.triangles, moved_to)
  @shape.triangles.retain(([a, b, c]) => a != b and b != c and c != a)
}

fn Thinning.drop_smallest(edit self, count: Int) {
  points = @shape.points[..]
  @shape.triangles.sort_by(([a, b, c]) => -mesh.normal([points[a], points[b], points[c]]).length())
  @shape.triangles.truncate(@face_count() - count)
}

fn Thinning.drop_loose_corners(edit self) {
  var count = 0
  for at, is_used in @shape.used_points() {
    if is_used {
      @regions[count] = @regions[at]
      count += 1
    }
  }

  @regions.truncate(count)
  @shape = replace(edit @shape, Mesh {}).without_loose_points()
}

// Returns the scan with at most `max_faces` faces.
pub fn thinned(scan: Mesh, max_faces: Int) -> Mesh {
  require max_faces >= 1

  var thinning = Thinning(scan, max_faces)
  if thinning.face_count() <= max_faces { return thinning.to_mesh() }
  while thinning.face_count() > max_faces { thinning.thin(max_faces) }
  var thin = thinning.to_mesh()
  if thin.triangles.size < max_faces { halve_at_rim(edit thin) }
  thin
}

// Adds one face, unless the mesh is closed.
fn halve_at_rim(edit shape: Mesh) {
  lone = lone_sides(shape)
  LoneSide { face, from, to } = lone.max_by(
    side => (shape.points[side.to] - shape.points[side.from]).max_abs_component()
  ) else return
  (middle, across) = (u32(shape.points.size), mesh.third_corner(shape.triangles[face], from, to))
  shape.points.push((shape.points[from] + shape.points[to]) / 2.0)
  shape.triangles[face] = [from, middle, across]
  shape.triangles.push([middle, to, across])
}
