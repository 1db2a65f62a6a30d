// Triangle meshes, and the ways in which a file of one can be wrong.
import graph
import vectors
import extra/space

pub type Point = vectors.Vec3<F64>

// Three positions in a list of points, counterclockwise as seen from outside.
pub type Triangle = [u32; 3]

// Points are numbered with u32s, and a decoded model is two meshes put together.
pub const max_count = 1 << 31

// A triangle of a fan has no area if it's thinner than this much of its length. Corners that were
// in line seldom stay exactly so in a file.
const hairline = 1e-6

pub data Mesh { points: List<Point> = [], triangles: List<Triangle> = [] }

pub table Flaw | message: Str {
  bad_number   | "a number is missing, malformed or not finite"
  bad_corner   | "a face names a vertex that doesn't exist"
  short_face   | "a face has fewer than three corners"
  concave      | "a polygon is concave, so export the mesh as triangles"
  bad_header   | "the PLY header is malformed, or lacks x, y, z or vertex_indices"
  truncated    | "the file ends too soon"
  extra_data   | "there's more data than the PLY header counts"
  bad_facet    | "an STL facet doesn't have three vertices"
  no_triangles | "it has no triangles, or isn't a whole PLY, OBJ or STL file"
}

// `line` is none if the flaw isn't in a line of text.
pub data Malformed { flaw: Flaw, line: Int? = none }

Malformed is Shown {
  fn text(self) -> Text {
    if @line is some(number) { "line {number}: {@flaw.message}" } else { "{@flaw.message}" }
  }
}

pub fn point(x: F64, y: F64, z: F64) -> Point { vectors.vec3(x, y, z) }

// Two points have the same key just if they're equal.
pub type PointKey = (u64, u64, u64)

pub fn key(position: Point) -> PointKey {
  // Adding zero turns -0 into 0, which has other bits.
  ((position.x + 0.0).bits(), (position.y + 0.0).bits(), (position.z + 0.0).bits())
}

// Whether each corner of each triangle is one of the points.
pub fn Mesh.is_whole(self) -> Bool {
  @triangles.all(([a, b, c]) => max(a, max(b, c)) < @points.size)
}

pub inline fn Mesh.corners(self, triangle: Int) -> [Point; 3] {
  [a, b, c] = @triangles[triangle]
  [@points[a], @points[b], @points[c]]
}

// Returns a vector that points out of the triangle, whose length is twice its area.
pub inline fn normal(corners: [Point; 3]) -> Point {
  (corners[1] - corners[0]).cross(corners[2] - corners[0])
}

pub inline fn center(corners: [Point; 3]) -> Point { (corners[0] + corners[1] + corners[2]) / 3.0 }

pub inline fn third_corner(triangle: Triangle, one: u32, other: u32) -> u32 {
  triangle[0] ^ triangle[1] ^ triangle[2] ^ one ^ other
}

// Returns the length of the diagonal of the box around the points.
pub fn Mesh.diagonal(self) -> F64 {
  // Scaling by a power of two keeps the squares in range, and rounds nothing.
  size = space.Bounds.from_points(@points).size()
  (_, exponent) = size.max_abs_component().frexp()
  size.map(part => part.ldexp(-exponent)).length().ldexp(exponent)
}

pub fn Mesh.area(self) -> F64 {
  @triangles.sum(([a, b, c]) => normal([@points[a], @points[b], @points[c]]).length()) / 2.0
}

// Adds a polygon, as a fan of triangles around its first corner.
pub fn Mesh.add_polygon(edit self, corners: [u32]) {
  for at in 2..corners.size { @triangles.push([corners[0], corners[at - 1], corners[at]]) }
}

// Fails if a triangle of a polygon's fan faces against the polygon as a whole.
pub fn Mesh.check_fan(self, polygon: [u32]) fails Flaw {
  if polygon.size <= 3 { return }
  corners = polygon.map(at => @points.get(at) else fail Flaw.bad_corner)
  if folds_over(corners) { fail :concave }
}

fn folds_over(corners: [Point]) -> Bool {
  require not corners.is_empty()

  // Lengths are in units of the polygon's size, so that their products stay in range.
  var size = 0.0
  for corner in corners { size = max(size, (corner - corners[0]).max_abs_component()) }
  rounding = 4.0 * F64.epsilon() * corners[0].max_abs_component() / size

  var normals = List<Point>(), whole = Point.zero()
  for at in 2..corners.size {
    (one, other) = ((corners[at - 1] - corners[0]) / size, (corners[at] - corners[0]) / size)
    (out, length) = (one.cross(other), max(one.length(), other.length()))
    if out.length() > length * (hairline * length + rounding) {
      normals.push(out)
      whole += out
    }
  }

  // The halves of a bow tie cancel, so that the whole faces neither way.
  normals.any(out => out.dot(whole) < 0.0 or whole.length() < hairline * out.length())
}

pub fn Mesh.append(edit self, other: Mesh) {
  require @points.size <= max_count, other.points.size <= max_count, other.is_whole()

  offset = u32(@points.size)
  @points.extend(other.points)
  for [a, b, c] in other.triangles { @triangles.push([a + offset, b + offset, c + offset]) }
}

pub fn Mesh.turn_inside_out(edit self) {
  for edit triangle in @triangles { triangle.swap(1, 2) }
}

// Labels each point with the lowest-numbered one that triangles join it to.
pub fn Mesh.piece_labels(self) -> List<Size> {
  var joined = graph.UnionFind()
  for [a, b, c] in @triangles {
    _ = joined.union(a, b)
    _ = joined.union(a, c)
  }

  joined.labels(@points.size)
}

// Returns whether some triangle uses each point.
pub fn Mesh.used_points(self) -> List<Bool> {
  var is_used = List.filled(@points.size, false)
  for triangle in @triangles {
    for corner in triangle { is_used[corner] = true }
  }

  is_used
}

// Returns the mesh without the points that no triangle uses. The rest stay in order.
pub fn Mesh.without_loose_points(take self) -> Mesh {
  is_used = @used_points()
  if not is_used.has(false) { return self }

  var points = List<Point>(), moved_to = List<u32>()
  for at, position in @points {
    moved_to.push(u32(points.size))
    if is_used[at] { points.push(position) }
  }

  Mesh { points, triangles: renumbered(@triangles, moved_to) }
}

// Returns the triangles at these positions, with just their own points.
pub fn Mesh.part(self, chosen: [u32]) -> Mesh {
  Mesh { points: @points, triangles: chosen.map(at => @triangles[at]) }.without_loose_points()
}

// Returns the mesh with one point for each distinct position.
pub fn Mesh.welded(self) -> Mesh {
  var points = List<Point>(), moved_to = List<u32>(), seen = Map<PointKey, u32>()
  for position in @points {
    number = seen.get_or_insert(key(position), u32(points.size))
    if number == points.size { points.push(position) }
    moved_to.push(number)
  }

  Mesh { points, triangles: renumbered(@triangles, moved_to) }
}

pub fn renumbered(triangles: [Triangle], moved_to: [u32]) -> List<Triangle> {
  triangles.map(old_corners => {
    [moved_to[old_corners[0]], moved_to[old_corners[1]], moved_to[old_corners[2]]]
  })
}
