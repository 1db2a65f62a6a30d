// The coarse mesh that heights are measured from, with its edges and the direction at each corner.
import extra/space
import ./mesh { Mesh, Point, Triangle }
import ./prism { Prism }

pub type Cage {
  pub readonly mesh: Mesh,
  // The two corners of each edge, with the lower number first.
  pub readonly edges: List<(u32, u32)>,
  // The edge along each side of each face.
  pub readonly face_edges: List<[u32; 3]>,
  directions: List<Point>,
}
  claim @mesh.is_whole() and @directions.size == @mesh.points.size
  claim @face_edges.size == @mesh.triangles.size <= mesh.max_count and @edges.size <= 1 << 32

  // Each side's edge joins that side's corners, and no other edge does.
  claim every face, sides in @face_edges {
    every side in 0..3 {
      sides[side] < @edges.size and @edges[sides[side]] == edge_of(@mesh.triangles[face], side)
    }
  }

  claim every one in 0..@edges.size {
    every other in 0..one { @edges[one] != @edges[other] }
  }

// Returns the corners of a triangle's side, with the lower number first.
pub spec fn edge_of(triangle: Triangle, side: Int) -> (u32, u32) {
  require 0 <= side < 3

  (from, to) = (triangle[side], triangle[(side + 1) % 3])
  (min(from, to), max(from, to))
}

pub fn Cage.new(take shape: Mesh) -> Cage {
  require shape.is_whole(), shape.triangles.size <= mesh.max_count

  claim never panics
  claim identical(result.mesh, old shape)

  var numbers = Map<(u32, u32), u32>(), face_edges = List<[u32; 3]>()
  for done, [a, b, c] in shape.triangles {
    invariant is_numbered(numbers), face_edges.size == done
    invariant every face, sides in face_edges {
      every side in 0..3 {
        numbers.get(edge_of(shape.triangles[face], side)) == sides[side]
      }
    }

    first = number_edge(edit numbers, a, b)
    second = number_edge(edit numbers, b, c)
    face_edges.push([first, second, number_edge(edit numbers, c, a)])
  }

  Cage { edges: numbers.keys(), face_edges, directions: corner_directions(shape), mesh: shape }
}

// Returns the number of the edge between two corners, which is the next one if it's new.
fn number_edge(edit numbers: Map<(u32, u32), u32>, from: u32, to: u32) -> u32 {
  proved require is_numbered(numbers)

  claim is_numbered(numbers) and numbers.get((min(from, to), max(from, to))) == result
  claim every ends, number in old numbers { numbers.get(ends) == number }

  numbers.get_or_insert((min(from, to), max(from, to)), u32(numbers.size))
}

// Whether each key's value is its position.
spec fn is_numbered(numbers: Map<(u32, u32), u32>) -> Bool {
  every at, entry in numbers.entry_list() { entry.value == at }
}

pub fn Cage.face_count(self) -> Size { @mesh.triangles.size }

pub fn Cage.prism(self, face: Int) -> Prism {
  require 0 <= face < @face_count()

  [a, b, c] = @mesh.triangles[face]
  Prism {
    corners: @mesh.corners(face),
    directions: [@directions[a], @directions[b], @directions[c]],
  }
}

// Returns a face that's across each side of each face, or the face itself if there's none.
pub fn Cage.neighbors(self) -> List<[Int; 3]> {
  var users = List.filled(@edges.size, List<Int>())
  for face, sides in @face_edges {
    for edge in sides { users[edge].push(face) }
  }

  List.filled_by(@face_count(), face => {
    var across = [face; 3]
    for side, edge in @face_edges[face] {
      across[side] = users[edge].first_where(other => other != face) else face
    }

    across
  })
}

// Averages the normals of the faces around each corner. They're weighted by their angles there, so
// that it doesn't matter how a flat region was cut into triangles. The decoder repeats this, so a
// change here is a change to the file format.
fn corner_directions(shape: Mesh) -> List<Point> {
  require shape.is_whole()

  claim never panics
  claim result.size == shape.points.size

  var sums = List.filled(shape.points.size, Point.zero())
  for face, triangle in shape.triangles {
    corners = shape.corners(face)
    out = mesh.normal(corners).normalize() else continue
    for at in 0..3 {
      (next, previous) = (corners[(at + 1) % 3], corners[(at + 2) % 3])
      sums[triangle[at]] += out * space.angle_between(next - corners[at], previous - corners[at])
    }
  }

  sums.map(sum => sum.normalize_or_zero())
}
