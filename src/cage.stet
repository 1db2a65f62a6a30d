// The coarse mesh that heights are measured from, with its edges and the direction at each corner.
import extra/space
import ./mesh { Mesh, Point }
import ./prism { Prism }

pub type Cage {
  pub readonly mesh: Mesh,
  // The two corners of each edge, with the lower number first.
  pub readonly edges: List<(u32, u32)>,
  // The edge along each side of each face.
  pub readonly face_edges: List<[u32; 3]>,
  directions: List<Point>,
}

pub fn Cage.new(take shape: Mesh) -> Cage {
  var numbers = Map<(u32, u32), u32>(), face_edges = List<[u32; 3]>()
  for triangle in shape.triangles {
    var edges = [u32(0); 3]
    for side in 0..3 {
      (from, to) = (triangle[side], triangle[(side + 1) % 3])
      edges[side] = numbers.get_or_insert((min(from, to), max(from, to)), u32(numbers.size))
    }

    face_edges.push(edges)
  }

  Cage { edges: numbers.keys(), face_edges, directions: corner_directions(shape), mesh: shape }
}

pub fn Cage.face_count(self) -> Size { @mesh.triangles.size }

pub fn Cage.prism(self, face: Int) -> Prism {
  [a, b, c] = @mesh.triangles[face]
  Prism {
    corners: @mesh.corners(face),
    directions: [@directions[a], @directions[b], @directions[c]],
  }
}

// Averages the normals of the faces around each corner. They're weighted by their angles there, so
// that it doesn't matter how a flat region was cut into triangles. The decoder repeats this, so a
// change here is a change to the file format.
fn corner_directions(shape: Mesh) -> List<Point> {
  var sums = List.filled(shape.points.size, Point.zero())
  for face, triangle in shape.triangles {
    corners = shape.corners(face)
    out = mesh.normal(corners).normalize() else continue
    for at in 0..3 {
      (next, previous) = (corners[(at + 1) % 3], corners[(at + 2) % 3])
      sums[triangle[at]] += out * space.angle_between(next - corners[at], previous - corners[at])
    }
  }

  sums.map(sum => sum.normalize_or_zero())
}
